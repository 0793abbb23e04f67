import ./samples { plain_moves, scene_of }

fn Puzzle.encoded<n, m>(self, now: Scene) -> State<m> {
  @terrain.state_of<m>(now) else panic("nobody falls out")
}

// Expands the scenes that are nearest the start, and compares their children and costs with the
// plain rules. Returns the most that any move added to the cost.
fn check_expansions(level: Scene) -> Int {
  puzzle = Puzzle.of<2, 1>(level)
  var scenes: List<Scene> = [level.settled()], seen = Set<List<u64>>(), most = 0
  for at in 0..300 {
    now = copy scenes.get(at) else break
    state = puzzle.encoded(now)
    var expected = List<(Int, List<u64>)>(), can_win = false
    for (_, next) in plain_moves(now) {
      can_win |= next.is_won()
      if next.is_won() { continue }

      child = puzzle.encoded(next)
      key = puzzle.key_of(child)
      extra = 1 + puzzle.estimate.of_state(child) - puzzle.estimate.of_state(state)
      expected.push((extra, key))
      most = max(most, extra)
      if not seen.has(key) { scenes.push(next) }
      seen.add(key)
    }

    var children = Children {}, actual = List<(Int, List<u64>)>()
    puzzle.expand(puzzle.key_of(state), Int.max_value(), edit children)
    for extra, keys in children.by_extra_cost {
      for key in keys.chunks(puzzle.packing.words) { actual.push((extra, key.list())) }
    }

    expect actual.sorted() == expected.sorted() and (children.winner is not none) == can_win
  }

  most
}

// A steps off its ledge, away from the leaf, with B on its back.
test "no child is lost when both fall away from the leaf, however far" {
  rows = each(1..=10)
  level = scene_of("@B... >A... #.... {"..... ".repeat(rows - 1)}#####")
  expect check_expansions(level) >= 2 + 2 * rows
}

// B starts on a ledge, and A can climb the bark below it.
test "no child is lost when either falls onto the other, from any height" {
  shaft = "...% ".repeat(each(0..10))
  top = each(".>B@ ..#.", "B<<@ ..#.", "v..@ >B.. .#..")
  _ = check_expansions(scene_of("{top} {shaft}>>A% ####"))
}

test "no child is lost when a body is just short enough for the lanes, or just too long" {
  row = "{">".repeat(block.max_length - each(1, 2, 3))}A*.B.@"
  level = scene_of("{".".repeat(row.size)} {row} {"#".repeat(row.size)}")
  expect Packing.of(level).words == 1
  _ = check_expansions(level)
}
