import ./samples { Kind, random_level, random_walk, scene_of }
import ./search { Limits, Origin }

// What a search for a shortcut found, and how many states it took with and without the survey.
type Comparison { has_shortcut: Bool, surveyed: Int, alone: Int }

// Looks for a shortcut without each piece of scenery, both ways, and expects the same outcome.
// Lists the pieces that the survey could be used for.
fn compare_each_piece(level: Scene) -> List<Comparison> {
  var comparisons = List<Comparison>()
  frontier = search.search(level, Limits {}).frontier else return comparisons
  survey = Survey.of(level, frontier) else panic("the level is small")
  limits = Limits { max_moves: survey.shortest - 1 }
  for piece, thing in level.things {
    if thing is :food | :leaf { continue }
    alone = search.search(level.without(piece), limits)
    surveyed = search.search(level.without(piece), limits, origin: Origin { survey, piece })
    expect surveyed.outcome == alone.outcome
    if survey.departures(Puzzle.of<2, 1>(level.without(piece)), piece) is none { continue }

    comparisons.push(Comparison {
      has_shortcut: alone.outcome is :solved(_),
      surveyed: surveyed.states,
      alone: alone.states,
    })
  }

  comparisons
}

test "it hides no shortcut, and saves most of the states where there's none" {
  set_time_limit(120s)
  var all = List<Comparison>()
  for (width, height, longest) in [(5, 4, 3), (7, 5, 4), (3, 8, 3)] {
    for seed in 0..150 {
      all.append(compare_each_piece(random_level(u64(seed), width, height, longest)))
    }
  }

  expect all.count(piece => piece.has_shortcut) >= 5

  ruled_out = all.filter(piece => not piece.has_shortcut)
  expect 2 * ruled_out.sum(piece => piece.surveyed) < ruled_out.sum(piece => piece.alone)
}

test "it finds a shortcut of one move that goes through the piece's own cell" {
  rows = each(
    "##..%. *.@.*A B.#.>^ **#%##",
    "...#.. @>>B.. ...A<. .#.#%#",
    ".#A..% ##.*%% #B*%*# #@%###",
  )
  expect compare_each_piece(scene_of(rows)).any(piece => piece.has_shortcut)
}

test "there's no survey of states that take two words" {
  row = ">A{"*".repeat(30)}@B"
  level = scene_of("{row} {"#".repeat(row.size)}")
  frontier = search.search(level, Limits {}).frontier else panic("it has a solution")
  expect Survey.of(level, frontier) is none
}

test "a state touches each piece that someone would fall without, whatever has been eaten" (
  seed: u64,
) {
  level = each(Kind.several_leaves, :some_food, :unshadowed_food).level(seed)
  layout = Layout.of(level)
  start = level.settled() catch _ { return }
  for now in random_walk(start, seed, 20) {
    state = layout.terrain.state_of<1>(now) else panic("it's at rest")
    var touched = List<Int>()
    for body in state.bodies { layout.each_touched(body, cell => touched.push(cell)) }
    for piece, thing in now.things {
      if thing is :food | :leaf or touched.has(layout.terrain.number_of(piece)) { continue }
      expect now.without(piece).settled() == now.without(piece)
    }
  }
}

test "there's no survey, and there are no departures, without the room for them" {
  level = scene_of("........@. .*.......* ......%... ......%... >A>B...... ####......")
  frontier = search.search(level, Limits {}).frontier else panic("it has a solution")
  expect Survey.of(level, frontier, Room { bytes: frontier.bytes() }) is none

  survey = Survey.of(level, frontier, Room { bytes: 2 * frontier.bytes() }) else panic("it fits")
  var refused = 0
  for piece, thing in level.things {
    if thing is :food | :leaf { continue }
    rest = Puzzle.of<2, 1>(level.without(piece))
    all = survey.departures(rest, piece) else continue
    has_any = all.any(children => children.bytes() > 0)
    expect (survey.departures(rest, piece, Room { bytes: 0 }) is none) == has_any
    refused += Int(has_any)
  }

  expect refused > 0
}
