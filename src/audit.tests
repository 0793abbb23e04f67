import ./drawing
import ./grid { Cell }
import ./pieces { pieces_of }
import ./room { Room }
import ./samples { Kind, plain_search, plain_search_within, random_level, scene_of }
import ./solver { solve }

// Takes a piece away as a designer would, by changing the drawing.
fn redrawn_without(level: Scene, cell: Cell) -> Scene {
  var symbols = drawing.draw(level).into_bytes()
  symbols[cell.row * (level.width + 1) + cell.column] = '.'
  drawing.parse(symbols.utf8_lossy())
}

fn check_verdict(level: Scene, piece: Piece, verdict: Verdict) {
  redrawn = redrawn_without(level, piece.cell)
  match verdict {
    :unnecessary(moves) => {
      expect redrawn.is_solved_by(moves) and plain_search(redrawn) == :fewest_moves(moves.size)
    }
    :needed => expect plain_search(redrawn) is :no_win_among(_)
    :undecided => panic("there was no limit")
  }
}

fn judge_alone(level: Scene, piece: Piece, max_states: Int?) -> Verdict {
  findings = solve(level, Limits {})
  solution: List<Move> = if findings.outcome is :solved(moves) { moves } else { [] }
  survey = if findings.frontier is some(frontier) { Survey.of(level, frontier) } else { none }
  judge(level, piece, [solution], survey, Limits { max_states })
}

test "each verdict agrees with a plain search of the redrawn level" {
  set_time_limit(120s)
  level = random_level(u64(each(0..60)), 5, 4, 3)
  expect pieces_of(level).size
    == drawing.draw(level).bytes.count(symbol => symbol is '#' | '%' | '*')
  for piece in pieces_of(level) { check_verdict(level, piece, judge_alone(level, piece, none)) }
}

test "the verdicts are right and in order, whether none, some or all of the searches are small" {
  set_time_limit(120s)
  level = random_level(u64(each(0..60)), 5, 4, 3)
  findings = solve(level, Limits {})
  if findings.outcome is not :solved(_) { return }

  (states, small) = each((2, 1), (0, 8), (0, small_search))
  var told = List<Piece>()
  judge_each(level, [], Findings { ..findings, states }, Limits.of(none), (piece, verdict) => {
    check_verdict(level, piece, verdict)
    told.push(piece)
  }, small)

  expect told == pieces_of(level)
}

// Returns the verdicts that a plain search could check, each with the level's own number of moves.
fn checked_verdicts(level: Scene) -> List<(Verdict, Int)> {
  var checked = List<(Verdict, Int)>()
  some(:fewest_moves(shortest)) = plain_search_within(level, 2000) else return checked
  judge_each(level, [], solve(level, Limits {}), Limits.of(100_000), (piece, verdict) => {
    redrawn = redrawn_without(level, piece.cell)
    answer = plain_search_within(redrawn, 10_000) else return
    match answer {
      :fewest_moves(fewest) => expect verdict is :unnecessary(moves)
        and moves.size == fewest
        and redrawn.is_solved_by(moves)
      :no_win_among(_) => expect verdict == :needed
    }

    checked.push((verdict, shortest))
  })

  checked
}

test "the verdicts agree with a plain search on larger levels, with several leaves and much food" {
  set_time_limit(120s)
  verdicts = each(Kind.all.filter(kind => kind.leaves > 0))
    .levels(40)
    .flat_map(level => checked_verdicts(level))
  expect verdicts.any(((verdict, _)) => verdict is :needed)
  expect verdicts.any(
    ((verdict, shortest)) => verdict is :unnecessary(moves) and moves.size < shortest
  )
  expect verdicts.any(
    ((verdict, shortest)) => verdict is :unnecessary(moves) and moves.size > shortest
  )
}

test "a shortcut is found even though the level's own solution still works" {
  level = scene_of("%%%%%% ...... >>A%.@ #####B ######")
  expect solve(level, Limits {}).outcome is :solved(around) and around.size == 6
  bark = Piece { cell: Cell { column: 3, row: 2 }, thing: :bark }
  expect judge_alone(level, bark, none) is :unnecessary(moves) and moves.size == 4
}

test "food is needed if a caterpillar is too short for a gap without it" {
  food = Piece { cell: Cell { column: 2, row: 0 }, thing: :food }
  expect judge_alone(scene_of(">A*...@B ###..###"), food, none) == :needed
  expect judge_alone(scene_of(">A*...@B ####.###"), food, none) is :unnecessary(_)
}

test "a search that gives up calls a piece neither needed nor unnecessary" {
  level = scene_of(">A*...@B ###..###")
  expect judge_alone(level, pieces_of(level)[0], 1) == :undecided
}

test "a piece is undecided if the search for a shortcut gives up, though a known solution works" {
  level = scene_of("%%%%%% ...... >>A%.@ #####B ######")
  bark = Piece { cell: Cell { column: 3, row: 2 }, thing: :bark }
  expect solve(level, Limits {}).outcome is :solved(around)
    and level.without(bark.cell).is_solved_by(around)
  expect judge_alone(level, bark, 1) == :undecided
}

test "a known solution that can't be beaten decides a piece without a search" {
  level = scene_of(">A....@B ########")
  expect judge_alone(level, pieces_of(level)[0], 1) is :unnecessary(moves) and moves.size == 6
}

test "the level's own solution is never forgotten, and the oldest of the others is" {
  solutions =
    List.filled_by(max_known + 2, size => List.filled(size, Move { who: :a, direction: :up }))
  var known = List<List<Move>>()
  for moves in solutions { remember(edit known, moves) }
  expect known == solutions[..1] + solutions[3..]
}

test "in any room, a piece is either undecided or judged rightly" {
  set_time_limit(120s)
  var undecided = 0
  for seed in 0..60 {
    level = random_level(u64(seed), 5, 4, 3)
    findings = solve(level, Limits {})
    if findings.outcome is not :solved(_) { continue }
    for bytes in [0, 2000, 4000, 8000, 16_000] {
      judge_each(level, [], findings, Limits { room: Room { bytes } }, (piece, verdict) => {
        if verdict is :undecided { undecided += 1 } else { check_verdict(level, piece, verdict) }
      })
    }
  }

  expect undecided > 0
}

test "a piece that outgrows a core's share of the room is given all of it" {
  level = scene_of("........ >A*...@B ###..###")
  food = pieces_of(level)[0]
  whole = Room { bytes: 5000 }
  expect solve(level.without(food.cell), Limits { room: whole.share(1, 4) }).outcome == :gave_up

  var verdicts = List<Verdict>()
  judge_each(level, [], solve(level, Limits {}), Limits { room: whole }, (_, verdict) => {
    verdicts.push(verdict)
  })

  expect verdicts[0] == :needed
}
