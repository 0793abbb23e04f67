import ./drawing
import ./samples { plain_search, random_level, scene_of }

// Takes a piece away as a designer would, by changing the drawing.
fn redrawn_without(level: Scene, cell: Cell) -> Scene {
  var symbols = drawing.draw(level).into_bytes()
  symbols[cell.row * (level.width + 1) + cell.column] = '.'
  drawing.parse(symbols.utf8_lossy())
}

fn check_verdict(level: Scene, piece: Piece, verdict: Verdict) {
  redrawn = redrawn_without(level, piece.cell)
  match verdict {
    :unnecessary(moves) => {
      expect redrawn.is_solved_by(moves) and plain_search(redrawn) == :fewest_moves(moves.size)
    }
    :needed => expect plain_search(redrawn) is :no_win_among(_)
    :undecided => panic("there was no limit")
  }
}

fn judge_alone(level: Scene, piece: Piece, max_states: Int?) -> Verdict {
  findings = solve(level, Limits {})
  solution: List<Move> = if findings.outcome is :solved(moves) { moves } else { [] }
  survey = if findings.frontier is some(frontier) { Survey.of(level, frontier) } else { none }
  judge(level, piece, [solution], survey, Limits { max_states })
}

test "each verdict agrees with a plain search of the redrawn level" {
  set_time_limit(120s)
  level = random_level(u64(each(0..60)), 5, 4, 3)
  expect pieces(level).size == drawing.draw(level).bytes.count(symbol => symbol is '#' | '%' | '*')
  for piece in pieces(level) { check_verdict(level, piece, judge_alone(level, piece, none)) }
}

test "the verdicts are right and in order, whether none, some or all of the searches are small" {
  set_time_limit(120s)
  level = random_level(u64(each(0..60)), 5, 4, 3)
  findings = solve(level, Limits {})
  if findings.outcome is not :solved(_) { return }

  (states, small) = each((2, 1), (0, 8), (0, small_search))
  var told = List<Piece>()
  judge_each(level, Findings { ..findings, states }, none, (piece, verdict) => {
    check_verdict(level, piece, verdict)
    told.push(piece)
  }, small)

  expect told == pieces(level)
}

test "a shortcut is found even though the level's own solution still works" {
  level = scene_of("%%%%%% ...... >>A%.@ #####B ######")
  expect solve(level, Limits {}).outcome is :solved(around) and around.size == 6
  bark = Piece { cell: Cell { column: 3, row: 2 }, thing: :bark }
  expect judge_alone(level, bark, none) is :unnecessary(moves) and moves.size == 4
}

test "food is needed if a caterpillar is too short for a gap without it" {
  food = Piece { cell: Cell { column: 2, row: 0 }, thing: :food }
  expect judge_alone(scene_of(">A*...@B ###..###"), food, none) == :needed
  expect judge_alone(scene_of(">A*...@B ####.###"), food, none) is :unnecessary(_)
}

test "a search that gives up calls a piece neither needed nor unnecessary" {
  level = scene_of(">A*...@B ###..###")
  expect judge_alone(level, pieces(level)[0], 1) == :undecided
}

test "a known solution that can't be beaten decides a piece without a search" {
  level = scene_of(">A....@B ########")
  expect judge_alone(level, pieces(level)[0], 1) is :unnecessary(moves) and moves.size == 6
}
