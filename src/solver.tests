import ./drawing
import ./samples { plain_search, random_level, scene_of }

// Takes a piece away as a designer would, by changing the drawing.
fn redrawn_without(level: Scene, cell: Cell) -> Scene {
  var symbols = drawing.draw(level).into_bytes()
  symbols[cell.row * (level.width + 1) + cell.column] = '.'
  drawing.parse(symbols.utf8_lossy())
}

test "each verdict agrees with a plain search of the redrawn level" {
  set_time_limit(120s)
  level = random_level(u64(each(0..60)), 5, 4, 3)
  expect pieces(level).size == drawing.draw(level).bytes.count(symbol => symbol is '#' | '%' | '*')
  for piece in pieces(level) {
    redrawn = redrawn_without(level, piece.cell)
    match judge(level, piece, none) {
      :unnecessary(moves) => {
        expect redrawn.is_solved_by(moves) and plain_search(redrawn) == :fewest_moves(moves.size)
      }
      :needed => expect plain_search(redrawn) is :no_win_among(_)
      :undecided => panic("there was no limit")
    }
  }
}

test "food is needed if a caterpillar is too short for a gap without it" {
  food = Piece { cell: Cell { column: 2, row: 0 }, thing: :food }
  expect judge(scene_of(">A*...@B ###..###"), food, none) == :needed
  expect judge(scene_of(">A*...@B ####.###"), food, none) is :unnecessary(_)
}

test "a search that gives up calls a piece neither needed nor unnecessary" {
  level = scene_of(">A....@B ########")
  expect judge(level, pieces(level)[0], 1) == :undecided
}
