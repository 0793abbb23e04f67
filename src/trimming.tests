import ./drawing
import ./grid { Cell }
import ./keep { Span }
import ./pieces { pieces_of }
import ./room { Room }
import ./samples {
  Kind, plain_search, plain_search_within, random_level, rows_of, scene_of, start_of, trimmed_of,
}

fn places(pieces: [Piece]) -> List<(Int, Int)> {
  pieces.map(piece => (piece.cell.row + 1, piece.cell.column + 1))
}

// Trims as a designer would, by changing the drawing and solving it afresh with the plain search.
// Returns the drawing and the places in the order that they went, or none if it would take too
// long.
fn plain_trim(level: Scene, kept_row: Int) -> (Text, List<(Int, Int)>)? {
  some(:fewest_moves(shortest)) = plain_search_within(level, 1000) else return none
  var symbols = drawing.draw(level).into_bytes(), taken = List<(Int, Int)>()
  loop {
    before = copy symbols
    for at, symbol in before {
      (row, column) = (at / (level.width + 1) + 1, at % (level.width + 1) + 1)
      if symbol is not '#' | '%' | '*' or row == kept_row { continue }

      symbols[at] = '.'
      redrawn = drawing.parse(symbols.utf8_lossy())
      if start_of(redrawn) == start_of(level)
          and (try plain_search_within(redrawn, 5000)) == :fewest_moves(shortest) {
        taken.push((row, column))
      } else {
        symbols[at] = symbol
      }
    }

    if symbols == before { return (symbols.utf8_lossy(), taken) }
  }
}

// Keeps one row of each level, in turn. Returns the trims that the plain one could check.
fn checked_trims(levels: [Scene]) -> List<Trimmed> {
  var checked = List<Trimmed>()
  for i, level in levels {
    row = i % level.height + 1
    (picture, taken) = plain_trim(level, row) else continue
    columns = Span { first: 1, last: level.width }
    kept = [Rectangle { rows: Span { first: row, last: row }, columns }]
    trimmed = trimmed_of(level, kept, Limits.of(none))
    expect drawing.draw(trimmed.level) == picture and places(trimmed.taken) == taken
    expect trimmed.left == unkept_pieces(trimmed.level, kept) and trimmed.undecided == []
    expect trimmed_of(drawing.parse(picture), kept, Limits.of(none)).taken == []
    checked.push(trimmed)
  }

  checked
}

fn small_levels(count: Int) -> List<Scene> {
  List.filled_by(count, seed => random_level(u64(seed), 5, 4, 3))
}

test "the same pieces go as in a plain trim, in the same order, and a second trim takes none" {
  set_time_limit(120s)
  trims = checked_trims(small_levels(300))
  expect trims.size >= 60

  // Some of them took a piece away in a later pass.
  expect trims.any(trimmed => not places(trimmed.taken).is_sorted())
}

test "it agrees with a plain trim on larger levels, with several leaves and much food" {
  set_time_limit(120s)
  expect checked_trims(each(Kind.all.filter(kind => kind.leaves > 0)).levels(10)).size >= 2
}

test "a wall that blocks a shortcut stays" {
  trimmed = trimmed_of(scene_of("..#...@ ...#.*. >AB<..# #######"))
  expect rows_of(trimmed.level) == "......@ ...#... >AB<... .##.#.#"
  expect trimmed.solution.size == 17
}

test "a piece that a caterpillar starts on stays, even if the level is as long without it" {
  level = scene_of("A...B #...# ..@.. #####")
  expect plain_search(level.without(Cell { column: 0, row: 1 })) == plain_search(level)
  expect rows_of(trimmed_of(level).level) == "A...B #...# ..@.. .#.#."
}

test "within any limit, what goes could be spared, and what's left and decided can't be" {
  set_time_limit(120s)
  limits = each(Limits.of(1), Limits.of(12), Limits { room: Room { bytes: 4000 } })
  var undecided = 0, taken = 0
  for level in small_levels(100) {
    answer = plain_search(level)
    if answer is not :fewest_moves(_) { continue }

    trimmed = trimmed_of(level, limits: limits)
    expect plain_search(trimmed.level) == answer and start_of(trimmed.level) == start_of(level)
    expect places(trimmed.taken + trimmed.left + trimmed.undecided).sorted()
      == places(pieces_of(level))
    expect places(trimmed.undecided).is_sorted()
    for piece in trimmed.left {
      rest = trimmed.level.without(piece.cell)
      expect start_of(rest) != start_of(level) or plain_search(rest) != answer
    }

    undecided += trimmed.undecided.size
    taken += trimmed.taken.size
  }

  expect undecided > 0 and taken > 0
}
