fn problem(drawing: Str) -> Text {
  _ = parse(drawing) catch e { return e.message() }
  "none"
}

test "arrows lead from the tail to the head, even where two bodies touch" {
  scene = parse("v<B@\n>A^*\n##%#")
  expect scene.body(:a).map(cell => (cell.column, cell.row)) == [(1, 1), (0, 1), (0, 0), (1, 0)]
  expect scene.body(:b).map(cell => (cell.column, cell.row)) == [(2, 0), (2, 1)]
  expect scene.things.get(Cell { column: 2, row: 2 }) == :bark
  expect draw(scene) == "v<B@\n>A^*\n##%#\n"
}

test "comments, blank lines, indents and CR LF are ignored" {
  expect draw(parse("; a title\r\n\r\n  AB@ \r\n  ###\r\n\r\n")) == "AB@\n###\n"
}

test "a keep line isn't a row, wherever it is" {
  expect draw(parse("keep 1 1\nAB@\n  keep 2 1-3\n###\nkeep 2 2")) == "AB@\n###\n"
  expect problem("AB@\nkeep 1 1\n##") == "row 2 isn't as wide as row 1"
  expect parse("keep 1 1-4096\nAB@" + ".".repeat(4093)).width == 4096
}

test "each mistake in a drawing is named" {
  expect problem("") == "there's no caterpillar A"
  expect problem("A@") == "there's no caterpillar B"
  expect problem("AB") == "there's no leaf (@)"
  expect problem("AB@\n##") == "row 2 isn't as wide as row 1"
  expect problem("AB@\n#é#") == "row 2, column 2: expected one of . # % * @ A B ^ v < >"
  expect problem("AB@A") == "row 1, column 4: this caterpillar already has a head"
  expect problem(">A<B@") == "row 1, column 2: more than one arrow points at this segment"
  expect problem("A>@B") == "row 1, column 2: this arrow doesn't lead to a head"
  expect problem("AB@>v\n###^<") == "row 1, column 4: this arrow doesn't lead to a head"
}

test "a scene can have 4,096 cells in any shape, and no more" {
  expect parse("AB@" + ".".repeat(4093)).width == 4096
  expect parse("A\nB\n@\n" + ".\n".repeat(4093)).height == 4096
  expect problem("AB@" + ".".repeat(4094)) == "a scene can have at most 4,096 cells"
}

test "a damaged drawing is refused, or else read as it's written" {
  var bytes = copy "v<B@\n>A^*\n##%#\n".bytes
  bytes[each(0..4) + each(0, 5, 10)] = each('.', '#', '@', 'A', 'B', '^', 'v', '<', '>', 'x')
  drawing = bytes.utf8_lossy()
  scene = parse(drawing) catch _ { return }
  expect draw(scene) == drawing
}

test "erasing changes just those cells, whatever is around the rows" {
  opening = each("", "\u{feff}", "\u{feff}; ###\n")
  indent = each("", " \t", "\r")
  between = each("\n", " \r\n\r\n", "\n ; é#%*\nkeep 1 1\n")
  ending = each("", "\r", "\n; ###")
  before = "{opening}{indent}*AB@{between}{indent}#%##{ending}"
  after = "{opening}{indent}.AB@{between}{indent}#.#.{ending}"
  cells = [Cell { column: 3, row: 1 }, Cell { column: 0, row: 0 }, Cell { column: 1, row: 1 }]
  expect erase(before, cells) == after.bytes
  expect draw(parse(after)) == ".AB@\n#.#.\n"
}

test "erasing leaves a comment that isn't UTF-8 as it was" {
  comment: List<u8> = [';', 0xe9, '#', 0xff, 0, 0xe2, '\n']
  expect erase(concat([comment, "AB@\n###"]), [Cell { column: 1, row: 1 }])
    == concat([comment, "AB@\n#.#"])
}

test "a cut row goes with its whole line, a cut column goes from each row, and the rest stays" {
  opening = each("", "\u{feff}", "\u{feff}; ... 12\n")
  indent = each("", " \t", "\r")
  newline = each("\n", " \r\n")
  between = each("", "\r\n \n ; é keep 2 2\n")
  (bare, last) = ("{indent}......{newline}", each("......", " ......\r", "......\n"))
  rows = "{indent}.AB@..{newline}{between}{indent}.#.#..{newline}"
  before = "{opening}{bare}{between}{bare}{rows}{last}"
  after = "{opening}{between}{indent}AB@{newline}{between}{indent}#.#{newline}"
  expect crop(before, Margin { top: 2, bottom: 1, left: 1, right: 2 }) == after.bytes
  expect crop(before, Margin {}) == before.bytes
}

test "cropping renumbers keep lines wherever they are, and leaves a comment that isn't UTF-8" {
  comment: List<u8> = [';', 0xe9, '2', 0xff, 0, 0xe2, '\n']
  before = concat(["\u{feff}keep 2 2\n....\n", comment, ".AB@\n keep 3 2-4\n.###\nkeep 2-3 4"])
  after = concat(["\u{feff}keep 1 1\n", comment, "AB@\n keep 2 1-3\n###\nkeep 1-2 3"])
  expect crop(before, Margin { top: 1, left: 1 }) == after
}
