// Scenes as text, with a character for each cell. A caterpillar is a letter for its head, and then
// an arrow for each segment, which points at the segment ahead of it.
import ./grid { Cell, Direction, Margin }
import ./keep
import ./scene { Caterpillar, Dimension, Scene, Thing, max_cells }

const air: u8 = '.'
const byte_order_mark = "\u{feff}"

pub type DrawingError =
  | too_large
  | uneven_row(row: Int)
  | unknown_symbol(Cell)
  | no_leaf
  | no_head(Caterpillar)
  | second_head(Cell)
  | forked_body(Cell)
  | loose_segment(Cell)

pub fn DrawingError.message(self) -> Text {
  match self {
    :too_large => "a scene can have at most {max_cells.with_commas()} cells"
    :uneven_row(row) => "row {row + 1} isn't as wide as row 1"
    :unknown_symbol(cell) => "{cell.label()}: expected one of . # % * @ A B ^ v < >"
    :no_leaf => "there's no leaf (@)"
    :no_head(who) => "there's no caterpillar {Char(who.symbol)}"
    :second_head(cell) => "{cell.label()}: this caterpillar already has a head"
    :forked_body(cell) => "{cell.label()}: more than one arrow points at this segment"
    :loose_segment(cell) => "{cell.label()}: this arrow doesn't lead to a head"
  }
}

// What a drawing shows, before its arrows are joined into bodies.
type Marks {
  things: Map<Cell, Thing> = Map(),
  heads: Map<Caterpillar, Cell> = Map(),
  arrows: Map<Cell, Direction> = Map(),
}

// Blank lines, lines that start with a semicolon, keep lines and spaces around a row are ignored.
pub fn parse(drawing: Str) -> Scene {
  rows = drawing.lines().map(line => line.trim()).filter(line => is_row(line))
  if rows.sum(row => row.size) > max_cells { fail DrawingError.too_large }

  var marks = Marks {}
  for row, symbols in rows {
    for column, symbol in symbols.bytes { marks.add(Cell { column, row }, symbol) }
    if symbols.size != rows[0].size { fail DrawingError.uneven_row(row) }
  }

  a = marks.take_body(:a)
  b = marks.take_body(:b)
  if marks.arrows.keys().min_by(cell => (cell.row, cell.column)) is some(cell) {
    fail DrawingError.loose_segment(cell)
  }

  if not marks.things.any((_, thing) => thing is :leaf) { fail DrawingError.no_leaf }
  Scene.new(Dimension(rows[0].size), Dimension(rows.size), marks.things, a, b)
}

pub fn reads_as(text: [u8], level: Scene) -> Bool {
  drawn = parse(text.utf8_lossy()) catch _ { return false }
  drawn == level
}

// The line has no spaces around it.
fn is_row(line: [u8]) -> Bool {
  not line.is_empty() and not line.starts_with(";") and not keep.is_keep_line(line)
}

fn Marks.add(edit self, cell: Cell, symbol: u8) {
  if Thing.all.first_where(thing => thing.symbol == symbol) is some(thing) {
    @things[cell] = thing
  } else if Direction.all.first_where(direction => direction.arrow == symbol) is some(direction) {
    @arrows[cell] = direction
  } else if Caterpillar.all.first_where(who => who.symbol == symbol) is some(who) {
    if @heads.has(who) { fail DrawingError.second_head(cell) }
    @heads[who] = cell
  } else if symbol != air {
    fail DrawingError.unknown_symbol(cell)
  }
}

// Follows the arrows back from a head, and removes each one that it uses.
fn Marks.take_body(edit self, who: Caterpillar) -> List<Cell> {
  var last: Cell = @heads.get(who) else fail DrawingError.no_head(who)
  var body: List<Cell> = [last]
  loop {
    behind = Direction.all
      .map(direction => last.step(direction))
      .filter(cell => @arrows.get(cell) is some(arrow) and cell.step(arrow) == last)
    if behind.size > 1 { fail DrawingError.forked_body(last) }
    last = behind.first() else return body
    _ = @arrows.swap_remove(last)
    body.push(last)
  }
}

// Returns a level's text with air at these cells. It's given as bytes, since a comment needn't be
// UTF-8.
pub fn erase(text: [u8], cells: [Cell]) -> List<u8> {
  starts = row_starts(text)
  var erased = text.list()
  for cell in cells { erased[starts[cell.row] + cell.column] = air }
  erased
}

// Returns a level's text without these rows and columns, and with its keep lines renumbered.
pub fn crop(text: [u8], margin: Margin) -> List<u8> {
  height = row_starts(text).size
  var at = first_line_start(text), row = 0
  var cropped = text[..at].list()
  while at < text.size {
    line = text[at..min(at + text[at..].find_or_end('\n') + 1, text.size)]
    at += line.size
    if is_row(line.trim()) {
      if margin.top <= row < height - margin.bottom { cropped.append(crop_row(line, margin)) }
      row += 1
    } else if keep.is_keep_line(line.trim()) {
      cropped.append(keep.renumber(line, margin))
    } else {
      cropped.extend(line)
    }
  }

  cropped
}

fn crop_row(line: [u8], margin: Margin) -> List<u8> {
  (start, end) = (line.size - line.trim_start().size, line.trim_end().size)
  concat([line[..start], line[start + margin.left..end - margin.right], line[end..]])
}

// Like `parse`, this skips a byte order mark.
fn first_line_start(text: [u8]) -> Int {
  if text.starts_with(byte_order_mark) { byte_order_mark.size } else { 0 }
}

// Where each row's first cell is in the text.
fn row_starts(text: [u8]) -> List<Int> {
  var starts = List<Int>()
  var at = first_line_start(text)
  for line in text[at..].split('\n') {
    if is_row(line.trim()) { starts.push(at + line.size - line.trim_start().size) }
    at += line.size + 1
  }

  starts
}

// Every row ends with a newline. The overlay's symbols are drawn in place of the scene's.
pub fn draw(scene: Scene, overlay: [(Cell, u8)] = []) -> Text {
  var symbols = Map<Cell, u8>()
  for cell, thing in scene.things { symbols[cell] = thing.symbol }
  for who in Caterpillar.all {
    body = scene.body(who)
    for i, cell in body {
      symbols[cell] = if i == 0 { who.symbol } else { arrow(cell, body[i - 1]) }
    }
  }

  for (cell, symbol) in overlay { symbols[cell] = symbol }

  var drawing = ""
  for row in 0..scene.height {
    for column in 0..scene.width {
      drawing.push_char(Char(symbols.get(Cell { column, row }) else air))
    }

    drawing.add("\n")
  }

  drawing
}

fn arrow(from: Cell, to: Cell) -> u8 {
  (from.direction_to(to) else panic("a body is connected")).arrow
}
