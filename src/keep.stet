// Keep lines, which name the scenery and food that a designer would never take away.
import ./grid { Cell, Margin }
import ./scene { Scene }

const keyword = "keep"
const digits = ascii_set("0123456789")

// These count from 1, as people do, and include both ends.
pub data Span { first: Int, last: Int }

pub data Rectangle { rows: Span, columns: Span }

pub table Mistake | message: Str {
  malformed       | "expected keep ROWS COLUMNS, where each is a number or a range N-M"
  backward        | "a range runs backward"
  outside         | "it reaches outside the scene"
}

pub data BadLine { line: Text, mistake: Mistake }

pub fn BadLine.message(self) -> Text { "\"{@line}\": {@mistake.message}" }

// The line has no indent. It may be malformed, since no row could start this way.
pub fn is_keep_line(line: [u8]) -> Bool { line.starts_with(keyword) }

// Reads the keep lines in a level's text.
pub fn parse(text: Str, level: Scene) -> List<Rectangle> {
  var kept = List<Rectangle>()
  for line in text.lines().map(line => line.trim()).filter(line => is_keep_line(line)) {
    rectangle = parse_line(line, level) catch mistake { fail BadLine { line, mistake } }
    kept.push(rectangle)
  }

  kept
}

fn parse_line(line: Str, level: Scene) -> Rectangle {
  [first, rows, columns] = line.words().list() else fail Mistake.malformed
  if first != keyword { fail Mistake.malformed }
  Rectangle { rows: parse_span(rows, level.height), columns: parse_span(columns, level.width) }
}

fn parse_span(word: Str, size: Int) -> Span {
  (from, to) = word.cut('-')
  first = from.parse_digits(10) else fail Mistake.malformed
  last = (to else from).parse_digits(10) else fail Mistake.malformed
  if first > last { fail Mistake.backward }
  if first < 1 or last > size { fail Mistake.outside }
  Span { first, last }
}

// Rewrites a keep line that `parse` accepts, to name the same cells once the margin is cut.
pub fn renumber(line: [u8], margin: Margin) -> List<u8> {
  var renumbered = List<u8>(), at = 0, cut = margin.top
  while line[at..].find_in(digits) is some(gap) {
    start = at + gap
    end = line.skip(start, digits)
    number = line[start..end].parse_digits(10) else panic("the line was parsed")
    renumbered.extend(line[at..start])
    if cut == 0 { renumbered.extend(line[start..end]) } else { renumbered.extend("{number - cut}") }

    // Unless a range goes on, the next number is a column.
    if line.get(end) != '-' { cut = margin.left }
    at = end
  }

  renumbered.extend(line[at..])
  renumbered
}

// The same cells, once the margin has been cut off.
pub fn Rectangle.cropped(self, margin: Margin) -> Rectangle {
  claim every cell: Cell {
    if cell.row >= 0 and cell.column >= 0 {
      is_kept([result], cell.cropped(margin)) == is_kept([self], cell)
    }
  }

  Rectangle { rows: @rows.less(margin.top), columns: @columns.less(margin.left) }
}

fn Span.less(self, cut: Int) -> Span { Span { first: @first - cut, last: @last - cut } }

pub fn covers(kept: [Rectangle], cell: Cell) -> Bool {
  claim result == is_kept(kept, cell)

  kept.any(rectangle => rectangle.rows.has(cell.row) and rectangle.columns.has(cell.column))
}

// A cell's row or column counts from 0.
fn Span.has(self, index: Int) -> Bool { index < @last and @first <= index + 1 }

pub fn reaches(kept: [Rectangle], margin: Margin, level: Scene) -> Bool {
  kept.any(rectangle => {
    rectangle.rows.first <= margin.top
      or rectangle.rows.last > level.height - margin.bottom
      or rectangle.columns.first <= margin.left
      or rectangle.columns.last > level.width - margin.right
  })
}

pub spec fn is_kept(kept: [Rectangle], cell: Cell) -> Bool {
  any rectangle in kept {
    rectangle.rows.first <= cell.row + 1 <= rectangle.rows.last
      and rectangle.columns.first <= cell.column + 1 <= rectangle.columns.last
  }
}
