// The wording of all that the command says of a level.
import ./audit { Verdict }
import ./cropping { Cropped }
import ./drawing
import ./grid { Margin }
import ./pieces { Piece, pieces_of }
import ./scene { Caterpillar, Move, Scene }
import ./search { Findings }
import ./trimming { Trimmed }

pub fn headline(findings: Findings) -> Text {
  states = findings.states.with_commas() + if findings.states == 1 { " state" } else { " states" }
  match findings.outcome {
    :solved(moves) => "The shortest solution takes {move_count(moves)} ({states} searched).\n"
    :unsolvable(:falls_out) => "No solution: a caterpillar falls out at the start.\n"
    :unsolvable(:walled_off(caterpillars)) => walled_off(caterpillars)
    :unsolvable(:out_of_states) => "No solution ({states} searched).\n"
    :gave_up => "Undecided: gave up after {states}.\n"
  }
}

fn walled_off(caterpillars: [Caterpillar]) -> Text {
  require not caterpillars.is_empty()

  names = caterpillars.map(who => "{Char(who.symbol)}").join(" and ")
  verb = if caterpillars.size == 1 { "is" } else { "are" }
  "No solution: {names} {verb} walled off from every leaf.\n"
}

// Has a line for each run of moves by one caterpillar.
pub fn move_list(moves: [Move]) -> Text {
  var text = ""
  for run in moves.chunks_by(move => move.who) {
    text.add("  {Char(run[0].who.symbol)}: {run.map(move => move.direction.name).join(" ")}\n")
  }

  text
}

// Draws the scene at the start, and after each move of a solution.
pub fn frames(level: Scene, moves: [Move]) -> Text {
  var now = level.settled() catch _ { panic("a solved level has a start") }
  var text = "\nStart\n{drawing.draw(now)}"
  for i, move in moves {
    now = now.after(move) catch _ { panic("a solution has no foul") }
    text.add("\n{i + 1}. {Char(move.who.symbol)} {move.direction.name}\n{drawing.draw(now)}")
  }

  text
}

pub const audit_heading =
  "\nSolving it again without each piece of scenery or food, one at a time:\n"

const gave_up = "is undecided: the search gave up"

// A piece that's needed gets no line. `shortest` is the number of moves for the level as drawn.
pub fn verdict_line(piece: Piece, verdict: Verdict, shortest: Int) -> Text {
  finding = match verdict {
    :needed => return ""
    :undecided => gave_up
    :unnecessary(moves) if moves.size < shortest =>
      "is unnecessary, but without it the level takes only {move_count(moves)}"
    :unnecessary(moves) if moves.size > shortest =>
      "is unnecessary, but without it the level takes {move_count(moves)}"
    :unnecessary(_) => "is unnecessary"
  }

  "  {name_of(piece)} {finding}\n"
}

// Counts the verdicts, and marks the pieces that aren't known to be needed on a drawing.
// Those with no verdict are kept.
pub fn audit_summary(level: Scene, verdicts: [(Piece, Verdict)], shortest: Int) -> Text {
  needed = verdicts.count(((_, verdict)) => verdict is :needed)
  undecided = verdicts.count(((_, verdict)) => verdict is :undecided)
  unnecessary = verdicts.size - needed - undecided
  kept = pieces_of(level).size - verdicts.size
  ending = if kept == 0 { "" } else { ", {kept} kept" }
  counts = "Pieces: {needed} needed, {unnecessary} unnecessary, {undecided} undecided{ending}.\n"
  if needed == verdicts.size { return counts }

  overlay = verdicts.filter_map(((piece, verdict)) => (piece.cell, try mark(verdict, shortest)))
  legend = "x unnecessary   ! unnecessary, but changes the number of moves   ? undecided"
  "{counts}\n{drawing.draw(level, overlay)}{legend}\n"
}

fn mark(verdict: Verdict, shortest: Int) -> u8? {
  match verdict {
    :unnecessary(moves) => if moves.size == shortest { 'x' } else { '!' }
    :undecided => '?'
    :needed => none
  }
}

pub fn taken_line(piece: Piece) -> Text { "Took away {name_of(piece)}\n" }

// Names the undecided pieces, and counts them all.
pub fn trim_summary(trimmed: Trimmed) -> Text {
  (taken, left, undecided) = (trimmed.taken.size, trimmed.left.size, trimmed.undecided.size)
  kept = pieces_of(trimmed.level).size - left - undecided
  counts = "{taken} taken away, {left} left, {kept} kept, {undecided} undecided"
  lines = trimmed.undecided.map(piece => "{name_of(piece)} {gave_up}\n").join("")
  "{lines}Pieces: {counts}. It still takes {move_count(trimmed.solution)}.\n"
}

// Names the undecided rows and columns, and then sums up both the trim and the crop.
pub fn crop_summary(trimmed: Trimmed, cropped: Cropped) -> Text {
  Margin { top, bottom, left, right } = cropped.margin
  lines = cropped.undecided.map(edge => match edge {
    :top => "row {top + 1} {gave_up}\n"
    :bottom => "row {trimmed.level.height - bottom} {gave_up}\n"
    :left => "column {left + 1} {gave_up}\n"
    :right => "column {trimmed.level.width - right} {gave_up}\n"
  })

  counts = "top {top}, bottom {bottom}, left {left}, right {right}"
  "{lines.join("")}{trim_summary(trimmed)}Cropped: {counts}.\n"
}

fn name_of(piece: Piece) -> Text { "{piece.thing.name} at {piece.cell.label()}" }

fn move_count(moves: [Move]) -> Text { moves.size.with_noun("move", "moves") }
