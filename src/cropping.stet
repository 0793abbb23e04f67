// Cuts bare rows and columns from the edges of a trimmed level, for as long as it takes as many
// moves. Air is room to crawl and fall in, so a level may need some of its margin.
part proofs/cropping

import ./drawing
import ./grid { Edge, Margin }
import ./keep { Rectangle }
import ./model { Model, Spot }
import ./pieces { Piece }
import ./scene { Move, Scene }
import ./search { Limits, Outcome }
import ./solver
import ./trimming { Shortcut, Trimmed }
import ./walls { walls_someone_off }

pub data Cropped {
  level: Scene,
  solution: List<Move>,
  shortcuts: List<Shortcut>,   // Their pieces have the rows and columns of the whole level.
  margin: Margin = Margin {},  // This is what was cut.
  undecided: List<Edge> = [],  // At these, a search gave up on the next row or column.
}

type Cut = goes(Cropped) | stays | undecided

pub fn crop(trimmed: Trimmed, kept: [Rectangle], limits: Limits) -> Cropped {
  proved require trimmed.level.is_solved_by(trimmed.solution)

  claim result.is_faithful_to(trimmed.level, trimmed.solution.size)

  // Both caterpillars come to rest at the start where they did.
  claim result.level.model().settled() is some(start)
    and trimmed.level.model().settled() is some(whole_start)
    and start.is_crop_of(whole_start, result.margin)

  // Cropping opens no new way to the leaf, so no shorter one either.
  claim every moves: List<Move> {
    if result.level.model().is_solved_by(moves) { trimmed.level.model().is_solved_by(moves) }
  }

  // No time or memory goes on searching a level in which someone is walled off.
  claim before solver.solve(searched, _, _, _) { not walls_someone_off(searched) }

  // If a piece is undecided, a second trim might take something anyway.
  shortcuts: List<Shortcut> = if trimmed.undecided.is_empty() { trimmed.shortcuts } else { [] }
  var cropped = Cropped { level: trimmed.level, solution: trimmed.solution, shortcuts }
  for edge in Edge.all {
    invariant cropped.is_faithful_to(trimmed.level, trimmed.solution.size)

    loop {
      match cropped.cut(edge, trimmed.level, kept, limits) {
        :goes(smaller) => cropped = smaller
        :stays => break
        :undecided => {
          cropped.undecided.push(edge)
          break
        }
      }
    }
  }

  proof falling_agrees(cropped.level.model(), trimmed.level.model(), cropped.margin)
  proof no_solution_is_new(cropped.level.model(), trimmed.level.model(), cropped.margin)
  cropped
}

// Tries the next row or column at this edge. `whole` is the level before anything was cut.
fn Cropped.cut(self, edge: Edge, whole: Scene, kept: [Rectangle], limits: Limits) -> Cut {
  claim if result is :goes(smaller) { smaller.is_faithful_to(whole, @solution.size) }

  // A row or column whose loss would wall someone off is never cut, and never undecided.
  claim if whole.cropped(@margin.widened(edge)) is some(level) and walls_someone_off(level) {
    result is :stays
  }

  // A cut never makes spare a piece that blocked a shortcut.
  claim if result is :goes(smaller) {
    every shortcut in @shortcuts { smaller.has_to_keep(shortcut.piece, smaller.shortcuts) }
  }

  margin = @margin.widened(edge)
  if keep.reaches(kept, margin, whole) { return :stays }
  level = whole.cropped(margin) else return :stays

  // A cut only takes moves away, so there's no shorter solution to look for.
  no_longer = Limits { ..limits, max_moves: @solution.size }
  solution = match solve_again(level, @solution, no_longer) {
    :solved(moves) if moves.size == @solution.size => moves
    :solved(_) | :unsolvable(_) => return :stays
    :gave_up => return :undecided
  }

  proof walls.solution_needs_paths(level, solution)
  smaller = Cropped { ..self, level, solution, margin }
  smaller.recheck_shortcuts(no_longer)
}

// A cut mustn't leave a piece for a second trim to take. Only one that blocks a shortcut could
// become spare, as the level without it gets longer. This level has just been cut, and still has
// the shortcuts from before.
fn Cropped.recheck_shortcuts(self, no_longer: Limits) -> Cut {
  proved require no_longer.max_moves == @solution.size

  claim if result is :goes(checked) {
    identical(checked, Cropped { ..self, shortcuts: checked.shortcuts })
      and every shortcut in @shortcuts { @has_to_keep(shortcut.piece, checked.shortcuts) }
  }

  var shortcuts = List<Shortcut>()
  for tried, shortcut in @shortcuts {
    invariant every earlier in @shortcuts[..tried] { @has_to_keep(earlier.piece, shortcuts) }

    rest = @level.without(shortcut.piece.cell.cropped(@margin))
    match solve_again(rest, shortcut.moves, no_longer) {
      :solved(moves) if moves.size == @solution.size => return :stays
      :solved(moves) => shortcuts.push(Shortcut { ..shortcut, moves })
      :unsolvable(_) => {}
      :gave_up => return :undecided
    }
  }

  :goes(Cropped { ..self, shortcuts })
}

// Searches only if the known moves no longer work, and nobody is walled off.
fn solve_again(level: Scene, known: List<Move>, limits: Limits) -> Outcome {
  claim if result is :solved(moves) { level.is_solved_by(moves) }

  if level.is_solved_by(known) { return :solved(known) }
  solver.solve_with_wall_check(level, limits).outcome
}

// Returns the trimmed level's text without what was cut. `kept` is what that text keeps.
pub fn Cropped.text(self, trimmed: [u8], kept: [Rectangle]) -> List<u8> {
  claim drawing.reads_as(result, @level) and @keeps_as_before(result, kept)

  text = drawing.crop(trimmed, @margin)
  if not drawing.reads_as(text, @level) or not @keeps_as_before(text, kept) {
    panic("the text isn't that of the cropped level")
  }

  text
}

pub fn Cropped.keeps_as_before(self, text: [u8], kept: [Rectangle]) -> Bool {
  renumbered = keep.parse(text.utf8_lossy(), @level) catch _ { return false }
  renumbered == kept.map(rectangle => rectangle.cropped(@margin))
}

// It's solved in this many moves, and lacks nothing but air at the edges.
pub spec fn Cropped.is_faithful_to(self, whole: Scene, moves: Int) -> Bool {
  @level.is_solved_by(@solution)
    and @solution.size == moves
    and @level.model().is_crop_of(whole.model(), @margin)
}

// Without the piece, either there's a shortcut that's listed for the next cut, or someone falls out
// or is walled off, or a search for as many moves found none.
spec fn Cropped.has_to_keep(self, piece: Piece, shortcuts: [Shortcut]) -> Bool {
  rest = @level.without(piece.cell.cropped(@margin))
  moves = @solution.size
  (any shortcut in shortcuts {
    shortcut.piece == piece and shortcut.moves.size != moves and rest.is_solved_by(shortcut.moves)
  })
    or rest.model().settled() is none
    or walls_someone_off(rest)
    or solver.found_no_solution(rest, moves)
}
