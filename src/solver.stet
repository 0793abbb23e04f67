// The answers that a designer is given. The search proposes them, and the plain rules check them.
import ./grid { Cell }
import ./scene { Move, Scene, Thing }
import ./search { Findings }

pub fn solve(level: Scene, max_states: Int?) -> Findings {
  claim if result.outcome is :solved(moves) { level.is_solved_by(moves) }

  findings = search.search(level, max_states)
  if findings.outcome is :solved(moves) and not level.is_solved_by(moves) {
    panic("the search's solution doesn't work")
  }

  findings
}

// One cell of scenery or food.
pub data Piece { cell: Cell, thing: Thing }

// An unnecessary piece comes with the shortest solution of the level without it.
pub type Verdict = unnecessary(List<Move>) | needed | undecided

// Lists all the scenery and food, in reading order.
pub fn pieces(level: Scene) -> List<Piece> {
  level.things
    .filter_map((cell, thing) => if thing is :leaf { none } else { Piece { cell, thing } })
    .sorted_by(piece => (piece.cell.row, piece.cell.column))
}

pub fn judge(level: Scene, piece: Piece, max_states: Int?) -> Verdict {
  // Something is called unnecessary only if the level was solved again without it.
  claim if result is :unnecessary(moves) { level.without(piece.cell).is_solved_by(moves) }

  match solve(level.without(piece.cell), max_states).outcome {
    :solved(moves) => :unnecessary(moves)
    :unsolvable => :needed
    :gave_up => :undecided
  }
}
