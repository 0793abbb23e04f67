// Solves a level. The search proposes a solution, and the plain rules check it.
import ./no_solution
import ./pieces { Piece, is_buried }
import ./scene { Move, Scene }
import ./search { Findings, Limits, Origin, Outcome, Pace }

pub fn solve(
  level: Scene,
  limits: Limits,
  pace: Pace = Pace {},
  origin: Origin? = none,
) -> Findings {
  claim if result.outcome is :solved(moves) { level.is_solved_by(moves) }
  claim result.outcome is not :unsolvable(:walled_off(_))

  findings = search.search(level, limits, pace, origin)
  if findings.outcome is :solved(moves) and not level.is_solved_by(moves) {
    panic("the search's solution doesn't work")
  }

  findings
}

// Searches only if nobody falls out or is walled off. This is for the level as it was drawn, and
// for cropping. The audit and the trim don't check for walls, and if they did, their answers would
// change under a low limit on states.
pub fn solve_with_wall_check(level: Scene, limits: Limits) -> Findings {
  claim if result.outcome is :solved(moves) { level.is_solved_by(moves) }
  claim if result.outcome is :unsolvable(:walled_off(named)) {
    every who in named { level.model().is_stranded(who) }
  }

  reason = no_solution.evident_reason(level) else return solve(level, limits)
  Findings { outcome: :unsolvable(reason), states: 0 }
}

// Finds a shortest solution of the level without one piece. `known` has moves that may well still
// work, and the first is a shortest solution with the piece. The limit on moves only applies if
// none of those works.
pub fn solve_without(
  level: Scene,
  piece: Piece,
  known: [List<Move>],
  limits: Limits,
  pace: Pace = Pace {},
  origin: Origin? = none,
) -> Outcome {
  proved require known.size >= 1

  claim if result is :solved(moves) { level.without(piece.cell).is_solved_by(moves) }
  claim if result is :solved(moves) and not is_buried(level, piece) {
    found_none_shorter(level.without(piece.cell), moves)
  }

  // Any answer but a known solution is a search's own, so giving up never passes for one.
  claim if result is :solved(moves) and not known.has(moves) {
    any solve(searched, _, _, _) returned found {
      identical(searched, level.without(piece.cell)) and found.outcome == :solved(moves)
    }
  }

  claim if result is :unsolvable(_) {
    found_no_solution(level.without(piece.cell), limits.max_moves)
  }

  rest = level.without(piece.cell)
  if is_buried(level, piece) and rest.is_solved_by(known[0]) { return :solved(known[0]) }

  // If a known solution still works, the search only has to look for a shorter one.
  best = shortest_that_solves(rest, known)
  max_moves = best.map(moves => moves.size - 1) else limits.max_moves
  outcome = solve(rest, Limits { ..limits, max_moves }, pace, origin).outcome
  if outcome is :unsolvable(_) and best is some(moves) { :solved(moves) } else { outcome }
}

fn shortest_that_solves(level: Scene, known: [List<Move>]) -> List<Move>? {
  claim if result is some(moves) { known.has(moves) and level.is_solved_by(moves) }

  for moves in known.sorted_by(moves => moves.size) {
    if level.is_solved_by(moves) { return moves }
  }

  none
}

// A search of the level either found these moves, or looked for any fewer and found none.
pub spec fn found_none_shorter(level: Scene, moves: List<Move>) -> Bool {
  any solve(searched, asked, _, _) returned found {
    identical(searched, level)
      and (found.outcome == :solved(moves)
        or (found.outcome is :unsolvable(_) and asked.max_moves == moves.size - 1))
  }
}

// A search of the level, with just this limit on its moves, ran to its end and found nothing.
pub spec fn found_no_solution(level: Scene, max_moves: Int?) -> Bool {
  any solve(searched, asked, _, _) returned found {
    identical(searched, level) and asked.max_moves == max_moves and found.outcome is :unsolvable(_)
  }
}
