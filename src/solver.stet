// Solves a level. The search proposes a solution, and the plain rules check it.
import ./no_solution
import ./scene { Scene }
import ./search { Findings, Limits, Origin, Pace }

pub fn solve(
  level: Scene,
  limits: Limits,
  pace: Pace = Pace {},
  origin: Origin? = none,
) -> Findings {
  claim if result.outcome is :solved(moves) { level.is_solved_by(moves) }
  claim result.outcome is not :unsolvable(:walled_off(_))

  findings = search.search(level, limits, pace, origin)
  if findings.outcome is :solved(moves) and not level.is_solved_by(moves) {
    panic("the search's solution doesn't work")
  }

  findings
}

// Searches only if nobody falls out or is walled off. This is for the level as it was drawn, and
// for a cut. A missing piece gets no check for walls, and one would change the answers under a low
// limit on states.
pub fn solve_with_wall_check(level: Scene, limits: Limits) -> Findings {
  claim if result.outcome is :solved(moves) { level.is_solved_by(moves) }
  claim if result.outcome is :unsolvable(:walled_off(named)) {
    every who in named { level.model().is_stranded(who) }
  }

  reason = no_solution.evident_reason(level) else return solve(level, limits)
  Findings { outcome: :unsolvable(reason), states: 0 }
}
