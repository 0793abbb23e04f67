// The answers that a designer is given. The search proposes them, and the plain rules check them.
import ./scene { Scene }
import ./search { Findings }

pub fn solve(level: Scene, max_states: Int?) -> Findings {
  claim if result.outcome is :solved(moves) { level.is_solved_by(moves) }

  findings = search.search(level, max_states)
  if findings.outcome is :solved(moves) and not level.is_solved_by(moves) {
    panic("the search's solution doesn't work")
  }

  findings
}
