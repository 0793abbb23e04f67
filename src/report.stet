// The wording of all that the command prints on standard output.
import ./drawing
import ./scene { Move, Scene }
import ./search { Findings }

pub fn headline(findings: Findings) -> Text {
  states = findings.states.with_commas() + if findings.states == 1 { " state" } else { " states" }
  match findings.outcome {
    :solved(moves) => "The shortest solution takes {move_count(moves)} ({states} searched).\n"
    // Otherwise there would be at least the state that it starts in.
    :unsolvable if findings.states == 0 => "No solution: a caterpillar falls out at the start.\n"
    :unsolvable => "No solution ({states} searched).\n"
    :gave_up => "Undecided: gave up after {states}.\n"
  }
}

// Has a line for each run of moves by one caterpillar.
pub fn move_list(moves: [Move]) -> Text {
  var text = ""
  for run in moves.chunks_by(move => move.who) {
    text.add("  {Char(run[0].who.symbol)}: {run.map(move => move.direction.name).join(" ")}\n")
  }

  text
}

// Draws the scene at the start, and after each move of a solution.
pub fn frames(level: Scene, moves: [Move]) -> Text {
  var now = level.settled() catch _ { panic("a solved level has a start") }
  var text = "\nStart\n{drawing.draw(now)}"
  for i, move in moves {
    now = now.after(move) catch _ { panic("a solution has no foul") }
    text.add("\n{i + 1}. {Char(move.who.symbol)} {move.direction.name}\n{drawing.draw(now)}")
  }

  text
}

fn move_count(moves: [Move]) -> Text { moves.size.with_noun("move", "moves") }
