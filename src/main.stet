// caterpillars [OPTIONS] [LEVEL]
//
// Reads a level, and prints its shortest solution and the scenery and food that it doesn't need.
import cli
import io
import system
import tasks
import ./drawing
import ./keep { Rectangle }
import ./report
import ./room
import ./scene { Scene }
import ./search { Findings, Limits }
import ./solver { Piece, Verdict }
import ./walls

// This leaves the largest scene 256 bytes a cell, for comments and indents.
const max_level_bytes = 1 << 20

type StateLimit = Int where it >= 1, "has to be at least 1"

// Finds the shortest solution to a level of the caterpillar puzzle, and what the level doesn't
// need.
data Options {
  level: cli.FileOrDash?,   // the drawing, which is read from standard input if no file is named
  frames: Bool,             // draw the scene after each move
  solve_only: Bool,         // don't look for unnecessary scenery and food
  max_states: StateLimit?,  // give up on a search once it has searched more than N states
}

Options is cli.Cli { level as "LEVEL", max_states as "--max-states N" }

table Exit    | code: u8 {
  solved      | 0
  unsolvable  | 1
  trouble     | 2
  undecided   | 3
  reader_gone | 141  // This is what a shell reports for a closed pipe, as with `| head`.
}

fn main() -> u8 {
  options = cli.read<Options>("caterpillars") catch e { return cli.report(e) }

  // This stops nothing, but without it the runtime may keep gigabytes that have been freed.
  if options.max_states is none { tasks.set_process_memory_limit(room.default_bytes) }

  text = read_level(options.level) catch e { return complain("{e}") }
  level = drawing.parse(text) catch e { return complain(e.message()) }
  kept = keep.parse(text, level) catch e { return complain(e.message()) }
  exit = run(level, kept, options) catch e {
    return if e.reason is :closed {
      Exit.reader_gone.code
    } else {
      complain("output was lost: {e}")
    }
  }

  exit.code
}

fn read_level(file: cli.FileOrDash?) -> Text {
  reader = io.reader_or_stdin(file?.path())
  reader.read_all(max_level_bytes).utf8_lossy()
}

fn complain(message: Str) -> u8 {
  io.report(Exit.trouble.code, "caterpillars: {system.unquoted_line(message)}")
}

fn run(level: Scene, kept: [Rectangle], options: Options) -> Exit {
  // A caterpillar is called walled off only if no moves could bring it to a leaf.
  claim before report.walled_off(named) {
    every who in named { level.model().is_stranded(who) }
  }

  walled_off = walls.walled_off(level)
  if not walled_off.is_empty() and not search.falls_out_at_start(level) {
    io.write_stdout(report.walled_off(walled_off))
    return :unsolvable
  }

  limits = Limits.of(options.max_states)
  findings = solver.solve(level, limits)
  io.write_stdout(report.headline(findings))
  moves = match findings.outcome {
    :solved(moves) => moves
    :unsolvable => return :unsolvable
    :gave_up => return :undecided
  }

  io.write_stdout(report.move_list(moves))
  if options.frames { io.write_stdout(report.frames(level, moves)) }
  if options.solve_only { :solved } else { audit(level, kept, moves.size, findings, limits) }
}

// A piece can take a long search, so the verdicts are printed as they come.
fn audit(
  level: Scene,
  kept: [Rectangle],
  shortest: Int,
  take findings: Findings,
  limits: Limits,
) -> Exit {
  io.write_stdout(report.audit_heading)
  var verdicts = List<(Piece, Verdict)>()
  solver.judge_each(level, kept, findings, limits, (piece, verdict) => {
    io.write_stdout(report.verdict_line(piece, verdict, shortest))
    verdicts.push((piece, verdict))
  })

  io.write_stdout(report.audit_summary(level, verdicts, shortest))
  if verdicts.any(((_, verdict)) => verdict is :undecided) { :undecided } else { :solved }
}
