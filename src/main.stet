// caterpillars [OPTIONS] [LEVEL]
//
// Reads a level, and prints its shortest solution and the scenery and food that it doesn't need. Or
// else it prints the level, trimmed of those, and perhaps cropped.
import cli
import io
import system
import tasks
import ./audit { Verdict }
import ./cropping
import ./drawing
import ./keep { Rectangle }
import ./pieces { Piece }
import ./report
import ./room
import ./scene { Move, Scene }
import ./search { Findings, Limits }
import ./solver
import ./trimming

// This leaves the largest scene 256 bytes a cell, for comments and indents.
const max_level_bytes = 1 << 20

type StateLimit = Int where it >= 1, "has to be at least 1"

// Finds the shortest solution to a level of the caterpillar puzzle, and what the level doesn't
// need.
data Options {
  level: cli.FileOrDash?,  // the drawing, which is read from standard input if no file is named
  frames: Bool,            // draw the scene after each move
  solve_only: Bool,        // don't look for unnecessary scenery and food
  trim: Bool,              // print the level without the scenery and food that it can spare
  crop: Bool,              // with --trim, also cut off the air that it can spare at the edges
  // give up on a search once it has searched more than N states;
  // N takes the place of the 8 GB limit, so a large N can take more memory
  max_states: StateLimit?,
}
  where not (trim and (frames or solve_only)), "--trim can't be used with --frames or --solve-only",
    trim or not crop, "--crop can only be used with --trim"

Options is cli.Cli { level as "LEVEL", max_states as "--max-states N" }

table Exit    | code: u8 {
  solved      | 0
  unsolvable  | 1
  trouble     | 2
  undecided   | 3
  reader_gone | 141  // This is what a shell reports for a closed pipe, as with `| head`.
}

fn main() -> u8 {
  options = cli.read<Options>("caterpillars") catch e { return cli.report(e) }

  // This stops nothing, but without it the runtime may keep gigabytes that have been freed.
  if options.max_states is none { tasks.set_process_memory_limit(room.default_bytes) }

  source = read_level(options.level) catch e { return complain("{e}") }
  text = source.utf8_lossy()
  level = drawing.parse(text) catch e { return complain(e.message()) }
  kept = keep.parse(text, level) catch e { return complain(e.message()) }
  exit = run(source, level, kept, options) catch e {
    return if e.reason is :closed {
      Exit.reader_gone.code
    } else {
      complain("output was lost: {e}")
    }
  }

  exit.code
}

fn read_level(file: cli.FileOrDash?) -> List<u8> {
  reader = io.reader_or_stdin(file?.path())
  reader.read_all(max_level_bytes)
}

fn complain(message: Str) -> u8 {
  io.report(Exit.trouble.code, "caterpillars: {system.unquoted_line(message)}")
}

fn run(source: [u8], level: Scene, kept: [Rectangle], options: Options) -> Exit {
  // A caterpillar is called walled off only if no moves could bring it to a leaf.
  claim before report.walled_off(named) {
    every who in named { level.model().is_stranded(who) }
  }

  limits = Limits.of(options.max_states)
  var findings = solver.solve_with_wall_check(level, limits)
  match findings.outcome {
    :unsolvable(_) | :gave_up => print_unsolved(findings, options)
    :solved(solution) if options.trim => {
      findings.frontier = none  // Each piece's search may need all the memory.
      if options.crop {
        print_cropped(source, level, kept, solution, limits)
      } else {
        print_trimmed(source, level, kept, solution, limits)
      }
    }
    :solved(solution) => {
      io.write_stdout(report.headline(findings))
      io.write_stdout(report.move_list(solution))
      if options.frames { io.write_stdout(report.frames(level, solution)) }
      if options.solve_only {
        :solved
      } else {
        print_audit(level, kept, solution.size, findings, limits)
      }
    }
  }
}

// With --trim, standard output gets nothing but a level.
fn print_unsolved(findings: Findings, options: Options) -> Exit {
  line = report.headline(findings)
  if options.trim { print_aside(line) } else { io.write_stdout(line) }
  if findings.outcome is :gave_up { :undecided } else { :unsolvable }
}

// A piece can take a long search, so the verdicts are printed as they come.
fn print_audit(
  level: Scene,
  kept: [Rectangle],
  shortest: Int,
  take findings: Findings,
  limits: Limits,
) -> Exit {
  io.write_stdout(report.audit_heading)
  var verdicts = List<(Piece, Verdict)>()
  audit.judge_each(level, kept, findings, limits, (piece, verdict) => {
    io.write_stdout(report.verdict_line(piece, verdict, shortest))
    verdicts.push((piece, verdict))
  })

  io.write_stdout(report.audit_summary(level, verdicts, shortest))
  if verdicts.any(((_, verdict)) => verdict is :undecided) { :undecided } else { :solved }
}

fn print_trimmed(
  source: [u8],
  level: Scene,
  kept: [Rectangle],
  solution: List<Move>,
  limits: Limits,
) -> Exit {
  proved require level.is_solved_by(solution)

  // What's printed is the text of a faithful trim.
  claim before io.write_stdout(text) {
    any trimming.Trimmed.text(trimmed, _) returned _ {
      trimmed.is_faithful_to(level, kept, solution.size) and drawing.reads_as(text, trimmed.level)
    }
  }

  trimmed = trimming.trim(level, kept, solution, limits, tell_taken)
  print_level(trimmed.text(source), report.trim_summary(trimmed), trimmed.undecided.size)
}

fn print_cropped(
  source: [u8],
  level: Scene,
  kept: [Rectangle],
  solution: List<Move>,
  limits: Limits,
) -> Exit {
  proved require level.is_solved_by(solution)

  // What's printed is the text of a faithful crop of a faithful trim.
  claim before io.write_stdout(text) {
    any trimming.Trimmed.text(trimmed, _) returned _ {
      trimmed.is_faithful_to(level, kept, solution.size)
        and any cropping.Cropped.text(cropped, _, _) returned _ {
          drawing.reads_as(text, cropped.level)
            and cropped.keeps_as_before(text, kept)
            and cropped.is_faithful_to(trimmed.level, solution.size)
        }
    }
  }

  trimmed = trimming.trim(level, kept, solution, limits, tell_taken)
  cropped = cropping.crop(trimmed, kept, limits)
  text = cropped.text(trimmed.text(source), kept)
  undecided = trimmed.undecided.size + cropped.undecided.size
  print_level(text, report.crop_summary(trimmed, cropped), undecided)
}

fn tell_taken(piece: Piece) { print_aside(report.taken_line(piece)) }

// The level is printed even if some of its pieces, rows or columns are undecided.
fn print_level(text: [u8], summary: Str, undecided: Int) -> Exit {
  print_aside(summary)
  io.write_stdout(text)
  if undecided == 0 { :solved } else { :undecided }
}

fn print_aside(lines: Str) { io.print_error(lines.trim_suffix("\n")) }
