// caterpillars [LEVEL]
//
// Reads a level, and draws it back.
import cli
import io
import system
import ./drawing

// Checks a level of the caterpillar puzzle.
data Options {
  level: cli.FileOrDash?,  // the drawing, which is read from standard input if no file is named
}

Options is cli.Cli { level as "LEVEL" }

fn refuse(message: Str) -> u8 {
  io.report(2, "caterpillars: {system.unquoted_line(message)}")
}

fn read_level(file: cli.FileOrDash?) -> Text {
  reader = io.reader_or_stdin(file?.path())
  reader.read_all().utf8_lossy()
}

fn main() -> u8 {
  options = cli.read<Options>("caterpillars") catch e { return cli.report(e) }
  text = read_level(options.level) catch e { return refuse("{e}") }
  level = drawing.parse(text) catch e { return refuse(e.message()) }
  Console.print(drawing.draw(level).trim_end())
  0
}
