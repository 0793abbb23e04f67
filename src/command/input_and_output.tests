// Reading a level and the options, and losing the output.
import server/scenarios { CommandResult, run_command, start_command }
import ./machine { with_level, with_no_files }

test "a level comes from a file or from standard input" with scenarios {
  with_level("AB@\n###\n", () => {
    from_file = run_command("--solve-only level")
    expect from_file == CommandResult {
      stdout: "The shortest solution takes 3 moves (3 states searched).\n  B: right\n  A: right right\n",
    }

    expect run_command("--solve-only", input: "AB@\n###\n") == from_file
    expect run_command("--solve-only -", input: "AB@\n###\n") == from_file
  })
}

test "a level that can't be read exits with 2" with scenarios {
  with_level("AB\n", () => {
    expect run_command("level")
      == CommandResult { exit_code: 2, stderr: "caterpillars: there's no leaf (@)\n" }
    expect run_command("x")
      == CommandResult { exit_code: 2, stderr: "caterpillars: \"x\": no such file or folder\n" }
  })
}

test "a level may take a megabyte with its comments, and no more" with scenarios {
  rows = "A\nB\n@\n" + ".\n".repeat(4093)
  largest = rows + ";".repeat(1_048_576 - rows.size)
  with_level(largest + ";", () => {
    expect run_command("", input: largest).stdout.starts_with("The shortest solution takes 2 moves")
    expect run_command("level")
      == CommandResult { exit_code: 2, stderr: "caterpillars: \"level\": it's too large\n" }
  })
}

test "--trim is refused with --frames or --solve-only" with scenarios {
  with_level(">B>A@\n#####\n", () => {
    result = run_command("--trim {each("", "--crop")} {each("--frames", "--solve-only")} level")
    expect result.exit_code == 2 and result.stdout == ""
    expect result.stderr.contains("--trim can't be used with --frames or --solve-only")
  })
}

test "--crop is refused without --trim" with scenarios {
  with_level(".....\n>B>A@\n#####\n", () => {
    result = run_command("--crop {each("", "--frames", "--solve-only")} level")
    expect result.exit_code == 2 and result.stdout == ""
    expect result.stderr.contains("--crop can only be used with --trim")
  })
}

test "--help says that --max-states lifts the limit on memory" with scenarios {
  with_no_files(() => {
    result = run_command("--help")
    words = result.stdout.words().list().join(" ")
    expect result.exit_code == 0
    expect words.contains("N takes the place of the 8 GB limit, so a large N can take more memory")
  })
}

test "a reader that goes away ends the command with 141" with scenarios {
  with_level("AB@\n###\n", () => {
    process = start_command(each("level", "--trim level", "--trim --crop level"))
    process.close_output()
    expect process.wait_for_exit(1m) == 141
  })
}
