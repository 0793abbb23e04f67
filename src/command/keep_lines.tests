// Keep lines, and what they change in the report.
import server/scenarios { CommandResult, run_command }
import ./machine { with_level }

test "a bad keep line is quoted, and exits with 2" with scenarios {
  with_level("keep 3 1-5\n>B>A@\n#####\n", () => {
    expect run_command("{each("", "--solve-only", "--trim", "--trim --crop")} level")
      == CommandResult {
        exit_code: 2,
        stderr: "caterpillars: \"keep 3 1-5\": it reaches outside the scene\n",
      }
  })
}

test "a mistake in the rows is told before one in a keep line" with scenarios {
  with_level("keep 9 9\n>B>A@\n####\n", () => {
    expect run_command("level")
      == CommandResult { exit_code: 2, stderr: "caterpillars: row 2 isn't as wide as row 1\n" }
  })
}

test "a kept piece gets no line and no mark, and is counted last" with scenarios {
  with_level(">B>A@\n#####\nkeep 1-2 1-3\n", () => {
    expect run_command("level") == CommandResult {
      stdout: """
        The shortest solution takes 4 moves (4 states searched).
          A: right
          B: right right right

        Solving it again without each piece of scenery or food, one at a time:
          rock at row 2, column 4 is unnecessary
          rock at row 2, column 5 is unnecessary
        Pieces: 0 needed, 2 unnecessary, 0 undecided, 3 kept.

        >B>A@
        ###xx
        x unnecessary   ! unnecessary, but changes the number of moves   ? undecided

        """,
    }
  })
}

test "only pieces count as kept, once each, and a drawing with no mark is left out" with scenarios {
  (lines, counts) = each(
    ("keep 1 1-3\nkeep 2 2", "2 needed, 0 unnecessary, 0 undecided"),
    ("keep 2 1\nkeep 1-2 1-2", "1 needed, 0 unnecessary, 0 undecided, 1 kept"),
    ("keep 1-2 1-3", "0 needed, 0 unnecessary, 0 undecided, 2 kept"),
  )
  with_level("A@B\n{lines}\n#.#\n", () => {
    result = run_command("level")
    expect result.exit_code == 0 and result.stdout.ends_with("a time:\nPieces: {counts}.\n")
  })
}

test "a kept piece isn't tried, so it can't be undecided" with scenarios {
  with_level("........\n>A*...@B\n###..###\nkeep 2-3 1-8\n", () => {
    result = run_command("--max-states 12 level")
    expect result.exit_code == 0 and result.stdout.ends_with("0 undecided, 7 kept.\n")
  })
}
