// These tests run the real main on a simulated machine.
import server/scenarios { CommandResult, run_command }

fn with_level(level: Str, scene: fn()) {
  scenarios.run(main, autostart: false, files: [("level", level)], scene)
}

test "a level comes from a file or from standard input" with scenarios {
  with_level("AB@\n###\n", () => {
    from_file = run_command("level")
    expect from_file == CommandResult {
      stdout: "The shortest solution takes 3 moves (3 states searched).\n  B: right\n  A: right right\n",
    }

    expect run_command("", input: "AB@\n###\n") == from_file
    expect run_command("-", input: "AB@\n###\n") == from_file
  })
}

test "a level that can't be read exits with 2" with scenarios {
  with_level("AB\n", () => {
    expect run_command("level")
      == CommandResult { exit_code: 2, stderr: "caterpillars: there's no leaf (@)\n" }
    expect run_command("x")
      == CommandResult { exit_code: 2, stderr: "caterpillars: \"x\": no such file or folder\n" }
  })
}

test "--frames draws the scene after each move, starting from where they land" with scenarios {
  with_level("A..\n.@B\n###\n", () => {
    expect run_command("--frames level").stdout.ends_with("""

      Start
      ...
      A@B
      ###

      1. A right
      ...
      .@B
      ###

      2. B left
      ...
      .@.
      ###

      """)
  })
}

test "a level with no solution exits with 1" with scenarios {
  with_level("AB#@\n####\n", () => {
    expect run_command("level")
      == CommandResult { exit_code: 1, stdout: "No solution (1 state searched).\n" }
    expect run_command("", input: "AB@\n.##\n") == CommandResult {
      exit_code: 1,
      stdout: "No solution: a caterpillar falls out at the start.\n",
    }
  })
}

test "a search that gives up exits with 3, and doesn't say that there's no solution"
    with scenarios {
  with_level("A.B...@\n#######\n", () => {
    expect run_command("--max-states 1 level")
      == CommandResult { exit_code: 3, stdout: "Undecided: gave up after 4 states.\n" }
    expect run_command("--max-states 0 level").exit_code == 2
  })
}
