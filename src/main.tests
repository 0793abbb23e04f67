// These tests run the real main on a simulated machine.
import server/scenarios { CommandResult, run_command }

fn with_level(level: Str, scene: fn()) {
  scenarios.run(main, autostart: false, files: [("level", level)], scene)
}

test "a level comes from a file or from standard input" with scenarios {
  with_level("AB@\n###\n", () => {
    from_file = run_command("level")
    expect from_file == CommandResult { stdout: "AB@\n###\n" }
    expect run_command("", input: "AB@\n###\n") == from_file
    expect run_command("-", input: "AB@\n###\n") == from_file
  })
}

test "a level that can't be read exits with 2" with scenarios {
  with_level("AB\n", () => {
    expect run_command("level")
      == CommandResult { exit_code: 2, stderr: "caterpillars: there's no leaf (@)\n" }
    expect run_command("x")
      == CommandResult { exit_code: 2, stderr: "caterpillars: \"x\": no such file or folder\n" }
  })
}
