// The command with --trim.
import server/scenarios { CommandResult, run_command }
import ./machine { with_level, with_no_files }

test "--trim prints the level, and tells what went on standard error" with scenarios {
  trunk = "........@.\n.*.......*\n......%...\n......%...\n>A>B......\n####......\n"
  with_no_files(() => {
    expect run_command("--trim", input: trunk) == CommandResult {
      stdout: "........@.\n.*........\n......%...\n......%...\n>A>B......\n.#.#......\n",
      stderr: """
        Took away food at row 2, column 10
        Took away rock at row 6, column 1
        Took away rock at row 6, column 3
        Pieces: 3 taken away, 5 left, 0 kept, 0 undecided. It still takes 28 moves.

        """,
    }
  })
}

test "--trim leaves kept pieces, the rest of the text and the file as they were" with scenarios {
  top = "; The trunk: # is rock, * is food\r\nkeep 6 1-3\r\n  ........@.\r\n"
  bottom = "\r\nkeep 5-6 3-10\r\n  ......%...\r\n  ......%...\r\n  >A>B......\r\n  ####......"
  draft = "{top}  .*.......*\r\n{bottom}"
  with_level(draft, () => {
    expect run_command("--trim level") == CommandResult {
      stdout: "{top}  .*........\r\n{bottom}",
      stderr: """
        Took away food at row 2, column 10
        Pieces: 1 taken away, 3 left, 4 kept, 0 undecided. It still takes 28 moves.

        """,
    }

    expect scenarios.read_file("level") == draft
  })
}

test "--trim leaves walls and starts, and exits with 0 when there's no more to take"
    with scenarios {
  (level, trimmed, taken, left, moves) = each(
    ("..#...@\n...#.*.\n>AB<..#\n#######\n", "......@\n...#...\n>AB<...\n.##.#.#\n", 6, 5, 17),
    ("A...B\n#...#\n..@..\n#####\n", "A...B\n#...#\n..@..\n.#.#.\n", 3, 4, 4),
    (".@.%\n>A#%\n.>B.\n.^..\n.###\n", ".@..\n>A..\n.>B.\n.^..\n.#..\n", 5, 1, 6),
  )
  rest = "{left} left, 0 kept, 0 undecided. It still takes {moves} moves.\n"
  with_level(level, () => {
    result = run_command("--trim level")
    expect result.exit_code == 0 and result.stdout == trimmed
    expect result.stderr.ends_with("\nPieces: {taken} taken away, {rest}")
    expect run_command("--trim", input: trimmed)
      == CommandResult { stdout: trimmed, stderr: "Pieces: 0 taken away, {rest}" }
  })
}

test "--trim names the undecided pieces last, still prints the level, and exits with 3"
    with scenarios {
  with_level("*.A...\n.***.B\n@#..%*\n######\nkeep 4 2-6\n", () => {
    expect run_command("--trim --max-states 20 level") == CommandResult {
      exit_code: 3,
      stdout: "..A...\n.***.B\n@#..%*\n.#####\nkeep 4 2-6\n",
      stderr: """
        Took away food at row 1, column 1
        Took away rock at row 4, column 1
        food at row 2, column 2 is undecided: the search gave up
        rock at row 3, column 2 is undecided: the search gave up
        Pieces: 2 taken away, 4 left, 5 kept, 2 undecided. It still takes 9 moves.

        """,
    }
  })
}

test "--trim tries a piece again after its search gave up, and only the last try counts"
    with scenarios {
  with_level("*....#\n@B....\n..%%*A\n#...##\n", () => {
    (bark, rock) = ("Took away bark at row 3, column 4\n", "Took away rock at row 4, column 5\n")
    unlimited = run_command("--trim level")
    expect unlimited.exit_code == 0 and unlimited.stderr.contains(bark + rock)
    expect run_command("--trim --max-states 20 level")
      == CommandResult { ..unlimited, stderr: unlimited.stderr.replace(bark + rock, rock + bark) }
  })
}

test "--trim of a level that isn't solved prints the usual line on standard error" with scenarios {
  (options, level, exit_code, line) = each(
    ("", ">A>B#@\n######\n", 1, "No solution: A and B are walled off from every leaf."),
    (
      "",
      "......#.\n.>A>B#@#\n.#######\n",
      1,
      "No solution: A and B are walled off from every leaf.",
    ),
    ("", "AB@\n.##\n", 1, "No solution: a caterpillar falls out at the start."),
    ("", "...#@\n...##\n>A.>B\n##...\n", 1, "No solution: a caterpillar falls out at the start."),
    ("", "AB.@\n##..\n", 1, "No solution (1 state searched)."),
    ("--max-states 1", "A.B...@\n#######\n", 3, "Undecided: gave up after 3 states."),
    ("--max-states 1", ".......\nA.B...@\n#######\n", 3, "Undecided: gave up after 3 states."),
  )
  with_level(level, () => {
    expect run_command("--trim {each("", "--crop")} {options} level")
      == CommandResult { exit_code, stderr: "{line}\n" }
  })
}
