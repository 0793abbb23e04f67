// These tests run the real main on a simulated machine.
import server/scenarios { CommandResult, run_command, start_command }
import ./samples { Kind, heads_left_by_a_flood }

fn with_level(level: Str, scene: fn()) {
  scenarios.run(main, autostart: false, files: [("level", level)], scene)
}

test "a level comes from a file or from standard input" with scenarios {
  with_level("AB@\n###\n", () => {
    from_file = run_command("--solve-only level")
    expect from_file == CommandResult {
      stdout: "The shortest solution takes 3 moves (3 states searched).\n  B: right\n  A: right right\n",
    }

    expect run_command("--solve-only", input: "AB@\n###\n") == from_file
    expect run_command("--solve-only -", input: "AB@\n###\n") == from_file
  })
}

test "a level that can't be read exits with 2" with scenarios {
  with_level("AB\n", () => {
    expect run_command("level")
      == CommandResult { exit_code: 2, stderr: "caterpillars: there's no leaf (@)\n" }
    expect run_command("x")
      == CommandResult { exit_code: 2, stderr: "caterpillars: \"x\": no such file or folder\n" }
  })
}

test "a bad keep line is quoted, and exits with 2" with scenarios {
  with_level("keep 3 1-5\n>B>A@\n#####\n", () => {
    expect run_command("{each("", "--solve-only", "--trim", "--trim --crop")} level")
      == CommandResult {
        exit_code: 2,
        stderr: "caterpillars: \"keep 3 1-5\": it reaches outside the scene\n",
      }
  })
}

test "a level may take a megabyte with its comments, and no more" with scenarios {
  rows = "A\nB\n@\n" + ".\n".repeat(4093)
  largest = rows + ";".repeat(1_048_576 - rows.size)
  with_level(largest + ";", () => {
    expect run_command("", input: largest).stdout.starts_with("The shortest solution takes 2 moves")
    expect run_command("level")
      == CommandResult { exit_code: 2, stderr: "caterpillars: \"level\": it's too large\n" }
  })
}

test "--frames draws the scene after each move, starting from where they land" with scenarios {
  with_level("A..\n.@B\n###\n", () => {
    expect run_command("--frames --solve-only level").stdout.ends_with("""

      Start
      ...
      A@B
      ###

      1. A right
      ...
      .@B
      ###

      2. B left
      ...
      .@.
      ###

      """)
  })
}

test "a level with no solution exits with 1" with scenarios {
  with_level("AB.@\n##..\n", () => {
    expect run_command("level")
      == CommandResult { exit_code: 1, stdout: "No solution (1 state searched).\n" }
    expect run_command("", input: "AB@\n.##\n") == CommandResult {
      exit_code: 1,
      stdout: "No solution: a caterpillar falls out at the start.\n",
    }
  })
}

fn unsolvable(line: Str) -> CommandResult { CommandResult { exit_code: 1, stdout: "{line}\n" } }

test "a caterpillar that's walled off is named without a search, whatever the options"
    with scenarios {
  options = each("", "--solve-only", "--max-states 1 --frames")
  with_level("@..#....\n....%...\n>A...#B<\n###.##.#\n", () => {
    expect run_command("{options} level")
      == unsolvable("No solution: B is walled off from every leaf.")
    expect run_command(options, input: "AB#@\n####\n")
      == unsolvable("No solution: A and B are walled off from every leaf.")
  })
}

test "walled-off levels that are too large to search are answered" with scenarios {
  (who, level) = each(
    (
      "A and B are",
      """
        ..............#@
        ..............##
        ................
        ..*..*..*..*..*.
        .*..*..*..*..*..
        ..*..*..*..*..*.
        >>A.*.*.*.**.B<<
        ################
        """,
    ),
    (
      "A and B are",
      """
        ................
        ..............%.
        .............%@%
        ..............%.
        ................
        ....*.....%.....
        ......*..*%.....
        ..%.......%..*..
        ..%...##...*....
        .*%.*...........
        >>A.....*...B<<.
        ######..########
        """,
    ),
    (
      "A is",
      """
        ............%.....
        ............%.....
        ............%...@.
        ............%.....
        ....*.......%.....
        .......*...*%..*..
        ..%.........%.....
        ..%...##....%.*...
        .*%......*..%.....
        >>A.....*...%.B<<.
        ######..##########
        """,
    ),
  )
  with_level(level, () => {
    expect run_command("level") == unsolvable("No solution: {who} walled off from every leaf.")
  })
}

test "falling out at the start is told instead of a wall" with scenarios {
  with_level("...#@\n...##\n>A.>B\n##...\n", () => {
    expect run_command("level") == unsolvable("No solution: a caterpillar falls out at the start.")
  })
}

test "a path to any one leaf will do, and gravity, food and bodies don't block it" with scenarios {
  with_level("...#..@\n...#...\n...#...\n...#...\n>A@#>B.\n#######\n", () => {
    expect run_command("level") == unsolvable("No solution (63 states searched).")
    expect run_command("--solve-only", input: ">B>A*@\n######\n") == CommandResult {
      stdout: """
        The shortest solution takes 6 moves (6 states searched).
          A: right right
          B: right right right right

        """,
    }
  })
}

test "just those with no path to a leaf are called walled off, on each kind of level"
    with scenarios {
  set_time_limit(120s)
  with_level("", () => {
    var answers = Set<Text>()
    for level in Kind.all.filter(kind => kind.leaves > 0).flat_map(kind => kind.levels(80)) {
      picture = drawing.draw(level)
      result = run_command("--solve-only --max-states 1", input: picture)
      heads = heads_left_by_a_flood(picture)
      match heads {
        "" => expect not result.stdout.contains("walled off")
        "AB" => expect result == unsolvable("No solution: A and B are walled off from every leaf.")
        else => expect result == unsolvable("No solution: {heads} is walled off from every leaf.")
      }

      answers.add(heads)
    }

    expect answers.keys().sorted() == ["", "A", "AB", "B"]
  })
}

test "a search that gives up exits with 3, and doesn't say that there's no solution"
    with scenarios {
  with_level("A.B...@\n#######\n", () => {
    expect run_command("--max-states 1 level")
      == CommandResult { exit_code: 3, stdout: "Undecided: gave up after 3 states.\n" }
    expect run_command("--max-states 0 level").exit_code == 2
  })
}

test "each piece is needed, unnecessary, or unnecessary with another number of moves"
    with scenarios {
  with_level(".......@..\n..........\n......%..*\n.*....%...\n>A>B......\n####......\n", () => {
    result = run_command("level")
    expect result.exit_code == 0
    expect result.stdout.starts_with("The shortest solution takes 22 moves")
    expect result.stdout.ends_with("""

      Solving it again without each piece of scenery or food, one at a time:
        bark at row 3, column 7 is unnecessary
        food at row 3, column 10 is unnecessary
        rock at row 6, column 1 is unnecessary
        rock at row 6, column 2 is unnecessary, but without it the level takes only 21 moves
        rock at row 6, column 3 is unnecessary, but without it the level takes 24 moves
      Pieces: 3 needed, 5 unnecessary, 0 undecided.

      .......@..
      ..........
      ......x..x
      .*....%...
      >A>B......
      x!!#......
      x unnecessary   ! unnecessary, but changes the number of moves   ? undecided

      """)
  })
}

test "a level that needs all that it has isn't drawn again" with scenarios {
  with_level("A@B\n#.#\n", () => {
    expect run_command("level").stdout.ends_with("Pieces: 2 needed, 0 unnecessary, 0 undecided.\n")
  })
}

test "a kept piece gets no line and no mark, and is counted last" with scenarios {
  with_level(">B>A@\n#####\nkeep 1-2 1-3\n", () => {
    expect run_command("level") == CommandResult {
      stdout: """
        The shortest solution takes 4 moves (4 states searched).
          A: right
          B: right right right

        Solving it again without each piece of scenery or food, one at a time:
          rock at row 2, column 4 is unnecessary
          rock at row 2, column 5 is unnecessary
        Pieces: 0 needed, 2 unnecessary, 0 undecided, 3 kept.

        >B>A@
        ###xx
        x unnecessary   ! unnecessary, but changes the number of moves   ? undecided

        """,
    }
  })
}

test "only pieces count as kept, once each, and a drawing with no mark is left out" with scenarios {
  (lines, counts) = each(
    ("keep 1 1-3\nkeep 2 2", "2 needed, 0 unnecessary, 0 undecided"),
    ("keep 2 1\nkeep 1-2 1-2", "1 needed, 0 unnecessary, 0 undecided, 1 kept"),
    ("keep 1-2 1-3", "0 needed, 0 unnecessary, 0 undecided, 2 kept"),
  )
  with_level("A@B\n{lines}\n#.#\n", () => {
    result = run_command("level")
    expect result.exit_code == 0 and result.stdout.ends_with("a time:\nPieces: {counts}.\n")
  })
}

// Without the food there's no solution, and it takes all 16 states to show that.
test "a piece whose search gives up is undecided, and the exit code is 3" with scenarios {
  with_level("........\n>A*...@B\n###..###\n", () => {
    result = run_command("--max-states 12 level")
    expect result.exit_code == 3
    expect result.stdout.contains("  food at row 2, column 3 is undecided: the search gave up\n")
    expect result.stdout.contains("\n>A?...@B\n")
  })
}

test "a kept piece isn't tried, so it can't be undecided" with scenarios {
  with_level("........\n>A*...@B\n###..###\nkeep 2-3 1-8\n", () => {
    result = run_command("--max-states 12 level")
    expect result.exit_code == 0 and result.stdout.ends_with("0 undecided, 7 kept.\n")
  })
}

// Without the first rock, B could wander off to the left.
test "states that lead away from the leaf don't use up --max-states" with scenarios {
  with_level("...#B.@A\n########\n", () => {
    result = run_command("--max-states 5 level")
    expect result.exit_code == 0
    expect result.stdout.contains("  rock at row 1, column 4 is unnecessary\n")
  })
}

test "a reader that goes away ends the command with 141" with scenarios {
  with_level("AB@\n###\n", () => {
    process = start_command(each("level", "--trim level", "--trim --crop level"))
    process.close_output()
    expect process.wait_for_exit(1m) == 141
  })
}

test "--trim prints the level, and tells what went on standard error" with scenarios {
  trunk = "........@.\n.*.......*\n......%...\n......%...\n>A>B......\n####......\n"
  with_level("", () => {
    expect run_command("--trim", input: trunk) == CommandResult {
      stdout: "........@.\n.*........\n......%...\n......%...\n>A>B......\n.#.#......\n",
      stderr: """
        Took away food at row 2, column 10
        Took away rock at row 6, column 1
        Took away rock at row 6, column 3
        Pieces: 3 taken away, 5 left, 0 kept, 0 undecided. It still takes 28 moves.

        """,
    }
  })
}

test "--trim leaves kept pieces, the rest of the text and the file as they were" with scenarios {
  top = "; The trunk: # is rock, * is food\r\nkeep 6 1-3\r\n  ........@.\r\n"
  bottom = "\r\nkeep 5-6 3-10\r\n  ......%...\r\n  ......%...\r\n  >A>B......\r\n  ####......"
  draft = "{top}  .*.......*\r\n{bottom}"
  with_level(draft, () => {
    expect run_command("--trim level") == CommandResult {
      stdout: "{top}  .*........\r\n{bottom}",
      stderr: """
        Took away food at row 2, column 10
        Pieces: 1 taken away, 3 left, 4 kept, 0 undecided. It still takes 28 moves.

        """,
    }

    expect scenarios.read_file("level") == draft
  })
}

test "--trim leaves walls and starts, and exits with 0 when there's no more to take"
    with scenarios {
  (level, trimmed, taken, left, moves) = each(
    ("..#...@\n...#.*.\n>AB<..#\n#######\n", "......@\n...#...\n>AB<...\n.##.#.#\n", 6, 5, 17),
    ("A...B\n#...#\n..@..\n#####\n", "A...B\n#...#\n..@..\n.#.#.\n", 3, 4, 4),
  )
  rest = "{left} left, 0 kept, 0 undecided. It still takes {moves} moves.\n"
  with_level(level, () => {
    result = run_command("--trim level")
    expect result.exit_code == 0 and result.stdout == trimmed
    expect result.stderr.ends_with("\nPieces: {taken} taken away, {rest}")
    expect run_command("--trim", input: trimmed)
      == CommandResult { stdout: trimmed, stderr: "Pieces: 0 taken away, {rest}" }
  })
}

test "--trim names the undecided pieces last, still prints the level, and exits with 3"
    with scenarios {
  with_level("*.A...\n.***.B\n@#..%*\n######\nkeep 4 2-6\n", () => {
    expect run_command("--trim --max-states 20 level") == CommandResult {
      exit_code: 3,
      stdout: "..A...\n.***.B\n@#..%*\n.#####\nkeep 4 2-6\n",
      stderr: """
        Took away food at row 1, column 1
        Took away rock at row 4, column 1
        food at row 2, column 2 is undecided: the search gave up
        rock at row 3, column 2 is undecided: the search gave up
        Pieces: 2 taken away, 4 left, 5 kept, 2 undecided. It still takes 9 moves.

        """,
    }
  })
}

test "--trim tries a piece again after its search gave up, and only the last try counts"
    with scenarios {
  with_level("*....#\n@B....\n..%%*A\n#...##\n", () => {
    (bark, rock) = ("Took away bark at row 3, column 4\n", "Took away rock at row 4, column 5\n")
    unlimited = run_command("--trim level")
    expect unlimited.exit_code == 0 and unlimited.stderr.contains(bark + rock)
    expect run_command("--trim --max-states 20 level")
      == CommandResult { ..unlimited, stderr: unlimited.stderr.replace(bark + rock, rock + bark) }
  })
}

test "--trim of a level that isn't solved prints the usual line on standard error" with scenarios {
  (options, level, exit_code, line) = each(
    ("", ">A>B#@\n######\n", 1, "No solution: A and B are walled off from every leaf."),
    (
      "",
      "......#.\n.>A>B#@#\n.#######\n",
      1,
      "No solution: A and B are walled off from every leaf.",
    ),
    ("", "AB@\n.##\n", 1, "No solution: a caterpillar falls out at the start."),
    ("", "AB.@\n##..\n", 1, "No solution (1 state searched)."),
    ("--max-states 1", "A.B...@\n#######\n", 3, "Undecided: gave up after 3 states."),
  )
  with_level(level, () => {
    expect run_command("--trim {each("", "--crop")} {options} level")
      == CommandResult { exit_code, stderr: "{line}\n" }
  })
}

test "--trim is refused with --frames or --solve-only" with scenarios {
  with_level(">B>A@\n#####\n", () => {
    result = run_command("--trim {each("", "--crop")} {each("--frames", "--solve-only")} level")
    expect result.exit_code == 2 and result.stdout == ""
    expect result.stderr.contains("--trim can't be used with --frames or --solve-only")
  })
}

test "--crop is refused without --trim" with scenarios {
  with_level(".....\n>B>A@\n#####\n", () => {
    result = run_command("--crop {each("", "--frames", "--solve-only")} level")
    expect result.exit_code == 2 and result.stdout == ""
    expect result.stderr.contains("--crop can only be used with --trim")
  })
}

test "--crop prints the level without its margin, and adds one line to what --trim tells"
    with scenarios {
  (level, cropped, counts) = each(
    (
      "; A first step\r\n  .........\r\n  .........\r\n\r\n  ..>B>A@..\r\n; the floor\r\n  .#######.\r\n  .........\r\n",
      "; A first step\r\n\r\n  >B>A@\r\n; the floor\r\n  .#.#.\r\n",
      "top 2, bottom 1, left 2, right 2",
    ),
    (
      "keep 4  3-7\n.........\n.........\n..>B>A@..\n..#####..\n.........\n  keep\t3-3 7\n",
      "keep 2  1-5\n>B>A@\n#####\n  keep\t1-1 5\n",
      "top 2, bottom 1, left 2, right 2",
    ),
    (
      ".......\n.......\n.......\n.>B>A@.\n.#####.\nkeep 2 7\n",
      "......\n......\n>B>A@.\n.#.#..\nkeep 1 6\n",
      "top 1, bottom 0, left 1, right 0",
    ),
    (
      ".......\n.A...B.\n.#...#.\n.......\n...@...\n.#####.\n",
      "A...B\n#...#\n.....\n..@..\n.#.#.\n",
      "top 1, bottom 0, left 1, right 1",
    ),
    (">B>A@\n#####\n", ">B>A@\n.#.#.\n", "top 0, bottom 0, left 0, right 0"),
  )
  with_level(level, () => {
    told = run_command("--trim level").stderr
    expect run_command("--trim --crop level")
      == CommandResult { stdout: cropped, stderr: "{told}Cropped: {counts}.\n" }
  })
}

test "--crop cuts the margin of a level that takes a long search" with scenarios {
  level = """
    ................
    ................
    ..............@.
    ................
    ................
    ....*.....%.....
    .........*%.....
    ..%.......%..*..
    ..%...##........
    .*%.............
    >>A.....*...B<<.
    ######..########

    """
  with_level(level, () => {
    result = run_command("--trim --crop level")
    expect result.exit_code == 0
    expect result.stderr.ends_with(" moves.\nCropped: top 2, bottom 0, left 0, right 1.\n")
    expect result.stdout == """
      ..............@
      ...............
      ...............
      ..........%....
      .........*%....
      ..........%..*.
      ...............
      ...............
      >>A.....*...B<<
      ..#..#...#.#..#

      """
  })
}

test "--crop still crops if a piece is undecided, and exits with 3" with scenarios {
  with_level(".*.A...\n..***.B\n.@#..%*\n.######\nkeep 4 3-7\n", () => {
    trim = run_command("--trim --max-states 20 level")
    expect run_command("--trim --crop --max-states 20 level") == CommandResult {
      exit_code: 3,
      stdout: "..A...\n.***.B\n@#..%*\n.#####\nkeep 4 2-6\n",
      stderr: "{trim.stderr}Cropped: top 0, bottom 0, left 1, right 0.\n",
    }
  })
}

// It takes 7 moves through either row 2 or column 6, but over 12 states to find the second way.
test "--crop takes the top first, unless that search gives up, and then it exits with 3"
    with scenarios {
  count = "Pieces: 0 taken away, 1 left, 0 kept, 0 undecided. It still takes 7 moves.\n"
  with_level(".......\n.......\n....A..\n..>>B..\n...@#..\n.......\n.......\n", () => {
    expect run_command("--trim --crop level") == CommandResult {
      stdout: "..A.\n>>B.\n.@#.\n",
      stderr: "{count}Cropped: top 2, bottom 2, left 2, right 1.\n",
    }

    expect run_command("--trim --crop --max-states 12 level") == CommandResult {
      exit_code: 3,
      stdout: "...\n..A\n>>B\n.@#\n",
      stderr: "row 2 is undecided: the search gave up\n{count}Cropped: top 1, bottom 2, left 2, right 2.\n",
    }
  })
}

test "--crop gives no reason for leaving a row without which a second trim would take a piece"
    with scenarios {
  with_level("......\n..@###\n#.#>B#\n.A>^**\n>^#...\n######\n", () => {
    told = run_command("--trim level").stderr
    expect run_command("--trim --crop level") == CommandResult {
      stdout: "......\n..@##.\n#.#>B#\n.A>^**\n>^#...\n##..##\n",
      stderr: "{told}Cropped: top 0, bottom 0, left 0, right 0.\n",
    }
  })
}

// The only way over the trunk is through the top row.
const tall_trunk = """
  ..................
  ............%.....
  ............%.....
  ............%...@.
  ............%.....
  ....*.......%.....
  .......*...*%..*..
  ..%.........%.....
  ..%...##....%.*...
  .*%.*....*..%.....
  >>A...>>B...%.....
  ##################
  keep 2-12 1-18

  """

test "--crop leaves a row or column whose loss would wall off a caterpillar, with nothing undecided"
    with scenarios {
  (options, level) = each(
    ("--max-states 1000000", tall_trunk),
    ("", tall_trunk),
    ("--max-states 2000000", tall_trunk.replace(">>A...>>B...%.....", ">>A.........%..B<<")),
    (
      "--max-states 100000",
      """
        .........%........
        ....*....%........
        .......*.%........
        ..%......%........
        ..%...*..%........
        .*%.*..*.%........
        >>A..>>B.%..@.....
        #######%.%.%######
        #######%.%.%######
        ..................
        keep 1-9 1-18

        """,
    ),
    (
      "",
      """
        ...@..............
        .%%%%%%%%%%%%%%%%%
        .%................
        .%....*.....*.....
        .%.......*.....*..
        .%..*.............
        .%......##...*....
        .%.*..*....*......
        ...A<<...B<<......
        .#################
        keep 1-10 2-18

        """,
    ),
    (
      "--max-states 100000",
      """
        ..............@...
        %%%%%%%%%%%%%%%%%.
        ................%.
        .....*.....*....%.
        ..*.....*.......%.
        .............*..%.
        ....*...##......%.
        ......*....*..*.%.
        ......>>B...>>A...
        #################.
        keep 1-10 1-17

        """,
    ),
  )
  with_level(level, () => {
    told = run_command("--trim {options} level").stderr
    expect run_command("--trim --crop {options} level") == CommandResult {
      stdout: level,
      stderr: "{told}Cropped: top 0, bottom 0, left 0, right 0.\n",
    }
  })
}

test "--crop still cuts the spare margin outside such a row, and on the other sides"
    with scenarios {
  level = """
    .....................
    .....................
    .....................
    .............%.......
    .............%.......
    .............%...@...
    .............%.......
    .....*.......%.......
    ........*...*%..*....
    ...%.........%.......
    ...%...##....%.*.....
    ..*%.*....*..%.......
    .>>A...>>B...%.......
    .##################..
    keep 4-14 2-19

    """
  with_level(level, () => {
    expect run_command("--trim --crop level") == CommandResult {
      stdout: tall_trunk,
      stderr: """
        Pieces: 0 taken away, 0 left, 41 kept, 0 undecided. It still takes 45 moves.
        Cropped: top 2, bottom 0, left 1, right 2.

        """,
    }
  })
}

test "--help says that --max-states lifts the limit on memory" with scenarios {
  with_level("", () => {
    result = run_command("--help")
    words = result.stdout.words().list().join(" ")
    expect result.exit_code == 0
    expect words.contains("N takes the place of the 8 GB limit, so a large N can take more memory")
  })
}
