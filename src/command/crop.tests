// The command with --trim and --crop.
import server/scenarios { CommandResult, run_command }
import ./drawings
import ./machine { with_level }

test "--crop prints the level without its margin, and adds one line to what --trim tells"
    with scenarios {
  (level, cropped, counts) = each(
    (
      "; A first step\r\n  .........\r\n  .........\r\n\r\n  ..>B>A@..\r\n; the floor\r\n  .#######.\r\n  .........\r\n",
      "; A first step\r\n\r\n  >B>A@\r\n; the floor\r\n  .#.#.\r\n",
      "top 2, bottom 1, left 2, right 2",
    ),
    (
      "keep 4  3-7\n.........\n.........\n..>B>A@..\n..#####..\n.........\n  keep\t3-3 7\n",
      "keep 2  1-5\n>B>A@\n#####\n  keep\t1-1 5\n",
      "top 2, bottom 1, left 2, right 2",
    ),
    (
      ".......\n.......\n.......\n.>B>A@.\n.#####.\nkeep 2 7\n",
      "......\n......\n>B>A@.\n.#.#..\nkeep 1 6\n",
      "top 1, bottom 0, left 1, right 0",
    ),
    (
      ".......\n.A...B.\n.#...#.\n.......\n...@...\n.#####.\n",
      "A...B\n#...#\n.....\n..@..\n.#.#.\n",
      "top 1, bottom 0, left 1, right 1",
    ),
    (
      "\u{feff}.....\n.....\n>B>A@\n#####\nkeep 03-04 002-3\n",
      "\u{feff}>B>A@\n.##..\nkeep 1-2 002-3\n",
      "top 2, bottom 0, left 0, right 0",
    ),
    (">B>A@\n#####\n", ">B>A@\n.#.#.\n", "top 0, bottom 0, left 0, right 0"),
  )
  with_level(level, () => {
    told = run_command("--trim level").stderr
    expect run_command("--trim --crop level")
      == CommandResult { stdout: cropped, stderr: "{told}Cropped: {counts}.\n" }
  })
}

test "--crop cuts the margin of a level that takes a long search" with scenarios {
  with_level(drawings.long_search, () => {
    result = run_command("--trim --crop level")
    expect result.exit_code == 0
    expect result.stderr.ends_with(" moves.\nCropped: top 2, bottom 0, left 0, right 1.\n")
    expect result.stdout == drawings.long_search_cropped
  })
}

test "--crop still crops if a piece is undecided, and exits with 3" with scenarios {
  with_level(".*.A...\n..***.B\n.@#..%*\n.######\nkeep 4 3-7\n", () => {
    trim = run_command("--trim --max-states 20 level")
    expect run_command("--trim --crop --max-states 20 level") == CommandResult {
      exit_code: 3,
      stdout: "..A...\n.***.B\n@#..%*\n.#####\nkeep 4 2-6\n",
      stderr: "{trim.stderr}Cropped: top 0, bottom 0, left 1, right 0.\n",
    }
  })
}

// It takes 7 moves through either row 2 or column 6, but over 12 states to find the second way.
test "--crop takes the top first, unless that search gives up, and then it exits with 3"
    with scenarios {
  count = "Pieces: 0 taken away, 1 left, 0 kept, 0 undecided. It still takes 7 moves.\n"
  with_level(".......\n.......\n....A..\n..>>B..\n...@#..\n.......\n.......\n", () => {
    expect run_command("--trim --crop level") == CommandResult {
      stdout: "..A.\n>>B.\n.@#.\n",
      stderr: "{count}Cropped: top 2, bottom 2, left 2, right 1.\n",
    }

    expect run_command("--trim --crop --max-states 12 level") == CommandResult {
      exit_code: 3,
      stdout: "...\n..A\n>>B\n.@#\n",
      stderr: "row 2 is undecided: the search gave up\n{count}Cropped: top 1, bottom 2, left 2, right 2.\n",
    }
  })
}

test "--crop gives no reason for leaving a row without which a second trim would take a piece"
    with scenarios {
  with_level("......\n..@###\n#.#>B#\n.A>^**\n>^#...\n######\n", () => {
    told = run_command("--trim level").stderr
    expect run_command("--trim --crop level") == CommandResult {
      stdout: "......\n..@##.\n#.#>B#\n.A>^**\n>^#...\n##..##\n",
      stderr: "{told}Cropped: top 0, bottom 0, left 0, right 0.\n",
    }
  })
}

test "--crop leaves a row or column whose loss would wall off a caterpillar, with nothing undecided"
    with scenarios {
  (options, level) = each(
    ("--max-states 1000000", drawings.way_over_the_top),
    ("", drawings.way_over_the_top),
    ("--max-states 2000000", drawings.way_over_the_top_for_a),
    ("--max-states 100000", drawings.way_under_the_floor),
    ("", drawings.way_up_the_left),
    ("--max-states 100000", drawings.way_up_the_right),
  )
  with_level(level, () => {
    told = run_command("--trim {options} level").stderr
    expect run_command("--trim --crop {options} level") == CommandResult {
      stdout: level,
      stderr: "{told}Cropped: top 0, bottom 0, left 0, right 0.\n",
    }
  })
}

test "--crop still cuts the spare margin outside such a row, and on the other sides"
    with scenarios {
  with_level(drawings.way_over_the_top_with_margin, () => {
    expect run_command("--trim --crop level") == CommandResult {
      stdout: drawings.way_over_the_top,
      stderr: """
        Pieces: 0 taken away, 0 left, 41 kept, 0 undecided. It still takes 45 moves.
        Cropped: top 2, bottom 0, left 1, right 2.

        """,
    }
  })
}
