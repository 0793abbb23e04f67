// What the command says of each piece.
import server/scenarios { CommandResult, run_command }
import ./machine { with_level }

test "each piece is needed, unnecessary, or unnecessary with another number of moves"
    with scenarios {
  with_level(".......@..\n..........\n......%..*\n.*....%...\n>A>B......\n####......\n", () => {
    result = run_command("level")
    expect result.exit_code == 0
    expect result.stdout.starts_with("The shortest solution takes 22 moves")
    expect result.stdout.ends_with("""

      Solving it again without each piece of scenery or food, one at a time:
        bark at row 3, column 7 is unnecessary
        food at row 3, column 10 is unnecessary
        rock at row 6, column 1 is unnecessary
        rock at row 6, column 2 is unnecessary, but without it the level takes only 21 moves
        rock at row 6, column 3 is unnecessary, but without it the level takes 24 moves
      Pieces: 3 needed, 5 unnecessary, 0 undecided.

      .......@..
      ..........
      ......x..x
      .*....%...
      >A>B......
      x!!#......
      x unnecessary   ! unnecessary, but changes the number of moves   ? undecided

      """)
  })
}

test "each wall that blocks a shortcut is told with its own number of moves" with scenarios {
  with_level(">Bv%@\n##v%A\n##>>^\n#####\nkeep 4 1-5\n", () => {
    expect run_command("level") == CommandResult {
      stdout: """
        The shortest solution takes 8 moves (8 states searched).
          A: up
          B: right down down right right up up

        Solving it again without each piece of scenery or food, one at a time:
          bark at row 1, column 4 is unnecessary, but without it the level takes only 4 moves
          rock at row 2, column 1 is unnecessary
          rock at row 2, column 2 is unnecessary
          bark at row 2, column 4 is unnecessary, but without it the level takes only 6 moves
          rock at row 3, column 1 is unnecessary
          rock at row 3, column 2 is unnecessary
        Pieces: 0 needed, 6 unnecessary, 0 undecided, 5 kept.

        >Bv!@
        xxv!A
        xx>>^
        #####
        x unnecessary   ! unnecessary, but changes the number of moves   ? undecided

        """,
    }
  })
}

test "a level that needs all that it has isn't drawn again" with scenarios {
  with_level("A@B\n#.#\n", () => {
    expect run_command("level").stdout.ends_with("Pieces: 2 needed, 0 unnecessary, 0 undecided.\n")
  })
}

// Without the food there's no solution, and it takes all 16 states to show that.
test "a piece whose search gives up is undecided, and the exit code is 3" with scenarios {
  with_level("........\n>A*...@B\n###..###\n", () => {
    result = run_command("--max-states 12 level")
    expect result.exit_code == 3
    expect result.stdout.contains("  food at row 2, column 3 is undecided: the search gave up\n")
    expect result.stdout.contains("\n>A?...@B\n")
  })
}

// Without the first rock, B could wander off to the left.
test "states that lead away from the leaf don't use up --max-states" with scenarios {
  with_level("...#B.@A\n########\n", () => {
    result = run_command("--max-states 5 level")
    expect result.exit_code == 0
    expect result.stdout.contains("  rock at row 1, column 4 is unnecessary\n")
  })
}
