// What the command says of a level as it was drawn: its solution, or why it has none.
import server/scenarios { CommandResult, run_command }
import ../drawing
import ../samples { Kind, heads_left_by_a_flood }
import ./drawings
import ./machine { with_level, with_no_files }

fn unsolvable(line: Str) -> CommandResult { CommandResult { exit_code: 1, stdout: "{line}\n" } }

test "--frames draws the scene after each move, starting from where they land" with scenarios {
  with_level("A..\n.@B\n###\n", () => {
    expect run_command("--frames --solve-only level").stdout.ends_with("""

      Start
      ...
      A@B
      ###

      1. A right
      ...
      .@B
      ###

      2. B left
      ...
      .@.
      ###

      """)
  })
}

test "--frames shows a caterpillar grow as it eats, and leave as it reaches the leaf"
    with scenarios {
  with_level(">B>A*@\n######\n", () => {
    expect run_command("--frames --solve-only level") == CommandResult {
      stdout: [
        "The shortest solution takes 6 moves (6 states searched).",
        "  A: right right",
        "  B: right right right right\n",
        "Start\n>B>A*@\n######\n",
        "1. A right\n>B>>A@\n######\n",
        "2. A right\n>B...@\n######\n",
        "3. B right\n.>B..@\n######\n",
        "4. B right\n..>B.@\n######\n",
        "5. B right\n...>B@\n######\n",
        "6. B right\n.....@\n######\n",
      ].join("\n"),
    }
  })
}

test "a level with no solution exits with 1" with scenarios {
  with_level("AB.@\n##..\n", () => {
    expect run_command("level")
      == CommandResult { exit_code: 1, stdout: "No solution (1 state searched).\n" }
    expect run_command("", input: "AB@\n.##\n") == CommandResult {
      exit_code: 1,
      stdout: "No solution: a caterpillar falls out at the start.\n",
    }
  })
}

test "a search that gives up exits with 3, and doesn't say that there's no solution"
    with scenarios {
  with_level("A.B...@\n#######\n", () => {
    expect run_command("--max-states 1 level")
      == CommandResult { exit_code: 3, stdout: "Undecided: gave up after 3 states.\n" }
    expect run_command("--max-states 0 level").exit_code == 2
  })
}

test "a caterpillar that's walled off is named without a search, whatever the options"
    with scenarios {
  options = each("", "--solve-only", "--max-states 1 --frames")
  with_level("@..#....\n....%...\n>A...#B<\n###.##.#\n", () => {
    expect run_command("{options} level")
      == unsolvable("No solution: B is walled off from every leaf.")
    expect run_command(options, input: "AB#@\n####\n")
      == unsolvable("No solution: A and B are walled off from every leaf.")
  })
}

test "walled-off levels that are too large to search are answered" with scenarios {
  (who, level) = each(
    ("A and B are", drawings.leaf_in_rock),
    ("A and B are", drawings.leaf_in_bark),
    ("A is", drawings.trunk_between_them),
  )
  with_level(level, () => {
    expect run_command("level") == unsolvable("No solution: {who} walled off from every leaf.")
  })
}

test "falling out at the start is told instead of a wall" with scenarios {
  with_level("...#@\n...##\n>A.>B\n##...\n", () => {
    expect run_command("level") == unsolvable("No solution: a caterpillar falls out at the start.")
  })
}

test "a path to any one leaf will do, and gravity, food and bodies don't block it" with scenarios {
  with_level("...#..@\n...#...\n...#...\n...#...\n>A@#>B.\n#######\n", () => {
    expect run_command("level") == unsolvable("No solution (63 states searched).")
    expect run_command("--solve-only", input: ">B>A*@\n######\n") == CommandResult {
      stdout: """
        The shortest solution takes 6 moves (6 states searched).
          A: right right
          B: right right right right

        """,
    }
  })
}

test "just those with no path to a leaf are called walled off, on each kind of level"
    with scenarios {
  set_time_limit(120s)
  with_no_files(() => {
    var answers = Set<Text>()
    for level in Kind.all.filter(kind => kind.leaves > 0).flat_map(kind => kind.levels(80)) {
      picture = drawing.draw(level)
      result = run_command("--solve-only --max-states 1", input: picture)
      heads = heads_left_by_a_flood(picture)
      match heads {
        "" => expect not result.stdout.contains("walled off")
        "AB" => expect result == unsolvable("No solution: A and B are walled off from every leaf.")
        else => expect result == unsolvable("No solution: {heads} is walled off from every leaf.")
      }

      answers.add(heads)
    }

    expect answers.keys().sorted() == ["", "A", "AB", "B"]
  })
}
