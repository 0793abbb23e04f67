import ./drawing
import ./samples { Kind, plain_search_within, random_level, rows_of, scene_of }

fn trimmed_of(level: Scene, kept: [Rectangle]) -> Trimmed {
  :solved(solution) = solver.solve(level, Limits {}).outcome else panic("it has a solution")
  trimming.trim(level, kept, solution, Limits {}, _ => {})
}

fn cropped_rows(rows: Str, keep_lines: Str = "") -> Text {
  level = scene_of(rows)
  kept = keep.parse(keep_lines, level)
  rows_of(crop(trimmed_of(level, kept), kept, Limits {}).level)
}

test "the margin goes, and air between things stays" {
  expect cropped_rows("....... .A...B. .#...#. ....... ...@... .#####. .......")
    == "A...B #...# ..... ..@.. .#.#."
}

test "a caterpillar isn't air, even where it's drawn above its start" {
  expect cropped_rows("..... .A... ..... ..@B. .#.#.") == "A.. ... .@B #.#"
}

test "a row or column that a keep line reaches stays, and so does all that's inside it" {
  (line, rows) = each(
    ("keep 2 4", "... ... A@B #.#"),
    ("keep 4-6 4", "A@B #.# ..."),
    ("keep 4 1-3", "..A@B ..#.#"),
    ("keep 5 6", "A@B. #.#."),
  )
  expect cropped_rows("....... ....... ....... ..A@B.. ..#.#.. ....... .......", line) == rows
}

test "sky that the solution climbs through stays" {
  expect cropped_rows("........ ........ >>A#@B<. ########", "keep 3-4 1-7")
    == "....... >>A#@B< #######"
}

test "a row that a caterpillar hangs into at the start stays" {
  expect cropped_rows(">A@B ^..# ^#.. .... ....") == ">A@B ^..# ^#.. ...."
}

// Cuts the outermost row or column from a drawing, if it's all air.
fn without_edge(rows: [Text], edge: Edge) -> List<Text>? {
  rest: List<Text> = match edge {
    :top => rows[1..].list()
    :bottom => rows[..rows.size - 1].list()
    :left => rows.map(row => "{row[1..]}")
    :right => rows.map(row => "{row[..row.size - 1]}")
  }

  if rest.join("").replace(".", "") == rows.join("").replace(".", "") { rest } else { none }
}

// Crops as a designer would, by cutting the drawing and solving it afresh with the plain search.
// Returns none if that would take too long.
fn plain_crop(level: Scene) -> Text? {
  answer = try plain_search_within(level, 5000)
  var rows: List<Text> = drawing.draw(level).lines().map(row => "{row}")
  for edge in [Edge.top, Edge.bottom, Edge.left, Edge.right] {
    while without_edge(rows, edge) is some(rest) {
      if (try plain_search_within(scene_of(rest.join(" ")), 5000)) != answer { break }
      rows = rest
    }
  }

  rows.join(" ")
}

// Puts a cell of air all around each level, and returns those that the plain search soon solves.
fn solved_with_margins(levels: [Scene]) -> List<Scene> {
  levels
    .map(level => {
      bare = ".".repeat(level.width + 2)
      scene_of("{bare} .{rows_of(level).replace(" ", ". .")}. {bare}")
    })
    .filter(level => plain_search_within(level, 1000) is some(:fewest_moves(_)))
}

fn small_levels(count: Int) -> List<Scene> {
  solved_with_margins(List.filled_by(count, seed => random_level(u64(seed), 4, 3, 4)))
}

// Returns the crops that the plain one could check.
fn checked_crops(levels: [Scene]) -> List<Cropped> {
  var checked = List<Cropped>()
  for level in levels {
    trimmed = trimmed_of(level, [])
    rows = plain_crop(trimmed.level) else continue
    cropped = crop(trimmed, [], Limits.of(none))
    expect rows_of(cropped.level) == rows and cropped.undecided == []
    checked.push(cropped)
  }

  checked
}

test "the same rows and columns go as in a plain crop" {
  set_time_limit(120s)
  crops = checked_crops(small_levels(300))
  expect crops.size >= 60

  // On each side, some of them needed their margin.
  expect Edge.all.all(edge => {
    crops.any(cropped => cropped.level.cropped(Margin {}.widened(edge)) is not none)
  })
}

test "it agrees with a plain crop on larger levels, with several leaves and much food" {
  set_time_limit(120s)
  kind = each(Kind.all.filter(kind => kind.leaves > 0))
  expect checked_crops(solved_with_margins(kind.levels(10))).size >= 1
}
