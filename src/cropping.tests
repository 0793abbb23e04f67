import ./drawing
import ./pieces { pieces_of }
import ./room { Room }
import ./samples {
  Kind, heads_left_by_a_flood, plain_search, plain_search_within, random_level, rows_of, scene_of,
  start_of, trimmed_of,
}

fn cropped_rows(rows: Str, keep_lines: Str = "") -> Text {
  level = scene_of(rows)
  kept = keep.parse(keep_lines, level)
  rows_of(crop(trimmed_of(level, kept), kept, Limits {}).level)
}

test "the margin goes, and air between things stays" {
  expect cropped_rows("....... .A...B. .#...#. ....... ...@... .#####. .......")
    == "A...B #...# ..... ..@.. .#.#."
}

test "a caterpillar isn't air, even where it's drawn above its start" {
  expect cropped_rows("..... .A... ..... ..@B. .#.#.") == "A.. ... .@B #.#"
}

test "a row or column that a keep line reaches stays, and so does all that's inside it" {
  (line, rows) = each(
    ("keep 2 4", "... ... A@B #.#"),
    ("keep 4-6 4", "A@B #.# ..."),
    ("keep 4 1-3", "..A@B ..#.#"),
    ("keep 5 6", "A@B. #.#."),
  )
  expect cropped_rows("....... ....... ....... ..A@B.. ..#.#.. ....... .......", line) == rows
}

test "sky that the solution climbs through stays" {
  expect cropped_rows("........ ........ >>A#@B<. ########", "keep 3-4 1-7")
    == "....... >>A#@B< #######"
}

test "a row that a caterpillar hangs into at the start stays" {
  expect cropped_rows(">A@B ^..# ^#.. .... ....") == ">A@B ^..# ^#.. ...."
}

// Without the first bark, there's a shorter way that goes through the top row.
const walled = "........ ..B.%>A. ..@..%.. ........ ........"

test "a row stays if a second trim would take a piece without it" {
  expect cropped_rows(walled) == "..... B.%>A @..%."
  expect trimmed_of(scene_of("B.%>A @..%. .....")).taken.size == 1
}

test "a cut may spoil a shortcut, if that makes its piece needed" {
  level = scene_of("...... .A.B.. .>>^.. ..@#.. ......")
  expect trimmed_of(level).shortcuts.size == 1
  expect checked_crops([level]).map(cropped => cropped.shortcuts.size) == [0]
}

test "no row stays for the sake of a kept piece, or if a piece was undecided" {
  expect cropped_rows(walled, "keep 2 5") == "B.%>A @..%. ....."

  var trimmed = trimmed_of(scene_of(walled))
  trimmed.undecided.push(trimmed.left.remove(1))
  expect rows_of(crop(trimmed, [], Limits {}).level) == "B.%>A @..%. ....."
}

// Cuts the outermost row or column from a drawing, if it's all air.
fn without_edge(rows: [Text], edge: Edge) -> List<Text>? {
  rest: List<Text> = match edge {
    :top => rows[1..].list()
    :bottom => rows[..rows.size - 1].list()
    :left => rows.map(row => "{row[1..]}")
    :right => rows.map(row => "{row[..row.size - 1]}")
  }

  if rest.join("").replace(".", "") == rows.join("").replace(".", "") { rest } else { none }
}

fn has_a_spare_piece(level: Scene) -> Bool? {
  answer = plain_search(level)
  for piece in pieces_of(level) {
    rest = level.without(piece.cell)
    if start_of(rest) == start_of(level) and (try plain_search_within(rest, 5000)) == answer {
      return true
    }
  }

  false
}

// Crops as a designer would, by cutting the drawing and solving it afresh with the plain search.
// Returns none if that would take too long.
fn plain_crop(level: Scene) -> Text? {
  answer = try plain_search_within(level, 5000)
  var rows: List<Text> = drawing.draw(level).lines().map(row => "{row}")
  for edge in [Edge.top, Edge.bottom, Edge.left, Edge.right] {
    while without_edge(rows, edge) is some(rest) {
      redrawn = scene_of(rest.join(" "))
      if (try plain_search_within(redrawn, 5000)) != answer or (try has_a_spare_piece(redrawn)) {
        break
      }

      rows = rest
    }
  }

  rows.join(" ")
}

// Puts a cell of air all around each level, and returns those that the plain search soon solves.
fn solved_with_margins(levels: [Scene]) -> List<Scene> {
  levels
    .map(level => {
      bare = ".".repeat(level.width + 2)
      scene_of("{bare} .{rows_of(level).replace(" ", ". .")}. {bare}")
    })
    .filter(level => plain_search_within(level, 1000) is some(:fewest_moves(_)))
}

fn small_levels(count: Int) -> List<Scene> {
  solved_with_margins(List.filled_by(count, seed => random_level(u64(seed), 4, 3, 4)))
}

// Returns the crops that the plain one could check.
fn checked_crops(levels: [Scene]) -> List<Cropped> {
  var checked = List<Cropped>()
  for level in levels {
    trimmed = trimmed_of(level)
    rows = plain_crop(trimmed.level) else continue
    cropped = crop(trimmed, [], Limits.of(none))
    expect rows_of(cropped.level) == rows and cropped.undecided == []
    expect trimmed_of(cropped.level).taken == []
    checked.push(cropped)
  }

  checked
}

test "the same rows and columns go as in a plain crop, and a second trim takes nothing" {
  set_time_limit(120s)
  crops = checked_crops(small_levels(300))
  expect crops.size >= 60

  // On each side, some of them needed their margin.
  expect Edge.all.all(edge => {
    crops.any(cropped => cropped.level.cropped(Margin {}.widened(edge)) is not none)
  })
}

test "it agrees with a plain crop on larger levels, with several leaves and much food" {
  set_time_limit(120s)
  kind = each(Kind.all.filter(kind => kind.leaves > 0))
  expect checked_crops(solved_with_margins(kind.levels(10))).size >= 1
}

// In each, cutting all that the solution can spare would leave a piece for a second trim.
test "it agrees with a plain crop where shortcuts run through the margin" {
  rows = each(
    walled,
    "....... ....... ..A<.%. ..B<... ...%@.. .......",
    "....... .B#>A.. .@#%... ....... .......",
    "...... ...... ..A>B. .*#... .@.%#. ......",
    "...... ...A<. .%>B.. .@%#.. ......",
    "...... .>>B.. ..%%A. ...... ..@.%. ......",
    "........ ...#A<.. ...@>B.. ...%%... ........",
  )
  expect checked_crops([scene_of(rows)]).size == 1
}

test "within any limit, the level is as long and as bare of pieces, and is cropped in full unless it says so" {
  set_time_limit(120s)
  limits = each(Limits.of(1), Limits.of(12), Limits { room: Room { bytes: 4000 } })
  var undecided = 0
  for level in small_levels(100) + [scene_of(walled)] {
    trimmed = trimmed_of(level)
    cropped = crop(trimmed, [], limits)
    expect plain_search(cropped.level) == plain_search(level)
    expect trimmed_of(cropped.level).taken == []
    if cropped.undecided.is_empty() { expect cropped.margin == crop(trimmed, [], Limits {}).margin }
    undecided += cropped.undecided.size
  }

  expect undecided > 0
}

// These have bark in place of air, so most ways to the leaf go round through the margin.
fn barked_levels(count: Int) -> List<Scene> {
  solved_with_margins(List.filled_by(count, seed => {
    scene_of(rows_of(random_level(u64(seed), 4, 3, 4)).replace(".", "%"))
  }))
}

// The margin that was tried last at this edge, before anything was cut from the later ones.
fn last_try(cut: Margin, edge: Edge) -> Margin {
  match edge {
    :top => Margin { top: cut.top + 1 }
    :bottom => Margin { top: cut.top, bottom: cut.bottom + 1 }
    :left => Margin { ..cut, left: cut.left + 1, right: 0 }
    :right => Margin { ..cut, right: cut.right + 1 }
  }
}

test "within any limit, no side is undecided if its next cut would wall off either caterpillar" {
  set_time_limit(120s)
  limits = each(Limits.of(1), Limits.of(12), Limits { room: Room { bytes: 0 } })
  var edges = Set<Edge>(), heads = Set<Text>()
  for level in barked_levels(300) {
    kept = keep.parse("keep 2-4 2-5", level)
    cropped = crop(trimmed_of(level, kept), kept, limits)
    for edge in Edge.all {
      rest = level.cropped(last_try(cropped.margin, edge)) else continue
      walled_off = heads_left_by_a_flood(drawing.draw(rest))
      if walled_off.is_empty() { continue }

      expect not cropped.undecided.has(edge)
      edges.add(edge)
      heads.add(walled_off)
    }
  }

  expect edges.size == 4 and heads.keys().sorted() == ["A", "AB", "B"]
}
