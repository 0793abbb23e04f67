import ./samples { scene_of }

fn level() -> Scene { scene_of("AB@.. ..... #####") }

// Draws a k on each cell that's kept.
fn picture(text: Str) -> Text {
  kept = parse(text, level())
  List
    .filled_by(3, row => {
      List
        .filled_by(5, column => if covers(kept, Cell { column, row }) { "k" } else { "." })
        .join("")
    })
    .join(" ")
}

fn problem(text: Str) -> Text {
  scene = level()
  _ = parse(text, scene) catch e { return e.message() }
  "none"
}

test "rows come before columns, both count from 1, and a range has both its ends" {
  expect picture("") == "..... ..... ....."
  expect picture("keep 1 2") == ".k... ..... ....."
  expect picture("keep 3-3 5") == "..... ..... ....k"
  expect picture("keep 2-3 2-4") == "..... .kkk. .kkk."
  expect picture("keep 1-3 1-5") == "kkkkk kkkkk kkkkk"
}

test "rectangles may overlap, and a keep line may be indented but not commented out" {
  expect picture("  keep  1-2\t1-2 \r\n; keep 3 5\nkeep 2-3 2-3") == "kk... kkk.. .kk.."
}

test "a malformed line is quoted" {
  line = each(
    "keep",
    "keep 1",
    "keep 1 1 1",
    "keep1 1",
    "keeps 1 1",
    "keep a 1",
    "keep 1 -1",
    "keep 1- 1",
    "keep 1-2-3 1",
    "keep +1 1",
    "keep 1 - 2 1",
    "keep 1,2 1",
    "keep 1 1 ; floor",
    "keep 1 99999999999999999999",
  )
  expect problem("keep 1 1\n {line}\r\n")
    == "\"{line}\": expected keep ROWS COLUMNS, where each is a number or a range N-M"
}

test "a range can't run backward" {
  line = each("keep 2-1 1", "keep 1 5-4")
  expect problem(line) == "\"{line}\": a range runs backward"
}

test "a rectangle can't reach outside the scene" {
  line = each("keep 0 1", "keep 1 0-1", "keep 4 1", "keep 1-4 1", "keep 1 6", "keep 1 5-6")
  expect problem(line) == "\"{line}\": it reaches outside the scene"
}

test "renumbering changes only the numbers, and a range stays a range" {
  (before, after) = each(
    ("keep 7 2-5", "keep 5 1-4"),
    ("keep 3-12 10", "keep 1-10 9"),
    (" \tkeep  11-11\t100-101 \r\n", " \tkeep  9-9\t99-100 \r\n"),
  )
  expect renumber(before, Margin { top: 2, bottom: 5, left: 1, right: 7 }) == after.bytes
}

test "a number that doesn't change stays as it's written" {
  expect renumber("keep 03-04 007", Margin { top: 2 }) == "keep 1-2 007".bytes
  expect renumber("keep 03-04 007", Margin { left: 2 }) == "keep 03-04 5".bytes
}
