import ./grid { Edge }
import ./samples { scene_of }

test "an undecided row or column is the next at its edge, as the level was read" {
  level = scene_of("......... ......... ......... ...A@B... ...#.#... ......... .........")
  margin = Margin { top: 2, bottom: 0, left: 1, right: 2 }
  cropped = Cropped {
    level: level.cropped(margin) else panic("the margin is bare"),
    solution: [],
    shortcuts: [],
    margin,
    undecided: Edge.all.list(),
  }

  expect crop_summary(Trimmed { level, solution: [] }, cropped).lines()[..4].join("\n") == """
    row 3 is undecided: the search gave up
    row 7 is undecided: the search gave up
    column 2 is undecided: the search gave up
    column 7 is undecided: the search gave up
    """
}
