import ./samples { random_level, scene_of }

test "the shapes are the walks that don't cross themselves" {
  board = Board.of(scene_of("AB@ {"... ".repeat(9)}###"))
  counts = List.filled_by(9, length => Poses.of(board, length).shapes.size)
  expect counts == [1, 1, 4, 12, 36, 100, 284, 780, 2172]
}

fn fall_of_a(rows: Str, uneaten: u64) -> Fall {
  level = scene_of(rows)
  board = Board.of(level)
  poses = Poses.of(board, level.body(:a).size)
  poses.falls(board.falls_with(uneaten))[poses.pose_of(board, level.body(:a))]
}

test "a fall ends at the first hold that any segment meets, or else at the bottom" {
  expect fall_of_a(">A.B #..@", 0) == anchored
  expect fall_of_a(">A.B ...@ ..%. #...", 0) == 2 * 2
  expect fall_of_a(">A.B ...@ *... .... .#..", 1) == 2 * 1
  expect fall_of_a(">A.B ...@ *... .... .#..", 0) == 2 * 3
  expect fall_of_a(">A.B ...@ ....", 0) == 2 * 2 + 1
}

fn cells_of(poses: Poses, pose: Int) -> List<Int> {
  (shape, head) = poses.shape_and_head(Pose(pose))
  poses.offsets_of(shape).map(offset => head + offset)
}

test "a pose crawls and grows as a list of cells does" {
  level = random_level(u64(each(0..40)), 6, each(2, 5), 5)
  board = Board.of(level)
  cells = level.body(:a).map(cell => board.number_of(cell))
  poses = Poses.of(board, cells.size)
  longer = Poses.of(board, cells.size + 1)
  pose = poses.pose_of(board, level.body(:a))
  expect cells_of(poses, pose) == cells

  shape = poses.shapes[poses.shape_and_head(pose).0]
  for way, stride in board.strides {
    grown = List.filled(1, cells[0] + stride) + cells
    expect (shape.ways >> way & 1 == 0) == cells.has(grown[0])
    if cells.has(grown[0]) { continue }
    expect cells_of(poses, Int(pose) + shape.crawled[way]) == grown[..cells.size]
    expect cells_of(longer, Int(pose) + shape.grown[way]) == grown
  }
}

test "whatever is eaten, an anchored pose is a perch, which covers just its own cells" {
  board = Board.of(random_level(u64(each(0..5)), 7, 6, 1))
  poses = Poses.of(board, each(0, 1, 5))
  for pose, fall in poses.falls(board.falls_with(each(0, 2, 7))) {
    if fall != anchored { continue }
    perch = poses.perch_numbers[pose]
    expect poses.perches[perch] == pose

    covers = poses.covers_of(perch / strip_size)
    covered = List
      .filled_by(board.size(), cell => cell)
      .filter(cell => covers[cell].has(perch % strip_size))
    expect covered == cells_of(poses, pose).sorted()
  }
}
