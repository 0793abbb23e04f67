import ./samples { plain_moves, random_level, random_walk, scene_of }
import ./scene { Scene }

fn estimate_for(level: Scene, now: Scene) -> Int {
  terrain = Terrain.of<2>(level)
  Estimate.of(terrain).of_state(terrain.state_of<1>(now) else panic("nobody falls out"))
}

fn at_start(rows: Str) -> Int { estimate_for(scene_of(rows), scene_of(rows)) }

test "it goes around rock, and counts nothing for a fall" {
  expect at_start("A.B.@ #####") == 4 + 2
  expect at_start(".... A#@B ####") == 4 + 1
  expect at_start("A... #... .... ..@B ####") == 2 + 1
}

test "a head that's walled off from every leaf counts nothing" {
  expect at_start("A#@.B #####") == 2
}

test "no move of the plain rules lowers it by more than 1, and a win needs no more" (seed: u64) {
  (width, height) = each((5, 4), (7, 6), (12, 10))
  level = random_level(seed, width, height, 5)
  start = level.settled() catch _ { return }
  for now in random_walk(start, seed, 20) {
    for (_, next) in plain_moves(now) {
      expect estimate_for(level, next) >= estimate_for(level, now) - 1
      if next.is_won() { expect estimate_for(level, next) == 0 }
    }
  }
}

test "the check refuses a table that's too high for a leaf, a step or a fall" {
  terrain = Terrain.of<1>(scene_of("A . . B @"))
  (column, is_safe) = each(
    ([u16(1), 1, 1, 1, 0], true),
    ([u16(1), 1, 1, 1, 1], false),
    ([u16(2), 2, 2, 2, 0], false),
    ([u16(2), 1, 1, 1, 0], false),
  )
  var by_cell = column.list()
  by_cell.grow_to(64, 0)
  expect Estimate { by_cell }.is_safe_on(terrain) == is_safe
}
