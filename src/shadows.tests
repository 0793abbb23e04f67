import ./grid { Cell, Direction }
import ./samples { Kind }
import ./scene { Scene }

fn is_hold(now: Scene, cell: Cell) -> Bool {
  now.things.has(cell.step(:down))
    or Direction.all.any(direction => now.things.get(cell.step(direction)) == :bark)
}

// Works out a shadow a bit at a time, from a scene in which all the food casts one.
fn plain_shadow(now: Scene, cell: Cell) -> Shadow {
  var shadow: Shadow = 0
  for rows in 0..min(shadow_rows, now.height - cell.row) {
    if is_hold(now, Cell { ..cell, row: cell.row + rows }) { shadow |= Shadow(1) << (2 * rows) }
    if cell.row + rows == now.height - 1 { shadow |= Shadow(2) << (2 * rows) }
  }

  for place in 0..window_size {
    if 0 <= cell.row - rows_above + place < now.height {
      shadow |= Shadow(1) << (window_size + place)
    }
  }

  if now.things.get(cell) is some(:food) | some(:leaf) { shadow | may_be_edible } else { shadow }
}

test "each bit of each shadow is right, whatever has been eaten" (seed: u64, uneaten: u8) {
  level = each(Kind.some_food, :unshadowed_food, :deep, :roomy).level(seed)
  terrain = Terrain.of<2>(level)
  cells = List.filled_by(level.width * level.height, i => Cell {
    column: i / level.height,
    row: i % level.height,
  })

  var now = level
  for i, number in terrain.food {
    if i >= shadowed_food or uneaten >> i & 1 == 0 { now = now.without(cells[number]) }
  }

  var expected = cells.map(cell => plain_shadow(now, cell))
  for i, number in terrain.food {
    if i >= shadowed_food { expected[number] |= may_be_edible }
  }

  subset = Int(uneaten) % (1 << terrain.food.size)
  expect Shadows.of(terrain).by_food_and_cell.chunk(subset, cells.size) == expected
}
