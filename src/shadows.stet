// Small bitboards of the column around each cell, which settle most falls without a loop.
import ./terrain { Terrain }

// A shadow shows the column from a cell down. Bit 2r is set if there's a hold r rows down, and bit
// 2r + 1 if that's the bottom row. A body's shadow is the union of its segments', and the lowest
// bit of that is where its fall ends.
pub type Shadow = u32

pub const shadow_rows = 7
pub const may_be_edible: Shadow = 1 << 15  // This one is about the cell itself.

// A window is a bitboard of the 16 cells that are numbered from 8 before a cell. The top half of a
// cell's shadow is the mask of those that are in its own column.
pub const window_size = 16
pub const rows_above = 8

// There are shadows for each subset of this many pieces of food. Any others cast none.
pub const shadowed_food = 8

pub type Shadows {
  pub readonly by_food_and_cell: List<Shadow>,
  pub readonly cell_count: u16,
  // A fall that ends at a higher bit than this may have passed a hold that the shadows don't show.
  pub readonly longest_sure_fall: u32,
}

pub fn Shadows.of<n>(terrain: Terrain<n>) -> Shadows {
  var shadows = without_food(terrain)
  cell_count = shadows.size
  for i, cell in terrain.food {
    if i >= shadowed_food { shadows[cell] |= may_be_edible }
  }

  // Each piece doubles the table, and is in the new half.
  for cell in terrain.food.first_items(shadowed_food) {
    shadows = shadows.repeat(2)
    for food in shadows.size / 2 + cell..shadows.size by cell_count {
      shadows[food] |= may_be_edible
      for rows in 0..min(shadow_rows, cell % terrain.height) {
        shadows[food - 1 - rows] |= Shadow(1) << (2 * rows)
      }
    }
  }

  Shadows {
    by_food_and_cell: shadows,
    cell_count: u16(cell_count),
    longest_sure_fall: if terrain.food.size > shadowed_food { 0 } else { 2 * shadow_rows - 1 },
  }
}

fn without_food<n>(terrain: Terrain<n>) -> List<Shadow> {
  height = terrain.height
  var shadows = List.filled(terrain.width * height, Shadow(0)), under: Shadow = 0
  for cell in reverse 0..shadows.size {
    row = cell % height
    under = if row == height - 1 { 0b10 } else { (under << 2) % (1 << (2 * shadow_rows)) }
    under |= Shadow(terrain.holds.has(cell))
    shadows[cell] = under | column_mask(row, height) << window_size
    if terrain.leaves.has(cell) { shadows[cell] |= may_be_edible }
  }

  shadows
}

fn column_mask(row: Int, height: Int) -> u32 {
  (u32(1) << min(rows_above + height - row, window_size)) - (u32(1) << max(rows_above - row, 0))
}
