// Makes the moves of a block of one-word states side by side, one in each lane of a vector.
//
// Every lane works out every move, with no branches, and shadows and windows say where each ends.
// The few that eat or fall a long way are left to the terrain.
import masks
import cpu/simd
import ./body { Strides }
import ./estimate { Estimate }
import ./grid { Direction }
import ./packing { Packing }
import ./scene { Caterpillar, Move }
import ./shadows { Shadows, may_be_edible, rows_above, shadow_rows, shadowed_food, window_size }
import ./terrain { Terrain }

pub const lanes = 16

// The turns of a longer body don't fit in a lane.
pub const max_length = 16

// There's a slot for each of the eight moves in each lane.
const slots = 8 * lanes

// A slot's result is what its move adds to the state's cost, or else one of these.
const not_allowed: u8 = 255
const left_over: u8 = 254

// A move adds 1, and can take a head a step from the leaf. So can each row of a sure fall, for
// both.
pub const max_extra_cost = 2 + 2 * (shadow_rows - 1)

// No window reaches this cell, which is where a caterpillar is put once it's home.
const nowhere: u32 = 1 << 16

type Lanes = [u32; lanes]

// A level, in the form that lanes can look things up in.
pub type Tables {
  packing: Packing,
  strides: Strides,
  shadows: Shadows,
  exits: List<u32>,
  estimates: List<u32>,
}

// One caterpillar of each state.
type Bodies {
  length: Lanes = [0; lanes],
  head: Lanes = [0; lanes],
  turns: Lanes = [0; lanes],
  turn_bits: Lanes = [0; lanes],
  longest: Size = 0,
  cells: [Lanes; max_length] = [[0; lanes]; max_length],  // A shorter body repeats its tail.
  // Each cell's column mask, or 0 from the tail on, since a crawl keeps only the cells before that.
  kept_columns: [Lanes; max_length] = [[0; lanes]; max_length],
  shadow: Lanes = [0; lanes],
  kept_shadow: Lanes = [0; lanes],
  estimate: Lanes = [0; lanes],
}

// This is reused from one block of states to the next.
pub type Block {
  children: [u64; slots] = [0; slots],
  results: [u8; slots] = [0; slots],
  bodies: [Bodies; 2] = [Bodies {}; 2],
  food_bits: [u64; lanes] = [0; lanes],  // Each key with its bodies cleared.
  first_shadow: Lanes = [0; lanes],      // Where the shadows for that food start.
}

pub fn Tables.of<n>(terrain: Terrain<n>, estimate: Estimate, packing: Packing) -> Tables {
  Tables {
    packing,
    strides: terrain.strides,
    shadows: Shadows.of(terrain),
    exits: terrain.exits.map(exits => u32(exits)),
    estimates: estimate.by_cell.map(moves => u32(moves)),
  }
}

pub fn Block.new() -> Block { Block {} }

pub simd fn Block.make_moves(edit self, tables: Tables, keys: [u64]) {
  require 1 <= keys.size <= lanes

  simd.enable_gathers()
  var rest = [keys[0]; lanes]
  rest[..keys.size].copy_from(keys)
  for edit bodies in @bodies { bodies.unpack(tables.packing, edit rest) }

  label_bits = u32(tables.packing.length_bits + tables.packing.cell_bits)
  for k in 0..lanes {
    @first_shadow[k] = u32(rest[k] % (1 << shadowed_food)) * tables.shadows.cell_count
    body_bits = 2 * label_bits + @bodies[0].turn_bits[k] + @bodies[1].turn_bits[k]

    // This puts the food back in its place. A shift can't, as the bodies may fill all 64 bits.
    @food_bits[k] = rest[k].rotate_left(body_bits)
  }

  for edit bodies in @bodies { bodies.trace(tables, @first_shadow) }
  for who in 0..2 { @make_moves_of(tables, who, u32(keys.size)) }
}

// Visits the key of each child that costs this much more than its parent.
pub inline fn Block.each_child(self, extra_cost: u8, visit: fn(u64)) {
  @each_slot(extra_cost, slot => visit(@children[slot]))
}

// Visits the lane of each move that isn't blocked, but has to be made in another way.
pub inline fn Block.each_left_over(self, visit: fn(Size, Move)) {
  @each_slot(left_over, slot => {
    number = slot / lanes
    visit(slot % lanes, Move {
      who: Caterpillar.all[number / 4],
      direction: Direction.all[number % 4],
    })
  })
}

inline fn Block.each_slot(self, wanted: u8, visit: fn(Size)) {
  for first in 0..slots by 64 {
    var found = masks.bitmask_x64(i => @results[first + i] == wanted)
    while found != 0 {
      visit(first + found.trailing_zeros())
      found &= found - 1
    }
  }
}

// Takes a body off the low end of each key.
inline fn Bodies.unpack(edit self, packing: Packing, edit keys: [u64; lanes]) {
  @length = take_field(edit keys, [u32(packing.length_bits); lanes])
  @head = take_field(edit keys, [u32(packing.cell_bits); lanes])
  for k in 0..lanes { @turn_bits[k] = 2 * (max(@length[k], 1) - 1) }
  @turns = take_field(edit keys, @turn_bits)

  var longest: u32 = 0
  for k in 0..lanes { longest = max(longest, @length[k]) }
  @longest = longest
}

inline fn take_field(edit keys: [u64; lanes], widths: Lanes) -> Lanes {
  var field = [u32(0); lanes]
  for k in 0..lanes {
    field[k] = low_bits(u32.wrap(keys[k]), widths[k])
    keys[k] >>= widths[k]
  }

  field
}

// Follows each body from its head to its tail. One that's home counts as having a hold.
inline fn Bodies.trace(edit self, tables: Tables, first_shadow: Lanes) {
  var cell = copy @head, turns = copy @turns
  var shadow = [u32(0); lanes], kept_shadow = [u32(0); lanes]
  strides = tables.strides
  for i in 0..@longest {
    shadows = tables.shadows_at(first_shadow, cell)
    for k in 0..lanes {
      is_kept = u32(i + 1) < @length[k]
      kept = if is_kept { shadows[k] } else { 0 }
      shadow[k] |= if @length[k] == 0 { 1 } else { shadows[k] }
      kept_shadow[k] |= kept
      @kept_columns[i][k] = kept >> window_size
      @cells[i][k] = if @length[k] == 0 { nowhere } else { cell[k] }
      stride = strides[turns[k] & 3]
      cell[k] = stepped(cell[k], if is_kept { -stride } else { 0 })
      turns[k] >>= 2
    }
  }

  @shadow = shadow
  @kept_shadow = kept_shadow
  @estimate = gather(tables.estimates, @head)
}

inline fn Block.make_moves_of(edit self, tables: Tables, who: Int, lanes_in_use: u32) {
  mover = @bodies[who]
  other = @bodies[1 - who]
  var exits = gather(tables.exits, mover.head), kept_window = [u32(0); lanes]
  for k in 0..lanes {
    exits[k] = if (mover.length[k] > 0) & (u32(k) < lanes_in_use) { exits[k] } else { 0 }
  }

  for i in 0..mover.longest - 1 {
    window = other.window(mover.cells[i])
    for k in 0..lanes { kept_window[k] |= window[k] & mover.kept_columns[i][k] }
  }

  for way in 0..4 {
    var target = [u32(0); lanes]
    stride = tables.strides[way]
    for k in 0..lanes {
      target[k] = stepped(mover.head[k], if exits[k] >> way & 1 == 1 { stride } else { 0 })
    }

    is_own = mover.covers(target)
    shadow = tables.shadows_at(@first_shadow, target)
    window = other.window(target)
    var head = copy target, other_head = copy other.head, refusal = [u32(0); lanes]
    for k in 0..lanes {
      near = kept_window[k] | (window[k] & shadow[k] >> window_size)
      (fall, other_fall) = falls(mover.kept_shadow[k] | shadow[k], other.shadow[k], near)
      is_free = exits[k] >> way & ~(is_own[k] | window[k] >> rows_above) & 1 == 1
      is_sure = (shadow[k] & may_be_edible == 0)
        & (max(fall, other_fall) <= tables.shadows.longest_sure_fall)
      is_made = is_free & is_sure & ((fall | other_fall) & 1 == 0)
      head[k] += if is_made { fall / 2 } else { 0 }
      other_head[k] += if is_made { other_fall / 2 } else { 0 }
      refusal[k] = if is_made {
        0
      } else if is_free & (not is_sure) {
        left_over
      } else {
        not_allowed
      }
    }

    first_slot = (4 * who + way) * lanes
    estimate = gather(tables.estimates, head)
    other_estimate = gather(tables.estimates, other_head)
    for k in 0..lanes {
      extra_cost = 1 + estimate[k] + other_estimate[k] - mover.estimate[k] - other.estimate[k]
      @results[first_slot + k] = u8(max(extra_cost, refusal[k]))
    }

    bodies = pack_crawled(tables.packing, way, mover, head, other, other_head)
    for k in 0..lanes { @children[first_slot + k] = bodies[k] | @food_bits[k] }
  }
}

// Each of two bodies falls as far as it would alone, or else until it lies on the other. `near` is
// the second's cells in the windows of the first's. A fall is counted as a shadow's bits are, so
// it's odd if it goes out of the scene.
inline fn falls(shadow: u32, other_shadow: u32, near: u32) -> (u32, u32) {
  room_below = u32((near >> (rows_above + 1)).trailing_zeros())
  room_above = u32((near <<% (32 - rows_above)).leading_zeros())
  alone = u32(shadow.trailing_zeros())
  other_alone = u32(other_shadow.trailing_zeros())
  (min(alone, other_alone + 2 * room_below), min(other_alone, alone + 2 * room_above))
}

// Packs both bodies as `Packing.pack` does, with their new heads. A crawl changes no field's width,
// so they fit as they did in the parent's key.
inline fn pack_crawled(
  packing: Packing,
  way: Int,
  mover: Bodies,
  head: Lanes,
  other: Bodies,
  other_head: Lanes,
) -> [u64; lanes] {
  length_bits = packing.length_bits
  label_bits = length_bits + packing.cell_bits
  var packed = [u64(0); lanes]
  for k in 0..lanes {
    // A move is a shift: the new turn comes in at the head, and the oldest drops off the tail.
    turns = low_bits(mover.turns[k] <<% 2 | u32(way), mover.turn_bits[k])
    own = u64(turns) << label_bits | u64(head[k]) << length_bits | mover.length[k]
    others = u64(other.turns[k]) << label_bits | u64(other_head[k]) << length_bits | other.length[k]
    is_second = (mover.length[k] < other.length[k])
      | ((mover.length[k] == other.length[k]) & (head[k] < other_head[k]))
    first_bits = u32(label_bits) + max(mover.turn_bits[k], other.turn_bits[k])
    (first, second) = if is_second { (others, own) } else { (own, others) }
    packed[k] = first | second <<% first_bits
  }

  packed
}

// Has 1 in the lanes whose body has a segment in the given cell.
inline fn Bodies.covers(self, cell: Lanes) -> Lanes {
  var found = [u32(0); lanes]
  for cells in @cells[..@longest] {
    for k in 0..lanes { found[k] |= u32(cells[k] == cell[k]) }
  }

  found
}

// Shows which of the cells around each given one the bodies cover. Only the low half counts.
inline fn Bodies.window(self, around: Lanes) -> Lanes {
  var window = [u32(0); lanes]
  for cells in @cells[..@longest] {
    // A cell that's before the window wraps around to far past it, and all those go to the top bit.
    for k in 0..lanes {
      window[k] |= u32(1) << min(cells[k] -% (around[k] -% rows_above), 31)
    }
  }

  window
}

inline fn low_bits(word: u32, count: u32) -> u32 { word & ((u32(1) << count) - 1) }

inline fn stepped(cell: u32, stride: i32) -> u32 { u32(i32(cell) + stride) }

inline fn Tables.shadows_at(self, first_shadow: Lanes, cells: Lanes) -> Lanes {
  var at = copy cells
  for k in 0..lanes { at[k] += first_shadow[k] }
  gather(@shadows.by_food_and_cell, at)
}

inline fn gather(table: [u32], at: Lanes) -> Lanes {
  var found = [u32(0); lanes]
  for k in 0..lanes { found[k] = table[Int(at[k])] }
  found
}
