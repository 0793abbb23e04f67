// A caterpillar as the search holds it: a head cell, and two bits for each segment behind it.
import ./bits { Bits }
import ./grid { Direction }
import ./scene { max_cells }

// Cells are numbered down each column in turn, so the cell below is always the next number.
pub type CellNumber = Int where 0 <= it < max_cells

pub type Length = Int where 0 <= it <= max_cells

// What a step in each direction adds to a cell's number.
pub type Strides = [i32; 4]

pub fn strides_for(height: Int) -> Strides {
  var strides = [i32(0); 4]
  for direction in Direction.all {
    strides[Int(direction)] = i32(direction.columns * height + direction.rows)
  }

  strides
}

// Pair i of the turns is the Direction from segment i + 1 to segment i, where the head is
// segment 0. All the bits past the tail are clear, so equal bodies have equal bits. There's room
// for a length of 32 * m.
pub data Body<m> { head: CellNumber, length: Length, turns: Bits<m> }

// A caterpillar that has reached the leaf has no segments.
pub inline fn Body.home<m>() -> Body<m> { Body { head: 0, length: 0, turns: Bits.empty<m>() } }

pub inline fn Body.is_home<m>(self) -> Bool { @length == 0 }

// Adds a new head, one step from the old one.
pub inline fn Body.grown<m>(self, direction: Direction, strides: Strides) -> Body<m> {
  var turns = @turns.shifted(2)
  turns.words[0] |= u64(Int(direction))
  Body { head: @head + strides[Int(direction)], length: @length + 1, turns }
}

// A move is a shift: the new turn comes in at the head, and the oldest drops off the tail.
pub inline fn Body.crawled<m>(self, direction: Direction, strides: Strides) -> Body<m> {
  var turns = @turns.shifted(2)
  turns.words[0] |= u64(Int(direction))
  turns.clear_pair(@length - 1)
  Body { head: @head + strides[Int(direction)], length: @length, turns }
}

// Visits the body's cells from the head to the tail.
pub inline fn Body.each_cell<m>(self, strides: Strides, visit: fn(CellNumber)) {
  var cell: Int = @head
  for i in 0..@length {
    visit(cell)
    cell -= strides[@turns.pair(i)]
  }
}
