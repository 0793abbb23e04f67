// A caterpillar as the search holds it: a head cell, and two bits for each segment behind it.
part proofs/body

import ./bits { Bits }
import ./grid { Direction }
import ./model { Spot }
import ./scene { max_cells }

// Cells are numbered down each column in turn, so the cell below is always the next number.
pub type CellNumber = Int where 0 <= it < max_cells

pub type Length = Int where 0 <= it <= max_cells

// What a step in each direction adds to a cell's number.
pub type Strides = [i32; 4]

pub spec fn number_of(spot: Spot, height: Int) -> Int {
  opaque

  spot.column * height + spot.row
}

pub spec fn are_strides_for(strides: Strides, height: Int) -> Bool {
  strides[Int(Direction.up)] == -1
    and strides[Int(Direction.down)] == 1
    and strides[Int(Direction.left)] == -height
    and strides[Int(Direction.right)] == height
}

pub fn strides_for(height: Int) -> Strides {
  claim are_strides_for(result, height)

  var strides = [i32(0); 4]
  for direction in Direction.all {
    strides[Int(direction)] = i32(direction.columns * height + direction.rows)
  }

  strides
}

// Pair i of the turns is the Direction from segment i + 1 to segment i, where the head is
// segment 0. All the bits past the tail are clear, so equal bodies have equal bits. There's room
// for a length of 32 * m.
pub data Body<m> { head: CellNumber, length: Length, turns: Bits<m> }

// The bits past the tail are clear, and so is the head of one that's home.
pub spec fn Body.is_tidy<m>(self) -> Bool {
  (@length > 0 or @head == 0) and every at in 0..64 * m {
    if @turns.is_set(at) { at < 2 * (@length - 1) }
  }
}

pub spec fn Body.turn<m>(self, index: Int) -> Direction {
  opaque

  claim Int(result) == @turns.pair_at(index)

  Direction.all[@turns.pair_at(index)]
}

// The body stands for these spots, in a scene of this height. Each is one step from the next.
pub spec fn Body.shows<m>(self, spots: [Spot], height: Int) -> Bool {
  @is_tidy()
    and @length == spots.size
    and (@length == 0 or @head == number_of(spots[0], height))
    and every i in 1..spots.size { spots[i].step(@turn(i - 1)) == spots[i - 1] }
}

// The number of a segment's cell, as the head and the turns give it.
pub spec fn Body.cell<m>(self, index: Int, strides: Strides) -> Int {
  if index <= 0 {
    @head
  } else {
    @cell(index - 1, strides) - strides[@turns.pair_at(index - 1)]
  }
}

// The head has gone one step, and each other segment is where the one ahead of it was.
pub spec fn Body.follows<m>(self, was: Body<m>, direction: Direction, strides: Strides) -> Bool {
  @is_tidy() and @head == was.head + strides[Int(direction)] and every i in 0..@length - 1 {
    @turn(i) == if i == 0 { direction } else { was.turn(i - 1) }
  }
}

// A caterpillar that has reached the leaf has no segments.
pub inline fn Body.home<m>() -> Body<m> { Body { head: 0, length: 0, turns: Bits.empty<m>() } }

pub inline fn Body.is_home<m>(self) -> Bool { @length == 0 }

// Adds a new head, one step from the old one.
pub inline fn Body.grown<m>(self, direction: Direction, strides: Strides) -> Body<m> {
  claim result.length == @length + 1
  claim if @is_tidy() and 0 < @length <= 32 * m { result.follows(self, direction, strides) }

  turns = @turns_after(direction)
  Body { head: @head + strides[Int(direction)], length: @length + 1, turns }
}

// A move is a shift: the new turn comes in at the head, and the oldest drops off the tail.
pub inline fn Body.crawled<m>(self, direction: Direction, strides: Strides) -> Body<m> {
  claim result.length == @length
  claim if @is_tidy() { result.follows(self, direction, strides) }

  var turns = @turns_after(direction)
  turns.clear_pair(@length - 1)
  Body { head: @head + strides[Int(direction)], length: @length, turns }
}

inline fn Body.turns_after<m>(self, direction: Direction) -> Bits<m> {
  claim result.pair_at(0) == Int(direction)
  claim every at in 2..64 * m { result.is_set(at) == @turns.is_set(at - 2) }

  var turns = @turns.shifted(2)
  turns.words[0] |= u64(Int(direction))
  turns
}

// Visits each segment's index and cell, from the head to the tail.
pub inline fn Body.each_cell<m>(self, strides: Strides, visit: fn(Int, CellNumber)) {
  var cell: Int = @head
  for i in 0..@length {
    invariant cell == @cell(i, strides)

    visit(i, cell)
    cell -= strides[@turns.pair(i)]
  }
}
