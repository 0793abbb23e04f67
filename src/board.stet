// A level as the sweep sees it. Cells are numbered down each column, and there's a border of solid
// cells around them, so a step from any open cell has a number and never wraps to another column.
import ./body { Strides, strides_for }
import ./grid { Cell, Direction }
import ./scene { Scene }

// What a head finds in a cell. A piece of food has its index on the board.
pub type Content = air | solid | leaf | food(u8)

// Bit i stands for the board's ith piece of food.
pub type FoodSet = u64

pub const max_food = 64

// How a fall ends: twice the number of rows to the first hold, or else twice the number to the
// bottom row, plus 1 for dropping out of it. So a body's fall is the least of its segments' falls.
pub type Fall = i16

pub const anchored: Fall = 0
pub const drops_out: Fall = 1
pub const no_room: Fall = -1

pub type Board {
  pub readonly strides: Strides,
  pub readonly food: List<Int>,
  height: Int,
  contents: List<Content>,
  is_hold: List<Bool>,  // This leaves out the cells on top of food.
}

pub fn Board.of(level: Scene) -> Board {
  require level.food_count() <= max_food

  size = (level.width + 2) * (level.height + 1)
  var board = Board {
    strides: strides_for(level.height + 1),
    food: [],
    height: level.height,
    contents: List.filled(size, :solid),
    is_hold: List.filled(size, false),
  }

  for column in 0..level.width {
    for row in 0..level.height { board.contents[board.number_of(Cell { column, row })] = :air }
  }

  for cell, thing in level.things {
    number = board.number_of(cell)
    if thing is :food {
      board.contents[number] = :food(u8(board.food.size))
      board.food.push(number)
      continue
    }

    board.contents[number] = if thing is :leaf { :leaf } else { :solid }
    for direction in Direction.all {
      if thing is :bark or direction is :up {
        board.is_hold[board.number_of(cell.step(direction))] = true
      }
    }
  }

  board
}

pub inline fn Board.size(self) -> Size { @contents.size }

pub fn Board.number_of(self, cell: Cell) -> Int { (cell.column + 1) * (@height + 1) + cell.row + 1 }

pub fn Board.all_food(self) -> FoodSet {
  if @food.is_empty() { 0 } else { u64.max_value() >> (max_food - @food.size) }
}

pub fn Board.contents_with(self, uneaten: FoodSet) -> List<Content> {
  @contents.map(content => if content is :food(i) and uneaten >> i & 1 == 0 {
    :air
  } else {
    content
  })
}

// The fall of one segment from each cell, while just this food is left.
pub fn Board.falls_with(self, uneaten: FoodSet) -> List<Fall> { @falls(uneaten, uneaten) }

// The same if each piece of food could be both stood on and passed through. Whatever is eaten, a
// body is only ever anchored where it is here.
pub fn Board.least_falls(self) -> List<Fall> { @falls(in_the_way: 0, underfoot: @all_food()) }

fn Board.falls(self, in_the_way: FoodSet, underfoot: FoodSet) -> List<Fall> {
  contents = @contents_with(in_the_way)
  floors = @contents_with(underfoot)
  var falls = List.filled(@size(), no_room)
  for cell in reverse 0..@size() {
    if contents[cell] is not :air { continue }
    falls[cell] = if @is_hold[cell] or floors[cell + 1] is :food(_) {
      anchored
    } else if contents[cell + 1] is :air {
      falls[cell + 1] + 2
    } else {
      drops_out
    }
  }

  falls
}
