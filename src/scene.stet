// A scene of the puzzle: its scenery, its food and its two caterpillars.
part rules

import ./grid { Cell, Direction, Margin }
import ./model { Model, Spot }

// The size of the largest bitboard.
pub const max_cells = 4096

// A width or a height.
pub type Dimension = Int where 1 <= it <= max_cells

pub table Thing | symbol: u8 {
  rock          | '#'
  bark          | '%'
  food          | '*'
  leaf          | '@'
}

pub table Caterpillar | symbol: u8 {
  a                   | 'A'
  b                   | 'B'
}

// A body lists its cells from the head to the tail. It's empty once it has reached the leaf.
pub type Scene {
  pub readonly width: Dimension,
  pub readonly height: Dimension,
  pub readonly things: Map<Cell, Thing>,
  a: List<Cell>,
  b: List<Cell>,
}
  // A body always stays connected, and never overlaps itself or anything else.
  claim is_connected(@a) and is_connected(@b)
  claim is_untangled(@a) and is_untangled(@b)
  claim every cell in @a { not @things.has(cell) and not @b.has(cell) }
  claim every cell in @b { not @things.has(cell) }
  claim is_within(@a, @width, @height) and is_within(@b, @width, @height)
  claim every cell, _ in @things { 0 <= cell.column < @width and 0 <= cell.row < @height }

pub fn Scene.new(
  width: Dimension,
  height: Dimension,
  take things: Map<Cell, Thing>,
  take a: List<Cell>,
  take b: List<Cell>,
) -> Scene {
  require is_connected(a) and is_connected(b)
  require is_untangled(a) and is_untangled(b)
  require every cell in a { not things.has(cell) and not b.has(cell) }
  require every cell in b { not things.has(cell) }
  require is_within(a, width, height) and is_within(b, width, height)
  require every cell, _ in things { 0 <= cell.column < width and 0 <= cell.row < height }

  Scene { width, height, things, a, b }
}

pub spec fn Scene.model(self) -> Model {
  Model { width: @width, height: @height, things: SpecMap.of(@things), a: spots(@a), b: spots(@b) }
}

pub proof fn is_sound(scene: Scene) { claim scene.model().is_sound() }

pub spec fn spots(body: [Cell]) -> [Spot] { body.map(cell => Spot.of(cell)) }

pub fn Scene.body(self, who: Caterpillar) -> [Cell] {
  if who is :a { @a } else { @b }
}

// There's no edge, rock or bark here.
pub fn Scene.is_open(self, cell: Cell) -> Bool {
  claim result == @model().is_open(Spot.of(cell))

  is_inside = 0 <= cell.column < @width and 0 <= cell.row < @height
  is_inside and @things.get(cell) is not some(:rock) | some(:bark)
}

pub fn Scene.food_count(self) -> Size { @things.count((_, thing) => thing is :food) }

// The length of the longer caterpillar, if it ate everything.
pub fn Scene.longest_possible_body(self) -> Int { max(@a.size, @b.size) + @food_count() }

// Returns the scene with air at this place, and nothing else changed.
pub fn Scene.without(self, place: Cell) -> Scene {
  claim every cell: Cell {
    result.things.get(cell) == if cell == place { none } else { @things.get(cell) }
  }

  claim identical(result, Scene { ..self, things: result.things })

  var rest = self
  _ = rest.things.swap_remove(place)
  rest
}

// Returns the scene without its margin, or none if that holds anything but air.
pub fn Scene.cropped(self, margin: Margin) -> Scene? {
  claim if result is some(rest) { rest.model().is_crop_of(@model(), margin) }

  width = try Dimension.of(@width - margin.left - margin.right)
  height = try Dimension.of(@height - margin.top - margin.bottom)
  a = @a.map(cell => cell.cropped(margin))
  b = @b.map(cell => cell.cropped(margin))
  var things = Map<Cell, Thing>()
  for cell, thing in @things { things[cell.cropped(margin)] = thing }

  if not is_within(things.keys() + a + b, width, height) { return none }
  prove every cell, thing in @things { things.get(cell.cropped(margin)) == thing }
  prove every moved, thing in things {
    @things.get(Cell { column: moved.column + margin.left, row: moved.row + margin.top }) == thing
  }

  Scene { width, height, things, a, b }
}

fn is_connected(body: [Cell]) -> Bool {
  every i in 1..body.size { share_a_side(body[i - 1], body[i]) }
}

fn share_a_side(one: Cell, other: Cell) -> Bool {
  columns = i128(one.column) - other.column
  rows = i128(one.row) - other.row
  (rows == 0 and (columns == 1 or columns == -1)) or (columns == 0 and (rows == 1 or rows == -1))
}

fn is_untangled(body: [Cell]) -> Bool {
  every i in 0..body.size {
    every j in 0..i { body[i] != body[j] }
  }
}

fn is_within(body: [Cell], width: Int, height: Int) -> Bool {
  body.all(cell => 0 <= cell.column < width and 0 <= cell.row < height)
}
