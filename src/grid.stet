// The cells of a scene, and the four ways to go from one.

// Columns count from the left and rows from the top, both from 0.
pub data Cell { column: Int, row: Int }

pub table Direction | arrow: u8 | columns: Int | rows: Int {
  up                | '^'       | 0            | -1
  down              | 'v'       | 0            | 1
  left              | '<'       | -1           | 0
  right             | '>'       | 1            | 0
}

pub fn Cell.step(self, direction: Direction) -> Cell {
  Cell { column: @column + direction.columns, row: @row + direction.rows }
}

// Returns none unless the two cells share a side.
pub fn Cell.direction_to(self, other: Cell) -> Direction? {
  Direction.all.first_where(direction => @step(direction) == other)
}

// People count rows and columns from 1.
pub fn Cell.label(self) -> Text { "row {@row + 1}, column {@column + 1}" }

// How many rows or columns there are along each edge of a scene.
pub data Margin { top: Size = 0, bottom: Size = 0, left: Size = 0, right: Size = 0 }

pub type Edge = top | bottom | left | right

pub fn Margin.widened(self, edge: Edge) -> Margin {
  match edge {
    :top => Margin { ..self, top: @top + 1 }
    :bottom => Margin { ..self, bottom: @bottom + 1 }
    :left => Margin { ..self, left: @left + 1 }
    :right => Margin { ..self, right: @right + 1 }
  }
}

// Where this cell is once the margin has been cut off.
pub fn Cell.cropped(self, margin: Margin) -> Cell {
  Cell { column: @column - margin.left, row: @row - margin.top }
}
