// Finds the caterpillars that scenery keeps from every leaf, which takes no search.
part proofs/walls

import ./grid { Cell, Direction }
import ./model { Model, Spot }
import ./scene { Caterpillar, Move, Scene, is_sound }

pub fn walled_off(level: Scene) -> List<Caterpillar> {
  claim every who: Caterpillar { result.has(who) == has_no_path(level.model(), who) }

  // No moves could bring one of these to a leaf.
  claim every who in result { level.model().is_stranded(who) }

  Caterpillar.all.filter(who => is_walled_off(level, who))
}

fn is_walled_off(level: Scene, who: Caterpillar) -> Bool {
  claim result == has_no_path(level.model(), who)
  claim if result { level.model().is_stranded(who) }

  head = level.body(who).first() else return false
  pen = pen_around(level, head) else return false
  proof is_sound(level)
  proof pen_strands(level.model(), pen, who)
  true
}

// Returns the cells that a path from this one leads to, or none if a leaf is among them.
fn pen_around(level: Scene, start: Cell) -> Set<Cell>? {
  claim if result is some(pen) { pen.has(start) and is_pen(level.model(), pen) }
  claim every other: Set<Cell> {
    if other.has(start) and is_pen(level.model(), other) { result is not none }
  }

  var pen = Set.of([start]), unvisited: List<Cell> = [start]
  while not unvisited.is_empty() {
    invariant every cell in pen { unvisited.has(cell) or is_fenced(level.model(), pen, cell) }
    invariant every other: Set<Cell> {
      if other.has(start) and is_pen(level.model(), other) {
        every cell in unvisited { other.has(cell) }
      }
    }

    cell = unvisited.remove(unvisited.size - 1)
    if level.things.get(cell) == :leaf { return none }
    new = open_neighbors(level, cell).filter(next => not pen.has(next))
    pen.extend(new)
    unvisited.extend(new)
  }

  pen
}

fn open_neighbors(level: Scene, cell: Cell) -> List<Cell> {
  claim every direction: Direction {
    next = Spot.of(cell).step(direction)
    if level.model().is_open(next) { result.has(Cell { column: next.column, row: next.row }) }
  }

  claim every next in result {
    level.model().is_open(Spot.of(next))
      and any direction: Direction { Spot.of(next) == Spot.of(cell).step(direction) }
  }

  Direction.all.map(direction => cell.step(direction)).filter(next => level.is_open(next))
}

pub spec fn walls_someone_off(level: Scene) -> Bool {
  any who: Caterpillar { has_no_path(level.model(), who) }
}

// Its head is in a pen, so every path from there to a leaf crosses rock, bark or the edge.
pub spec fn has_no_path(now: Model, who: Caterpillar) -> Bool {
  now.body(who).size > 0
    and any pen: Set<Cell> { is_pen(now, pen) and is_in(now, pen, now.body(who)[0]) }
}

// These cells have no leaf, and no step leads out of them.
spec fn is_pen(now: Model, pen: Set<Cell>) -> Bool {
  every cell in pen { is_fenced(now, pen, cell) }
}

spec fn is_fenced(now: Model, pen: Set<Cell>, cell: Cell) -> Bool {
  now.thing_at(Spot.of(cell)) != :leaf and every direction: Direction {
    next = Spot.of(cell).step(direction)
    if now.is_open(next) { is_in(now, pen, next) }
  }
}

spec fn is_in(now: Model, pen: Set<Cell>, spot: Spot) -> Bool {
  now.is_inside(spot) and pen.has(Cell { column: spot.column, row: spot.row })
}
