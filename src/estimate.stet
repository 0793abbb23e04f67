// A lower bound on the moves that a state still needs, which tells the search where to look first.
//
// It comes from an easier puzzle, in which a head has no body, needs no support, and can fall for
// nothing wherever it has no hold. Every real move is possible there too, so no move lowers the
// estimate by more than 1. The search relies on that to find a shortest solution.
part proofs/estimate

import ./body { Body, number_of }
import ./grid { Direction }
import ./model { Model, Spot }
import ./scene { Move }
import ./terrain { State, Terrain, exit_is_open, spot_fits, still_fits }

// For each cell, the moves from there to a leaf. It's 0 where the leaves are walled off, so the
// search still counts those states.
pub type Estimate { pub readonly by_cell: List<u16> }

pub fn Estimate.of<n>(terrain: Terrain<n>) -> Estimate {
  // It's never more than the moves that a scene of this terrain really needs.
  claim every now: Model {
    every moves: List<Move> {
      if terrain.fits(now) and now.is_sound() and now.is_won_by(moves) {
        result.of_scene(now) <= moves.size
      }
    }
  } by {
    no_win_is_shorter(result, terrain, now, moves)
  }

  // No move lowers it by more than 1, however far anyone falls.
  claim every now: Model {
    every move: Move {
      if terrain.fits(now) and now.is_sound() and now.after(move) is some(next) {
        result.of_scene(now) <= result.of_scene(next) + 1
      }
    }
  } by {
    move_gains_at_most_one(result, terrain, now, move)
  }

  estimate = Estimate { by_cell: moves_to_a_leaf(terrain) }
  if not estimate.is_safe_on(terrain) { panic("the estimate could hide a shorter solution") }
  estimate
}

fn Estimate.is_safe_on<n>(self, terrain: Terrain<n>) -> Bool {
  claim if result { @suits(terrain) }

  for cell in 0..64 * n {
    moves = @by_cell[cell]
    if moves == 0 { continue }
    if terrain.leaves.has(cell) { return false }
    for direction in Direction.all {
      next = terrain.neighbor(cell, direction) else continue
      is_fall = direction is :down and not terrain.holds.has(cell)
      if moves > @by_cell[next] + Int(not is_fall) { return false }
    }
  }

  true
}

fn moves_to_a_leaf<n>(terrain: Terrain<n>) -> List<u16> {
  var by_cell = List.filled(64 * n, u16(0)), reached = copy terrain.leaves
  var nearer = List<Int>(), moves: u16 = 1
  terrain.leaves.each_set(leaf => nearer.push(leaf))
  while not nearer.is_empty() {
    for from in nearer.take() {
      for direction in Direction.all {
        // A head gets to this neighbor as cheaply from any cell that it can fall there from.
        var next = terrain.neighbor(from, direction)
        while next is some(cell) and not reached.has(cell) {
          reached.add(cell)
          by_cell[cell] = moves
          nearer.push(cell)
          next = terrain.neighbor(cell, :up)
          if next is some(above) and terrain.holds.has(above) { break }
        }
      }
    }

    moves += 1
  }

  by_cell
}

pub inline fn Estimate.of_state<m>(self, state: State<m>) -> Int {
  claim every now: Model {
    if state.bodies[0].shows(now.a, now.height) and state.bodies[1].shows(now.b, now.height) {
      result == @of_scene(now)
    }
  }

  @of_body(state.bodies[0]) + @of_body(state.bodies[1])
}

inline fn Estimate.of_body<m>(self, body: Body<m>) -> Int {
  if body.is_home() { 0 } else { @by_cell[body.head] }
}

pub spec fn Estimate.of_scene(self, now: Model) -> Int {
  a = if now.a.size == 0 { 0 } else { @of_head(now.a[0], now) }
  b = if now.b.size == 0 { 0 } else { @of_head(now.b[0], now) }
  a + b
}

spec fn Estimate.of_head(self, head: Spot, now: Model) -> Int {
  @of_cell(number_of(head, now.height))
}

spec fn Estimate.of_cell(self, cell: Int) -> Int {
  if 0 <= cell < @by_cell.size { @by_cell[cell] } else { 0 }
}

spec fn Estimate.suits<n>(self, terrain: Terrain<n>) -> Bool {
  every cell in 0..64 * n { @suits_at(terrain, cell) }
}

// A leaf needs no moves. A step saves at most one, and a fall saves none.
spec fn Estimate.suits_at<n>(self, terrain: Terrain<n>, cell: Int) -> Bool {
  require 0 <= cell < 64 * n

  (@of_cell(cell) == 0 or not terrain.leaves.is_set(cell)) and every way in 0..4 {
    saved = @of_cell(cell) - @of_cell(cell + terrain.strides[way])
    if has_bit(terrain.exits[cell], way) {
      saved <= Int(way != Int(Direction.down) or terrain.holds.is_set(cell))
    }
  }
}
