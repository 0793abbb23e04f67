// A lower bound on the moves that a state still needs, which tells the search where to look first.
//
// It comes from an easier puzzle, in which a head has no body, needs no support, and can fall for
// nothing wherever it has no hold. Every real move is possible there too, so no move lowers the
// estimate by more than 1. The search relies on that to find a shortest solution.
import ./body { Body }
import ./grid { Direction }
import ./terrain { State, Terrain }

// For each cell, the moves from there to a leaf. It's 0 where the leaves are walled off, so the
// search still counts those states.
pub type Estimate { pub readonly by_cell: List<u16> }

pub fn Estimate.of<n>(terrain: Terrain<n>) -> Estimate {
  var by_cell = List.filled(64 * n, u16(0)), reached = copy terrain.leaves
  var nearer = List<Int>(), moves: u16 = 1
  terrain.leaves.each_set(leaf => nearer.push(leaf))
  while not nearer.is_empty() {
    for from in nearer.take() {
      for direction in Direction.all {
        // A head gets to this neighbor as cheaply from any cell that it can fall there from.
        var next = terrain.neighbor(from, direction)
        while next is some(cell) and not reached.has(cell) {
          reached.add(cell)
          by_cell[cell] = moves
          nearer.push(cell)
          next = terrain.neighbor(cell, :up)
          if next is some(above) and terrain.holds.has(above) { break }
        }
      }
    }

    moves += 1
  }

  Estimate { by_cell }
}

pub inline fn Estimate.of_state<m>(self, state: State<m>) -> Int {
  @of_body(state.bodies[0]) + @of_body(state.bodies[1])
}

inline fn Estimate.of_body<m>(self, body: Body<m>) -> Int {
  if body.is_home() { 0 } else { @by_cell[body.head] }
}
