// A level as the search sees it: keys, what they lead to, and at what cost.
import ./block { Block, Tables, lanes }
import ./estimate { Estimate }
import ./packing { Packing }
import ./room { with_slack }
import ./scene { Move, Scene }
import ./terrain { State, Terrain }

pub type Puzzle<n, m> {
  pub readonly terrain: Terrain<n>,
  pub readonly estimate: Estimate,
  pub readonly packing: Packing,
  tables: Tables?,  // This is none if the states don't fit in lanes.
}

// What some states lead to.
pub data Children {
  by_extra_cost: List<List<u64>> = [[]],  // Their keys, by how much more they cost than a parent.
  winner: List<u64>? = none,              // The key of a parent that's one move from a win.
}

pub fn Children.bytes(self) -> Int { @by_extra_cost.sum(keys => with_slack(8 * keys.size)) }

pub fn Puzzle.of<n, m>(level: Scene) -> Puzzle<n, m> {
  terrain = Terrain.of<n>(level)
  estimate = Estimate.of(terrain)
  packing = Packing.of(level)
  fits_in_lanes = packing.words == 1 and level.longest_possible_body() <= block.max_length
  tables = if fits_in_lanes { Tables.of(terrain, estimate, packing) } else { none }
  Puzzle { terrain, estimate, packing, tables }
}

// Adds the children of keys that lie end to end, apart from those that cost too much more.
pub fn Puzzle.expand<n, m>(self, keys: [u64], max_extra: Int, edit children: Children) {
  if @tables is some(tables) {
    @expand_in_lanes(tables, keys, max_extra, edit children)
  } else if @packing.words == 2 {
    // This call is compiled with no loops over a key's words.
    var key = [u64(0); 2]
    @expand_each(keys, max_extra, edit key, edit children)
  } else {
    var key = List.filled(@packing.words, u64(0))
    @expand_each(keys, max_extra, edit key, edit children)
  }
}

// Here and below, `key` is scratch space.
inline fn Puzzle.expand_each<n, m>(
  self,
  keys: [u64],
  max_extra: Int,
  edit key: [u64],
  edit children: Children,
) {
  for at in 0..keys.size by key.size {
    state = @packing.unpack<m>(keys[at..at + key.size])
    @terrain.each_move(
      state,
      (_, next) => @add_child(state, next, max_extra, edit key, edit children),
    )
  }
}

simd fn Puzzle.expand_in_lanes<n, m>(
  self,
  tables: Tables,
  keys: [u64],
  max_extra: Int,
  edit children: Children,
) {
  var moves = Block.new(), word = [u64(0)]
  most = min(max_extra, block.max_extra_cost)
  children.by_extra_cost.grow_to(most + 1, [])
  for parents in keys.chunks(lanes) {
    moves.make_moves(tables, parents)
    for extra, edit found in children.by_extra_cost[..most + 1] {
      moves.each_child(u8(extra), key => found.push(key))
    }

    moves.each_left_over((lane, move) => {
      state = @packing.unpack<m>(parents.chunk(lane, 1))
      next = @terrain.after(state, move) else return
      @add_child(state, next, max_extra, edit word, edit children)
    })
  }
}

inline fn Puzzle.add_child<n, m>(
  self,
  parent: State<m>,
  child: State<m>,
  max_extra: Int,
  edit key: [u64],
  edit children: Children,
) {
  extra = 1 + @estimate.of_state(child) - @estimate.of_state(parent)
  if child.is_won() {
    children.winner = @key_of(parent)
  } else {
    @add(child, extra, max_extra, edit key, edit children)
  }
}

// Adds a state that isn't won, unless it costs too much more.
pub inline fn Puzzle.add<n, m>(
  self,
  state: State<m>,
  extra: Int,
  max_extra: Int,
  edit key: [u64],
  edit children: Children,
) {
  if extra > max_extra { return }

  if extra >= children.by_extra_cost.size { children.by_extra_cost.grow_to(extra + 1, []) }
  @packing.pack(state, edit key)
  for word in key { children.by_extra_cost[extra].push(word) }
}

// Finds a move that leads to `child`, or to the same state with the caterpillars swapped.
pub fn Puzzle.move_to<n, m>(self, state: State<m>, child: State<m>) -> (Move, State<m>)? {
  // The one that doesn't move keeps its shape, which is quick to test.
  is_shape_kept = state.bodies.any(
    was => child.bodies.any(now => now.length == was.length and now.turns == was.turns)
  )
  if not is_shape_kept { return none }

  key = @key_of(child)
  @moves_from(state).first_where(((_, next)) => @key_of(next) == key)
}

pub fn Puzzle.moves_from<n, m>(self, state: State<m>) -> List<(Move, State<m>)> {
  var moves = List<(Move, State<m>)>()
  @terrain.each_move(state, (move, next) => moves.push((move, next)))
  moves
}

pub fn Puzzle.key_of<n, m>(self, state: State<m>) -> List<u64> {
  var key = List.filled(@packing.words, u64(0))
  @packing.pack(state, edit key)
  key
}
