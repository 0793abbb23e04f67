// A breadth-first search over packed states, on all cores.
//
// The states are divided into shards by their hash, and are expanded in batches of two phases.
// First each shard works out where its states lead, and sorts the results into an outbox. Then each
// shard collects the results that belong to it. A thread only edits its own outbox or its own
// shard, so there are no locks, and the answer is the same on any number of cores.
import ./key_set { KeySet }
import ./packing { Packing }
import ./scene { Move, Scene }
import ./terrain { State, Terrain }

const shard_count = 64

// Repeats aren't dropped until they're collected, so a batch keeps the outboxes small.
const usual_batch_size = 4096

pub type Outcome = solved(List<Move>) | unsolvable | gave_up

pub data Findings { outcome: Outcome, states: Int }

type Shard {
  seen: KeySet,
  keys: List<u64> = [],  // These are in the order that they were found.
  // A state only records which shard its parent is in, which takes one byte. The parent is found
  // again by expanding one layer of that shard.
  parent_shards: List<u8> = [],
  // The states that are d moves from the start are at `layer_starts[d]..layer_starts[d + 1]`.
  layer_starts: List<Int> = [0],
}

type Outbox {
  unsorted: List<u64> = [],
  by_shard: List<List<u64>>,
  winner: Int? = none,  // This is the index of a state that's one move from a win.
}

// Where a state is kept.
type Place { shard: Int, index: Int }

type Search<n, m> { terrain: Terrain<n>, packing: Packing, batch_size: Size, shards: List<Shard> }

// Finds a shortest solution. It gives up if it still has none once it holds over `max_states`.
pub fn search(level: Scene, max_states: Int?) -> Findings {
  // Each size of bitboard and of body gets its own machine code.
  cells = level.width * level.height
  length = level.longest_possible_body()
  if length > 128 { return search_sized<64, 128>(level, max_states) }
  if length > 32 { return search_sized<64, 4>(level, max_states) }
  if cells > 1024 { return search_sized<64, 1>(level, max_states) }
  if cells > 512 { return search_sized<16, 1>(level, max_states) }
  if cells > 256 { return search_sized<8, 1>(level, max_states) }
  if cells > 128 { return search_sized<4, 1>(level, max_states) }
  search_sized<2, 1>(level, max_states)
}

fn search_sized<n, m>(
  level: Scene,
  max_states: Int?,
  batch_size: Size = usual_batch_size,
) -> Findings {
  terrain = Terrain.of<n>(level)
  packing = Packing.of(level)
  start = terrain.state_of<m>(level) else return Findings { outcome: :unsolvable, states: 0 }
  shards = List.filled_by(shard_count, _ => Shard { seen: KeySet.new(packing.words) })
  var sized: Search<n, m> = Search { terrain, packing, batch_size, shards }
  outcome = sized.run(start, max_states)
  Findings { outcome, states: sized.state_count() }
}

fn Search.run<n, m>(edit self, start: State<m>, max_states: Int?) -> Outcome {
  key = @key_of(start)
  @shards[shard_of(key)].collect(key, shard_of(key))

  var outboxes = List.filled(shard_count, Outbox { by_shard: List.filled(shard_count, []) })
  var depth = 0
  loop {
    for edit shard in @shards { shard.layer_starts.push(shard.seen.size) }
    widest = @shards.map(shard => shard.layer_size(depth)).max() else panic("there are shards")
    if widest == 0 { return :unsolvable }

    for offset in 0..widest by @batch_size {
      outboxes.parallel_each(
        (shard, edit outbox) => @expand(@shards[shard], depth, offset, edit outbox)
      )
      for shard, outbox in outboxes {
        if outbox.winner is some(index) {
          return :solved(@winning_moves(start, Place { shard, index }, depth))
        }
      }

      @shards.parallel_each((own, edit shard) => {
        for sender, outbox in outboxes { shard.collect(outbox.by_shard[own], sender) }
      })

      if max_states is some(limit) and @state_count() > limit { return :gave_up }
    }

    depth += 1
  }
}

fn Search.state_count<n, m>(self) -> Int { @shards.sum(shard => shard.seen.size) }

// Fills the outbox with all that's one move on from a batch of a shard's layer.
fn Search.expand<n, m>(self, shard: Shard, depth: Int, offset: Int, edit outbox: Outbox) {
  first = shard.layer_starts[depth] + offset
  end = min(first + @batch_size, shard.layer_starts[depth + 1])

  // Most keys are one word, and that call is compiled with no loops over a key's words.
  if @packing.words == 1 {
    var key = [u64(0)]
    @expand_range(shard.keys, first, end, edit key, edit outbox)
  } else {
    var key = List.filled(@packing.words, u64(0))
    @expand_range(shard.keys, first, end, edit key, edit outbox)
  }
}

inline fn Search.expand_range<n, m>(
  self,
  keys: [u64],
  first: Int,
  end: Int,
  edit key: [u64],
  edit outbox: Outbox,
) {
  outbox.unsorted.clear()
  for index in first..end {
    state = @packing.unpack<m>(keys[index * key.size..(index + 1) * key.size])
    @terrain.each_move(state, (_, next) => {
      if next.is_won() {
        outbox.winner = index
      } else {
        @packing.pack(next, edit key)
        for word in key { outbox.unsorted.push(word) }
      }
    })
  }

  outbox.sort(key.size)
}

// Other cores have just read these lists, so a write to one is slow. In a loop of their own, many
// such writes can be under way at once.
inline fn Outbox.sort(edit self, words: Size) {
  for edit keys in @by_shard { keys.clear() }
  for at in 0..@unsorted.size by words {
    key = @unsorted[at..at + words]
    edit keys = @by_shard[shard_of(key)]
    for word in key { keys.push(word) }
  }
}

// Traces the winner's ancestors back to the start, and then plays forward through them. Keys don't
// say which caterpillar is which, so the moves can only be named on the way forward.
fn Search.winning_moves<n, m>(self, start: State<m>, winner: Place, depth: Int) -> List<Move> {
  var path = List<Place>(), place = winner
  for parent_depth in reverse 0..depth {
    path.push(place)
    place = @parent_of(place, parent_depth)
  }

  var moves = List<Move>(), state = start
  for step in reverse path {
    (move, next) = @move_to(state, @key_at(step)) else panic("a parent leads to its child")
    moves.push(move)
    state = next
  }

  (last, _) = @moves_from(state).first_where(((_, next)) => next.is_won())
    else panic("the winner has a move that wins")
  moves + [last]
}

fn Search.parent_of<n, m>(self, child: Place, parent_depth: Int) -> Place {
  shard = Int(@shards[child.shard].parent_shards[child.index])
  starts = @shards[shard].layer_starts
  for index in starts[parent_depth]..starts[parent_depth + 1] {
    parent = Place { shard, index }
    if @move_to(@state_at(parent), @key_at(child)) is not none { return parent }
  }

  panic("every state but the start has a parent")
}

fn Search.move_to<n, m>(self, state: State<m>, key: [u64]) -> (Move, State<m>)? {
  @moves_from(state).first_where(((_, next)) => @key_of(next) == key)
}

fn Search.moves_from<n, m>(self, state: State<m>) -> List<(Move, State<m>)> {
  var moves = List<(Move, State<m>)>()
  @terrain.each_move(state, (move, next) => moves.push((move, next)))
  moves
}

fn Search.key_of<n, m>(self, state: State<m>) -> List<u64> {
  var key = List.filled(@packing.words, u64(0))
  @packing.pack(state, edit key)
  key
}

inline fn Search.key_at<n, m>(self, place: Place) -> [u64] {
  at = place.index * @packing.words
  @shards[place.shard].keys[at..at + @packing.words]
}

inline fn Search.state_at<n, m>(self, place: Place) -> State<m> {
  @packing.unpack<m>(@key_at(place))
}

fn Shard.collect(edit self, keys: [u64], sender: Int) {
  @seen.add_all(keys, edit @keys)
  @parent_shards.grow_to(@seen.size, u8(sender))
}

fn Shard.layer_size(self, depth: Int) -> Int { @layer_starts[depth + 1] - @layer_starts[depth] }

inline fn shard_of(key: [u64]) -> Int { Int(key_set.hash(key) % shard_count) }
