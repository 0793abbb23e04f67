// The states that a search has expanded, and those that are waiting, in order of cost.
//
// They're divided into shards by their hash, and are expanded in rounds. In a round, each shard
// collects the states that were sent to it, expands those that are new, and sends on a batch of the
// cheapest that it has found. A thread only edits its own shard, so there are no locks, and the
// answer is the same on any number of cores.
import ./key_set { KeySet }
import ./puzzle { Children, Puzzle }
import ./room { assumed_cores, with_slack }

pub const shard_count = 8

// A batch takes the newest states, so small batches head straight for the leaf, while large ones
// keep the cores busy. They grow with the search.
const smallest_batch = 48
const states_per_batch_item = 6 * shard_count

// A round with fewer words than this takes less time than waking the other cores.
const words_for_all_cores = 600

// Either caterpillar can go four ways.
const most_children = 8

// There are two sets of outboxes, as well as the inboxes.
const boxes_per_key = 3

// The keys that one shard has for each shard.
type Outbox = List<List<u64>>

type Shard {
  seen: KeySet,
  keys: List<u64> = [],  // These are in the order that they were expanded.
  // Round r expanded the words at `round_starts[r]..round_starts[r + 1]`.
  round_starts: List<Int> = [0],
  // Repeats among these aren't dropped until they're collected, and the costliest never are.
  waiting: Children,
  most_cheapest: Size = 0,  // The list of the cheapest keeps its memory for this many words.
  inbox: List<u64> = [],
  most_collected: Size = 0,  // So does the inbox.
  outbox: Outbox = List.filled(shard_count, []),
}

pub type Frontier {
  pub readonly cost: Int,  // That of the states in the next round.
  words: Size,
  shards: List<Shard>,
  // Each shard's outbox from the round before.
  sent: List<Outbox> = List.filled(shard_count, List.filled(shard_count, [])),
  pub readonly round_costs: List<Int> = [],
}

// The first states are given as children of a state with this cost.
pub fn Frontier.new(words: Size, cost: Int, take first: List<Children>) -> Frontier {
  require first.size <= shard_count

  shards = List.filled_by(shard_count, _ => Shard {
    seen: KeySet.new(words),
    waiting: first.pop() else Children {},
  })

  Frontier { cost, words, shards }
}

// How many states have been expanded.
pub fn Frontier.states(self) -> Int { @shards.sum(shard => shard.seen.size) }

// The key of an expanded state that's one move from a win.
pub fn Frontier.winner(self) -> List<u64>? {
  for shard in @shards {
    if shard.waiting.winner is some(key) { return key }
  }

  none
}

// The most memory that it can take from now until the next round has ended.
pub fn Frontier.peak_bytes(self) -> Int {
  sent = 8 * @words_sent()
  round_starts = 8 * shard_count
  var bytes = @bytes() + round_starts + sent + with_slack(most_children * sent), growing = 0
  for own, shard in @shards {
    collected = @sent.sum(outbox => outbox[own].size)
    bytes += 8 * boxes_per_key * max(collected - shard.most_collected, 0)
    table = shard.seen.bytes_after(collected / @words)
    if table == shard.seen.bytes() { continue }

    // A core holds the old table until it has filled the new one.
    growing += 1
    bytes += if growing <= assumed_cores { table } else { table - shard.seen.bytes() }
  }

  bytes
}

pub fn Frontier.bytes(self) -> Int { @shards.sum(shard => shard.bytes()) }

// A state that costs more than `max_cost` is dropped. So is any that `screen` removes from the keys
// that a shard has collected.
pub fn Frontier.run_round<n, m>(
  edit self,
  puzzle: Puzzle<n, m>,
  max_cost: Int,
  largest_batch: Size,
  screen: pure fn(Int, edit List<u64>),
) {
  batch = min(smallest_batch + @states() / states_per_batch_item, largest_batch)
  @shards.parallel_chunks(shards_per_core(@words_sent()), (first, edit shards) => {
    for i, edit shard in shards {
      shard.inbox.clear()
      for outbox in @sent { shard.inbox.extend(outbox[first + i]) }
      screen(first + i, edit shard.inbox)
      shard.expand_inbox(puzzle, max_cost - @cost)

      // Most keys are one word, and that call is compiled with no loops over a key's words.
      if @words == 1 { shard.send(batch, 1) } else { shard.send(batch, @words) }
    }
  })

  for own, edit shard in @shards { swap(edit @sent[own], edit shard.outbox) }
  @round_costs.push(@cost)
}

// Goes on to the next cost if this one has no states left. Returns false if no cost has any.
pub fn Frontier.advance(edit self) -> Bool {
  if @words_sent() > 0 { return true }

  for edit shard in @shards {
    shard.waiting.by_extra_cost.remove(0)
    shard.waiting.by_extra_cost.push([])
    shard.most_cheapest = 0
  }

  @cost += 1
  @shards.any(shard => shard.waiting.by_extra_cost.any(keys => not keys.is_empty()))
}

// Finds the first key that a round expanded which passes the test.
pub fn Frontier.find_in_round(self, round: Int, test: pure fn([u64]) -> Bool) -> List<u64>? {
  var found: List<List<u64>?> = List.filled(shard_count, none)
  words = @shards.sum(shard => shard.keys_of(round).size)
  found.parallel_chunks(shards_per_core(words), (first, edit keys) => {
    for i, edit result in keys {
      for key in @shards[first + i].keys_of(round).chunks(@words) {
        if not test(key) { continue }
        result = key.list()
        break
      }
    }
  })

  try found.first_where(key => key is not none)
}

pub fn Frontier.first_cost(self) -> Int { @round_costs.first() else @cost }

// Visits the keys that one shard expanded in each round, with their cost.
pub inline fn Frontier.each_round_of(self, shard: Int, visit: fn([u64], Int)) {
  for round, cost in @round_costs { visit(@shards[shard].keys_of(round), cost) }
}

pub fn Frontier.set_of(self, shard: Int) -> read KeySet { @shards[shard].seen }

pub fn Frontier.into_sets(take self) -> List<KeySet> {
  var sets = List<KeySet>()
  for shard in take @shards { sets.push(take shard.seen) }
  sets
}

fn shards_per_core(words: Int) -> Int {
  if words < words_for_all_cores { shard_count } else { 1 }
}

fn Frontier.words_sent(self) -> Int { @sent.sum(outbox => outbox.sum(keys => keys.size)) }

fn Shard.bytes(self) -> Int {
  emptied = max(@most_cheapest - @waiting.by_extra_cost[0].size, 0)
  in_transit = boxes_per_key * @most_collected
  @seen.bytes() + @waiting.bytes() + 8 * (@keys.size + @round_starts.size + emptied + in_transit)
}

inline fn Shard.keys_of(self, round: Int) -> [u64] {
  @keys[@round_starts[round]..@round_starts[round + 1]]
}

fn Shard.expand_inbox<n, m>(edit self, puzzle: Puzzle<n, m>, max_extra: Int) {
  @most_collected = max(@most_collected, @inbox.size)
  first = @keys.size
  @seen.add_all(@inbox, edit @keys)
  @round_starts.push(@keys.size)
  if first < @keys.size { puzzle.expand(@keys[first..], max_extra, edit @waiting) }
}

// Other cores have just read these lists, so a write to one is slow. In a loop of their own, many
// such writes can be under way at once.
inline fn Shard.send(edit self, batch: Size, words: Size) {
  for edit keys in @outbox { keys.clear() }
  edit cheapest = @waiting.by_extra_cost[0]
  @most_cheapest = max(@most_cheapest, cheapest.size)
  kept = max(cheapest.size - batch * words, 0)
  for at in kept..cheapest.size by words {
    key = cheapest[at..at + words]
    edit keys = @outbox[shard_of(key)]
    for word in key { keys.push(word) }
  }

  cheapest.truncate(kept)
}

inline fn shard_of(key: [u64]) -> Int { Int(key_set.hash(key) % shard_count) }
