// An A* search over packed states, on all cores.
//
// A state's cost is the moves that lead to it plus the estimate of those that it still needs. No
// move lowers that, so if states are taken in order of cost, the first win is a shortest solution.
//
// The states are divided into shards by their hash, and are expanded in rounds. In a round, each
// shard collects the states that were sent to it, expands those that are new, and sends on a batch
// of the cheapest that it has found. A thread only edits its own shard, so there are no locks, and
// the answer is the same on any number of cores.
//
// If there's no solution, that would visit every state. So a search that goes on for long takes
// turns with a sweep, which can count them all much sooner.
import ./key_set { KeySet }
import ./puzzle { Children, Puzzle }
import ./scene { Move, Scene }
import ./sweep { Sweep }
import ./terrain { State }

const shard_count = 8

// A batch takes the newest states, so small batches head straight for the leaf, while large ones
// keep the cores busy. They grow with the search.
const smallest_batch = 48

// A round with fewer words than this takes less time than waking the other cores.
const words_for_all_cores = 2048

// This much of the sweep's budget takes about as long as expanding one state.
const sweep_budget_per_state = 250

pub type Outcome = solved(List<Move>) | unsolvable | gave_up

pub data Findings { outcome: Outcome, states: Int }

pub data Limits {
  max_states: Int? = none,  // The search gives up if it holds more than this, and has no solution.
  max_stored: Int? = none,  // The same, but the states that the sweep counts are left out.
  max_moves: Int? = none,   // A solution that's longer than this doesn't count.
}

// How a search spends its time, which doesn't change whether it finds a solution, or how long that
// is.
pub data Pace {
  largest_batch: Size = 8192,
  states_before_sweep: Int = 40_000,  // Most solutions are found in fewer.
  sweep_share: Int = 4,  // After that, the sweep gets about this many times the search's own time.
}

// The keys that one shard has for each shard.
type Outbox = List<List<u64>>

type Shard {
  seen: KeySet,
  keys: List<u64> = [],  // These are in the order that they were expanded.
  // Round r expanded the states at `round_starts[r]..round_starts[r + 1]`.
  round_starts: List<Int> = [0],
  // Repeats among these aren't dropped until they're collected, and the costliest never are.
  waiting: Children = Children {},
  inbox: List<u64> = [],
  outbox: Outbox = List.filled(shard_count, []),
}

type Round {
  batch: Size,       // How many states each shard sends on.
  spare_moves: Int,  // A state that adds more than this to the cost is dropped.
}

type Search<n, m> {
  puzzle: Puzzle<n, m>,
  limits: Limits,
  pace: Pace,
  shards: List<Shard>,
  sent: List<Outbox>,  // Each shard's outbox from the round before.
  round_costs: List<Int> = [],
  sweep: Sweep?,  // This is dropped once it can't show that there's no solution.
}

// Finds a shortest solution.
pub fn search(level: Scene, limits: Limits, pace: Pace = Pace {}) -> Findings {
  // Each size of bitboard and of body gets its own machine code.
  cells = level.width * level.height
  length = level.longest_possible_body()
  if length > 128 { return search_sized<64, 128>(level, limits, pace) }
  if length > 32 { return search_sized<64, 4>(level, limits, pace) }
  if cells > 1024 { return search_sized<64, 1>(level, limits, pace) }
  if cells > 512 { return search_sized<16, 1>(level, limits, pace) }
  if cells > 256 { return search_sized<8, 1>(level, limits, pace) }
  if cells > 128 { return search_sized<4, 1>(level, limits, pace) }
  search_sized<2, 1>(level, limits, pace)
}

fn search_sized<n, m>(level: Scene, limits: Limits, pace: Pace) -> Findings {
  puzzle = Puzzle.of<n, m>(level)
  start = puzzle.terrain.state_of<m>(level) else return Findings { outcome: :unsolvable, states: 0 }
  words = puzzle.packing.words
  var sized = Search {
    puzzle,
    limits,
    pace,
    shards: List.filled_by(shard_count, _ => Shard { seen: KeySet.new(words) }),
    sent: List.filled(shard_count, List.filled(shard_count, [])),
    sweep: if limits.max_moves is none { Sweep.of(level) } else { none },
  }

  sized.run(start)
}

fn Search.run<n, m>(edit self, start: State<m>) -> Findings {
  var cost = @puzzle.estimate.of_state(start), states = 0
  @shards[0].waiting.by_extra_cost[0] = @puzzle.key_of(start)
  loop {
    spare_moves = (@limits.max_moves else Int.max_value()) - cost
    if spare_moves < 0 { return Findings { outcome: :unsolvable, states } }

    @run_round(Round {
      batch: min(smallest_batch + states / (16 * shard_count), @pace.largest_batch),
      spare_moves,
    })

    @round_costs.push(cost)
    states = @shards.sum(shard => shard.seen.size)
    if @winner() is some(winner) {
      return Findings { outcome: :solved(@winning_moves(start, winner, cost)), states }
    }

    if is_over(states, @limits.max_states) or is_over(states, @limits.max_stored) {
      return Findings { outcome: :gave_up, states }
    }

    if @swept_without_a_win(states) is some(all) {
      return Findings { outcome: :unsolvable, states: all }
    }

    if @words_sent() > 0 { continue }
    if @shards.all(shard => shard.is_finished()) {
      return Findings { outcome: :unsolvable, states }
    }

    for edit shard in @shards {
      shard.waiting.by_extra_cost.remove(0)
      shard.waiting.by_extra_cost.push([])
    }

    cost += 1
  }
}

fn is_over(states: Int, limit: Int?) -> Bool { limit is some(most) and states > most }

// Gives the sweep its turn. If it finishes and finds no win, returns how many states there are.
fn Search.swept_without_a_win<n, m>(edit self, states: Int) -> Int? {
  edit sweep = @sweep else return none
  if states < @pace.states_before_sweep { return none }

  sweep.advance(@pace.sweep_share * sweep_budget_per_state * (states - @pace.states_before_sweep))
  if is_over(sweep.states, @limits.max_states) or sweep.progress is :can_win | :too_large {
    @sweep = none
    return none
  }

  if sweep.progress is :cannot_win { sweep.states } else { none }
}

fn Search.winner<n, m>(self) -> State<m>? {
  for shard in @shards {
    if shard.waiting.winner is some(key) { return @puzzle.packing.unpack<m>(key) }
  }

  none
}

fn Search.words_sent<n, m>(self) -> Int { @sent.sum(outbox => outbox.sum(keys => keys.size)) }

fn Search.run_round<n, m>(edit self, round: Round) {
  if @words_sent() < words_for_all_cores {
    for own, edit shard in @shards { shard.run_round(@puzzle, @sent, own, round) }
  } else {
    @shards.parallel_each((own, edit shard) => shard.run_round(@puzzle, @sent, own, round))
  }

  for own, edit shard in @shards { swap(edit @sent[own], edit shard.outbox) }
}

fn Shard.run_round<n, m>(edit self, puzzle: Puzzle<n, m>, sent: [Outbox], own: Int, round: Round) {
  first = @keys.size
  @inbox.clear()
  for outbox in sent { @inbox.extend(outbox[own]) }
  @seen.add_all(@inbox, edit @keys)
  @round_starts.push(@seen.size)
  if first < @keys.size {
    puzzle.expand(@keys[first..], round.spare_moves, edit @waiting)
  }

  // Most keys are one word, and that call is compiled with no loops over a key's words.
  if puzzle.packing.words == 1 {
    @send(round.batch, 1)
  } else {
    @send(round.batch, puzzle.packing.words)
  }
}

fn Shard.is_finished(self) -> Bool { @waiting.by_extra_cost.all(keys => keys.is_empty()) }

// Other cores have just read these lists, so a write to one is slow. In a loop of their own, many
// such writes can be under way at once.
inline fn Shard.send(edit self, batch: Size, words: Size) {
  for edit keys in @outbox { keys.clear() }
  edit cheapest = @waiting.by_extra_cost[0]
  kept = max(cheapest.size - batch * words, 0)
  for at in kept..cheapest.size by words {
    key = cheapest[at..at + words]
    edit keys = @outbox[shard_of(key)]
    for word in key { keys.push(word) }
  }

  cheapest.truncate(kept)
}

// Plays forward through the winner's ancestors. Keys don't say which caterpillar is which, so the
// moves can only be named on the way forward.
fn Search.winning_moves<n, m>(self, start: State<m>, winner: State<m>, cost: Int) -> List<Move> {
  var moves = List<Move>(), state = start
  for step in reverse @lineage(winner, cost)[..cost - 1] {
    (move, next) = @puzzle.move_to(state, step) else panic("a parent leads to its child")
    moves.push(move)
    state = next
  }

  (last, _) = @puzzle.moves_from(state).first_where(((_, next)) => next.is_won())
    else panic("the winner has a move that wins")
  moves + [last]
}

// Lists the states from the winner back to the start. To save memory, no state records its parent.
// But a parent is expanded before its child, so one pass back through the rounds finds them all.
fn Search.lineage<n, m>(self, winner: State<m>, cost: Int) -> List<State<m>> {
  var lineage: List<State<m>> = [winner], child = winner
  for round, round_cost in reverse @round_costs {
    for shard in @shards {
      for index in shard.round_starts[round]..shard.round_starts[round + 1] {
        state = @puzzle.packing.unpack<m>(shard.keys.chunk(index, @puzzle.packing.words))
        moves_to_state = round_cost - @puzzle.estimate.of_state(state)
        moves_to_child = cost - lineage.size
        if moves_to_state + 1 == moves_to_child and @puzzle.move_to(state, child) is not none {
          lineage.push(state)
          child = state
        }
      }
    }
  }

  lineage
}

inline fn shard_of(key: [u64]) -> Int { Int(key_set.hash(key) % shard_count) }
