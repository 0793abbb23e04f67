// An A* search for a shortest solution.
//
// A state's cost is the moves that lead to it plus the estimate of those that it still needs. No
// move lowers that, so if states are taken in order of cost, the first win is a shortest solution.
//
// If there's no solution, that would visit every state. So a search that goes on for long takes
// turns with a sweep, which can count them all much sooner.
import ./frontier { Frontier }
import ./grid { Cell }
import ./no_solution { Reason }
import ./puzzle { Children, Puzzle }
import ./room { Room, default_bytes, unlimited }
import ./scene { Move, Scene }
import ./survey { Survey }
import ./sweep { Sweep }
import ./terrain { State }

// This much of the sweep's budget takes about as long as expanding one state.
const sweep_budget_per_state = 250

pub type Outcome = solved(List<Move>) | unsolvable(Reason) | gave_up

// A solution comes with the states that were searched for it.
pub data Findings { outcome: Outcome, states: Int, frontier: Frontier? = none }

// Says that the level is one that has been surveyed, less a piece of its scenery.
pub data Origin { survey: read Survey, piece: Cell }

pub data Limits {
  max_states: Int? = none,  // The search gives up if it expands more than this, with no solution.
  max_stored: Int? = none,  // The same, but the states that the sweep counts are left out.
  max_moves: Int? = none,   // A solution that's longer than this doesn't count.
  room: Room = unlimited,   // It gives up before it takes more memory than this.
}

// A limit on the states takes the place of the one on memory.
pub fn Limits.of(max_states: Int?) -> Limits {
  if max_states is none {
    Limits { room: Room { bytes: default_bytes } }
  } else {
    Limits { max_states }
  }
}

// How a search spends its time, which doesn't change whether it finds a solution, or how long that
// is.
pub data Pace {
  largest_batch: Size = 8192,
  states_before_sweep: Int = 200_000,  // Most solutions are found in fewer.
  sweep_share: Int = 16,  // After that, the sweep gets about this many times the search's own time.
}

// Finds a shortest solution. It doesn't check for walls.
pub fn search(
  level: Scene,
  limits: Limits,
  pace: Pace = Pace {},
  origin: Origin? = none,
) -> Findings {
  claim result.outcome is not :unsolvable(:walled_off(_))

  // Each size of bitboard and of body gets its own machine code.
  cells = level.width * level.height
  length = level.longest_possible_body()
  if length > 128 { return search_sized<64, 128>(level, limits, pace, origin) }
  if length > 32 { return search_sized<64, 4>(level, limits, pace, origin) }
  if cells > 1024 { return search_sized<64, 1>(level, limits, pace, origin) }
  if cells > 512 { return search_sized<16, 1>(level, limits, pace, origin) }
  if cells > 256 { return search_sized<8, 1>(level, limits, pace, origin) }
  if cells > 128 { return search_sized<4, 1>(level, limits, pace, origin) }
  search_sized<2, 1>(level, limits, pace, origin)
}

fn search_sized<n, m>(
  level: Scene,
  limits: Limits,
  pace: Pace,
  origin: Origin? = none,
) -> Findings {
  claim result.outcome is not :unsolvable(:walled_off(_))

  // A limit is never a reason to say that there's no solution. Someone has to fall out at the
  // start, or else the search or the sweep has to run out of states.
  claim if result.outcome is :unsolvable(:falls_out) { level.model().settled() is none }
  claim if result.outcome is :unsolvable(:out_of_states) and limits.max_moves is none {
    last Frontier.advance returned false or last swept_without_a_win returned some(_)
  }

  puzzle = Puzzle.of<n, m>(level)
  start = puzzle.terrain.state_of<m>(level)
    else return Findings { outcome: :unsolvable(:falls_out), states: 0 }
  if origin is some(known) and rules_out_a_win(puzzle, known, limits, pace) is some(states) {
    return Findings { outcome: :unsolvable(:out_of_states), states }
  }

  first = Children { by_extra_cost: [puzzle.key_of(start)] }
  var frontier = Frontier.new(puzzle.packing.words, puzzle.estimate.of_state(start), [first])
  var sweep = if limits.max_moves is none { Sweep.of(level) } else { none }
  max_cost = limits.max_moves else Int.max_value()
  while frontier.cost <= max_cost {
    bytes = frontier.peak_bytes()
    if not limits.room.holds(bytes) {
      return Findings { outcome: :gave_up, states: frontier.states() }
    }

    // Only the search can give a solution, so the sweep has to make do with what that leaves.
    spare = limits.room.less(bytes)
    if sweep is some(running) and not spare.holds(running.bytes) { sweep = none }

    frontier.run_round(puzzle, max_cost, pace.largest_batch, (_, edit _) => {})
    states = frontier.states()
    if frontier.winner() is some(key) {
      moves = winning_moves(puzzle, frontier, start, puzzle.packing.unpack<m>(key))
      return Findings { outcome: :solved(moves), states, frontier }
    }

    if limits.is_exceeded_by(states) { return Findings { outcome: :gave_up, states } }

    sweep_limits = Limits { ..limits, room: spare }
    if swept_without_a_win(edit sweep, pace.sweep_time(states), sweep_limits) is some(all) {
      return Findings { outcome: :unsolvable(:out_of_states), states: all }
    }

    if not frontier.advance() { break }
  }

  Findings { outcome: :unsolvable(:out_of_states), states: frontier.states() }
}

// Searches only what the missing piece changes. If that shows that there's no solution within the
// limit on moves, returns how many states it took.
fn rules_out_a_win<n, m>(puzzle: Puzzle<n, m>, origin: Origin, limits: Limits, pace: Pace) -> Int? {
  survey = origin.survey
  max_cost = survey.shortest - 1
  if limits.max_moves != max_cost { return none }

  departures = try survey.departures(puzzle, origin.piece, limits.room)
  var frontier = Frontier.new(puzzle.packing.words, survey.first_cost, departures)
  loop {
    cost = frontier.cost
    if cost > max_cost { return frontier.states() }
    if not limits.room.holds(frontier.peak_bytes()) { return none }
    frontier.run_round(
      puzzle,
      max_cost,
      pace.largest_batch,
      (shard, edit keys) => survey.drop_known(shard, cost, edit keys),
    )
    if frontier.winner() is not none or limits.is_exceeded_by(frontier.states()) { return none }
    if not frontier.advance() { return frontier.states() }
  }
}

fn Limits.is_exceeded_by(self, stored: Int) -> Bool {
  is_over(stored, @max_states) or is_over(stored, @max_stored)
}

fn is_over(states: Int, limit: Int?) -> Bool { limit is some(most) and states > most }

// How long the sweep may have taken by now, in states that the search could have expanded instead.
fn Pace.sweep_time(self, states: Int) -> Int {
  @sweep_share * max(states - @states_before_sweep, 0)
}

// Gives the sweep its turn. If it finishes and finds no win, returns how many states there are.
// The sweep is dropped once it can't do that.
fn swept_without_a_win(edit sweep: Sweep?, time: Int, limits: Limits) -> Int? {
  claim if result is not none { sweep is some(ended) and ended.progress is :cannot_win }

  edit running = sweep else return none

  // It can't pause inside a phase, so it gets no longer than the search needs to reach the limit.
  running.advance(sweep_budget_per_state * min(time, limits.max_states else time), limits.room)
  is_out_of_time = running.progress is :unfinished and is_over(time, limits.max_states)
  if is_out_of_time
      or is_over(running.states, limits.max_states)
      or running.progress is :can_win | :too_large {
    sweep = none
    return none
  }

  if running.progress is :cannot_win { running.states } else { none }
}

// Plays forward through the winner's ancestors. Keys don't say which caterpillar is which, so the
// moves can only be named on the way forward.
fn winning_moves<n, m>(
  puzzle: Puzzle<n, m>,
  frontier: Frontier,
  start: State<m>,
  winner: State<m>,
) -> List<Move> {
  var moves = List<Move>(), state = start
  for step in reverse lineage(puzzle, frontier, winner)[..frontier.cost - 1] {
    (move, next) = puzzle.move_to(state, step) else panic("a parent leads to its child")
    moves.push(move)
    state = next
  }

  (last, _) = puzzle.moves_from(state).first_where(((_, next)) => next.is_won())
    else panic("the winner has a move that wins")
  moves + [last]
}

// Lists the states from the winner back to the start. To save memory, no state records its parent.
// But a parent is expanded before its child, so one pass back through the rounds finds them all.
fn lineage<n, m>(puzzle: Puzzle<n, m>, frontier: Frontier, winner: State<m>) -> List<State<m>> {
  var states: List<State<m>> = [winner]
  for round, cost in reverse frontier.round_costs {
    child = states[states.size - 1]
    moves_to_parent = frontier.cost - states.size - 1
    parent = frontier.find_in_round(round, key => {
      state = puzzle.packing.unpack<m>(key)
      moves_to_parent + puzzle.estimate.of_state(state) == cost
        and puzzle.move_to(state, child) is not none
    })

    if parent is some(key) { states.push(puzzle.packing.unpack<m>(key)) }
  }

  states
}
