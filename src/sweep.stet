// Finds every state that a level can reach, without counting moves. That says whether the level has
// a solution, far sooner than a search that takes states one at a time can run out of them.
//
// A meal can't be undone, so the phases can be explored in order, on all cores, and each can be
// forgotten as soon as it's counted. But a phase has tables for all the poses that its bodies could
// take, reachable or not. So the sweep goes only as far as its caller will pay for, and it stops at
// a phase that's too large, or that it has no room for.
import parallel
import ./board { Board, anchored, max_food }
import ./grid { Cell }
import ./phase { Entrance, Explored, Phase }
import ./poses { Poses, strip_size }
import ./room { OutOfRoom, Room, unlimited }
import ./scene { Scene }
import ./side { Meals }

// A phase's size is roughly the pairs of poses that it has room for. It takes up to about a bit of
// memory for each, or several in the largest scenes, where each strip has a table of all the cells.
// Phases are explored together only while they're small.
const max_size = 1 << 34
const max_size_together = 1 << 32

// A longer body has too many poses for that on any board.
const max_length = 13

pub type Progress = unfinished | too_large | can_win | cannot_win

pub type Sweep {
  pub readonly progress: Progress = :unfinished,
  pub readonly states: Int = 0,  // How many it has found so far.
  pub readonly bytes: Int = 0,   // The memory of its poses and of the entrances that are waiting.
  board: Board,
  holds: Int,                        // How many cells can anchor a body.
  poses: Map<Int, Poses> = Map(),    // By length.
  start: (List<Cell>, List<Cell>)?,  // The bodies as they're drawn, until their poses are paid for.
  waiting: Map<Phase, List<Entrance>>,
  spent: Int = 0,  // The sizes of the phases that it has explored.
}

// Returns none if the level has too much food.
pub fn Sweep.of(level: Scene) -> Sweep? {
  if level.food_count() > max_food { return none }

  (a, b) = (level.body(:a), level.body(:b))
  board = Board.of(level)
  Sweep {
    holds: board.least_falls().count(fall => fall == anchored),
    start: (a.list(), b.list()),
    waiting: Map.of_pairs([(Phase.new(board.all_food(), a.size, b.size), List<Entrance>())]),
    board,
  }
}

// Explores phases for as long as the sizes of all that it has explored stay within the budget.
pub fn Sweep.advance(edit self, budget: Int, room: Room = unlimited) {
  // One that stops short, with phases still waiting, never says that there's no win.
  claim if @progress is :cannot_win and old @progress is not :cannot_win { @waiting.is_empty() }

  while @progress is :unfinished and budget > 0 {
    phases = @next_phases()
    size = phases.sum(phase => @size_of(phase))
    if phases.is_empty() {
      @progress = if @waiting.is_empty() { :cannot_win } else { :too_large }
    } else if size <= budget - @spent {
      @spent += size
      @explore(phases, room) catch _ { @progress = :too_large }
    } else {
      return
    }
  }
}

// Chooses as many as fit of the phases that no other waiting one can lead to.
fn Sweep.next_phases(self) -> List<Phase> {
  earliest = @waiting.map((phase, _) => meals_left(phase)).max()
  var phases = List<Phase>(), room = max_size_together
  for phase, _ in @waiting {
    if meals_left(phase) == earliest
        and @size_of(phase) <= if phases.is_empty() { max_size } else { room } {
      phases.push(phase)
      room -= @size_of(phase)
    }
  }

  // The cores finish closer together if the largest go first.
  phases.sorted_by(phase => -phase.longer)
}

// Every meal lowers this.
fn meals_left(phase: Phase) -> (Int, Bool) { (phase.uneaten.count_ones(), phase.shorter > 0) }

fn Sweep.size_of(self, phase: Phase) -> Int {
  if phase.longer > max_length { return Int.max_value() }

  poses = most_shapes(phase.longer) * @board.size()
  perches = max(most_shapes(phase.shorter) * @holds, strip_size)
  poses.checked_mul(perches) else Int.max_value()
}

// No turn goes straight back.
fn most_shapes(length: Int) -> Int {
  if length < 2 { 1 } else { 4 * 3.pow(length - 2) }
}

// The phases share the room by their sizes. Any that need more are tried again, fewer at a time.
fn Sweep.explore(edit self, phases: [Phase], room: Room) fails OutOfRoom {
  claim @progress == old @progress or @progress is :can_win

  @add_poses(phases, room)
  if @start.take() is some((a, b)) { @enter(phases[0], a, b) }

  spare = room.less(@bytes)
  size = phases.sum(phase => @size_of(phase))
  results = parallel.map(phases, phase => @explored(phase, spare.share(@size_of(phase), size)))
  var cramped = List<Phase>()
  for i, phase in phases {
    if results[i] is none { cramped.push(phase) } else { @forget(phase) }
  }

  for result in take results {
    if take result is some(explored) { @record(explored) }
  }

  if cramped.is_empty() { return }
  if phases.size == 1 { fail OutOfRoom {} }
  for fewer in cramped.chunks(cramped.size.ceil_div(2)) { @explore(fewer, room) }
}

// Returns none if there's no room.
fn Sweep.explored(self, phase: Phase, room: Room) -> Explored? {
  entrances = @waiting.get(phase) else panic("the phase is waiting")
  phase.explore(
    @board,
    @poses_for(phase.longer),
    @poses_for(phase.shorter),
    entrances,
    room,
  ) catch _ {
    return none
  }
}

fn Sweep.forget(edit self, phase: Phase) {
  entrances = @waiting.swap_remove(phase) else panic("the phase is waiting")
  @bytes -= entrances.sum(entrance => entrance.bytes())
}

fn Sweep.record(edit self, take explored: Explored) {
  @states += explored.states
  for exit in take explored.exits {
    if exit.phase.longer == 0 { @progress = :can_win }
    @add_entrance(exit)
  }
}

fn Sweep.add_entrance(edit self, take entrance: Entrance) {
  @bytes += entrance.bytes()
  @waiting.get_or_insert(entrance.phase, []).push(entrance)
}

fn Sweep.enter(edit self, phase: Phase, a: [Cell], b: [Cell]) {
  pair = (@poses_for(a.size).pose_of(@board, a), @poses_for(b.size).pose_of(@board, b))
  @add_entrance(Entrance { phase, eater: a.size, meals: Meals { pairs: [pair] } })
}

fn Sweep.add_poses(edit self, phases: [Phase], room: Room) {
  for phase in phases {
    for length in [phase.longer, phase.shorter] {
      if @poses.has(length) { continue }
      @poses[length] = Poses.of(@board, length, room.less(@bytes))
      @bytes += @poses_for(length).bytes()
    }
  }
}

fn Sweep.poses_for(self, length: Int) -> read Poses {
  @poses.get(length) else panic("the poses are added before they're used")
}
