// What the search of a level can tell the searches without each piece of its scenery.
//
// Those mostly have to show that nothing is shorter than the level's own solution. The level's
// search has already expanded every state that such a solution could pass through, by the fewest
// moves, and found none. So a shorter one has to leave those states for good, by a move that only
// the missing piece allows: either a head goes into its cell, or a body that it held falls. It's
// enough to search from those moves, and to drop any state that the level reached as cheaply.
//
// That can only rule a shortcut out. One that it finds may have used the piece on the way there.
import parallel
import ./body { Body, CellNumber }
import ./estimate { Estimate }
import ./frontier { Frontier, shard_count }
import ./grid { Cell, Direction }
import ./key_set { KeySet }
import ./packing { Packing }
import ./puzzle { Children, Puzzle }
import ./room { Room, unlimited, with_slack }
import ./scene { Caterpillar, Move, Scene, max_cells }
import ./terrain { Terrain }

// Counting the departures' memory takes longer than making one.
const states_between_checks = 1024

// How much less a state costs than the level's solution. It's 0 for a state that isn't cheaper.
type Saving = u8

// What's known of the states in one of the frontier's shards.
type Part {
  savings: List<Saving>,  // By slot.
  // For each cell of scenery, the slots of the states that it may matter to.
  touching: List<List<u32>>,
  bytes: Int,
}

// The lowest and highest numbered things that make a cell a hold.
type Holders { lowest: i16 = max_cells, highest: i16 = -1 }

// The level, at one size that suits them all.
type Layout {
  terrain: Terrain<64>,
  packing: Packing,
  holders: List<Holders>,
  walls: List<u8>,  // For each cell, a bit for each Direction that has scenery.
}

pub type Survey {
  pub readonly shortest: Int,  // The number of moves in the level's solution.
  pub readonly first_cost: Int,
  estimate: Estimate,
  sets: List<KeySet>,
  parts: List<Part>,
}

// The frontier is that of a search that has just won. Returns none if its states don't fit in a
// survey, or there's no room for one beside it.
pub fn Survey.of(level: Scene, take frontier: Frontier, room: Room = unlimited) -> Survey? {
  (first_cost, shortest) = (frontier.first_cost(), frontier.cost)
  layout = Layout.of(level)
  if layout.packing.words > 1 or Saving.of(shortest - first_cost) is none { return none }
  if u32.of(frontier.states()) is none { return none }

  share = room.less(frontier.bytes()).share(1, shard_count)
  parts = parallel.filled_by(
    shard_count,
    shard => Part.of(layout, frontier, shard, share),
  ) catch _ {
    return none
  }

  Survey {
    shortest,
    first_cost,
    estimate: Estimate.of(layout.terrain),
    sets: frontier.into_sets(),
    parts,
  }
}

pub fn Survey.bytes(self) -> Int {
  @sets.sum(set => set.bytes()) + @parts.sum(each => each.bytes)
}

fn Layout.of(level: Scene) -> Layout {
  terrain = Terrain.of<64>(level)
  cells = level.width * level.height
  var holders = List.filled(cells, Holders {}), walls = List.filled(cells, u8(0))
  for cell, thing in level.things {
    number = i16(terrain.number_of(cell))
    for direction in Direction.all {
      beside = terrain.neighbor(number, direction) else continue
      if thing is :bark or (direction is :up and thing is :rock | :leaf) {
        edit held = holders[beside]
        held = Holders { lowest: min(held.lowest, number), highest: max(held.highest, number) }
      }

      back = cell.step(direction).direction_to(cell) else panic("they share a side")
      if thing is :rock | :bark { walls[beside] |= u8(1) << Int(back) }
    }
  }

  Layout { terrain, packing: Packing.of(level), holders, walls }
}

// Visits the scenery that the head is up against, and any that the body has no other hold than.
// Food is ignored, so that may be more than matters.
inline fn Layout.each_touched(self, body: Body<1>, visit: fn(Int)) {
  if body.is_home() { return }

  var all = Holders {}, walls = @walls[body.head]
  body.each_cell(@terrain.strides, (_, cell) => {
    all.lowest = min(all.lowest, @holders[cell].lowest)
    all.highest = max(all.highest, @holders[cell].highest)
  })

  if all.lowest == all.highest { visit(all.lowest) }
  while walls != 0 {
    visit(body.head + @terrain.strides[walls.trailing_zeros()])
    walls &= walls - 1
  }
}

fn Part.of(layout: Layout, frontier: Frontier, shard: Int, room: Room) -> Part {
  seen = frontier.set_of(shard)
  var bytes: Int = seen.slot_count()
  room.check(bytes)

  var savings = List.filled(seen.slot_count(), Saving(0))
  frontier.each_round_of(shard, (keys, cost) => {
    saving = Saving(frontier.cost - cost)
    if saving > 0 {
      seen.each_slot_of(keys, (_, slot) => { savings[slot] = saving })
    }
  })

  var touching = List.filled(layout.walls.size, List<u32>())
  for slot, saving in savings {
    if saving == 0 { continue }
    for body in layout.packing.unpack<1>([seen.word_at(slot)]).bodies {
      layout.each_touched(body, cell => {
        touching[cell].push(u32(slot))
        bytes += with_slack(4)
      })
    }

    room.check(bytes)
  }

  Part { savings, touching, bytes }
}

// Lists the states that the moves lead to which only a missing piece of scenery allows. They're
// given as children of the level's start. Returns none if the piece changes the estimate, since the
// level's search may then have left out states that matter, or if there's no room for them.
pub fn Survey.departures<n, m>(
  self,
  rest: Puzzle<n, m>,
  piece: Cell,
  room: Room = unlimited,
) -> List<Children>? {
  gap = rest.terrain.number_of(piece)
  for cell, moves in rest.estimate.by_cell {
    if cell != gap and moves != @estimate.by_cell[cell] { return none }
  }

  share = room.share(1, shard_count)
  parallel.filled_by(shard_count, shard => @departures_from(shard, rest, gap, share)) catch _ {
    return none
  }
}

fn Survey.departures_from<n, m>(
  self,
  shard: Int,
  rest: Puzzle<n, m>,
  gap: CellNumber,
  room: Room,
) -> Children {
  var children = Children {}, key = [u64(0)]
  max_extra = @shortest - 1 - @first_cost
  slots = @parts[shard].touching[gap]
  for i, slot in slots {
    if i % states_between_checks == 0 { room.check(children.bytes()) }

    state = rest.packing.unpack<m>([@sets[shard].word_at(slot)])
    saving = @parts[shard].savings[slot]

    moves = @shortest - saving - rest.estimate.of_state(state)
    if not state.bodies.all(body => rest.terrain.is_held_by_scenery(body)) {
      fallen = rest.terrain.settled(state) else continue
      if fallen != state {
        extra = moves + rest.estimate.of_state(fallen) - @first_cost
        rest.add(fallen, extra, max_extra, edit key, edit children)
        continue
      }
    }

    for who, body in state.bodies {
      direction = rest.terrain.direction_between(body.head, gap) else continue
      step_cost = 1 + Int(rest.estimate.by_cell[gap]) - rest.estimate.by_cell[body.head]
      if body.is_home() or step_cost >= saving { continue }

      next = rest.terrain.after(state, Move { who: Caterpillar.all[who], direction }) else continue
      extra = moves + 1 + rest.estimate.of_state(next) - @first_cost
      rest.add(next, extra, max_extra, edit key, edit children)
    }
  }

  room.check(children.bytes())
  children
}

// Removes the keys of the states that the level's search reached at this cost or less.
pub fn Survey.drop_known(self, shard: Int, cost: Int, edit keys: List<u64>) {
  savings = @parts[shard].savings
  var unknown = List.filled(keys.size, u64(0)), count = 0
  @sets[shard].each_slot_of(keys, (key, slot) => {
    unknown[count] = key
    count += Int(savings[slot] < @shortest - cost)
  })

  unknown.truncate(count)
  keys = unknown
}
