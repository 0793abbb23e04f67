// Finds all the states of one phase, which is the part of a level between one meal and the next.
//
// At least one caterpillar is anchored in every state, so a phase has two sides, each with one of
// them as its base. A state in which both are anchored is on both sides. The sides take turns, and
// each passes such states to the other by transposing squares of bits.
import ./bits
import ./board { Board, FoodSet, anchored }
import ./poses { Poses, Strip, strip_size }
import ./room { Room }
import ./side { Crawler, Meals, Row, Side, empty_side_bytes, pair_bytes }

// The caterpillars obey the same rules, so they're known only by their lengths. A caterpillar
// that has reached the leaf has a length of 0.
pub data Phase { uneaten: FoodSet, longer: Size, shorter: Size }

pub fn Phase.new(uneaten: FoodSet, one: Size, other: Size) -> Phase {
  Phase { uneaten, longer: max(one, other), shorter: min(one, other) }
}

// Some of the ways into a phase. `eater` is the new length of the one that ate.
pub data Entrance { phase: Phase, eater: Size, meals: Meals }

// That's with its share of the list and the map that it waits in.
const entrance_bytes = 200

pub fn Entrance.bytes(self) -> Int { entrance_bytes + @meals.bytes() }

pub data Explored { states: Int, exits: List<Entrance> }

// The poses are those for the phase's two lengths.
pub fn Phase.explore(
  self,
  board: Board,
  longer: Poses,
  shorter: Poses,
  entrances: [Entrance],
  room: Room,
) -> Explored {
  second_side = if @longer == @shorter { 0 } else { empty_side_bytes(shorter, longer) }
  room.check(empty_side_bytes(longer, shorter) + second_side)

  contents = board.contents_with(@uneaten)
  falls = board.falls_with(@uneaten)
  longer_falls = longer.falls(falls)
  shorter_falls = shorter.falls(falls)
  one = Crawler { poses: longer, falls: longer_falls }
  other = Crawler { poses: shorter, falls: shorter_falls }

  // If their lengths are equal then so are the sides, and one serves as both.
  var sides: List<Side> = [Side.new(board, contents, one, other)]
  if @longer != @shorter { sides.push(Side.new(board, contents, other, one)) }

  for entrance in entrances {
    own = Int(entrance.eater != @longer)
    own_room = room_for(sides, own, room)
    sides[own].add_meals(entrance.meals, own_room)
  }

  loop {
    for own in 0..sides.size { take_turn(edit sides, own, sides.size - 1 - own, room) }
    if not sides.any(side => side.has_fresh()) { break }
  }

  states = sides.sum(side => side.standing) / 2 + sides.sum(side => side.riding)
  var exits = List<Entrance>()
  for edit side in sides {
    (mover, base) = (side.mover.poses.length, side.base.poses.length)
    exits.append(@exits(side.mover_meals.take(), mover, base))
    exits.append(@exits(side.base_meals.take(), base, mover))
  }

  room.check(exits.sum(exit => exit.bytes()))
  Explored { states, exits }
}

// What the other side, if there is one, leaves of the phase's room.
fn room_for(sides: [Side], own: Size, room: Room) -> Room {
  room.less(sides.sum(side => side.bytes()) - sides[own].bytes())
}

// Expands one side's fresh states, and hands over those that belong on the other.
simd fn take_turn(edit sides: [Side], own: Size, other: Size, room: Room) {
  mover = sides[own].mover.poses
  base = sides[own].base.poses
  for strip in 0..base.strip_count() {
    own_room = room_for(sides, own, room)
    sides[own].expand(strip, own_room)

    overtaken = sides[own].overtaken.take()
    other_room = room_for(sides, other, room.less(pair_bytes * overtaken.size))
    for (pose, perch) in overtaken {
      other_room.check(sides[other].bytes())
      sides[other].add_one(pose, perch)
    }
  }

  var square = List.filled(strip_size, Strip.empty())
  for strip in 0..base.strip_count() {
    for other_strip in 0..mover.strip_count() {
      tile = strip * mover.strip_count() + other_strip
      if not replace(edit sides[own].is_changed[tile], false) { continue }

      room.check(sides.sum(side => side.bytes()))
      square.fill(Strip.empty())
      for i, pose in mover.perches.chunk_up_to(other_strip, strip_size) {
        if sides[own].mover.falls[pose] == anchored {
          square[i] = sides[own].seen_with(pose, strip)
        }
      }

      bits.transpose(edit square)
      for i, pose in base.perches.chunk_up_to(strip, strip_size) {
        sides[other].add_row(Row { pose, strip: u32(other_strip), perches: square[i] })
      }
    }
  }
}

// `by_thing` has one caterpillar's meals of each piece of food, and then those of a leaf.
fn Phase.exits(self, take by_thing: List<Meals>, eater: Size, other: Size) -> List<Entrance> {
  leaf = by_thing.size - 1
  var exits = List<Entrance>()
  for thing, meals in take by_thing {
    if meals.pairs.is_empty() and meals.rows.all(row => row.perches.is_empty()) { continue }

    (uneaten, length) = if thing == leaf {
      (@uneaten, 0)
    } else {
      (@uneaten & ~(u64(1) << thing), eater + 1)
    }

    exits.push(Entrance {
      phase: Phase.new(uneaten, length, other),
      eater: length,
      meals: meals.shrunk(),
    })
  }

  exits
}
