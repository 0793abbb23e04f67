// The states of one phase in which a given caterpillar, the base, is anchored.
//
// While the base keeps still, it only matters to the other one, the mover, by the cells that it
// covers. So one of the mover's moves is made for a whole strip of the base's perches at once: a
// few masks say which of them are in the way, and which catch the mover at each row of its fall.
import ./board { Board, Content, Fall, anchored, drops_out }
import ./body { Strides }
import ./pair_set { PairSet }
import ./poses { Pose, Poses, Strip, home, strip_bytes, strip_size }
import ./room { Room, with_slack }

// One caterpillar in one phase: its poses, and how far each falls.
pub data Crawler { poses: read Poses, falls: [Fall] }

// A pose with a strip of the other caterpillar's perches.
pub data Row { pose: Pose, strip: u32, perches: Strip }

// The states just after one caterpillar has eaten a given thing, before anyone falls. Its own pose
// comes first in each.
pub data Meals { rows: List<Row> = [], pairs: List<(Pose, Pose)> = [] }

const row_bytes = 8 + strip_bytes
pub const pair_bytes = 8

pub fn Meals.bytes(self) -> Int {
  with_slack(row_bytes * @rows.size) + with_slack(pair_bytes * @pairs.size)
}

pub fn Meals.shrunk(take self) -> Meals {
  room.shrink(edit @rows, row_bytes)
  room.shrink(edit @pairs, pair_bytes)
  self
}

// What the base's moves do to the perches of one strip.
type Steps {
  // For each perch, the anchored perches that it crawls to, filled up with its own number.
  anchored: List<[u32; 4]> = [],
  strips: List<u32> = [],  // The strips that those are in.
  // A bit for each Direction in which the perch eats or loses its hold, and the perches with any.
  other_ways: List<u8> = [],
  has_other_ways: Strip = Strip.empty(),
}

// A strip's steps take 17 bytes for each perch. The rest is for the ends of its lists.
const bytes_per_strip = 17 * strip_size + 4096

pub type Side {
  pub readonly mover: Crawler,
  pub readonly base: Crawler,
  contents: [Content],
  strides: Strides,
  anchored_perches: List<Strip> = [],
  steps: List<Steps> = [],
  sets: List<PairSet>,  // There's one for each strip.
  // How many states have the mover anchored too, and how many have it lying on the base.
  pub readonly standing: Int = 0,
  pub readonly riding: Int = 0,
  // By the index of what's eaten. The leaves come after the food.
  pub mover_meals: List<Meals>,
  pub base_meals: List<Meals>,
  // The base's poses and the mover's perches, where the mover landed first. The other side has
  // these.
  pub overtaken: List<(Pose, u32)> = [],
  // For each strip and each strip of the mover's perches, whether it has new standing states.
  pub is_changed: List<Bool>,
  carried: List<Strip>,  // This is scratch space, and is empty between calls.
  rider_at: List<Pose>,  // For each cell, the latest riding pose that covered it.
  kept_bytes: Int,       // The memory of the tables, the sets and the meals, which only grows.
}

// What a side takes before it has any states, with the mover's falls.
pub fn empty_side_bytes(mover: Poses, base: Poses) -> Int {
  2 * mover.count()
    + base.strip_count() * (4 * mover.count() + mover.strip_count() + bytes_per_strip)
}

pub inline fn Side.bytes(self) -> Int { @kept_bytes + pair_bytes * @overtaken.size }

pub fn Side.new(board: Board, contents: [Content], mover: Crawler, base: Crawler) -> Side {
  strips = base.poses.strip_count()
  var side = Side {
    mover,
    base,
    contents,
    strides: board.strides,
    sets: List.filled_by(strips, _ => PairSet.new(mover.falls.size)),
    mover_meals: List.filled(board.food.size + 1, Meals {}),
    base_meals: List.filled(board.food.size + 1, Meals {}),
    is_changed: List.filled(strips * mover.poses.strip_count(), false),
    carried: List.filled(strips, Strip.empty()),
    rider_at: List.filled(board.size(), home),
    kept_bytes: empty_side_bytes(mover.poses, base.poses),
  }

  for strip in 0..strips { side.add_strip(strip) }
  side
}

fn Side.add_strip(edit self, strip: Size) {
  poses = @base.poses
  var steps = Steps { strips: [u32(strip)] }, anchored_perches = Strip.empty()
  for i, pose in poses.perches.chunk_up_to(strip, strip_size) {
    var next_perches = [poses.perch_numbers[pose]; 4], other_ways: u8 = 0
    if @base.falls[pose] == anchored {
      anchored_perches.add(i)
      (shape, head) = poses.shape_and_head(pose)
      each_way(poses.shapes[shape].ways, way => {
        next = Int(pose) + poses.shapes[shape].crawled[way]
        match @contents[head + @strides[way]] {
          :solid => {}
          :air if @base.falls[next] == anchored => {
            next_perches[way] = poses.perch_numbers[next]
            steps.strips.push_unique(next_perches[way] / strip_size)
          }
          else => other_ways |= u8(1) << way
        }
      })
    }

    steps.anchored.push(next_perches)
    steps.other_ways.push(other_ways)
    if other_ways != 0 { steps.has_other_ways.add(i) }
  }

  @steps.push(steps)
  @anchored_perches.push(anchored_perches)
}

// Adds the states that the mover's meals lead to.
pub simd fn Side.add_meals(edit self, meals: Meals, room: Room) {
  for (pose, base_pose) in meals.pairs {
    room.check(@bytes())
    @add_pair(pose, base_pose)
  }

  for row in meals.rows {
    room.check(@bytes())

    // The others stood on the food.
    still_anchored = @anchored_perches[row.strip]
    @add_row(Row { ..row, perches: row.perches.common(still_anchored) })
    row.perches.without(still_anchored).each_set(i => {
      @add_pair(row.pose, @base.poses.perches[row.strip * strip_size + i])
    })
  }
}

// The perches have to be anchored, but the mover may still have to fall.
pub inline fn Side.add_row(edit self, row: Row) {
  @sets[row.strip].add(row.pose, row.perches, edit @kept_bytes)
}

pub inline fn Side.add_one(edit self, pose: Pose, perch: u32) {
  @add_row(Row { pose, strip: perch / strip_size, perches: Strip.only(perch % strip_size) })
}

// Adds a state in which both may have to fall. They fall together until one of them is anchored.
pub inline fn Side.add_pair(edit self, pose: Pose, base_pose: Pose) {
  fall = min(@mover.falls[pose], @base.falls[base_pose])
  if fall & drops_out != 0 { return }

  rows = u32(fall / 2)
  if fall == @base.falls[base_pose] {
    @add_one(pose + rows, @base.poses.perch_numbers[base_pose + rows])
  } else {
    @overtaken.push((base_pose + rows, @mover.poses.perch_numbers[pose + rows]))
  }
}

pub inline fn Side.seen_with(self, pose: Pose, strip: Size) -> Strip {
  @sets[strip].seen_with(pose)
}

pub fn Side.has_fresh(self) -> Bool { @sets.any(set => set.has_fresh()) }

// Expands the strip's fresh states, and all those in the same strip that they lead to.
pub simd fn Side.expand(edit self, strip: Size, room: Room) {
  covers = @base.poses.covers_of(strip)
  tiles = strip * @mover.poses.strip_count()
  while @sets[strip].has_fresh() {
    for pose in @sets[strip].take_queue() {
      room.check(@bytes())
      var perches = @sets[strip].take_fresh(pose)
      if @mover.falls[pose] == anchored {
        @standing += perches.count()
        @is_changed[tiles + @mover.poses.perch_numbers[pose] / strip_size] = true
      } else {
        perches = @drop_mover(Row { pose, strip: u32(strip), perches }, covers)
        if perches.is_empty() { continue }
        @riding += perches.count()
        @move_base(Row { pose, strip: u32(strip), perches })
      }

      @move_mover(Row { pose, strip: u32(strip), perches }, covers)
    }
  }
}

// Lets a mover that isn't anchored fall. Returns the perches that hold it up where it is.
inline fn Side.drop_mover(edit self, row: Row, covers: [Strip]) -> Strip {
  (shape, head) = @mover.poses.shape_and_head(row.pose)
  offsets = @mover.poses.offsets_of(shape)
  fall = @mover.falls[row.pose]

  // `move_base` leaves it to this to rule out a base that has crawled into its rider.
  possible = row.perches.without(touching(covers, head, offsets))
  holding = possible.common(touching(covers, head + 1, offsets))
  var falling = possible.without(holding)
  for rows in 1..=fall / 2 {
    if falling.is_empty() { break }
    landed = if 2 * rows == fall {
      falling
    } else {
      falling.common(touching(covers, head + rows + 1, offsets))
    }

    @add_row(Row { ..row, pose: row.pose + u32(rows), perches: landed })
    falling = falling.without(landed)
  }

  holding
}

// Returns the perches that cover any cell of a body.
inline fn touching(covers: [Strip], head: Int, offsets: [i32]) -> Strip {
  var perches = Strip.empty()
  for offset in offsets { perches = perches.union(covers[head + offset]) }
  perches
}

inline fn Side.move_mover(edit self, row: Row, covers: [Strip]) {
  (index, head) = @mover.poses.shape_and_head(row.pose)
  shape = @mover.poses.shapes[index]
  each_way(shape.ways, way => {
    target = head + @strides[way]
    perches = row.perches.without(covers[target])
    match @contents[target] {
      :solid => {}
      :air => @add_row(Row { ..row, pose: moved(row.pose, shape.crawled[way]), perches })
      :food(i) => @feed_mover(i, Row { ..row, pose: moved(row.pose, shape.grown[way]), perches })
      :leaf => @feed_mover(@mover_meals.size - 1, Row { ..row, pose: home, perches })
    }
  })
}

// Moves the base from under its rider, one perch at a time. Where the mover is anchored, the other
// side makes the base's moves instead, which is much quicker.
inline fn Side.move_base(edit self, row: Row) {
  steps = @steps[row.strip]
  row.perches.each_set(i => {
    for perch in steps.anchored[i] { @carried[perch / strip_size].add(perch % strip_size) }
  })

  for strip in steps.strips {
    perches = replace(edit @carried[strip], Strip.empty())
    if not perches.is_empty() { @sets[strip].add(row.pose, perches, edit @kept_bytes) }
  }

  unusual = row.perches.common(steps.has_other_ways)
  if unusual.is_empty() { return }

  (shape, head) = @mover.poses.shape_and_head(row.pose)
  for offset in @mover.poses.offsets_of(shape) { @rider_at[head + offset] = row.pose }
  unusual.each_set(i => {
    @feed_or_drop_base(
      row.pose,
      @base.poses.perches[row.strip * strip_size + i],
      @steps[row.strip].other_ways[i],
    )
  })
}

inline fn Side.feed_or_drop_base(edit self, rider: Pose, base_pose: Pose, ways: u8) {
  (index, head) = @base.poses.shape_and_head(base_pose)
  shape = @base.poses.shapes[index]
  each_way(ways, way => {
    target = head + @strides[way]
    if @rider_at[target] == rider { return }
    match @contents[target] {
      :solid => {}
      :air => @add_pair(rider, moved(base_pose, shape.crawled[way]))
      :food(i) => @feed_base(i, moved(base_pose, shape.grown[way]), rider)
      :leaf => @feed_base(@base_meals.size - 1, home, rider)
    }
  })
}

inline fn Side.feed_mover(edit self, thing: Int, row: Row) {
  @mover_meals[thing].rows.push(row)
  @kept_bytes += with_slack(row_bytes)
}

inline fn Side.feed_base(edit self, thing: Int, fed: Pose, rider: Pose) {
  @base_meals[thing].pairs.push((fed, rider))
  @kept_bytes += with_slack(pair_bytes)
}

inline fn moved(pose: Pose, change: i32) -> Pose { Pose(Int(pose) + change) }

inline fn each_way(ways: u8, visit: fn(Int)) {
  var rest = ways
  while rest != 0 {
    visit(rest.trailing_zeros())
    rest &= rest - 1
  }
}
