// Numbers every way that a body of one length can lie on a board, so that the sweep can keep a set
// of them as bits.
import ./bits { Bits }
import ./board { Board, Fall, anchored, no_room }
import ./body { Strides }
import ./grid { Cell }
import ./room { Room, unlimited }

// A pose is a shape's index times the board's size, plus the head's cell. So falling a row adds 1.
pub type Pose = u32

// The only pose of a caterpillar that has reached the leaf. Its length is 0, and it's anchored.
pub const home: Pose = 0

// A perch is a pose that can be anchored. Perches have numbers of their own, with no gaps, and a
// strip is a set of consecutive ones.
pub const strip_words = 8
pub const strip_size = 64 * strip_words
pub const strip_bytes = 8 * strip_words
pub type Strip = Bits<strip_words>

pub data Shape {
  ways: u8 = 0,                // A bit for each Direction that the body itself doesn't block.
  crawled: [i32; 4] = [0; 4],  // What a move in each Direction adds to the pose.
  // The same for a move that eats, which gives a pose of the next length.
  grown: [i32; 4] = [0; 4],
}

// That's with its turns.
const shape_bytes = 44

pub type Poses {
  pub readonly length: Size,
  pub readonly shapes: List<Shape> = [],
  pub readonly perches: List<Pose> = [],
  pub readonly perch_numbers: List<u32> = [],  // This is indexed by pose, and is 0 for the others.
  cell_count: Size,
  turns: List<u64>,         // Each shape's turns, as a Body has them, in rising order.
  offsets: List<i32> = [],  // For each shape in turn, each segment's cell less the head's.
  covers: List<Strip> = [],
}

pub fn Poses.of(board: Board, length: Size, room: Room = unlimited) -> Poses {
  require length <= 32

  var poses = Poses { length, cell_count: board.size(), turns: all_turns(length, board.strides) }
  poses.add_shapes(board.strides)
  poses.add_perches(board.least_falls(), room)
  poses
}

pub fn Poses.count(self) -> Int { @shapes.size * @cell_count }

pub fn Poses.bytes(self) -> Int { @bytes_with(@perches.size) }

fn Poses.bytes_with(self, perches: Size) -> Int {
  covers = perches.ceil_div(strip_size) * @cell_count
  shape_bytes * @shapes.size + 4 * (@offsets.size + @count() + perches) + strip_bytes * covers
}

// A new turn is the lowest pair of bits, so this order is a rising one.
fn all_turns(length: Size, strides: Strides) -> List<u64> {
  if length <= 1 { return [0] }

  var all = List<u64>()
  for turns in all_turns(length - 1, strides) {
    ways = open_ways(turns, length - 1, strides)
    for way in 0..4 {
      if ways >> way & 1 == 1 { all.push(turns << 2 | u64(way)) }
    }
  }

  all
}

fn open_ways(turns: u64, length: Size, strides: Strides) -> u8 {
  var ways: u8 = if length == 0 { 0 } else { 0b1111 }
  each_offset(turns, length, strides, offset => {
    for way in 0..4 { ways &= ~(u8(offset == strides[way]) << way) }
  })

  ways
}

inline fn each_offset(turns: u64, length: Size, strides: Strides, visit: fn(i32)) {
  var offset: i32 = 0
  for i in 0..length {
    visit(offset)
    offset -= strides[Int(turns >> (2 * i) & 3)]
  }
}

fn Poses.add_shapes(edit self, strides: Strides) {
  var longer_shapes = 0
  for index, turns in @turns {
    each_offset(turns, @length, strides, offset => @offsets.push(offset))
    var shape = Shape { ways: open_ways(turns, @length, strides) }
    for way in 0..4 {
      if shape.ways >> way & 1 == 0 { continue }

      // A move is a shift: the new turn comes in at the head, and the oldest drops off the tail.
      crawled = (turns << 2 | u64(way)) & ~(u64(3) << (2 * (@length - 1)))
      shape.crawled[way] = i32((@shape_with(crawled) - index) * @cell_count + strides[way])
      shape.grown[way] = i32((longer_shapes - index) * @cell_count + strides[way])
      longer_shapes += 1
    }

    @shapes.push(shape)
  }
}

fn Poses.shape_with(self, turns: u64) -> Int { @turns.partition_point(other => other < turns) }

// Perches are sorted by their heads and then by their turns from the front, so that those in one
// strip mostly cover the same cells, and lead to the same few strips.
fn Poses.add_perches(edit self, least_falls: [Fall], room: Room) {
  falls = @falls(least_falls)
  room.check(2 * falls.size + @bytes_with(falls.count(fall => fall == anchored)))

  order =
    List.filled_by(@turns.size, shape => shape).sorted_by(shape => @turns[shape].reverse_bits())
  @perch_numbers = List.filled(falls.size, 0)
  for head in 0..@cell_count {
    for shape in order {
      pose = shape * @cell_count + head
      if falls[pose] != anchored { continue }

      perch = @perches.size
      if perch % strip_size == 0 { @covers.grow_by(@cell_count, Strip.empty()) }
      edit covers = @covers.last_items(@cell_count)
      for offset in @offsets.chunk(shape, @length) { covers[head + offset].add(perch % strip_size) }
      @perch_numbers[pose] = u32(perch)
      @perches.push(Pose(pose))
    }
  }
}

// Works out the fall of every pose, from that of every cell.
pub simd fn Poses.falls(self, by_cell: [Fall]) -> List<Fall> {
  if @length == 0 {
    return List.filled_by(@cell_count, pose => if pose == home { anchored } else { no_room })
  }

  var by_pose = by_cell.repeat(@shapes.size)
  for shape in 0..@shapes.size {
    for offset in @offsets_of(shape) {
      // A body that reaches past the board's ends crosses its border, and has no room anyway.
      count = @cell_count - Int(offset).abs()
      if count <= 0 { continue }
      segments = by_cell[max(offset, 0)..][..count]
      edit heads = by_pose[shape * @cell_count + max(-offset, 0)..][..count]
      for i in 0..count { heads[i] = min(heads[i], segments[i]) }
    }
  }

  by_pose
}

pub inline fn Poses.offsets_of(self, shape: Size) -> [i32] { @offsets.chunk(shape, @length) }

pub fn Poses.strip_count(self) -> Size { @perches.size.ceil_div(strip_size) }

// For each cell, the strip's perches that have a segment there.
pub inline fn Poses.covers_of(self, strip: Size) -> [Strip] { @covers.chunk(strip, @cell_count) }

pub inline fn Poses.shape_and_head(self, pose: Pose) -> (Size, Size) {
  (pose / u32(@cell_count), pose % u32(@cell_count))
}

pub fn Poses.pose_of(self, board: Board, body: [Cell]) -> Pose {
  require body.size == @length

  head = body.first() else return home
  var turns: u64 = 0
  for i in reverse 1..body.size {
    direction = body[i].direction_to(body[i - 1]) else panic("a body is connected")
    turns = turns << 2 | u64(Int(direction))
  }

  Pose(@shape_with(turns) * @cell_count + board.number_of(head))
}
