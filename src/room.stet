// How much memory some work may take. The work counts its own bytes, from the sizes of its lists,
// and never asks the system. So it runs out at the same point on every computer.

// A run may take 8 GB on this many cores. The rest is for the allocator, and for scratch space.
pub const default_bytes = 6_200_000_000
pub const assumed_cores = 4

const huge_page_bytes = 2 << 20
const long_list_bytes = 16 << 20

pub data OutOfRoom {}

pub data Room { bytes: Int }

pub const unlimited = Room { bytes: Int.max_value() }

pub inline fn Room.holds(self, bytes: Int) -> Bool { bytes <= @bytes }

pub inline fn Room.check(self, bytes: Int) {
  if not @holds(bytes) { fail OutOfRoom {} }
}

pub inline fn Room.less(self, bytes: Int) -> Room { Room { bytes: @bytes - bytes } }

pub fn Room.share(self, portion: Int, whole: Int) -> Room {
  require 0 < portion <= whole

  Room { bytes: Int(i128(@bytes) * portion / whole) }
}

// What a growing list with this much in it was measured to take, on average. A short one's spare
// capacity is in pages that were used before, while a long one's is free beyond its last page.
pub inline fn with_slack(bytes: Int) -> Int { bytes + min(bytes / 3, huge_page_bytes) }

// Frees a short list's spare capacity, which `with_slack` undercounts where thousands are kept.
pub fn shrink<T>(edit list: List<T>, item_bytes: Int) {
  if item_bytes * list.size < long_list_bytes { list.shrink_to_fit() }
}
