// A set of pairs of one caterpillar's pose and the other's perch, which remembers those that it
// hasn't yet handed out. A pose's pairs are kept a strip at a time, and only where it has some.
import ./poses { Pose, Strip, strip_bytes }
import ./room { with_slack }

type Entry { seen: Strip, fresh: Strip }

// That's with its place in the queue.
const entry_bytes = with_slack(2 * strip_bytes + 4)

// The pairs whose perches are in one strip.
pub type PairSet {
  // Each pose's index in `entries`. Entry 0 stays empty, for those with no pairs.
  slots: List<u32>,
  entries: List<Entry>,
  queue: List<Pose> = [],  // The poses that have fresh pairs.
}

pub fn PairSet.new(pose_count: Size) -> PairSet {
  PairSet {
    slots: List.filled(pose_count, 0),
    entries: [Entry { seen: Strip.empty(), fresh: Strip.empty() }],
  }
}

// Any memory that this takes is added to `bytes`.
pub inline fn PairSet.add(edit self, pose: Pose, perches: Strip, edit bytes: Int) {
  slot = @slots[pose]
  new = perches.without(@entries[slot].seen)
  if new.is_empty() { return }

  if @entries[slot].fresh.is_empty() { @queue.push(pose) }
  if slot == 0 {
    @slots[pose] = u32(@entries.size)
    @entries.push(Entry { seen: new, fresh: new })
    bytes += entry_bytes
  } else {
    edit entry = @entries[slot]
    entry = Entry { seen: entry.seen.union(new), fresh: entry.fresh.union(new) }
  }
}

pub inline fn PairSet.seen_with(self, pose: Pose) -> Strip { @entries[@slots[pose]].seen }

pub fn PairSet.has_fresh(self) -> Bool { not @queue.is_empty() }

// Lists the poses that have fresh pairs. The caller has to take the pairs of each.
pub fn PairSet.take_queue(edit self) -> List<Pose> { @queue.take() }

pub inline fn PairSet.take_fresh(edit self, pose: Pose) -> Strip {
  replace(edit @entries[@slots[pose]].fresh, Strip.empty())
}
