// A hash set of keys that all have the same number of words. It uses open addressing, with the keys
// in the table itself, so most lookups touch one cache line.
part proofs/key_set

const initial_slot_bits = 4
const prefetch_distance = 16

// A one-word key's lookup starts at the first slot of a group, so that one vector compares all the
// likely slots.
const group_size = 8

type SlotBits = Int where initial_slot_bits <= it <= 48

// A slot is empty if its first word is 0. At least 3 in 16 of them are, so a lookup soon ends.
pub type KeySet { key_words: Size, slot_bits: SlotBits, table: List<u64>, pub readonly size: Size }

pub fn KeySet.new(key_words: Size) -> KeySet {
  claim every key: List<u64> {
    if is_key(key, key_words) { not result.has(key) }
  }

  table = List.filled(key_words << initial_slot_bits, u64(0))
  KeySet { key_words, slot_bits: initial_slot_bits, table, size: 0 }
}

// The set uses the top bits of the hash, which leaves the bottom ones for choosing among sets.
pub inline fn hash(key: [u64]) -> u64 {
  factor = u64(0x9e37_79b9_7f4a_7c15)  // This is 2^64 over the golden ratio.
  var mixed: u64 = 0
  for word in key {
    mixed = ((mixed ^ word) *% factor) ^ (mixed ^ word).mul_high(factor)
  }

  mixed
}

// Adds keys that lie end to end, and appends those that are new to `added`. None may start with 0.
pub fn KeySet.add_all(edit self, keys: [u64], edit added: List<u64>) {
  // No key is lost: each that it's given or now has was either there before, or is handed on.
  claim every key: List<u64> {
    if is_key(key, @key_words) and (lists(keys, key) or @has(key)) {
      (old self).has(key) or lists(added[old added.size..], key)
    }
  }

  @make_room_for(keys.size / @key_words)
  match @key_words {
    1 => @add_words(keys, edit added)
    2 => @add_long_keys(2, keys, edit added)  // This is compiled with no loops over a key's words.
    else => @add_long_keys(@key_words, keys, edit added)
  }
}

pub fn KeySet.bytes(self) -> Int { 8 * @table.size }

// What it will take once `add_all` has been given this many keys, whether or not they're new.
pub fn KeySet.bytes_after(self, more: Int) -> Int { (8 * @key_words) << @slot_bits_for(more) }

// A large table doubles only once it's too full, and not because the next keys might all be new.
inline fn KeySet.slot_bits_for(self, more: Int) -> SlotBits {
  var bits = @slot_bits
  while 4 * @size > 3 << bits or 16 * (@size + more) > 13 << bits { bits += 1 }
  bits
}

fn KeySet.make_room_for(edit self, more: Int) {
  claim every key: List<u64> {
    if is_key(key, @key_words) and @has(key) { (old self).has(key) }
  }

  for _ in 0..@slot_bits_for(more) - @slot_bits {
    if @key_words == 1 { @grow_words() } else { @grow() }
  }
}

// These three let a caller keep its own data by slot, once a set of one-word keys has stopped
// growing.
pub fn KeySet.slot_count(self) -> Size { 1 << @slot_bits }

pub inline fn KeySet.word_at(self, slot: Size) -> u64 { @table[slot] }

// A key that isn't in the set is given an empty slot.
pub simd fn KeySet.each_slot_of(self, keys: [u64], visit: fn(u64, Int)) {
  require @key_words == 1

  var slots = [0; 64]
  for batch in keys.chunks(slots.size) {
    for key in batch { @prefetch([key]) }
    for i, key in batch { slots[i] = slot_for(@table, @slot_bits, key) }
    for i, key in batch { visit(key, slots[i]) }
  }
}

// Whether a key is new is hard to predict, so nothing here branches on it.
simd fn KeySet.add_words(edit self, keys: [u64], edit added: List<u64>) {
  claim added.size >= old added.size
  claim every key: List<u64> {
    if is_key(key, 1) and (lists(keys, key) or @has(key)) {
      (old self).has(key) or lists(added[old added.size..], key)
    }
  } by {
    one_word_is_listed(keys, key)
  }

  var new = [u64(0); 64]
  for key in keys.first_items(prefetch_distance) { @prefetch([key]) }
  for first in 0..keys.size by new.size {
    invariant all_come_from(keys[..min(first, keys.size)], old @table, added[old added.size..])
    invariant all_come_from(@table, old @table, added[old added.size..])

    end = min(first + new.size, keys.size)
    spec before = @table
    slot_bits = @slot_bits
    edit table = @table[..]
    var count = 0
    for at in first..end {
      invariant all_come_from(keys[first..at], before, new[..count])
      invariant all_come_from(table, before, new[..count])

      if at + prefetch_distance < keys.size {
        table.prefetch(home_slot([keys[at + prefetch_distance]], slot_bits))
      }

      new[count] = keys[at]
      count += Int(add_word(edit table, slot_bits, keys[at]))
    }

    added.extend(new[..count])
    @size += count
  }
}

// Returns whether the key is new.
inline fn add_word(edit table: [u64], slot_bits: SlotBits, key: u64) -> Bool {
  claim result or (old table).has(key)
  claim all_come_from(table, old table, [key])

  slot = slot_for(table, slot_bits, key)
  replace(edit table[slot], key) != key
}

// Finds the slot that has the key, or else the empty one that it would go in.
inline fn slot_for(table: [u64], slot_bits: SlotBits, key: u64) -> Int {
  var first = home_slot([key], slot_bits)
  loop {
    group = table[first..first + group_size]
    var usable: u64 = 0
    for i in 0..group_size {
      usable |= if (group[i] == key) | (group[i] == 0) { u64(1) << i } else { 0 }
    }

    if usable != 0 { return first + usable.trailing_zeros() }
    first = (first + group_size) & ((1 << slot_bits) - 1)
  }
}

simd fn KeySet.grow_words(edit self) {
  claim all_come_from(@table, old @table, [])

  smaller = @double()
  slot_bits = @slot_bits
  edit table = @table[..]
  for key in smaller {
    if key != 0 { _ = add_word(edit table, slot_bits, key) }
  }
}

// Returns the old table. Slots are in the order of their hashes, so moving its keys reads and
// writes both tables from front to back.
fn KeySet.double(edit self) -> List<u64> {
  @slot_bits += 1
  replace(edit @table, List.filled(2 * @table.size, u64(0)))
}

inline fn KeySet.add_long_keys(edit self, words: Size, keys: [u64], edit added: List<u64>) {
  proved require words == @key_words
  claim added.size >= old added.size
  claim every key: List<u64> {
    if is_key(key, words) and (lists(keys, key) or @has(key)) {
      (old self).has(key) or lists(added[old added.size..], key)
    }
  }

  spec var done = 0, count = 0, fresh: List<u64> = []

  // A large table isn't in the cache, so each key's slot is fetched some keys ahead.
  lead = prefetch_distance * words
  for at in 0..min(lead, keys.size) by words { @prefetch(keys[at..at + words]) }
  for at in 0..keys.size by words {
    invariant at == done * words
      and fresh.size == count * words
      and count >= 0
      and added == old added + fresh
    invariant every known: List<u64> {
      if is_key(known, words)
          and (@has(known) or any i in 0..done { is_key_number(keys, i, known) }) {
        (old self).has(known) or lists(fresh, known)
      }
    }

    spec done += 1
    if at + lead < keys.size { @prefetch(keys[at + lead..at + lead + words]) }

    key = keys[at..at + words]
    if not @add(key) { continue }
    for word in key { added.push(word) }
    prove every known: List<u64> {
      if is_key(known, words) and (lists(fresh, known) or known == key) {
        lists(fresh + key, known)
      }
    } by {
      appending_lists_it(fresh, count, key, known)
    }

    spec fresh = fresh + key
    spec count += 1
    @size += 1
  }

  prove added[old added.size..] == fresh and done * words >= keys.size
}

// Returns whether the key is new.
inline fn KeySet.add(edit self, key: [u64]) -> Bool {
  require key[0] != 0
  claim result or (old self).has(key)
  claim every known: List<u64> {
    if known.size == key.size and @has(known) { (old self).has(known) or known == key }
  }

  var slot = home_slot(key, @slot_bits)
  loop {
    edit held = @table[slot * key.size..(slot + 1) * key.size]
    if held[0] == 0 {
      for i, word in key { held[i] = word }
      return true
    }

    if held[0] == key[0] and held[1..] == key[1..] { return false }
    slot = (slot + 1) & ((1 << @slot_bits) - 1)
  }
}

fn KeySet.grow(edit self) {
  claim every key: List<u64> {
    if is_key(key, @key_words) and @has(key) { (old self).has(key) }
  }

  spec var slot = 0
  smaller = @double()
  for at in 0..smaller.size by @key_words {
    invariant at == slot * @key_words and slot >= 0

    if smaller[at] != 0 {
      _ = @add(smaller[at..at + @key_words])
      proof key_is_listed(smaller, slot, smaller[at..at + @key_words])
    }

    spec slot += 1
  }
}

inline fn KeySet.prefetch(self, key: [u64]) {
  @table.prefetch(home_slot(key, @slot_bits) * key.size)
}

inline fn home_slot(key: [u64], slot_bits: SlotBits) -> Int {
  slot = Int(hash(key) >> (64 - slot_bits))
  if key.size == 1 { slot & ~(group_size - 1) } else { slot }
}

pub spec fn KeySet.has(self, key: [u64]) -> Bool { lists(@table, key) }

pub spec fn is_key(key: [u64], words: Int) -> Bool {
  key.size == words and words > 0 and key[0] != 0
}

// The key is one of these, which lie end to end.
pub spec fn lists(keys: [u64], key: [u64]) -> Bool {
  opaque

  any index in 0..keys.size { is_key_number(keys, index, key) }
}

spec fn is_key_number(keys: [u64], index: Int, key: [u64]) -> Bool {
  0 <= index
    and 0 <= index * key.size
    and (index + 1) * key.size <= keys.size
    and keys[index * key.size..(index + 1) * key.size] == key
}
