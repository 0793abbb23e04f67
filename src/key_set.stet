// A hash set of keys that all have the same number of words. It uses open addressing, with the keys
// in the table itself, so most lookups touch one cache line.

const initial_slot_bits = 4
const prefetch_distance = 16

type SlotBits = Int where initial_slot_bits <= it <= 48

// A slot is empty if its first word is 0. At least a quarter of them are, so a lookup soon ends.
pub type KeySet { key_words: Size, slot_bits: SlotBits, table: List<u64>, pub readonly size: Size }

pub fn KeySet.new(key_words: Size) -> KeySet {
  table = List.filled(key_words << initial_slot_bits, u64(0))
  KeySet { key_words, slot_bits: initial_slot_bits, table, size: 0 }
}

// The set uses the top bits of the hash, which leaves the bottom ones for choosing among sets.
pub inline fn hash(key: [u64]) -> u64 {
  factor = u64(0x9e37_79b9_7f4a_7c15)  // This is 2^64 over the golden ratio.
  var mixed: u64 = 0
  for word in key {
    mixed = ((mixed ^ word) *% factor) ^ (mixed ^ word).mul_high(factor)
  }

  mixed
}

// Adds keys that lie end to end, and appends those that are new to `added`. None may start with 0.
pub fn KeySet.add_all(edit self, keys: [u64], edit added: List<u64>) {
  // Most keys are one word, and that call is compiled with no loops over a key's words.
  if @key_words == 1 {
    @add_sized(1, keys, edit added)
  } else {
    @add_sized(@key_words, keys, edit added)
  }
}

inline fn KeySet.add_sized(edit self, words: Size, keys: [u64], edit added: List<u64>) {
  // A large table isn't in the cache, so each key's slot is fetched some keys ahead.
  lead = prefetch_distance * words
  for at in 0..min(lead, keys.size) by words { @prefetch(keys[at..at + words]) }
  for at in 0..keys.size by words {
    if at + lead < keys.size { @prefetch(keys[at + lead..at + lead + words]) }

    key = keys[at..at + words]
    if not @add(key) { continue }
    for word in key { added.push(word) }
    @size += 1
    if 4 * @size > 3 << @slot_bits { @grow() }
  }
}

// Returns whether the key is new.
inline fn KeySet.add(edit self, key: [u64]) -> Bool {
  require key[0] != 0

  var slot = @home_slot(key)
  loop {
    edit held = @table[slot * key.size..(slot + 1) * key.size]
    if held[0] == 0 {
      for i, word in key { held[i] = word }
      return true
    }

    if held[0] == key[0] and held[1..] == key[1..] { return false }
    slot = (slot + 1) & ((1 << @slot_bits) - 1)
  }
}

// Slots are in the order of their hashes, so this reads and writes both tables from front to back.
fn KeySet.grow(edit self) {
  smaller = replace(edit @table, List.filled(2 * @table.size, u64(0)))
  @slot_bits += 1
  for at in 0..smaller.size by @key_words {
    if smaller[at] != 0 { _ = @add(smaller[at..at + @key_words]) }
  }
}

inline fn KeySet.prefetch(self, key: [u64]) { @table.prefetch(@home_slot(key) * key.size) }

inline fn KeySet.home_slot(self, key: [u64]) -> Int { Int(hash(key) >> (64 - @slot_bits)) }
