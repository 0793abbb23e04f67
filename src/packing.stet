// Packs a state into a key of as few words as its level allows, which is usually one.
//
// From its lowest bit, a key has each body's length, head and turns, and then the uneaten food. The
// turns take only the bits that they need, since both bodies can't eat the same food.
import ./bits { Bits }
import ./body { Body }
import ./scene { Scene }
import ./terrain { State }

type FieldWidth = Int where 0 <= it <= 16

pub type Packing {
  pub readonly length_bits: FieldWidth,
  pub readonly cell_bits: FieldWidth,
  pub readonly words: Size,
}

pub fn Packing.of(level: Scene) -> Packing {
  length_bits = level.longest_possible_body().bit_width()
  cell_bits = (level.width * level.height - 1).bit_width()
  turns = level.body(:a).size + level.body(:b).size - 2 + level.food_count()
  bits = 2 * (length_bits + cell_bits + turns) + level.food_count()
  Packing { length_bits, cell_bits, words: bits.ceil_div(64) }
}

// The caterpillars obey the same rules, so a state has the same key with them swapped, which halves
// many searches. The longer one goes first, so the first word isn't 0 unless both are home.
pub inline fn Packing.pack<m>(self, state: State<m>, edit key: [u64]) {
  [a, b] = state.bodies
  first = Int((a.length << 16 | a.head) < (b.length << 16 | b.head))
  for edit word in key { word = 0 }

  var at = 0
  for i in 0..2 {
    body = state.bodies[first ^ i]
    put_word(edit key, at, u64(body.head << @length_bits | body.length))
    at += @length_bits + @cell_bits
    put_bits(edit key, at, body.turns)
    at += turn_bits(body.length)
  }

  put_bits(edit key, at, state.uneaten)
}

// The bodies come back in the key's order, so they may have been swapped.
pub inline fn Packing.unpack<m>(self, key: [u64]) -> State<m> {
  if key.size == 1 { return @unpack_word<m>(key[0]) }

  var bodies = [Body.home<m>(); 2], at = 0
  for edit body in bodies {
    body.length = Int(get_word(key, at, @length_bits))
    body.head = Int(get_word(key, at + @length_bits, @cell_bits))
    at += @length_bits + @cell_bits
    body.turns = get_bits<m>(key, at, turn_bits(body.length))
    at += turn_bits(body.length)
  }

  State { bodies, uneaten: get_bits<m>(key, at, 64 * key.size - at) }
}

// Does the same for a key of one word, with no branches.
inline fn Packing.unpack_word<m>(self, word: u64) -> State<m> {
  var rest = word, uneaten = Bits.empty<m>()
  first = @take_body<m>(edit rest)
  second = @take_body<m>(edit rest)
  uneaten.words[0] = rest
  State { bodies: [first, second], uneaten }
}

inline fn Packing.take_body<m>(self, edit word: u64) -> Body<m> {
  length = Int(take_field(edit word, @length_bits))
  head = Int(take_field(edit word, @cell_bits))
  var turns = Bits.empty<m>()
  turns.words[0] = take_field(edit word, turn_bits(length))
  Body { head, length, turns }
}

inline fn take_field(edit word: u64, width: Int) -> u64 {
  field = word & ((u64(1) << width) - 1)
  word >>= width
  field
}

inline fn turn_bits(length: Int) -> Int { 2 * max(length - 1, 0) }

inline fn put_bits<m>(edit key: [u64], at: Size, bits: Bits<m>) {
  for i in 0..m { put_word(edit key, at + 64 * i, bits.words[i]) }
}

// Only the bits that are set have to be inside the key.
inline fn put_word(edit key: [u64], at: Size, word: u64) {
  low = word <<% (at & 63)
  high = word >> 1 >> (63 - (at & 63))
  if low != 0 { key[at >> 6] |= low }
  if high != 0 { key[(at >> 6) + 1] |= high }
}

inline fn get_bits<m>(key: [u64], at: Size, width: Int) -> Bits<m> {
  var bits = Bits.empty<m>()
  for i in 0..m {
    bits.words[i] = get_word(key, at + 64 * i, min(width - 64 * i, 64))
  }

  bits
}

inline fn get_word(key: [u64], at: Size, width: Int) -> u64 {
  require width <= 64

  if width <= 0 { return 0 }
  var word = key[at >> 6] >> (at & 63)
  if (at & 63) + width > 64 { word |= key[(at >> 6) + 1] <<% (64 - (at & 63)) }
  word & (u64.max_value() >> (64 - width))
}
