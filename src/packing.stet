// Packs a state into a key of as few words as its level allows, which is usually one.
//
// From its lowest bit, a key has each body's length, head and turns, and then the uneaten food. The
// turns take only the bits that they need, since both bodies can't eat the same food.
part proofs/packing

import ./bits { Bits, bit_of, bits_are_equal, words_are_equal }
import ./body { Body }
import ./scene { Caterpillar, Scene }
import ./terrain { State }

type FieldWidth = Int where 0 <= it <= 16

pub type Packing {
  pub readonly length_bits: FieldWidth,
  pub readonly cell_bits: FieldWidth,
  pub readonly words: Size,
}

pub fn Packing.of(level: Scene) -> Packing {
  // Either body could eat all the food. This doesn't use the helper that sizes the field.
  claim every who: Caterpillar {
    level.model().body(who).size + level.things.count((_, thing) => thing is :food)
      < 1 << result.length_bits
  }

  claim level.width * level.height <= 1 << result.cell_bits

  length_bits = level.longest_possible_body().bit_width()
  cell_bits = (level.width * level.height - 1).bit_width()
  turns = level.body(:a).size + level.body(:b).size - 2 + level.food_count()
  bits = 2 * (length_bits + cell_bits + turns) + level.food_count()
  Packing { length_bits, cell_bits, words: bits.ceil_div(64) }
}

// The caterpillars obey the same rules, so a state has the same key with them swapped, which halves
// many searches. The longer one goes first, so the first word isn't 0 unless both are home.
pub inline fn Packing.pack<m>(self, state: State<m>, edit key: [u64]) {
  claim if @has_room_for(state.bodies[0]) and @has_room_for(state.bodies[1]) {
    @spells(key, state)
      or @spells(key, State { ..state, bodies: [state.bodies[1], state.bodies[0]] })
  }

  // The hash set would take a key that starts with 0 for an empty slot.
  claim if @has_room_for(state.bodies[0])
      and @has_room_for(state.bodies[1])
      and not state.is_won() {
    key.size > 0 and key[0] != 0
  }

  [a, b] = state.bodies
  first = Int((a.length << 16 | a.head) < (b.length << 16 | b.head))
  for edit word in key { word = 0 }

  second_at = @put_body(edit key, 0, state.bodies[first])
  food_at = @put_body(edit key, second_at, state.bodies[1 - first])
  put_bits(edit key, food_at, state.uneaten)
  proof if key.size == 0 or key[0] == 0 { empty_field_is_zero(self, key, state.bodies[first]) }
}

// Returns where the body ends.
inline fn Packing.put_body<m>(self, edit key: [u64], at: Size, body: Body<m>) -> Size {
  claim result == at + @size_of(body)
  claim every place in 0..at { bit_of(key, place) == bit_of(old key, place) }
  claim if @has_room_for(body) and is_clear_from(old key, at) {
    @spells_body(key, at, body) and is_clear_from(key, result)
  }

  turns_at = at + @length_bits + @cell_bits
  put_word(edit key, at, @label(u64(body.length), u64(body.head)))
  put_bits(edit key, turns_at, body.turns)
  turns_at + turn_bits(body.length)
}

inline fn Packing.label(self, length: u64, head: u64) -> u64 {
  claim if length < 1 << @length_bits and head < 1 << @cell_bits {
    every k in 0..64 {
      has_bit(length, k) == (k < @length_bits and has_bit(result, k))
        and has_bit(head, k) == (k < @cell_bits and has_bit(result, @length_bits + k))
        and (k < @length_bits + @cell_bits or not has_bit(result, k))
    }
  }

  head << @length_bits | length
}

// The bodies come back in the key's order, so they may have been swapped.
pub inline fn Packing.unpack<m>(self, key: [u64]) -> State<m> {
  // So two states never share a key, unless they differ only in who is who.
  claim every state: State<m> {
    if @spells(key, state) { result == state }
  } by {
    key_spells_one_state(self, key, result, state)
  }

  if key.size == 1 { @unpack_word<m>(key) } else { @unpack_words<m>(key) }
}

inline fn Packing.unpack_words<m>(self, key: [u64]) -> State<m> {
  claim @spells(key, result)

  var at: Size = 0
  first = @get_body<m>(key, edit at)
  second = @get_body<m>(key, edit at)
  State { bodies: [first, second], uneaten: get_bits<m>(key, at, 64 * key.size - at) }
}

inline fn Packing.get_body<m>(self, key: [u64], edit at: Size) -> Body<m> {
  claim @spells_body(key, old at, result) and at == old at + @size_of(result)

  length = Int(get_word(key, at, @length_bits))
  head = Int(get_word(key, at + @length_bits, @cell_bits))
  at += @length_bits + @cell_bits
  turns = get_bits<m>(key, at, turn_bits(length))
  at += turn_bits(length)
  Body { head, length, turns }
}

// Does the same for a key of one word, with no branches.
inline fn Packing.unpack_word<m>(self, key: [u64]) -> State<m> {
  proved require key.size == 1
  claim @spells(key, result)

  var rest = key[0]
  first = @take_body<m>(edit rest, proof_only((key, 0)))
  second = @take_body<m>(edit rest, proof_only((key, @size_of(first))))
  State { bodies: [first, second], uneaten: Bits.of_word<m>(rest) }
}

// The word is what's left of a key, from some bit on.
inline fn Packing.take_body<m>(self, edit word: u64, from: ProofOnly<(List<u64>, Int)>) -> Body<m> {
  proved require spells_word(from.0, from.1, 64, word) and from.0.size == 1 and from.1 >= 0
  claim @spells_body(from.0, from.1, result)
    and spells_word(from.0, from.1 + @size_of(result), 64, word)

  length = Int(take_field(edit word, @length_bits))
  head = Int(take_field(edit word, @cell_bits))
  turns = Bits.of_word<m>(take_field(edit word, turn_bits(length)))
  Body { head, length, turns }
}

inline fn take_field(edit word: u64, width: Int) -> u64 {
  claim every k in 0..64 { has_bit(result, k) == (k < width and has_bit(old word, k)) }
  claim every k in 0..64 { has_bit(word, k) == has_bit(old word, width + k) }

  field = word & ((u64(1) << width) - 1)
  word >>= width
  field
}

inline fn turn_bits(length: Int) -> Int { 2 * max(length - 1, 0) }

inline fn put_bits<m>(edit key: [u64], at: Size, bits: Bits<m>) {
  claim every place: Int {
    bit_of(key, place) == (bit_of(old key, place) or bits.is_set(place - at))
  }

  for i in 0..m {
    invariant every place: Int {
      bit_of(key, place)
        == (bit_of(old key, place) or (place - at < 64 * i and bits.is_set(place - at)))
    }

    put_word(edit key, at + 64 * i, bits.words[i])
  }
}

// Only the bits that are set have to be inside the key.
inline fn put_word(edit key: [u64], at: Size, word: u64) {
  claim every place: Int {
    bit_of(key, place) == (bit_of(old key, place) or has_bit(word, place - at))
  }

  low = word <<% (at & 63)
  high = word >> 1 >> (63 - (at & 63))
  prove every k in 0..64 { has_bit(high, k) == has_bit(word, k + 64 - at % 64) }
  if low != 0 { key[at >> 6] |= low }
  if high != 0 { key[(at >> 6) + 1] |= high }
}

inline fn get_bits<m>(key: [u64], at: Size, width: Int) -> Bits<m> {
  claim spells_bits(key, at, width, result)

  var bits = Bits.empty<m>()
  for i in 0..m {
    invariant every j in 0..i {
      spells_word(key, at + 64 * j, min(width - 64 * j, 64), bits.words[j])
    }

    bits.words[i] = get_word(key, at + 64 * i, min(width - 64 * i, 64))
  }

  bits
}

inline fn get_word(key: [u64], at: Size, width: Int) -> u64 {
  require width <= 64
  claim spells_word(key, at, width, result)

  if width <= 0 { return 0 }
  var word = key[at >> 6] >> (at & 63)
  if (at & 63) + width > 64 { word |= key[(at >> 6) + 1] <<% (64 - (at & 63)) }
  word & (u64.max_value() >> (64 - width))
}

pub spec fn Packing.has_room_for<m>(self, body: Body<m>) -> Bool {
  body.is_tidy() and body.length < 1 << @length_bits and body.head < 1 << @cell_bits
}

// The key has this state, with its bodies in this order.
pub spec fn Packing.spells<m>(self, key: [u64], state: State<m>) -> Bool {
  [first, second] = state.bodies
  @spells_body(key, 0, first)
    and @spells_body(key, @size_of(first), second)
    and spells_bits(key, @size_of(first) + @size_of(second), 64 * m, state.uneaten)
}

spec fn Packing.size_of<m>(self, body: Body<m>) -> Int {
  @length_bits + @cell_bits + 2 * max(body.length - 1, 0)
}

spec fn Packing.spells_body<m>(self, key: [u64], at: Int, body: Body<m>) -> Bool {
  spells_word(key, at, @length_bits, u64(body.length))
    and spells_word(key, at + @length_bits, @cell_bits, u64(body.head))
    and spells_bits(key, at + @length_bits + @cell_bits, 2 * max(body.length - 1, 0), body.turns)
}

spec fn spells_word(key: [u64], at: Int, width: Int, word: u64) -> Bool {
  every k in 0..64 { has_bit(word, k) == (k < width and bit_of(key, at + k)) }
}

spec fn spells_bits<m>(key: [u64], at: Int, width: Int, bits: Bits<m>) -> Bool {
  every k in 0..64 * m { bits.is_set(k) == (k < width and bit_of(key, at + k)) }
}
