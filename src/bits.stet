// A row of bits that's n words long. It serves as a set of cells, a string of turns and a set of
// food. Most levels need only a word or two for each, and then these loops are unrolled.

// Bit 0 is the lowest bit of the first word.
pub data Bits<n> { words: [u64; n] }

// This is false for a place that's outside the words.
pub spec fn bit_of(words: [u64], at: Int) -> Bool {
  opaque

  claim if result { 0 <= at < 64 * words.size }

  0 <= at < 64 * words.size and has_bit(words[at / 64], at % 64)
}

pub spec fn Bits.is_set<n>(self, at: Int) -> Bool {
  opaque

  claim if result { 0 <= at < 64 * n }

  bit_of(@words, at)
}

pub spec fn Bits.meets<n>(self, other: Bits<n>) -> Bool {
  any at in 0..64 * n { @is_set(at) and other.is_set(at) }
}

pub spec fn Bits.pair_at<n>(self, index: Int) -> Int {
  Int(@is_set(2 * index)) + 2 * Int(@is_set(2 * index + 1))
}

pub inline fn Bits.empty<n>() -> Bits<n> {
  claim every at in 0..64 * n { not result.is_set(at) }

  Bits { words: [0; n] }
}

pub inline fn Bits.of_word<n>(word: u64) -> Bits<n> {
  claim every at in 0..64 * n { result.is_set(at) == has_bit(word, at) }

  var words = [u64(0); n]
  words[0] = word
  Bits { words }
}

// This has no store at a varying index, so the result can stay in a register.
pub inline fn Bits.only<n>(at: Size) -> Bits<n> {
  var bits = Bits.empty<n>()
  for i in 0..n {
    bits.words[i] = if at >> 6 == i { mask(at) } else { 0 }
  }

  bits
}

pub inline fn Bits.is_empty<n>(self) -> Bool { not @overlaps(self) }

pub inline fn Bits.count<n>(self) -> Int { @words.sum(word => word.count_ones()) }

pub inline fn Bits.has<n>(self, at: Size) -> Bool {
  claim result == @is_set(at)

  @words[at >> 6] & mask(at) != 0
}

pub inline fn Bits.add<n>(edit self, at: Size) {
  claim at < 64 * n
  claim every place in 0..64 * n { @is_set(place) == (place == at or (old self).is_set(place)) }

  @words[at >> 6] |= mask(at)
}

pub inline fn Bits.remove<n>(edit self, at: Size) {
  claim every place in 0..64 * n { @is_set(place) == (place != at and (old self).is_set(place)) }

  @words[at >> 6] &= ~mask(at)
}

// Returns the number from 0 to 3 that's in bits 2 * index and 2 * index + 1.
pub inline fn Bits.pair<n>(self, index: Size) -> Int {
  claim result == @pair_at(index) and index < 32 * n

  Int((@words[index >> 5] >> (2 * (index & 31))) & 3)
}

pub inline fn Bits.clear_pair<n>(edit self, index: Size) {
  claim every at in 0..64 * n { @is_set(at) == (at / 2 != index and (old self).is_set(at)) }

  @words[index >> 5] &= ~(u64(3) << (2 * (index & 31)))
}

pub inline fn Bits.overlaps<n>(self, other: Bits<n>) -> Bool {
  claim result == @meets(other)

  var common: u64 = 0
  for i in 0..n {
    invariant (common != 0) == any j in 0..i { @words[j] & other.words[j] != 0 }

    common |= @words[i] & other.words[i]
  }

  proof words_overlap(self, other)
  common != 0
}

pub inline fn Bits.union<n>(self, other: Bits<n>) -> Bits<n> {
  claim every at in 0..64 * n { result.is_set(at) == (@is_set(at) or other.is_set(at)) }

  var both = self
  for i in 0..n { both.words[i] |= other.words[i] }
  both
}

pub inline fn Bits.common<n>(self, other: Bits<n>) -> Bits<n> {
  claim every at in 0..64 * n { result.is_set(at) == (@is_set(at) and other.is_set(at)) }

  var shared = self
  for i in 0..n { shared.words[i] &= other.words[i] }
  shared
}

pub inline fn Bits.without<n>(self, other: Bits<n>) -> Bits<n> {
  claim every at in 0..64 * n { result.is_set(at) == (@is_set(at) and not other.is_set(at)) }

  var rest = self
  for i in 0..n { rest.words[i] &= ~other.words[i] }
  rest
}

// Moves each bit to a higher place. Those that pass the end are dropped.
pub inline fn Bits.shifted<n>(self, places: Int) -> Bits<n> {
  require 0 < places < 64
  claim every at in 0..64 * n { result.is_set(at) == @is_set(at - places) }

  var moved = self
  for i in 0..n {
    moved.words[i] = @words[i] <<% places
    if i > 0 { moved.words[i] |= @words[i - 1] >> (64 - places) }
  }

  moved
}

// Visits the places of the bits that are set, from the lowest.
pub inline fn Bits.each_set<n>(self, visit: fn(Int)) {
  for word in 0..n { @each_set_in(word, visit) }
}

pub inline fn Bits.each_set_in<n>(self, word: Size, visit: fn(Int)) {
  var rest = @words[word]
  prove every at in 64 * word..64 * word + rest.trailing_zeros() { not @is_set(at) }
  while rest != 0 {
    invariant every at in 64 * word + rest.trailing_zeros()..64 * word + 64 {
      @is_set(at) == has_bit(rest, at - 64 * word)
    }

    place = 64 * word + rest.trailing_zeros()
    visit(place)
    rest = without_lowest(rest)

    // No bit that's set is skipped.
    prove @is_set(place)
      and every at in place + 1..64 * word + rest.trailing_zeros() { not @is_set(at) }
  }
}

inline fn without_lowest(word: u64) -> u64 {
  require word != 0
  claim has_bit(word, word.trailing_zeros()) and result.trailing_zeros() > word.trailing_zeros()
  claim every k in word.trailing_zeros() + 1..64 { has_bit(word, k) == has_bit(result, k) }
  claim every k in word.trailing_zeros() + 1..result.trailing_zeros() { not has_bit(word, k) }

  word & (word - 1)
}

// Swaps bit j of row i with bit i of row j, in a square of bits.
pub simd fn transpose<n>(edit rows: [Bits<n>]) {
  require rows.size == 64 * n

  for block in 0..n {
    edit square = rows.chunk(block, 64)
    swap_corners(edit square, 32, 0x0000_0000_ffff_ffff)
    swap_corners(edit square, 16, 0x0000_ffff_0000_ffff)
    swap_corners(edit square, 8, 0x00ff_00ff_00ff_00ff)
    swap_corners(edit square, 4, 0x0f0f_0f0f_0f0f_0f0f)
    swap_corners(edit square, 2, 0x3333_3333_3333_3333)
    swap_corners(edit square, 1, 0x5555_5555_5555_5555)
  }

  for block in 0..n {
    for other in 0..block {
      for i in 0..64 {
        word = rows[64 * block + i].words[other]
        rows[64 * block + i].words[other] = rows[64 * other + i].words[block]
        rows[64 * other + i].words[block] = word
      }
    }
  }
}

// In each square whose side is twice `half`, swaps the two quarters that are off the diagonal.
inline fn swap_corners<n>(edit rows: [Bits<n>], half: Int, low_halves: u64) {
  require rows.size == 64, 0 < half <= 32

  for start in 0..64 by 2 * half {
    for row in start..start + half {
      var upper = rows[row], lower = rows[row + half]
      for i in 0..n {
        difference = (upper.words[i] >> half ^ lower.words[i]) & low_halves
        upper.words[i] ^= difference <<% half
        lower.words[i] ^= difference
      }

      rows[row] = upper
      rows[row + half] = lower
    }
  }
}

inline fn mask(at: Size) -> u64 { u64(1) << (at & 63) }

proof fn words_overlap<n>(one: Bits<n>, other: Bits<n>) {
  claim every i in 0..n {
    common = one.words[i] & other.words[i]
    at = 64 * i + common.trailing_zeros()
    if common != 0 { one.is_set(at) and other.is_set(at) }
  }

  claim every at in 0..64 * n {
    if one.is_set(at) and other.is_set(at) { one.words[at / 64] & other.words[at / 64] != 0 }
  }
}

pub proof fn words_are_equal(one: u64, other: u64) {
  require every k in 0..64 { has_bit(one, k) == has_bit(other, k) }
  claim one == other
}

pub proof fn bits_are_equal<n>(one: Bits<n>, other: Bits<n>) {
  require every at in 0..64 * n { one.is_set(at) == other.is_set(at) }
  claim one == other

  prove every i in 0..n { one.words[i] == other.words[i] } by {
    prove every k in 0..64 { has_bit(one.words[i], k) == has_bit(other.words[i], k) } by {
      prove one.is_set(64 * i + k) == other.is_set(64 * i + k)
    }

    words_are_equal(one.words[i], other.words[i])
  }
}
