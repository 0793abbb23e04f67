// A row of bits that's n words long. It serves as a set of cells, a string of turns and a set of
// food. Most levels need only a word or two for each, and then these loops are unrolled.

// Bit 0 is the lowest bit of the first word.
pub data Bits<n> { words: [u64; n] }

pub inline fn Bits.empty<n>() -> Bits<n> { Bits { words: [0; n] } }

pub inline fn Bits.has<n>(self, at: Size) -> Bool { @words[at >> 6] & mask(at) != 0 }

pub inline fn Bits.add<n>(edit self, at: Size) { @words[at >> 6] |= mask(at) }

pub inline fn Bits.remove<n>(edit self, at: Size) { @words[at >> 6] &= ~mask(at) }

// Returns the number from 0 to 3 that's in bits 2 * index and 2 * index + 1.
pub inline fn Bits.pair<n>(self, index: Size) -> Int {
  Int((@words[index >> 5] >> (2 * (index & 31))) & 3)
}

pub inline fn Bits.clear_pair<n>(edit self, index: Size) {
  @words[index >> 5] &= ~(u64(3) << (2 * (index & 31)))
}

pub inline fn Bits.overlaps<n>(self, other: Bits<n>) -> Bool {
  var common: u64 = 0
  for i in 0..n { common |= @words[i] & other.words[i] }
  common != 0
}

pub inline fn Bits.union<n>(self, other: Bits<n>) -> Bits<n> {
  var both = self
  for i in 0..n { both.words[i] |= other.words[i] }
  both
}

pub inline fn Bits.without<n>(self, other: Bits<n>) -> Bits<n> {
  var rest = self
  for i in 0..n { rest.words[i] &= ~other.words[i] }
  rest
}

// Moves each bit to a higher place. Those that pass the end are dropped.
pub inline fn Bits.shifted<n>(self, places: Int) -> Bits<n> {
  require 0 < places < 64

  var moved = self
  for i in 0..n {
    moved.words[i] = @words[i] <<% places
    if i > 0 { moved.words[i] |= @words[i - 1] >> (64 - places) }
  }

  moved
}

// Visits the places of the bits that are set, from the lowest.
pub inline fn Bits.each_set<n>(self, visit: fn(Size)) {
  for i in 0..n {
    var rest = @words[i]
    while rest != 0 {
      visit(64 * i + rest.trailing_zeros())
      rest &= rest - 1
    }
  }
}

inline fn mask(at: Size) -> u64 { u64(1) << (at & 63) }
