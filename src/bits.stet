// A row of bits in n machine words. The size is fixed when the program is built, so with one word
// each of these is a single instruction.

pub type Bits<n> { pub readonly words: [u64; n] }

pub fn Bits.zero<n>() -> Bits<n> { Bits { words: [u64(0); n] } }

// Where a field starts. A field never crosses from one word to the next.
pub data Place { word: Size, shift: Int } where 0 <= shift < 64

pub fn Bits.of_field<n>(place: Place, value: u64) -> Bits<n> {
  var bits = Bits.zero<n>()
  bits.words[place.word] = value << place.shift
  bits
}

// Returns the byte that starts at this place.
pub inline fn Bits.byte_at(self, place: Place) -> u8 { u8.wrap(@words[place.word] >> place.shift) }

pub inline fn Bits.union(self, other: Bits<n>) -> Bits<n> { @zip(other, (a, b) => a | b) }
pub inline fn Bits.within(self, mask: Bits<n>) -> Bits<n> { @zip(mask, (a, b) => a & b) }
pub inline fn Bits.without(self, mask: Bits<n>) -> Bits<n> { @zip(mask, (a, b) => a & ~b) }

// Subtracts field from field. None of the other's may be larger.
pub inline fn Bits.minus(self, other: Bits<n>) -> Bits<n> { @zip(other, (a, b) => a - b) }

// Multiplies each field. Each product has to fit in its field.
pub inline fn Bits.times(self, factor: u64) -> Bits<n> { @zip(self, (a, _) => a * factor) }

pub inline fn Bits.count_ones(self) -> Int { @words.sum(word => word.count_ones()) }

pub inline fn Bits.overlaps(self, mask: Bits<n>) -> Bool { @within(mask) != Bits.zero<n>() }

inline fn Bits.zip(self, other: Bits<n>, combine: fn(u64, u64) -> u64) -> Bits<n> {
  var words = [u64(0); n]
  for i in 0..n { words[i] = combine(@words[i], other.words[i]) }
  Bits { words }
}

// The factor is 2^64 over the golden ratio.
pub inline fn Bits.hash(self) -> u64 {
  factor = u64(0x9e37_79b9_7f4a_7c15)
  var hash: u64 = 0
  for word in @words {
    hash = ((hash ^ word) *% factor) ^ (hash ^ word).mul_high(factor)
  }

  hash
}
