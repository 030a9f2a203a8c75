// Writes a whole block of numbers in decimal at once, each as 24 digits in three words.
part proofs/digits

import cpu/simd512
import ./marks { Count, Place, block_size }
import ./vector { BlockArray, each_lane }

pub const width = 24

// A word of eight ASCII zeros.
pub const zeros: u64 = 0x3030_3030_3030_3030

type WordArrays = [u8; width * block_size]

// Each reading has up to 24 bytes here, in three little-endian words, each in its own array.
pub type Words { bytes: WordArrays = [0; width * block_size] }

pub type Triple = (u64, u64, u64)

// The 24 bytes of three words.
pub spec fn bytes_in(words: Triple) -> [u8] {
  opaque

  claim result.size == width
  claim every k in 0..8 { result[k] == byte_of(words.0, k) }
  claim every k in 8..16 { result[k] == byte_of(words.1, k - 8) }
  claim every k in 16..24 { result[k] == byte_of(words.2, k - 16) }

  eight_bytes(words.0) + eight_bytes(words.1) + eight_bytes(words.2)
}

// The last `count` digits of n, each from 0 to 9, with the most significant first.
pub spec fn digits_of(n: Int, count: Int) -> [u8] {
  require n >= 0
  decreases count
  claim result.size == max(count, 0) and every digit in result { digit <= 9 }

  if count <= 0 { [] } else { digits_of(n / 10, count - 1) + [u8(n % 10)] }
}

pub spec fn in_ascii(digits: [u8]) -> [u8] {
  claim result.size == digits.size and every i in 0..digits.size { result[i] == digits[i] | '0' }

  digits.map(digit => digit | '0')
}

pub fn Words.new() -> Words { Words {} }

pub inline fn Words.get(self, at: Place) -> Triple {
  (
    @bytes.load_le64(8 * at),
    @bytes.load_le64(8 * (block_size + at)),
    @bytes.load_le64(8 * (2 * block_size + at)),
  )
}

pub inline fn Words.set(edit self, at: Place, words: Triple) {
  claim @get(at) == words
  claim every other in 0..block_size { other == at or @get(other) == (old self).get(other) }

  (first, second, third) = words
  @bytes.store_le64(8 * at, first)
  @bytes.store_le64(8 * (block_size + at), second)
  @bytes.store_le64(8 * (2 * block_size + at), third)
}

// Three words without their first `skipped` bytes.
pub inline fn without_first(skipped: u64, words: Triple) -> Triple {
  claim if skipped < 8 {
    bytes_in(result)[..width - skipped] == bytes_in(words)[skipped..]
  }

  (first, second, third) = words
  down = Int((skipped & 7) << 3)
  proof if skipped < 8 {
    joining_moves_bytes(first, second, Int(skipped))
    joining_moves_bytes(second, third, Int(skipped))
  }

  (joined(first, second, down), joined(second, third, down), joined(third, 0, down))
}

inline fn joined(low: u64, high: u64, down: Int) -> u64 {
  require 0 <= down < 64

  (low >> down) | ((high <<% 1) <<% (63 - down))
}

// Copies all 24 of a reading's bytes.
pub inline fn Words.copy_to(self, at: Place, edit out: [u8], start: Int) {
  require 0 <= start, start + width <= out.size
  claim out[..start + width] == (old out)[..start] + bytes_in(@get(at))

  (first, second, third) = @get(at)
  out.store_le64(start, first)
  out.store_le64(start + 8, second)
  out.store_le64(start + 16, third)
}

// Makes each byte a digit from 0 to 9, with the most significant first. Each pass splits its
// numbers in two, so that the next one can use lanes that are half as wide.
pub simd fn Words.spell(edit self, numbers: BlockArray, count: Count) {
  claim every at in 0..count { bytes_in(@get(at)) == digits_of(numbers[at], width) }

  simd512.enable()
  each_lane(count, at => {
    invariant every i in 0..at { @get(i) == in_eights(numbers[i]) }

    @set(at, in_eights(numbers[at]))
  })

  spec eights = self
  split_eights(edit @bytes)
  spec fours = @bytes
  split_fours(edit @bytes)
  spec twos = @bytes
  split_twos(edit @bytes)
  prove every at in 0..count { bytes_in(@get(at)) == digits_of(numbers[at], width) } by {
    spells_a_word(eights.bytes, fours, twos, @bytes, at)
    spells_a_word(eights.bytes, fours, twos, @bytes, block_size + at)
    spells_a_word(eights.bytes, fours, twos, @bytes, 2 * block_size + at)
    spells_three_words(numbers[at], eights.get(at), @get(at))
  }
}

inline fn in_eights(number: u64) -> Triple {
  claim result.0 == number / 10_000_000_000_000_000
  claim result.1 == number / 100_000_000 % 100_000_000 and result.2 == number % 100_000_000

  (first, rest) = divide(number, 10_000_000_000_000_000, 32, 53)
  (second, third) = divide(rest, 100_000_000, 22, 36)
  (first, second, third)
}

inline fn split_eights(edit bytes: WordArrays) {
  claim every at in 0..bytes.size / 8 { has_split_eight(old bytes, bytes, at) }

  for at in 0..bytes.size / 8 {
    invariant every i in 0..at { has_split_eight(old bytes, bytes, i) }
    invariant every i in 8 * at..bytes.size { bytes[i] == (old bytes)[i] }

    bytes.store_le64(8 * at, split_eight(bytes.load_le64(8 * at)))
  }
}

inline fn split_eight(eight: u64) -> u64 {
  claim if eight < 100_000_000 { result == eight / 10_000 + (eight % 10_000) * (1 << 32) }

  myriads = product(eight, 109_951_163) >> 40
  (eight <<% 32) -% myriads *% ((10_000 << 32) - 1)
}

inline fn split_fours(edit bytes: WordArrays) {
  claim every at in 0..bytes.size / 4 { has_split_four(old bytes, bytes, at) }

  for at in 0..bytes.size / 4 {
    invariant every i in 0..at { has_split_four(old bytes, bytes, i) }

    bytes.store_le32(4 * at, split_four(bytes.load_le32(4 * at)))
  }
}

inline fn split_four(four: u32) -> u32 {
  claim if four < 10_000 { result == four / 100 + (four % 100) * (1 << 16) }

  hundreds = (four *% 5243) >> 19
  hundreds | ((four -% hundreds *% 100) <<% 16)
}

inline fn split_twos(edit bytes: WordArrays) {
  claim every at in 0..bytes.size / 2 { has_split_two(old bytes, bytes, at) }

  for at in 0..bytes.size / 2 { bytes.store_le16(2 * at, split_two(bytes.load_le16(2 * at))) }
}

inline fn split_two(two: u16) -> u16 {
  claim if two < 100 { result == two / 10 + (two % 10) * (1 << 8) }

  tens = u16((u32(two) * 6554) >> 16)
  (two <<% 8) -% tens *% ((10 << 8) - 1)
}

// Vectors can't divide, and only multiply 32 bits. So this guesses the quotient from the 32 bits
// above `dropped`, with a reciprocal that has `places` more, and the guess is at most one too low.
inline fn divide(number: u64, divisor: u64, dropped: Int, places: Int) -> (u64, u64) {
  reciprocal = u64((i128(1) << (dropped + places)) / divisor)
  guess = product(number >> dropped, reciprocal) >> places
  rest = number -% guess *% divisor
  if rest >= divisor { (guess +% 1, rest -% divisor) } else { (guess, rest) }
}

// The product of two words' low halves, which takes one vector instruction.
pub inline fn product(a: u64, b: u64) -> u64 { (a & 0xffff_ffff) * (b & 0xffff_ffff) }
