// Writes a whole block of numbers in decimal at once, each as 24 digits in three words.
import cpu/simd512
import ./marks { Count, Place, block_size }
import ./vector { Column, each_lane }

pub const width = 24

// A word of eight ASCII zeros.
pub const zeros: u64 = 0x3030_3030_3030_3030

// Each reading has up to 24 bytes here, in three little-endian words that are a column apart.
pub type Words { bytes: [u8; width * block_size] = [0; width * block_size] }

pub fn Words.new() -> Words { Words {} }

pub inline fn Words.get(self, at: Place) -> (u64, u64, u64) {
  (
    @bytes.load_le64(8 * at),
    @bytes.load_le64(8 * (block_size + at)),
    @bytes.load_le64(8 * (2 * block_size + at)),
  )
}

pub inline fn Words.set(edit self, at: Place, first: u64, second: u64, third: u64) {
  @bytes.store_le64(8 * at, first)
  @bytes.store_le64(8 * (block_size + at), second)
  @bytes.store_le64(8 * (2 * block_size + at), third)
}

// Stores a reading's words without their first `skipped` bytes.
pub inline fn Words.set_from(
  edit self,
  at: Place,
  skipped: u64,
  first: u64,
  second: u64,
  third: u64,
) {
  down = Int((skipped & 7) << 3)
  up = 63 - down
  @set(
    at,
    (first >> down) | ((second <<% 1) <<% up),
    (second >> down) | ((third <<% 1) <<% up),
    third >> down,
  )
}

// Copies all 24 of a reading's bytes.
pub inline fn Words.copy_to(self, at: Place, edit out: [u8], start: Int) {
  require 0 <= start, start + width <= out.size

  (first, second, third) = @get(at)
  out.store_le64(start, first)
  out.store_le64(start + 8, second)
  out.store_le64(start + 16, third)
}

// Makes each byte a digit from 0 to 9, with the most significant first. Each pass splits its
// numbers in two, so that the next one can use lanes that are half as wide.
pub simd fn Words.spell(edit self, numbers: Column, count: Count) {
  simd512.enable()
  each_lane(count, at => {
    (first, rest) = divide(numbers[at], 10_000_000_000_000_000, 32, 53)
    (second, third) = divide(rest, 100_000_000, 22, 36)
    @set(at, first, second, third)
  })

  for at in 0..@bytes.size / 8 {
    eight = @bytes.load_le64(8 * at)
    myriads = product(eight, 109_951_163) >> 40
    @bytes.store_le64(8 * at, (eight <<% 32) -% myriads *% ((10_000 << 32) - 1))
  }

  for at in 0..@bytes.size / 4 {
    four = @bytes.load_le32(4 * at)
    hundreds = (four *% 5243) >> 19
    @bytes.store_le32(4 * at, hundreds | ((four -% hundreds *% 100) <<% 16))
  }

  for at in 0..@bytes.size / 2 {
    two = @bytes.load_le16(2 * at)
    tens = u16((u32(two) * 6554) >> 16)
    @bytes.store_le16(2 * at, (two <<% 8) -% tens *% ((10 << 8) - 1))
  }
}

// Vectors can't divide, and only multiply 32 bits. So this guesses the quotient from the 32 bits
// above `dropped`, with a reciprocal that has `places` more, and the guess is at most one too low.
inline fn divide(number: u64, divisor: u64, dropped: Int, places: Int) -> (u64, u64) {
  reciprocal = u64((i128(1) << (dropped + places)) / divisor)
  guess = product(number >> dropped, reciprocal) >> places
  rest = number -% guess *% divisor
  if rest >= divisor { (guess +% 1, rest -% divisor) } else { (guess, rest) }
}

// The product of two words' low halves, which takes one vector instruction.
pub inline fn product(a: u64, b: u64) -> u64 { (a & 0xffff_ffff) * (b & 0xffff_ffff) }
