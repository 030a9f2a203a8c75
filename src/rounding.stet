// Writes the exact values and the errors of a block's rounded readings, with vector instructions.
// It covers the doubles that are in `shortest`'s range.
import cpu/simd512
import ./digits { Words, zeros }
import ./marks { Count, Place, block_size }
import ./shortest { Texts }
import ./vector { Block, Column, each_lane }

// The most bytes that `put` touches.
pub const room = digits.width + shortest.room + 3 * 8

type CellsSize = Int where 0 <= it <= room

// Up to seven bytes of text, with their count in the top three bits.
type Snippet = u64

fn snippet(text: Str) -> Snippet { text.bytes.load_le64_padded() | (u64(text.size) << 61) }

// An exact value in this range isn't whole, so its scale is negative. None is below -81.
const scales: List<Snippet> = List.filled_by(128, n => snippet("*2^-{min(n, 99)},"))

// An error's significand is odd, so its last bit is free to hold its sign: 1, -1, 3, -3 and so on.
const errors: List<Snippet> =
  List.filled_by(1024, n => snippet(",{if n % 2 == 0 { n + 1 } else { -n }}"))

pub type Roundings {
  // Each exact significand in lowest terms, and then as text that has a comma in front.
  significands: Column = [0; block_size],
  words: Words = Words(),

  // The size of that text, with an index into `scales` from bit 8 and into `errors` from bit 16.
  details: Column = [0; block_size],
}

pub fn Roundings.new() -> Roundings { Roundings {} }

pub fn Roundings.write(edit self, block: Block) {
  reduce(block.tops, block.bits, block.count, edit @significands, edit @details)
  @words.spell(@significands, block.count)
  punctuate(block.bits, @significands, block.count, edit @words, edit @details)
}

// Writes the end of a row, such as ",59627659066385367*2^-54,3.31,1*2^-54\n", and returns its size.
pub inline fn Roundings.put(
  self,
  texts: Texts,
  at: Place,
  bits: u64,
  edit out: [u8],
  start: Int,
) -> CellsSize {
  require 0 <= start, start + room <= out.size

  details = @details[at]
  if details & 0xff > digits.width { panic("a rounding wasn't written") }
  scale = scales[Int((details >> 8) & 127)]
  @words.copy_to(at, edit out, start)
  value_start = put_snippet(scale, edit out, start + Int(details & 0xff))
  value_end = value_start + texts.put(at, bits, edit out, value_start)
  error_end = put_snippet(errors[Int((details >> 16) & 1023)], edit out, value_end)
  end = put_snippet(scale, edit out, error_end)
  out[end - 1] = '\n'
  end - start
}

// Returns where the snippet ends.
inline fn put_snippet(text: Snippet, edit out: [u8], start: Int) -> Int {
  out.store_le64(start, text)
  start + Int(text >> 61)
}

// Rounding dropped the last 11 bits of each top. The exact value and the error both end with the
// lowest of those that's set, so they have the same scale.
simd fn reduce(
  tops: Column,
  doubles: Column,
  count: Count,
  edit significands: Column,
  edit details: Column,
) {
  simd512.enable()
  each_lane(count, at => {
    (top, bits) = (tops[at], doubles[at])
    rounded_up = ((top >> 11) ^ bits) & 1
    error = (if rounded_up == 0 { top } else { 0 -% top }) & 0x7ff
    spare_bits = u64(((top -% 1) & ~top & 0x3ff).count_ones())
    exponent = ((bits -% rounded_up) >> 52) & 0x7ff
    significands[at] = top >> Int(spare_bits)
    error_index = (error >> Int(spare_bits)) ^ rounded_up ^ (bits >> 63)
    details[at] = (((1075 + 11) -% exponent -% spare_bits) & 127) << 8 | error_index << 16
  })
}

// No double holds these significands, so each has 16 to 20 digits.
simd fn punctuate(
  doubles: Column,
  significands: Column,
  count: Count,
  edit words: Words,
  edit details: Column,
) {
  simd512.enable()
  each_lane(count, at => {
    (first, second, third) = words.get(at)
    var start = 7 - (doubles[at] >> 63)
    for size in 16..20 {
      start = if significands[at] >= u64(10).pow(size) { start -% 1 } else { start }
    }

    to_comma: u64 = '0' - ','
    to_minus: u64 = '0' - '-'
    to_marks = if doubles[at] >> 63 == 0 { to_comma } else { to_comma | (to_minus << 8) }
    marked = (first | zeros) -% (to_marks <<% Int((start & 7) << 3))
    words.set(at, digits.without_first(start, (marked, second | zeros, third | zeros)))
    details[at] |= digits.width -% start
  })
}
