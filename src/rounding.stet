// Writes the exact values and the errors of a block's rounded readings, with vector instructions.
// It covers the doubles that are in `shortest`'s range.
part proofs/rounding

import cpu/simd512
import ./digits { Triple, Words, bytes_in, digits_of, in_ascii, zeros }
import ./double { Exact, error_text, exact_text }
import ./lane
import ./marks { Count, Place, block_size }
import ./shortest { Texts }
import ./vector { Block, BlockArray, each_lane }

// The most bytes that `put` touches.
pub const room = digits.width + shortest.room + 3 * 8

type CellsSize = Int where 0 <= it <= room

// Up to seven bytes of text, with their count in the top three bits.
type Snippet = u64

fn snippet(text: Str) -> Snippet {
  require text.size < 8
  claim snippet_text(result) == text.bytes

  var bytes = [u8(0); 8]
  bytes[..text.size].copy_from(text)
  bytes[7] = u8(text.size << 5)
  bytes.load_le64(0)
}

type Tables {
  // An exact value in this range isn't whole, so its scale is negative. None is below -81.
  scales: List<Snippet>,

  // An error's significand is odd, so its last bit is free to hold its sign: 1, -1, 3, -3 and so
  // on.
  errors: List<Snippet>,
} where scales.size == 128, errors.size == 1024
  claim every n in 0..100 {
    snippet_text(@scales[n]) == "*2^-".bytes + signed_decimal(n) + [',']
  }
  claim every n in 0..1024 {
    snippet_text(@errors[n]) == [','] + signed_decimal(error_at(n))
  }

const tables = Tables()

fn Tables.new() -> Tables {
  Tables {
    scales: List.filled_by(128, n => snippet("*2^-{min(n, 99)},")),
    errors: List.filled_by(1024, n => snippet(",{if n % 2 == 0 { n + 1 } else { -n }}")),
  }
}

pub type Roundings {
  // Each exact significand in lowest terms, and then as text that has a comma in front.
  significands: BlockArray = [0; block_size],
  words: Words = Words(),

  // The size of that text, with an index into `scales` from bit 8 and into `errors` from bit 16.
  details: BlockArray = [0; block_size],
}

pub fn Roundings.new() -> Roundings { Roundings {} }

// The exact value and the error are ready for this number, which was rounded to this double.
pub spec fn Roundings.has(self, at: Place, number: Exact, bits: u64) -> Bool {
  opaque

  describes(@words.get(at), @details[at], number, bits)
}

pub fn Roundings.write(edit self, block: Block) {
  claim every at in 0..block.count {
    number = block.original(at)
    if is_rounded_to(number, block.tops[at], block.bits[at]) { @has(at, number, block.bits[at]) }
  }

  reduce(block.tops, block.bits, block.count, edit @significands, edit @details)
  @words.spell(@significands, block.count)
  spec spelled = @words
  punctuate(block.bits, @significands, block.count, edit @words, edit @details)
  prove every at in 0..block.count {
    if is_rounded_to(block.original(at), block.tops[at], block.bits[at]) {
      @has(at, block.original(at), block.bits[at])
    }
  } by {
    lanes_describe_it(block.original(at), block.tops[at], block.bits[at], spelled.get(at))
  }
}

// The roundings that this module covers.
pub spec fn is_rounded_to(number: Exact, top: u64, bits: u64) -> Bool {
  opaque

  number.to_double() == double.Converted { bits, outcome: :rounded }
    and shortest.is_in_range(bits)
    and top == lane.normalize(number.significand).0
}

// The cells that follow the word "rounded" or "underflow".
pub spec fn cells(number: Exact, bits: u64) -> [u8] {
  [',']
    + exact_text(number)
    + [',']
    + shortest.text_of(bits)
    + [',']
    + error_text(number, bits)
    + ['\n']
}

// Writes the end of a row, such as ",59627659066385367*2^-54,3.31,1*2^-54\n", and returns its size.
pub inline fn Roundings.put(
  self,
  texts: Texts,
  at: Place,
  bits: u64,
  edit out: [u8],
  start: Int,
) -> CellsSize {
  require 0 <= start, start + room <= out.size
  claim every number: Exact {
    if @has(at, number, bits) and texts.has(at, bits) {
      out[..start + result] == (old out)[..start] + cells(number, bits)
    }
  }

  details = @details[at]
  if details & 0xff > digits.width { panic("a rounding wasn't written") }
  scale = tables.scales[Int((details >> 8) & 127)]
  @words.copy_to(at, edit out, start)
  value_start = put_snippet(scale, edit out, start + Int(details & 0xff))
  value_end = value_start + texts.put(at, bits, edit out, value_start)
  error_end = put_snippet(tables.errors[Int((details >> 16) & 1023)], edit out, value_end)
  end = put_snippet(scale, edit out, error_end)
  spec unended = out[..end]
  out[end - 1] = '\n'
  spec front = bytes_in(@words.get(at))[..details & 0xff] + snippet_text(scale)
  spec back = snippet_text(tables.errors[Int((details >> 16) & 1023)]) + snippet_text(scale)
  prove if texts.has(at, bits) {
    unended == (old out)[..start] + front + shortest.text_of(bits) + back
  }

  end - start
}

// Returns where the snippet ends.
inline fn put_snippet(text: Snippet, edit out: [u8], start: Int) -> Int {
  claim 0 <= start <= result <= out.size
    and out[..result] == (old out)[..start] + snippet_text(text)

  out.store_le64(start, text)
  start + Int(text >> 61)
}

// Rounding dropped the last 11 bits of each top. The exact value and the error both end with the
// lowest of those that's set, so they have the same scale.
simd fn reduce(
  tops: BlockArray,
  doubles: BlockArray,
  count: Count,
  edit significands: BlockArray,
  edit details: BlockArray,
) {
  claim every at in 0..count {
    (significands[at], details[at]) == reduced(tops[at], doubles[at])
  }

  simd512.enable()
  each_lane(count, at => {
    (significand, detail) = reduced(tops[at], doubles[at])
    significands[at] = significand
    details[at] = detail
  })
}

inline fn reduced(top: u64, bits: u64) -> (u64, u64) {
  rounded_up = ((top >> 11) ^ bits) & 1
  error = (if rounded_up == 0 { top } else { 0 -% top }) & 0x7ff
  spare = spare_bits(top)
  exponent = ((bits -% rounded_up) >> 52) & 0x7ff
  error_index = (error >> spare) ^ rounded_up ^ (bits >> 63)
  (top >> spare, (((1075 + 11) -% exponent -% u64(spare)) & 127) << 8 | error_index << 16)
}

// How many zeros end the word, up to ten.
inline fn spare_bits(top: u64) -> Int { ((top -% 1) & ~top & 0x3ff).count_ones() }

// No double holds these significands, so each has 16 to 20 digits.
simd fn punctuate(
  doubles: BlockArray,
  significands: BlockArray,
  count: Count,
  edit words: Words,
  edit details: BlockArray,
) {
  claim every at in 0..count {
    (text, size) = punctuated(doubles[at], significands[at], (old words).get(at))
    words.get(at) == text and details[at] == (old details)[at] | size
  }

  simd512.enable()
  each_lane(count, at => {
    invariant every i in 0..at {
      (text, size) = punctuated(doubles[i], significands[i], (old words).get(i))
      words.get(i) == text and details[i] == (old details)[i] | size
    }

    invariant every i in at..block_size {
      words.get(i) == (old words).get(i) and details[i] == (old details)[i]
    }

    (text, size) = punctuated(doubles[at], significands[at], words.get(at))
    words.set(at, text)
    details[at] |= size
  })
}

// Returns the text and its size.
inline fn punctuated(bits: u64, significand: u64, spelled: Triple) -> (Triple, u64) {
  start = (digits.width - 1) -% digit_count(significand) -% (bits >> 63)
  marked = with_marks(spelled.0, start, bits >> 63 != 0)
  (
    digits.without_first(start, (marked, spelled.1 | zeros, spelled.2 | zeros)),
    digits.width -% start,
  )
}

inline fn digit_count(significand: u64) -> u64 {
  var count: u64 = 16
  for size in 16..20 {
    count = if significand >= u64(10).pow(size) { count +% 1 } else { count }
  }

  count
}

// Makes text of the digits, with a comma and perhaps a minus in place of the zeros at `start`.
inline fn with_marks(word: u64, start: u64, is_negative: Bool) -> u64 {
  to_comma: u64 = '0' - ','
  to_minus: u64 = '0' - '-'
  to_marks = if is_negative { to_comma | (to_minus << 8) } else { to_comma }
  (word | zeros) -% (to_marks <<% Int((start & 7) << 3))
}
