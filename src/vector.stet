// Converts a block of readings with vector instructions, in three passes: shuffle the bytes into
// words, turn the words into doubles, and mark the missing ones.
import masks
import cpu/simd512
import ./decoder { Decoder }
import ./double { Exact, Outcome }
import ./figure { Span }
import ./format { Batch, Format, WordCode, plain_convert }
import ./lane
import ./layout { Layout, max_size }
import ./ordinary { Shortcut }

// Few enough readings that a block stays in the processor's nearest cache between passes.
pub const block_size = 128

pub type Count = Int where 0 <= it <= block_size
pub type Place = Int where 0 <= it < block_size
pub type ValueSize = Int where 1 <= it <= max_size

// One number for each reading of a block.
pub type Column = [u64; block_size]

// One bit for each reading of a block.
pub type Marks = [u64; block_size / 64]

const no_marks: Marks = [0; block_size / 64]

// Every pass covers whole vectors, so that none needs a scalar loop at its end. Whatever is past
// `count` is left over from earlier readings, and means nothing. Those lanes, and any whose reading
// a pass doesn't cover, have to run without panicking, which is why lanes use wrapping arithmetic.
pub type Block {
  pub readonly format: Format,
  pub readonly value_size: ValueSize,
  shuffle: Shuffle,
  decoder: Decoder,
  is_lossless: Bool,
  shortcut: Shortcut?,

  pub readonly count: Count = 0,
  pub readonly stored: [u8; max_size * block_size] = [0; max_size * block_size],
  words: Column = [0; block_size],
  // Each significand with its leading bit at bit 63. It's only set for a reading that's rounded.
  pub readonly tops: Column = [0; block_size],
  pub readonly bits: Column = [0; block_size],
  inexact: Marks = no_marks,
  missing: Marks = no_marks,
}

// Makes eight words out of a row of stored bytes. A word's bytes above the layout's size are zero.
type Shuffle { picks: [u8; 64] = [0; 64], keeps: [u8; 64] = [0; 64] }

pub fn Block.new(format: Format) -> Block {
  Block {
    format,
    value_size: format.layout.size(),
    shuffle: Shuffle(format.layout),
    decoder: Decoder(format.layout),
    is_lossless: is_lossless(format.layout),
    shortcut: ordinary.shortcut(format.layout),
  }
}

// Replaces the block's readings with these.
pub fn Block.convert(edit self, input: [u8]) {
  require input.size % @value_size == 0, input.size <= block_size * @value_size

  @count = input.size / @value_size
  @stored[..input.size].copy_from(input)
  gather(@shuffle, @stored, @value_size, edit @words)
  @missing = no_marks
  for code in @format.missing_words { mark_words(code, @words, @count, edit @missing) }
  if not @try_shortcut() { @convert_words() }
  for span in @format.missing_values { mark_values(span, @bits, @count, edit @missing) }

  keep_first(@count, edit @inexact)
  keep_first(@count, edit @missing)
  each_marked(@missing, at => { @bits[at] = double.nan })
}

// Returns false unless every word is ordinary or is a code.
fn Block.try_shortcut(edit self) -> Bool {
  shortcut = @shortcut else return false
  var unusual = no_marks
  read_ordinary(shortcut, @words, @count, edit @tops, edit @bits, edit @inexact, edit unusual)
  keep_first(@count, edit unusual)
  for group, marks in unusual {
    if marks & ~@missing[group] != 0 { return false }
  }

  true
}

fn Block.convert_words(edit self) {
  var outcomes = [Outcome.exact; block_size]
  if @is_lossless {
    pack_all(@decoder, @words, edit @bits)
  } else {
    round_all(@decoder, @words, edit @tops, edit @bits, edit outcomes)
  }

  @inexact = find_inexact(outcomes)
}

pub fn Block.original(self, at: Place) -> Exact { @decoder.decode(@words[at]) }

// The readings that weren't carried over exactly.
pub inline fn Block.losses(self) -> Marks {
  var losses = @inexact
  for group, marks in @missing { losses[group] |= marks }
  losses
}

// What became of a reading that's among the losses. Rounding never gives a NaN.
pub fn Block.loss(self, at: Place) -> Outcome {
  magnitude = @bits[at] & ~double.sign_bit
  if magnitude == double.nan { return :missing }
  if magnitude == double.infinity { return :overflow }
  if magnitude == 0 { :underflow } else { :rounded }
}

pub fn Block.has_inexact(self) -> Bool { @inexact.any(marks => marks != 0) }

// Calls `visit` for the first `count` places, and any others that share a vector with those.
pub inline fn each_lane(count: Count, visit: fn(Place)) {
  for group in 0..(count + 7) >> 3 {
    for k in 0..8 { visit(8 * group + k) }
  }
}

// Calls `visit` for each marked place, in order.
pub inline fn each_marked(marks: Marks, visit: fn(Place)) {
  for group, bits in marks {
    var left = bits
    while left != 0 {
      visit(64 * group + masks.first_set_bit(left))
      left = masks.clear_first_set_bit(left)
    }
  }
}

// Calls `test` on every lane, and sets the marks for which each of its two answers is true. Each
// lane gathers its own bits, so that they only have to be joined once in 64 places.
inline fn mark_lanes(
  count: Count,
  edit firsts: Marks,
  edit seconds: Marks,
  test: fn(Place) -> (Bool, Bool),
) {
  for group in 0..(count + 63) >> 6 {
    var first = [u64(0); 8], second = [u64(0); 8]
    var bit: [u64; 8] = [1, 2, 4, 8, 16, 32, 64, 128]
    for row in 0..8 {
      for k in 0..8 {
        (is_first, is_second) = test(64 * group + 8 * row + k)
        first[k] = if is_first { first[k] | bit[k] } else { first[k] }
        second[k] = if is_second { second[k] | bit[k] } else { second[k] }
        bit[k] = bit[k] <<% 8
      }
    }

    var first_bits: u64 = 0, second_bits: u64 = 0
    for k in 0..8 { first_bits |= first[k] }
    for k in 0..8 { second_bits |= second[k] }
    firsts[group] |= first_bits
    seconds[group] |= second_bits
  }
}

fn keep_first(count: Count, edit marks: Marks) {
  if count == block_size { return }
  marks[count / 64] &= (u64(1) << (count % 64)) - 1
  marks[count / 64 + 1..].fill(0)
}

// Converts a run of any length in one block, as the program does.
pub fn convert(format: Format, input: [u8]) -> Batch {
  require input.size % format.layout.size() == 0
  tested claim same as plain_convert

  var block = Block(format), bits = List<u64>(), outcomes = List<Outcome>()
  for part in input.chunks(block_size * block.value_size) {
    block.convert(part)
    start = bits.size
    bits.extend(block.bits[..block.count])
    outcomes.grow_by(block.count, :exact)
    each_marked(block.losses(), at => { outcomes[start + at] = block.loss(at) })
  }

  Batch { bits, outcomes }
}

fn Shuffle.new(layout: Layout) -> Shuffle {
  size = layout.size()
  var shuffle = Shuffle {}
  for rank, at in layout.order {
    for word in 0..8 {
      shuffle.picks[8 * word + size - 1 - rank] = u8(word * size + at)
      shuffle.keeps[8 * word + size - 1 - rank] = 0xff
    }
  }

  shuffle
}

simd fn gather(
  shuffle: Shuffle,
  stored: [u8; max_size * block_size],
  size: ValueSize,
  edit words: Column,
) {
  simd512.enable()
  for group in 0..block_size / 8 {
    source = stored[8 * group * size..][..64]
    var row = [u8(0); 64], shuffled = [u8(0); 64]
    for k in 0..64 { row[k] = source[k] }
    for k in 0..64 {
      shuffled[k] = row[Int(shuffle.picks[k] & 63)] & shuffle.keeps[k]
    }

    for k in 0..8 { words[8 * group + k] = shuffled.load_le64(8 * k) }
  }
}

// Whether every value of the layout is zero or is held exactly by a normal double.
fn is_lossless(layout: Layout) -> Bool {
  layout.precision() <= 53
    and layout.scale(layout.min_exponent()) >= -1022
    and layout.scale(layout.max_exponent()) <= 970
}

// These are the numbers for which `lane.pack` gives the plain version's answer.
pub proof fn lossless_values_can_be_packed(layout: Layout, word: u64) {
  require is_lossless(layout)
  claim layout.decode(word).significand <= 1 << 53
  claim -1022 <= layout.decode(word).scale <= 970
}

simd fn pack_all(decoder: Decoder, words: Column, edit bits: Column) {
  simd512.enable()
  for at, word in words {
    number = decoder.decode(word)
    bits[at] = with_sign(number, lane.pack(number.significand, number.scale))
  }
}

simd fn round_all(
  decoder: Decoder,
  words: [u64],
  edit tops: [u64],
  edit bits: [u64],
  edit outcomes: [Outcome],
) {
  require tops.size == words.size, bits.size == words.size, outcomes.size == words.size

  simd512.enable()
  for at, word in words {
    number = decoder.decode(word)
    tops[at] = lane.normalize(number.significand).0
    magnitude = lane.round(number.significand, number.scale)
    bits[at] = with_sign(number, magnitude.bits)
    outcomes[at] = magnitude.outcome
  }
}

inline fn with_sign(number: Exact, magnitude: u64) -> u64 {
  magnitude | (if number.is_negative { double.sign_bit } else { 0 })
}

simd fn find_inexact(outcomes: [Outcome; block_size]) -> Marks {
  var marks = no_marks
  for group in 0..marks.size {
    marks[group] = masks.bitmask_x64(k => outcomes[64 * group + k] is not :exact)
  }

  marks
}

simd fn read_ordinary(
  shortcut: Shortcut,
  words: Column,
  count: Count,
  edit tops: Column,
  edit bits: Column,
  edit rounded: Marks,
  edit unusual: Marks,
) {
  simd512.enable()
  match (shortcut.needs_shifts(), shortcut.needs_rounding()) {
    (false, false) => read_with(
      shortcut,
      false,
      false,
      words,
      count,
      edit tops,
      edit bits,
      edit rounded,
      edit unusual,
    )
    (false, true) => read_with(
      shortcut,
      false,
      true,
      words,
      count,
      edit tops,
      edit bits,
      edit rounded,
      edit unusual,
    )
    (true, false) => read_with(
      shortcut,
      true,
      false,
      words,
      count,
      edit tops,
      edit bits,
      edit rounded,
      edit unusual,
    )
    (true, true) => read_with(
      shortcut,
      true,
      true,
      words,
      count,
      edit tops,
      edit bits,
      edit rounded,
      edit unusual,
    )
  }
}

inline fn read_with(
  shortcut: Shortcut,
  shifts: Bool,
  rounds: Bool,
  words: Column,
  count: Count,
  edit tops: Column,
  edit bits: Column,
  edit rounded: Marks,
  edit unusual: Marks,
) {
  rounded = no_marks
  mark_lanes(count, edit rounded, edit unusual, at => {
    reading = shortcut.read(words[at], shifts, rounds)
    if rounds { tops[at] = reading.top }
    bits[at] = reading.bits
    (reading.is_rounded, not reading.is_ordinary)
  })
}

simd fn mark_words(code: WordCode, words: Column, count: Count, edit missing: Marks) {
  simd512.enable()
  var unused = no_marks
  mark_lanes(count, edit missing, edit unused, at => (code.matches(words[at]), false))
}

simd fn mark_values(span: Span, bits: Column, count: Count, edit missing: Marks) {
  simd512.enable()
  var unused = no_marks
  mark_lanes(count, edit missing, edit unused, at => (span.has(F64.from_bits(bits[at])), false))
}
