// Converts a block of readings with vector instructions, in three passes: shuffle the bytes into
// words, turn the words into doubles, and mark the missing ones.
import masks
import cpu/simd512
import ./decoder { Decoder }
import ./double { Exact, Outcome }
import ./figure { Span }
import ./format { Batch, Format, WordCode, plain_convert }
import ./lane
import ./layout { Layout, max_size }
import ./marks { Count, Marks, Place, block_size, is_marked, no_lanes, no_marks }
import ./ordinary { Shortcut }

pub type ValueSize = Int where 1 <= it <= max_size

// One number for each reading of a block.
pub type Column = [u64; block_size]

// Every pass covers whole vectors, so that none needs a scalar loop at its end. Whatever is past
// `count` is left over from earlier readings, and means nothing. Those lanes, and any whose reading
// a pass doesn't cover, have to run without panicking, which is why lanes use wrapping arithmetic.
pub type Block {
  pub readonly format: Format,
  pub readonly value_size: ValueSize,
  shuffle: Shuffle,
  decoder: Decoder,
  is_lossless: Bool,
  shortcut: Shortcut?,

  pub readonly count: Count = 0,
  pub readonly stored: [u8; max_size * block_size] = [0; max_size * block_size],
  words: Column = [0; block_size],
  // Each significand with its leading bit at bit 63. It's only set for a reading that's rounded.
  pub readonly tops: Column = [0; block_size],
  pub readonly bits: Column = [0; block_size],
  inexact: Marks = no_marks,
  missing: Marks = no_marks,
}

// Makes eight words out of a row of stored bytes. A word's bytes above the layout's size are zero.
type Shuffle { picks: [u8; 64] = [0; 64], keeps: [u8; 64] = [0; 64] }

pub fn Block.new(format: Format) -> Block {
  Block {
    format,
    value_size: format.layout.size(),
    shuffle: Shuffle(format.layout),
    decoder: Decoder(format.layout),
    is_lossless: is_lossless(format.layout),
    shortcut: ordinary.shortcut(format.layout),
  }
}

// Replaces the block's readings with these.
pub fn Block.convert(edit self, input: [u8]) {
  require input.size % @value_size == 0, input.size <= block_size * @value_size

  @count = input.size / @value_size
  @stored[..input.size].copy_from(input)
  gather(@shuffle, @stored, @value_size, edit @words)
  @missing = no_marks
  for code in @format.missing_words { mark_words(code, @words, @count, edit @missing) }
  if not @try_shortcut() { @convert_words() }
  for span in @format.missing_values { mark_values(span, @bits, @count, edit @missing) }

  marks.keep_first(@count, edit @inexact)
  marks.keep_first(@count, edit @missing)
  blank_out(@missing, edit @bits)
}

// Returns false unless every word is ordinary or is a code.
fn Block.try_shortcut(edit self) -> Bool {
  shortcut = @shortcut else return false
  var unusual = no_marks
  read_ordinary(shortcut, @words, @count, edit @tops, edit @bits, edit @inexact, edit unusual)
  marks.keep_first(@count, edit unusual)
  marks.is_within(unusual, @missing)
}

fn Block.convert_words(edit self) {
  var outcomes = [Outcome.exact; block_size]
  if @is_lossless {
    pack_all(@decoder, @words, edit @bits)
  } else {
    round_all(@decoder, @words, edit @tops, edit @bits, edit outcomes)
  }

  @inexact = find_inexact(outcomes)
}

pub fn Block.original(self, at: Place) -> Exact { @decoder.decode(@words[at]) }

// The readings that weren't carried over exactly.
pub inline fn Block.losses(self) -> Marks { marks.union(@inexact, @missing) }

// What became of a reading that's among the losses. Rounding never gives a NaN.
pub fn Block.loss(self, at: Place) -> Outcome {
  magnitude = @bits[at] & ~double.sign_bit
  if magnitude == double.nan { return :missing }
  if magnitude == double.infinity { return :overflow }
  if magnitude == 0 { :underflow } else { :rounded }
}

pub fn Block.has_inexact(self) -> Bool { @inexact.any(group => group != 0) }

// Calls `visit` for the first `count` places, and any others that share a vector with those.
pub inline fn each_lane(count: Count, visit: fn(Place)) {
  for group in 0..(count + 7) >> 3 {
    for k in 0..8 { visit(8 * group + k) }
  }
}

// Converts a run of any length in one block, as the program does.
pub fn convert(format: Format, input: [u8]) -> Batch {
  require input.size % format.layout.size() == 0
  tested claim same as plain_convert

  var block = Block(format), bits = List<u64>(), outcomes = List<Outcome>()
  for part in input.chunks(block_size * block.value_size) {
    block.convert(part)
    bits.extend(block.bits[..block.count])
    for at in 0..block.count {
      is_lost = (block.losses()[at / 64] >> (at % 64)) & 1 == 1
      outcomes.push(if is_lost { block.loss(at) } else { :exact })
    }
  }

  Batch { bits, outcomes }
}

fn Shuffle.new(layout: Layout) -> Shuffle {
  size = layout.size()
  var shuffle = Shuffle {}
  for rank, at in layout.order {
    for word in 0..8 {
      shuffle.picks[8 * word + size - 1 - rank] = u8(word * size + at)
      shuffle.keeps[8 * word + size - 1 - rank] = 0xff
    }
  }

  shuffle
}

simd fn gather(
  shuffle: Shuffle,
  stored: [u8; max_size * block_size],
  size: ValueSize,
  edit words: Column,
) {
  simd512.enable()
  for group in 0..block_size / 8 {
    source = stored[8 * group * size..][..64]
    var row = [u8(0); 64], shuffled = [u8(0); 64]
    for k in 0..64 { row[k] = source[k] }
    for k in 0..64 {
      shuffled[k] = row[Int(shuffle.picks[k] & 63)] & shuffle.keeps[k]
    }

    for k in 0..8 { words[8 * group + k] = shuffled.load_le64(8 * k) }
  }
}

// Whether every value of the layout is zero or is held exactly by a normal double.
fn is_lossless(layout: Layout) -> Bool {
  layout.precision() <= 53
    and layout.scale(layout.min_exponent()) >= -1022
    and layout.scale(layout.max_exponent()) <= 970
}

// These are the numbers for which `lane.pack` gives the plain version's answer.
pub proof fn lossless_values_can_be_packed(layout: Layout, word: u64) {
  require is_lossless(layout)
  claim layout.decode(word).significand <= 1 << 53
  claim -1022 <= layout.decode(word).scale <= 970
}

simd fn pack_all(decoder: Decoder, words: Column, edit bits: Column) {
  simd512.enable()
  for at, word in words {
    number = decoder.decode(word)
    bits[at] = with_sign(number, lane.pack(number.significand, number.scale))
  }
}

simd fn round_all(
  decoder: Decoder,
  words: [u64],
  edit tops: [u64],
  edit bits: [u64],
  edit outcomes: [Outcome],
) {
  require tops.size == words.size, bits.size == words.size, outcomes.size == words.size

  simd512.enable()
  for at, word in words {
    number = decoder.decode(word)
    tops[at] = lane.normalize(number.significand).0
    magnitude = lane.round(number.significand, number.scale)
    bits[at] = with_sign(number, magnitude.bits)
    outcomes[at] = magnitude.outcome
  }
}

inline fn with_sign(number: Exact, magnitude: u64) -> u64 {
  magnitude | (if number.is_negative { double.sign_bit } else { 0 })
}

simd fn find_inexact(outcomes: [Outcome; block_size]) -> Marks {
  claim every at in 0..block_size { is_marked(result, at) == (outcomes[at] is not :exact) }

  var inexact = no_marks
  for group in 0..inexact.size {
    invariant every at in 0..64 * group { is_marked(inexact, at) == (outcomes[at] is not :exact) }

    inexact[group] = masks.bitmask_x64(k => outcomes[64 * group + k] is not :exact)
  }

  inexact
}

simd fn read_ordinary(
  shortcut: Shortcut,
  words: Column,
  count: Count,
  edit tops: Column,
  edit bits: Column,
  edit rounded: Marks,
  edit unusual: Marks,
) {
  simd512.enable()
  match (shortcut.needs_shifts(), shortcut.needs_rounding()) {
    (false, false) => read_with(
      shortcut,
      false,
      false,
      words,
      count,
      edit tops,
      edit bits,
      edit rounded,
      edit unusual,
    )
    (false, true) => read_with(
      shortcut,
      false,
      true,
      words,
      count,
      edit tops,
      edit bits,
      edit rounded,
      edit unusual,
    )
    (true, false) => read_with(
      shortcut,
      true,
      false,
      words,
      count,
      edit tops,
      edit bits,
      edit rounded,
      edit unusual,
    )
    (true, true) => read_with(
      shortcut,
      true,
      true,
      words,
      count,
      edit tops,
      edit bits,
      edit rounded,
      edit unusual,
    )
  }
}

inline fn read_with(
  shortcut: Shortcut,
  shifts: Bool,
  rounds: Bool,
  words: Column,
  count: Count,
  edit tops: Column,
  edit bits: Column,
  edit rounded: Marks,
  edit unusual: Marks,
) {
  (rounded, unusual) = (no_marks, no_marks)
  for group in 0..(count + 63) >> 6 {
    var rounded_lanes = no_lanes, unusual_lanes = no_lanes
    for row in 0..8 {
      for k in 0..8 {
        at = 64 * group + 8 * row + k
        reading = shortcut.read(words[at], shifts, rounds)
        if rounds { tops[at] = reading.top }
        bits[at] = reading.bits
        marks.mark_lane(edit rounded_lanes, row, k, reading.is_rounded)
        marks.mark_lane(edit unusual_lanes, row, k, not reading.is_ordinary)
      }
    }

    marks.add_group(edit rounded, group, marks.join(rounded_lanes))
    marks.add_group(edit unusual, group, marks.join(unusual_lanes))
  }
}

simd fn mark_words(code: WordCode, words: Column, count: Count, edit missing: Marks) {
  claim every at in 0..count {
    is_marked(missing, at) == (is_marked(old missing, at) or code.matches(words[at]))
  }

  simd512.enable()
  marks.mark_where(count, edit missing, at => code.matches(words[at]))
}

simd fn mark_values(span: Span, bits: Column, count: Count, edit missing: Marks) {
  claim every at in 0..count {
    is_marked(missing, at) == (is_marked(old missing, at) or span.has(F64.from_bits(bits[at])))
  }

  simd512.enable()
  marks.mark_where(count, edit missing, at => span.has(F64.from_bits(bits[at])))
}

inline fn blank_out(missing: Marks, edit bits: Column) {
  claim every at in 0..block_size {
    bits[at] == if is_marked(missing, at) { double.nan } else { (old bits)[at] }
  }

  for group in 0..missing.size {
    invariant every at in 0..block_size {
      bits[at]
        == if is_marked(missing, at) and at < 64 * group { double.nan } else { (old bits)[at] }
    }

    var left = missing[group]
    while left != 0 {
      invariant every bit in 0..64 {
        if has_bit(left, bit) { has_bit(missing[group], bit) }
      }

      invariant every at in 0..block_size {
        is_done = at < 64 * group + 64 and not has_bit(left, at - 64 * group)
        bits[at] == if is_marked(missing, at) and is_done { double.nan } else { (old bits)[at] }
      }

      bits[64 * group + marks.take_first(edit left)] = double.nan
    }
  }
}
