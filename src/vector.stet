// Converts a block of readings with vector instructions, in three passes: shuffle the bytes into
// words, turn the words into doubles, and blank out the missing ones.
import masks
import cpu/simd512
import ./decoder { Decoder }
import ./double { Exact, Outcome }
import ./figure { Span }
import ./format { Batch, Format, WordCode, plain_convert }
import ./lane
import ./layout { Layout, max_size }

// Few enough readings that a block stays in the processor's nearest cache between passes.
pub const block_size = 128

pub type Count = Int where 0 <= it <= block_size
pub type Place = Int where 0 <= it < block_size
pub type ValueSize = Int where 1 <= it <= max_size

// One number for each reading of a block.
pub type Column = [u64; block_size]

// One bit for each reading of a block.
pub type Marks = [u64; block_size / 64]

// Every pass covers the whole block, so that none needs a scalar loop at its end. Whatever is past
// `count` is left over from earlier readings, and means nothing.
pub type Block {
  pub readonly format: Format,
  pub readonly value_size: ValueSize,
  shuffle: Shuffle,
  decoder: Decoder,
  is_lossless: Bool,

  pub readonly count: Count = 0,
  pub readonly stored: [u8; max_size * block_size] = [0; max_size * block_size],
  words: Column = [0; block_size],
  // Each significand with its leading bit at bit 63. It's only set for a reading that's rounded.
  pub readonly tops: Column = [0; block_size],
  pub readonly bits: Column = [0; block_size],
  pub readonly outcomes: [Outcome; block_size] = [Outcome.exact; block_size],
  pub readonly lossy: Marks = [0; block_size / 64],
}

// Makes eight words out of a row of stored bytes. A word's bytes above the layout's size are zero.
type Shuffle { picks: [u8; 64] = [0; 64], keeps: [u8; 64] = [0; 64] }

pub fn Block.new(format: Format) -> Block {
  Block {
    format,
    value_size: format.layout.size(),
    shuffle: Shuffle(format.layout),
    decoder: Decoder(format.layout),
    is_lossless: is_lossless(format.layout),
  }
}

// Replaces the block's readings with these.
pub fn Block.convert(edit self, input: [u8]) {
  require input.size % @value_size == 0, input.size <= block_size * @value_size

  @count = input.size / @value_size
  @stored[..input.size].copy_from(input)
  gather(@shuffle, @stored, @value_size, edit @words)
  if @is_lossless {
    pack_all(@decoder, @words, edit @bits)
    @outcomes.fill(:exact)
  } else {
    round_all(@decoder, @words, edit @tops, edit @bits, edit @outcomes)
  }

  for code in @format.missing_words { blank_words(code, @words, edit @bits) }
  for span in @format.missing_values { blank_values(span, edit @bits) }
  @lossy = find_losses(@bits, edit @outcomes, @count)
}

pub fn Block.original(self, at: Place) -> Exact { @decoder.decode(@words[at]) }
pub simd fn Block.loss_count(self) -> Size { @lossy.sum(marks => marks.count_ones()) }

pub fn Block.has_rounded(self) -> Bool { not @is_lossless and @outcomes[..@count].has(:rounded) }

// Calls `visit` for the first `count` places, and any others that share a vector with those.
pub inline fn each_lane(count: Count, visit: fn(Place)) {
  for group in 0..(count + 7) >> 3 {
    for k in 0..8 { visit(8 * group + k) }
  }
}

// Calls `visit` for each reading that wasn't carried over exactly, in order.
pub inline fn Block.each_loss(self, visit: fn(Place)) {
  for group, marks in @lossy {
    var left = marks
    while left != 0 {
      visit(64 * group + masks.first_set_bit(left))
      left = masks.clear_first_set_bit(left)
    }
  }
}

// Converts a run of any length in one block, as the program does.
pub fn convert(format: Format, input: [u8]) -> Batch {
  require input.size % format.layout.size() == 0
  tested claim same as plain_convert

  var block = Block(format), bits = List<u64>(), outcomes = List<Outcome>()
  for part in input.chunks(block_size * block.value_size) {
    block.convert(part)
    start = bits.size
    bits.extend(block.bits[..block.count])
    outcomes.grow_by(block.count, :exact)
    block.each_loss(at => { outcomes[start + at] = block.outcomes[at] })
  }

  Batch { bits, outcomes }
}

fn Shuffle.new(layout: Layout) -> Shuffle {
  size = layout.size()
  var shuffle = Shuffle {}
  for rank, at in layout.order {
    for word in 0..8 {
      shuffle.picks[8 * word + size - 1 - rank] = u8(word * size + at)
      shuffle.keeps[8 * word + size - 1 - rank] = 0xff
    }
  }

  shuffle
}

simd fn gather(
  shuffle: Shuffle,
  stored: [u8; max_size * block_size],
  size: ValueSize,
  edit words: Column,
) {
  simd512.enable()
  for group in 0..block_size / 8 {
    source = stored[8 * group * size..][..64]
    var row = [u8(0); 64], shuffled = [u8(0); 64]
    for k in 0..64 { row[k] = source[k] }
    for k in 0..64 {
      shuffled[k] = row[Int(shuffle.picks[k] & 63)] & shuffle.keeps[k]
    }

    for k in 0..8 { words[8 * group + k] = shuffled.load_le64(8 * k) }
  }
}

// Whether every value of the layout is zero or is held exactly by a normal double.
fn is_lossless(layout: Layout) -> Bool {
  layout.precision() <= 53
    and layout.scale(layout.min_exponent()) >= -1022
    and layout.scale(layout.max_exponent()) <= 970
}

// These are the numbers for which `lane.pack` gives the plain version's answer.
pub proof fn lossless_values_can_be_packed(layout: Layout, word: u64) {
  require is_lossless(layout)
  claim layout.decode(word).significand <= 1 << 53
  claim -1022 <= layout.decode(word).scale <= 970
}

simd fn pack_all(decoder: Decoder, words: Column, edit bits: Column) {
  simd512.enable()
  for at, word in words {
    number = decoder.decode(word)
    bits[at] = with_sign(number, lane.pack(number.significand, number.scale))
  }
}

simd fn round_all(
  decoder: Decoder,
  words: [u64],
  edit tops: [u64],
  edit bits: [u64],
  edit outcomes: [Outcome],
) {
  require tops.size == words.size, bits.size == words.size, outcomes.size == words.size

  simd512.enable()
  for at, word in words {
    number = decoder.decode(word)
    tops[at] = lane.normalize(number.significand).0
    magnitude = lane.round(number.significand, number.scale)
    bits[at] = with_sign(number, magnitude.bits)
    outcomes[at] = magnitude.outcome
  }
}

inline fn with_sign(number: Exact, magnitude: u64) -> u64 {
  magnitude | (if number.is_negative { double.sign_bit } else { 0 })
}

simd fn blank_words(code: WordCode, words: Column, edit bits: Column) {
  simd512.enable()
  for at, word in words {
    bits[at] = if code.matches(word) { double.nan } else { bits[at] }
  }
}

simd fn blank_values(span: Span, edit bits: Column) {
  simd512.enable()
  for edit value in bits {
    value = if span.has(F64.from_bits(value)) { double.nan } else { value }
  }
}

simd fn find_losses(bits: [u64], edit outcomes: [Outcome], count: Count) -> Marks {
  require bits.size == outcomes.size, outcomes.size >= block_size

  // Rounding never gives a NaN, so each one is a missing reading.
  simd512.enable()
  for at, value in bits {
    outcomes[at] = if value == double.nan { :missing } else { outcomes[at] }
  }

  var lossy = [u64(0); block_size / 64]
  for group in 0..count.ceil_div(64) {
    start = 64 * group
    marks = masks.bitmask_x64(k => outcomes[start + k] is not :exact)
    lossy[group] = marks & (u64.max_value() >> max(start + 64 - count, 0))
  }

  lossy
}
