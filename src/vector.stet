// Converts a block of readings with vector instructions, in three passes: shuffle the bytes into
// words, turn the words into doubles, and mark the missing ones.
part proofs/vector

import masks
import cpu/simd512
import ./archive { Stored }
import ./decoder { Decoder }
import ./double { Exact, Outcome }
import ./figure { Span }
import ./format { Format, ValueCode, WordCode }
import ./lane
import ./layout { Layout, max_size }
import ./marks { Count, Marks, Place, block_size, is_marked, no_lanes, no_marks }
import ./ordinary { Shortcut }

pub type ValueSize = Int where 1 <= it <= max_size

// One number for each reading of a block.
pub type BlockArray = [u64; block_size]

// Every pass covers whole vectors, so that none needs a scalar loop at its end. Whatever is past
// `count` is left over from earlier readings, and means nothing. Those lanes, and any whose reading
// a pass doesn't cover, have to run without panicking, which is why lanes use wrapping arithmetic.
pub type Block {
  pub readonly format: Format,
  pub readonly value_size: ValueSize,
  shuffle: Shuffle,
  decoder: Decoder,
  is_lossless: Bool,
  shortcut: Shortcut?,

  pub readonly count: Count = 0,
  pub readonly stored: [u8; max_size * block_size] = [0; max_size * block_size],
  words: BlockArray = [0; block_size],
  // Each significand with its leading bit at bit 63. It's only set for a reading that's rounded.
  pub readonly tops: BlockArray = [0; block_size],
  pub readonly bits: BlockArray = [0; block_size],
  inexact: Marks = no_marks,
  missing: Marks = no_marks,
}
  claim @value_size == @format.layout.size() and @shuffle.fits(@format.layout)
  claim @decoder == Decoder(@format.layout) and @is_lossless == is_lossless(@format.layout)
  claim @shortcut == ordinary.shortcut(@format.layout)

// Makes eight words out of a row of stored bytes. A word's bytes above the layout's size are zero.
type Shuffle { picks: [u8; 64] = [0; 64], keeps: [u8; 64] = [0; 64] }

pub fn Block.new(format: Format) -> Block {
  claim identical(result.format, format)
  claim never panics
  claim terminates

  Block {
    format,
    value_size: format.layout.size(),
    shuffle: Shuffle(format.layout),
    decoder: Decoder(format.layout),
    is_lossless: is_lossless(format.layout),
    shortcut: ordinary.shortcut(format.layout),
  }
}

// The bytes of a reading, as they were in the archive.
pub spec fn Block.bytes_of(self, at: Place) -> [u8] {
  @stored[at * @value_size..at * @value_size + @value_size]
}

// The block has all that the plain version makes of this reading.
pub spec fn Block.is_plain_at(self, at: Place) -> Bool {
  opaque

  word = @format.layout.word(@bytes_of(at))
  number = @format.layout.decode(word)
  plain = @format.convert_word(word)
  @bits[at] == plain.bits
    and is_marked(@losses(), at) == (plain.outcome is not :exact)
    and (plain.outcome is :exact or @loss(at) == plain.outcome)
    and @original(at) == number
    and (plain.outcome is not :rounded
      or (@has_inexact() and @tops[at] == lane.normalize(number.significand).0))
}

pub spec fn Block.is_plain(self) -> Bool {
  (every at in 0..@count { @is_plain_at(at) })
    and (every at in @count..block_size { not is_marked(@losses(), at) })
}

// The block's readings, if `index` others come before them.
pub spec fn Block.readings(self, index: Int) -> [Stored] {
  opaque

  claim result.size == @count
  claim every at in 0..@count {
    result[at] == Stored { index: index + at, bytes: @bytes_of(at) }
  }

  range_list(0, @count).map(at => Stored { index: index + at, bytes: @bytes_of(at) })
}

// Replaces the block's readings with these.
pub fn Block.convert(edit self, input: [u8]) {
  require input.size % @value_size == 0, input.size <= block_size * @value_size
  claim identical(@format, old @format) and @value_size == old @value_size
  claim @count * @value_size == input.size and @stored[..input.size] == input
  claim @is_plain()
  claim never panics
  claim terminates

  @count = input.size / @value_size
  @stored[..input.size].copy_from(input)
  gather(@shuffle, @stored, @value_size, edit @words)
  prove every at in 0..@count { @words[at] == @format.layout.word(@bytes_of(at)) } by {
    shuffles_as_the_plain_version(@shuffle, @format.layout, @stored, at, @words[at])
  }

  @missing = find_codes(@format.missing_words, @words, @count)
  if not @try_shortcut() { @convert_words() }
  mark_value_codes(@format.missing_values, @bits, @count, edit @missing)

  spec unblanked = @bits
  marks.keep_first(@count, edit @inexact)
  marks.keep_first(@count, edit @missing)
  blank_out(@missing, edit @bits)
  prove every at in 0..@count { @is_plain_at(at) } by { passes_add_up(self, at, unblanked[at]) }
}

// Returns false unless every word is ordinary or is a code.
fn Block.try_shortcut(edit self) -> Bool {
  claim identical(self, Block { ..old self, tops: @tops, bits: @bits, inexact: @inexact })
  claim if result {
    every at in 0..@count { is_marked(@missing, at) or @has_rounded(at) }
  }

  shortcut = @shortcut else return false
  var unusual = no_marks
  read_ordinary(shortcut, @words, @count, edit @tops, edit @bits, edit @inexact, edit unusual)
  prove every at in 0..@count { is_marked(unusual, at) or @has_rounded(at) } by {
    ordinary.reads_as_the_plain_version(
      @format.layout,
      @words[at],
      shortcut.needs_shifts(),
      shortcut.needs_rounding(),
    )
  }

  marks.keep_first(@count, edit unusual)
  marks.is_within(unusual, @missing)
}

fn Block.convert_words(edit self) {
  claim identical(self, Block { ..old self, tops: @tops, bits: @bits, inexact: @inexact })
  claim every at in 0..block_size { @has_rounded(at) }

  var outcomes = [Outcome.exact; block_size]
  if @is_lossless {
    pack_all(@decoder, @words, edit @bits)
    prove every at in 0..block_size {
      rounds_plainly(@format.layout.decode(@words[at]), @bits[at], @tops[at], false)
    } by {
      packs_plainly(@format.layout, @words[at], @tops[at])
    }
  } else {
    round_all(@decoder, @words, edit @tops, edit @bits, edit outcomes)
    prove every at in 0..block_size {
      rounds_plainly(
        @format.layout.decode(@words[at]),
        @bits[at],
        @tops[at],
        outcomes[at] is not :exact,
      )
    } by {
      decoder.decodes_as_the_plain_version(@format.layout, @words[at])
    }
  }

  @inexact = find_inexact(outcomes)
}

pub fn Block.original(self, at: Place) -> Exact { @decoder.decode(@words[at]) }

// The readings that weren't carried over exactly.
pub inline fn Block.losses(self) -> Marks { marks.union(@inexact, @missing) }

// What became of a reading that's among the losses. Rounding never gives a NaN.
pub fn Block.loss(self, at: Place) -> Outcome {
  magnitude = @bits[at] & ~double.sign_bit
  if magnitude == double.nan { return :missing }
  if magnitude == double.infinity { return :overflow }
  if magnitude == 0 { :underflow } else { :rounded }
}

pub inline fn Block.outcome(self, at: Place) -> Outcome {
  claim never panics
  claim if @is_plain_at(at) {
    result == @format.convert_word(@format.layout.word(@bytes_of(at))).outcome
  }

  is_lost = (@losses()[at / 64] >> (at % 64)) & 1 == 1
  if is_lost { @loss(at) } else { :exact }
}

pub fn Block.has_inexact(self) -> Bool { @inexact.any(group => group != 0) }

// Calls `visit` for the first `count` places, and any others that share a vector with those.
pub inline fn each_lane(count: Count, visit: fn(Int)) {
  for group in 0..(count + 7) >> 3 {
    for k in 0..8 { visit(8 * group + k) }
  }
}

fn Shuffle.new(layout: Layout) -> Shuffle {
  claim result.fits(layout)

  size = layout.size()
  var shuffle = Shuffle {}
  for lane_byte in 0..64 {
    (word, k) = (lane_byte / 8, lane_byte % 8)
    if k < size {
      shuffle.picks[lane_byte] = u8(word * size + layout.order[size - 1 - k])
      shuffle.keeps[lane_byte] = 0xff
    }
  }

  shuffle
}

simd fn gather(
  shuffle: Shuffle,
  stored: [u8; max_size * block_size],
  size: ValueSize,
  edit words: BlockArray,
) {
  claim every at in 0..block_size { shuffle.makes(words[at], stored, size, at) }

  simd512.enable()
  for group in 0..block_size / 8 {
    source = stored[8 * group * size..][..64]
    var row = [u8(0); 64], shuffled = [u8(0); 64]
    for k in 0..64 { row[k] = source[k] }
    for k in 0..64 {
      shuffled[k] = row[Int(shuffle.picks[k] & 63)] & shuffle.keeps[k]
    }

    prove every i in 0..64 { shuffled[i] == shuffle.byte(stored, 8 * group * size, i) }
    for k in 0..8 {
      invariant every at in 0..8 * group + k { shuffle.makes(words[at], stored, size, at) }

      proof loaded_word_has_bytes(shuffled, 8 * k)
      words[8 * group + k] = shuffled.load_le64(8 * k)
      prove shuffle.makes(words[8 * group + k], stored, size, 8 * group + k)
    }
  }
}

// Whether every value of the layout is zero or is held exactly by a normal double.
fn is_lossless(layout: Layout) -> Bool {
  layout.precision() <= 53
    and layout.scale(layout.min_exponent()) >= -1022
    and layout.scale(layout.max_exponent()) <= 970
}

simd fn pack_all(decoder: Decoder, words: BlockArray, edit bits: BlockArray) {
  claim every at in 0..block_size { bits[at] == pack_word(decoder, words[at]) }

  simd512.enable()
  for at, word in words { bits[at] = pack_word(decoder, word) }
}

inline fn pack_word(decoder: Decoder, word: u64) -> u64 {
  number = decoder.decode(word)
  with_sign(number, lane.pack(number.significand, number.scale))
}

simd fn round_all(
  decoder: Decoder,
  words: [u64],
  edit tops: [u64],
  edit bits: [u64],
  edit outcomes: [Outcome],
) {
  require tops.size == words.size, bits.size == words.size, outcomes.size == words.size
  claim every at in 0..words.size {
    rounds_plainly(decoder.decode(words[at]), bits[at], tops[at], outcomes[at] is not :exact)
  }

  simd512.enable()
  for at, word in words {
    number = decoder.decode(word)
    tops[at] = lane.normalize(number.significand).0
    magnitude = lane.round(number.significand, number.scale)
    bits[at] = with_sign(number, magnitude.bits)
    outcomes[at] = magnitude.outcome
  }
}

inline fn with_sign(number: Exact, magnitude: u64) -> u64 {
  magnitude | (if number.is_negative { double.sign_bit } else { 0 })
}

simd fn find_inexact(outcomes: [Outcome; block_size]) -> Marks {
  claim every at in 0..block_size { is_marked(result, at) == (outcomes[at] is not :exact) }

  var inexact = no_marks
  for group in 0..inexact.size {
    invariant every at in 0..64 * group { is_marked(inexact, at) == (outcomes[at] is not :exact) }

    inexact[group] = masks.bitmask_x64(k => outcomes[64 * group + k] is not :exact)
  }

  inexact
}

simd fn read_ordinary(
  shortcut: Shortcut,
  words: BlockArray,
  count: Count,
  edit tops: BlockArray,
  edit bits: BlockArray,
  edit rounded: Marks,
  edit unusual: Marks,
) {
  claim every at in 0..count {
    reading = shortcut.read(words[at], shortcut.needs_shifts(), shortcut.needs_rounding())
    keeps(reading, tops[at], bits[at], is_marked(rounded, at), is_marked(unusual, at))
  }

  simd512.enable()
  match (shortcut.needs_shifts(), shortcut.needs_rounding()) {
    (false, false) => read_with(
      shortcut,
      false,
      false,
      words,
      count,
      edit tops,
      edit bits,
      edit rounded,
      edit unusual,
    )
    (false, true) => read_with(
      shortcut,
      false,
      true,
      words,
      count,
      edit tops,
      edit bits,
      edit rounded,
      edit unusual,
    )
    (true, false) => read_with(
      shortcut,
      true,
      false,
      words,
      count,
      edit tops,
      edit bits,
      edit rounded,
      edit unusual,
    )
    (true, true) => read_with(
      shortcut,
      true,
      true,
      words,
      count,
      edit tops,
      edit bits,
      edit rounded,
      edit unusual,
    )
  }
}

inline fn read_with(
  shortcut: Shortcut,
  shifts: Bool,
  rounds: Bool,
  words: BlockArray,
  count: Count,
  edit tops: BlockArray,
  edit bits: BlockArray,
  edit rounded: Marks,
  edit unusual: Marks,
) {
  claim every at in 0..count {
    keeps(
      shortcut.read(words[at], shifts, rounds),
      tops[at],
      bits[at],
      is_marked(rounded, at),
      is_marked(unusual, at),
    )
  }

  spec readings = words.map(word => shortcut.read(word, shifts, rounds))
  (rounded, unusual) = (no_marks, no_marks)
  for group in 0..(count + 63) >> 6 {
    invariant every at in 0..block_size {
      is_marked(rounded, at) == (at < 64 * group and readings[at].is_rounded)
        and is_marked(unusual, at) == (at < 64 * group and not readings[at].is_ordinary)
    }

    var rounded_lanes = no_lanes, unusual_lanes = no_lanes
    for row in 0..8 {
      invariant stores(readings, 64 * group + 8 * row, tops, bits)
      invariant flags(
        readings,
        group,
        8 * row,
        marks.join(rounded_lanes),
        marks.join(unusual_lanes),
      )

      for k in 0..8 {
        invariant flags(
          readings,
          group,
          8 * row + k,
          marks.join(rounded_lanes),
          marks.join(unusual_lanes),
        )

        at = 64 * group + 8 * row + k
        reading = shortcut.read(words[at], shifts, rounds)
        prove reading == readings[at] and (rounds or not reading.is_rounded)
        if rounds { tops[at] = reading.top }
        bits[at] = reading.bits
        marks.mark_lane(edit rounded_lanes, row, k, reading.is_rounded)
        marks.mark_lane(edit unusual_lanes, row, k, not reading.is_ordinary)
      }
    }

    marks.add_group(edit rounded, group, marks.join(rounded_lanes))
    marks.add_group(edit unusual, group, marks.join(unusual_lanes))
  }
}

inline fn find_codes(codes: [WordCode], words: BlockArray, count: Count) -> Marks {
  claim every at in 0..count {
    is_marked(result, at) == codes.any(code => code.matches(words[at]))
  }

  var missing = no_marks
  for code in codes { mark_words(code, words, count, edit missing) }

  missing
}

inline fn mark_value_codes(
  codes: [ValueCode],
  bits: BlockArray,
  count: Count,
  edit missing: Marks,
) {
  claim every at in 0..count {
    is_marked(missing, at)
      == (is_marked(old missing, at) or codes.any(code => code.covers(bits[at])))
  }

  for code in codes {
    match code {
      :either_zero => mark_values(Span { low: 0.0, high: 0.0 }, bits, count, edit missing)
      :negative_zero => mark_words(WordCode { bits: double.sign_bit }, bits, count, edit missing)
      :nonzero(span) => mark_values(span, bits, count, edit missing)
    }
  }
}

simd fn mark_words(code: WordCode, words: BlockArray, count: Count, edit missing: Marks) {
  claim every at in 0..count {
    is_marked(missing, at) == (is_marked(old missing, at) or code.matches(words[at]))
  }

  simd512.enable()
  marks.mark_where(count, edit missing, at => code.matches(words[at]))
}

simd fn mark_values(span: Span, bits: BlockArray, count: Count, edit missing: Marks) {
  claim every at in 0..count {
    is_marked(missing, at) == (is_marked(old missing, at) or span.has(F64.from_bits(bits[at])))
  }

  simd512.enable()
  marks.mark_where(count, edit missing, at => span.has(F64.from_bits(bits[at])))
}

inline fn blank_out(missing: Marks, edit bits: BlockArray) {
  claim every at in 0..block_size {
    bits[at] == if is_marked(missing, at) { double.nan } else { (old bits)[at] }
  }

  for group in 0..missing.size {
    var left = missing[group]
    while left != 0 {
      invariant every bit in 0..64 {
        if has_bit(left, bit) { has_bit(missing[group], bit) }
      }

      invariant every at in 0..block_size {
        is_done = at < 64 * group + 64 and not has_bit(left, at - 64 * group)
        bits[at] == if is_marked(missing, at) and is_done { double.nan } else { (old bits)[at] }
      }

      decreases left

      bits[64 * group + marks.take_first(edit left)] = double.nan
    }
  }
}
