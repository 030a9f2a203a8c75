// Converts a run of readings with vector instructions, in three passes: shuffle the bytes into
// words, turn the words into doubles, and blank out the missing ones.
import cpu/simd512
import ./decoder { Decoder }
import ./double { Exact, Outcome }
import ./figure { Span }
import ./format { Batch, Format, WordCode, plain_convert }
import ./lane
import ./layout { Layout }

pub fn convert(format: Format, input: [u8]) -> Batch {
  require input.size % format.layout.size() == 0
  tested claim same as plain_convert

  words = gather(format.layout, input)
  var bits = List.filled(words.size, u64(0)), outcomes = List.filled(words.size, Outcome.exact)
  decoder = Decoder(format.layout)
  if is_lossless(format.layout) {
    pack_all(decoder, words, edit bits)
  } else {
    round_all(decoder, words, edit bits, edit outcomes)
  }

  for code in format.missing_words { blank_words(code, words, edit bits) }
  for span in format.missing_values { blank_values(span, edit bits) }
  mark_missing(bits, edit outcomes)
  Batch { bits, outcomes }
}

// One shuffle makes two words. A word's bytes above the layout's size are zero.
fn gather(layout: Layout, input: [u8]) -> List<u64> {
  size = layout.size()
  var picks = [u8(0); 16], keeps = [u8(0); 16]
  for rank, at in layout.order {
    for word in 0..2 {
      picks[8 * word + size - 1 - rank] = u8(word * size + at)
      keeps[8 * word + size - 1 - rank] = 0xff
    }
  }

  // The last shuffles would read past the input, so they read a padded copy of its end.
  count = input.size / size
  direct = max(input.size - 16, 0) / (2 * size) * 2
  var words = List.filled(count.round_up(2), u64(0))
  var tail = copy input[direct * size..]
  tail.grow_by(16, 0)
  shuffle(input, size, picks, keeps, edit words[..direct])
  shuffle(tail, size, picks, keeps, edit words[direct..])
  words.truncate(count)
  words
}

simd fn shuffle(input: [u8], size: Int, picks: [u8; 16], keeps: [u8; 16], edit words: [u64]) {
  require 1 <= size <= 8
  require words.is_empty() or (words.size - 2) * size + 16 <= input.size

  for pair in 0..words.size / 2 {
    source = input[2 * pair * size..][..16]
    var row = [u8(0); 16], shuffled = [u8(0); 16]
    for k in 0..16 { row[k] = source[k] }
    for k in 0..16 { shuffled[k] = row[Int(picks[k] & 15)] & keeps[k] }
    for k in 0..2 { words[2 * pair + k] = shuffled.load_le64(8 * k) }
  }
}

// Whether every value of the layout is zero or is held exactly by a normal double.
fn is_lossless(layout: Layout) -> Bool {
  layout.precision() <= 53
    and layout.scale(layout.min_exponent()) >= -1022
    and layout.scale(layout.max_exponent()) <= 970
}

// These are the numbers for which `lane.pack` gives the plain version's answer.
pub proof fn lossless_values_can_be_packed(layout: Layout, word: u64) {
  require is_lossless(layout)
  claim layout.decode(word).significand <= 1 << 53
  claim -1022 <= layout.decode(word).scale <= 970
}

simd fn pack_all(decoder: Decoder, words: [u64], edit bits: [u64]) {
  require bits.size == words.size

  simd512.enable()
  for at, word in words {
    number = decoder.decode(word)
    bits[at] = with_sign(number, lane.pack(number.significand, number.scale))
  }
}

simd fn round_all(decoder: Decoder, words: [u64], edit bits: [u64], edit outcomes: [Outcome]) {
  require bits.size == words.size, outcomes.size == words.size

  simd512.enable()
  for at, word in words {
    number = decoder.decode(word)
    magnitude = lane.round(number.significand, number.scale)
    bits[at] = with_sign(number, magnitude.bits)
    outcomes[at] = magnitude.outcome
  }
}

inline fn with_sign(number: Exact, magnitude: u64) -> u64 {
  magnitude | (if number.is_negative { double.sign_bit } else { 0 })
}

simd fn blank_words(code: WordCode, words: [u64], edit bits: [u64]) {
  require bits.size == words.size

  for at, word in words {
    bits[at] = if code.matches(word) { double.nan } else { bits[at] }
  }
}

simd fn blank_values(span: Span, edit bits: [u64]) {
  for edit value in bits {
    value = if span.has(F64.from_bits(value)) { double.nan } else { value }
  }
}

// Rounding never gives a NaN, so each one is a missing reading.
simd fn mark_missing(bits: [u64], edit outcomes: [Outcome]) {
  require outcomes.size == bits.size

  for at, value in bits {
    outcomes[at] = if value == double.nan { :missing } else { outcomes[at] }
  }
}
