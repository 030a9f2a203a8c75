// A format, which is a layout and its missing-value codes, and the plain way to convert from it.
import ./double { Converted, Outcome }
import ./figure { Span }
import ./layout { Layout }

// The words that have these bits under this mask.
pub data WordCode { bits: u64, mask: u64 = u64.max_value() }

pub data Format {
  name: Text,
  layout: Layout,
  missing_words: List<WordCode> = [],
  // These are compared after rounding. That catches every unnormalized spelling of a code, and any
  // reading that would be written as one.
  missing_values: List<Span> = [],
}

// A run of converted readings: each one's double, and what became of it.
pub data Batch { bits: List<u64>, outcomes: List<Outcome> } where bits.size == outcomes.size

pub inline fn WordCode.matches(self, word: u64) -> Bool { word & @mask == @bits }

pub fn Format.convert_word(self, word: u64) -> Converted {
  claim never panics

  // A word that's a code gives no number, and no word gives a number that's a code.
  claim every code in @missing_words {
    if word & code.mask == code.bits { result.bits == double.nan }
  }

  claim every span in @missing_values {
    result.bits == double.nan or not (span.low <= F64.from_bits(result.bits) <= span.high)
  }

  // Any other word is rounded, so no real reading is taken for a missing one.
  spec nearest = @layout.decode(word).to_double()
  claim if (every code in @missing_words { word & code.mask != code.bits })
      and (every span in @missing_values {
        not (span.low <= F64.from_bits(nearest.bits) <= span.high)
      }) {
    result == nearest
  } else {
    result == Converted { bits: double.nan, outcome: :missing }
  }

  converted = @layout.decode(word).to_double()
  is_missing = @missing_words.any(code => code.matches(word))
    or @missing_values.any(span => span.has(F64.from_bits(converted.bits)))
  if is_missing { Converted { bits: double.nan, outcome: :missing } } else { converted }
}

// The bytes of the reading that has `at` others before it in the input.
pub spec fn Format.bytes_at(self, input: [u8], at: Int) -> [u8] {
  require 0 <= at < input.size / @layout.size()
  claim result.size == @layout.size()

  input[at * @layout.size()..at * @layout.size() + @layout.size()]
}

pub spec fn Format.converted_at(self, input: [u8], at: Int) -> Converted {
  opaque

  require 0 <= at < input.size / @layout.size()

  @convert_word(@layout.word(@bytes_at(input, at)))
}

// The lists have the input's first `count` readings, each once and in order.
pub spec fn Format.gives(self, input: [u8], count: Int, bits: [u64], outcomes: [Outcome]) -> Bool {
  count <= input.size / @layout.size()
    and bits.size == count
    and outcomes.size == count
    and every at in 0..count {
      bits[at] == @converted_at(input, at).bits and outcomes[at] == @converted_at(input, at).outcome
    }
}

pub fn plain_convert(format: Format, input: [u8]) -> Batch {
  require input.size % format.layout.size() == 0
  claim format.gives(input, input.size / format.layout.size(), result.bits, result.outcomes)

  size = format.layout.size()
  var bits = List<u64>(), outcomes = List<Outcome>()
  for at in 0..input.size / size {
    converted = format.convert_word(format.layout.word(input[at * size..][..size]))
    prove converted == format.converted_at(input, at)
    bits.push(converted.bits)
    outcomes.push(converted.outcome)
  }

  Batch { bits, outcomes }
}
