// A format, which is a layout and its missing-value codes, and the plain way to convert from it.
import ./double { Converted }
import ./figure { Figure, Span }
import ./layout { Layout }

// The words that have these bits under this mask.
pub data WordCode { bits: u64, mask: u64 = u64.max_value() }

// Some doubles that a `missing value` stands for.
pub type ValueCode = either_zero | negative_zero | nonzero(NonzeroSpan)

// Every underflow becomes a zero and every overflow an infinity, so a code that had either would
// take in readings that are nowhere near it.
pub type NonzeroSpan = Span where it.low.is_finite(), it.high.is_finite(), not it.has(0.0)

// Why a figure can't be a `missing value`.
pub type Refusal = out_of_reach | near_zero_or_infinity

pub data Format {
  name: Text,
  layout: Layout,
  missing_words: List<WordCode> = [],
  // These are compared after rounding. That catches every unnormalized spelling of a code, and any
  // reading that would be written as one.
  missing_values: List<ValueCode> = [],
}

pub inline fn WordCode.matches(self, word: u64) -> Bool { word & @mask == @bits }

pub fn ValueCode.covers(self, bits: u64) -> Bool {
  match self {
    :either_zero => bits == 0 or bits == double.sign_bit
    :negative_zero => bits == double.sign_bit
    :nonzero(span) => span.has(F64.from_bits(bits))
  }
}

// Old programs often widened a single-precision code to a format of this many bytes.
const widened_size = 8

// All that a `missing value` stands for.
pub fn value_codes(written: Figure, layout: Layout) -> List<ValueCode> {
  // Widening refuses no code.
  claim fails == (stored_code(written, layout) fails _)

  // It adds only in eight bytes, and only the 24-bit neighbors' doubles that aren't zero or
  // infinite.
  claim every bits: u64 {
    if succeeds {
      is_widened = layout.size() == 8
        and 0 < bits % double.sign_bit < double.infinity
        and written.single_neighbors(layout).any(neighbor => neighbor.to_double().bits == bits)
      result.any(code => code.covers(bits))
        == (stored_code(written, layout).covers(bits) or is_widened)
    }
  }

  var codes: List<ValueCode> = [stored_code(written, layout)]
  if layout.size() != widened_size { return codes }
  neighbors = written.single_neighbors(layout)
  for done, neighbor in neighbors {
    // The prover can do without this, but only by a long search.
    invariant every bits: u64 {
      is_added = 0 < bits % double.sign_bit < double.infinity
        and neighbors[..done].any(earlier => earlier.to_double().bits == bits)
      codes.any(code => code.covers(bits))
        == (stored_code(written, layout).covers(bits) or is_added)
    }

    value = F64.from_bits(neighbor.to_double().bits)
    if NonzeroSpan.of(Span { low: value, high: value }) is some(span) { codes.push(:nonzero(span)) }
  }

  codes
}

// The code as it's stored with all of the layout's precision.
fn stored_code(written: Figure, layout: Layout) -> ValueCode {
  // A code of 0 covers both zeros, a code of -0 covers that one, and neither covers anything else.
  claim every bits: u64 {
    if succeeds and written.is_zero() {
      result.covers(bits) == (bits == double.sign_bit or (bits == 0 and not written.is_negative))
    }
  }

  // Any other code covers the finite doubles of its stored span, and none of them is a zero.
  claim every bits: u64 {
    if succeeds and not written.is_zero() {
      value = F64.from_bits(bits)
      result is :nonzero(_)
        and written.stored_span(layout) is some(span)
        and result.covers(bits) == (span.has(value) and value.is_finite())
    }
  }

  if written.is_zero() {
    if not written.is_negative { return :either_zero }
    if not layout.has_negative_zero() { fail Refusal.out_of_reach }
    return :negative_zero
  }

  stored = written.stored_span(layout) else fail Refusal.out_of_reach

  // A span can end one step past the layout's last value, where there's no neighbor to overflow.
  can_overflow = layout.largest(written.is_negative).to_double().outcome is :overflow
  covered = if can_overflow { stored } else { stored.finite_part() }
  :nonzero(NonzeroSpan.of(covered) else fail Refusal.near_zero_or_infinity)
}

// The plain version, which `rank` calls. The vector code of `convert` is proved to match it.
pub fn Format.convert_word(self, word: u64) -> Converted {
  claim never panics

  // A word that's a code gives no number, and no word gives a number that's a code.
  claim every code in @missing_words {
    if word & code.mask == code.bits { result.bits == double.nan }
  }

  claim every code in @missing_values { result.bits == double.nan or not code.covers(result.bits) }

  // Any other word is rounded, so no real reading is taken for a missing one.
  spec nearest = @layout.decode(word).to_double()
  claim if (every code in @missing_words { word & code.mask != code.bits })
      and (every code in @missing_values { not code.covers(nearest.bits) }) {
    result == nearest
  } else {
    result == Converted { bits: double.nan, outcome: :missing }
  }

  // Whatever the `missing value`s are, none hides an overflow, or a zero that it doesn't name.
  claim if result.outcome is :missing and not @missing_words.any(code => code.matches(word)) {
    nearest.outcome is not :overflow
      and (nearest.bits != 0 or @missing_values.any(code => code is :either_zero))
      and (nearest.bits != double.sign_bit
        or @missing_values.any(code => code is :either_zero | :negative_zero))
  }

  converted = @layout.decode(word).to_double()
  is_missing = @missing_words.any(code => code.matches(word))
    or @missing_values.any(code => code.covers(converted.bits))
  if is_missing { Converted { bits: double.nan, outcome: :missing } } else { converted }
}
