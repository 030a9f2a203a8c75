// What a figure became when it was stored in a layout: its *neighbors* among the layout's values.
part of figure

import ./double { Exact }
import ./layout { Layout }

// Enough binary places for 64 significant bits of the smallest double.
const fixed_places = 1200

// The bits in a single-precision significand, counting any hidden bit.
const single_precision = 24

// A figure's magnitude times 2^fixed_places, cut off, and whether that's all of it.
type Binary { fixed: Nat, is_whole: Bool }

// A figure's magnitude, cut off at some scale, and whether that's all of it.
type Cut { low: Exact, is_held: Bool }

// If the figure falls between zero and the layout's smallest value, those two are its neighbors.
// `stored_span` leaves zero out, since a missing-value code mustn't take real zeros with it.
pub fn Figure.span_from_zero(self, layout: Layout) -> Span? {
  if @is_negative and layout.sign is none { return none }
  magnitude = decimal_to_double(@digits.to_integer(), @exponent) else panic("parse checked it")
  smallest = F64.from_bits(layout.smallest().to_double().bits)
  if not (0.0 < magnitude < smallest) { return none }
  @signed_span(0.0, min(smallest, F64.max_value()))  // A reading that overflows is no neighbor.
}

// What this figure became if it was stored in the layout and then converted. Some machines rounded
// and some cut off, so if the layout can't hold the figure, the span runs between its neighbors on
// both sides. Returns none if the figure is out of the layout's range.
pub fn Figure.stored_span(self, layout: Layout) -> Span? {
  // The span has the figure itself, however it's normalized.
  claim every number: Exact {
    if result is some(span) and @is_value_of(number) {
      span.has(F64.from_bits(number.to_double().bits))
    }
  }

  // If the figure falls between two normalized values, the span runs from the one to the other.
  claim every exponent in layout.min_exponent()..=layout.max_exponent() {
    every below: u64 {
      if result is some(span) and @falls_after(below, layout, exponent) {
        low = Exact { significand: below, scale: layout.scale(exponent) }
        identical(span, @span_between(low, next_up(low)))
      }
    }
  }

  if @is_zero() { return Span { low: 0.0, high: 0.0 } }
  if @is_negative and layout.sign is none { return none }

  // A fraction in two's complement reaches -1, so a negative power of two needs one bit less.
  binary = @in_binary()
  saves_a_bit = layout.reaches_one(@is_negative) and binary.is_power_of_two()
  exponent = normal_exponent(layout, binary.width() - Int(saves_a_bit))
  if exponent > layout.max_exponent() { return none }

  // If the figure is too small to normalize, it's stored at the smallest value's scale.
  smallest = layout.smallest()
  cut = binary.cut_at(max(layout.scale(exponent), smallest.scale))
  if cut.is_below(smallest) { return none }

  proof cut_gives_the_span(self, layout, binary, cut)
  @span_between(cut.low, cut.high())
}

// What this figure became if it was stored in single precision, and then widened to the layout.
// Those are its neighbors among the layout's normalized values that use only the significand's
// first 24 bits. It has none if 24 bits hold it, and only one if it's beyond all of those values.
pub fn Figure.single_neighbors(self, layout: Layout) -> List<Exact> {
  claim result.size <= 2
  claim if @is_zero() { result.is_empty() }

  // If the figure is one of those values it has no neighbors, and if it's between two it has both.
  claim every exponent in layout.min_exponent()..=layout.max_exponent() {
    every below: u64 {
      if @cuts_to_single(below, layout, exponent) {
        scale = layout.scale(exponent) + layout.precision() - 24
        low = Exact { is_negative: @is_negative, significand: below, scale }
        if @excess(below, scale) == 0 {
          result.is_empty()
        } else if exponent < layout.max_exponent() or below + 1 < 1 << 24 {
          result == [low, Exact { ..low, significand: below + 1 }]
        }
      }
    }
  }

  if @is_zero() { return [] }
  binary = @in_binary()
  exponent = normal_exponent(layout, binary.width())
  cut = binary.cut_at(layout.scale(exponent) + layout.precision() - single_precision)
  proof cut_gives_the_single(self, layout, binary, cut)
  if cut.is_held or exponent > layout.max_exponent() { return [] }

  least = layout.least_normal(single_precision)
  if cut.is_below(least) { return [@signed(least)] }

  is_last = exponent == layout.max_exponent() and cut.low.significand + 1 == 1 << single_precision
  if is_last and not layout.reaches_one(@is_negative) { return [@signed(cut.low)] }
  [@signed(cut.low), @signed(cut.high())]
}

fn Figure.in_binary(self) -> Binary {
  claim result.is_of(self)

  proof powers_are_shifts(fixed_places)
  numerator = @digits.mul(power_of_ten(max(@exponent, 0))).shl(fixed_places)
  fixed = numerator.div_rem(power_of_ten(max(-@exponent, 0))) else panic("10^n isn't zero")
  Binary { fixed: fixed.quotient, is_whole: fixed.remainder.is_zero() }
}

// The magnitude is from 2^(width - 1) up to 2^width.
fn Binary.width(self) -> Int { @fixed.bit_length() - fixed_places }

fn Binary.is_power_of_two(self) -> Bool {
  claim if result {
    @is_whole and @fixed.value() % (1 << (@fixed.bit_length() - 1)) == 0
  }

  proof powers_are_shifts(max(@fixed.bit_length() - 1, 0))
  @is_whole and @fixed.low_bits(@fixed.bit_length() - 1).is_zero()
}

// The scale has to leave at most 64 bits.
fn Binary.cut_at(self, scale: double.Scale) -> Cut {
  require scale >= -fixed_places
  claim result.low.scale == scale and result.is_of(self)

  dropped = fixed_places + scale
  proof powers_are_shifts(dropped)
  significand = @fixed.shr(dropped).to_u64() else panic("it fits the significand")
  Cut {
    low: Exact { significand, scale },
    is_held: @is_whole and @fixed.low_bits(dropped).is_zero(),
  }
}

// The neighbor above, which is `low` too if that's the figure itself.
fn Cut.high(self) -> Exact {
  if @is_held { @low } else { next_up(@low) }
}

// Both have to be as near to normalized as the layout allows, so that scales can be compared first.
fn Cut.is_below(self, other: Exact) -> Bool {
  @low.scale < other.scale or (@low.scale == other.scale and @low.significand < other.significand)
}

// The exponent that normalizes a number from 2^(width - 1) up to 2^width. It may be out of range.
fn normal_exponent(layout: Layout, width: Int) -> Int {
  (width - layout.precision() - layout.scale(0)).ceil_div(layout.digit_width)
}

fn next_up(number: Exact) -> Exact {
  significand = number.significand.checked_add(1)
    else return Exact { significand: 1, scale: number.scale + 64 }
  Exact { ..number, significand }
}

fn Figure.signed(self, magnitude: Exact) -> Exact {
  Exact { ..magnitude, is_negative: @is_negative }
}

fn Figure.span_between(self, low: Exact, high: Exact) -> Span {
  @signed_span(F64.from_bits(low.to_double().bits), F64.from_bits(high.to_double().bits))
}

// The rest of this file has the terms that the claims use.

// The figure's magnitude is this fraction of 2^-fixed_places.
spec fn Figure.numerator(self) -> Int {
  @digits.value() * big.power(10, max(@exponent, 0)) * (1 << fixed_places)
}

spec fn Figure.denominator(self) -> Int {
  claim result > 0

  big.power(10, max(-@exponent, 0))
}

// How far this multiple of 2^scale is above the figure's magnitude, in some small unit.
spec fn Figure.excess(self, significand: Int, scale: Int) -> Int {
  require scale >= -fixed_places

  significand * (1 << (fixed_places + scale)) * @denominator() - @numerator()
}

// No number with a lower scale is large enough for a double, unless it's zero.
spec fn Figure.is_value_of(self, number: Exact) -> Bool {
  if number.significand == 0 { return @digits.value() == 0 }
  number.scale >= -fixed_places
    and number.is_negative == @is_negative
    and @excess(number.significand, number.scale) == 0
}

// At this exponent, `below` is a normalized significand, and the figure is between it and the next.
spec fn Figure.falls_after(self, below: u64, layout: Layout, exponent: Int) -> Bool {
  opaque

  layout.min_exponent() < exponent <= layout.max_exponent()
    and layout.digit_width <= layout.precision()
    and 1 << (layout.precision() - layout.digit_width) <= below < 1 << layout.precision()
    and layout.scale(exponent) >= -fixed_places
    and @excess(below, layout.scale(exponent)) < 0 < @excess(below + 1, layout.scale(exponent))
}

// At this exponent, `below` is a normalized 24-bit significand, and the figure is from it up to the
// next.
spec fn Figure.cuts_to_single(self, below: u64, layout: Layout, exponent: Int) -> Bool {
  scale = layout.scale(exponent) + layout.precision() - 24
  layout.min_exponent() < exponent <= layout.max_exponent()
    and 1 << (24 - layout.digit_width) <= below < 1 << 24
    and scale >= -fixed_places
    and @excess(below, scale) <= 0 < @excess(below + 1, scale)
}
