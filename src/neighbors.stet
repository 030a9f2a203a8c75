// What a figure became when it was stored in a layout: its *neighbors* among the layout's values.
part of figure

import ./double { Exact }
import ./layout { Layout }

// If the figure falls between zero and the layout's smallest value, those two are its neighbors.
// `stored_span` leaves zero out, since a missing-value code mustn't take real zeros with it.
pub fn Figure.span_from_zero(self, layout: Layout) -> Span? {
  if @is_negative and layout.sign is none { return none }
  magnitude = decimal_to_double(@digits.to_integer(), @exponent) else panic("parse checked it")
  smallest = F64.from_bits(layout.smallest().to_double().bits)
  if not (0.0 < magnitude < smallest) { return none }
  @signed_span(0.0, min(smallest, F64.max_value()))  // A reading that overflows is no neighbor.
}

// Enough binary places for 64 significant bits of the smallest double.
const fixed_places = 1200

// What this figure became if it was stored in the layout and then converted. Some machines rounded
// and some cut off, so if the layout can't hold the figure, the span runs between its neighbors on
// both sides. Returns none if the figure is out of the layout's range.
pub fn Figure.stored_span(self, layout: Layout) -> Span? {
  // The span has the figure itself, however it's normalized.
  claim every number: Exact {
    if result is some(span) and @is_value_of(number) {
      span.has(F64.from_bits(number.to_double().bits))
    }
  }

  // If the figure falls between two normalized values, the span runs from the one to the other.
  claim every exponent in layout.min_exponent()..=layout.max_exponent() {
    every below: u64 {
      if result is some(span) and @falls_after(below, layout, exponent) {
        low = Exact { significand: below, scale: layout.scale(exponent) }
        identical(span, @span_between(low, next_up(low)))
      }
    }
  }

  if @digits.is_zero() { return Span { low: 0.0, high: 0.0 } }

  if @is_negative and layout.sign is none { return none }
  (fixed, is_whole) = @in_fixed_places()
  if fixed.is_zero() { return none }

  // A fraction in two's complement reaches -1, so a negative power of two needs one bit less.
  is_power_of_two = is_whole and fixed.low_bits(fixed.bit_length() - 1).is_zero()
  saves_a_bit = is_power_of_two and layout.reaches_one(@is_negative)
  width = fixed.bit_length() - fixed_places - Int(saves_a_bit)
  scale = try finest_scale(layout, width)
  cut = fixed.shr(fixed_places + scale).to_u64() else panic("it fits the significand")
  smallest = layout.smallest()
  if cut == 0 or (scale == smallest.scale and cut < smallest.significand) { return none }

  is_held = is_whole and fixed.low_bits(fixed_places + scale).is_zero()
  low = Exact { significand: cut, scale }
  high = if is_held { low } else { next_up(low) }
  proof {
    powers_are_shifts(fixed_places + scale)
    powers_are_shifts(fixed.bit_length())
    brackets_the_figure(self, fixed.value(), is_whole, low, high)
  }

  prove every number: Exact {
    if @is_value_of(number) {
      @span_between(low, high).has(F64.from_bits(number.to_double().bits))
    }
  } by {
    span_has_the_figure(self, low, high, number)
  }

  prove every exponent in layout.min_exponent()..=layout.max_exponent() {
    every below: u64 {
      if @falls_after(below, layout, exponent) {
        scale == layout.scale(exponent) and cut == below and not is_held
      }
    }
  } by {
    finds_its_exponent(self, layout, fixed.value(), is_whole, fixed.bit_length(), exponent, below)
  }

  @span_between(low, high)
}

// The bits in a single-precision significand, counting any hidden bit.
const single_precision = 24

// What this figure became if it was stored in single precision, and then widened to the layout.
// Those are its neighbors among the layout's normalized values that use only the significand's
// first 24 bits. It has none if 24 bits hold it, and only one if it's beyond all of those values.
pub fn Figure.single_neighbors(self, layout: Layout) -> List<Exact> {
  claim result.size <= 2
  claim if @is_zero() { result.is_empty() }

  // If the figure is one of those values it has no neighbors, and if it's between two it has both.
  claim every exponent in layout.min_exponent()..=layout.max_exponent() {
    every below: u64 {
      if @cuts_to_single(below, layout, exponent) {
        scale = layout.scale(exponent) + layout.precision() - 24
        low = Exact { is_negative: @is_negative, significand: below, scale }
        if @excess(below, scale) == 0 {
          result.is_empty()
        } else if exponent < layout.max_exponent() or below + 1 < 1 << 24 {
          result == [low, Exact { ..low, significand: below + 1 }]
        }
      }
    }
  }

  (fixed, is_whole) = @in_fixed_places()
  length = fixed.bit_length()
  prove every exponent in layout.min_exponent()..=layout.max_exponent() {
    every below: u64 {
      if @cuts_to_single(below, layout, exponent) {
        normal_exponent(layout, length - fixed_places) == exponent
          and @cuts_at(
            fixed.value(),
            is_whole,
            below,
            layout.scale(exponent) + layout.precision() - 24,
          )
      }
    }
  } by {
    finds_its_single(self, layout, fixed.value(), is_whole, length, exponent, below)
  }

  if fixed.is_zero() { return [] }
  exponent = normal_exponent(layout, length - fixed_places)
  scale = single_scale(layout, exponent)
  proof powers_are_shifts(max(fixed_places + scale, 0))
  is_held = is_whole and fixed.low_bits(fixed_places + scale).is_zero()
  if is_held or exponent > layout.max_exponent() { return [] }

  lowest = layout.min_exponent() + Int(layout.hidden_bit is some(:zero | :subnormal))
  least = Exact {
    is_negative: @is_negative,
    significand: (u64(1) << (single_precision - layout.digit_width))
      + u64(layout.hidden_bit == :zero_or_ordinary),
    scale: single_scale(layout, lowest),
  }

  cut = fixed.shr(fixed_places + scale).to_u64() else panic("it fits in 24 bits")
  if exponent < lowest or (exponent == lowest and cut < least.significand) { return [least] }

  low = Exact { is_negative: @is_negative, significand: cut, scale }
  is_last = exponent == layout.max_exponent() and cut + 1 == 1 << single_precision
  if is_last and not layout.reaches_one(@is_negative) { [low] } else { [low, next_up(low)] }
}

// At this exponent, the significand's 24th bit is worth 2^scale.
fn single_scale(layout: Layout, exponent: Int) -> double.Scale {
  layout.scale(exponent) + layout.precision() - single_precision
}

// The figure's magnitude times 2^fixed_places, cut off, and whether that's all of it.
fn Figure.in_fixed_places(self) -> (Nat, Bool) {
  claim result.0.value() == @numerator() / @denominator()
  claim result.1 == (@numerator() % @denominator() == 0)

  proof powers_are_shifts(fixed_places)
  numerator = @digits.mul(power_of_ten(max(@exponent, 0))).shl(fixed_places)
  fixed = numerator.div_rem(power_of_ten(max(-@exponent, 0))) else panic("10^n isn't zero")
  (fixed.quotient, fixed.remainder.is_zero())
}

fn Figure.span_between(self, low: Exact, high: Exact) -> Span {
  @signed_span(F64.from_bits(low.to_double().bits), F64.from_bits(high.to_double().bits))
}

// The figure's magnitude is this fraction of 2^-fixed_places.
spec fn Figure.numerator(self) -> Int {
  @digits.value() * big.power(10, max(@exponent, 0)) * (1 << fixed_places)
}

spec fn Figure.denominator(self) -> Int {
  claim result > 0

  big.power(10, max(-@exponent, 0))
}

// How far this multiple of 2^scale is above the figure's magnitude, in some small unit.
spec fn Figure.excess(self, significand: Int, scale: Int) -> Int {
  require scale >= -fixed_places

  significand * (1 << (fixed_places + scale)) * @denominator() - @numerator()
}

// No number with a lower scale is large enough for a double, unless it's zero.
spec fn Figure.is_value_of(self, number: Exact) -> Bool {
  if number.significand == 0 { return @digits.value() == 0 }
  number.scale >= -fixed_places
    and number.is_negative == @is_negative
    and @excess(number.significand, number.scale) == 0
}

// At this exponent, `below` is a normalized significand, and the figure is between it and the next.
spec fn Figure.falls_after(self, below: u64, layout: Layout, exponent: Int) -> Bool {
  opaque

  layout.min_exponent() < exponent <= layout.max_exponent()
    and layout.digit_width <= layout.precision()
    and 1 << (layout.precision() - layout.digit_width) <= below < 1 << layout.precision()
    and layout.scale(exponent) >= -fixed_places
    and @excess(below, layout.scale(exponent)) < 0 < @excess(below + 1, layout.scale(exponent))
}

// At this exponent, `below` is a normalized 24-bit significand, and the figure is from it up to the
// next.
spec fn Figure.cuts_to_single(self, below: u64, layout: Layout, exponent: Int) -> Bool {
  scale = layout.scale(exponent) + layout.precision() - 24
  layout.min_exponent() < exponent <= layout.max_exponent()
    and 1 << (24 - layout.digit_width) <= below < 1 << 24
    and scale >= -fixed_places
    and @excess(below, scale) <= 0 < @excess(below + 1, scale)
}

// The exponent that normalizes a number from 2^(width - 1) up to 2^width. It may be out of range.
fn normal_exponent(layout: Layout, width: Int) -> Int {
  (width - layout.precision() - layout.scale(0)).ceil_div(layout.digit_width)
}

// The scale at which the layout normalizes such a number, if it can.
fn finest_scale(layout: Layout, width: Int) -> double.Scale? {
  exponent = normal_exponent(layout, width)
  if exponent > layout.max_exponent() { return none }

  lowest = layout.min_exponent()
  match layout.hidden_bit {
    none => layout.scale(max(exponent, lowest))
    some(:subnormal) => layout.scale(max(exponent, lowest + 1))
    some(:zero) => if exponent > lowest { layout.scale(exponent) } else { none }
    some(:zero_or_ordinary) => if exponent >= lowest { layout.scale(exponent) } else { none }
  }
}

fn next_up(number: Exact) -> Exact {
  significand = number.significand.checked_add(1)
    else return Exact { significand: 1, scale: number.scale + 64 }
  Exact { ..number, significand }
}
