// Decimal figures as people write them, and the doubles that one can stand for.
import big { Integer, Nat }
import ./double { Exact }
import ./layout { Layout }

// The number ±digits × 10^exponent. It keeps its trailing zeros, since "3.20" says more than "3.2".
pub type Figure { pub readonly text: Text, is_negative: Bool, digits: Nat, exponent: Int }

// The doubles from low to high, inclusive.
pub data Span { low: F64, high: F64 }

pub inline fn Span.has(self, value: F64) -> Bool { @low <= value and value <= @high }

// Reads a figure such as -12.50 or 1e30. Returns none if it isn't one, or is out of a double's
// range.
pub fn parse(text: Str) -> Figure? {
  unsigned = (text.strip_prefix("-") else text.trim_prefix("+")).lower_ascii()
  (mantissa, power) = unsigned.cut('e')
  (whole, after_point) = mantissa.cut('.')
  places = after_point else ""
  digits = try Nat.parse_decimal("{whole}{places}")
  exponent = Int(try i16.of(try (power else "0").to_int())) - places.size
  nearest = try decimal_to_double(digits.to_integer(), exponent)
  if nearest == 0.0 and not digits.is_zero() { return none }
  Figure { text, is_negative: text.starts_with("-"), digits, exponent }
}

// The values that round to this figure, which are within half a unit of its last digit.
pub fn Figure.rounding_span(self) -> Span {
  tenths = @digits.to_integer().mul_int(10)
  low = decimal_to_double(tenths.sub_int(5), @exponent - 1) else F64.min_value()
  high = decimal_to_double(tenths.add_int(5), @exponent - 1) else F64.max_value()
  @signed_span(low, high)
}

// Enough binary places for 64 significant bits of the smallest double.
const fixed_places = 1200

// What this figure became if it was stored in the layout and then converted. Some machines rounded
// and some cut off, so if the layout can't hold the figure, the span runs between its neighbors on
// both sides. Returns none if the figure is out of the layout's range.
pub fn Figure.stored_span(self, layout: Layout) -> Span? {
  if @digits.is_zero() { return Span { low: 0.0, high: 0.0 } }
  if @is_negative and layout.sign is none { return none }

  numerator = @digits.mul(power_of_ten(max(@exponent, 0))).shl(fixed_places)
  fixed = numerator.div_rem(power_of_ten(max(-@exponent, 0))) else panic("10^n isn't zero")

  // A fraction in two's complement reaches -1, so a negative power of two needs one bit less.
  is_power_of_two = fixed.quotient.count_ones() == 1 and fixed.remainder.is_zero()
  saves_a_bit = @is_negative and is_power_of_two and layout.fraction_coding() is :twos_complement
  width = fixed.quotient.bit_length() - fixed_places - Int(saves_a_bit)
  scale = try finest_scale(layout, width)
  below = fixed.quotient.shr(fixed_places + scale).to_u64() else panic("it fits the significand")
  if below == 0 { return none }

  is_held = fixed.remainder.is_zero() and fixed.quotient.low_bits(fixed_places + scale).is_zero()
  low = Exact { significand: below, scale }
  high = if is_held { low } else { next_up(low) }
  @signed_span(F64.from_bits(low.to_double().bits), F64.from_bits(high.to_double().bits))
}

// The scale at which the layout normalizes a number from 2^(width - 1) up to 2^width, if it can.
fn finest_scale(layout: Layout, width: Int) -> double.Scale? {
  needed = width - layout.precision()
  exponent = (needed - layout.scale(0)).ceil_div(layout.digit_width)
  if exponent > layout.max_exponent() { return none }

  lowest = layout.min_exponent()
  match layout.hidden_bit {
    none => layout.scale(max(exponent, lowest))
    some(:subnormal) => layout.scale(max(exponent, lowest + 1))
    some(:zero) => if exponent > lowest { layout.scale(exponent) } else { none }
    some(:zero_or_ordinary) => if exponent >= lowest { layout.scale(exponent) } else { none }
  }
}

fn next_up(number: Exact) -> Exact {
  significand = number.significand.checked_add(1)
    else return Exact { significand: 1, scale: number.scale + 64 }
  Exact { ..number, significand }
}

fn Figure.signed_span(self, low: F64, high: F64) -> Span {
  if @is_negative { Span { low: -high, high: -low } } else { Span { low, high } }
}

// Returns none if the number is too large for a double.
fn decimal_to_double(digits: Integer, exponent: Int) -> F64? {
  numerator = digits.mul(power_of_ten(max(exponent, 0)).to_integer())
  numerator.divide_to_float(power_of_ten(max(-exponent, 0)).to_integer())
}

fn power_of_ten(exponent: Size) -> Nat { Nat.from_u64(10).pow(exponent) }
