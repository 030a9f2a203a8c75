// Decimal figures as people write them, and the doubles that round to one.
part neighbors, proofs/neighbors

import big { Integer, Nat }

// The number ±digits × 10^exponent. It keeps its trailing zeros, since "3.20" says more than "3.2".
pub type Figure {
  pub readonly text: Text,
  pub readonly is_negative: Bool,
  digits: Nat,
  exponent: Int,
}

// The doubles from low to high, inclusive. A span that has either zero has both.
pub data Span { low: F64, high: F64 }

pub inline fn Span.has(self, value: F64) -> Bool { @low <= value and value <= @high }

pub fn Span.finite_part(self) -> Span {
  Span { low: max(@low, F64.min_value()), high: min(@high, F64.max_value()) }
}

// Reads a figure such as -12.50 or 1e30. Returns none if it isn't one, or is out of a double's
// range.
pub fn parse(text: Str) -> Figure? {
  unsigned = (text.strip_prefix("-") else text.trim_prefix("+")).lower_ascii()
  (mantissa, power) = unsigned.cut('e')
  (whole, after_point) = mantissa.cut('.')
  places = after_point else ""
  digits = try Nat.parse_decimal("{whole}{places}")
  exponent = Int(try i16.of(try (power else "0").to_int())) - places.size
  nearest = try decimal_to_double(digits.to_integer(), exponent)
  if nearest == 0.0 and not digits.is_zero() { return none }
  Figure { text, is_negative: text.starts_with("-"), digits, exponent }
}

pub fn Figure.is_zero(self) -> Bool { @digits.is_zero() }

// The values that round to this figure, which are within half a unit of its last digit.
pub fn Figure.rounding_span(self) -> Span {
  tenths = @digits.to_integer().mul_int(10)
  low = decimal_to_double(tenths.sub_int(5), @exponent - 1) else F64.min_value()
  high = decimal_to_double(tenths.add_int(5), @exponent - 1) else F64.max_value()
  @signed_span(low, high)
}

fn Figure.signed_span(self, low: F64, high: F64) -> Span {
  if @is_negative { Span { low: -high, high: -low } } else { Span { low, high } }
}

// Returns none if the number is too large for a double.
fn decimal_to_double(digits: Integer, exponent: Int) -> F64? {
  numerator = digits.mul(power_of_ten(max(exponent, 0)).to_integer())
  numerator.divide_to_float(power_of_ten(max(-exponent, 0)).to_integer())
}

fn power_of_ten(exponent: Size) -> Nat { Nat.from_u64(10).pow(exponent) }
