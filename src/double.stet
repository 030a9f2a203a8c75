// Exact binary numbers, and the plain way to round one to an IEEE 754 double. Doubles are handled
// as their bits, so that the two zeros stay apart and "the same" means bit for bit.
part proofs/double

pub const sign_bit: u64 = 0x8000_0000_0000_0000
pub const infinity: u64 = 0x7ff0_0000_0000_0000
pub const nan: u64 = 0x7ff8_0000_0000_0000

// A finite double is a whole number of up to 53 bits, times two to a power in this range.
const precision = 53
const min_scale = -1074
const max_scale = 971

pub type Scale = Int where -(1 << 40) <= it <= 1 << 40

// The number ±significand × 2^scale.
pub data Exact { is_negative: Bool = false, significand: u64, scale: Scale }

// What became of a reading.
pub type Outcome =
  | exact
  | rounded
  | underflow  // It isn't zero, but was rounded to zero.
  | overflow   // It was rounded to infinity.
  | missing    // It's a missing-value code, and became a NaN.

pub data Converted { bits: u64, outcome: Outcome }

// Rounds to the nearest double, with ties to even.
pub fn Exact.to_double(self) -> Converted {
  spec magnitude_bits = result.bits % sign_bit
  claim never panics
  claim (result.bits >= sign_bit) == @is_negative and magnitude_bits <= infinity

  // No double is nearer, and if another is as near, this one is even.
  claim every other: u64 {
    if other <= infinity { is_preferred(magnitude_bits, other, @significand, @scale) }
  }

  // The outcome says what happened.
  claim result.outcome == outcome_of(self, magnitude_bits)
  claim (result.outcome is :exact) == is_held_by(self, result.bits)

  magnitude = round_magnitude(@significand, @scale)
  prove every other: u64 {
    if other <= infinity { is_preferred(magnitude.bits, other, @significand, @scale) }
  } by {
    rounds_to_nearest(@significand, @scale, other)
  }

  Converted { ..magnitude, bits: magnitude.bits | (if @is_negative { sign_bit } else { 0 }) }
}

// Whether a number should be rounded to `chosen` and not to `other`. As in IEEE 754, infinity
// counts here as 2^1024, so overflow begins halfway between that and the largest double.
spec fn is_preferred(chosen: u64, other: u64, significand: u64, scale: Scale) -> Bool {
  opaque

  unit = min(scale, -1074)
  number = in_units(Exact { significand, scale }, unit)
  near = in_units(Exact.of_double(chosen), unit)
  far = in_units(Exact.of_double(other), unit)
  is_nearer(near, far, number, chosen % 2 == 0)
}

spec fn is_nearer(near: Int, far: Int, number: Int, wins_ties: Bool) -> Bool {
  near == far
    or distance(near, number) < distance(far, number)
    or (distance(near, number) == distance(far, number) and wins_ties)
}

// A number's magnitude, as a multiple of 2^unit.
pub spec fn in_units(number: Exact, unit: Int) -> Int {
  require unit <= number.scale

  number.significand * (1 << (number.scale - unit))
}

spec fn distance(a: Int, b: Int) -> Int { max(a - b, b - a) }

spec fn outcome_of(number: Exact, magnitude_bits: u64) -> Outcome {
  if magnitude_bits == infinity { return :overflow }
  if is_same_magnitude(number, Exact.of_double(magnitude_bits)) { return :exact }
  if magnitude_bits == 0 { :underflow } else { :rounded }
}

pub fn round_magnitude(significand: u64, scale: Scale) -> Converted {
  claim result.bits <= infinity
  claim if result.bits < infinity {
    (result.outcome is :exact)
      == is_same_magnitude(Exact { significand, scale }, Exact.of_double(result.bits))
  }

  if significand == 0 { return Converted { bits: 0, outcome: :exact } }

  // The doubles near this number are 2^spacing apart.
  spacing = max(scale + significand.bit_width() - precision, min_scale)
  if spacing > max_scale { return Converted { bits: infinity, outcome: :overflow } }
  (steps, is_exact) = drop_bits(significand, spacing - scale)

  // The leading bit of `steps` carries into the exponent field, as does rounding up to 2^53.
  bits = (u64(spacing - min_scale) << 52) + steps
  if bits == 0 { return Converted { bits, outcome: :underflow } }
  if bits == infinity { return Converted { bits, outcome: :overflow } }

  prove steps <= 1 << 53 and (spacing == min_scale or steps >= 1 << 52)

  Converted { bits, outcome: if is_exact { :exact } else { :rounded } }
}

// Returns the whole number nearest to n / 2^count, with ties to even, and whether it's exact.
pub fn drop_bits(n: u64, count: Int) -> (u64, Bool) {
  require count > -precision, n.bit_width() - count <= 64
  claim never panics
  claim if count <= 0 { result.0 == n * (1 << -count) and result.1 }
  claim if count > 0 { is_nearest_even(result.0, n, 1 << count) }
  claim if count > 0 { result.1 == (result.0 * (1 << count) == n) }

  if count <= 0 { return (n << -count, true) }
  if count > 64 { return (0, n == 0) }

  divisor = i128(1) << count
  quotient = i128(n) / divisor
  remainder = i128(n) % divisor
  rounds_up = 2 * remainder > divisor or (2 * remainder == divisor and quotient % 2 == 1)
  (u64(if rounds_up { quotient + 1 } else { quotient }), remainder == 0)
}

// Whether `steps` steps of this size come within half a step of n, and are even in a tie.
spec fn is_nearest_even(steps: Int, n: Int, step: Int) -> Bool {
  twice_error = 2 * max(steps * step - n, n - steps * step)
  twice_error < step or (twice_error == step and steps % 2 == 0)
}

// The value of a finite double, as IEEE 754 defines it. Infinity gives 2^1024.
pub fn Exact.of_double(bits: u64) -> Exact {
  exponent = Int((bits >> 52) & 0x7ff)
  fraction = bits & ((1 << 52) - 1)
  Exact {
    is_negative: bits >= sign_bit,
    significand: if exponent == 0 { fraction } else { fraction + (1 << 52) },
    scale: max(exponent, 1) - 1075,
  }
}

// A number that a double holds comes out as that double, however many zeros end its significand.
pub proof fn doubles_convert_exactly(bits: u64, significand: u64, scale: Scale) {
  require bits < infinity
  require is_same_magnitude(Exact { significand, scale }, Exact.of_double(bits))
  claim round_magnitude(significand, scale) == Converted { bits, outcome: :exact }

  held = Exact.of_double(bits)
  if significand != 0 {
    if scale >= held.scale {
      shift_adds_width(significand, scale - held.scale, held.significand)
    } else {
      shift_adds_width(held.significand, held.scale - scale, significand)
    }
  }
}

// Whether this double is the number, with its sign.
pub spec fn is_held_by(number: Exact, bits: u64) -> Bool {
  written = Exact.of_double(bits)
  bits % sign_bit < infinity
    and written.is_negative == number.is_negative
    and is_same_magnitude(number, written)
}

spec fn is_same_magnitude(a: Exact, b: Exact) -> Bool {
  if a.scale >= b.scale {
    a.significand * (1 << (a.scale - b.scale)) == b.significand
  } else {
    b.significand * (1 << (b.scale - a.scale)) == a.significand
  }
}

pub proof fn shift_adds_width(n: u64, count: Int, shifted: u64) {
  require count >= 0, shifted == n * (1 << count)
  claim n == 0 or (count < 64 and shifted.bit_width() == n.bit_width() + count)

  if n != 0 { prove count < 64 }
}

// The shortest decimal that reads back as this double.
pub fn text(bits: u64) -> Text {
  claim result == standard_text(bits)

  if bits == sign_bit { "-0" } else { "{F64.from_bits(bits)}" }
}

pub spec fn standard_text(bits: u64) -> [u8] {
  if bits == sign_bit { "-0".bytes } else { "{F64.from_bits(bits)}".bytes }
}

// A number that isn't zero, as the loss report gives it.
pub spec fn exact_text(number: Exact) -> [u8] {
  in_lowest_terms(signed_units(number, number.scale), number.scale)
}

// The double that was written, less the number, as the loss report gives it.
pub spec fn error_text(number: Exact, bits: u64) -> [u8] {
  opaque

  written = Exact.of_double(bits)
  unit = min(number.scale, written.scale)
  in_lowest_terms(signed_units(written, unit) - signed_units(number, unit), unit)
}

pub spec fn signed_units(number: Exact, unit: Int) -> Int {
  require unit <= number.scale

  if number.is_negative { -in_units(number, unit) } else { in_units(number, unit) }
}

pub spec fn in_lowest_terms(n: Int, scale: Int) -> [u8] {
  decreases max(n, -n)

  if n != 0 and n % 2 == 0 { return in_lowest_terms(n / 2, scale + 1) }
  signed_decimal(n) + "*2^".bytes + signed_decimal(scale)
}

// In lowest terms, as in -5*2^-1. In decimal, an exact number could have billions of digits.
pub Exact is Shown {
  fn text(self) -> Text {
    claim @significand == 0 or result == exact_text(self)

    sign = if @is_negative { "-" } else { "" }
    if @significand == 0 { return "{sign}0" }
    zeros = @significand.trailing_zeros()
    odd = @significand >> zeros
    prove odd % 2 == 1 and odd * (1 << zeros) == @significand
    proof has_odd_part(if @is_negative { 0 - odd } else { odd }, zeros, @scale)
    "{sign}{odd}*2^{@scale + zeros}"
  }
}
