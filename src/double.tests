import big

fn gives(significand: u64, scale: Scale, value: F64, outcome: Outcome) -> Bool {
  Exact { significand, scale }.to_double() == Converted { bits: value.bits(), outcome }
}

test "numbers that a double holds are exact" {
  expect gives(0, 1 << 40, 0.0, :exact)
  expect gives(13, -2, 3.25, :exact)
  expect gives(1 << 63, -63, 1.0, :exact)
  expect gives((1 << 53) - 1, 971, F64.max_value(), :exact)
  expect gives(1, -1074, 5e-324, :exact)
  expect Exact { is_negative: true, significand: 0, scale: 0 }.to_double().bits == sign_bit
}

test "ties go to the even neighbor" {
  expect gives((1 << 53) + 1, 0, 9007199254740992.0, :rounded)
  expect gives((1 << 53) + 3, 0, 9007199254740996.0, :rounded)
  expect gives((1 << 63) + 1025, -10, 9007199254740994.0, :rounded)
  expect gives(3, -1075, 1e-323, :rounded)
  expect gives(5, -1075, 1e-323, :rounded)
}

test "the ends of a double's range" {
  expect gives((1 << 55) - 3, 969, F64.max_value(), :rounded)
  expect gives((1 << 54) - 1, 970, F64.infinity(), :overflow)
  expect gives(1, 1 << 40, F64.infinity(), :overflow)
  expect gives((1 << 53) - 1, -1075, F64.smallest_normal(), :rounded)
  expect gives((1 << 63) + 1, -1138, 5e-324, :rounded)
  expect gives(1 << 63, -1138, 0.0, :underflow)
  expect gives(u64.max_value(), -(1 << 40), 0.0, :underflow)
}

type NearbyScale = Int where -1200 <= it <= 1100

test "agrees with the division of big integers" (significand: u64, scale: NearbyScale) {
  above = big.Nat.from_u64(significand).to_integer().shl(max(scale, 0))
  below = big.Integer.from_int(1).shl(max(-scale, 0))
  expected = above.divide_to_float(below) else F64.infinity()
  expect Exact { significand, scale }.to_double().bits == expected.bits()
}

test "every finite double comes back unchanged" (bits: u64) {
  if F64.from_bits(bits).is_finite() {
    expect Exact.of_double(bits).to_double() == Converted { bits, outcome: :exact }
  }
}

test "a finite double's text reads back as the same bits" (other: u64) {
  bits = each(other, sign_bit)
  if F64.from_bits(bits).is_finite() { expect text(bits).to_float()?.bits() == bits }
}
