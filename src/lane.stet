// What one vector lane does to make a double. Each `if` here only chooses between values, so a loop
// over these functions has no branches.
import ./double { Converted, Outcome, Scale, infinity }

pub type Shift = Int where 0 <= it < 64

// Once a significand's leading bit is bit 63, its scale plus this is the double's exponent field,
// less the one that the leading bit carries into that field.
const field_offset = 1023 + 63 - 1

// Shifts the leading bit up to bit 63 in six fixed steps, and returns how far it moved.
pub inline fn normalize(significand: u64) -> (u64, Shift) {
  claim result.0 == significand * (1 << result.1)
  claim significand == 0 or result.0 >= 1 << 63

  var top = significand, moved = 0
  (top, moved) = shift_if_room(top, moved, 32)
  (top, moved) = shift_if_room(top, moved, 16)
  (top, moved) = shift_if_room(top, moved, 8)
  (top, moved) = shift_if_room(top, moved, 4)
  (top, moved) = shift_if_room(top, moved, 2)
  (top, moved) = shift_if_room(top, moved, 1)
  (top, moved)
}

inline fn shift_if_room(top: u64, moved: Shift, step: Int) -> (u64, Int) {
  require 1 <= step <= 32

  // This tests with a mask, since testing `top >> (64 - step)` makes slower vector code.
  shift = if top & (u64.max_value() <<% (64 - step)) == 0 { step } else { 0 }
  (top <<% shift, moved + shift)
}

// Shifts right to the nearest whole number, with ties to even, and returns whether that was exact.
inline fn shift_rounded(top: u64, count: Int) -> (u64, Bool) {
  require 1 <= count <= 64
  claim result.0 == nearest(top, 1 << count)
  claim result.1 == (top % (1 << count) == 0)

  halves = top >> (count - 1)
  sticky: u64 = if halves <<% (count - 1) != top { 1 } else { 0 }
  kept = halves >> 1
  (kept + (halves & (sticky | kept) & 1), (halves & 1) | sticky == 0)
}

pub inline fn round(significand: u64, scale: Scale) -> Converted {
  claim result == double.round_magnitude(significand, scale)

  (top, moved) = normalize(significand)
  prove significand == 0 or moved == 64 - significand.bit_width()
  field = scale - moved + field_offset

  // A normal double drops 11 of the 64 bits, and a subnormal one drops more.
  dropped = 11 + max(-field, 0)
  (kept, is_exact) = shift_rounded(top, min(dropped, 64))
  proof normalizing_keeps_rounding(significand, top, moved, min(dropped, 64))
  packed = (u64(max(field, 0)) <<% 52) +% kept
  bits = if (significand == 0) | (dropped > 64) {
    0
  } else if field > 2045 {
    infinity
  } else {
    packed
  }

  // This has to be one chain of choices, or the caller's loop isn't vectorized.
  outcome: Outcome = if significand == 0 {
    :exact
  } else if bits == 0 {
    :underflow
  } else if bits == infinity {
    :overflow
  } else if is_exact {
    :exact
  } else {
    :rounded
  }

  Converted { bits, outcome }
}

// A shorter `round`, for a number that's zero or is held exactly by a normal double.
pub inline fn pack(significand: u64, scale: Scale) -> u64 {
  claim if significand <= 1 << 53 and -1022 <= scale <= 970 {
    double.round_magnitude(significand, scale) == Converted { bits: result, outcome: :exact }
  }

  (top, moved) = normalize(significand)
  prove significand == 0 or moved == 64 - significand.bit_width()
  proof normalizing_keeps_rounding(significand, top, moved, 11)
  packed = (u64.wrap(scale - moved + field_offset) <<% 52) +% (top >> 11)
  if significand == 0 { 0 } else { packed }
}

// The whole number nearest to n / divisor, with ties to even.
pub spec fn nearest(n: Int, divisor: Int) -> Int {
  require divisor > 0

  twice_rest = 2 * (n % divisor)
  rounds_up = twice_rest > divisor or (twice_rest == divisor and n / divisor % 2 == 1)
  if rounds_up { n / divisor + 1 } else { n / divisor }
}

proof fn normalizing_keeps_rounding(significand: u64, top: u64, moved: Shift, count: Int) {
  require 11 <= count <= 64, count - moved > -53, top == significand * (1 << moved)
  claim shift_rounded(top, count) == double.drop_bits(significand, count - moved)

  if count > moved {
    common_factor_cancels(significand, 1 << (count - moved), 1 << moved)
  } else {
    common_factor_cancels(significand * (1 << (moved - count)), 1, 1 << count)
  }
}

proof fn common_factor_cancels(n: Int, divisor: Int, factor: Int) {
  require n >= 0, divisor > 0, factor > 0
  claim nearest(n * factor, divisor * factor) == nearest(n, divisor)
  claim ((n * factor) % (divisor * factor) == 0) == (n % divisor == 0)
}

// A number that's rounded to a double well above the subnormals loses the last 11 bits of its top.
pub proof fn rounds_its_top(significand: u64, scale: Scale) {
  spec rounded = round(significand, scale)
  spec top = normalize(significand).0
  spec cut = (scale - normalize(significand).1 + field_offset) * (1 << 52) + top / 2048

  require rounded.outcome is :rounded, rounded.bits >= 2 << 52

  claim top >= 1 << 63
  claim (rounded.bits == cut and 0 < top % 2048 <= 1024)
    or (rounded.bits == cut + 1 and top % 2048 >= 1024)
}

pub proof fn rounds_a_normal_number(significand: u64, scale: Scale) {
  spec top = normalize(significand).0
  spec field = scale - normalize(significand).1 + field_offset

  require significand != 0, 0 <= field < 2045

  spec plain = double.round_magnitude(significand, scale)
  claim plain.bits == field * (1 << 52) + nearest(top, 2048)
  claim plain.outcome == if top % 2048 == 0 { :exact } else { :rounded }

  prove shift_rounded(top, 11).0 == nearest(top, 2048) and 1 << 52 <= nearest(top, 2048) <= 1 << 53
  prove round(significand, scale).bits == field * (1 << 52) + nearest(top, 2048)
}
