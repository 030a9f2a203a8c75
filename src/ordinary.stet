// A shorter lane for the words that fill nearly every archive: those that are zero, or have a
// leading digit that isn't zero and a value that's well inside a double's range.
part proofs/ordinary

import ./digits { product }
import ./double { Converted, sign_bit }
import ./layout { Bit, DigitWidth, Layout, sign_mask }

// As in `lane`, a field is one less than the double's. From the next one up, rounding could
// overflow.
const max_field = 2044

pub type Shortcut {
  sign: u64,
  magnitude: u64,
  fraction_low: Bit,
  fraction_max: u64,
  hidden_bit: u64,
  lift: Bit,  // This shift takes the significand's first bit to bit 63.

  exponent_low: Bit,
  exponent_max: u64,
  digit_width: DigitWidth,
  field_at_zero: Int,
  min_field: Int,
}

// `top` is the significand with its leading bit at bit 63. All of this is void unless
// `is_ordinary`.
pub data Reading { is_ordinary: Bool, top: u64, bits: u64, is_rounded: Bool }

// Returns none for a layout that complements, has a signed exponent, or has a base above 16.
pub fn shortcut(layout: Layout) -> Shortcut? {
  is_complemented = layout.sign is some(sign) and sign.coding is not :magnitude
  if is_complemented or layout.exponent_sign is not none or layout.digit_width > 4 { return none }

  // With a hidden bit, the lowest exponent is special.
  hides_bit = layout.hidden_bit is not none
  field_at_zero = layout.scale(0) + layout.precision() + 1021
  Shortcut {
    sign: sign_mask(layout.sign),
    magnitude: layout.magnitude_mask(),
    fraction_low: layout.fraction.low,
    fraction_max: layout.fraction.max_value(),
    hidden_bit: if hides_bit { u64(1) << layout.fraction.width() } else { 0 },
    lift: 64 - layout.precision(),
    exponent_low: layout.exponent.low,
    exponent_max: layout.exponent.max_value(),
    digit_width: layout.digit_width,
    field_at_zero,
    min_field: if hides_bit { max(field_at_zero + 1, 0) } else { 0 },
  }
}

pub fn Shortcut.needs_shifts(self) -> Bool { @hidden_bit == 0 }
pub fn Shortcut.needs_rounding(self) -> Bool { @lift < 11 }

// The two flags may be true even if they aren't needed. Pass literals, so that they fold away.
pub inline fn Shortcut.read(self, word: u64, shifts: Bool, rounds: Bool) -> Reading {
  var top = @lifted(word), field = @field(word)
  if shifts { (top, field) = normalize_digit(top, field) }

  is_zero = word & @magnitude == 0
  magnitude = if is_zero { 0 } else { pack(top, field, rounds) }
  is_normalized = if shifts { top >= 1 << 63 } else { true }
  is_in_range = (field >= @min_field) & (field <= max_field)
  Reading {
    is_ordinary: is_zero | (is_normalized & is_in_range),
    top,
    bits: if word & @sign != 0 { magnitude | sign_bit } else { magnitude },
    is_rounded: dropped_bits(top, rounds) != 0,
  }
}

inline fn Shortcut.lifted(self, word: u64) -> u64 {
  (((word >> @fraction_low) & @fraction_max) | @hidden_bit) <<% @lift
}

inline fn Shortcut.field(self, word: u64) -> Int {
  Int.wrap(product((word >> @exponent_low) & @exponent_max, u64(@digit_width))) +% @field_at_zero
}

// A leading digit that isn't zero has at most three zero bits, so two fixed steps are enough.
inline fn normalize_digit(top: u64, field: Int) -> (u64, Int) {
  (near, near_field) = if top < 1 << 62 { (top <<% 2, field -% 2) } else { (top, field) }
  if near < 1 << 63 { (near <<% 1, near_field -% 1) } else { (near, near_field) }
}

inline fn dropped_bits(top: u64, rounds: Bool) -> u64 {
  if rounds { top & 0x7ff } else { 0 }
}

inline fn pack(top: u64, field: Int, rounds: Bool) -> u64 {
  cut = (u64.wrap(field) <<% 52) +% (top >> 11)

  // Adding in the last bit that's kept breaks a tie upward if that bit is odd.
  if rounds and (dropped_bits(top, rounds) | (cut & 1)) > 0x400 { cut +% 1 } else { cut }
}
