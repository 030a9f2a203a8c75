// Why the shorter lane gives the plain version's bits.
part of ordinary

import ../decoder
import ../lane

pub proof fn reads_as_the_plain_version(layout: Layout, word: u64, shifts: Bool, rounds: Bool) {
  require shortcut(layout) is some(short)
    and (shifts or not short.needs_shifts())
    and (rounds or not short.needs_rounding())

  spec reading = (shortcut(layout) else never).read(word, shifts, rounds)
  spec number = layout.decode(word)
  claim if reading.is_ordinary {
    number.to_double() == Converted {
      bits: reading.bits,
      outcome: if reading.is_rounded { :rounded } else { :exact },
    }
  }

  claim if reading.is_ordinary and reading.is_rounded {
    reading.top == lane.normalize(number.significand).0
  }

  short = shortcut(layout) else never
  fraction = layout.fraction.read(word)
  exponent = layout.exponent.read(word)
  unsigned_value(layout, word)
  lifting_is_exact(layout, word)
  field_follows_scale(layout, word)
  prove short.sign == sign_mask(layout.sign) and short.magnitude == layout.magnitude_mask()
  if word & short.magnitude == 0 {
    // A word with no bits in its fields is zero, whatever the lowest exponent means.
    prove number.significand == 0 and not reading.is_rounded
  } else if reading.is_ordinary {
    significand = fraction | short.hidden_bit
    (top, field) = if shifts {
      normalize_digit(short.lifted(word), short.field(word))
    } else {
      (short.lifted(word), short.field(word))
    }

    extra = short.field(word) - field
    digit_shift_is_exact(short.lifted(word), short.field(word))
    prove short.min_field <= field <= max_field
    prove layout.hidden_bit is none or exponent > 0
    prove number.significand == significand and number.scale == layout.scale(Int(exponent))
    shift_of_sum(short.lift, extra)
    packs_the_nearest(significand, number.scale, short.lift + extra, top, field, rounds)
  }
}

proof fn unsigned_value(layout: Layout, word: u64) {
  require shortcut(layout) is not none

  spec number = layout.decode(word)
  spec value = layout.value(word, layout.fraction.read(word))
  claim number.significand == value.significand and number.scale == value.scale
  claim number.is_negative == (word & sign_mask(layout.sign) != 0)
  claim if word & layout.magnitude_mask() == 0 {
    layout.fraction.read(word) == 0 and layout.exponent.read(word) == 0
  }

  prove layout.magnitude_mask() == layout.exponent.mask() | layout.fraction.mask()
  prove layout.magnitude_mask() == layout.fraction.mask() | layout.exponent.mask()
  decoder.masking_keeps_field(layout.fraction, word, layout.exponent.mask())
  decoder.masking_keeps_field(layout.exponent, word, layout.fraction.mask())
}

proof fn lifting_is_exact(layout: Layout, word: u64) {
  require shortcut(layout) is not none

  spec short = shortcut(layout) else never
  claim short.lifted(word) == (layout.fraction.read(word) | short.hidden_bit) * (1 << short.lift)
  claim short.needs_shifts() == (layout.hidden_bit is none)
  claim short.needs_shifts() or short.lifted(word) >= 1 << 63
  claim if layout.fraction.read(word) == 0 {
    short.lifted(word) == 0 or short.lifted(word) == 1 << 63
  }
}

proof fn field_follows_scale(layout: Layout, word: u64) {
  require shortcut(layout) is not none

  spec short = shortcut(layout) else never
  claim short.field(word) == layout.scale(Int(layout.exponent.read(word))) - short.lift + 1085
}

proof fn digit_shift_is_exact(top: u64, field: Int) {
  require -(1 << 41) <= field <= 1 << 41

  spec moved = field - normalize_digit(top, field).1
  claim 0 <= moved <= 3 and normalize_digit(top, field).0 == top * (1 << moved)
  claim if top == 0 or top >= 1 << 63 { normalize_digit(top, field).0 == top }
}

proof fn packs_the_nearest(
  significand: u64,
  scale: double.Scale,
  moved: Int,
  top: u64,
  field: Int,
  rounds: Bool,
) {
  require moved >= 0, top == significand * (1 << moved), top >= 1 << 63
  require field == scale - moved + 1085, 0 <= field <= max_field, rounds or moved >= 11
  claim double.round_magnitude(significand, scale) == Converted {
    bits: pack(top, field, rounds),
    outcome: if dropped_bits(top, rounds) != 0 { :rounded } else { :exact },
  }

  claim lane.normalize(significand).0 == top

  double.shift_adds_width(significand, moved, top)
  double.shift_adds_width(significand, lane.normalize(significand).1, lane.normalize(significand).0)
  prove lane.normalize(significand) == (top, moved)
  prove rounds or top % 2048 == 0
  lane.rounds_a_normal_number(significand, scale)
  packs_by_arithmetic(top, field, rounds)
}

proof fn packs_by_arithmetic(top: u64, field: Int, rounds: Bool) {
  require 0 <= field <= max_field, rounds or top % 2048 == 0
  claim pack(top, field, rounds) == field * (1 << 52) + lane.nearest(top, 2048)
  claim dropped_bits(top, rounds) == top % 2048
}
