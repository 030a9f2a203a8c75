// A layout as masks and counts, so that a vector lane reads every layout with the same
// instructions, and no branches. The ranges here keep guards out of the vector loops.
import ./double { Exact, Scale }
import ./layout {
  Bit, Coding, DigitWidth, BitRange, Layout, max_exponent_width, negate_word, sign_mask,
}

type ExponentBits = u64 where it < 1 << max_exponent_width
type Offset = Int where -(1 << 38) <= it <= 1 << 38

pub type Decoder {
  sign: u64,
  magnitude: u64,
  word_negation: Negation,

  fraction_low: Bit,
  fraction_max: u64,
  fraction_negation: Negation,
  hidden_bit: u64,

  exponent_low: Bit,
  exponent_max: ExponentBits,
  exponent_sign: u64,
  digit_width: DigitWidth,

  // A positive exponent's bits count digits up from the first scale, and a negative one's from the
  // second. If a negative one is stored as a magnitude, it has to be flipped to count that way.
  scale_at_zero: Offset,
  lowest_scale: Offset,
  negative_flip: u64,

  // A word is special if it has the lowest scale, and none of these bits in its fraction.
  ordinary_bits: u64,

  // A special word has no hidden bit, keeps only these bits of its fraction, and gets this scale.
  special_bits: u64,
  special_scale: Scale,
}

// Undoes a coding: a complement flips bits, and two's complement then adds one.
type Negation { flip: u64, carry: u64 }

pub fn Decoder.new(layout: Layout) -> Decoder {
  lowest = layout.min_exponent()
  is_magnitude = layout.exponent_sign?.coding == :magnitude
  Decoder {
    sign: sign_mask(layout.sign),
    magnitude: layout.magnitude_mask(),
    word_negation: Negation(layout.word_coding(), u64.max_value()),
    fraction_low: layout.fraction.low,
    fraction_max: layout.fraction.max_value(),
    fraction_negation: Negation(layout.fraction_coding(), layout.fraction.max_value()),
    hidden_bit: if layout.hidden_bit is none { 0 } else { u64(1) << layout.fraction.width() },
    exponent_low: layout.exponent.low,
    exponent_max: layout.exponent.max_value(),
    exponent_sign: sign_mask(layout.exponent_sign),
    digit_width: layout.digit_width,
    scale_at_zero: layout.scale(0),
    lowest_scale: layout.scale(lowest),
    negative_flip: if is_magnitude { layout.exponent.max_value() } else { 0 },
    ordinary_bits: if layout.hidden_bit == :zero_or_ordinary { u64.max_value() } else { 0 },
    special_bits: if layout.hidden_bit == :zero { 0 } else { u64.max_value() },
    special_scale: layout.scale(lowest + Int(layout.hidden_bit == :subnormal)),
  }
}

pub inline fn Decoder.decode(self, word: u64) -> Exact {
  is_negative = word & @sign != 0
  fields = @word_negation.apply(word & @magnitude, is_negative)
  fraction = @fraction_negation.apply((fields >> @fraction_low) & @fraction_max, is_negative)
  Exact { ..@value(fields, fraction), is_negative }
}

inline fn Decoder.value(self, fields: u64, fraction: u64) -> Exact {
  scale = @scale(fields)
  is_special = (scale == @lowest_scale) & (fraction & @ordinary_bits == 0)
  Exact {
    significand: if is_special { fraction & @special_bits } else { fraction | @hidden_bit },
    scale: if is_special { @special_scale } else { scale },
  }
}

inline fn Decoder.scale(self, fields: u64) -> Scale {
  is_negative = fields & @exponent_sign != 0
  flip = if is_negative { @negative_flip } else { 0 }
  digits = ((fields >> @exponent_low) ^ flip) & @exponent_max
  Int(digits) * @digit_width + (if is_negative { @lowest_scale } else { @scale_at_zero })
}

fn Negation.new(coding: Coding, all_bits: u64) -> Negation {
  match coding {
    :magnitude => Negation { flip: 0, carry: 0 }
    :ones_complement => Negation { flip: all_bits, carry: 0 }
    :twos_complement => Negation { flip: all_bits, carry: 1 }
  }
}

inline fn Negation.apply(self, bits: u64, is_negative: Bool) -> u64 {
  if is_negative { (bits ^ @flip) +% @carry } else { bits }
}

pub proof fn decodes_as_the_plain_version(layout: Layout, word: u64) {
  claim Decoder(layout).decode(word) == layout.decode(word)

  decoder = Decoder(layout)
  fields = decoder.word_negation.apply(word & decoder.magnitude, word & decoder.sign != 0)
  masking_keeps_field(layout.fraction, word, layout.exponent.mask() | decoder.exponent_sign)
  masking_keeps_field(layout.exponent, word, layout.fraction.mask() | decoder.exponent_sign)
  prove decoder.magnitude == layout.fraction.mask() | decoder.exponent_sign | layout.exponent.mask()
  if word & decoder.sign == 0 {
    prove layout.read_exponent(fields) == layout.read_exponent(word)
    values_agree(layout, fields, layout.fraction.read(word))
  } else {
    fraction = decoder.fraction_negation.apply(layout.fraction.read(fields), true)
    flipping_counts_down(layout.fraction, fields >> layout.fraction.low)
    negations_agree(word & layout.magnitude_mask(), layout.word_coding())
    prove fields == negate_word(word & layout.magnitude_mask(), layout.word_coding())
    prove fraction == layout.fraction.read_negative(fields, layout.fraction_coding())
    values_agree(layout, fields, fraction)  // Once negated, the fields are read like any others.
  }
}

proof fn values_agree(layout: Layout, fields: u64, fraction: u64) {
  claim Decoder(layout).value(fields, fraction) == layout.value(fields, fraction)

  prove fraction & u64.max_value() == fraction and fraction & 0 == 0 and fraction | 0 == fraction

  exponent = layout.read_exponent(fields)
  flipping_counts_down(layout.exponent, fields >> layout.exponent.low)
  prove Decoder(layout).scale(fields) == layout.scale(exponent)
}

proof fn negations_agree(word: u64, coding: Coding) {
  claim Negation(coding, u64.max_value()).apply(word, true) == negate_word(word, coding)
}

pub proof fn masking_keeps_field(range: BitRange, word: u64, others: u64) {
  claim ((word & (others | range.mask())) >> range.low) & range.max_value()
    == (word >> range.low) & range.max_value()
}

proof fn flipping_counts_down(range: BitRange, bits: u64) {
  claim (bits & range.max_value()) ^ range.max_value()
    == range.max_value() - (bits & range.max_value())
  claim (bits ^ range.max_value()) & range.max_value()
    == range.max_value() - (bits & range.max_value())
}
