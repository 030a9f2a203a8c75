// What a missing-value code covers: first some examples, and then searches of random formats.
import big { Nat }
import sim
import ./double { Exact }
import ./layout { BitRange, Sign }
import ./samples { classic_with_codes }

const missing = Converted { bits: F64.nan().bits(), outcome: :missing }

// Every word of a one-byte layout that this `missing value` blanks, or none if it's refused.
fn blanked_words(code: Str, layout: Layout) -> List<u64>? {
  format = try samples.with_codes(layout, [code])
  all_words().filter(word => format.convert_word(word).outcome is :missing)
}

fn all_words() -> List<u64> { List.filled_by(256, word => u64(word)) }

// The exact decimal for number × 2^shift.
fn decimal(number: F64, shift: Int) -> Text {
  exact = Exact.of_double(number.bits())
  (digits, scale) = (Nat.from_u64(exact.significand), exact.scale + shift)
  sign = if exact.is_negative { "-" } else { "" }
  if scale >= 0 { return "{sign}{digits.shl(scale)}" }
  "{sign}{digits.mul(Nat.from_u64(5).pow(-scale))}e{scale}"
}

fn blanks(format: Format, value: F64) -> Bool {
  format.missing_values.any(code => code.covers(value.bits()))
}

// Orders magnitudes that aren't zero, exactly.
fn magnitude(number: Exact) -> (Int, u64) {
  width = number.significand.bit_width()
  (number.scale + width, number.significand << (64 - width))
}

// The normalized number that's `steps` after this one, among those whose significands have 24 bits.
// The exponent has no limits here.
fn single_after(single: Exact, steps: Int, digit_width: Int) -> Exact {
  least = 1 << (24 - digit_width)
  (count, place) = ((1 << 24) - least, Int(single.significand) - least + steps)
  Exact {
    ..single,
    significand: u64(least + place.floor_mod(count)),
    scale: single.scale + place.floor_div(count) * digit_width,
  }
}

test "a value code is missing however it was normalized" {
  format = classic_with_codes("ibm-single", ["-9999"])
  expect format.convert_word(each(0xc427_0f00, 0xc502_70f0, 0xc600_270f)) == missing
  expect format.convert_word(each(0x4427_0f00, 0xc427_0f01, 0xc427_0eff)).outcome is :exact
}

test "a value code that the format can't hold is missing whether it was rounded or cut off" {
  format = classic_with_codes("ibm-single", ["-999.9"])
  expect format.convert_word(each(0xc33e_7e66, 0xc33e_7e67)) == missing
  expect format.convert_word(each(0xc33e_7e65, 0xc33e_7e68)).outcome is :exact
}

test "a reading that would round to a code is missing" {
  format = classic_with_codes("ibm-double", ["-9999"])
  expect format.convert_word(0xc427_0f00_0000_0001) == missing
  expect format.convert_word(0xc427_0f00_0000_0002).outcome is :exact
}

test "any reading that would be written as a widened code is missing, however it was normalized" {
  format = classic_with_codes("ibm-double", ["-999.9"])
  expect format.convert_word(each(0xc33e_7e66_0000_0001, 0xc403_e7e6_7000_0000)) == missing
  expect format.convert_word(each(0xc33e_7e66_0000_0002, 0x433e_7e66_0000_0000)).outcome is :exact
}

test "the 24 bits include the zeros in front of a first digit" {
  // 2^24 + 16 has 21 bits from its first 1 to its last, and 2^24 + 8 has 22.
  held = classic_with_codes("ibm-double", ["16777232"])
  between = classic_with_codes("ibm-double", ["16777224"])
  expect held.convert_word(each(0x4710_0000 << 32, 0x4710_0002 << 32)).outcome is :exact
  expect between.convert_word(each(0x4710_0000 << 32, 0x4710_0001 << 32)) == missing
}

test "a code below every normalized value has one 24-bit neighbor, unless 24 bits hold it" {
  format = classic_with_codes("ibm-double", ["1e-80"])
  (least, unnormalized) = (u64(0x0010_0000) << 32, u64(0x0000_4be2) << 32)
  expect format.convert_word(least) == missing
  expect format.convert_word(each(unnormalized, unnormalized + (1 << 32))).outcome is :exact

  // These are whole numbers, and the least that's normalized is 2^52.
  whole = Layout { ..samples.classic_format("ibm-double").layout, bias: 0, point: :right }
  expect value_codes(figure.parse("9999") else panic("not a figure"), whole)
    == [:nonzero(Span { low: 9999.0, high: 9999.0 })]
}

test "a code of zero covers both zeros" {
  expect classic_with_codes("ibm-single", ["0"]).convert_word(each(0, 0x8000_0000, 0x4000_0000))
    == missing
}

test "a word code looks only at the bits under its mask" {
  format = Format {
    ..classic_with_codes("ibm-single", ["-9999"]),
    missing_words: [WordCode { bits: 0x2e00_0000, mask: 0xff00_0000 }],
  }

  expect format.convert_word(0x2e01_0203) == missing
  expect format.convert_word(0x4110_0000) == Converted { bits: F64(1.0).bits(), outcome: :exact }
}

test "a code of zero blanks just the zeros that it names" (_seed: u64) {
  layout = samples.any_layout(1)
  zero = sim.one_of(["0", "0.00", ".0", "00e7"])
  texts = all_words().map(word => double.text(layout.decode(word).to_double().bits))
  expect blanked_words("{sim.one_of(["", "+"])}{zero}", layout)
    == all_words().filter(word => texts[Int(word)] is "0" | "-0")

  stores_negative_zero =
    all_words().any(word => layout.decode(word) is Exact { is_negative: true, significand: 0, .. })
  negative_zeros = all_words().filter(word => texts[Int(word)] == "-0")
  expect blanked_words("-{zero}", layout)
    == if stores_negative_zero { negative_zeros } else { none }
}

test "a code past the format's last value is accepted if that value is finite" {
  // The last value is 15 * 2^1020, and the step after it would be 2^1024.
  layout = Layout {
    order: [0],
    sign: Sign { bit: 7, coding: :magnitude },
    exponent: BitRange { high: 6, low: 4 },
    bias: -1017,
    fraction: BitRange { high: 3, low: 0 },
  }

  expect blanked_words("1.79e308", layout) == [0x7f]
  expect blanked_words("-1.79e308", layout) == [0xff]

  // In two's complement, -2^1024 is one of the values.
  complemented = Layout { ..layout, sign: Sign { bit: 7, coding: :twos_complement } }
  expect blanked_words("1.79e308", complemented) == [0x7f]
  expect blanked_words("-1.79e308", complemented) is none
}

test "a code is refused if the format would store it as a zero" {
  // The word 0 would be 8, but it's zero. So the least value is 9.
  layout = Layout {
    order: [0],
    sign: Sign { bit: 7, coding: :magnitude },
    exponent: BitRange { high: 6, low: 3 },
    bias: 0,
    fraction: BitRange { high: 2, low: 0 },
    hidden_bit: :zero_or_ordinary,
    point: :right,
  }

  expect blanked_words(each("7.9", "8", "8.5", "-8"), layout) is none
  expect blanked_words("9", layout) == [1]
}

// A layout's values are searched with no bias, where doubles hold them all. Then a bias moves the
// code to near 2^power.
test "any other code blanks its neighbors, unless one is a zero or an infinity" (_seed: u64) {
  unbiased = Layout { ..samples.any_layout(1), bias: 0 }
  values = all_words().map(word => F64.from_bits(unbiased.decode(word).to_double().bits))
  nonzero = values.filter(value => value != 0.0).sorted_by(value => value.abs())
  for anchor in [nonzero[0], sim.one_of(nonzero), nonzero[nonzero.size - 1]] {
    number = anchor * F64(256 + sim.one_of([-1, 0, 1, Sim.below(128) - 64])) / 256.0
    power = sim.one_of([-1075, -1074, -1073, 0, 1024, 1025])
    layout = Layout { ..unbiased, bias: (number.frexp().1 - power) / unbiased.digit_width }
    shift = -layout.bias * layout.digit_width
    blanked = blanked_words(decimal(number, shift), layout)

    below = values.filter(value => value <= number).max_by(value => value)
    above = values.filter(value => value >= number).min_by(value => value)

    // Past the format's last value, that's the only neighbor, and the bias changes nothing else.
    is_in_reach = (below is not none and above is not none)
      or blanked_words(decimal(number, 0), unbiased) is not none
    (low, high) = ((below else number).ldexp(shift), (above else number).ldexp(shift))
    is_usable = is_in_reach and [low, high].all(end => end != 0.0 and end.is_finite())
    neighbors = all_words().filter(word => low <= values[Int(word)].ldexp(shift) <= high)
    expect blanked == if is_usable { neighbors } else { none }
  }
}

// The code is some 256ths of a step past a 24-bit value. That's often at an end of the format's
// range, and a bias moves it as near to 2^power as one can.
test "eight bytes add a code's 24-bit neighbors that are in range, and no more" (_seed: u64) {
  drawn = Layout { ..samples.any_layout(8), bias: 0 }
  lowest = drawn.min_exponent() + Int(drawn.hidden_bit is some(:zero | :subnormal))
  (highest, least) = (drawn.max_exponent(), 1 << (24 - drawn.digit_width))
  for _ in 0..12 {
    exponent = sim.one_of([lowest, highest, lowest + Sim.below(highest - lowest + 1)])
    power = sim.one_of([-1075, -1074, -1060, 0, 0, 10, 1024, 1025])
    excess = drawn.scale(exponent) + drawn.precision() - power
    layout = Layout { ..drawn, bias: (excess / drawn.digit_width).clamp(-(1 << 32), 1 << 32) }
    below = Exact {
      is_negative: Sim.below(2) == 0,
      significand: u64(sim.one_of([least, (1 << 24) - 1, least + Sim.below((1 << 24) - least)])),
      scale: layout.scale(exponent) + layout.precision() - 24,
    }

    past = sim.one_of([0, 1, 255, Sim.below(256)])
    number = F64(256 * Int(below.significand) + past)
    code = decimal(if below.is_negative { -number } else { number }, below.scale - 8)

    // This has the same values, but doesn't count as eight bytes.
    shorter = samples.with_codes(Layout { ..layout, order: List.filled_by(7, at => at) }, [code])
    widened = samples.with_codes(layout, [code])
    expect (widened is none) == (shorter is none)
    (some(before), some(after)) = (shorter, widened) else continue

    singles = [-1, 0, 1, 2].map(steps => single_after(below, steps, layout.digit_width))
    (smallest, largest) = (layout.smallest(), layout.largest(below.is_negative))
    neighbors = singles[1..3]
      .filter(single => past > 0 and magnitude(smallest) <= magnitude(single) <= magnitude(largest))
      .map(single => F64.from_bits(single.to_double().bits))
      .filter(value => value != 0.0 and value.is_finite())
    stored = figure.parse(code)?.stored_span(layout) else panic("it was accepted")
    for single in singles {
      bits = single.to_double().bits
      for near in [bits -% 1, bits, bits + 1, bits ^ double.sign_bit] {
        value = F64.from_bits(near)
        expect blanks(before, value) == (stored.has(value) and value.is_finite())
        expect blanks(after, value) == (blanks(before, value) or neighbors.has(value))
      }
    }
  }
}
