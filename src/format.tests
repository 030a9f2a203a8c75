import ./layout { Field, Sign }

fn ibm(size: Int, missing_value: Str) -> Format {
  top = 8 * size - 1
  layout = Layout {
    order: List.filled_by(size, at => at),
    sign: Sign { bit: top, coding: :magnitude },
    exponent: Field { high: top - 1, low: top - 7 },
    bias: 64,
    digit_width: 4,
    fraction: Field { high: top - 8, low: 0 },
  }

  written = figure.parse(missing_value) else panic("not a figure")
  Format { name: "ibm", layout, missing_values: [value_code(written, layout)] }
}

const missing = Converted { bits: F64.nan().bits(), outcome: :missing }

test "a value code is missing however it was normalized" {
  expect ibm(4, "-9999").convert_word(each(0xc427_0f00, 0xc502_70f0, 0xc600_270f)) == missing
  expect ibm(4, "-9999").convert_word(each(0x4427_0f00, 0xc427_0f01, 0xc427_0eff)).outcome is :exact
}

test "a value code that the format can't hold is missing whether it was rounded or cut off" {
  expect ibm(4, "-999.9").convert_word(each(0xc33e_7e66, 0xc33e_7e67)) == missing
  expect ibm(4, "-999.9").convert_word(each(0xc33e_7e65, 0xc33e_7e68)).outcome is :exact
}

test "a reading that would round to a code is missing" {
  expect ibm(8, "-9999").convert_word(0xc427_0f00_0000_0001) == missing
  expect ibm(8, "-9999").convert_word(0xc427_0f00_0000_0002).outcome is :exact
}

test "a code of zero covers both zeros" {
  expect ibm(4, "0").convert_word(each(0, 0x8000_0000, 0x4000_0000)) == missing
}

test "a word code looks only at the bits under its mask" {
  format = Format {
    ..ibm(4, "-9999"),
    missing_words: [WordCode { bits: 0x2e00_0000, mask: 0xff00_0000 }],
  }

  expect plain_convert(format, [0x2e, 1, 2, 3, 0x41, 0x10, 0, 0])
    == Batch { bits: [missing.bits, F64(1.0).bits()], outcomes: [:missing, :exact] }
}
