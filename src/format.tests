import ./samples { classic_with_codes }

const missing = Converted { bits: F64.nan().bits(), outcome: :missing }

test "a value code is missing however it was normalized" {
  format = classic_with_codes("ibm-single", ["-9999"])
  expect format.convert_word(each(0xc427_0f00, 0xc502_70f0, 0xc600_270f)) == missing
  expect format.convert_word(each(0x4427_0f00, 0xc427_0f01, 0xc427_0eff)).outcome is :exact
}

test "a value code that the format can't hold is missing whether it was rounded or cut off" {
  format = classic_with_codes("ibm-single", ["-999.9"])
  expect format.convert_word(each(0xc33e_7e66, 0xc33e_7e67)) == missing
  expect format.convert_word(each(0xc33e_7e65, 0xc33e_7e68)).outcome is :exact
}

test "a reading that would round to a code is missing" {
  format = classic_with_codes("ibm-double", ["-9999"])
  expect format.convert_word(0xc427_0f00_0000_0001) == missing
  expect format.convert_word(0xc427_0f00_0000_0002).outcome is :exact
}

test "any reading that would be written as a widened code is missing, however it was normalized" {
  format = classic_with_codes("ibm-double", ["-999.9"])
  expect format.convert_word(each(0xc33e_7e66_0000_0001, 0xc403_e7e6_7000_0000)) == missing
  expect format.convert_word(each(0xc33e_7e66_0000_0002, 0x433e_7e66_0000_0000)).outcome is :exact
}

test "the 24 bits include the zeros in front of a first digit" {
  // 2^24 + 16 has 21 bits from its first 1 to its last, and 2^24 + 8 has 22.
  held = classic_with_codes("ibm-double", ["16777232"])
  between = classic_with_codes("ibm-double", ["16777224"])
  expect held.convert_word(each(0x4710_0000 << 32, 0x4710_0002 << 32)).outcome is :exact
  expect between.convert_word(each(0x4710_0000 << 32, 0x4710_0001 << 32)) == missing
}

test "a code below every normalized value has one 24-bit neighbor, unless 24 bits hold it" {
  format = classic_with_codes("ibm-double", ["1e-80"])
  (least, unnormalized) = (u64(0x0010_0000) << 32, u64(0x0000_4be2) << 32)
  expect format.convert_word(least) == missing
  expect format.convert_word(each(unnormalized, unnormalized + (1 << 32))).outcome is :exact

  // These are whole numbers, and the least that's normalized is 2^52.
  whole = Layout { ..samples.classic_format("ibm-double").layout, bias: 0, point: :right }
  expect value_codes(figure.parse("9999") else panic("not a figure"), whole)
    == [:nonzero(Span { low: 9999.0, high: 9999.0 })]
}

test "a code of zero covers both zeros" {
  expect classic_with_codes("ibm-single", ["0"]).convert_word(each(0, 0x8000_0000, 0x4000_0000))
    == missing
}

test "a word code looks only at the bits under its mask" {
  format = Format {
    ..classic_with_codes("ibm-single", ["-9999"]),
    missing_words: [WordCode { bits: 0x2e00_0000, mask: 0xff00_0000 }],
  }

  expect plain_convert(format, [0x2e, 1, 2, 3, 0x41, 0x10, 0, 0])
    == Batch { bits: [missing.bits, F64(1.0).bits()], outcomes: [:missing, :exact] }
}
