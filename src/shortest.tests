import sim

fn expect_plain_texts(doubles: [u64]) {
  var column = [u64(0); block_size], texts = Texts(), out = [u8(0); room]
  column[..doubles.size].copy_from(doubles)
  texts.write(column, doubles.size)
  for at, bits in doubles {
    size = texts.put(at, bits, edit out, 0)
    expect out[..size].utf8() == (if bits == double.nan { "" } else { double.text(bits) })
  }
}

test "zeros, ties, the longest texts and the ends of the range" {
  values = [
    0.0,
    1.0,
    0.3,
    4.5,
    12.0,
    100.0,
    0.001,
    999.9,
    131.141021728515625,
    131.141082763671875,
    4503599627370495.5,
    4503599627370496.0,
    0.0000012345678901234567,
    1e-7,
    1e21,
    5e-324,
    F64.smallest_normal(),
    F64.max_value(),
    F64.infinity(),
  ]

  expect_plain_texts(
    values.flat_map(value => [value.bits(), value.bits() | sign_bit]) + [double.nan]
  )
}

test "around each power of two and of ten" {
  for n in -20..56 {
    for value in [F64(1).ldexp(n), F64.from_decimal(1, n / 3), F64.from_decimal(5, n / 3)] {
      expect_plain_texts(List.filled_by(5, step => value.bits() + u64(step) - 2))
    }
  }
}

// Short fractions have exact decimals, and often ties.
test "fractions of any length, at each exponent" (fraction: u64, unused: u8) {
  kept = (fraction >> 12) & (u64.max_value() <<% (Int(unused) % 53))
  expect_plain_texts(List.filled_by(76, n => (u64(1003 + n) << 52) | kept))
}

test "decimals of each length" (_seed: u64) {
  expect_plain_texts(List.filled_by(17, n => {
    F64.from_decimal(Sim.below(10.pow(n + 1)), -Sim.below(n + 8)).bits()
  }))
}

test "vectors cover ordinary readings" {
  expect are_covered([0, sign_bit, double.nan, F64(0.00001).bits(), F64(-4e15).bits()])
}
