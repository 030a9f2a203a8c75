import ./samples

fn classic(name: Str) -> Layout { samples.classic_format(name).layout }

fn Layout.number(self, word: u64) -> F64 { F64.from_bits(@decode(word).to_double().bits) }

test "IEEE singles agree with the processor's" (word: u32) {
  single = F32.from_bits(word)
  if single.is_finite() {
    expect classic("ieee-single").number(word).bits() == F64(single).bits()
  }
}

test "a VAX swaps its bytes, and its lowest exponent is zero" {
  vax = classic("vax-f")
  expect vax.word([0x49, 0x41, 0xdb, 0x0f]) == 0x4149_0fdb
  expect vax.number(0x4080_0000) == 1.0
  expect vax.number(0xc120_0000) == -2.5
  expect vax.number(0x0012_3456) == 0.0
}

test "an HP 3000 has only one fraction that means zero" {
  hp = Layout {
    ..classic("ieee-single"),
    exponent: BitRange { high: 30, low: 22 },
    bias: 256,
    fraction: BitRange { high: 21, low: 0 },
    hidden_bit: :zero_or_ordinary,
  }

  expect hp.number(0x4000_0000) == 1.0
  expect hp.number(0) == 0.0
  expect hp.number(0x0020_0000) == F64(1.5).ldexp(-256)
}

test "IBM's base is 16, and its fractions needn't be normalized" {
  ibm = classic("ibm-single")
  expect ibm.number(0xc276_a000) == -118.625
  expect ibm.number(0x4110_0000) == 1.0
  expect ibm.number(0x4600_0001) == 1.0
}

test "MIL-STD-1750A has two's complement in both fields" {
  mil = Layout {
    order: [0, 1, 2, 3],
    sign: Sign { bit: 31, coding: :twos_complement },
    exponent: BitRange { high: 6, low: 0 },
    exponent_sign: Sign { bit: 7, coding: :twos_complement },
    bias: 0,
    fraction: BitRange { high: 30, low: 8 },
  }

  expect mil.number(0x5000_0004) == 10.0
  expect mil.number(0x4000_00ff) == 0.25
  expect mil.number(0x4000_0080) == F64(0.5).ldexp(-128)
  expect mil.number(0x8000_0000) == -1.0
  expect mil.number(0x9fff_ff04) == -12.0 - F64(1.0).ldexp(-19)
}

test "a PDP-10 and a UNIVAC negate the whole word, whatever is in the unused bits" {
  pdp = Layout {
    order: [0, 1, 2, 3, 4],
    sign: Sign { bit: 39, coding: :twos_complement },
    negates_word: true,
    exponent: BitRange { high: 38, low: 31 },
    bias: 128,
    fraction: BitRange { high: 30, low: 4 },
  }

  univac = Layout { ..pdp, sign: Sign { bit: 39, coding: :ones_complement } }
  unused = u64(each(0..16))
  expect pdp.number(0x40_c000_0000 | unused) == 1.0
  expect pdp.number(0xbf_4000_0000 | unused) == -1.0
  expect univac.number(0xbf_3fff_fff0 | unused) == -1.0
}
