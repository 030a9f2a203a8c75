import sim
import ./catalog
import ./format { WordCode }
import ./layout { BitRange, Layout, Sign }
import ./plain { Written }
import ./samples

// Converts the pieces in turn, with one converter and one output, as a core does.
fn expect_plain_output(format: Format, pieces: [List<u8>]) {
  encoding = sim.one_of(Encoding.all)
  start = sim.one_of([0, 3, Sim.below(1 << 40)])
  var index: Size = sim.one_of([0, 990, 10.pow(Sim.below(16)), Sim.below(1 << 40)])
  filler = samples.any_gap()
  var converter = Converter(format, encoding, start, gap.parse(filler) else Gap())
  var output = Output {}
  for piece in pieces {
    converter.convert(piece, index, edit output)
    expect Written {
      values: output.values.contents(),
      losses: output.losses.contents().utf8_lossy(),
      summary: output.tally.summary(),
    } == plain.write(format, encoding, start, index, piece, filler)

    index += piece.size + Sim.below(2000)
  }
}

test "any format is written as the plain version does" (size: ValueSize, _seed: u64) {
  code = WordCode { bits: 0, mask: 0x8f }
  format = Format { name: "any", layout: samples.any_layout(size), missing_words: [code] }
  expect_plain_output(format, [150, 20].map(most => samples.any_bytes(Sim.below(most * size))))
}

test "the classic formats are written as the plain version does" (_seed: u64) {
  format = sim.one_of(catalog.parse(samples.classic.utf8_lossy()))
  expect_plain_output(format, [samples.any_bytes(Sim.below(300))])
}

// The bias puts the values across one end of the range that vectors cover, or inside it.
test "significands of up to 64 bits are rounded and reported" (_seed: u64) {
  width = 54 + Sim.below(10)
  layout = Layout {
    order: List.filled_by(8, at => Size(at)),
    sign: if width < 63 { Sign { bit: 63, coding: :magnitude } } else { none },
    exponent: BitRange { high: max(width, 62), low: width },
    bias: sim.one_of([17, 18, -51, -52, Sim.below(70) - 52]),
    fraction: BitRange { high: width - 1, low: 0 },
    hidden_bit: :zero_or_ordinary,
  }

  var input = List<u8>()
  for _ in 0..30 {
    // A run of ones rounds up to the next power of two.
    high = sim.one_of([samples.any_bytes(6), List.filled(6, u8(0xff))])
    input.append(high + [u8(Sim.below(256)), u8(Sim.below(256))])
  }

  expect_plain_output(Format { name: "wide", layout }, [input])
}

test "the longest rows fit" (_seed: u64) {
  layout = Layout {
    order: List.filled_by(8, at => Size(at)),
    sign: Sign { bit: 63, coding: :magnitude },
    exponent: BitRange { high: 62, low: 62 },
    bias: 1 << 32,
    digit_width: 16,
    fraction: BitRange { high: 61, low: 0 },
  }

  expect_plain_output(Format { name: "tiny", layout }, [List.filled(8 * block_size, u8(0xff))])
}

test "a block of nothing but the longest gap fits, and a reading that's cut off gets no row" {
  format = Format { ..samples.classic_format("vax-f"), missing_words: [WordCode { bits: 0 }] }
  (filler, index) = ("no-reading-available", 1 << 50)
  input = List.filled(4 * block_size + 3, u8(0))
  var converter = Converter(format, :csv, 0, gap.parse(filler) else panic("not a gap"))
  var output = Output {}
  converter.convert(input, index, edit output)
  expect output.values.contents().utf8_lossy()
    == List.filled_by(block_size, at => "{index + at + 1},{filler}\n").join("")
}
