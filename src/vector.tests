import codec
import sim
import ./catalog
import ./double { Converted }
import ./samples

type Run = Int where 0 <= it <= 40

// Converts a run of any length with one Block, as a Converter does.
fn in_blocks(format: Format, input: [u8]) -> List<Converted> {
  var block = Block(format), converted = List<Converted>()
  for part in input.chunks(block_size * format.layout.size()) {
    block.convert(part)
    for at in 0..block.count {
      converted.push(Converted { bits: block.bits[at], outcome: block.outcome(at) })
    }
  }

  converted
}

fn one_at_a_time(format: Format, input: [u8]) -> List<Converted> {
  input.chunks(format.layout.size()).map(bytes => format.convert_word(format.layout.word(bytes)))
}

fn any_value_code() -> ValueCode {
  match Sim.below(4) {
    0 => :either_zero
    1 => :negative_zero
    2 => :nonzero(Span { low: -1.0, high: sim.one_of([-1.0, -5e-324]) })
    else => :nonzero(Span { low: 5e-324, high: 1.0 })
  }
}

test "any format converts as the plain version does" (size: ValueSize, count: Run, _seed: u64) {
  format = Format {
    name: "any",
    layout: samples.any_layout(size),
    missing_words: List.filled_by(Sim.below(3), _ => WordCode {
      bits: u64(Sim.below(16)),
      mask: 0x8f,
    }),
    missing_values: List.filled_by(Sim.below(3), _ => any_value_code()),
  }

  input = samples.any_bytes(size * sim.one_of([count, block_size + count]))
  expect in_blocks(format, input) == one_at_a_time(format, input)
}

test "even a format that couldn't be described converts as the plain version does" (
  format: Format,
  bytes: List<u8>,
) {
  input = bytes[..bytes.size - bytes.size % format.layout.size()]
  expect in_blocks(format, input) == one_at_a_time(format, input)
}

test "the classic formats convert as the plain version does" (count: Run, _seed: u64) {
  for format in catalog.parse(samples.classic.utf8_lossy()) {
    input = samples.any_bytes(format.layout.size() * count)
    expect in_blocks(format, input) == one_at_a_time(format, input)
  }
}

test "a code is missing at any place in a run" (size: ValueSize, before: Run, after: Run) {
  layout = samples.any_layout(size)
  code = samples.any_bytes(size)
  format = Format { name: "any", missing_words: [WordCode { bits: layout.word(code) }], layout }
  input = samples.any_bytes(size * before) + code + samples.any_bytes(size * after)
  converted = in_blocks(format, input)[before]
  expect F64.from_bits(converted.bits).is_nan() and converted.outcome is :missing
}

// Random bytes seldom make a whole block of ordinary words.
test "ordinary words convert as the plain version does, with or without another among them" (
  _seed: u64,
) {
  format = sim.one_of(catalog.parse(samples.classic.utf8_lossy()))
  size = format.layout.size()
  var input = List<u8>()
  for _ in 0..200 {
    bytes = samples.any_bytes(size)
    if ordinary.by_shortcut(format.layout, format.layout.word(bytes)) is not none {
      input.append(bytes)
    }
  }

  input.append(samples.any_bytes(size * Sim.below(2)))
  expect in_blocks(format, input) == one_at_a_time(format, input)
}

test "a gauge's readings and codes take the shortcut" {
  (name, hex) = each(
    ("ibm-single", "41340000c33e7e6600000000"),
    ("vax-f", "5041000079c59af900000000"),
    ("vax-d", "53410ad7703dd7a379c599f999999a99"),
  )
  var block = Block(samples.classic_format(name))
  block.convert(codec.from_hex(hex) else panic("not hex"))
  expect block.try_shortcut()
}
