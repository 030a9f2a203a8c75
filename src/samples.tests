// Formats, records and archives for the other tests.
import sim
import ./catalog
import ./format { Format, WordCode }
import ./layout { Coding, BitRange, Layout, LowestExponent, Point, Sign }
import ./lines { Line }
import ./record { Record, Whole }

pub const classic: [u8] = embed "../examples/classic.formats"

pub fn classic_format(name: Str) -> Format {
  formats = catalog.parse(classic.utf8_lossy())
  formats.first_where(format => format.name == name) else panic("no such format")
}

// The lines that name a classic format and give its layout, without its comments or its codes.
pub fn description(name: Str) -> Text {
  sections = classic.utf8_lossy().split_text("\n\n")
  section = sections.first_where(text => text.starts_with("[{name}]")) else panic("no such format")
  kept = section.lines().filter(line => not line.starts_with("missing"))
  kept.map(line => "{line.cut('#').0.trim()}\n").join("")
}

// The format whose only codes are these `missing value`s, or none if one of them is refused.
pub fn with_codes(layout: Layout, codes: [Str]) -> Format? {
  var format = Format { name: "any", layout }
  for code in codes {
    covered = catalog.parse_missing_value(Line { number: 1, text: code }, layout) catch _ {
      return none
    }

    format.missing_values.append(covered)
  }

  format
}

pub fn classic_with_codes(name: Str, codes: [Str]) -> Format {
  format = with_codes(classic_format(name).layout, codes) else panic("a code is refused")
  Format { ..format, name }
}

// Any layout of this many bytes, with its bytes and its fields in any order. Call it from a test
// that has parameters.
pub fn any_layout(size: Int) -> Layout {
  has_sign = Sim.below(8) > 0
  has_exponent_sign = Sim.below(3) == 0
  room = 8 * size - Int(has_sign) - Int(has_exponent_sign)

  // Exponents of 11 or 12 bits often land near the ends of a double's range.
  exponent_width = min(sim.one_of([3, 8, 11, 12, 1 + Sim.below(32)]), room - 1)
  unused = sim.one_of([0, 0, Sim.below(room - exponent_width)])
  fraction_width = room - exponent_width - unused
  [sign_at, exponent_sign_at, exponent_at, fraction_at, _] =
    place([Int(has_sign), Int(has_exponent_sign), exponent_width, fraction_width, unused])

  coding = sim.one_of(Coding.all)
  negates_word = Sim.below(2) == 0
  hides_bit = Sim.below(2) == 0 and (coding is :magnitude or negates_word)
  exponent_coding = sim.one_of(Coding.all)
  Layout {
    order: shuffled(size),
    sign: if has_sign { Sign { bit: sign_at, coding } } else { none },
    negates_word,
    exponent: BitRange { high: exponent_at + exponent_width - 1, low: exponent_at },
    exponent_sign: if has_exponent_sign {
      Sign { bit: exponent_sign_at, coding: exponent_coding }
    } else {
      none
    },
    bias: sim.one_of([0, 1 << (exponent_width - 1), Sim.below(2400) - 1200]),
    digit_width: if hides_bit { 1 } else { min(sim.one_of([1, 1, 2, 3, 4, 16]), fraction_width) },
    fraction: BitRange { high: fraction_at + fraction_width - 1, low: fraction_at },
    hidden_bit: if hides_bit { sim.one_of(LowestExponent.all) } else { none },
    point: sim.one_of(Point.all),
  }
}

// Packs fields of these widths in any order, and returns the lowest bit of each.
fn place(widths: [Int; 5]) -> [Int; 5] {
  var starts = [0; 5], next = 0
  for field in shuffled(5) {
    starts[field] = next
    next += widths[field]
  }

  starts
}

pub fn shuffled(count: Int) -> List<Size> {
  var order = List<Size>()
  for item in 0..count { order.insert(Sim.below(item + 1), item) }
  order
}

// Fields of every kind in any order, with readings in up to three formats.
pub fn any_record() -> Record {
  formats = List.filled_by(3, at => {
    if Sim.below(3) == 0 { return Format { ..classic_format("vax-d"), name: "f{at}" } }
    code = WordCode { bits: 0, mask: 0x8f }
    Format { name: "f{at}", layout: any_layout(1 + Sim.below(8)), missing_words: [code] }
  })

  var fields = List.filled_by(Sim.below(8), at => any_field("c{at}"))
  fields.insert(Sim.below(fields.size + 1), :reading("level", none))
  record.lay_out(fields, formats, "f0")
}

fn any_field(name: Str) -> record.Field {
  match Sim.below(6) {
    0 => :marker(any_bytes(1 + Sim.below(3)))
    1 => :skip(1 + Sim.below(9))
    2 => :whole(name, Whole { order: shuffled(1 + Sim.below(6)), is_signed: Sim.below(2) == 0 })
    else => :reading(name, "f{Sim.below(3)}")
  }
}

// Most of these records have the right markers. The last may be cut short.
pub fn any_records(record: Record, size: Size) -> List<u8> {
  var input = any_bytes(size)
  for start in 0..size by record.size {
    for marker in record.marker_bytes {
      at = start + marker.offset
      if at < size and Sim.below(12) > 0 { input[at] = marker.value }
    }
  }

  input
}

// The text of a gap, of any size. It's often empty, as it is without `--gap`.
pub fn any_gap() -> Text {
  "no-reading-available".last_bytes(sim.one_of([0, 20, Sim.below(21)]))
}

// Runs of zeros and ones make ties, subnormals and unnormalized fractions likely.
pub fn any_bytes(count: Size) -> List<u8> {
  List.filled_by(count, _ => u8(sim.one_of([0, 0, 0xff, 0x80, Sim.below(256), Sim.below(256)])))
}
