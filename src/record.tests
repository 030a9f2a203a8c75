import ./samples

fn laid_out(fields: [Field], chosen: Str) -> Record {
  lay_out(fields, ["vax-f", "vax-d"].map(name => samples.classic_format(name)), chosen)
}

const day = Whole { order: [1, 0], is_signed: false }

test "each field begins where the last one ends, in any chosen format" {
  (chosen, width, used, flow) = each(("vax-f", 4, "vax-f vax-d", 1), ("vax-d", 8, "vax-d", 0))
  fields: List<Field> = [
    :marker([0x6e, 0]),
    :whole("day", day),
    :skip(3),
    :reading("level", none),
    :reading("flow", "vax-d"),
    :marker([7]),
  ]

  record = laid_out(fields, chosen)
  expect record.size == 16 + width
  expect record.formats.map(format => format.name).join(" ") == used
  expect record.columns == [
    Column { name: "day", offset: 2, size: 2, content: :whole(day) },
    Column { name: "level", offset: 7, size: width, content: :reading(0) },
    Column { name: "flow", offset: 7 + width, size: 8, content: :reading(flow) },
  ]

  expect record.marker_bytes.map(marker => (marker.offset, marker.value))
    == [(0, 0x6e), (1, 0), (15 + width, 7)]
}

test "a record is damaged by any wrong marker byte that it has" {
  record = laid_out([:marker("AB"), :reading("level", none), :marker("CD")], "vax-f")
  expect not record.is_damaged(each("AB....CD", "AB....C", "AB..", "A"))
  expect record.is_damaged(each("xB....CD", "Ax....CD", "AB....Cx", "AB....x", "x"))
}

test "a column is incomplete unless it has all its bytes, and damage comes first" {
  column = Column { name: "day", offset: 2, size: 2, content: :whole(day) }
  (stored, bytes) = each(("abcde", "cd"), ("abcd", "cd"), ("abc", "c"), ("ab", ""), ("a", ""))
  expect column.bytes_in(stored) == bytes.bytes
  expect column.flaw(stored, false) == if bytes == "cd" { none } else { Flaw.incomplete }
  expect column.flaw(stored, true) == :damaged
}

type WholeSize = Int where 1 <= it <= max_whole_size

test "a whole number is its bytes in order, in two's complement if it's signed" (
  size: WholeSize,
  is_signed: Bool,
) {
  (order, bytes) = (samples.shuffled(size), samples.any_bytes(size))
  unsigned = List.filled_by(size, k => Int(bytes[order[size - 1 - k]]) << (8 * k)).sum()
  is_negative = is_signed and unsigned >= 1 << (8 * size - 1)
  expect Whole { order, is_signed }.read(bytes)
    == if is_negative { unsigned - (1 << (8 * size)) } else { unsigned }
}
