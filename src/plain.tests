// What the program writes, worked out one reading at a time. The tests compare the fast code with
// it.
import codec
import ./double { Converted, Exact, Outcome }
import ./format { Format }
import ./record { Record }
import ./values { Encoding }

// The values and the report have no headers here.
pub data Written { values: List<u8>, losses: Text, summary: Text, damage: Text? = none }

// `start` is the offset of the archive's first reading, and `index` readings come before `input`.
pub fn write(
  format: Format,
  encoding: Encoding,
  start: Size,
  index: Size,
  input: [u8],
  gap: Str = "",
) -> Written {
  size = format.layout.size()
  var values = List<u8>(), losses = "", outcomes = List<Outcome>()
  for bytes in input.chunks(size) {
    number = index + outcomes.size + 1
    place = "{number},{start + (number - 1) * size},{codec.hex(bytes)}"
    if bytes.size < size {
      losses.add("{place},incomplete,,,\n")
      break
    }

    word = format.layout.word(bytes)
    converted = format.convert_word(word)
    outcomes.push(converted.outcome)
    text = if converted.outcome is :missing { gap } else { double.text(converted.bits) }
    match encoding {
      :csv => values.extend("{number},{text}\n")
      :binary => values.put_le64(converted.bits)
    }

    if converted.outcome is not :exact {
      losses.add(
        "{place},{converted.outcome.name},{loss_cells(format.layout.decode(word), converted)}\n"
      )
    }
  }

  Written { values, losses, summary: summary(outcomes) }
}

// The same for an archive of records.
pub fn write_records(
  record: Record,
  encoding: Encoding,
  start: Size,
  index: Size,
  input: [u8],
  gap: Str = "",
) -> Written {
  var values = List<u8>(), losses = "", outcomes = List<Outcome>(), damaged = List<Int>()
  var number = index
  for stored in input.chunks(record.size) {
    number += 1
    is_damaged = record.marker_bytes.any(marker => {
      stored.get(marker.offset) is some(byte) and byte != marker.value
    })

    if is_damaged { damaged.push(number) }
    var doubles = List<u64>()
    for column in record.columns {
      bytes = List.filled_by(column.size, k => stored.get(column.offset + k)).filter_map(b => b)
      offset = start + (number - 1) * record.size + column.offset
      place = "{number},{column.name},{offset},{codec.hex(bytes)}"
      if is_damaged or bytes.size < column.size {
        losses.add("{place},{if is_damaged { "damaged" } else { "incomplete" }},,,\n")
        doubles.push(double.nan)
        continue
      }

      match column.content {
        :whole(whole) => doubles.push(F64(whole.read(bytes)).bits())
        :reading(at) => {
          format = record.formats[at]
          word = format.layout.word(bytes)
          converted = format.convert_word(word)
          doubles.push(converted.bits)
          outcomes.push(converted.outcome)
          if converted.outcome is not :exact {
            cells = loss_cells(format.layout.decode(word), converted)
            losses.add("{place},{converted.outcome.name},{cells}\n")
          }
        }
      }
    }

    match encoding {
      :csv => values.extend("{number},{doubles.map(bits => cell(bits, gap)).join(",")}\n")
      :binary => for bits in doubles { values.put_le64(bits) }
    }
  }

  damage = damaged.first().map(first => "damaged records: {damaged.size}, first at record {first}")
  Written { values, losses, summary: summary(outcomes), damage }
}

fn summary(outcomes: [Outcome]) -> Text {
  counts = Outcome.all.map(kind => "{outcomes.count(outcome => outcome == kind)} {kind.name}")
  noun = if outcomes.size == 1 { "reading" } else { "readings" }
  "{outcomes.size} {noun}: {counts.join(", ")}"
}

fn cell(bits: u64, gap: Str) -> Text {
  if bits == double.nan { gap } else { double.text(bits) }
}

fn loss_cells(original: Exact, converted: Converted) -> Text {
  written = double.text(converted.bits)
  match converted.outcome {
    :exact => panic("an exact reading has no row")
    :missing => ",,"
    :overflow => "{original},{written},"
    :underflow =>
      "{original},{written},{Exact { ..original, is_negative: not original.is_negative }}"
    :rounded => "{original},{written},{difference(Exact.of_double(converted.bits), original)}"
  }
}

// Both have the same sign, and `coarse` has the larger scale.
fn difference(coarse: Exact, fine: Exact) -> Exact {
  gain = (i128(coarse.significand) << (coarse.scale - fine.scale)) - fine.significand
  Exact {
    is_negative: (gain < 0) != fine.is_negative,
    significand: u64(gain.abs()),
    scale: fine.scale,
  }
}
