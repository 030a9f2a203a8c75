// What the program writes, worked out one reading at a time. The tests compare the fast code with
// it.
import codec
import ./double { Converted, Exact, Outcome }
import ./format { Format }
import ./record { Record }
import ./values { Encoding }

// The values and the report have no headers here.
pub data Written { values: List<u8>, losses: Text, summary: Text }

// `start` is the offset of the archive's first reading, and `index` readings come before `input`.
pub fn write(format: Format, encoding: Encoding, start: Size, index: Size, input: [u8]) -> Written {
  size = format.layout.size()
  var values = List<u8>(), losses = "", outcomes = List<Outcome>()
  for bytes in input.chunks(size) {
    number = index + outcomes.size + 1
    place = "{number},{start + (number - 1) * size},{codec.hex(bytes)}"
    if bytes.size < size {
      losses.add("{place},incomplete,,,\n")
      break
    }

    word = format.layout.word(bytes)
    converted = format.convert_word(word)
    outcomes.push(converted.outcome)
    text = if converted.outcome is :missing { "" } else { double.text(converted.bits) }
    match encoding {
      :csv => values.extend("{number},{text}\n")
      :binary => values.put_le64(converted.bits)
    }

    if converted.outcome is not :exact {
      losses.add(
        "{place},{converted.outcome.name},{loss_cells(format.layout.decode(word), converted)}\n"
      )
    }
  }

  counts = Outcome.all.map(kind => "{outcomes.count(outcome => outcome == kind)} {kind.name}")
  noun = if outcomes.size == 1 { "reading" } else { "readings" }
  Written { values, losses, summary: "{outcomes.size} {noun}: {counts.join(", ")}" }
}

// The same for an archive of records.
pub fn write_records(record: Record, encoding: Encoding, index: Size, input: [u8]) -> List<u8> {
  var values = List<u8>(), number = index
  for stored in input.chunks(record.size) {
    number += 1
    is_damaged = record.marker_bytes.any(marker => {
      stored.get(marker.offset) is some(byte) and byte != marker.value
    })

    var doubles = List<u64>()
    for column in record.columns {
      bytes = List.filled_by(column.size, k => stored.get(column.offset + k)).filter_map(b => b)
      if is_damaged or bytes.size < column.size {
        doubles.push(double.nan)
        continue
      }

      match column.content {
        :whole(whole) => doubles.push(F64(whole.read(bytes)).bits())
        :reading(at) => {
          format = record.formats[at]
          doubles.push(format.convert_word(format.layout.word(bytes)).bits)
        }
      }
    }

    match encoding {
      :csv => values.extend("{number},{doubles.map(bits => cell(bits)).join(",")}\n")
      :binary => for bits in doubles { values.put_le64(bits) }
    }
  }

  values
}

fn cell(bits: u64) -> Text {
  if bits == double.nan { "" } else { double.text(bits) }
}

fn loss_cells(original: Exact, converted: Converted) -> Text {
  written = double.text(converted.bits)
  match converted.outcome {
    :exact => panic("an exact reading has no row")
    :missing => ",,"
    :overflow => "{original},{written},"
    :underflow =>
      "{original},{written},{Exact { ..original, is_negative: not original.is_negative }}"
    :rounded => "{original},{written},{difference(Exact.of_double(converted.bits), original)}"
  }
}

// Both have the same sign, and `coarse` has the larger scale.
fn difference(coarse: Exact, fine: Exact) -> Exact {
  gain = (i128(coarse.significand) << (coarse.scale - fine.scale)) - fine.significand
  Exact {
    is_negative: (gain < 0) != fine.is_negative,
    significand: u64(gain.abs()),
    scale: fine.scale,
  }
}
