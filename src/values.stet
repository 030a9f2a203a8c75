// The ways that converted readings are written.
import ./archive { Stored }
import ./buffer { Buffer }
import ./counter { Counter }
import ./digits
import ./format { Format }
import ./gap { Gap }
import ./losses
import ./marks { Place }
import ./shortest { Texts }
import ./vector { Block }

pub table Encoding | header: Str {
  csv              | "reading,value\n"
  binary           | ""
}

// The most bytes that `put_cell` touches.
pub const cell_room = shortest.room + gap.room
const row_room = counter.room + cell_room + 1

// What has to be written for these readings: the plain version's double for each whole one.
pub spec fn values_of(format: Format, encoding: Encoding, gap: Gap, readings: [Stored]) -> [u8] {
  readings.flat_map(reading => value_of(format, encoding, gap, reading))
}

spec fn value_of(format: Format, encoding: Encoding, gap: Gap, reading: Stored) -> [u8] {
  opaque

  if not reading.is_whole(format) { return [] }
  bits = reading.converted(format).bits
  match encoding {
    :csv => row_of(reading.index + 1, bits, gap)
    :binary => digits.eight_bytes(bits)
  }
}

spec fn row_of(number: Int, bits: u64, gap: Gap) -> [u8] {
  signed_decimal(number) + [','] + gap.fill(shortest.text_of(bits)) + ['\n']
}

// A gap goes in a row that would have had an empty cell, as a missing reading's has, and changes
// nothing else.
pub proof fn gap_fills_only_empty_cells(format: Format, gap: Gap, reading: Stored) {
  spec number = signed_decimal(reading.index + 1)
  spec without = values_of(format, :csv, Gap(), [reading])
  claim values_of(format, :csv, gap, [reading])
    == if without == number + [',', '\n'] { number + [','] + gap.text() + ['\n'] } else { without }
  claim if reading.is_whole(format) and reading.converted(format).outcome is :missing {
    without == number + [',', '\n']
  }
}

// The texts that the block's values need in this encoding, and those that its losses do.
pub spec fn has_texts(encoding: Encoding, block: Block, texts: Texts) -> Bool {
  losses.has_texts(block, texts)
    and (encoding is :binary or every at in 0..block.count { texts.has(at, block.bits[at]) })
}

pub inline fn write_texts(encoding: Encoding, block: Block, edit texts: Texts) {
  claim has_texts(encoding, block, texts)

  match encoding {
    :csv => texts.write(block.bits, block.count)
    :binary => if block.has_inexact() { texts.write_covered(block.bits, block.count) }
  }
}

// Adds eight bytes for each reading. Those are the same with any gap, and anywhere in the archive.
pub fn add_doubles(block: Block, edit out: Buffer) {
  proved require block.is_plain()
  claim every gap: Gap {
    every index: Int {
      out.contents()
        == (old out).contents() + values_of(block.format, :binary, gap, block.readings(index))
    }
  } by {
    binary_values_are_its_bits(block, gap, index)
  }

  out.add(8 * block.count, (edit bytes) => put_doubles(block.bits[..block.count], edit bytes))
}

proof fn binary_values_are_its_bits(block: Block, gap: Gap, index: Int) {
  require block.is_plain()

  spec readings = block.readings(index)
  claim values_of(block.format, :binary, gap, readings)
    == block.bits[..block.count].flat_map(bits => digits.eight_bytes(bits))

  prove every at in 0..block.count {
    value_of(block.format, :binary, gap, readings[at]) == digits.eight_bytes(block.bits[at])
  } by {
    unfold block.is_plain_at(at)
  }

  flat_map_same(
    readings,
    reading => value_of(block.format, :binary, gap, reading),
    block.bits[..block.count],
    bits => digits.eight_bytes(bits),
  )
}

simd fn put_doubles(doubles: [u64], edit out: [u8]) -> Size {
  require 8 * doubles.size <= out.size
  claim result == 8 * doubles.size
    and out[..result] == doubles.flat_map(bits => digits.eight_bytes(bits))

  for at, bits in doubles {
    out.store_le64(8 * at, bits)
    prove out[8 * at..8 * at + 8] == digits.eight_bytes(bits)
  }

  8 * doubles.size
}

// Adds a CSV row for each reading. `index` is the number of readings before them in the archive.
pub fn add_rows(
  block: Block,
  texts: Texts,
  gap: Gap,
  index: Size,
  edit numbers: Counter,
  edit out: Buffer,
) {
  proved require block.is_plain() and every at in 0..block.count { texts.has(at, block.bits[at]) }
  claim out.contents()
    == (old out).contents() + values_of(block.format, :csv, gap, block.readings(index))

  out.add(
    block.count * row_room,
    (edit bytes) => put_rows(block, texts, gap, index, edit numbers, edit bytes),
  )
}

simd fn put_rows(
  block: Block,
  texts: Texts,
  gap: Gap,
  index: Size,
  edit numbers: Counter,
  edit out: [u8],
) -> Size {
  proved require block.is_plain() and every at in 0..block.count { texts.has(at, block.bits[at]) }
  claim result <= out.size
    and out[..result] == values_of(block.format, :csv, gap, block.readings(index))

  spec readings = block.readings(index)
  var end: Size = 0
  for at in 0..block.count {
    invariant end <= out.size and out[..end] == values_of(block.format, :csv, gap, readings[..at])

    prove value_of(block.format, :csv, gap, readings[at])
        == row_of(index + at + 1, block.bits[at], gap) by {
      unfold block.is_plain_at(at)
    }

    end += put_row(
      texts,
      gap,
      at,
      index + at + 1,
      block.bits[at],
      edit numbers,
      edit out[end..][..row_room],
    )
  }

  end
}

inline fn put_row(
  texts: Texts,
  gap: Gap,
  at: Place,
  number: Int,
  bits: u64,
  edit numbers: Counter,
  edit row: [u8],
) -> Size {
  require number >= 0, row.size == row_room
  proved require texts.has(at, bits)
  claim result <= row_room and row[..result] == row_of(number, bits, gap)

  value_start = numbers.put(number, edit row, 0)
  value_end = value_start + put_cell(texts, gap, at, bits, edit row, value_start)
  row[value_end] = '\n'
  value_end + 1
}

// Writes the double's text at `start`, or the gap if it has none, and returns the size.
pub inline fn put_cell(
  texts: Texts,
  gap: Gap,
  at: Place,
  bits: u64,
  edit out: [u8],
  start: Int,
) -> Size {
  require 0 <= start, start + cell_room <= out.size
  proved require texts.has(at, bits)
  claim result <= cell_room
    and out[..start + result] == (old out)[..start] + gap.fill(shortest.text_of(bits))

  size = texts.put(at, bits, edit out, start)
  if gap.text().is_empty() { return size }

  // Missing readings can't be predicted, so it's faster to write the gap after every text, and to
  // keep it only after an empty one.
  size + Int(size == 0) * gap.put(edit out, start + size)
}
