// The ways that a record's values are written.
import ./archive { Stored }
import ./buffer { Buffer }
import ./counter { Counter }
import ./digits
import ./double
import ./gap { Gap }
import ./marks { Place }
import ./record { Column, MarkerByte, Record }
import ./shortest { Texts }
import ./values { Encoding, values_of }

pub fn header(record: Record, encoding: Encoding) -> Text {
  match encoding {
    :csv => "record,{record.columns.map(column => column.name).join(",")}\n"
    :binary => ""
  }
}

// What has to be written for one record, which may be cut short.
pub spec fn row_of(record: Record, encoding: Encoding, gap: Gap, stored: Stored) -> [u8] {
  cells = cells_of(record, encoding, gap, record.columns, stored.bytes)
  match encoding {
    :csv => signed_decimal(stored.index + 1) + cells + ['\n']
    :binary => cells
  }
}

pub spec fn cells_of(
  record: Record,
  encoding: Encoding,
  gap: Gap,
  columns: [Column],
  stored: [u8],
) -> [u8] {
  columns.flat_map(column => cell_of(record, encoding, gap, column, stored))
}

// In CSV, a cell includes the comma in front of it.
pub spec fn cell_of(
  record: Record,
  encoding: Encoding,
  gap: Gap,
  column: Column,
  stored: [u8],
) -> [u8] {
  opaque

  if not record.has_value(column, stored) { return blank_cell(encoding, gap) }
  bytes = column.part_of(stored)
  match column.content {
    :whole(whole) => whole_cell(encoding, whole.read(bytes))
    :reading(format) =>
      double_cell(encoding, gap, Stored { index: 0, bytes }.converted(record.formats[format]).bits)
  }
}

pub spec fn blank_cell(encoding: Encoding, gap: Gap) -> [u8] {
  match encoding {
    :csv => [','] + gap.text()
    :binary => digits.eight_bytes(double.nan)
  }
}

pub spec fn whole_cell(encoding: Encoding, number: Int) -> [u8] {
  match encoding {
    :csv => [','] + signed_decimal(number)
    :binary => digits.eight_bytes(F64(number).bits())
  }
}

pub spec fn double_cell(encoding: Encoding, gap: Gap, bits: u64) -> [u8] {
  match encoding {
    :csv => [','] + gap.fill(shortest.text_of(bits))
    :binary => digits.eight_bytes(bits)
  }
}

// A whole reading in an undamaged record gets the value that it would get alone.
pub proof fn values_are_as_alone(
  record: Record,
  gap: Gap,
  column: Column,
  format: Size,
  stored: [u8],
) {
  require record.columns.has(column), column.content == :reading(format)
  require column.offset + column.size <= stored.size, not record.has_wrong_marker(stored)

  spec alone = Stored { index: 0, bytes: stored[column.offset..column.offset + column.size] }
  claim values_of(record.formats[format], :binary, gap, [alone])
    == cell_of(record, :binary, gap, column, stored)
  claim values_of(record.formats[format], :csv, gap, [alone])
    == ['1'] + cell_of(record, :csv, gap, column, stored) + ['\n']
}

// If any marker byte is wrong, a record's row has its number and only gaps, or only NaNs.
pub proof fn damage_gives_no_value(record: Record, gap: Gap, stored: Stored, marker: MarkerByte) {
  require record.marker_bytes.has(marker), marker.offset < stored.bytes.size
  require stored.bytes[marker.offset] != marker.value
  claim row_of(record, :csv, gap, stored)
    == signed_decimal(stored.index + 1) + record.columns.flat_map(_ => [','] + gap.text()) + ['\n']
  claim row_of(record, :binary, gap, stored)
    == record.columns.flat_map(_ => digits.eight_bytes(double.nan))
}

// A gap goes in each cell that would have been empty, and changes no other.
pub proof fn gap_fills_only_empty_cells(record: Record, gap: Gap, column: Column, stored: [u8]) {
  spec without = cell_of(record, :csv, Gap(), column, stored)
  claim cell_of(record, :csv, gap, column, stored)
    == if without == [','] { [','] + gap.text() } else { without }
}

// In CSV, it puts a comma in front of each cell, so the record's number has none after it.
pub type RowWriter {
  pub readonly encoding: Encoding,
  pub readonly gap: Gap,
  numbers: Counter = Counter(),
  wholes: Counter = Counter(),
}

pub fn RowWriter.new(encoding: Encoding, gap: Gap) -> RowWriter { RowWriter { encoding, gap } }

pub inline fn RowWriter.begin_row(edit self, number: Size, edit out: Buffer) {
  claim @encoding == old @encoding and @gap == old @gap
  claim out.contents()
    == (old out).contents() + if @encoding is :csv { signed_decimal(number) } else { [] }

  if @encoding is :csv {
    out.add(counter.room, (edit bytes) => @numbers.put_without_comma(number, edit bytes, 0))
  }
}

pub inline fn RowWriter.end_row(self, edit out: Buffer) {
  claim out.contents() == (old out).contents() + if @encoding is :csv { ['\n'] } else { [] }

  if @encoding is :csv { add_byte('\n', edit out) }
}

pub inline fn RowWriter.add_blank(self, edit out: Buffer) {
  claim out.contents() == (old out).contents() + blank_cell(@encoding, @gap)

  match @encoding {
    :csv => out.add(1 + gap.room, (edit bytes) => put_blank(@gap, edit bytes))
    :binary => add_bits(double.nan, edit out)
  }
}

pub inline fn RowWriter.add_whole(edit self, number: Int, edit out: Buffer) {
  claim @encoding == old @encoding and @gap == old @gap
  claim out.contents() == (old out).contents() + whole_cell(@encoding, number)

  match @encoding {
    :csv => out.add(2 + counter.room, (edit bytes) => put_whole(number, edit @wholes, edit bytes))
    :binary => add_bits(F64(number).bits(), edit out)
  }
}

pub inline fn RowWriter.add_double(self, bits: u64, texts: Texts, at: Place, edit out: Buffer) {
  proved require @encoding is :binary or texts.has(at, bits)
  claim out.contents() == (old out).contents() + double_cell(@encoding, @gap, bits)

  match @encoding {
    :csv =>
      out.add(1 + values.cell_room, (edit bytes) => put_double(bits, texts, @gap, at, edit bytes))
    :binary => add_bits(bits, edit out)
  }
}

inline fn put_blank(gap: Gap, edit out: [u8]) -> Size {
  claim result <= out.size and out[..result] == blank_cell(:csv, gap)

  out[0] = ','
  1 + gap.put(edit out, 1)
}

inline fn put_whole(number: Int, edit wholes: Counter, edit out: [u8]) -> Size {
  claim result <= out.size and out[..result] == whole_cell(:csv, number)

  out[0] = ','
  out[1] = '-'  // The digits go over this unless the number is negative, which saves a branch.
  start = 1 + Int(number < 0)
  start + wholes.put_without_comma(number.abs(), edit out, start)
}

inline fn put_double(bits: u64, texts: Texts, gap: Gap, at: Place, edit out: [u8]) -> Size {
  proved require texts.has(at, bits)
  claim result <= out.size and out[..result] == double_cell(:csv, gap, bits)

  out[0] = ','
  1 + values.put_cell(texts, gap, at, bits, edit out, 1)
}

inline fn add_byte(byte: u8, edit out: Buffer) {
  claim out.contents() == (old out).contents() + [byte]

  out.add(1, (edit bytes) => {
    bytes[0] = byte
    1
  })
}

inline fn add_bits(bits: u64, edit out: Buffer) {
  claim out.contents() == (old out).contents() + digits.eight_bytes(bits)

  out.add(8, (edit bytes) => {
    bytes.store_le64(0, bits)
    8
  })
}
