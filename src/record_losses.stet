// The loss report for records: a CSV row for each column that wasn't carried over exactly.
import ./archive { Stored }
import ./buffer { Buffer }
import ./counter { Counter }
import ./losses { hex_text, loss_cells, losses_of, put_hex, put_text }
import ./record { Column, Flaw, Record }

pub const header = "record,column,offset,bytes,loss,exact,written,error\n"

// What the report has to say of a record's columns. `start` is the offset of the first record.
pub spec fn rows_of(record: Record, start: Int, columns: [Column], stored: Stored) -> [u8] {
  columns.flat_map(column => row_of(record, start, column, stored))
}

pub spec fn row_of(record: Record, start: Int, column: Column, stored: Stored) -> [u8] {
  opaque

  bytes = column.part_of(stored.bytes)
  offset = start + stored.index * record.size + column.offset
  place = place_cells(stored.index + 1, column.name, offset, bytes)
  if record.has_wrong_marker(stored.bytes) { return place + flaw_cells(:damaged) }
  if not record.has_value(column, stored.bytes) { return place + flaw_cells(:incomplete) }
  :reading(at) = column.content else return []
  (format, reading) = (record.formats[at], Stored { index: 0, bytes })
  converted = reading.converted(format)
  if converted.outcome is :exact { return [] }
  place + loss_cells(reading.number(format), converted.bits, converted.outcome)
}

pub spec fn place_cells(number: Int, name: [u8], offset: Int, bytes: [u8]) -> [u8] {
  signed_decimal(number) + [','] + name + [','] + signed_decimal(offset) + [','] + hex_text(bytes)
}

pub spec fn flaw_cells(flaw: Flaw) -> [u8] {
  if flaw is :damaged { ",damaged,,,\n".bytes } else { ",incomplete,,,\n".bytes }
}

// A whole reading in an undamaged record gets the row that it would get alone at that offset, or
// none if it would get none. Its record and its column take the place of its number.
pub proof fn losses_are_as_alone(
  record: Record,
  start: Int,
  column: Column,
  format: Size,
  stored: Stored,
) {
  require record.columns.has(column), column.content == :reading(format)
  require column.offset + column.size <= stored.bytes.size,
    not record.has_wrong_marker(stored.bytes)

  spec offset = start + stored.index * record.size + column.offset
  spec bytes = stored.bytes[column.offset..column.offset + column.size]
  spec alone = losses_of(record.formats[format], offset, [Stored { index: 0, bytes }])
  claim row_of(record, start, column, stored)
    == if alone.is_empty() {
      []
    } else {
      signed_decimal(stored.index + 1) + [','] + column.name.bytes + alone[1..]
    }
}

pub type PlaceWriter { numbers: Counter = Counter(), offsets: Counter = Counter() }

pub fn PlaceWriter.new() -> PlaceWriter { PlaceWriter {} }

// Begins a row with its first four cells.
pub inline fn PlaceWriter.add(
  edit self,
  number: Size,
  name: [u8],
  offset: Size,
  bytes: [u8],
  edit rows: Buffer,
) {
  claim rows.contents() == (old rows).contents() + place_cells(number, name, offset, bytes)

  var padded = [u8(0); 8]
  padded[..bytes.size].copy_from(bytes)
  rows.add(2 * counter.room + name.size + 1 + 16, (edit row) => {
    name_start = @numbers.put(number, edit row, 0)
    name_end = name_start + name.size
    row[name_start..name_end].copy_from(name)
    row[name_end] = ','
    bytes_start = name_end + 1 + @offsets.put(offset, edit row, name_end + 1)
    put_hex(padded, edit row[bytes_start..][..16])
    bytes_start + 2 * bytes.size
  })
}

// Ends the row of a column that has no value.
pub inline fn add_flaw(flaw: Flaw, edit rows: Buffer) {
  claim rows.contents() == (old rows).contents() + flaw_cells(flaw)

  cells = match flaw {
    :damaged => ",damaged,,,\n"
    :incomplete => ",incomplete,,,\n"
  }

  rows.add(cells.size, (edit row) => put_text(cells, edit row))
}
