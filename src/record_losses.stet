// The loss report for records: a CSV row for each column that wasn't carried over exactly.
// This says what the rows have to be. record_converter.stet writes them.
import ./archive { Stored }
import ./losses { flaw_cells, loss_cells, losses_of }
import ./origin { origin_cells }
import ./record { Column, Record }

pub const header = "record,column,offset,bytes,loss,exact,written,error\n"

// What the report has to say of a record's columns. `start` is the offset of the first record.
pub spec fn rows_of(record: Record, start: Int, columns: [Column], stored: Stored) -> [u8] {
  columns.flat_map(column => row_of(record, start, column, stored))
}

pub spec fn row_of(record: Record, start: Int, column: Column, stored: Stored) -> [u8] {
  opaque

  bytes = column.part_of(stored.bytes)
  offset = start + stored.index * record.size + column.offset
  cells = origin_cells(stored.index + 1, column.name.bytes, offset, bytes)
  if record.has_wrong_marker(stored.bytes) { return cells + flaw_cells(:damaged) }
  if not record.has_value(column, stored.bytes) { return cells + flaw_cells(:incomplete) }
  :reading(at) = column.content else return []
  (format, reading) = (record.formats[at], Stored { index: 0, bytes })
  converted = reading.converted(format)
  if converted.outcome is :exact { return [] }
  cells + loss_cells(reading.number(format), converted.bits, converted.outcome)
}

// A whole reading in an undamaged record gets the row that it would get alone at that offset, or
// none if it would get none. Its record and its column take the place of its number.
pub proof fn losses_are_as_alone(
  record: Record,
  start: Int,
  column: Column,
  format: Size,
  stored: Stored,
) {
  require record.columns.has(column), column.content == :reading(format)
  require column.offset + column.size <= stored.bytes.size,
    not record.has_wrong_marker(stored.bytes)

  spec offset = start + stored.index * record.size + column.offset
  spec bytes = stored.bytes[column.offset..column.offset + column.size]
  spec alone = losses_of(record.formats[format], offset, [Stored { index: 0, bytes }])
  claim row_of(record, start, column, stored)
    == if alone.is_empty() {
      []
    } else {
      signed_decimal(stored.index + 1) + [','] + column.name.bytes + alone[1..]
    }
}
