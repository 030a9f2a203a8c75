// The first cells of a row of the loss report, which say where a reading came from. They're its
// number, its column if the archive has records, its offset and its bytes.
import ./buffer { Buffer }
import ./counter { Counter }

// The most bytes that `put` touches, besides a column's cell.
pub const room = 2 * counter.room + 16

pub type OriginWriter { numbers: Counter = Counter(), offsets: Counter = Counter() }

pub fn OriginWriter.new() -> OriginWriter { OriginWriter {} }

pub spec fn origin_cells(number: Int, column: [u8]?, offset: Int, bytes: [u8]) -> [u8] {
  column_cell = if column is some(name) { name + [','] } else { [] }
  signed_decimal(number) + [','] + column_cell + signed_decimal(offset) + [','] + hex_text(bytes)
}

spec fn hex_text(bytes: [u8]) -> [u8] {
  claim result.size == 2 * bytes.size

  range_list(0, 2 * bytes.size).map(
    k => "0123456789abcdef".bytes[if k % 2 == 0 { bytes[k / 2] / 16 } else { bytes[k / 2] % 16 }]
  )
}

// Begins a row.
pub inline fn OriginWriter.add(
  edit self,
  number: Size,
  column: [u8]?,
  offset: Size,
  bytes: [u8],
  edit rows: Buffer,
) {
  claim rows.contents() == (old rows).contents() + origin_cells(number, column, offset, bytes)

  var padded = [u8(0); 8]
  padded[..bytes.size].copy_from(bytes)
  column_room = if column is some(name) { name.size + 1 } else { 0 }
  rows.add(
    room + column_room,
    (edit row) => @put(number, column, offset, padded, bytes.size, edit row),
  )
}

// The same, for a caller that has made room, and can spare the copy of the reading's bytes. Those
// are the first `size` of `padded`. Returns the size of the cells.
pub inline fn OriginWriter.put(
  edit self,
  number: Int,
  column: [u8]?,
  offset: Int,
  padded: [u8],
  size: Size,
  edit row: [u8],
) -> Size {
  require number >= 0, offset >= 0, size <= padded.size, padded.size == 8
  claim result <= row.size and row[..result] == origin_cells(number, column, offset, padded[..size])
  claim if column is none { result <= room }

  var end: Size = @numbers.put(number, edit row, 0)
  if column is some(name) {
    row[end..][..name.size].copy_from(name)
    row[end + name.size] = ','
    end += name.size + 1
  }

  end += @offsets.put(offset, edit row, end)
  put_hex(padded, edit row[end..][..16])
  end + 2 * size
}

inline fn put_hex(bytes: [u8], edit out: [u8]) {
  require bytes.size == 8, out.size == 16
  claim out == hex_text(bytes)

  hex_digits: [u8; 16] = [
    '0', '1', '2', '3', '4', '5', '6', '7', '8', '9', 'a', 'b', 'c', 'd', 'e', 'f',
  ]
  var halves = [u8(0); 16]
  for k in 0..8 {
    halves.store_le16(2 * k, (u16(bytes[k]) >> 4) | (u16(bytes[k]) << 8))
  }

  prove every k in 0..16 {
    halves[k] & 15 == if k % 2 == 0 { bytes[k / 2] / 16 } else { bytes[k / 2] % 16 }
  }

  for k in 0..16 { out[k] = hex_digits[Int(halves[k] & 15)] }
}
