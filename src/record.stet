// The fields of an archive's records, and where each one is once the formats are known.
import ./format { Format }
import ./layout { ByteOrder }

// A double holds any whole number of this many bytes.
pub const max_whole_size = 6

// How a whole number is stored. A signed one is in two's complement.
pub data Whole { order: ByteOrder, is_signed: Bool } where order.size <= max_whole_size

pub type Field =
  | marker(List<u8>)
  | skip(Size)
  | whole(name: Text, Whole)
  | reading(name: Text, format: Text?)  // It's in the chosen format if it names none.

// A reading's format is given by its place in the record's list.
pub type Content = whole(Whole) | reading(format: Size)

pub data Column { name: Text, offset: Size, size: Size, content: Content }

pub data MarkerByte { offset: Size, value: u8 }

pub data Record {
  size: Size,
  columns: List<Column>,
  marker_bytes: List<MarkerByte>,
  formats: List<Format>,  // Each one that a column is in.
} where size > 0, not columns.is_empty(), every column in columns { column.fits(formats) }

// Why a column of some record has no value. Without records, a last reading can be incomplete too.
pub type Flaw = damaged | incomplete

pub fn Column.fits(self, formats: [Format]) -> Bool {
  match @content {
    :whole(whole) => @size == whole.order.size
    :reading(format) => format < formats.size and @size == formats[format].layout.size()
  }
}

pub fn needs_chosen_format(fields: [Field]) -> Bool {
  fields.any(field => field is :reading(_, none))
}

// Each reading's position among the columns, which is the same in any format.
pub fn reading_columns(fields: [Field]) -> Map<Text, Size> {
  var positions = Map<Text, Size>()
  for at, field in fields.filter(field => field is :whole(_, _) | :reading(_, _)) {
    if field is :reading(name, _) { positions[name] = at }
  }

  positions
}

// Puts the fields one after another. Each format that's named, or chosen, has to be in `formats`.
pub fn lay_out(fields: [Field], formats: [Format], chosen: Text?) -> Record {
  var size: Size = 0, columns = List<Column>(), marker_bytes = List<MarkerByte>()
  var used = List<Format>()
  for field in fields {
    match field {
      :marker(bytes) => {
        for at, value in bytes { marker_bytes.push(MarkerByte { offset: size + at, value }) }
        size += bytes.size
      }
      :skip(count) => size += count
      :whole(name, whole) => {
        columns.push(Column { name, offset: size, size: whole.order.size, content: :whole(whole) })
        size += whole.order.size
      }
      :reading(name, named) => {
        format = use_format(named else chosen, formats, edit used)
        width = used[format].layout.size()
        columns.push(Column { name, offset: size, size: width, content: :reading(format) })
        size += width
      }
    }
  }

  Record { size, columns, marker_bytes, formats: used }
}

// Returns the format's place in `used`, and adds it if it isn't there yet.
fn use_format(name: Text?, formats: [Format], edit used: List<Format>) -> Size {
  if used.find_where(format => format.name == name) is some(at) { return at }
  used.push(formats.first_where(format => format.name == name) else panic("no such format"))
  used.size - 1
}

// Here and below, `stored` is one record's bytes, which are too few if it was cut short.
pub spec fn Record.has_wrong_marker(self, stored: [u8]) -> Bool {
  any marker in @marker_bytes {
    marker.offset < stored.size and stored[marker.offset] != marker.value
  }
}

// The column is whole, in a record that isn't damaged.
pub spec fn Record.has_value(self, column: Column, stored: [u8]) -> Bool {
  column.fits(@formats)
    and column.offset + column.size <= stored.size
    and not @has_wrong_marker(stored)
}

pub spec fn Column.part_of(self, stored: [u8]) -> [u8] {
  stored[min(@offset, stored.size)..min(@offset + @size, stored.size)]
}

pub inline fn Record.is_damaged(self, stored: [u8]) -> Bool {
  claim result == @has_wrong_marker(stored)

  @marker_bytes.any(marker => marker.offset < stored.size and stored[marker.offset] != marker.value)
}

pub inline fn Column.flaw(self, stored: [u8], is_damaged: Bool) -> Flaw? {
  if is_damaged { :damaged } else if @offset + @size > stored.size { :incomplete } else { none }
}

// As many of the column's bytes as the record has.
pub inline fn Column.bytes_in(self, stored: [u8]) -> [u8] {
  claim result == @part_of(stored)

  stored[min(@offset, stored.size)..].first_items(@size)
}

pub inline fn Whole.read(self, bytes: [u8]) -> Int {
  require bytes.size == @order.size

  var number = if @is_signed and bytes[@order[0]] >= 0x80 { -1 } else { 0 }
  for at in @order { number = 256 * number + bytes[at] }
  number
}
