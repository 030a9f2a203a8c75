// Turns a piece of an archive of records into its values.
import ./channel { Channel }
import ./converter { Output }
import ./record { Column, Record }
import ./record_values { RowWriter }
import ./values { Encoding }

pub type RecordConverter {
  pub readonly record: Record,
  channels: List<Channel>,  // One for each of the record's formats.
  rows: RowWriter,
}

pub fn RecordConverter.new(record: Record, encoding: Encoding) -> RecordConverter {
  RecordConverter {
    record,
    channels: List.filled_by(record.formats.size, format => Channel(record, format, encoding)),
    rows: RowWriter(encoding),
  }
}

// Replaces `output` with what comes of `input`, which has `index` records before it in the archive.
// Only the archive's last piece may end partway through a record.
pub simd fn RecordConverter.convert(edit self, input: [u8], index: Size, edit output: Output) {
  output.values.clear()
  for edit channel in @channels { channel.clear() }
  for at in 0..input.size.ceil_div(@record.size) {
    @add_record(input, at * @record.size, index + at, edit output)
  }
}

// The record is at `start` in the input, and has `index` others before it in the archive.
inline fn RecordConverter.add_record(
  edit self,
  input: [u8],
  start: Size,
  index: Size,
  edit output: Output,
) {
  stored = input[start..].first_items(@record.size)
  is_damaged = @record.is_damaged(stored)
  @rows.begin_row(index + 1, edit output.values)
  for column in @record.columns {
    if column.flaw(stored, is_damaged) is not none {
      @rows.add_blank(edit output.values)
      continue
    }

    match column.content {
      :whole(whole) => @rows.add_whole(whole.read(column.bytes_in(stored)), edit output.values)
      :reading(format) => {
        edit channel = @channels[format]
        at = channel.find(input, start + column.offset)
        @rows.add_double(channel.block.bits[at], channel.texts, at, edit output.values)
      }
    }
  }

  @rows.end_row(edit output.values)
}
