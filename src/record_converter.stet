// Turns a piece of an archive of records into its values and its part of the loss report.
import ./archive { readings_in }
import ./channel { Channel }
import ./converter { Output }
import ./losses { Tally }
import ./record { Column, Record }
import ./record_losses { PlaceWriter }
import ./record_values { RowWriter }
import ./values { Encoding }

// What a converter was asked for, and so what it has to write for a piece of the archive that has
// `index` records before it.
pub spec data RecordJob { record: Record, encoding: Encoding, start: Int }

pub spec fn RecordJob.values(self, input: [u8], index: Int) -> [u8] {
  opaque

  readings_in(input, @record.size, index)
    .flat_map(stored => record_values.row_of(@record, @encoding, stored))
}

pub spec fn RecordJob.losses(self, input: [u8], index: Int) -> [u8] {
  opaque

  readings_in(input, @record.size, index)
    .flat_map(stored => record_losses.rows_of(@record, @start, stored))
}

pub type RecordConverter {
  pub readonly record: Record,
  channels: List<Channel>,  // One for each of the record's formats.
  start: Size,
  pub readonly rows: RowWriter,
  places: PlaceWriter = PlaceWriter(),
}

// `start` is the offset of the archive's first record.
pub fn RecordConverter.new(record: Record, encoding: Encoding, start: Size) -> RecordConverter {
  RecordConverter {
    record,
    channels: List.filled_by(record.formats.size, format => Channel(record, format, encoding)),
    start,
    rows: RowWriter(encoding),
  }
}

pub spec fn RecordConverter.job(self) -> RecordJob {
  RecordJob { record: @record, encoding: @rows.encoding, start: @start }
}

// Replaces `output` with what comes of `input`, which has `index` records before it in the archive.
// Only the archive's last piece may end partway through a record.
pub simd fn RecordConverter.convert(edit self, input: [u8], index: Size, edit output: Output) {
  output.values.clear()
  output.losses.clear()
  output.tally = Tally()
  output.tally.is_cut_short = input.size % @record.size != 0
  for edit channel in @channels { channel.clear() }
  for at in 0..input.size.ceil_div(@record.size) {
    @add_record(input, at * @record.size, index + at, edit output)
  }
}

// The record is at `start` in the input, and has `index` others before it in the archive.
inline fn RecordConverter.add_record(
  edit self,
  input: [u8],
  start: Size,
  index: Size,
  edit output: Output,
) {
  stored = input[start..].first_items(@record.size)
  is_damaged = @record.is_damaged(stored)
  if is_damaged { output.tally.count_damaged(index + 1) }
  offset = @start + index * @record.size
  @rows.begin_row(index + 1, edit output.values)
  for column in @record.columns {
    bytes = column.bytes_in(stored)
    if column.flaw(stored, is_damaged) is some(flaw) {
      @rows.add_blank(edit output.values)
      @places.add(index + 1, column.name, offset + column.offset, bytes, edit output.losses)
      record_losses.add_flaw(flaw, edit output.losses)
      continue
    }

    match column.content {
      :whole(whole) => @rows.add_whole(whole.read(bytes), edit output.values)
      :reading(format) => {
        edit channel = @channels[format]
        at = channel.find(input, start + column.offset)
        @rows.add_double(channel.block.bits[at], channel.texts, at, edit output.values)
        outcome = channel.block.outcome(at)
        output.tally.count(outcome)
        if outcome is not :exact {
          @places.add(index + 1, column.name, offset + column.offset, bytes, edit output.losses)
          losses.add_loss(channel.block, channel.texts, channel.roundings, at, edit output.losses)
        }
      }
    }
  }

  @rows.end_row(edit output.values)
}

// Converting two pieces apart gives what converting them together would, if the first has `count`
// whole records.
pub proof fn outputs_join(job: RecordJob, front: [u8], back: [u8], index: Int, count: Int) {
  require count >= 0, front.size == count * job.record.size
  claim job.values(front + back, index)
    == job.values(front, index) + job.values(back, index + count)
  claim job.losses(front + back, index)
    == job.losses(front, index) + job.losses(back, index + count)

  archive.readings_join(front, back, job.record.size, index, count)
}
