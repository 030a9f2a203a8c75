// Turns a piece of an archive of records into its values and its part of the loss report.
import ./archive { Stored, items_in }
import ./channel { Channel }
import ./converter { Output }
import ./gap { Gap }
import ./losses
import ./origin { OriginWriter }
import ./record { Column, Record }
import ./record_losses
import ./record_values { RowWriter }
import ./tally { Tally }
import ./values { Encoding }

// What a converter was asked for, and so what it has to write for a piece of the archive that has
// `index` records before it.
pub spec data RecordJob { record: Record, encoding: Encoding, gap: Gap, start: Int }

pub spec fn RecordJob.values(self, input: [u8], index: Int) -> [u8] {
  opaque

  items_in(input, @record.size, index)
    .flat_map(stored => record_values.row_of(@record, @encoding, @gap, stored))
}

pub spec fn RecordJob.losses(self, input: [u8], index: Int) -> [u8] {
  opaque

  items_in(input, @record.size, index)
    .flat_map(stored => record_losses.rows_of(@record, @start, @record.columns, stored))
}

pub type RecordConverter {
  pub readonly record: Record,
  channels: List<Channel>,  // One for each of the record's formats.
  start: Size,
  pub readonly rows: RowWriter,
  origins: OriginWriter = OriginWriter(),
}
  claim @channels.size == @record.formats.size
    and every at, channel in @channels { channel.is_for(@record.formats[at], @rows.encoding) }

// `start` is the offset of the archive's first record.
pub fn RecordConverter.new(
  record: Record,
  encoding: Encoding,
  start: Size,
  gap: Gap = Gap(),
) -> RecordConverter {
  claim identical(result.job(), RecordJob { record, encoding, gap, start })

  RecordConverter {
    record,
    channels: List.filled_by(record.formats.size, format => Channel(record, format, encoding)),
    start,
    rows: RowWriter(encoding, gap),
  }
}

pub spec fn RecordConverter.job(self) -> RecordJob {
  RecordJob { record: @record, encoding: @rows.encoding, gap: @rows.gap, start: @start }
}

// No channel holds anything from another input.
spec fn RecordConverter.is_on(self, input: [u8]) -> Bool {
  every channel in @channels { channel.is_from(input) }
}

// Replaces `output` with what comes of `input`, which has `index` records before it in the archive.
// Only the archive's last piece may end partway through a record.
pub simd fn RecordConverter.convert(edit self, input: [u8], index: Size, edit output: Output) {
  spec job = (old self).job()
  claim identical(@job(), job)
  claim output.values.contents() == job.values(input, index)
  claim output.losses.contents() == job.losses(input, index)

  output.values.clear()
  output.losses.clear()
  output.tally = Tally()
  size = @record.size
  output.tally.is_cut_short = input.size % size != 0
  for edit channel in @channels { channel.clear() }
  for at in 0..input.size.ceil_div(size) {
    // The output is that of the records so far, of which only the input's last may be short.
    invariant identical(@job(), job) and @is_on(input)
    invariant output.values.contents() == job.values(input[..min(at * size, input.size)], index)
    invariant output.losses.contents() == job.losses(input[..min(at * size, input.size)], index)

    @add_record(input, at * size, index + at, edit output)
    spec stored = input[at * size..].first_items(size)
    proof outputs_join(job, input[..at * size], stored, index, at)
  }
}

// The record is at `start` in the input, and has `index` others before it in the archive.
inline fn RecordConverter.add_record(
  edit self,
  input: [u8],
  start: Size,
  index: Size,
  edit output: Output,
) {
  proved require @is_on(input) and start < input.size
  spec job = (old self).job()
  spec bytes = input[start..].first_items(job.record.size)
  claim identical(@job(), job) and @is_on(input)
  claim output.values.contents() == (old output).values.contents() + job.values(bytes, index)
  claim output.losses.contents() == (old output).losses.contents() + job.losses(bytes, index)

  is_damaged = @record.is_damaged(input[start..].first_items(@record.size))
  if is_damaged { output.tally.count_damaged(index + 1) }
  @rows.begin_row(index + 1, edit output.values)
  spec begun = output.values.contents()
  for at in 0..@record.columns.size {
    invariant identical(@job(), job) and @is_on(input)
    invariant output.values.contents()
      == begun
        + record_values.cells_of(job.record, job.encoding, job.gap, job.record.columns[..at], bytes)
    invariant output.losses.contents()
      == (old output).losses.contents()
        + record_losses.rows_of(job.record, job.start, job.record.columns[..at], Stored {
          index,
          bytes,
        })

    @add_column(at, input, start, index, is_damaged, edit output)
  }

  @rows.end_row(edit output.values)
  proof is_one_record(job, bytes, index)
}

inline fn RecordConverter.add_column(
  edit self,
  position: Size,
  input: [u8],
  start: Size,
  index: Size,
  is_damaged: Bool,
  edit output: Output,
) {
  proved require @is_on(input) and start < input.size and position < @record.columns.size
  spec job = (old self).job()
  spec held = Stored { index, bytes: input[start..].first_items(job.record.size) }
  spec described = job.record.columns[position]
  proved require is_damaged == job.record.has_wrong_marker(held.bytes)
  claim identical(@job(), job) and @is_on(input)
  claim output.values.contents()
    == (old output).values.contents()
      + record_values.cell_of(job.record, job.encoding, job.gap, described, held.bytes)
  claim output.losses.contents()
    == (old output).losses.contents() + record_losses.row_of(job.record, job.start, described, held)

  column = @record.columns[position]
  stored = input[start..].first_items(@record.size)
  bytes = column.bytes_in(stored)
  offset = @start + index * @record.size + column.offset
  if column.flaw(stored, is_damaged) is some(flaw) {
    @rows.add_blank(edit output.values)
    @origins.add(index + 1, column.name.bytes, offset, bytes, edit output.losses)
    losses.add_flaw(flaw, edit output.losses)
    return
  }

  match column.content {
    :whole(whole) => @rows.add_whole(whole.read(bytes), edit output.values)
    :reading(format) => {
      edit channel = @channels[format]
      at = channel.find(input, start + column.offset)
      proof unfold channel.block.is_plain_at(at)
      @rows.add_double(channel.block.bits[at], channel.texts, at, edit output.values)
      outcome = channel.block.outcome(at)
      output.tally.count(outcome)
      if outcome is not :exact {
        @origins.add(index + 1, column.name.bytes, offset, bytes, edit output.losses)
        losses.add_loss(channel.block, channel.texts, channel.roundings, at, edit output.losses)
      }
    }
  }
}

proof fn is_one_record(job: RecordJob, bytes: [u8], index: Int) {
  require 0 < bytes.size <= job.record.size

  spec stored = Stored { index, bytes }
  claim job.values(bytes, index) == record_values.row_of(job.record, job.encoding, job.gap, stored)
  claim job.losses(bytes, index)
    == record_losses.rows_of(job.record, job.start, job.record.columns, stored)

  prove items_in(bytes, job.record.size, index) == [stored]
}

// Converting two pieces apart gives what converting them together would, if the first has `count`
// whole records.
pub proof fn outputs_join(job: RecordJob, front: [u8], back: [u8], index: Int, count: Int) {
  require count >= 0, front.size == count * job.record.size
  claim job.values(front + back, index)
    == job.values(front, index) + job.values(back, index + count)
  claim job.losses(front + back, index)
    == job.losses(front, index) + job.losses(back, index + count)

  archive.items_join(front, back, job.record.size, index, count)
}
