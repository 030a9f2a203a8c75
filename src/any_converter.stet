// A converter for either kind of archive. An archive's *items* are its records, or its readings if
// it has nothing else.
import ./converter { Converter, Job, Output }
import ./gap { Gap }
import ./losses
import ./record_converter { RecordConverter, RecordJob }
import ./record_losses
import ./record_values

// Without its Box, a Converter runs about 6% slower, probably as the tag misaligns its vectors.
pub type AnyConverter = readings(Box<Converter>) | records(RecordConverter)

pub spec type AnyJob = readings(Job) | records(RecordJob)

pub spec fn AnyJob.size(self) -> Int {
  claim result > 0

  match self {
    :readings(job) => job.size()
    :records(job) => job.record.size
  }
}

pub spec fn AnyJob.values(self, input: [u8], index: Int) -> [u8] {
  opaque

  match self {
    :readings(job) => job.values(input, index)
    :records(job) => job.values(input, index)
  }
}

pub spec fn AnyJob.losses(self, input: [u8], index: Int) -> [u8] {
  opaque

  match self {
    :readings(job) => job.losses(input, index)
    :records(job) => job.losses(input, index)
  }
}

pub spec fn AnyConverter.job(self) -> AnyJob {
  match self {
    :readings(converter) => :readings(converter.job())
    :records(converter) => :records(converter.job())
  }
}

pub fn AnyConverter.item_size(self) -> Size {
  claim result == @job().size()

  match self {
    :readings(converter) => converter.value_size()
    :records(converter) => converter.record.size
  }
}

pub fn AnyConverter.values_per_item(self) -> Size {
  match self {
    :readings(_) => 1
    :records(converter) => converter.record.columns.size
  }
}

// What the values begin with, and what the report does.
pub fn AnyConverter.headers(self) -> (Text, Text) {
  match self {
    :readings(converter) => (converter.encoding.header, losses.header)
    :records(converter) =>
      (record_values.header(converter.record, converter.rows.encoding), record_losses.header)
  }
}

// Replaces `output` with what comes of `input`, which has `index` items before it in the archive.
pub fn AnyConverter.convert(edit self, input: [u8], index: Size, edit output: Output) {
  spec job = (old self).job()
  claim identical(@job(), job)
  claim output.values.contents() == job.values(input, index)
  claim output.losses.contents() == job.losses(input, index)

  match edit self {
    :readings(converter) => converter.convert(input, index, edit output)
    :records(converter) => converter.convert(input, index, edit output)
  }
}

// The report is the same with any other gap.
pub proof fn report_ignores_gap(job: AnyJob, gap: Gap, input: [u8], index: Int) {
  claim job.losses(input, index) == match job {
    :readings(inner) => Job { ..inner, gap }.losses(input, index)
    :records(inner) => RecordJob { ..inner, gap }.losses(input, index)
  }
}

// Converting two pieces apart gives what converting them together would, if the first has `count`
// whole items.
pub proof fn outputs_join(job: AnyJob, front: [u8], back: [u8], index: Int, count: Int) {
  require count >= 0, front.size == count * job.size()
  claim job.values(front + back, index)
    == job.values(front, index) + job.values(back, index + count)
  claim job.losses(front + back, index)
    == job.losses(front, index) + job.losses(back, index + count)

  match job {
    :readings(inner) => converter.outputs_join(inner, front, back, index, count)
    :records(inner) => record_converter.outputs_join(inner, front, back, index, count)
  }
}
