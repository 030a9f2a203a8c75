// Turns a piece of an archive into its values and its part of the loss report, a block at a time.
import ./archive { Stored, items_in }
import ./buffer { Buffer }
import ./counter { Counter }
import ./format { Format }
import ./gap { Gap }
import ./losses { Reporter, losses_of }
import ./marks { block_size }
import ./shortest { Texts }
import ./tally { Tally }
import ./values { Encoding, values_of }
import ./vector { Block, ValueSize }

pub data Output { values: Buffer = Buffer(), losses: Buffer = Buffer(), tally: Tally = Tally() }

// What a converter was asked for, and so what it has to write for a piece of the archive that has
// `index` readings before it.
pub spec data Job { format: Format, encoding: Encoding, gap: Gap, start: Int }

pub spec fn Job.size(self) -> Int { @format.layout.size() }

pub spec fn Job.values(self, input: [u8], index: Int) -> [u8] {
  opaque

  values_of(@format, @encoding, @gap, items_in(input, @size(), index))
}

pub spec fn Job.losses(self, input: [u8], index: Int) -> [u8] {
  opaque

  losses_of(@format, @start, items_in(input, @size(), index))
}

pub type Converter {
  pub readonly encoding: Encoding,
  gap: Gap,
  block: Block,
  reporter: Reporter,
  texts: Texts = Texts(),
  numbers: Counter = Counter(),
}

// `start` is the offset of the archive's first reading.
pub fn Converter.new(
  format: Format,
  encoding: Encoding,
  start: Size,
  gap: Gap = Gap(),
) -> Converter {
  claim identical(result.job(), Job { format, encoding, gap, start })

  Converter { encoding, gap, block: Block(format), reporter: Reporter(start) }
}

pub spec fn Converter.job(self) -> Job {
  Job { format: @block.format, encoding: @encoding, gap: @gap, start: @reporter.start }
}

pub fn Converter.value_size(self) -> ValueSize {
  claim result == @job().size()

  @block.value_size
}

// Replaces `output` with what comes of `input`, which has `index` readings before it in the
// archive. Only the archive's last piece may end partway through a reading.
pub fn Converter.convert(edit self, input: [u8], index: Size, edit output: Output) {
  spec job = (old self).job()
  claim identical(@job(), job)
  claim output.values.contents() == job.values(input, index)
  claim output.losses.contents() == job.losses(input, index)

  output.values.clear()
  output.losses.clear()
  output.tally = Tally()
  size = @block.value_size
  total = input.size / size
  var done = 0
  while done < total {
    invariant output.values.contents() == job.values(input[..done * size], index)
    invariant output.losses.contents() == job.losses(input[..done * size], index)

    count = min(block_size, total - done)
    part = input[done * size..][..count * size]
    @block.convert(part)
    prove @block.readings(index + done) == items_in(part, size, index + done) by {
      archive.whole_items(part, size, index + done, count)
    }

    @add_block(index + done, edit output)
    proof outputs_join(job, input[..done * size], part, index, done)
    prove input[..done * size] + part == input[..(done + count) * size]
    done += count
  }

  leftover = input[total * size..]
  proof outputs_join(job, input[..total * size], leftover, index, total)
  proof has_no_whole_reading(job, leftover, index + total)
  if not leftover.is_empty() {
    @reporter.add_leftover(leftover, index + total, size, edit output.losses, edit output.tally)
  }
}

fn Converter.add_block(edit self, index: Size, edit output: Output) {
  proved require @block.is_plain()
  spec readings = (old @block).readings(index)
  claim identical(@job(), (old self).job())
  claim output.values.contents()
    == (old output).values.contents() + values_of(@block.format, @encoding, @gap, readings)
  claim output.losses.contents()
    == (old output).losses.contents() + losses_of(@block.format, @reporter.start, readings)

  values.write_texts(@encoding, @block, edit @texts)
  match @encoding {
    :csv => values.add_rows(@block, @texts, @gap, index, edit @numbers, edit output.values)
    :binary => values.add_doubles(@block, edit output.values)
  }

  @reporter.add(@block, @texts, index, edit output.losses, edit output.tally)
}

// Converting two pieces apart gives what converting them together would, if the first has `count`
// whole readings.
pub proof fn outputs_join(job: Job, front: [u8], back: [u8], index: Int, count: Int) {
  require count >= 0, front.size == count * job.size()
  claim job.values(front + back, index)
    == job.values(front, index) + job.values(back, index + count)
  claim job.losses(front + back, index)
    == job.losses(front, index) + job.losses(back, index + count)

  archive.items_join(front, back, job.size(), index, count)
}

proof fn has_no_whole_reading(job: Job, input: [u8], index: Int) {
  require input.size < job.size()
  claim job.values(input, index) == []
  claim job.losses(input, index)
    == if input.is_empty() {
      []
    } else {
      losses_of(job.format, job.start, [Stored { index, bytes: input }])
    }
}
