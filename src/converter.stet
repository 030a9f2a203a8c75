// Turns a piece of an archive into its values and its part of the loss report, a block at a time.
import ./buffer { Buffer }
import ./counter { Counter }
import ./format { Format }
import ./losses { Reporter, Tally }
import ./marks { block_size }
import ./shortest { Texts }
import ./values { Encoding }
import ./vector { Block, ValueSize }

pub data Output { values: Buffer = Buffer(), losses: Buffer = Buffer(), tally: Tally = Tally() }

pub type Converter {
  encoding: Encoding,
  block: Block,
  reporter: Reporter,
  texts: Texts = Texts(),
  numbers: Counter = Counter(),
}

// `start` is the offset of the archive's first reading.
pub fn Converter.new(format: Format, encoding: Encoding, start: Size) -> Converter {
  Converter { encoding, block: Block(format), reporter: Reporter(start) }
}

pub fn Converter.value_size(self) -> ValueSize { @block.value_size }

// Replaces `output` with what comes of `input`, which has `index` readings before it in the
// archive. Only the archive's last piece may end partway through a reading.
pub fn Converter.convert(edit self, input: [u8], index: Size, edit output: Output) {
  output.values.clear()
  output.losses.clear()
  output.tally = Tally()
  size = @block.value_size
  whole = input.size.round_down(size)
  for part in input[..whole].chunks(block_size * size) {
    @block.convert(part)
    @add_block(index + output.tally.readings, edit output)
  }

  if whole < input.size {
    @reporter.add_leftover(
      input[whole..],
      index + whole / size,
      size,
      edit output.losses,
      edit output.tally,
    )
  }
}

fn Converter.add_block(edit self, index: Size, edit output: Output) {
  match @encoding {
    :csv => {
      @texts.write(@block.bits, @block.count)
      values.add_rows(@block, @texts, index, edit @numbers, edit output.values)
    }
    :binary => {
      if @block.has_inexact() { @texts.write_covered(@block.bits, @block.count) }
      values.add_doubles(@block, edit output.values)
    }
  }

  @reporter.add(@block, @texts, index, edit output.losses, edit output.tally)
}
