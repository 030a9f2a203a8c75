// Converts the readings that records have in one format. They're scattered among other fields and
// are asked for one at a time, so a channel gathers the next block of them ahead of need.
import ./format { Format }
import ./layout { max_size }
import ./losses
import ./marks { Count, Place, block_size }
import ./record { Record }
import ./rounding { Roundings }
import ./shortest { Texts }
import ./values { Encoding }
import ./vector { Block }

pub type Channel {
  pub readonly encoding: Encoding,
  record_size: Size,
  offsets: List<Size>,  // Where a record has this format's readings, in order.

  pub readonly block: Block,
  pub readonly texts: Texts = Texts(),
  pub readonly roundings: Roundings = Roundings(),

  // Where the block's readings start in the input. Those before `next` have been passed.
  starts: [Size; block_size] = [0; block_size],
  count: Count = 0,
  next: Count = 0,
}

// `format` is a place in the record's list of formats.
pub fn Channel.new(record: Record, format: Size, encoding: Encoding) -> Channel {
  offsets = record.columns.filter_map(column => {
    if column.content == :reading(format) { column.offset } else { none }
  })

  Channel { encoding, record_size: record.size, offsets, block: Block(record.formats[format]) }
}

// This has to come between one input and the next.
pub fn Channel.clear(edit self) { @count = 0 }

// Returns the place in the block of the reading that's at `start` in the input.
pub inline fn Channel.find(edit self, input: [u8], start: Size) -> Place {
  require start + @block.value_size <= input.size

  var at = @next
  while at < @count and @starts[at] != start { at += 1 }
  if at >= @count {
    @load(input, start)
    at = 0
  }

  @next = at + 1
  at
}

// Converts the reading at `first`, and those that follow it if the input begins with a record.
fn Channel.load(edit self, input: [u8], first: Size) {
  size = @block.value_size
  var stored = [u8(0); max_size * block_size], count: Count = 0, start = first
  var record_start = first - first % @record_size
  var column = @offsets.partition_point(offset => record_start + offset <= first)
  while count < block_size and start + size <= input.size {
    @starts[count] = start
    stored[count * size..][..size].copy_from(input[start..][..size])
    count += 1
    if column == @offsets.size { (record_start, column) = (record_start + @record_size, 0) }
    start = record_start + @offsets[column]
    column += 1
  }

  @count = count
  @block.convert(stored[..count * size])
  values.write_texts(@encoding, @block, edit @texts)
  losses.write_roundings(@block, @texts, edit @roundings)
}
