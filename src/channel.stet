// Converts the readings that records have in one format. They're scattered among other fields and
// are asked for one at a time, so a channel gathers the next block of them ahead of need.
import ./format { Format }
import ./layout { max_size }
import ./losses
import ./marks { Count, Place, block_size }
import ./record { Record }
import ./rounding { Roundings }
import ./shortest { Texts }
import ./values { Encoding }
import ./vector { Block }

pub type Channel {
  pub readonly encoding: Encoding,
  record_size: Size,
  offsets: List<Size>,  // Where a record has this format's readings, in order.

  pub readonly block: Block,
  pub readonly texts: Texts = Texts(),
  pub readonly roundings: Roundings = Roundings(),

  // Where the block's readings start in the input. Those before `next` have been passed.
  starts: [Size; block_size] = [0; block_size],
  count: Count = 0,
  next: Count = 0,
}

// Whatever the channel has converted came from this input.
pub spec fn Channel.is_from(self, input: [u8]) -> Bool {
  opaque

  every at in 0..@count { @has(at, input, @starts[at]) }
}

pub spec fn Channel.is_for(self, format: Format, encoding: Encoding) -> Bool {
  identical(@block.format, format) and @encoding == encoding
}

// All that's needed to write the reading at `start` in the input is ready at this place.
pub spec fn Channel.has(self, at: Place, input: [u8], start: Int) -> Bool {
  at < @block.count
    and 0 <= start <= input.size - @block.value_size
    and @block.bytes_of(at) == input[start..start + @block.value_size]
    and @block.is_plain_at(at)
    and losses.is_ready(@block, @texts, @roundings, at)
    and (@encoding is :binary or @texts.has(at, @block.bits[at]))
}

// `format` is a place in the record's list of formats.
pub fn Channel.new(record: Record, format: Size, encoding: Encoding) -> Channel {
  claim result.is_for(record.formats[format], encoding)

  offsets = record.columns.filter_map(column => {
    if column.content == :reading(format) { column.offset } else { none }
  })

  Channel { encoding, record_size: record.size, offsets, block: Block(record.formats[format]) }
}

// This has to come between one input and the next.
pub fn Channel.clear(edit self) {
  claim @is_for(old @block.format, old @encoding)
  claim every input: [u8] { @is_from(input) }

  @count = 0
}

// Returns the place in the block of the reading that's at `start` in the input.
pub inline fn Channel.find(edit self, input: [u8], start: Size) -> Place {
  require start + @block.value_size <= input.size
  proved require @is_from(input)
  claim @is_from(input) and @is_for(old @block.format, old @encoding)
  claim @has(result, input, start)

  var at = @next
  while at < @count and @starts[at] != start { at += 1 }
  if at >= @count {
    @load(input, start)
    at = 0
  }

  @next = at + 1
  at
}

// Converts the reading at `first`, and those that follow it if the input begins with a record.
fn Channel.load(edit self, input: [u8], first: Size) {
  proved require first + @block.value_size <= input.size
  claim @is_from(input) and @is_for(old @block.format, old @encoding)
  claim @count > 0 and @starts[0] == first

  size = @block.value_size
  var stored = [u8(0); max_size * block_size], count: Count = 0, start = first
  var record_start = first - first % @record_size
  var column = @offsets.partition_point(offset => record_start + offset <= first)
  while count < block_size and start + size <= input.size {
    invariant if count == 0 { start == first } else { @starts[0] == first }
    invariant every at in 0..count {
      @starts[at] + size <= input.size
        and stored[at * size..at * size + size] == input[@starts[at]..@starts[at] + size]
    }

    @starts[count] = start
    stored[count * size..][..size].copy_from(input[start..][..size])
    count += 1
    if column == @offsets.size { (record_start, column) = (record_start + @record_size, 0) }
    start = record_start + @offsets[column]
    column += 1
  }

  @count = count
  @block.convert(stored[..count * size])
  values.write_texts(@encoding, @block, edit @texts)
  losses.write_roundings(@block, @texts, edit @roundings)
}
