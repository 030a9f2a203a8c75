// The ways that converted readings are written.
import ./buffer { Buffer }
import ./counter { Counter }
import ./shortest { Texts }
import ./vector { Block }

pub table Encoding | header: Str {
  csv              | "reading,value\n"
  binary           | ""
}

const row_room = counter.room + shortest.room + 1

pub fn add_doubles(block: Block, edit out: Buffer) {
  out.add(8 * block.count, (edit bytes) => put_doubles(block.bits[..block.count], edit bytes))
}

simd fn put_doubles(doubles: [u64], edit out: [u8]) -> Size {
  require 8 * doubles.size <= out.size

  for at, bits in doubles { out.store_le64(8 * at, bits) }
  8 * doubles.size
}

// Adds a CSV row for each reading. `index` is the number of readings before them in the archive.
pub fn add_rows(block: Block, texts: Texts, index: Size, edit numbers: Counter, edit out: Buffer) {
  out.add(
    block.count * row_room,
    (edit bytes) => put_rows(block, texts, index, edit numbers, edit bytes),
  )
}

simd fn put_rows(
  block: Block,
  texts: Texts,
  index: Size,
  edit numbers: Counter,
  edit out: [u8],
) -> Size {
  var end: Size = 0
  for at in 0..block.count {
    edit row = out[end..][..row_room]
    value_start = numbers.put(index + at + 1, edit row, 0)
    value_end = value_start + texts.put(at, block.bits[at], edit row, value_start)
    row[value_end] = '\n'
    end += value_end + 1
  }

  end
}
