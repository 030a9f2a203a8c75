// An archive as a list of *items*, which are its records, or its readings if it has nothing else.
// Only claims use this, to say what has to be written.
import ./double { Converted, Exact }
import ./format { Format }

// An item's bytes, and how many items come before it. The last may have too few bytes.
pub spec data Stored { index: Int, bytes: List<u8> }

// Cuts up a piece of an archive that has `index` items before it.
pub spec fn items_in(input: [u8], size: Int, index: Int) -> [Stored] {
  require size > 0
  decreases input.size

  if input.is_empty() { return [] }
  cut = min(size, input.size)
  [Stored { index, bytes: input[..cut] }] + items_in(input[cut..], size, index + 1)
}

// These three are for an item that's a reading.
pub spec fn Stored.is_whole(self, format: Format) -> Bool { @bytes.size == format.layout.size() }

pub spec fn Stored.number(self, format: Format) -> Exact {
  require @is_whole(format)

  format.layout.decode(format.layout.word(@bytes))
}

pub spec fn Stored.converted(self, format: Format) -> Converted {
  require @is_whole(format)

  format.convert_word(format.layout.word(@bytes))
}

// Cutting between two items loses none, and repeats none.
pub proof fn items_join(front: [u8], back: [u8], size: Int, index: Int, count: Int) {
  require size > 0, count >= 0, front.size == count * size
  decreases count
  claim items_in(front + back, size, index)
    == items_in(front, size, index) + items_in(back, size, index + count)

  if count > 0 { items_join(front[size..], back, size, index + 1, count - 1) }
}

pub proof fn whole_items(input: [u8], size: Int, index: Int, count: Int) {
  require size > 0, count >= 0, input.size == count * size
  decreases count

  spec items = items_in(input, size, index)
  claim items.size == count
  claim every at in 0..count {
    items[at] == Stored { index: index + at, bytes: input[at * size..at * size + size] }
  }

  if count > 0 { whole_items(input[size..], size, index + 1, count - 1) }
}
