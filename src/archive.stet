// An archive as a list of readings, for claims about what's written from it. An archive of records
// is cut up in the same way, with a record in place of each reading.
import ./double { Converted, Exact }
import ./format { Format }

// A reading's bytes, and how many readings come before it. The last may have too few bytes.
pub spec data Stored { index: Int, bytes: List<u8> }

// Cuts up a piece of an archive that has `index` readings before it.
pub spec fn readings_in(input: [u8], size: Int, index: Int) -> [Stored] {
  require size > 0
  decreases input.size

  if input.is_empty() { return [] }
  cut = min(size, input.size)
  [Stored { index, bytes: input[..cut] }] + readings_in(input[cut..], size, index + 1)
}

pub spec fn Stored.is_whole(self, format: Format) -> Bool { @bytes.size == format.layout.size() }

pub spec fn Stored.number(self, format: Format) -> Exact {
  require @is_whole(format)

  format.layout.decode(format.layout.word(@bytes))
}

pub spec fn Stored.converted(self, format: Format) -> Converted {
  require @is_whole(format)

  format.convert_word(format.layout.word(@bytes))
}

// Cutting between two readings loses none, and repeats none.
pub proof fn readings_join(front: [u8], back: [u8], size: Int, index: Int, count: Int) {
  require size > 0, count >= 0, front.size == count * size
  decreases count
  claim readings_in(front + back, size, index)
    == readings_in(front, size, index) + readings_in(back, size, index + count)

  if count > 0 {
    readings_join(front[size..], back, size, index + 1, count - 1)
  }
}

pub proof fn whole_readings(input: [u8], size: Int, index: Int, count: Int) {
  require size > 0, count >= 0, input.size == count * size
  decreases count

  spec readings = readings_in(input, size, index)
  claim readings.size == count
  claim every at in 0..count {
    readings[at] == Stored { index: index + at, bytes: input[at * size..at * size + size] }
  }

  if count > 0 { whole_readings(input[size..], size, index + 1, count - 1) }
}
