// The ways that converted readings are written.
import ./double
import ./format { Batch }

pub table Encoding | header: Str {
  csv              | "reading,value\n"
  binary           | ""
}

// `first_number` is the number of the batch's first reading in the archive.
pub fn Encoding.encode(self, batch: Batch, first_number: Int) -> List<u8> {
  match self {
    :csv => csv_rows(batch, first_number).into_bytes()
    :binary => little_endian(batch.bits)
  }
}

fn csv_rows(batch: Batch, first_number: Int) -> Text {
  var rows = ""
  for at, bits in batch.bits {
    rows.add("{first_number + at},")
    if batch.outcomes[at] is not :missing { rows.add(double.text(bits)) }
    rows.push('\n')
  }

  rows
}

simd fn little_endian(doubles: [u64]) -> List<u8> {
  var bytes = List.filled(8 * doubles.size, u8(0))
  for at, bits in doubles { bytes.store_le64(8 * at, bits) }
  bytes
}
