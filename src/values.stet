// The ways that converted readings are written.
import ./double
import ./vector { Block }

pub table Encoding | header: Str {
  csv              | "reading,value\n"
  binary           | ""
}

// Adds a block's values. `index` is the number of readings before it in the archive.
pub fn Encoding.add(self, block: Block, index: Size, edit out: List<u8>) {
  match self {
    :csv => add_rows(block, index, edit out)
    :binary => out.put_le64s(block.bits[..block.count], bits => bits)
  }
}

fn add_rows(block: Block, index: Size, edit out: List<u8>) {
  for at, bits in block.bits[..block.count] {
    out.extend("{index + at + 1},")
    if bits != double.nan { out.extend(double.text(bits)) }
    out.push('\n')
  }
}
