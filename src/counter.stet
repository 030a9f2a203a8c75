// Writes a rising series of numbers as CSV cells. Neighbors share all but their last three digits,
// so those come from a table, and the others are only worked out once in a thousand.

// The most bytes that `put` touches: the 19 digits of an Int, and a comma.
pub const room = 20

type CellSize = Int where 0 <= it <= room
type PrefixSize = Int where 0 <= it <= 16

// From "000," to "999,".
const endings: List<u32> = List.filled_by(1000, n => "{n.zero_pad(3)},".bytes.load_le32(0))

pub type Counter {
  // The digits of `base` apart from its last three, which are zeros.
  base: Int = -1000,
  prefix: [u8; 16] = [0; 16],
  prefix_size: PrefixSize = 0,
}

pub fn Counter.new() -> Counter { Counter {} }

// Writes the number and a comma at `start`, and returns how many bytes they take.
pub inline fn Counter.put(edit self, number: Int, edit out: [u8], start: Int) -> CellSize {
  require number >= 0, 0 <= start, start + room <= out.size

  var ending = u64.wrap(number -% @base)
  if ending >= 1000 {
    if number < 1000 { return put_short(number, edit out[start..]) }
    @move_to(number)
    ending = u64(number % 1000)
  }

  out[start..][..16].copy_from(@prefix)
  out.store_le32(start + @prefix_size, endings[Int(ending)])
  @prefix_size + 4
}

fn Counter.move_to(edit self, number: Int) {
  require number >= 1000

  var text = [u8(0); room]
  @base = number - number % 1000
  @prefix_size = put_digits(number / 1000, edit text)
  @prefix.copy_from(text[..16])
}

fn put_digits(number: Int, edit out: [u8]) -> Int {
  if number < 1000 { return put_short(number, edit out) - 1 }
  size = put_digits(number / 1000, edit out)
  out.store_le32(size, endings[number % 1000])
  size + 3
}

fn put_short(number: Int, edit out: [u8]) -> CellSize {
  padding = Int(number < 10) + Int(number < 100)
  out.store_le32(0, endings[number] >> (8 * padding))
  4 - padding
}
