// Writes a rising series of numbers as CSV cells. Neighbors share all but their last three digits,
// so those come from a table, and the others are only worked out once in a thousand.

// The most bytes that `put` touches: the 19 digits of an Int, and a comma.
pub const room = 20

type CellSize = Int where 0 <= it <= room
type PrefixSize = Int where 0 <= it <= 16

// From "000," to "999,".
const endings: List<u32> = List.filled_by(1000, n => ending(n))

fn ending(n: Int) -> u32 {
  require 0 <= n < 1000

  u32(n / 100 + 0x100 * (n / 10 % 10) + 0x1_0000 * (n % 10)) + 0x2c30_3030
}

pub type Counter {
  // The digits of `base` apart from its last three, which are zeros.
  base: Int = -1000,
  prefix: [u8; 16] = [0; 16],
  prefix_size: PrefixSize = 0,
}
  claim @base == -1000
    or (@base >= 1000 and @base % 1000 == 0 and @prefix[..@prefix_size] == decimal(@base / 1000))

pub fn Counter.new() -> Counter { Counter {} }

// Writes the number and a comma at `start`, and returns how many bytes they take.
pub inline fn Counter.put(edit self, number: Int, edit out: [u8], start: Int) -> CellSize {
  require number >= 0, 0 <= start, start + room <= out.size
  claim out[..start + result] == (old out)[..start] + decimal(number) + [',']

  var last = u64.wrap(number -% @base)
  if last >= 1000 {
    if number < 1000 { return put_short(number, edit out[start..]) }
    @move_to(number)
    last = u64(number % 1000)
  }

  prove last == number % 1000 and @base / 1000 == number / 1000 and number >= 1000
  out[start..][..16].copy_from(@prefix)
  put_ending(Int(last), edit out, start + @prefix_size)
  @prefix_size + 4
}

// The same, but the size leaves out the comma, so that whatever comes next is written over it.
pub inline fn Counter.put_without_comma(
  edit self,
  number: Int,
  edit out: [u8],
  start: Int,
) -> CellSize {
  require number >= 0, 0 <= start, start + room <= out.size
  claim out[..start + result] == (old out)[..start] + decimal(number)

  @put(number, edit out, start) - 1
}

fn Counter.move_to(edit self, number: Int) {
  require number >= 1000
  claim @base == number - number % 1000

  var text = [u8(0); room]
  @base = number - number % 1000
  @prefix_size = put_digits(number / 1000, edit text)
  @prefix.copy_from(text[..16])
}

fn put_digits(number: Size, edit out: [u8]) -> Int {
  claim 0 <= result <= out.size and out[..result] == decimal(number)

  if number < 1000 { return put_short(number, edit out) - 1 }  // Without its comma.
  size = put_digits(number / 1000, edit out)
  put_ending(number % 1000, edit out, size)
  size + 3
}

inline fn put_ending(number: Int, edit out: [u8], start: Int) {
  require 0 <= number < 1000, 0 <= start, start + 4 <= out.size
  claim out[..start + 4] == (old out)[..start] + three_digits(number) + [',']

  proof ending_has_digits(number)
  out.store_le32(start, endings[number])
}

fn put_short(number: Int, edit out: [u8]) -> CellSize {
  require 0 <= number < 1000
  claim result <= out.size and out[..result] == decimal(number) + [',']

  padding = Int(number < 10) + Int(number < 100)
  proof ending_has_digits(number)
  out.store_le32(0, endings[number] >> (8 * padding))
  4 - padding
}

spec fn three_digits(n: Int) -> [u8] {
  require 0 <= n < 1000

  [u8('0' + n / 100), u8('0' + n / 10 % 10), u8('0' + n % 10)]
}

proof fn ending_has_digits(n: Int) {
  require 0 <= n < 1000

  spec word = endings[n]
  claim [u8.wrap(word), u8.wrap(word >> 8), u8.wrap(word >> 16)] == three_digits(n)
    and word >> 24 == ','

  prove endings[n] == ending(n)
}
