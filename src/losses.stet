// The loss report: a CSV row for each reading that wasn't carried over exactly.
import codec
import ./buffer { Buffer }
import ./counter { Counter }
import ./double { Exact, Outcome }
import ./marks { Place }
import ./rounding { Roundings }
import ./shortest { Texts }
import ./vector { Block, ValueSize }

pub const header = "reading,offset,bytes,loss,exact,written,error\n"

// A code's value is left out here too, so that nobody takes it for a level.
const missing_cells = ",missing,,,\n"

// Besides its place, the longest row has "underflow", a double, and two exact numbers that each
// have a sign, 20 digits, "*2^" and a scale of 14 characters.
const row_room = 2 * counter.room + 16 + 9 + shortest.room + 2 * 38 + 5

pub type Tally {
  pub readonly readings: Size = 0,
  losses: [Size; 5] = [0; 5],  // By Outcome.
  pub readonly is_cut_short: Bool = false,
}

pub fn Tally.new() -> Tally { Tally {} }

pub fn Tally.add(edit self, later: Tally) {
  @readings += later.readings
  for kind, count in later.losses { @losses[kind] += count }
  @is_cut_short = @is_cut_short or later.is_cut_short
}

pub fn Tally.summary(self) -> Text {
  exact = @readings - @losses.sum()
  counts = Outcome.all.map(outcome => {
    count = if outcome is :exact { exact } else { @losses[Int(outcome)] }
    "{count} {outcome.name}"
  })

  noun = if @readings == 1 { "reading" } else { "readings" }
  "{@readings} {noun}: {counts.join(", ")}"
}

pub type Reporter {
  pub readonly start: Size,  // The offset of the first reading in the archive.
  numbers: Counter = Counter(),
  offsets: Counter = Counter(),
  roundings: Roundings = Roundings(),
}

pub fn Reporter.new(start: Size) -> Reporter { Reporter { start } }

// Counts a block's readings and adds their rows. It has `index` readings before it in the archive.
// If any were rounded, `texts` has to hold those that vectors cover.
pub fn Reporter.add(
  edit self,
  block: Block,
  texts: Texts,
  index: Size,
  edit rows: Buffer,
  edit tally: Tally,
) {
  if block.has_inexact() { @roundings.write(block) }
  rows.add(
    block.losses().sum(group => group.count_ones()) * row_room,
    (edit out) => @put_rows(block, texts, index, edit out, edit tally),
  )
  tally.readings += block.count
}

// Adds the row for the bytes at the archive's end, which are too few for a reading of this size.
pub fn Reporter.add_leftover(
  self,
  bytes: [u8],
  index: Size,
  size: ValueSize,
  edit rows: Buffer,
  edit tally: Tally,
) {
  row = "{index + 1},{@start + index * size},{codec.hex(bytes)},incomplete,,,\n"
  rows.add(row.size, (edit out) => put_text(row, edit out))
  tally.is_cut_short = true
}

simd fn Reporter.put_rows(
  edit self,
  block: Block,
  texts: Texts,
  index: Size,
  edit out: [u8],
  edit tally: Tally,
) -> Size {
  size = block.value_size
  first_offset = @start + index * size
  var end: Size = 0, rounded = 0
  for group, lost in block.losses() {
    var left = lost
    while left != 0 {
      at = 64 * group + marks.take_first(edit left)
      edit row = out[end..][..row_room]
      offset_start = @numbers.put(index + at + 1, edit row, 0)
      bytes_start = offset_start + @offsets.put(first_offset + at * size, edit row, offset_start)
      put_hex(block.stored[at * size..][..8], edit row[bytes_start..][..16])
      place_end = bytes_start + 2 * size
      if shortest.is_in_range(block.bits[at]) {
        row[place_end..][..8].copy_from(",rounded")
        end += place_end + 8 + @roundings.put(texts, at, block.bits[at], edit row, place_end + 8)
        rounded += 1
      } else {
        end += place_end + put_other_loss(block, at, edit row[place_end..])
        tally.losses[Int(block.loss(at))] += 1
      }
    }
  }

  tally.losses[Int(Outcome.rounded)] += rounded
  end
}

inline fn put_hex(bytes: [u8], edit out: [u8]) {
  require bytes.size == 8, out.size == 16

  hex_digits: [u8; 16] = [
    '0', '1', '2', '3', '4', '5', '6', '7', '8', '9', 'a', 'b', 'c', 'd', 'e', 'f',
  ]
  var halves = [u8(0); 16]
  for k in 0..8 {
    halves.store_le16(2 * k, (u16(bytes[k]) >> 4) | (u16(bytes[k]) << 8))
  }

  for k in 0..16 { out[k] = hex_digits[Int(halves[k] & 15)] }
}

fn put_other_loss(block: Block, at: Place, edit out: [u8]) -> Size {
  outcome = block.loss(at)
  if outcome is :missing { return put_text(missing_cells, edit out) }
  (original, bits) = (block.original(at), block.bits[at])
  error = if outcome is :overflow { "" } else { "{rounding_error(original, bits)}" }
  put_text(",{outcome.name},{original},{double.text(bits)},{error}\n", edit out)
}

inline fn put_text(text: Str, edit out: [u8]) -> Size {
  out[..text.size].copy_from(text)
  text.size
}

// The double that a number was rounded to, less that number.
fn rounding_error(original: Exact, bits: u64) -> Exact {
  written = Exact.of_double(bits)
  if written.significand == 0 {
    return Exact { ..original, is_negative: not original.is_negative }
  }

  gain = (i128(written.significand) << (written.scale - original.scale)) - original.significand
  Exact {
    is_negative: (gain < 0) != original.is_negative,
    significand: u64(gain.abs()),
    scale: original.scale,
  }
}
