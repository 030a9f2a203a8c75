// The loss report: a CSV row for each reading that wasn't carried over exactly.
part proofs/losses

import ./archive { Stored }
import ./buffer { Buffer }
import ./double { Exact, Outcome, error_text, exact_text, standard_text }
import ./format { Format }
import ./marks { Place, is_marked }
import ./origin { OriginWriter, origin_cells }
import ./record { Flaw }
import ./rounding { Roundings }
import ./shortest { Texts }
import ./tally { Tally }
import ./vector { Block, ValueSize }

pub const header = "reading,offset,bytes,loss,exact,written,error\n"

// A code's value is left out here too, so that nobody takes it for a level.
const missing_cells = ",missing,,,\n"

// Besides its origin, the longest row has "underflow", a double, and two exact numbers that each
// have a sign, 20 digits, "*2^" and a scale of 14 characters.
const row_room = origin.room + 9 + shortest.room + 2 * 38 + 5

// What the report has to say of these readings. `start` is the offset of the archive's first.
pub spec fn losses_of(format: Format, start: Int, readings: [Stored]) -> [u8] {
  readings.flat_map(reading => row_of(format, start, reading))
}

spec fn row_of(format: Format, start: Int, reading: Stored) -> [u8] {
  opaque

  offset = start + reading.index * format.layout.size()
  cells = origin_cells(reading.index + 1, none, offset, reading.bytes)
  if not reading.is_whole(format) { return cells + ",incomplete,,,\n".bytes }
  converted = reading.converted(format)
  if converted.outcome is :exact { return [] }
  cells + loss_cells(reading.number(format), converted.bits, converted.outcome)
}

pub spec fn flaw_cells(flaw: Flaw) -> [u8] {
  if flaw is :damaged { ",damaged,,,\n".bytes } else { ",incomplete,,,\n".bytes }
}

pub spec fn loss_cells(number: Exact, bits: u64, outcome: Outcome) -> [u8] {
  opaque

  if outcome is :missing { return ",missing,,,\n".bytes }
  written = if shortest.is_in_range(bits) { shortest.text_of(bits) } else { standard_text(bits) }
  error = if outcome is :overflow { [] } else { error_text(number, bits) }
  [','] + outcome.name.bytes + [','] + exact_text(number) + [','] + written + [','] + error + ['\n']
}

// A reading is left out of the report just when its double is its exact value, and its row begins
// with its number.
pub proof fn only_exact_readings_have_no_row(format: Format, start: Int, reading: Stored) {
  spec row = losses_of(format, start, [reading])
  claim row.is_empty()
    == (reading.is_whole(format)
      and double.is_held_by(reading.number(format), reading.converted(format).bits))
  claim row.is_empty() or (signed_decimal(reading.index + 1) + [',']).is_prefix_of(row)

  unfold row_of(format, start, reading)
}

pub type Reporter {
  pub readonly start: Size,  // The offset of the first reading in the archive.
  origins: OriginWriter = OriginWriter(),
  roundings: Roundings = Roundings(),
}

pub fn Reporter.new(start: Size) -> Reporter { Reporter { start } }

// Counts a block's readings and adds their rows. It has `index` readings before it in the archive.
pub fn Reporter.add(
  edit self,
  block: Block,
  texts: Texts,
  index: Size,
  edit rows: Buffer,
  edit tally: Tally,
) {
  proved require block.is_plain() and has_texts(block, texts)
  claim rows.contents()
    == (old rows).contents() + losses_of(block.format, @start, block.readings(index))
  claim @start == old @start

  write_roundings(block, texts, edit @roundings)
  lost = block.losses().sum(group => group.count_ones())
  tally.count(:exact, block.count - lost)
  rows.add(lost * row_room, (edit out) => @put_rows(block, texts, index, edit out, edit tally))
}

// Works out the exact values and the errors of the block's rounded readings. Only the claim needs
// `_texts`, to say that those and the roundings are all that a row is written from.
pub inline fn write_roundings(block: Block, _texts: Texts, edit roundings: Roundings) {
  proved require block.is_plain() and has_texts(block, _texts)
  claim every at in 0..block.count { is_ready(block, _texts, roundings, at) } by {
    in_range_losses_are_rounded(block, at)
  }

  if block.has_inexact() { roundings.write(block) }
}

// If any of the block's readings were rounded, `texts` has those that vectors cover.
pub spec fn has_texts(block: Block, texts: Texts) -> Bool {
  not block.has_inexact() or every at in 0..block.count {
    if shortest.is_in_range(block.bits[at]) { texts.has(at, block.bits[at]) }
  }
}

// Adds the row for the bytes at the archive's end, which are too few for a reading of this size.
pub fn Reporter.add_leftover(
  edit self,
  bytes: [u8],
  index: Size,
  size: ValueSize,
  edit rows: Buffer,
  edit tally: Tally,
) {
  require bytes.size < size
  claim every format: Format {
    if format.layout.size() == size {
      rows.contents()
        == (old rows).contents() + losses_of(format, @start, [Stored { index, bytes }])
    }
  }

  claim @start == old @start

  @origins.add(index + 1, none, @start + index * size, bytes, edit rows)
  add_flaw(:incomplete, edit rows)
  tally.is_cut_short = true
}

// This is the hot loop for a format that rounds. So it has room for all of a block's rows at once,
// and calls `put` and `put_loss` where a record's rows call `add` and `add_loss`.
simd fn Reporter.put_rows(
  edit self,
  block: Block,
  texts: Texts,
  index: Size,
  edit out: [u8],
  edit tally: Tally,
) -> Size {
  spec readings = block.readings(index)
  proved require block.is_plain()
  proved require every at in 0..block.count { is_ready(block, texts, @roundings, at) }
  claim result <= out.size and out[..result] == losses_of(block.format, @start, readings)
  claim @start == old @start

  size = block.value_size
  first_offset = @start + index * size
  var end: Size = 0, rounded = 0
  spec var done = 0
  for group, lost in block.losses() {
    invariant 0 <= done <= min(64 * group, block.count)
    invariant every at in done..64 * group { not is_marked(block.losses(), at) }

    var left = lost
    while left != 0 {
      invariant 0 <= done <= min(64 * group + 64, block.count)
      invariant every at in done..64 * group { not is_marked(block.losses(), at) }
      invariant every bit in 0..64 {
        has_bit(left, bit) == (has_bit(lost, bit) and 64 * group + bit >= done)
      }

      invariant end <= out.size and out[..end] == losses_of(block.format, @start, readings[..done])

      at = 64 * group + marks.take_first(edit left)
      prove is_marked(block.losses(), at) and done <= at < block.count
      proof has_next_row(block, @start, index, done, at)
      spec before = out[..end]
      edit row = out[end..][..row_room]
      padded = block.stored[at * size..][..8]
      origin_end =
        @origins.put(index + at + 1, none, first_offset + at * size, padded, size, edit row)

      // Any loss in this range is a rounding. It's faster to add those to the tally all at once.
      if shortest.is_in_range(block.bits[at]) { rounded += 1 } else { tally.count(block.loss(at)) }
      end += put_loss(block, texts, @roundings, at, edit row, origin_end)
      prove out[..end] == before + row_of(block.format, @start, readings[at])
      spec done = at + 1
    }
  }

  proof skips_exact_readings(block, @start, index, done, block.count)
  tally.count(:rounded, rounded)
  end
}

// Ends the row of a reading or a column that has no value.
pub inline fn add_flaw(flaw: Flaw, edit rows: Buffer) {
  claim rows.contents() == (old rows).contents() + flaw_cells(flaw)

  cells = match flaw {
    :damaged => ",damaged,,,\n"
    :incomplete => ",incomplete,,,\n"
  }

  rows.add(cells.size, (edit row) => put_text(cells, edit row))
}

// Ends the row of a reading that's among the block's losses.
pub inline fn add_loss(
  block: Block,
  texts: Texts,
  roundings: Roundings,
  at: Place,
  edit rows: Buffer,
) {
  proved require at < block.count and block.is_plain_at(at) and is_marked(block.losses(), at)
  proved require is_ready(block, texts, roundings, at)
  claim rows.contents()
    == (old rows).contents() + loss_cells(block.original(at), block.bits[at], block.loss(at))

  rows.add(row_room, (edit row) => put_loss(block, texts, roundings, at, edit row, 0))
}

// The same, for a caller that has made room. It writes from `start`, and returns the row's end.
inline fn put_loss(
  block: Block,
  texts: Texts,
  roundings: Roundings,
  at: Place,
  edit row: [u8],
  start: Size,
) -> Size {
  proved require at < block.count and block.is_plain_at(at) and is_marked(block.losses(), at)
  proved require is_ready(block, texts, roundings, at)
  claim result <= row.size
    and row[..result]
      == (old row)[..start] + loss_cells(block.original(at), block.bits[at], block.loss(at))

  // Most losses are rounded, and in the range whose texts the vector code has worked out.
  if shortest.is_in_range(block.bits[at]) {
    put_rounded(block, texts, roundings, at, edit row, start)
  } else {
    start + put_other_loss(block, at, edit row[start..])
  }
}

inline fn put_rounded(
  block: Block,
  texts: Texts,
  roundings: Roundings,
  at: Place,
  edit row: [u8],
  start: Size,
) -> Size {
  require start + 8 + rounding.room <= row.size
  proved require block.loss(at) is :rounded and shortest.is_in_range(block.bits[at])
  proved require texts.has(at, block.bits[at])
    and roundings.has(at, block.original(at), block.bits[at])
  claim result <= row.size
    and row[..result]
      == (old row)[..start] + loss_cells(block.original(at), block.bits[at], :rounded)

  row[start..][..8].copy_from(",rounded")
  prove row[..start + 8] == (old row)[..start] + ",rounded".bytes
  start + 8 + roundings.put(texts, at, block.bits[at], edit row, start + 8)
}

fn put_other_loss(block: Block, at: Place, edit out: [u8]) -> Size {
  proved require at < block.count and block.is_plain_at(at) and is_marked(block.losses(), at)
  proved require not shortest.is_in_range(block.bits[at])
  claim result <= out.size
    and out[..result] == loss_cells(block.original(at), block.bits[at], block.loss(at))

  outcome = block.loss(at)
  proof lost_numbers_differ(block, at)
  if outcome is :missing { return put_text(missing_cells, edit out) }
  (original, bits) = (block.original(at), block.bits[at])
  error = if outcome is :overflow { "" } else { "{rounding_error(original, bits)}" }
  put_text(",{outcome.name},{original},{double.text(bits)},{error}\n", edit out)
}

inline fn put_text(text: [u8], edit out: [u8]) -> Size {
  claim result <= out.size and out[..result] == text

  out[..text.size].copy_from(text)
  text.size
}

// The double that a number was rounded to, less that number.
fn rounding_error(original: Exact, bits: u64) -> Exact {
  proved require differs_from(original, bits)
  claim result.significand != 0 and exact_text(result) == error_text(original, bits)

  written = Exact.of_double(bits)
  proof double.rounding_drops_bits(original)
  if written.significand == 0 {
    proof double.error_of_zero(original, bits)
    return Exact { ..original, is_negative: not original.is_negative }
  }

  gain = (i128(written.significand) << (written.scale - original.scale)) - original.significand
  prove gain == written.significand * (1 << (written.scale - original.scale)) - original.significand
  proof unfold error_text(original, bits)
  Exact {
    is_negative: (gain < 0) != original.is_negative,
    significand: u64(gain.abs()),
    scale: original.scale,
  }
}
