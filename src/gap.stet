// What's written in a cell of the values' CSV that would be empty.

// The longest text that a gap can have, and so the most bytes that `put` touches.
pub const room = 20

type GapSize = Int where 0 <= it <= room

pub type Gap { bytes: [u8; room] = [0; room], size: GapSize = 0 }

// The gap that leaves its cells empty.
pub fn Gap.new() -> Gap {
  claim result.text().is_empty()

  Gap {}
}

// Returns none unless the text is 1 to 20 printable ASCII characters that need no quotes in CSV,
// and don't begin as a long option does.
pub fn parse(text: Str) -> Gap? {
  spec is_option =
    text.size > 2 and text[0] == '-' and text[1] == '-' and text[2] is 'a'..='z' | 'A'..='Z'
  claim (result is not none)
    == (1 <= text.size <= 20
      and not is_option
      and every c in text.bytes { 0x20 < c < 0x7f and c != ',' and c != '"' })
  claim if result is some(gap) { gap.text() == text.bytes }

  if text.is_empty() or text.size > room { return none }
  if text.bytes.any(c => c is not '!'..='~' or c is ',' | '"') { return none }
  if text.starts_with("--") and text.size > 2 and text[2].is_letter() { return none }
  var gap = Gap { size: text.size }
  gap.bytes[..text.size].copy_from(text)
  gap
}

pub fn Gap.text(self) -> [u8] { @bytes[..@size] }

// What's written in place of this cell.
pub spec fn Gap.fill(self, cell: [u8]) -> [u8] {
  if cell.is_empty() { @text() } else { cell }
}

// Writes the text at `start`, and returns its size.
pub inline fn Gap.put(self, edit out: [u8], start: Int) -> GapSize {
  require 0 <= start, start + room <= out.size
  claim out[..start + result] == (old out)[..start] + @text()

  out[start..][..room].copy_from(@bytes)
  @size
}
