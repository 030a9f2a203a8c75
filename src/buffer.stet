// Bytes on their way out. Rows are written with whole words, which may run past a row's end, so a
// writer asks for more room than it uses. Unlike a List, this doesn't clear that room each time.

pub type Buffer { bytes: List<u8> = [], pub readonly size: Size = 0 } where size <= bytes.size

pub fn Buffer.new() -> Buffer { Buffer {} }
pub fn Buffer.reserve(edit self, size: Size) { @bytes.reserve_exact(size) }
pub fn Buffer.contents(self) -> [u8] { @bytes[..@size] }
pub fn Buffer.clear(edit self) { @size = 0 }

// Passes `write` at least `room` bytes, and keeps as many as it returns.
pub inline fn Buffer.add(edit self, room: Size, write: fn(edit [u8]) -> Size) {
  @bytes.grow_to(@size + room, 0)
  @size += write(edit @bytes[@size..])
}
