// Saves or prints the values and the report.
part of main

import file_changes

// Where an output goes: a plain file, standard output, or anything else, such as a named pipe.
type Sink = file(file_changes.Writer) | stdout | other

// A file is written in aligned pieces of this size, which the system can cache as large pages.
const write_size = 256 << 10

// Saves or prints as `io.save_or_print` does. That function's `add` can't be called while other
// cores convert, so `fill` writes to the Sink then, and afterward adds whatever that left
// unwritten.
fn save<E>(out: cli.File?, fill: fn(edit Sink, fn([u8]) fails io.Error) fails E | io.Error) {
  if out is some(file) and is_plain_file(file) {
    file_changes.save_by_writer(file.path(), (edit writer) => {
      var sink = Sink.file(writer.take())
      fill(edit sink, _ => {})
      if take sink is :file(returned) { writer = returned }
    })
  } else {
    var sink = if out is none { Sink.stdout } else { Sink.other }
    io.save_or_print(out?.path(), add => fill(edit sink, add))
  }
}

// On some systems, a descriptor in /dev looks like the file that it was opened on.
fn is_plain_file(file: cli.File) -> Bool {
  if file.text().starts_with("/dev/") and not file.text().starts_with("/dev/shm/") { return false }
  stat = io.stat_no_follow(file.path()) else return true
  stat.kind is :file
}

fn Sink.write(edit self, bytes: [u8]) {
  match edit self {
    :file(writer) => {
      var rest = bytes
      while not rest.is_empty() {
        part = rest.first_items(write_size - writer.position() % write_size)
        writer.add(part)
        if writer.position() % write_size == 0 { writer.flush() }
        rest = rest[part.size..]
      }
    }
    :stdout => io.with_stdout(add => add(bytes))
    :other => {}
  }
}

fn Sink.unwritten(self, bytes: [u8]) -> [u8] {
  if self is :other { bytes } else { bytes[..0] }
}
