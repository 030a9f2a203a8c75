// Streams an archive's values and its report to where the user asked for them.
//
// An output is *direct* if it's a plain file or standard output. It can then be written while other
// cores convert. Any other, such as a named pipe or a link, is *indirect*. It's left to
// `io.save_or_print`, whose `add` may wait, and so can only be called between rounds.
part of main

import file_changes
import ../converter { Output }
import ../pipeline { Pipeline }

// Where a direct output goes. An indirect one's Sink is `nowhere`.
type Sink = file(file_changes.Writer) | stdout | nowhere

// A file is written in aligned pieces of this size, which the system can cache as large pages.
const write_size = 256 << 10

// The report is saved first, so that new values are never left without theirs.
fn write_outputs(
  converter: AnyConverter,
  edit reader: io.Reader,
  out: cli.File?,
  report: cli.File,
) -> Tally {
  (values_header, losses_header) = converter.headers()
  var tally = Tally()
  save(out, (edit direct_values, indirect_values) => {
    save(report, (edit direct_losses, indirect_losses) => {
      write_header(values_header, edit direct_values, indirect_values)
      write_header(losses_header, edit direct_losses, indirect_losses)
      tally = stream(
        converter,
        edit reader,
        write_direct: output => {
          direct_values.write(output.values.contents())
          direct_losses.write(output.losses.contents())
        },
        write_indirect: output => {
          indirect_values(output.values.contents())
          indirect_losses(output.losses.contents())
        },
      )
    })
  }) catch io.Error(e) {
    fail Failure.write_failed("{e}")
  }

  tally
}

fn write_header(header: Str, edit direct: Sink, indirect: fn([u8]) fails io.Error) {
  if direct is :nowhere { indirect(header) } else { direct.write(header) }
}

// Converts the archive in rounds. What a round made goes to the direct outputs during the next one,
// and to any others once that has ended.
fn stream(
  converter: AnyConverter,
  edit reader: io.Reader,
  write_direct: nonblocking fn(Output) fails io.Error,
  write_indirect: fn(Output) fails io.Error,
) -> Tally {
  var rounds = Pipeline(converter), tally = Tally()
  loop {
    // The pipeline still holds all that has been read and not yet written.
    invariant rounds.is_sound()

    available = reader.fill(rounds.wanted()) catch e { fail Failure.bad_input("{e}") }
    used = min(available, rounds.wanted())
    rounds.run_round(reader.buffered()[..used], write_direct)
    for output in rounds.previous {
      write_indirect(output)
      tally.add(output.tally)
    }

    if used == 0 { return tally }
    reader.skip(used)
  }
}

// Saves or prints one output, as `io.save_or_print` does. `fill` gets a Sink in case the output is
// direct, and a function in case it's indirect. The one that doesn't apply does nothing.
fn save<E>(out: cli.File?, fill: fn(edit Sink, fn([u8]) fails io.Error) fails E | io.Error) {
  match out {
    none => io.save_or_print(none, _ => {
      var sink = Sink.stdout
      fill(edit sink, _ => {})
    })
    some(file) if is_plain_file(file) => file_changes.save_by_writer(file.path(), (edit writer) => {
      var sink = Sink.file(writer.take())
      fill(edit sink, _ => {})
      if take sink is :file(returned) { writer = returned }
    })
    some(other) => io.save_or_print(other.path(), add => {
      var sink = Sink.nowhere
      fill(edit sink, add)
    })
  }
}

// On some systems, a descriptor in /dev looks like the file that it was opened on.
fn is_plain_file(file: cli.File) -> Bool {
  if file.text().starts_with("/dev/") and not file.text().starts_with("/dev/shm/") { return false }
  stat = io.stat_no_follow(file.path()) else return true
  stat.kind is :file
}

fn Sink.write(edit self, bytes: [u8]) {
  match edit self {
    :file(writer) => add_aligned(edit writer, bytes)
    :stdout => io.with_stdout(add => add(bytes))
    :nowhere => {}
  }
}

fn add_aligned(edit writer: file_changes.Writer, bytes: [u8]) {
  var rest = bytes
  while not rest.is_empty() {
    part = rest.first_items(write_size - writer.position() % write_size)
    writer.add(part)
    if writer.position() % write_size == 0 { writer.flush() }
    rest = rest[part.size..]
  }
}
