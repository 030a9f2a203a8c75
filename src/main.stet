// The command line, and all reading and writing of files.
import cli
import file_changes
import file_details
import io
import system
import ./any_converter { AnyConverter }
import ./catalog
import ./converter { Converter }
import ./format { Format }
import ./gap { Gap }
import ./lines { Mistake }
import ./lookalike
import ./losses { Tally }
import ./paper { Known }
import ./pipeline { Pipeline }
import ./ranking
import ./record { Field }
import ./record_converter { RecordConverter }
import ./record_file
import ./values { Encoding }

// Rescues measurements from obsolete floating-point formats.
type Command =
  | convert(formats: cli.File, archive: cli.FileOrDash, Convert)  // write doubles and a loss report
  | rank(formats: cli.File, archive: cli.File, paper: cli.File, Rank)  // rank formats against paper

data Convert {
  format: Text?,              // which format the archive is in, if FORMATS has several
  report: cli.File,           // where to list the readings that weren't carried over exactly
  out: cli.File?,             // where to write the values, in place of standard output
  encoding: Encoding = :csv,  // text, or little-endian doubles
  skip: Size = 0,             // the size of the archive's header
  record: cli.File?,          // the fields of each record, if the archive has records
  gap: cli.AnyText?,          // what to write in each cell of the values that would be empty
}

data Rank {
  skip: Size = 0,     // the size of the archive's header
  record: cli.File?,  // the fields of each record, if the archive has records
}

Command is cli.Cli
Rank is cli.Cli { skip as "--skip BYTES", record as "--record FILE" }

Convert is cli.Cli {
  format as "-f --format NAME",
  report as "-r --report",
  out as "-o --out",
  encoding as "--as",
  skip as "--skip BYTES",
  record as "--record FILE",
  gap as "--gap TEXT"
}

// The ways that a run can fail. Each one holds the message for the user.
type Failure = bad_input(Text) | write_failed(Text)

// Where an output goes: a plain file, standard output, or anything else, such as a named pipe.
type Sink = file(file_changes.Writer) | stdout | other

// A file is written in aligned pieces of this size, which the system can cache as large pages.
const write_size = 256 << 10

fn main() -> u8 {
  command = cli.read<Command>("rescue") catch e { return cli.report(e) }
  run(command) catch failure {
    match failure {
      io.Error(e) => complain(2, "{e}")
      Failure(:bad_input(message)) => complain(2, message)
      Failure(:write_failed(message)) => complain(3, "the output is incomplete: {message}")
    }
  }
}

fn complain(exit_code: u8, message: Str) -> u8 {
  io.report(exit_code, "rescue: {system.unquoted_line(message)}")
}

fn run(command: Command) -> u8 {
  match command {
    :convert(formats, archive, options) => convert(formats, archive, options)
    :rank(formats, archive, paper_file, options) => rank(formats, archive, paper_file, options)
  }
}

fn convert(formats: cli.File, archive: cli.FileOrDash, options: Convert) -> u8 {
  converter = converter_for(read_formats(formats), options)
  inputs = input_paths([formats.path(), archive.path() else "/dev/stdin"], options.record)
  refuse_overwrites(inputs, options.report, options.out)
  var reader = io.reader_or_stdin(archive.path())
  if not reader.seek(options.skip) { fail Failure.bad_input("the archive is shorter than --skip") }
  if options.skip == 0 and reader.fill(1) == 0 { fail Failure.bad_input("the archive is empty") }

  // The report is saved first, so that new values are never left without theirs.
  var tally = Tally()
  save(options.out, (edit values_sink, add_values) => {
    save(options.report, (edit losses_sink, add_losses) => {
      tally =
        stream(converter, edit reader, edit values_sink, edit losses_sink, add_values, add_losses)
    })
  }) catch io.Error(e) {
    fail Failure.write_failed("{e}")
  }

  io.print_error(tally.summary())
  damage = tally.damage()
  if damage is some(line) { io.print_error(line) }
  item = if options.record is none { "reading" } else { "record" }
  if tally.is_cut_short {
    return complain(1, "the archive ends partway through a {item}")
  }

  if damage is none { 0 } else { 1 }
}

fn converter_for(formats: [Format], options: Convert) -> AnyConverter {
  (filler, text) = (gap_for(options), options.gap?.text() else "")
  file = options.record else {
    chosen = choose(formats, options.format)
    if lookalike.disguises_codes(text, chosen) { fail disguise(text, "a reading in {chosen.name}") }
    return :readings(Box.of(Converter(chosen, options.encoding, options.skip, filler)))
  }

  fields = read_fields(file, formats)
  has_choice = options.format is not none or record.needs_chosen_format(fields)
  chosen: Text? = if has_choice { choose(formats, options.format).name } else { none }
  described = record.lay_out(fields, formats, chosen)
  if lookalike.disguised_column(text, described) is some(column) {
    fail disguise(text, "a value of {column.name}")
  }

  :records(RecordConverter(described, options.encoding, options.skip, filler))
}

fn gap_for(options: Convert) -> Gap {
  given = options.gap else return Gap()
  if options.encoding is :binary {
    fail Failure.bad_input("--gap can't be used with --as binary")
  }

  gap.parse(given.text()) else fail Failure.bad_input(
    "--gap has to be 1 to 20 printable ASCII characters, with no space, comma or double quote, "
      + "and can't begin with two dashes and a letter, as an option does"
  )
}

fn disguise(gap_text: Str, value: Str) -> Failure {
  :bad_input(
    "--gap {gap_text} could be taken for {value}, so give a word, or a number that it can't be"
  )
}

fn stream(
  converter: AnyConverter,
  edit reader: io.Reader,
  edit values_sink: Sink,
  edit losses_sink: Sink,
  add_values: fn([u8]) fails io.Error,
  add_losses: fn([u8]) fails io.Error,
) -> Tally {
  (values_header, losses_header) = converter.headers()
  values_sink.write(values_header)
  add_values(values_sink.unwritten(values_header))
  losses_sink.write(losses_header)
  add_losses(losses_sink.unwritten(losses_header))

  var rounds = Pipeline(converter), tally = Tally()
  loop {
    // The pipeline still holds all that has been read and not yet written.
    invariant rounds.is_sound()

    available = reader.fill(rounds.wanted()) catch e { fail Failure.bad_input("{e}") }
    used = min(available, rounds.wanted())
    rounds.run_round(reader.buffered()[..used], output => {
      values_sink.write(output.values.contents())
      losses_sink.write(output.losses.contents())
    })

    for output in rounds.previous {
      add_values(values_sink.unwritten(output.values.contents()))
      add_losses(losses_sink.unwritten(output.losses.contents()))
      tally.add(output.tally)
    }

    if used == 0 { return tally }
    reader.skip(used)
  }
}

// Saves or prints as `io.save_or_print` does. That function's `add` can't be called while other
// cores convert, so `fill` writes to the Sink then, and afterward adds whatever that left
// unwritten.
fn save<E>(out: cli.File?, fill: fn(edit Sink, fn([u8]) fails io.Error) fails E | io.Error) {
  if out is some(file) and is_plain_file(file) {
    file_changes.save_by_writer(file.path(), (edit writer) => {
      var sink = Sink.file(writer.take())
      fill(edit sink, _ => {})
      if take sink is :file(returned) { writer = returned }
    })
  } else {
    var sink = if out is none { Sink.stdout } else { Sink.other }
    io.save_or_print(out?.path(), add => fill(edit sink, add))
  }
}

// On some systems, a descriptor in /dev looks like the file that it was opened on.
fn is_plain_file(file: cli.File) -> Bool {
  if file.text().starts_with("/dev/") and not file.text().starts_with("/dev/shm/") { return false }
  stat = io.stat_no_follow(file.path()) else return true
  stat.kind is :file
}

fn Sink.write(edit self, bytes: [u8]) {
  match edit self {
    :file(writer) => {
      var rest = bytes
      while not rest.is_empty() {
        part = rest.first_items(write_size - writer.position() % write_size)
        writer.add(part)
        if writer.position() % write_size == 0 { writer.flush() }
        rest = rest[part.size..]
      }
    }
    :stdout => io.with_stdout(add => add(bytes))
    :other => {}
  }
}

fn Sink.unwritten(self, bytes: [u8]) -> [u8] {
  if self is :other { bytes } else { bytes[..0] }
}

fn choose(formats: [Format], wanted: Text?) -> Format {
  if wanted is none and formats is [only] { return only }
  names = formats.map(described => described.name).join(", ")
  formats.first_where(described => described.name == wanted)
    else fail Failure.bad_input("--format has to be one of {names}")
}

fn input_paths(take paths: List<Path>, optional: cli.File?) -> List<Path> {
  if optional is some(file) { paths.push(file.path()) }
  paths
}

fn refuse_overwrites(inputs: [Path], report: cli.File, out: cli.File?) {
  report_path = unused_path(report, inputs)
  if out is some(file) {
    _ = unused_path(file, inputs + [report_path])
  } else {
    refuse_printing_over(inputs, [report_path])
  }
}

// Returns the output's path, or for a link that leads to nothing, the path that a save would
// create.
fn unused_path(output: cli.File, taken: [Path]) -> Path {
  is_new = io.stat(output.path()) is none
  path = if is_new { file_details.resolve_link(output.path()) } else { output.path() }
  if taken.any(other => is_same_place(path, other)) {
    fail Failure.bad_input("{output.text()} is named twice, and would be overwritten")
  }

  path
}

// Files that don't exist yet are compared by their full paths. One that does exist may have none,
// as with the pipe in `<(zcat archive.gz)`.
fn is_same_place(path: Path, other: Path) -> Bool {
  if io.stat(path) is none and io.stat(other) is none { return io.is_within(path, other) }
  io.is_same_file(path, other)
}

fn refuse_printing_over(inputs: [Path], outputs: [Path]) {
  printed = io.stat("/dev/stdout") else return
  taken = match printed.kind {
    :char_device => return   // A terminal or /dev/null keeps nothing, so it can be shared.
    :socket => copy outputs  // What's written to a socket isn't read back from it.
    else => inputs + outputs
  }

  if taken.any(path => io.is_same_file(path, "/dev/stdout")) {
    fail Failure.bad_input("standard output goes to a file that's in use, and would be overwritten")
  }
}

fn rank(formats: cli.File, archive: cli.File, paper_file: cli.File, options: Rank) -> u8 {
  candidates = read_formats(formats)
  described = options.record.map(file => read_fields(file, candidates))
  readings = read_paper(paper_file, described.map(fields => record.reading_columns(fields)))
  inputs = input_paths([formats.path(), archive.path(), paper_file.path()], options.record)
  refuse_printing_over(inputs, [])

  // An archive that's nothing but readings has one in each record.
  fields: List<Field> = described else [:reading("value", none)]
  file = file_details.open_regular_file(archive.path())
  trials = candidates.map(candidate => {
    tried = record.lay_out(fields, candidates, candidate.name)
    ranking.try_format(candidate.name, tried, readings, number => {
      read_up_to(file, i128(number - 1) * tried.size + options.skip, tried.size)
    })
  })

  io.with_stdout(add => add(ranking.standings(trials, readings.size))) catch e {
    fail Failure.write_failed("{e}")
  }

  0
}

fn read_up_to(file: io.File, offset: i128, size: Size) -> List<u8> {
  left = file.size() - offset
  if left <= 0 { return [] }
  file.read_exact(Int(offset), Int(min(left, size))) else []  // The file has just been shortened.
}

fn read_paper(file: cli.File, columns: Map<Text, Size>?) -> List<Known> {
  text = io.read_text(file.path())
  readings = paper.parse(text, columns) catch Mistake(e) { fail mistake_in(file, e) }
  if readings.is_empty() { fail Failure.bad_input("{file.text()} has no readings") }
  readings
}

fn read_formats(file: cli.File) -> List<Format> {
  formats = catalog.parse(io.read_text(file.path())) catch Mistake(e) { fail mistake_in(file, e) }
  if formats.is_empty() { fail Failure.bad_input("{file.text()} describes no format") }
  formats
}

fn read_fields(file: cli.File, formats: [Format]) -> List<Field> {
  text = io.read_text(file.path())
  fields = record_file.parse(text, formats) catch Mistake(e) { fail mistake_in(file, e) }
  if not fields.any(field => field is :reading(_, _)) {
    fail Failure.bad_input("{file.text()} has no readings")
  }

  fields
}

fn mistake_in(file: cli.File, mistake: Mistake) -> Failure {
  :bad_input("{file.text()}:{mistake.line_number}: {mistake.message}")
}
