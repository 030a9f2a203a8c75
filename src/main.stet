// The command line, and all reading and writing of files.
import cli
import io
import system
import ./catalog
import ./converter { Converter, Output }
import ./format { Format }
import ./lines { Mistake }
import ./losses { Tally }
import ./paper { Known }
import ./ranking
import ./values { Encoding }

// Rescues measurements from obsolete floating-point formats.
type Command =
  | convert(formats: cli.File, archive: cli.FileOrDash, Convert)  // write doubles and a loss report
  | rank(formats: cli.File, archive: cli.File, paper: cli.File, Rank)  // rank formats against paper

data Convert {
  format: Text?,              // which format the archive is in, if FORMATS has several
  report: cli.File,           // where to list the readings that weren't carried over exactly
  out: cli.File?,             // where to write the values, in place of standard output
  encoding: Encoding = :csv,  // text, or little-endian doubles
  skip: Size = 0,             // the size of the archive's header
}

data Rank {
  skip: Size = 0,  // the size of the archive's header
}

Command is cli.Cli
Rank is cli.Cli { skip as "--skip BYTES" }

Convert is cli.Cli {
  format as "-f --format NAME",
  report as "-r --report",
  out as "-o --out",
  encoding as "--as",
  skip as "--skip BYTES"
}

// The ways that a run can fail. Each one holds the message for the user.
type Failure = bad_input(Text) | write_failed(Text)

// Few enough readings that their text stays in the processor's cache until it's written.
const piece_size = 2048

fn main() -> u8 {
  command = cli.read<Command>("rescue") catch e { return cli.report(e) }
  run(command) catch failure {
    match failure {
      io.Error(e) => complain(2, "{e}")
      Failure(:bad_input(message)) => complain(2, message)
      Failure(:write_failed(message)) => complain(3, "the output is incomplete: {message}")
    }
  }
}

fn complain(exit_code: u8, message: Str) -> u8 {
  io.report(exit_code, "rescue: {system.unquoted_line(message)}")
}

fn run(command: Command) -> u8 {
  match command {
    :convert(formats, archive, options) => convert(formats, archive, options)
    :rank(formats, archive, paper_file, options) => rank(formats, archive, paper_file, options)
  }
}

fn convert(formats: cli.File, archive: cli.FileOrDash, options: Convert) -> u8 {
  chosen = choose(read_formats(formats), options.format)
  refuse_overwrites(formats, archive, options)
  var reader = io.reader_or_stdin(archive.path())
  if not reader.seek(options.skip) { fail Failure.bad_input("the archive is shorter than --skip") }

  // The report is saved first, so that new values are never left without theirs.
  var tally = Tally()
  io.save_or_print(options.out?.path(), add_values => {
    io.save_or_print(options.report.path(), add_losses => {
      stream(chosen, options, edit reader, edit tally, add_values, add_losses)
    })
  }) catch io.Error(e) {
    fail Failure.write_failed("{e}")
  }

  io.print_error(tally.summary())
  if tally.is_cut_short { complain(1, "the archive ends partway through a reading") } else { 0 }
}

fn stream(
  chosen: Format,
  options: Convert,
  edit reader: io.Reader,
  edit tally: Tally,
  add_values: fn([u8]) fails io.Error,
  add_losses: fn([u8]) fails io.Error,
) {
  add_values(options.encoding.header)
  add_losses(losses.header)
  size = piece_size * chosen.layout.size()
  var converter = Converter(chosen, options.encoding, options.skip), output = Output {}
  loop {
    available = reader.fill(size) catch e { fail Failure.bad_input("{e}") }
    if available == 0 { break }
    used = min(available, size)
    converter.convert(reader.buffered()[..used], tally.readings, edit output)
    add_values(output.values.contents())
    add_losses(output.losses.contents())
    tally.add(output.tally)
    reader.skip(used)
  }
}

fn choose(formats: [Format], wanted: Text?) -> Format {
  if wanted is none and formats is [only] { return only }
  names = formats.map(described => described.name).join(", ")
  formats.first_where(described => described.name == wanted)
    else fail Failure.bad_input("--format has to be one of {names}")
}

fn refuse_overwrites(formats: cli.File, archive: cli.FileOrDash, options: Convert) {
  var taken: List<Path> = [formats.path(), archive.path() else "/dev/stdin"]
  var outputs: List<cli.File> = [options.report]
  if options.out is some(file) { outputs.push(file) }

  for output in outputs {
    // `is_within` also matches two names for a file that doesn't exist yet.
    path = output.path()
    if taken.any(other => io.is_same_file(path, other) or io.is_within(path, other)) {
      fail Failure.bad_input("{output.text()} is named twice, and would be overwritten")
    }

    taken.push(path)
  }
}

fn rank(formats: cli.File, archive: cli.File, paper_file: cli.File, options: Rank) -> u8 {
  candidates = read_formats(formats)
  readings = read_paper(paper_file)
  file = io.open(archive.path())
  trials = candidates.map(candidate => {
    size = candidate.layout.size()
    ranking.try_format(candidate, readings, number => {
      offset = i128(number - 1) * size + options.skip
      if offset < file.size() { file.read_exact(Int(offset), size) } else { none }
    })
  })

  io.with_stdout(add => add(ranking.standings(trials, readings.size))) catch e {
    fail Failure.write_failed("{e}")
  }

  0
}

fn read_paper(file: cli.File) -> List<Known> {
  readings = paper.parse(io.read_text(file.path())) catch Mistake(e) { fail mistake_in(file, e) }
  if readings.is_empty() { fail Failure.bad_input("{file.text()} has no readings") }
  readings
}

fn read_formats(file: cli.File) -> List<Format> {
  formats = catalog.parse(io.read_text(file.path())) catch Mistake(e) { fail mistake_in(file, e) }
  if formats.is_empty() { fail Failure.bad_input("{file.text()} describes no format") }
  formats
}

fn mistake_in(file: cli.File, mistake: Mistake) -> Failure {
  :bad_input("{file.text()}:{mistake.line_number}: {mistake.message}")
}
