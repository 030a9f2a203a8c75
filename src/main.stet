// The command line, and the exit code for each way that a run can fail. The rest of this module is
// in command/. It's the only one that may read or write files.
part command/convert, command/rank, command/descriptions, command/outputs, command/overwrites

import cli
import file_details
import io
import system
import ./values { Encoding }

// Rescues measurements from obsolete floating-point formats.
type Command =
  | convert(formats: cli.File, archive: cli.FileOrDash, Convert)  // write doubles and a loss report
  | rank(formats: cli.File, archive: cli.File, paper: cli.File, Rank)  // rank formats against paper

data Convert {
  format: Text?,              // which format the archive is in, if FORMATS has several
  report: cli.File,           // where to list the readings that weren't carried over exactly
  out: cli.File?,             // where to write the values, in place of standard output
  encoding: Encoding = :csv,  // text, or little-endian doubles
  skip: Size = 0,             // the size of the archive's header
  record: cli.File?,          // the fields of each record, if the archive has records
  gap: cli.AnyText?,          // what to write in each cell of the values that would be empty
}

data Rank {
  skip: Size = 0,     // the size of the archive's header
  record: cli.File?,  // the fields of each record, if the archive has records
}

Command is cli.Cli
Rank is cli.Cli { skip as "--skip BYTES", record as "--record FILE" }

Convert is cli.Cli {
  format as "-f --format NAME",
  report as "-r --report",
  out as "-o --out",
  encoding as "--as",
  skip as "--skip BYTES",
  record as "--record FILE",
  gap as "--gap TEXT"
}

// The ways that a run can fail. Each one holds the message for the user.
type Failure = bad_input(Text) | write_failed(Text)

fn main() -> u8 {
  command = cli.read<Command>("rescue") catch e { return cli.report(e) }
  run(command) catch failure {
    match failure {
      io.Error(e) => complain(2, "{e}")
      Failure(:bad_input(message)) => complain(2, message)
      Failure(:write_failed(message)) => complain(3, "the output is incomplete: {message}")
    }
  }
}

fn complain(exit_code: u8, message: Str) -> u8 {
  io.report(exit_code, "rescue: {system.unquoted_line(message)}")
}

fn run(command: Command) -> u8 {
  match command {
    :convert(formats, archive, options) => convert(formats, archive, options)
    :rank(formats, archive, paper_file, options) => rank(formats, archive, paper_file, options)
  }
}
