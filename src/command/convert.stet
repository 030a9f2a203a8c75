// The command `convert`.
part of main

import ../any_converter { AnyConverter }
import ../converter { Converter }
import ../gap { Gap }
import ../lookalike
import ../record_converter { RecordConverter }
import ../tally { Tally }

fn convert(formats: cli.File, archive: cli.FileOrDash, options: Convert) -> u8 {
  converter = converter_for(read_formats(formats), options)
  inputs = input_paths([formats.path(), archive.path() else "/dev/stdin"], options.record)
  refuse_overwrites(inputs, options.report, options.out)
  var reader = open_archive(archive, options.skip)
  tally = write_outputs(converter, edit reader, options.out, options.report)
  summarize(tally, if options.record is none { "reading" } else { "record" })
}

fn converter_for(formats: [Format], options: Convert) -> AnyConverter {
  gap = gap_for(options)
  match options.record {
    none => :readings(Box.of(for_readings(formats, gap, options)))
    some(file) => :records(for_records(read_fields(file, formats), formats, gap, options))
  }
}

fn for_readings(formats: [Format], gap: Gap, options: Convert) -> Converter {
  chosen = choose(formats, options.format)
  if lookalike.disguises_codes(gap.text(), chosen) {
    fail disguise(gap, "a reading in {chosen.name}")
  }

  Converter(chosen, options.encoding, options.skip, gap)
}

fn for_records(fields: [Field], formats: [Format], gap: Gap, options: Convert) -> RecordConverter {
  has_choice = options.format is not none or record.needs_chosen_format(fields)
  chosen: Text? = if has_choice { choose(formats, options.format).name } else { none }
  described = record.lay_out(fields, formats, chosen)
  if lookalike.disguised_column(gap.text(), described) is some(column) {
    fail disguise(gap, "a value of {column.name}")
  }

  RecordConverter(described, options.encoding, options.skip, gap)
}

fn choose(formats: [Format], wanted: Text?) -> Format {
  if wanted is none and formats is [only] { return only }
  names = formats.map(described => described.name).join(", ")
  formats.first_where(described => described.name == wanted)
    else fail Failure.bad_input("--format has to be one of {names}")
}

fn gap_for(options: Convert) -> Gap {
  given = options.gap else return Gap()
  if options.encoding is :binary {
    fail Failure.bad_input("--gap can't be used with --as binary")
  }

  gap.parse(given.text()) else fail Failure.bad_input(
    "--gap has to be 1 to 20 printable ASCII characters, with no space, comma or double quote, "
      + "and can't begin with two dashes and a letter, as an option does"
  )
}

fn disguise(gap: Gap, value: Str) -> Failure {
  text = gap.text().utf8_lossy()
  :bad_input(
    "--gap {text} could be taken for {value}, so give a word, or a number that it can't be"
  )
}

// The reader starts after the archive's header.
fn open_archive(archive: cli.FileOrDash, skip: Size) -> io.Reader {
  var reader = io.reader_or_stdin(archive.path())
  if not reader.seek(skip) { fail Failure.bad_input("the archive is shorter than --skip") }
  if skip == 0 and reader.fill(1) == 0 { fail Failure.bad_input("the archive is empty") }
  reader
}

// Prints the summary, and returns the exit code. `item` is what the archive is made of.
fn summarize(tally: Tally, item: Str) -> u8 {
  io.print_error(tally.summary())
  damage = tally.damage()
  if damage is some(line) { io.print_error(line) }
  if tally.is_cut_short {
    return complain(1, "the archive ends partway through a {item}")
  }

  if damage is none { 0 } else { 1 }
}
