// The command `convert`.
part of main

import ../any_converter { AnyConverter }
import ../converter { Converter }
import ../gap { Gap }
import ../lookalike
import ../losses { Tally }
import ../pipeline { Pipeline }
import ../record_converter { RecordConverter }

fn convert(formats: cli.File, archive: cli.FileOrDash, options: Convert) -> u8 {
  converter = converter_for(read_formats(formats), options)
  inputs = input_paths([formats.path(), archive.path() else "/dev/stdin"], options.record)
  refuse_overwrites(inputs, options.report, options.out)
  var reader = io.reader_or_stdin(archive.path())
  if not reader.seek(options.skip) { fail Failure.bad_input("the archive is shorter than --skip") }
  if options.skip == 0 and reader.fill(1) == 0 { fail Failure.bad_input("the archive is empty") }

  // The report is saved first, so that new values are never left without theirs.
  var tally = Tally()
  save(options.out, (edit values_sink, add_values) => {
    save(options.report, (edit losses_sink, add_losses) => {
      tally =
        stream(converter, edit reader, edit values_sink, edit losses_sink, add_values, add_losses)
    })
  }) catch io.Error(e) {
    fail Failure.write_failed("{e}")
  }

  io.print_error(tally.summary())
  damage = tally.damage()
  if damage is some(line) { io.print_error(line) }
  item = if options.record is none { "reading" } else { "record" }
  if tally.is_cut_short {
    return complain(1, "the archive ends partway through a {item}")
  }

  if damage is none { 0 } else { 1 }
}

fn converter_for(formats: [Format], options: Convert) -> AnyConverter {
  (filler, text) = (gap_for(options), options.gap?.text() else "")
  file = options.record else {
    chosen = choose(formats, options.format)
    if lookalike.disguises_codes(text, chosen) { fail disguise(text, "a reading in {chosen.name}") }
    return :readings(Box.of(Converter(chosen, options.encoding, options.skip, filler)))
  }

  fields = read_fields(file, formats)
  has_choice = options.format is not none or record.needs_chosen_format(fields)
  chosen: Text? = if has_choice { choose(formats, options.format).name } else { none }
  described = record.lay_out(fields, formats, chosen)
  if lookalike.disguised_column(text, described) is some(column) {
    fail disguise(text, "a value of {column.name}")
  }

  :records(RecordConverter(described, options.encoding, options.skip, filler))
}

fn choose(formats: [Format], wanted: Text?) -> Format {
  if wanted is none and formats is [only] { return only }
  names = formats.map(described => described.name).join(", ")
  formats.first_where(described => described.name == wanted)
    else fail Failure.bad_input("--format has to be one of {names}")
}

fn gap_for(options: Convert) -> Gap {
  given = options.gap else return Gap()
  if options.encoding is :binary {
    fail Failure.bad_input("--gap can't be used with --as binary")
  }

  gap.parse(given.text()) else fail Failure.bad_input(
    "--gap has to be 1 to 20 printable ASCII characters, with no space, comma or double quote, "
      + "and can't begin with two dashes and a letter, as an option does"
  )
}

fn disguise(gap_text: Str, value: Str) -> Failure {
  :bad_input(
    "--gap {gap_text} could be taken for {value}, so give a word, or a number that it can't be"
  )
}

fn stream(
  converter: AnyConverter,
  edit reader: io.Reader,
  edit values_sink: Sink,
  edit losses_sink: Sink,
  add_values: fn([u8]) fails io.Error,
  add_losses: fn([u8]) fails io.Error,
) -> Tally {
  (values_header, losses_header) = converter.headers()
  values_sink.write(values_header)
  add_values(values_sink.unwritten(values_header))
  losses_sink.write(losses_header)
  add_losses(losses_sink.unwritten(losses_header))

  var rounds = Pipeline(converter), tally = Tally()
  loop {
    // The pipeline still holds all that has been read and not yet written.
    invariant rounds.is_sound()

    available = reader.fill(rounds.wanted()) catch e { fail Failure.bad_input("{e}") }
    used = min(available, rounds.wanted())
    rounds.run_round(reader.buffered()[..used], output => {
      values_sink.write(output.values.contents())
      losses_sink.write(output.losses.contents())
    })

    for output in rounds.previous {
      add_values(values_sink.unwritten(output.values.contents()))
      add_losses(losses_sink.unwritten(output.losses.contents()))
      tally.add(output.tally)
    }

    if used == 0 { return tally }
    reader.skip(used)
  }
}
