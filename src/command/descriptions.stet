// Reads the files that a person wrote: the formats, a record's fields and a paper.
part of main

import ../catalog
import ../format { Format }
import ../lines { Mistake }
import ../paper { Known }
import ../record { Field }
import ../record_file

fn read_formats(file: cli.File) -> List<Format> {
  formats = catalog.parse(io.read_text(file.path())) catch Mistake(e) { fail mistake_in(file, e) }
  if formats.is_empty() { fail Failure.bad_input("{file.text()} describes no format") }
  formats
}

fn read_fields(file: cli.File, formats: [Format]) -> List<Field> {
  text = io.read_text(file.path())
  fields = record_file.parse(text, formats) catch Mistake(e) { fail mistake_in(file, e) }
  if not fields.any(field => field is :reading(_, _)) {
    fail Failure.bad_input("{file.text()} has no readings")
  }

  fields
}

fn read_paper(file: cli.File, columns: Map<Text, Size>?) -> List<Known> {
  text = io.read_text(file.path())
  readings = paper.parse(text, columns) catch Mistake(e) { fail mistake_in(file, e) }
  if readings.is_empty() { fail Failure.bad_input("{file.text()} has no readings") }
  readings
}

fn mistake_in(file: cli.File, mistake: Mistake) -> Failure {
  :bad_input("{file.text()}:{mistake.line_number}: {mistake.message}")
}
