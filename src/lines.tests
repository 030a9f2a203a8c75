import sim
import ./catalog
import ./paper
import ./record_file
import ./samples

// Ends each line in any way. CR and then LF would be one ending, so no blank line does that.
fn with_any_endings(given: [Str]) -> Text {
  var text = ""
  for line in given {
    text.add(line)
    text.add(
      sim.one_of(if text.ends_with("\r") { ["\r", "\r\n"][..] } else { ["\n", "\r", "\r\n"][..] })
    )
  }

  text
}

table Sample | written: Str       | meaning: Str {
  empty      | ""                 | ""
  blank      | " \t"              | ""
  comment    | "# note"           | ""
  plain      | "a = 1"            | "a = 1"
  commented  | " 2 missing # May" | "2 missing"
}

test "each line keeps its text and its number, however it ends" (
  given: List<Sample>,
  last: Sample,
) {
  var expected = List<Line>()
  for at, sample in given + [last] {
    if sample.meaning != "" { expected.push(Line { number: at + 1, text: sample.meaning }) }
  }

  text = with_any_endings(given.map(sample => sample.written)) + last.written
  expect meaningful("{sim.one_of(["", "\u{feff}"])}{text}") == expected
}

test "a description, a record and a paper mean the same with any endings" (_seed: u64) {
  description = samples.classic.utf8_lossy()
  formats = catalog.parse(description)
  expect catalog.parse(with_any_endings(description.lines())) == formats

  fields = "# One day\nmarker 6e 00\n\nlevel = reading # m\nflow = reading vax-d"
  expect record_file.parse(with_any_endings(fields.lines()), formats)
    == record_file.parse(fields, formats)

  known = "# ledger\n1 3.25 # May\n\n2 missing\n3 4.50"
  expect paper.parse(with_any_endings(known.lines())) == paper.parse(known)
}
