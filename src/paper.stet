// Readings that are known from paper, and whether a converted reading agrees with one.
import ./double { Converted }
import ./figure { Figure }
import ./layout { Layout }
import ./lines { Line, Mistake }

// A record's place in the archive, from 1. Without records, it's a reading's.
pub type Number = Int where it >= 1

pub data Known {
  number: Number,
  column: Size = 0,
  place: Text,      // What messages call it, such as "reading 2" or "record 2 flow".
  figure: Figure?,  // There's none if the paper says that the reading is missing.
}

// If the archive has records, `columns` has the position of each column that's a reading.
pub fn parse(text: Str, columns: Map<Text, Size>? = none) -> List<Known> {
  var readings = List<Known>(), places = Set<Text>()
  for line in lines.meaningful(text) {
    known = if columns is some(named) { parse_record_line(line, named) } else { parse_line(line) }
    if places.has(known.place) { fail line.mistake("{known.place} is given twice") }
    places.add(known.place)
    readings.push(known)
  }

  readings
}

fn parse_line(line: Line) -> Known {
  mistake = line.mistake("expected a reading's number, from 1, and then its value or 'missing'")
  [digits, value] = line.text.words().list() else fail mistake
  number = parse_number(digits) else fail mistake
  Known { number, place: "reading {number}", figure: parse_value(value, mistake) }
}

fn parse_record_line(line: Line, columns: Map<Text, Size>) -> Known {
  mistake = line.mistake("expected a record's number, from 1, a column, and a value or 'missing'")
  [digits, name, value] = line.text.words().list() else fail mistake
  number = parse_number(digits) else fail mistake
  column = columns.get(name) else fail line.mistake("the record has no reading called '{name}'")
  Known { number, column, place: "record {number} {name}", figure: parse_value(value, mistake) }
}

fn parse_number(digits: Str) -> Number? { Number.of(try digits.parse_digits(10)) }

fn parse_value(value: Str, mistake: Mistake) -> Figure? {
  if value == "missing" { return none }
  written = figure.parse(value) else fail mistake
  written
}

// A reading agrees if it rounds to the paper's figure, or is as near to it as the layout could
// store.
pub fn Known.agrees_with(self, reading: Converted, layout: Layout) -> Bool {
  // A missing reading agrees with the word "missing", and with no figure.
  claim if @figure is none { result == (reading.outcome is :missing) }
  claim if @figure is not none and F64.from_bits(reading.bits).is_nan() { not result }

  // An overflow could be any distance from the figure, though the figure's neighbor overflows too.
  claim if reading.outcome is :overflow { not result }

  written = @figure else return reading.outcome is :missing
  if reading.outcome is :overflow { return false }
  value = F64.from_bits(reading.bits)
  written.rounding_span().has(value)
    or (written.stored_span(layout) is some(span) and span.has(value))
    or (written.span_from_zero(layout) is some(near_zero) and near_zero.has(value))
}
