// Readings that are known from paper, and whether a converted reading agrees with one.
import ./double { Converted }
import ./figure { Figure }
import ./layout { Layout }
import ./lines { Line }

// A reading's place in the archive, from 1.
pub type Number = Int where it >= 1

// There's no figure if the paper says that the reading is missing.
pub data Known { number: Number, figure: Figure? }

pub fn parse(text: Str) -> List<Known> {
  var readings = List<Known>(), numbers = Set<Int>()
  for line in lines.meaningful(text) {
    known = parse_line(line)
    if numbers.has(known.number) { fail line.mistake("reading {known.number} is given twice") }
    numbers.add(known.number)
    readings.push(known)
  }

  readings
}

fn parse_line(line: Line) -> Known {
  mistake = line.mistake("expected a reading's number, from 1, and then its value or 'missing'")
  [place, value] = line.text.words().list() else fail mistake
  number = Number.of(place.parse_digits(10) else fail mistake) else fail mistake
  if value == "missing" { return Known { number, figure: none } }
  written = figure.parse(value) else fail mistake
  Known { number, figure: written }
}

// A reading agrees if it rounds to the paper's figure, or is as near to it as the layout could
// store.
pub fn Known.agrees_with(self, reading: Converted, layout: Layout) -> Bool {
  // A missing reading agrees with the word "missing", and with no figure.
  claim if @figure is none { result == (reading.outcome is :missing) }
  claim if @figure is not none and F64.from_bits(reading.bits).is_nan() { not result }

  // An overflow could be any distance from the figure, though the figure's neighbor overflows too.
  claim if reading.outcome is :overflow { not result }

  written = @figure else return reading.outcome is :missing
  if reading.outcome is :overflow { return false }
  value = F64.from_bits(reading.bits)
  written.rounding_span().has(value)
    or (written.stored_span(layout) is some(span) and span.has(value))
    or (written.span_from_zero(layout) is some(gap) and gap.has(value))
}
