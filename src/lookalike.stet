// Finds the gaps that would pass for values. Written in place of a missing-value code, or in a
// damaged record, one of those would make up a measurement.
import ./figure
import ./format { Format }
import ./record { Column, Record, Whole }

// The river model, which is one of the programs that load the values, takes this number to mean
// "no reading". So it doesn't look like a water level just for being in a format's range, as other
// numbers do. It's only a disguise if a real reading could be written as exactly this.
const river_model_gap = "-999.9"

// Whether this gap would turn one of the format's codes into a water level.
pub fn disguises_codes(gap: [u8], format: Format) -> Bool {
  has_codes = not format.missing_words.is_empty() or not format.missing_values.is_empty()
  has_codes and passes_for_reading(gap, format)
}

// The first column in which this gap would turn a code, or damage, into a value.
pub fn disguised_column(gap: [u8], record: Record) -> Column? {
  can_be_damaged = not record.marker_bytes.is_empty()
  is_disguised = record.formats.map(format => {
    if can_be_damaged { passes_for_reading(gap, format) } else { disguises_codes(gap, format) }
  })

  record.columns.first_where(column => match column.content {
    :whole(whole) => can_be_damaged and passes_for_whole(gap, whole)
    :reading(format) => is_disguised[format]
  })
}

// A format needn't hold the number exactly: 3.31 is a water level in any that reaches it.
fn passes_for_reading(gap: [u8], format: Format) -> Bool {
  number = number_in(gap) else return false
  layout = format.layout
  highest = F64.from_bits(layout.largest(false).to_double().bits)
  lowest = if layout.sign is none {
    0.0
  } else {
    -F64.from_bits(layout.largest(true).to_double().bits)
  }

  if not (lowest <= number <= highest) { return false }

  // Whoever reads -0 takes it for 0, so either zero needs the code that covers both.
  bits = if number == 0.0 { 0 } else { number.bits() }
  if format.missing_values.any(code => code.covers(bits)) { return false }
  if number != number_in(river_model_gap) { return true }
  figure.parse(river_model_gap)?.stored_span(layout) is some(neighbors)
    and (neighbors.low == number or neighbors.high == number)
}

fn passes_for_whole(gap: [u8], whole: Whole) -> Bool {
  number = number_in(gap) else return false
  count = 1 << (8 * whole.order.size)
  lowest = if whole.is_signed { -count / 2 } else { 0 }
  number == number.floor() and F64(lowest) <= number < F64(lowest + count)
}

// The double that a program would read from the gap.
fn number_in(gap: [u8]) -> F64? {
  gap.utf8_lossy().parse_float() catch reason {
    if reason is not :too_large { return gap.to_inf_or_nan() }
    if gap.starts_with("-") { -F64.infinity() } else { F64.infinity() }
  }
}
