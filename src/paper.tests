import ./catalog
import ./format { Format }
import ./lines { Mistake }
import ./samples

fn agrees(value: Str, name: Str, word: u64) -> Bool {
  format = samples.classic_format(name)
  parse("1 {value}")[0].agrees_with(format.convert_word(word), format.layout)
}

test "a reading agrees to as many places as the paper has" {
  pi = u64(0x4149_0fdb)
  expect ["3", "3.14", "3.1416"].all(value => agrees(value, "vax-f", pi))
  expect not ["3.140", "3.1415", "-3.14", "missing"].any(value => agrees(value, "vax-f", pi))
}

test "a format isn't blamed for digits that it couldn't store" {
  expect agrees("12345.6789", "ibm-single", each(0x4430_39ad, 0x4430_39ae))
  expect not agrees("12345.6789", "ibm-single", each(0x4430_39ac, 0x4430_39af))
}

// Its values are 0, 1, 2 and so on.
const whole_numbers = """
  [whole-numbers]
  bytes = 2
  order = big
  sign = 15
  exponent = 14-11
  bias = 0
  base = 2
  fraction = 10-0
  hidden bit = no
  point = right
  """

test "a figure below the smallest value has that and zero as its neighbors" {
  format = catalog.parse(whole_numbers)[0]
  (value, fitting) = each(("1.3", [1, 2]), ("0.3", [0, 1]), ("-0.3", [0, 0x8001]))
  word = each(0, 1, 2, 0x8001)
  expect parse("1 {value}")[0].agrees_with(format.convert_word(u64(word)), format.layout)
    == fitting.has(word)
}

type Power = Int where -6 <= it <= 3

test "a reading agrees just if it rounds to the figure or is next to it" (
  digits: i8,
  power: Power,
) {
  format = Format { name: "any", layout: samples.any_layout(1) }
  readings = List.filled_by(256, word => format.convert_word(u64(word)))
  values = readings.map(reading => F64.from_bits(reading.bits))
  tenths = 10 * Int(digits)
  [low, number, high] =
    [-5, 0, 5].map(step => F64.from_decimal(tenths + step, power - 1)) else panic("there are three")
  below = values.filter(value => value <= number).max_by(value => value)
  above = values.filter(value => value >= number).min_by(value => value)

  known = parse("1 {digits}e{power}")[0]
  for word, value in values {
    is_next = value.is_finite() and (value == below or value == above)

    // The format's last value fits a figure beyond it only if that's within one more step.
    if is_next and (below is none or above is none) { continue }
    expect known.agrees_with(readings[word], format.layout) == (low <= value <= high or is_next)
  }
}

test "a zero on paper fits either zero, whatever its sign" {
  expect agrees(each("0.00", "-0.00", "0e-400", "-0e-400"), "ibm-single", each(0, 0x8000_0000))
}

test "a missing reading agrees with no figure" {
  expect agrees("missing", "vax-f", 0x8000_0000)
  expect not agrees("0", "vax-f", 0x8000_0000)
}

test "an overflow fits no figure, though the last value below it may" {
  (sign, sign_bit) = each(("", u64(0)), ("-", u64(1) << 63))
  largest = "{sign}1.7976931348623157e308"
  expect not agrees(
    largest,
    "cray-1",
    sign_bit | each(0x4401_8000_0000_0000, 0x5050_5050_5050_5050),
  )
  expect agrees(largest, "cray-1", sign_bit | 0x4400_ffff_ffff_ffff)
}

test "a mistake is refused at its line" {
  line = each("2", "0 3.2", "x 3.2", "2 3,2", "2 3.2 m", "1 3.2", "99999999999999999999 1")
  expect parse("# ledger\n1 3.2\n{line}") fails Mistake { line_number: 3, .. }
}

test "with records, a line names a column that's a reading, and no place is given twice" {
  columns: Map<Text, Size> = Map.of_pairs([("level.1", 1), ("flow", 3)])
  start = "# ledger\n1 flow 3.2\n2 flow missing\n1 level.1 0\n"
  expect parse(start, columns).map(known => (known.number, known.column))
    == [(1, 3), (2, 3), (1, 1)]

  line = each("3 3.2", "0 flow 3.2", "3 flow x", "3 flow 3.2 m", "3 level 3.2", "01 flow missing")
  expect parse(start + line, columns) fails Mistake { line_number: 5, .. }
}
