import ./layout { Field, Sign }
import ./samples

fn figure(text: Str) -> Figure { parse(text) else panic("not a figure") }

test "only decimal figures in a double's range are read" {
  expect parse(each("0", "-9999", "+3.20", ".5", "5.", "1E30", "1e+30", "5e-324")) is not none
  expect parse(each("", "-", ".", "--1", "-+1", "1e", "e5", "1.2.3", "1.-2", "0x10", "nan")) is none
  expect parse(each("1e309", "1e-400", "1e999999999", "0e999999999")) is none
}

test "a figure's last digit sets how near a value has to be" {
  expect figure("3.2").rounding_span() == Span { low: 3.15, high: 3.25 }
  expect figure("-3.20").rounding_span() == Span { low: -3.205, high: -3.195 }
  expect figure("0.0").rounding_span() == Span { low: -0.05, high: 0.05 }
  expect figure("12e2").rounding_span() == Span { low: 1150.0, high: 1250.0 }
}

type Power = Int where -6 <= it <= 3

test "the stored span runs between the nearest of a layout's values" (digits: i16, power: Power) {
  layout = samples.any_layout(1)
  number = F64.from_decimal(digits, power)
  values = List.filled_by(256, word => F64.from_bits(layout.decode(u64(word)).to_double().bits))
  span = figure("{digits}e{power}").stored_span(layout)
  low = values.filter(value => value <= number).max_by(value => value) else 0.0
  high = values.filter(value => value >= number).min_by(value => value) else 0.0

  if low != 0.0 and high != 0.0 and number != 0.0 { expect span == Span { low, high } }
  if span is some(stored) {
    expect stored.has(number) and stored.has(0.0) == (digits == 0)
  }
}

test "a fraction in two's complement reaches further below zero than above it" {
  layout = Layout {
    order: [0],
    sign: Sign { bit: 7, coding: :twos_complement },
    exponent: Field { high: 6, low: 3 },
    bias: 0,
    fraction: Field { high: 2, low: 0 },
  }

  expect figure("-32768").stored_span(layout) == Span { low: -32768.0, high: -32768.0 }
  expect figure(each("32768", "-32769")).stored_span(layout) is none
}
