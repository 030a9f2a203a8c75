import ./layout { BitRange, Sign }
import ./samples

type Power = Int where -6 <= it <= 3

test "the stored span runs between the nearest of a layout's values" (digits: i16, power: Power) {
  layout = samples.any_layout(1)
  number = F64.from_decimal(digits, power)
  values = List.filled_by(256, word => F64.from_bits(layout.decode(u64(word)).to_double().bits))
  span = figure("{digits}e{power}").stored_span(layout)
  low = values.filter(value => value <= number).max_by(value => value) else 0.0
  high = values.filter(value => value >= number).min_by(value => value) else 0.0

  if low != 0.0 and high != 0.0 and number != 0.0 { expect span == Span { low, high } }
  if span is some(stored) {
    expect stored.has(number) and stored.has(0.0) == (digits == 0)
  }
}

test "a fraction in two's complement reaches further below zero than above it" {
  layout = Layout {
    order: [0],
    sign: Sign { bit: 7, coding: :twos_complement },
    exponent: BitRange { high: 6, low: 3 },
    bias: 0,
    fraction: BitRange { high: 2, low: 0 },
  }

  expect figure("-32768").stored_span(layout) == Span { low: -32768.0, high: -32768.0 }
  expect figure(each("32768", "-32769")).stored_span(layout) is none
}
