fn figure(text: Str) -> Figure { parse(text) else panic("not a figure") }

test "only decimal figures in a double's range are read" {
  expect parse(each("0", "-9999", "+3.20", ".5", "5.", "1E30", "1e+30", "5e-324")) is not none
  expect parse(each("", "-", ".", "--1", "-+1", "1e", "e5", "1.2.3", "1.-2", "0x10", "nan")) is none
  expect parse(each("1e309", "1e-400", "1e999999999", "0e999999999")) is none
}

test "a figure's last digit sets how near a value has to be" {
  expect figure("3.2").rounding_span() == Span { low: 3.15, high: 3.25 }
  expect figure("-3.20").rounding_span() == Span { low: -3.205, high: -3.195 }
  expect figure("0.0").rounding_span() == Span { low: -0.05, high: 0.05 }
  expect figure("12e2").rounding_span() == Span { low: 1150.0, high: 1250.0 }
}
