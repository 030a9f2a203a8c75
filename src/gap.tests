test "a gap is kept just as it was given" {
  text = each("NA", "NULL", `\N`, "-999.9", "!", "~", "'';#", "no-reading-available")
  expect parse(text)?.text() == text.bytes
}

test "a gap can't be empty, too long, or anything but printable ASCII that needs no quotes" {
  expect parse(each("", "no-readings-available")) is none
  expect parse(each("N A", " ", "N,A", `"NA"`, "NA\n", "\t", "\u{0}", "\u{7f}", "é")) is none
}
