import ./lines { Mistake }
import ./samples

fn fields_in(text: Str) -> List<Field> { parse(text, [samples.classic_format("vax-d")]) }

test "each kind of field is read, in order" {
  expected: List<Field> = [
    :marker([0x6e, 0, 0xff, 1]),
    :whole("date", Whole { order: [3, 2, 1, 0], is_signed: true }),
    :skip(2),
    :reading("level.1", none),
    :reading("level.2", none),
    :reading("flow", "vax-d"),
    :reading("Rain_mm-2.1", "vax-d"),
    :whole("time", Whole { order: [1, 0, 2], is_signed: false }),
    :reading("skip", none),
    :marker([5]),
  ]

  expect fields_in("""
    # One day
    marker 6e 00 FF01
    date = signed 4 little  # Days since 1900.
    skip 2

    level = 2 readings
    flow=reading   vax-d
    Rain_mm-2 = 1 readings vax-d
    time = unsigned 3 2 1 3
    skip = reading
    marker 05
    """)
    == expected
}

test "a line that isn't a field is refused" {
  line = each(
    "marker",
    "marker 5",
    "marker 0 0",
    "marker 0x05",
    "marker zz",
    "Marker 05",
    "skip",
    "skip 0",
    "skip -1",
    "skip +1",
    "skip 1 2",
    "skip 99999999999999999999",
    "reading",
    "a",
    "a =",
    "a = b = reading",
    "a = skip 2",
    "a = marker 05",
    "a = readings",
    "a = 1 reading",
    "a = 0 readings",
    "a = x readings",
    "a = 9223372036854775807 readings",
    "a = reading vax",
    "a = 2 readings vax",
    "a = reading vax-d vax-d",
    "a = signed",
    "a = signed 1",
    "a = signed big",
    "a = signed 0 big",
    "a = unsigned 7 big",
    "a = signed 2 1",
    "a = signed 2 1 1",
    "a = signed 2 big little",
  )
  expect fields_in("# site\nlevel = reading\n{line}") fails Mistake { line_number: 3, .. }
}

test "a name is refused unless it's plain, new and not 'record'" {
  name = each("", "a b", "a,b", "a.1", "level.1", "pegel_ü", "\"a\"", "record", "day", "level")
  content = each("reading", "2 readings", "signed 1 big")
  expect fields_in("day = signed 1 big\nlevel = 2 readings\n{name} = {content}") fails Mistake {
    line_number: 3,
    ..,
  }
}

test "the limits are on the whole record, and the line that passes one is refused" {
  full = "day = signed 1 big\nlevel = 9999 readings\nskip 999999\nskip 1\nmarker 00\n"
  expect fields_in(full).size == 10_003
  line = each("skip 1", "a = reading", "a = 1 readings", "a = unsigned 1 big")
  expect fields_in(full + line) fails Mistake { line_number: 6, .. }
}
