import sim
import ./double
import ./format { WordCode }
import ./record_file
import ./samples { classic_with_codes }
import ./vector

test "a number in the format's range is a disguise, however it's spelled" {
  gap = each("0", "-0", "0.0", "3.25", "3.31", "+1", ".5", "1E3", "-9999", "9998", "1e-400", "7e75")
  expect disguises_codes(gap, classic_with_codes("ibm-single", ["9999"]))
}

test "a word, a code's own number and a number out of range are no disguise" {
  gap = each("NA", "-", ".", "NaN", "1e", "9999", "9999.0", "9.999e3", "8e75", "-8e75", "-inf")
  expect not disguises_codes(gap, classic_with_codes("ibm-single", ["9999"]))
}

test "a format that has no codes has nothing to disguise" {
  plain = classic_with_codes("ibm-single", [])
  expect not disguises_codes("0", plain)
  expect disguises_codes("0", Format { ..plain, missing_words: [WordCode { bits: 0 }] })
}

test "either zero is a disguise unless both are missing" {
  gap = each("0", "-0")
  expect disguises_codes(gap, classic_with_codes("ibm-single", ["-0"]))
  expect not disguises_codes(gap, classic_with_codes("ibm-single", ["0"]))
}

test "an infinity is a disguise in a format that can overflow" {
  gap = each("Infinity", "-Infinity", "inf", "1e999", "-1e999")
  expect disguises_codes(gap, classic_with_codes("cray-1", ["9999"]))
  expect not disguises_codes(gap, classic_with_codes("vax-d", ["9999"]))
}

test "the river model's gap is a disguise only where a reading can come out as it" {
  gap = each("-999.9", "-999.90")
  expect not disguises_codes(gap, classic_with_codes("ibm-single", ["9999"]))
  expect not disguises_codes(gap, classic_with_codes("vax-d", ["-999.9"]))
  expect disguises_codes(gap, classic_with_codes("vax-d", ["9999"]))
}

test "whatever a reading is written as passes for one" (size: vector.ValueSize, _seed: u64) {
  layout = samples.any_layout(size)
  code = sim.one_of(["0", "-0", "1", "-999.9"])
  described = samples.with_codes(layout, [code]) else Format { name: "any", layout }
  for n in 0..256 {
    converted =
      described.convert_word(if size == 1 { u64(n) } else { layout.word(samples.any_bytes(size)) })
    expect converted.outcome is :missing
      or passes_for_reading(double.text(converted.bits), described)
  }
}

fn column_for(gap: Str, fields: Str) -> Text? {
  formats = [classic_with_codes("ibm-single", ["9999"]), classic_with_codes("vax-f", [])]
  described = record.lay_out(record_file.parse(fields, formats), formats, "ibm-single")
  disguised_column(gap, described)?.name
}

test "without a marker, only a reading that has codes can be disguised" {
  fields = "day = unsigned 2 big\nflow = reading vax-f\nlevel = reading"
  expect column_for("0", fields) == "level"
  expect column_for(each("9999", "NA"), fields) is none
}

test "with a marker, any column can be" {
  expect column_for("9999", "marker 05\nlevel = reading\nflow = reading vax-f") == "flow"
  expect column_for("9999", "level = reading\nday = unsigned 2 big\nmarker 05") == "day"
  expect column_for("9999", "marker 05\nlevel = reading\nday = unsigned 1 big") is none
  expect column_for(each("-999.9", "NA"), "marker 05\nday = signed 4 big\nflow = reading vax-f")
    is none
}

test "a whole number's column is disguised by just the numbers that it can hold" {
  (signed, unsigned) =
    (Whole { order: [0, 1], is_signed: true }, Whole { order: [0], is_signed: false })
  expect ["-32768", "32767", "-0", "1e3", "7.0"].all(gap => passes_for_whole(gap, signed))
  expect not ["-32769", "32768", "0.5", "inf", "nan"].any(gap => passes_for_whole(gap, signed))
  expect ["-1", "0", "255", "256"].map(gap => passes_for_whole(gap, unsigned))
    == [false, true, true, false]
}
