// These tests run the real main on a simulated machine.
import codec
import server/scenarios {
  CommandResult, check_all_or_nothing, read_file, read_file_bytes, run_command, start_command,
  write_file,
}
import ./plain
import ./samples

const gauge_formats: [u8] = embed "../examples/gauge.formats"
const weir: [u8] = embed "../examples/weir.dat"

fn with_tool(scene: fn()) {
  scenarios.run(main, autostart: false, files: [("formats", gauge_formats), ("weir", weir)], scene)
}

fn refusal(message: Str) -> CommandResult {
  CommandResult { exit_code: 2, stderr: "rescue: {message}\n" }
}

const convert_weir = "convert formats weir -f vax-d -r losses"
const weir_values = "reading,value\n1,3.25\n2,3.31\n3,\n4,4.5\n"
const weir_summary = "4 readings: 2 exact, 1 rounded, 0 underflow, 0 overflow, 1 missing\n"
const weir_losses = """
  reading,offset,bytes,loss,exact,written,error
  2,8,53410ad7703dd7a3,rounded,59627659066385367*2^-54,3.31,1*2^-54
  3,16,79c599f999999a99,missing,,,

  """

test "converts an archive, and reports its losses" with scenarios {
  with_tool(() => {
    expect run_command(convert_weir) == CommandResult { stdout: weir_values, stderr: weir_summary }
    expect read_file("losses") == weir_losses
  })
}

test "writes binary doubles, with a NaN for a missing reading" with scenarios {
  with_tool(() => {
    expect run_command("{convert_weir} --as binary -o out")
      == CommandResult { stderr: weir_summary }
    expect read_file_bytes("out")?.load_le64s(bits => bits)
      == [3.25, 3.31, F64.nan(), 4.5].map(value => value.bits())
  })
}

test "skips a header on standard input" with scenarios {
  with_tool(() => {
    command = "convert formats - -f vax-d -r losses --skip 3"
    expect run_command(command, input: concat(["HDR", weir])).stdout == weir_values
    expect read_file("losses") == weir_losses.replace(",8,", ",11,").replace(",16,", ",19,")
    expect run_command(command, input: "HDR") == CommandResult {
      stdout: "reading,value\n",
      stderr: "0 readings: 0 exact, 0 rounded, 0 underflow, 0 overflow, 0 missing\n",
    }

    expect run_command(command, input: "HD") == refusal("the archive is shorter than --skip")
  })
}

test "an archive that's cut short keeps its whole readings" with scenarios {
  with_tool(() => {
    write_file("weir", concat([weir, "AB"]))
    stderr = "{weir_summary}rescue: the archive ends partway through a reading\n"
    expect run_command(convert_weir) == CommandResult { exit_code: 1, stdout: weir_values, stderr }
    expect read_file("losses") == "{weir_losses}5,32,4142,incomplete,,,\n"
  })
}

test "the format has to be named unless there's only one" with scenarios {
  with_tool(() => {
    unnamed = "convert formats weir -r losses"
    for command in [unnamed, "{unnamed} -f vax"] {
      expect run_command(command) == refusal("--format has to be one of vax-f, vax-d, ibm-single")
    }

    write_file("formats", gauge_formats.split_bytes("\n\n")[2])
    expect run_command(unnamed).stdout == weir_values
  })
}

test "an output never replaces an input or the other output" with scenarios {
  (outputs, name) = each(
    ("-r weir", "weir"),
    ("-r x -o ./weir", "./weir"),
    ("-r formats", "formats"),
    ("-r x -o ./x", "./x"),
  )
  with_tool(() => {
    expect run_command("convert formats weir -f vax-d {outputs}")
      == refusal("{name} is named twice, and would be overwritten")
    expect read_file_bytes("weir") == weir
  })
}

test "bad input is refused with its reason" with scenarios {
  with_tool(() => {
    expect run_command("convert formats x -f vax-d -r losses")
      == refusal("\"x\": no such file or folder")
    write_file("formats", "\n[a]\nbytes = 9")
    expect run_command(convert_weir) == refusal("formats:3: expected a number of bytes from 1 to 8")
    write_file("formats", "")
    expect run_command(convert_weir) == refusal("formats describes no format")
    expect read_file("losses") is none
  })
}

test "no values are saved if the report can't be" with scenarios {
  with_tool(() => {
    expect run_command("convert formats weir -f vax-d -r nowhere/losses -o out").exit_code == 3
    expect read_file("out") is none
  })
}

test "whatever fails, the values are saved whole or not at all" with scenarios {
  with_tool(() => check_all_or_nothing("{convert_weir} -o out", ignored_files: ["losses"]))
}

test "an archive of several rounds is the same, wherever its values go" with scenarios {
  set_time_limit(120s)
  archive = concat(List.filled(1100, weir))
  vax = catalog.parse(gauge_formats.utf8_lossy())[1]
  expected = plain.write(vax, :csv, 0, 0, archive)
  with_tool(() => {
    write_file("weir", archive)
    printed = run_command(convert_weir)
    expect printed.stdout.bytes == concat(["reading,value\n", expected.values])
    expect read_file("losses") == "{losses.header}{expected.losses}"
    expect run_command("{convert_weir} -o out") == CommandResult { stderr: "{expected.summary}\n" }
    expect read_file("out") == printed.stdout
  })
}

test "whatever fails in a later round, the values are saved whole or not at all" with scenarios {
  set_time_limit(120s)
  with_tool(() => {
    write_file("weir", List.filled(8 * 34_000, u8(0)))
    check_all_or_nothing("{convert_weir} --as binary -o out", ignored_files: ["losses"])
  })
}

test "a reader that goes away ends the tool with 141" with scenarios {
  with_tool(() => {
    process = start_command(convert_weir)
    process.close_output()
    expect process.wait_for_exit(1m) == 141
  })
}

test "ranks formats against the paper, and says where they miss" with scenarios {
  with_tool(() => {
    write_file("weir", concat(["HDR", weir]))
    write_file("paper", "1 3.25\n3 missing\n")
    expect run_command("rank formats weir paper --skip 3").stdout == """
      1. vax-d fits 2 of 2
      2. vax-f fits 1 of 2
         reading 3 is 3.309999942779541, but the paper has missing
      3. ibm-single fits 0 of 2
         reading 1 is 4683743612465316000, but the paper has 3.25
         reading 3 is 1.9197111325623887e+22, but the paper has missing

      """
  })
}

test "formats that the paper can't tell apart are tied, though one is nearer" with scenarios {
  with_tool(() => {
    write_file("paper", "1 3.31\n")
    expect run_command("rank formats weir paper --skip 8").stdout.starts_with(
      "1. vax-d fits 1 of 1, tied with vax-f\n1. vax-f fits 1 of 1, tied with vax-d\n3. ibm"
    )
  })
}

test "a reading past the archive's end is a miss" with scenarios {
  number = each(5, Int.max_value())
  with_tool(() => {
    write_file("weir", concat([weir, "AB"]))
    write_file("paper", "{number} 3.31\n")
    expect run_command("rank formats weir paper").stdout.contains("{number} is past the end")
  })
}

test "an empty archive can still be ranked" with scenarios {
  with_tool(() => {
    write_file("weir", "")
    write_file("paper", "1 3.31\n")
    ranked = run_command("rank formats weir paper")
    expect ranked.exit_code == 0 and ranked.stdout.contains("1 is past the end")
  })
}

test "an empty paper is refused" with scenarios {
  with_tool(() => {
    write_file("paper", "# nothing\n")
    expect run_command("rank formats weir paper") == refusal("paper has no readings")
  })
}

// One byte, whose sign is bit 6. So the bytes 33 30 40 20 50 41 are 3, 0, -0, 0, -0 and -0.125.
const one_byte = """
  [one-byte]
  bytes = 1
  order = big
  sign = 6
  exponent = 5-4
  bias = 3
  base = 2
  fraction = 3-0
  hidden bit = no
  point = right
  """

test "a code of -0 leaves a dry stream's zero alone" with scenarios {
  with_tool(() => {
    write_site("{gauge_formats.utf8_lossy()}missing value = -0\n", "41340000 00000000 80000000")
    expect run_command("{convert_readings} -f ibm-single").stdout
      == "reading,value\n1,3.25\n2,0\n3,\n"
    expect read_file("losses") == "{losses.header}3,8,80000000,missing,,,\n"
  })
}

test "a code of -0 covers a negative zero with any exponent" with scenarios {
  with_tool(() => {
    write_site("{one_byte}\nmissing value = -0\n", "33 30 40 20 50 41")
    expect run_command(convert_readings) == CommandResult {
      stdout: "reading,value\n1,3\n2,0\n3,\n4,0\n5,\n6,-0.125\n",
      stderr: "6 readings: 4 exact, 0 rounded, 0 underflow, 0 overflow, 2 missing\n",
    }
  })
}

test "a code of -0 covers an underflow only if it's negative" with scenarios {
  wide = """
    [wide]
    bytes = 3
    order = big
    sign = 22
    exponent = 21-8
    bias = 16000
    base = 2
    fraction = 7-0
    hidden bit = no
    point = right
    """

  with_tool(() => {
    write_site("{wide}\nmissing value = -0.00\n", "304141 704141")
    expect run_command(convert_readings) == CommandResult {
      stdout: "reading,value\n1,0\n2,\n",
      stderr: "2 readings: 0 exact, 0 rounded, 1 underflow, 0 overflow, 1 missing\n",
    }
  })
}

test "a code of -0 is refused if the format has no negative zero" with scenarios {
  description = one_byte.replace("sign = 6", each("sign = none", "sign = 6 twos-complement"))
  with_tool(() => {
    write_site("{description}\nmissing value = -0\n", "33 30")
    expect run_command(convert_readings) == refusal(
      "site.formats:11: the format can't reach this number, so give its word or its bytes"
    )
  })
}

test "ranking tells a code of -0 from a code of 0" with scenarios {
  both_zeros = "{one_byte.replace("one-byte", "both-zeros")}\nmissing value = 0"
  minus_zero = "{one_byte.replace("one-byte", "minus-zero")}\nmissing value = -0"
  with_tool(() => {
    write_site("{both_zeros}\n{minus_zero}", "33 30 40 20")
    write_file("site.paper", "1 3\n2 0.00\n3 missing\n4 -0.00\n")
    expect run_command(rank_readings) == CommandResult {
      stdout: """
        1. minus-zero fits 4 of 4
        2. both-zeros fits 2 of 4
           reading 2 is missing, but the paper has 0.00
           reading 4 is missing, but the paper has -0.00

        """,
    }
  })
}

const cray = samples.description("cray-1")

const overflow_and_underflow = "5050505050505050 3030303030303030"

test "a code that would take overflows or zeros with it is refused" with scenarios {
  code = "{each("", "-")}{each("1.7976931348623157e308", "2.4703282292062328e-324")}"
  with_tool(() => {
    write_site("{cray}missing value = {code}\n", overflow_and_underflow)
    expect convert_all_or_none(convert_readings) == refusal(
      "site.formats:11: this number is too near zero or infinity, so give its word or its bytes"
    )
  })
}

test "a code that's itself a zero or an infinity has to be given as a word" with scenarios {
  code = each("1.8e308", "-1e400", "2.4703282292062327e-324", "-1e-400")
  with_tool(() => {
    write_site("{cray}missing value = {code}\n", overflow_and_underflow)
    expect run_command(convert_readings) == refusal(
      "site.formats:11: expected a number in a double's range, or else give its word or its bytes"
    )
  })
}

test "a code near the end of a double's range hides no overflow or underflow" with scenarios {
  code = each("1.79e308", "5e-324")
  with_tool(() => {
    write_site("{cray}missing value = {code}\n", overflow_and_underflow)
    expect run_command(convert_readings) == CommandResult {
      stdout: "reading,value\n1,Infinity\n2,0\n",
      stderr: "2 readings: 0 exact, 0 rounded, 1 underflow, 1 overflow, 0 missing\n",
    }
  })
}

test "an overflow is a miss, even at the end of a double's range" with scenarios {
  with_tool(() => {
    write_site(cray, "5050505050505050")
    write_file("site.paper", "1 1.7976931348623157e308\n")
    expect run_command(rank_readings) == CommandResult {
      stdout: """
        1. cray-1 fits 0 of 1
           reading 1 is Infinity, but the paper has 1.7976931348623157e308
        No format fits every reading.

        """,
    }
  })
}

const ibm_single = "{samples.description("ibm-single")}missing value = 9999\n"
const ibm_double = samples.description("ibm-double")
const no_codes = samples.description("ibm-single").replace("ibm-single", "no-codes")

// Writes the files that the four commands below read. The archive is in hex, with any spaces.
fn write_site(formats: Str, archive: Str, record: Str = "") {
  write_file("site.formats", formats)
  write_file("site.dat", codec.from_hex(archive.words().list().join("")) else panic("not hex"))
  write_file("site.record", record)
}

const convert_readings = "convert site.formats site.dat --report losses"
const convert_records = "{convert_readings} --record site.record"
const rank_readings = "rank site.formats site.dat site.paper"
const rank_records = "{rank_readings} --record site.record"

const record_header = "record,column,offset,bytes,loss,exact,written,error\n"
const cut_record = "rescue: the archive ends partway through a record\n"

test "each record becomes a row, and each reading has its own format's codes" with scenarios {
  with_tool(() => {
    write_site(
      ibm_single + ibm_double,
      """
        484452
        1200 0101 7f 41340000 44270f00 4264400000000000
        1200 0201 00 00000000 41480000 44270f0000000000
        """,
      record: """
        # One day
        marker 12 00
        day = unsigned 2 little
        skip 1

        level = 2 readings
        flow = reading ibm-double
        """,
    )
    expect run_command("{convert_records} --format ibm-single --skip 3") == CommandResult {
      stdout: "record,day,level.1,level.2,flow\n1,257,3.25,,100.25\n2,258,0,4.5,9999\n",
      stderr: "6 readings: 5 exact, 0 rounded, 0 underflow, 0 overflow, 1 missing\n",
    }

    expect read_file("losses") == "{record_header}1,level.2,12,44270f00,missing,,,\n"
    expect run_command(convert_records)
      == refusal("--format has to be one of ibm-single, ibm-double")
  })
}

test "no code applies to a whole number, and named formats need no --format" with scenarios {
  with_tool(() => {
    write_site(ibm_single + cray, "270f 01000200 44270f00 5050505050505050", record: """
      station = unsigned 2 big
      time = signed 4 2 1 4 3
      level = reading ibm-single
      flow = reading cray-1
      """)
    expect run_command("{convert_records}{each("", " -f cray-1")}") == CommandResult {
      stdout: "record,station,time,level,flow\n1,9999,65538,,Infinity\n",
      stderr: "2 readings: 0 exact, 0 rounded, 0 underflow, 1 overflow, 1 missing\n",
    }

    expect run_command("{convert_records} -f vax")
      == refusal("--format has to be one of ibm-single, cray-1")
  })
}

test "a record that's cut short keeps its whole columns" with scenarios {
  with_tool(() => {
    fields = "day = unsigned 1 big\nlevel = reading\nflow = reading\nflag = unsigned 1 big\n"
    write_site(ibm_single, "01 41340000 41480000 07  02 41200000 4148", record: fields)
    expect run_command(convert_records) == CommandResult {
      exit_code: 1,
      stdout: "record,day,level,flow,flag\n1,1,3.25,4.5,7\n2,2,2,,\n",
      stderr: "3 readings: 3 exact, 0 rounded, 0 underflow, 0 overflow, 0 missing\n{cut_record}",
    }

    expect read_file("losses")
      == "{record_header}2,flow,15,4148,incomplete,,,\n2,flag,19,,incomplete,,,\n"
    expect run_command("{convert_records} --as binary -o out").exit_code == 1
    expect read_file_bytes("out")?.load_le64s(bits => bits)
      == [1.0, 3.25, 4.5, 7.0, 2.0, 2.0, F64.nan(), F64.nan()].map(value => value.bits())
  })
}

test "a record is cut short even if it only lacks a skip or a marker" with scenarios {
  with_tool(() => {
    write_site(
      ibm_single,
      "41340000 05",
      record: "level = reading\n{each("skip 2", "marker 05 06")}",
    )
    expect run_command(convert_records) == CommandResult {
      exit_code: 1,
      stdout: "record,level\n1,3.25\n",
      stderr: "1 reading: 1 exact, 0 rounded, 0 underflow, 0 overflow, 0 missing\n{cut_record}",
    }

    expect read_file("losses") == record_header
  })
}

const marked = "marker 05\nday = unsigned 1 big\nlevel = reading\nmarker 05\n"

test "nothing in a damaged record becomes a value, and the next is in its place" with scenarios {
  records = "05 01 41340000 05  05 02 41480000 06  05 03 41200000 05"
  values = "record,day,level\n1,1,3.25\n2,,\n3,3,2\n"
  summary = "2 readings: 2 exact, 0 rounded, 0 underflow, 0 overflow, 0 missing\n"
  rows = "{record_header}2,day,8,02,damaged,,,\n2,level,9,41480000,damaged,,,\n"
  with_tool(() => {
    write_site(ibm_single, records, record: marked)
    expect run_command(convert_records) == CommandResult {
      exit_code: 1,
      stdout: values,
      stderr: "{summary}damaged records: 1, first at record 2\n",
    }

    expect read_file("losses") == rows

    write_site(ibm_single, "{records}  04 04 41", record: marked)
    expect run_command(convert_records) == CommandResult {
      exit_code: 1,
      stdout: "{values}4,,\n",
      stderr: "{summary}damaged records: 2, first at record 2\n{cut_record}",
    }

    expect read_file("losses") == "{rows}4,day,22,04,damaged,,,\n4,level,23,41,damaged,,,\n"
  })
}

test "an archive that's just its header gives just the headers" with scenarios {
  with_tool(() => {
    write_site(ibm_single, "48454144", record: marked)
    printed = run_command("{convert_records} --skip 4")
    expect (printed.exit_code, printed.stdout) == (0, "record,day,level\n")
    expect read_file("losses") == record_header
  })
}

test "a mistake in the record's file is refused with its place" with scenarios {
  (fields, message) = each(
    ("level = reading\nskip 2\nlevel = unsigned 2 big\n", "site.record:3: level is used twice"),
    ("\nlevel = reading vax-d", "site.record:2: there's no format called 'vax-d'"),
    ("day = unsigned 1 big\nskip 1", "site.record has no readings"),
    ("", "site.record has no readings"),
  )
  with_tool(() => {
    write_site(ibm_single, "41340000 0000 0001", record: fields)
    expect convert_all_or_none(convert_records) == refusal(message)
  })
}

test "an output never replaces the record's file" with scenarios {
  outputs = each("-r ./site.record", "-r x -o ./site.record")
  with_tool(() => {
    write_site(ibm_single, "", record: marked)
    expect run_command("convert site.formats site.dat --record site.record {outputs}")
      == refusal("./site.record is named twice, and would be overwritten")
    expect read_file("site.record") == marked
  })
}

test "each format is tried with its own length of record" with scenarios {
  with_tool(() => {
    formats = no_codes + ibm_double + ibm_single
    write_site(formats, "05 01 41340000 05  05 02 44270f00 06  05 03 41200000 05", record: marked)
    write_file("site.paper", "1 level 3.25\n2 level missing\n3 level 2.00\n")
    expect run_command(rank_records) == CommandResult {
      stdout: """
        1. ibm-single fits 2 of 3, tied with no-codes
           record 2 level is damaged
        1. no-codes fits 2 of 3, tied with ibm-single
           record 2 level is damaged
        3. ibm-double fits 0 of 3
           record 1 level is damaged
           record 2 level is damaged
           record 3 level is past the end of the archive
        No format fits every reading.

        """,
    }
  })
}

test "a reading fits in its own format, even in a record that's cut short" with scenarios {
  with_tool(() => {
    write_site(
      no_codes + ibm_single,
      "41340000 44270f00 44270f00  41480000 41",
      record: "level = 2 readings\nflow = reading no-codes\n",
    )
    write_file("site.paper", "1 level.1 3.25\n1 level.2 missing\n1 flow 9999\n2 level.1 4.50\n")
    expect run_command(rank_records) == CommandResult {
      stdout: """
        1. ibm-single fits 4 of 4
        2. no-codes fits 3 of 4
           record 1 level.2 is 9999, but the paper has missing

        """,
    }
  })
}

test "an incomplete reading fits nothing, and is damaged if its record is" with scenarios {
  (archive, number, miss) = each(
    ("05 01 4427", 1, "is past the end of the archive"),
    ("05 01 4427", Int.max_value(), "is past the end of the archive"),
    ("04", 1, "is damaged"),
  )
  with_tool(() => {
    write_site(ibm_single, "ff {archive}", record: marked)
    write_file("site.paper", "{number} level missing\n")
    expect run_command("{rank_records} --skip 1").stdout
      == "1. ibm-single fits 0 of 1\n   record {number} level {miss}\nNo format fits every reading.\n"
  })
}

test "a paper that gives a whole number, or a reading twice, is refused" with scenarios {
  (line, message) = each(
    ("1 day 1", "the record has no reading called 'day'"),
    ("1 level 3", "record 1 level is given twice"),
  )
  with_tool(() => {
    write_site(ibm_single, "05 01 41340000 05", record: marked)
    write_file("site.paper", "1 level 3.25\n{line}\n")
    expect run_command(rank_records) == refusal("site.paper:2: {message}")
  })
}

// Returns the values that are printed with this gap. All else has to be as it is without one.
fn values_with_gap(command: Str, text: Str, exit_code: Int, message: Str) -> Text {
  without = run_command(command)
  report = read_file("losses")
  write_file("losses", "")
  filled = run_command("{command} --gap '{text}'")
  expect (filled.exit_code, filled.stderr) == (without.exit_code, without.stderr)
  expect read_file("losses") == report
  expect filled.exit_code == exit_code and filled.stderr.contains(message)
  filled.stdout
}

test "a gap is written just as given for each missing reading, even if it has a dash"
    with scenarios {
  text = each("NA", "-", "--", "-NA", "--1", "---a", "9999", "-999.9")
  summary = "4 readings: 2 exact, 0 rounded, 0 underflow, 0 overflow, 2 missing"
  with_tool(() => {
    write_site(ibm_single, "41340000 44270f00 00000000 44270f00")
    expect values_with_gap(convert_readings, text, 0, summary)
      == "reading,value\n1,3.25\n2,{text}\n3,0\n4,{text}\n"
  })
}

test "a gap can be the number of another code" with scenarios {
  summary = "3 readings: 2 exact, 0 rounded, 0 underflow, 0 overflow, 1 missing"
  with_tool(() => {
    write_site("{ibm_single}missing value = -999.9\n", "44270f00 41480000 41340000")
    expect values_with_gap(convert_readings, "-999.9", 0, summary)
      == "reading,value\n1,-999.9\n2,4.5\n3,3.25\n"
  })
}

test "an overflow and an underflow are no gaps, and a cut-off reading has no row" with scenarios {
  summary = "3 readings: 0 exact, 0 rounded, 1 underflow, 1 overflow, 1 missing"
  with_tool(() => {
    write_site(
      "{cray}missing bytes = 7f 7f 7f 7f 7f 7f 7f 7f\n",
      "5050505050505050 7f7f7f7f7f7f7f7f 0101505050505050 505050",
    )
    expect values_with_gap(convert_readings, `\N`, 1, summary)
      == "reading,value\n1,Infinity\n2,\\N\n3,0\n"
  })
}

test "each column of a damaged record gets the gap" with scenarios {
  with_tool(() => {
    write_site(
      ibm_single,
      "05 01 41340000 44270f00  06 02 41480000 41200000  05 03 00000000 41480000",
      record: "marker 05\nday = unsigned 1 big\nlevel = reading\nflow = reading\n",
    )
    expect values_with_gap(convert_records, "NULL", 1, "damaged records: 1, first at record 2")
      == "record,day,level,flow\n1,1,3.25,NULL\n2,NULL,NULL,NULL\n3,3,0,4.5\n"
  })
}

test "incomplete columns get the longest gap, whole numbers too" with scenarios {
  text = "no-reading-available"
  summary = "3 readings: 1 exact, 0 rounded, 0 underflow, 0 overflow, 2 missing"
  with_tool(() => {
    fields = "level = 2 readings\nflag = unsigned 1 big\n"
    write_site(ibm_single, "44270f00 44270f00 07  41200000 4148", record: fields)
    expect values_with_gap(convert_records, text, 1, summary)
      == "record,level.1,level.2,flag\n1,{text},{text},7\n2,2,{text},{text}\n"
  })
}

test "a gap that isn't allowed is refused" with scenarios {
  text = each("N,A", "no-readings-available", "", "N A", `"NA"`, "é", "--help", "--NA")
  with_tool(() => {
    write_site(ibm_single, "41340000 44270f00", record: marked)
    expect convert_all_or_none("{each(convert_readings, convert_records)} --gap '{text}'")
      == refusal(
        "--gap has to be 1 to 20 printable ASCII characters, with no space, comma or double quote, "
          + "and can't begin with two dashes and a letter, as an option does"
      )
  })
}

test "binary values have no gap, and nor does ranking" with scenarios {
  with_tool(() => {
    write_site(ibm_single, "41340000 44270f00", record: marked)
    command = "{each(convert_readings, convert_records)} --as binary --gap NA"
    expect convert_all_or_none(command) == refusal("--gap can't be used with --as binary")

    write_file("site.paper", "1 level 3.25\n")
    ranked = run_command("{rank_records} --gap NA")
    expect ranked.exit_code == 2 and ranked.stdout == "" and ranked.stderr.contains("--gap")
  })
}

test "no gap turns a code into a water level, or damage into a value" with scenarios {
  (command, text, value) = each(
    (convert_readings, "0", "a reading in ibm-single"),
    (convert_readings, "3.31", "a reading in ibm-single"),
    (convert_records, "3.25", "a value of level"),
    (convert_records, "9999", "a value of day"),
  )
  with_tool(() => {
    write_site(ibm_single, "44270f00", record: "marker 05\nday = unsigned 2 big\nlevel = reading")
    expect convert_all_or_none("{command} --gap {text}") == refusal(
      "--gap {text} could be taken for {value}, so give a word, or a number that it can't be"
    )
  })
}

test "a single-precision code that was widened is missing" with scenarios {
  with_tool(() => {
    write_site(gauge_formats.utf8_lossy(), "5041000000000000 79c59af900000000")
    expect run_command("{convert_readings} -f vax-d").stdout == "reading,value\n1,3.25\n2,\n"
    expect read_file("losses") == "{losses.header}2,8,79c59af900000000,missing,,,\n"
  })
}

test "widening adds a code's two 24-bit neighbors, and nothing between or beyond" with scenarios {
  with_tool(() => {
    write_site(
      "{ibm_double}missing value = 999.9\n",
      """
        433e7e6600000000 433e7e6700000000 433e7e6666666666 433e7e6640000000
        433e7e6500000000 433e7e6800000000 4134000000000000
        """,
    )
    expect run_command(convert_readings) == CommandResult {
      stdout: """
        reading,value
        1,
        2,
        3,
        4,999.8999633789062
        5,999.899658203125
        6,999.900390625
        7,3.25

        """,
      stderr: "7 readings: 4 exact, 0 rounded, 0 underflow, 0 overflow, 3 missing\n",
    }
  })
}

test "a 24-bit neighbor that overflows is left out, and the code isn't refused" with scenarios {
  with_tool(() => {
    write_site("{cray}missing value = 1.7976931e308\n", "4402400000000000 4003340000000000")
    expect run_command(convert_readings) == CommandResult {
      stdout: "reading,value\n1,Infinity\n2,1.625\n",
      stderr: "2 readings: 1 exact, 0 rounded, 0 underflow, 1 overflow, 0 missing\n",
    }
  })
}

test "a widened code fits 'missing' on paper" with scenarios {
  code = "missing value = 999.9\n"
  with_tool(() => {
    write_site(
      samples.description("ibm-single") + code + ibm_double + code,
      "4134000000000000 433e7e6600000000",
    )
    write_file("site.paper", "1 3.25\n2 missing\n")
    expect run_command(rank_readings).stdout == """
      1. ibm-double fits 2 of 2
      2. ibm-single fits 1 of 2
         reading 2 is 0, but the paper has missing

      """
  })
}

test "an empty archive doesn't replace yesterday's values and report" with scenarios {
  with_tool(() => {
    expect run_command("{convert_weir} -o out").exit_code == 0
    expect run_command("convert formats - -f vax-d -r losses -o out", input: "")
      == refusal("the archive is empty")
    expect (read_file("out"), read_file("losses")) == (weir_values, weir_losses)
  })
}

// Runs a conversion whose report is `losses`, with and without `-o out`, and with and without old
// results in those files. Either it's refused, and writes nothing, or it writes both outputs.
fn convert_all_or_none(command: Str, input: Str = "") -> CommandResult {
  (has_old_results, is_printed) = (each(false, true), each(false, true))
  if has_old_results {
    for name in ["out", "losses"] { write_file(name, "yesterday") }
  }

  (old_values, old_report) = (read_file("out"), read_file("losses"))
  ran = run_command("{command}{if is_printed { "" } else { " -o out" }}", input: input)
  is_refused = ran.exit_code == 2
  expect ran.stdout.is_empty() == (is_refused or not is_printed)
  expect (read_file("out") == old_values) == (is_refused or is_printed)
  expect (read_file("losses") == old_report) == is_refused
  ran
}

test "old results are replaced only by an archive that has bytes, and all its header"
    with scenarios {
  (size, skip) = (each(0, 1, 4), each(0, 1, 4))
  options = "{each("site.dat", "-")}{each("", " --record site.record")} --skip {skip}"
  with_tool(() => {
    write_site(ibm_single, "41".repeat(size), record: "level = reading")
    ran = convert_all_or_none("convert site.formats {options} -r losses", "A".repeat(size))
    if size < skip {
      expect ran == refusal("the archive is shorter than --skip")
    } else if size == 0 {
      expect ran == refusal("the archive is empty")
    } else {
      expect ran.exit_code == Int((size - skip) % 4 != 0)
    }
  })
}

test "no other refusal touches old results" with scenarios {
  arguments = each(
    "nothing site.dat",
    "site.record site.dat",
    "site.formats nothing",
    "site.formats .",
    "site.formats losses",
    "site.formats site.dat -f vax",
    "site.formats site.dat --record site.formats",
    "site.formats site.dat --gap 0",
    "site.formats site.dat --skip x",
  )
  with_tool(() => {
    write_site(ibm_single, "41340000", record: "level = reading")
    expect convert_all_or_none("convert {arguments} -r losses").exit_code == 2
  })
}

const microsoft_single = samples.description("microsoft-single")

test "a code's bytes in decimal are refused" with scenarios {
  with_tool(() => {
    write_site("{microsoft_single}missing bytes = 0 60 28 142\n", "003c1c8e 06028142")
    expect run_command(convert_readings) == refusal("site.formats:12: expected 4 bytes in hex")
  })
}

test "a lone carriage return ends a comment in a description and a record" with scenarios {
  with_tool(() => {
    write_site(
      "{samples.description("ibm-single")}# stuck float\rmissing bytes = 4427 0F00\r",
      "41340000 41480000  44270f00 41200000",
      record: "level = reading # m\rflow = reading\r",
    )
    expect run_command("{convert_records} --gap -NA") == CommandResult {
      stdout: "record,level,flow\n1,3.25,4.5\n2,-NA,2\n",
      stderr: "4 readings: 3 exact, 0 rounded, 0 underflow, 0 overflow, 1 missing\n",
    }
  })
}

test "a lone carriage return ends a comment on paper" with scenarios {
  with_tool(() => {
    write_file("paper", "1 3.25 # May\r3 missing\r")
    expect run_command("rank formats weir paper").stdout.starts_with("1. vax-d fits 2 of 2\n")
  })
}

test "a mistake's line is counted by any mixture of line endings" with scenarios {
  description = microsoft_single.replace("4\n", "4\r\n").replace("8\n", "8\r")
  with_tool(() => {
    write_site("{description}missing bytes = 0 60 28 142\r", "00005000")
    expect run_command(convert_readings) == refusal("site.formats:12: expected 4 bytes in hex")
  })
}

test "--gap doesn't swallow the option after an empty variable" with scenarios {
  with_tool(() => {
    write_site(ibm_single, "48454144 41340000 44270f00")
    ran = convert_all_or_none("{convert_readings} --gap --skip=4")
    expect ran.exit_code == 2 and ran.stderr.contains("--gap")
  })
}
