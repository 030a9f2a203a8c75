// Where `--gap` is written, and which gaps are refused.
import server/scenarios { read_file, run_command, write_file }
import ../main {
  convert_all_or_none, convert_readings, convert_records, cray, ibm_single, marked, rank_records,
  refusal, with_tool, write_site,
}

// Returns the values that are printed with this gap. All else has to be as it is without one.
fn values_with_gap(command: Str, text: Str, exit_code: Int, message: Str) -> Text {
  without = run_command(command)
  report = read_file("losses")
  write_file("losses", "")
  filled = run_command("{command} --gap '{text}'")
  expect (filled.exit_code, filled.stderr) == (without.exit_code, without.stderr)
  expect read_file("losses") == report
  expect filled.exit_code == exit_code and filled.stderr.contains(message)
  filled.stdout
}

test "a gap is written just as given for each missing reading, even if it has a dash"
    with scenarios {
  text = each("NA", "-", "--", "-NA", "--1", "---a", "9999", "-999.9")
  summary = "4 readings: 2 exact, 0 rounded, 0 underflow, 0 overflow, 2 missing"
  with_tool(() => {
    write_site(ibm_single, "41340000 44270f00 00000000 44270f00")
    expect values_with_gap(convert_readings, text, 0, summary)
      == "reading,value\n1,3.25\n2,{text}\n3,0\n4,{text}\n"
  })
}

test "a gap can be the number of another code" with scenarios {
  summary = "3 readings: 2 exact, 0 rounded, 0 underflow, 0 overflow, 1 missing"
  with_tool(() => {
    write_site("{ibm_single}missing value = -999.9\n", "44270f00 41480000 41340000")
    expect values_with_gap(convert_readings, "-999.9", 0, summary)
      == "reading,value\n1,-999.9\n2,4.5\n3,3.25\n"
  })
}

test "an overflow and an underflow are no gaps, and a cut-off reading has no row" with scenarios {
  summary = "3 readings: 0 exact, 0 rounded, 1 underflow, 1 overflow, 1 missing"
  with_tool(() => {
    write_site(
      "{cray}missing bytes = 7f 7f 7f 7f 7f 7f 7f 7f\n",
      "5050505050505050 7f7f7f7f7f7f7f7f 0101505050505050 505050",
    )
    expect values_with_gap(convert_readings, `\N`, 1, summary)
      == "reading,value\n1,Infinity\n2,\\N\n3,0\n"
  })
}

test "each column of a damaged record gets the gap" with scenarios {
  with_tool(() => {
    write_site(
      ibm_single,
      "05 01 41340000 44270f00  06 02 41480000 41200000  05 03 00000000 41480000",
      record: "marker 05\nday = unsigned 1 big\nlevel = reading\nflow = reading\n",
    )
    expect values_with_gap(convert_records, "NULL", 1, "damaged records: 1, first at record 2")
      == "record,day,level,flow\n1,1,3.25,NULL\n2,NULL,NULL,NULL\n3,3,0,4.5\n"
  })
}

test "incomplete columns get the longest gap, whole numbers too" with scenarios {
  text = "no-reading-available"
  summary = "3 readings: 1 exact, 0 rounded, 0 underflow, 0 overflow, 2 missing"
  with_tool(() => {
    fields = "level = 2 readings\nflag = unsigned 1 big\n"
    write_site(ibm_single, "44270f00 44270f00 07  41200000 4148", record: fields)
    expect values_with_gap(convert_records, text, 1, summary)
      == "record,level.1,level.2,flag\n1,{text},{text},7\n2,2,{text},{text}\n"
  })
}

test "a gap that isn't allowed is refused" with scenarios {
  text = each("N,A", "no-readings-available", "", "N A", `"NA"`, "é", "--help", "--NA")
  with_tool(() => {
    write_site(ibm_single, "41340000 44270f00", record: marked)
    expect convert_all_or_none("{each(convert_readings, convert_records)} --gap '{text}'")
      == refusal(
        "--gap has to be 1 to 20 printable ASCII characters, with no space, comma or double quote, "
          + "and can't begin with two dashes and a letter, as an option does"
      )
  })
}

test "--gap doesn't swallow the option after an empty variable" with scenarios {
  with_tool(() => {
    write_site(ibm_single, "48454144 41340000 44270f00")
    ran = convert_all_or_none("{convert_readings} --gap --skip=4")
    expect ran.exit_code == 2 and ran.stderr.contains("--gap")
  })
}

test "binary values have no gap, and nor does ranking" with scenarios {
  with_tool(() => {
    write_site(ibm_single, "41340000 44270f00", record: marked)
    command = "{each(convert_readings, convert_records)} --as binary --gap NA"
    expect convert_all_or_none(command) == refusal("--gap can't be used with --as binary")

    write_file("site.paper", "1 level 3.25\n")
    ranked = run_command("{rank_records} --gap NA")
    expect ranked.exit_code == 2 and ranked.stdout == "" and ranked.stderr.contains("--gap")
  })
}

test "no gap turns a code into a water level, or damage into a value" with scenarios {
  (command, text, value) = each(
    (convert_readings, "0", "a reading in ibm-single"),
    (convert_readings, "3.31", "a reading in ibm-single"),
    (convert_records, "3.25", "a value of level"),
    (convert_records, "9999", "a value of day"),
  )
  with_tool(() => {
    fields = "marker 05\nday = unsigned 2 big\nlevel = reading"
    write_site(ibm_single, each("44270f00", "41340000 44270f00"), record: fields)
    expect convert_all_or_none("{command} --gap {text}") == refusal(
      "--gap {text} could be taken for {value}, so give a word, or a number that it can't be"
    )
  })
}
