// Mistakes and line endings in the files that a person writes: formats, records and papers.
import server/scenarios { CommandResult, read_file, run_command, write_file }
import ../main {
  convert_all_or_none, convert_readings, convert_records, convert_weir, ibm_single, marked,
  rank_records, refusal, with_tool, write_site,
}
import ../samples

const microsoft_single = samples.description("microsoft-single")

test "bad input is refused with its reason" with scenarios {
  with_tool(() => {
    expect run_command("convert formats x -f vax-d -r losses")
      == refusal("\"x\": no such file or folder")
    write_file("formats", "\n[a]\nbytes = 9")
    expect run_command(convert_weir) == refusal("formats:3: expected a number of bytes from 1 to 8")
    write_file("formats", "")
    expect run_command(convert_weir) == refusal("formats describes no format")
    expect read_file("losses") is none
  })
}

test "a code's bytes in decimal are refused" with scenarios {
  with_tool(() => {
    write_site("{microsoft_single}missing bytes = 0 60 28 142\n", "003c1c8e 06028142")
    expect run_command(convert_readings) == refusal("site.formats:12: expected 4 bytes in hex")
  })
}

test "a mistake in the record's file is refused with its place" with scenarios {
  (fields, message) = each(
    ("level = reading\nskip 2\nlevel = unsigned 2 big\n", "site.record:3: level is used twice"),
    ("\nlevel = reading vax-d", "site.record:2: there's no format called 'vax-d'"),
    ("day = unsigned 1 big\nskip 1", "site.record has no readings"),
    ("", "site.record has no readings"),
  )
  with_tool(() => {
    write_site(ibm_single, "41340000 0000 0001", record: fields)
    expect convert_all_or_none(convert_records) == refusal(message)
  })
}

test "an empty paper is refused" with scenarios {
  with_tool(() => {
    write_file("paper", "# nothing\n")
    expect run_command("rank formats weir paper") == refusal("paper has no readings")
  })
}

test "a paper that gives a whole number, or a reading twice, is refused" with scenarios {
  (line, message) = each(
    ("1 day 1", "the record has no reading called 'day'"),
    ("1 level 3", "record 1 level is given twice"),
  )
  with_tool(() => {
    write_site(ibm_single, "05 01 41340000 05", record: marked)
    write_file("site.paper", "1 level 3.25\n{line}\n")
    expect run_command(rank_records) == refusal("site.paper:2: {message}")
  })
}

test "a lone carriage return ends a comment in a description and a record" with scenarios {
  with_tool(() => {
    write_site(
      "{samples.description("ibm-single")}# stuck float\rmissing bytes = 4427 0F00\r",
      "41340000 41480000  44270f00 41200000",
      record: "level = reading # m\rflow = reading\r",
    )
    expect run_command("{convert_records} --gap -NA") == CommandResult {
      stdout: "record,level,flow\n1,3.25,4.5\n2,-NA,2\n",
      stderr: "4 readings: 3 exact, 0 rounded, 0 underflow, 0 overflow, 1 missing\n",
    }
  })
}

test "a lone carriage return ends a comment on paper" with scenarios {
  with_tool(() => {
    write_file("paper", "1 3.25 # May\r3 missing\r")
    expect run_command("rank formats weir paper").stdout.starts_with("1. vax-d fits 2 of 2\n")
  })
}

test "a mistake's line is counted by any mixture of line endings" with scenarios {
  description = microsoft_single.replace("4\n", "4\r\n").replace("8\n", "8\r")
  with_tool(() => {
    write_site("{description}missing bytes = 0 60 28 142\r", "00005000")
    expect run_command(convert_readings) == refusal("site.formats:12: expected 4 bytes in hex")
  })
}
