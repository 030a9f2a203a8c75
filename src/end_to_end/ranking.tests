// Ranking formats against a paper, without records and then with them.
import server/scenarios { CommandResult, run_command, write_file }
import ../main {
  cray, ibm_double, ibm_single, marked, no_codes, rank_readings, rank_records, weir, with_tool,
  write_site,
}

test "ranks formats against the paper, and says where they miss" with scenarios {
  with_tool(() => {
    write_file("weir", concat(["HDR", weir]))
    write_file("paper", "1 3.25\n3 missing\n")
    expect run_command("rank formats weir paper --skip 3").stdout == """
      1. vax-d fits 2 of 2
      2. vax-f fits 1 of 2
         reading 3 is 3.309999942779541, but the paper has missing
      3. ibm-single fits 0 of 2
         reading 1 is 4683743612465316000, but the paper has 3.25
         reading 3 is 1.9197111325623887e+22, but the paper has missing

      """
  })
}

test "formats that the paper can't tell apart are tied, though one is nearer" with scenarios {
  with_tool(() => {
    write_file("paper", "1 3.31\n")
    expect run_command("rank formats weir paper --skip 8").stdout.starts_with(
      "1. vax-d fits 1 of 1, tied with vax-f\n1. vax-f fits 1 of 1, tied with vax-d\n3. ibm"
    )
  })
}

test "a trailing zero on paper counts, and so does a code that a format lacks" with scenarios {
  formats = no_codes.replace("no-codes", "weir") + ibm_single.replace("ibm-single", "sluice")
  with_tool(() => {
    write_site(formats, "41340000 41340000 44270f00")
    write_file("site.paper", "1 3.3\n2 3.30\n3 missing\n4 1.0\n")
    expect run_command(rank_readings) == CommandResult {
      stdout: """
        1. sluice fits 2 of 4
           reading 2 is 3.25, but the paper has 3.30
           reading 4 is past the end of the archive
        2. weir fits 1 of 4
           reading 2 is 3.25, but the paper has 3.30
           reading 3 is 9999, but the paper has missing
           reading 4 is past the end of the archive
        No format fits every reading.

        """,
    }
  })
}

test "an overflow is a miss, even at the end of a double's range" with scenarios {
  with_tool(() => {
    write_site(cray, "5050505050505050")
    write_file("site.paper", "1 1.7976931348623157e308\n")
    expect run_command(rank_readings) == CommandResult {
      stdout: """
        1. cray-1 fits 0 of 1
           reading 1 is Infinity, but the paper has 1.7976931348623157e308
        No format fits every reading.

        """,
    }
  })
}

test "a reading past the archive's end is a miss" with scenarios {
  number = each(5, Int.max_value())
  with_tool(() => {
    write_file("weir", concat([weir, "AB"]))
    write_file("paper", "{number} 3.31\n")
    expect run_command("rank formats weir paper").stdout.contains("{number} is past the end")
  })
}

test "an empty archive can still be ranked" with scenarios {
  with_tool(() => {
    write_file("weir", "")
    write_file("paper", "1 3.31\n")
    ranked = run_command("rank formats weir paper")
    expect ranked.exit_code == 0 and ranked.stdout.contains("1 is past the end")
  })
}

test "each format is tried with its own length of record" with scenarios {
  with_tool(() => {
    formats = no_codes + ibm_double + ibm_single
    write_site(formats, "05 01 41340000 05  05 02 44270f00 06  05 03 41200000 05", record: marked)
    write_file("site.paper", "1 level 3.25\n2 level missing\n3 level 2.00\n")
    expect run_command(rank_records) == CommandResult {
      stdout: """
        1. ibm-single fits 2 of 3, tied with no-codes
           record 2 level is damaged
        1. no-codes fits 2 of 3, tied with ibm-single
           record 2 level is damaged
        3. ibm-double fits 0 of 3
           record 1 level is damaged
           record 2 level is damaged
           record 3 level is past the end of the archive
        No format fits every reading.

        """,
    }
  })
}

test "a reading fits in its own format, even in a record that's cut short" with scenarios {
  with_tool(() => {
    write_site(
      no_codes + ibm_single,
      "41340000 44270f00 44270f00  41480000 41",
      record: "level = 2 readings\nflow = reading no-codes\n",
    )
    write_file("site.paper", "1 level.1 3.25\n1 level.2 missing\n1 flow 9999\n2 level.1 4.50\n")
    expect run_command(rank_records) == CommandResult {
      stdout: """
        1. ibm-single fits 4 of 4
        2. no-codes fits 3 of 4
           record 1 level.2 is 9999, but the paper has missing

        """,
    }
  })
}

test "an incomplete reading fits nothing, and is damaged if its record is" with scenarios {
  (archive, number, miss) = each(
    ("05 01 4427", 1, "is past the end of the archive"),
    ("05 01 4427", Int.max_value(), "is past the end of the archive"),
    ("04", 1, "is damaged"),
  )
  with_tool(() => {
    write_site(ibm_single, "ff {archive}", record: marked)
    write_file("site.paper", "{number} level missing\n")
    expect run_command("{rank_records} --skip 1").stdout
      == "1. ibm-single fits 0 of 1\n   record {number} level {miss}\nNo format fits every reading.\n"
  })
}
