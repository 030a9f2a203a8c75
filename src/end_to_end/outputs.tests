// When the values and the report are saved, and what they may never replace.
import server/scenarios {
  check_all_or_nothing, read_file, read_file_bytes, run_command, start_command, write_file,
}
import ../main {
  convert_all_or_none, convert_weir, ibm_single, marked, refusal, weir, weir_losses, weir_values,
  with_tool, write_site,
}

test "an output never replaces an input or the other output" with scenarios {
  (outputs, name) = each(
    ("-r weir", "weir"),
    ("-r ./weir", "./weir"),
    ("-r x -o ./weir", "./weir"),
    ("-r formats", "formats"),
    ("-r x -o ./x", "./x"),
  )
  with_tool(() => {
    expect run_command("convert formats weir -f vax-d {outputs}")
      == refusal("{name} is named twice, and would be overwritten")
    expect read_file_bytes("weir") == weir
  })
}

test "an output never replaces the record's file" with scenarios {
  outputs = each("-r ./site.record", "-r x -o ./site.record")
  with_tool(() => {
    write_site(ibm_single, "", record: marked)
    expect run_command("convert site.formats site.dat --record site.record {outputs}")
      == refusal("./site.record is named twice, and would be overwritten")
    expect read_file("site.record") == marked
  })
}

test "an empty archive doesn't replace yesterday's values and report" with scenarios {
  with_tool(() => {
    expect run_command("{convert_weir} -o out").exit_code == 0
    expect run_command("convert formats - -f vax-d -r losses -o out", input: "")
      == refusal("the archive is empty")
    expect (read_file("out"), read_file("losses")) == (weir_values, weir_losses)
  })
}

test "old results are replaced only by an archive that has bytes, and all its header"
    with scenarios {
  (size, skip) = (each(0, 1, 4), each(0, 1, 4))
  options = "{each("site.dat", "-")}{each("", " --record site.record")} --skip {skip}"
  with_tool(() => {
    write_site(ibm_single, "41".repeat(size), record: "level = reading")
    ran = convert_all_or_none("convert site.formats {options} -r losses", "A".repeat(size))
    if size < skip {
      expect ran == refusal("the archive is shorter than --skip")
    } else if size == 0 {
      expect ran == refusal("the archive is empty")
    } else {
      expect ran.exit_code == Int((size - skip) % 4 != 0)
    }
  })
}

test "no other refusal touches old results" with scenarios {
  arguments = each(
    "nothing site.dat",
    "site.record site.dat",
    "site.formats nothing",
    "site.formats .",
    "site.formats losses",
    "site.formats site.dat -f vax",
    "site.formats site.dat --record site.formats",
    "site.formats site.dat --gap 0",
    "site.formats site.dat --skip x",
  )
  with_tool(() => {
    write_site(ibm_single, "41340000", record: "level = reading")
    expect convert_all_or_none("convert {arguments} -r losses").exit_code == 2
  })
}

test "no values are saved if the report can't be" with scenarios {
  with_tool(() => {
    expect run_command("convert formats weir -f vax-d -r nowhere/losses -o out").exit_code == 3
    expect read_file("out") is none
  })
}

test "whatever fails, the values are saved whole or not at all" with scenarios {
  with_tool(() => check_all_or_nothing("{convert_weir} -o out", ignored_files: ["losses"]))
}

test "whatever fails in a later round, the values are saved whole or not at all" with scenarios {
  set_time_limit(120s)
  with_tool(() => {
    write_file("weir", List.filled(8 * 34_000, u8(0)))
    check_all_or_nothing("{convert_weir} --as binary -o out", ignored_files: ["losses"])
  })
}

test "a reader that goes away ends the tool with 141" with scenarios {
  with_tool(() => {
    process = start_command(convert_weir)
    process.close_output()
    expect process.wait_for_exit(1m) == 141
  })
}
