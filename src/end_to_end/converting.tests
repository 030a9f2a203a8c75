// Converting an archive that's nothing but readings.
import server/scenarios { CommandResult, read_file, read_file_bytes, run_command, write_file }
import ../catalog
import ../losses
import ../main {
  convert_weir, gauge_formats, refusal, weir, weir_losses, weir_summary, weir_values, with_tool,
}
import ../plain

test "converts an archive, and reports its losses" with scenarios {
  with_tool(() => {
    expect run_command(convert_weir) == CommandResult { stdout: weir_values, stderr: weir_summary }
    expect read_file("losses") == weir_losses
  })
}

test "writes binary doubles, with a NaN for a missing reading" with scenarios {
  with_tool(() => {
    expect run_command("{convert_weir} --as binary -o out")
      == CommandResult { stderr: weir_summary }
    expect read_file_bytes("out")?.load_le64s(bits => bits)
      == [3.25, 3.31, F64.nan(), 4.5].map(value => value.bits())
  })
}

test "skips a header on standard input" with scenarios {
  with_tool(() => {
    command = "convert formats - -f vax-d -r losses --skip 3"
    expect run_command(command, input: concat(["HDR", weir])).stdout == weir_values
    expect read_file("losses") == weir_losses.replace(",8,", ",11,").replace(",16,", ",19,")
    expect run_command(command, input: "HDR") == CommandResult {
      stdout: "reading,value\n",
      stderr: "0 readings: 0 exact, 0 rounded, 0 underflow, 0 overflow, 0 missing\n",
    }

    expect run_command(command, input: "HD") == refusal("the archive is shorter than --skip")
  })
}

test "an archive that's cut short keeps its whole readings" with scenarios {
  with_tool(() => {
    write_file("weir", concat([weir, "AB"]))
    stderr = "{weir_summary}rescue: the archive ends partway through a reading\n"
    expect run_command(convert_weir) == CommandResult { exit_code: 1, stdout: weir_values, stderr }
    expect read_file("losses") == "{weir_losses}5,32,4142,incomplete,,,\n"
  })
}

test "an archive of several rounds is the same, wherever its values go" with scenarios {
  set_time_limit(120s)
  archive = concat(List.filled(1100, weir))
  vax = catalog.parse(gauge_formats.utf8_lossy())[1]
  expected = plain.write(vax, :csv, 0, 0, archive)
  with_tool(() => {
    write_file("weir", archive)
    printed = run_command(convert_weir)
    expect printed.stdout.bytes == concat(["reading,value\n", expected.values])
    expect read_file("losses") == "{losses.header}{expected.losses}"
    expect run_command("{convert_weir} -o out") == CommandResult { stderr: "{expected.summary}\n" }
    expect read_file("out") == printed.stdout
  })
}

test "the format has to be named unless there's only one" with scenarios {
  with_tool(() => {
    unnamed = "convert formats weir -r losses"
    for command in [unnamed, "{unnamed} -f vax"] {
      expect run_command(command) == refusal("--format has to be one of vax-f, vax-d, ibm-single")
    }

    write_file("formats", gauge_formats.split_bytes("\n\n")[2])
    expect run_command(unnamed).stdout == weir_values
  })
}
