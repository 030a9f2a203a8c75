// Converting an archive that's nothing but readings.
import server/scenarios { CommandResult, read_file, read_file_bytes, run_command, write_file }
import ../catalog
import ../losses
import ../main {
  convert_readings, convert_weir, gauge_formats, ibm_double, no_codes, refusal, weir, weir_losses,
  weir_summary, weir_values, with_tool, write_site,
}
import ../plain

test "converts an archive, and reports its losses" with scenarios {
  with_tool(() => {
    expect run_command(convert_weir) == CommandResult { stdout: weir_values, stderr: weir_summary }
    expect read_file("losses") == weir_losses
  })
}

test "a reading between two doubles becomes the nearer, or in a tie the even one" with scenarios {
  with_tool(() => {
    write_site(ibm_double, "4140000000000002 4140000000000003 4140000000000004 4140000000000006")
    expect run_command(convert_readings) == CommandResult {
      stdout: "reading,value\n1,4\n2,4.000000000000001\n3,4.000000000000001\n4,4.000000000000002\n",
      stderr: "4 readings: 1 exact, 3 rounded, 0 underflow, 0 overflow, 0 missing\n",
    }
  })
}

test "a fraction and an exponent can both be in two's complement" with scenarios {
  twos = """
    [twos]
    bytes = 2
    order = big
    sign = 14 twos-complement
    exponent = 2-0
    exponent sign = 3 twos-complement
    bias = 0
    base = 2
    fraction = 13-8
    hidden bit = no
    point = left
    """

  with_tool(() => {
    write_site(twos, "3402 5802 4000 200f 2008")
    expect run_command(convert_readings) == CommandResult {
      stdout: "reading,value\n1,3.25\n2,-2.5\n3,-1\n4,0.25\n5,0.001953125\n",
      stderr: "5 readings: 5 exact, 0 rounded, 0 underflow, 0 overflow, 0 missing\n",
    }
  })
}

test "writes binary doubles, with a NaN for a missing reading" with scenarios {
  with_tool(() => {
    expect run_command("{convert_weir} --as binary -o out")
      == CommandResult { stderr: weir_summary }
    expect read_file_bytes("out")?.load_le64s(bits => bits)
      == [3.25, 3.31, F64.nan(), 4.5].map(value => value.bits())
  })
}

test "skips a header on standard input" with scenarios {
  with_tool(() => {
    command = "convert formats - -f vax-d -r losses --skip 3"
    expect run_command(command, input: concat(["HDR", weir])).stdout == weir_values
    expect read_file("losses") == weir_losses.replace(",8,", ",11,").replace(",16,", ",19,")
    expect run_command(command, input: "HDR") == CommandResult {
      stdout: "reading,value\n",
      stderr: "0 readings: 0 exact, 0 rounded, 0 underflow, 0 overflow, 0 missing\n",
    }

    expect run_command(command, input: "HD") == refusal("the archive is shorter than --skip")
  })
}

test "binary doubles can be printed, from an archive on standard input" with scenarios {
  with_tool(() => {
    write_site(no_codes, "")
    input = concat(["HDR", [0x41, 0x34, 0, 0, 0, 0, 0, 0, 0x41, 0x20, 0, 0]])
    printed = run_command("convert site.formats - -r losses --skip 3 --as binary", input: input)
    expect printed.stdout.bytes.load_le64s(bits => F64.from_bits(bits)) == [3.25, 0.0, 2.0]
    expect printed.exit_code == 0 and printed.stderr.starts_with("3 readings: 3 exact")
  })
}

test "an archive that's cut short keeps its whole readings" with scenarios {
  with_tool(() => {
    write_file("weir", concat([weir, "AB"]))
    stderr = "{weir_summary}rescue: the archive ends partway through a reading\n"
    expect run_command(convert_weir) == CommandResult { exit_code: 1, stdout: weir_values, stderr }
    expect read_file("losses") == "{weir_losses}5,32,4142,incomplete,,,\n"
  })
}

test "an archive of several rounds is the same, wherever its values go" with scenarios {
  set_time_limit(120s)
  archive = concat(List.filled(1100, weir))
  vax = catalog.parse(gauge_formats.utf8_lossy())[1]
  expected = plain.write(vax, :csv, 0, 0, archive)
  with_tool(() => {
    write_file("weir", archive)
    printed = run_command(convert_weir)
    expect printed.stdout.bytes == concat(["reading,value\n", expected.values])
    expect read_file("losses") == "{losses.header}{expected.losses}"
    expect run_command("{convert_weir} -o out") == CommandResult { stderr: "{expected.summary}\n" }
    expect read_file("out") == printed.stdout
  })
}

test "the format has to be named unless there's only one" with scenarios {
  with_tool(() => {
    unnamed = "convert formats weir -r losses"
    for command in [unnamed, "{unnamed} -f vax"] {
      expect run_command(command) == refusal("--format has to be one of vax-f, vax-d, ibm-single")
    }

    write_file("formats", gauge_formats.split_bytes("\n\n")[2])
    expect run_command(unnamed).stdout == weir_values
  })
}
