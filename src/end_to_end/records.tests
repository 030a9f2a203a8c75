// Converting an archive of records, which may be damaged or cut short.
import server/scenarios { CommandResult, read_file, read_file_bytes, run_command }
import ../main {
  convert_records, cray, ibm_double, ibm_single, marked, refusal, with_tool, write_site,
}

const record_header = "record,column,offset,bytes,loss,exact,written,error\n"
const cut_record = "rescue: the archive ends partway through a record\n"

test "each record becomes a row, and each reading has its own format's codes" with scenarios {
  with_tool(() => {
    write_site(
      ibm_single + ibm_double,
      """
        484452
        1200 0101 7f 41340000 44270f00 4264400000000000
        1200 0201 00 00000000 41480000 44270f0000000000
        """,
      record: """
        # One day
        marker 12 00
        day = unsigned 2 little
        skip 1

        level = 2 readings
        flow = reading ibm-double
        """,
    )
    expect run_command("{convert_records} --format ibm-single --skip 3") == CommandResult {
      stdout: "record,day,level.1,level.2,flow\n1,257,3.25,,100.25\n2,258,0,4.5,9999\n",
      stderr: "6 readings: 5 exact, 0 rounded, 0 underflow, 0 overflow, 1 missing\n",
    }

    expect read_file("losses") == "{record_header}1,level.2,12,44270f00,missing,,,\n"
    expect run_command(convert_records)
      == refusal("--format has to be one of ibm-single, ibm-double")
  })
}

test "no code applies to a whole number, and named formats need no --format" with scenarios {
  with_tool(() => {
    write_site(ibm_single + cray, "270f 01000200 44270f00 5050505050505050", record: """
      station = unsigned 2 big
      time = signed 4 2 1 4 3
      level = reading ibm-single
      flow = reading cray-1
      """)
    expect run_command("{convert_records}{each("", " -f cray-1")}") == CommandResult {
      stdout: "record,station,time,level,flow\n1,9999,65538,,Infinity\n",
      stderr: "2 readings: 0 exact, 0 rounded, 0 underflow, 1 overflow, 1 missing\n",
    }

    expect run_command("{convert_records} -f vax")
      == refusal("--format has to be one of ibm-single, cray-1")
  })
}

test "a record that's cut short keeps its whole columns" with scenarios {
  with_tool(() => {
    fields = "day = unsigned 1 big\nlevel = reading\nflow = reading\nflag = unsigned 1 big\n"
    write_site(ibm_single, "01 41340000 41480000 07  02 41200000 4148", record: fields)
    expect run_command(convert_records) == CommandResult {
      exit_code: 1,
      stdout: "record,day,level,flow,flag\n1,1,3.25,4.5,7\n2,2,2,,\n",
      stderr: "3 readings: 3 exact, 0 rounded, 0 underflow, 0 overflow, 0 missing\n{cut_record}",
    }

    expect read_file("losses")
      == "{record_header}2,flow,15,4148,incomplete,,,\n2,flag,19,,incomplete,,,\n"
    expect run_command("{convert_records} --as binary -o out").exit_code == 1
    expect read_file_bytes("out")?.load_le64s(bits => bits)
      == [1.0, 3.25, 4.5, 7.0, 2.0, 2.0, F64.nan(), F64.nan()].map(value => value.bits())
  })
}

test "a record is cut short even if it only lacks a skip or a marker" with scenarios {
  with_tool(() => {
    write_site(
      ibm_single,
      "41340000 05",
      record: "level = reading\n{each("skip 2", "marker 05 06")}",
    )
    expect run_command(convert_records) == CommandResult {
      exit_code: 1,
      stdout: "record,level\n1,3.25\n",
      stderr: "1 reading: 1 exact, 0 rounded, 0 underflow, 0 overflow, 0 missing\n{cut_record}",
    }

    expect read_file("losses") == record_header
  })
}

test "nothing in a damaged record becomes a value, and the next is in its place" with scenarios {
  records = "05 01 41340000 05  05 02 41480000 06  05 03 41200000 05"
  values = "record,day,level\n1,1,3.25\n2,,\n3,3,2\n"
  summary = "2 readings: 2 exact, 0 rounded, 0 underflow, 0 overflow, 0 missing\n"
  rows = "{record_header}2,day,8,02,damaged,,,\n2,level,9,41480000,damaged,,,\n"
  with_tool(() => {
    write_site(ibm_single, records, record: marked)
    expect run_command(convert_records) == CommandResult {
      exit_code: 1,
      stdout: values,
      stderr: "{summary}damaged records: 1, first at record 2\n",
    }

    expect read_file("losses") == rows

    write_site(ibm_single, "{records}  04 04 41", record: marked)
    expect run_command(convert_records) == CommandResult {
      exit_code: 1,
      stdout: "{values}4,,\n",
      stderr: "{summary}damaged records: 2, first at record 2\n{cut_record}",
    }

    expect read_file("losses") == "{rows}4,day,22,04,damaged,,,\n4,level,23,41,damaged,,,\n"
  })
}

test "an archive that's just its header gives just the headers" with scenarios {
  with_tool(() => {
    write_site(ibm_single, "48454144", record: marked)
    printed = run_command("{convert_records} --skip 4")
    expect (printed.exit_code, printed.stdout) == (0, "record,day,level\n")
    expect read_file("losses") == record_header
  })
}
