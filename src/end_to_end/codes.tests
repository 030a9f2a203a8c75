// What a missing-value code blanks, which codes are refused, and how they count in a ranking.
import server/scenarios { CommandResult, read_file, run_command, write_file }
import ../losses
import ../main {
  convert_all_or_none, convert_readings, cray, gauge_formats, ibm_double, rank_readings, refusal,
  with_tool, write_site,
}
import ../samples

// One byte, whose sign is bit 6. So the bytes 33 30 40 20 50 41 are 3, 0, -0, 0, -0 and -0.125.
const one_byte = """
  [one-byte]
  bytes = 1
  order = big
  sign = 6
  exponent = 5-4
  bias = 3
  base = 2
  fraction = 3-0
  hidden bit = no
  point = right
  """

const overflow_and_underflow = "5050505050505050 3030303030303030"

test "a word under a mask is missing, and any other with the lowest exponent is 0" with scenarios {
  with_tool(() => {
    write_site(
      "{samples.description("vax-f")}missing word = 0x7f7f0000 mask 0xffff0000\n",
      "50410000 12003456 7f7f0102 00410000",
    )
    expect run_command(convert_readings) == CommandResult {
      stdout: "reading,value\n1,3.25\n2,0\n3,\n4,2\n",
      stderr: "4 readings: 3 exact, 0 rounded, 0 underflow, 0 overflow, 1 missing\n",
    }
  })
}

test "a code of -0 leaves a dry stream's zero alone" with scenarios {
  with_tool(() => {
    write_site("{gauge_formats.utf8_lossy()}missing value = -0\n", "41340000 00000000 80000000")
    expect run_command("{convert_readings} -f ibm-single").stdout
      == "reading,value\n1,3.25\n2,0\n3,\n"
    expect read_file("losses") == "{losses.header}3,8,80000000,missing,,,\n"
  })
}

test "a code of -0 covers a negative zero with any exponent" with scenarios {
  with_tool(() => {
    write_site("{one_byte}\nmissing value = -0\n", "33 30 40 20 50 41")
    expect run_command(convert_readings) == CommandResult {
      stdout: "reading,value\n1,3\n2,0\n3,\n4,0\n5,\n6,-0.125\n",
      stderr: "6 readings: 4 exact, 0 rounded, 0 underflow, 0 overflow, 2 missing\n",
    }
  })
}

test "a code of -0 covers an underflow only if it's negative" with scenarios {
  wide = """
    [wide]
    bytes = 3
    order = big
    sign = 22
    exponent = 21-8
    bias = 16000
    base = 2
    fraction = 7-0
    hidden bit = no
    point = right
    """

  with_tool(() => {
    write_site("{wide}\nmissing value = -0.00\n", "304141 704141")
    expect run_command(convert_readings) == CommandResult {
      stdout: "reading,value\n1,0\n2,\n",
      stderr: "2 readings: 0 exact, 0 rounded, 1 underflow, 0 overflow, 1 missing\n",
    }
  })
}

test "a code of -0 is refused if the format has no negative zero" with scenarios {
  description = one_byte.replace("sign = 6", each("sign = none", "sign = 6 twos-complement"))
  with_tool(() => {
    write_site("{description}\nmissing value = -0\n", "33 30")
    expect run_command(convert_readings) == refusal(
      "site.formats:11: the format can't reach this number, so give its word or its bytes"
    )
  })
}

test "ranking tells a code of -0 from a code of 0" with scenarios {
  both_zeros = "{one_byte.replace("one-byte", "both-zeros")}\nmissing value = 0"
  minus_zero = "{one_byte.replace("one-byte", "minus-zero")}\nmissing value = -0"
  with_tool(() => {
    write_site("{both_zeros}\n{minus_zero}", "33 30 40 20")
    write_file("site.paper", "1 3\n2 0.00\n3 missing\n4 -0.00\n")
    expect run_command(rank_readings) == CommandResult {
      stdout: """
        1. minus-zero fits 4 of 4
        2. both-zeros fits 2 of 4
           reading 2 is missing, but the paper has 0.00
           reading 4 is missing, but the paper has -0.00

        """,
    }
  })
}

test "a code that would take overflows or zeros with it is refused" with scenarios {
  code = "{each("", "-")}{each("1.7976931348623157e308", "2.4703282292062328e-324")}"
  with_tool(() => {
    write_site("{cray}missing value = {code}\n", overflow_and_underflow)
    expect convert_all_or_none(convert_readings) == refusal(
      "site.formats:11: this number is too near zero or infinity, so give its word or its bytes"
    )
  })
}

test "a code that's itself a zero or an infinity has to be given as a word" with scenarios {
  code = each("1.8e308", "-1e400", "2.4703282292062327e-324", "-1e-400")
  with_tool(() => {
    write_site("{cray}missing value = {code}\n", overflow_and_underflow)
    expect run_command(convert_readings) == refusal(
      "site.formats:11: expected a number in a double's range, or else give its word or its bytes"
    )
  })
}

test "a code near the end of a double's range hides no overflow or underflow" with scenarios {
  code = each("1.79e308", "5e-324")
  with_tool(() => {
    write_site("{cray}missing value = {code}\n", overflow_and_underflow)
    expect run_command(convert_readings) == CommandResult {
      stdout: "reading,value\n1,Infinity\n2,0\n",
      stderr: "2 readings: 0 exact, 0 rounded, 1 underflow, 1 overflow, 0 missing\n",
    }
  })
}

test "a single-precision code that was widened is missing" with scenarios {
  with_tool(() => {
    write_site(gauge_formats.utf8_lossy(), "5041000000000000 79c59af900000000")
    expect run_command("{convert_readings} -f vax-d").stdout == "reading,value\n1,3.25\n2,\n"
    expect read_file("losses") == "{losses.header}2,8,79c59af900000000,missing,,,\n"
  })
}

test "widening adds a code's two 24-bit neighbors, and nothing between or beyond" with scenarios {
  with_tool(() => {
    write_site(
      "{ibm_double}missing value = 999.9\n",
      """
        433e7e6600000000 433e7e6700000000 433e7e6666666666 433e7e6640000000
        433e7e6500000000 433e7e6800000000 4134000000000000
        """,
    )
    expect run_command(convert_readings) == CommandResult {
      stdout: """
        reading,value
        1,
        2,
        3,
        4,999.8999633789062
        5,999.899658203125
        6,999.900390625
        7,3.25

        """,
      stderr: "7 readings: 4 exact, 0 rounded, 0 underflow, 0 overflow, 3 missing\n",
    }
  })
}

test "a 24-bit neighbor that overflows is left out, and the code isn't refused" with scenarios {
  with_tool(() => {
    write_site("{cray}missing value = 1.7976931e308\n", "4402400000000000 4003340000000000")
    expect run_command(convert_readings) == CommandResult {
      stdout: "reading,value\n1,Infinity\n2,1.625\n",
      stderr: "2 readings: 1 exact, 0 rounded, 0 underflow, 1 overflow, 0 missing\n",
    }
  })
}

test "a code below every normalized value covers the least of them, but not zero" with scenarios {
  with_tool(() => {
    write_site(
      "{ibm_double}missing value = 1e-80\n",
      "0010000000000000 0000000000000000 4134000000000000",
    )
    expect run_command(convert_readings) == CommandResult {
      stdout: "reading,value\n1,\n2,0\n3,3.25\n",
      stderr: "3 readings: 2 exact, 0 rounded, 0 underflow, 0 overflow, 1 missing\n",
    }
  })
}

test "a widened code fits 'missing' on paper" with scenarios {
  code = "missing value = 999.9\n"
  with_tool(() => {
    write_site(
      samples.description("ibm-single") + code + ibm_double + code,
      "4134000000000000 433e7e6600000000",
    )
    write_file("site.paper", "1 3.25\n2 missing\n")
    expect run_command(rank_readings).stdout == """
      1. ibm-double fits 2 of 2
      2. ibm-single fits 1 of 2
         reading 2 is 0, but the paper has missing

      """
  })
}
