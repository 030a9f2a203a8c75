import codec
import ./converter { Converter, Output }
import ./samples

fn rows(name: Str, hex: Str) -> Text {
  var converter = Converter(samples.classic_format(name), :binary, 0), output = Output {}
  converter.convert(codec.from_hex(hex) else panic("not hex"), 0, edit output)
  output.losses.contents().utf8_lossy()
}

test "an exact reading has no row" { expect rows("ibm-double", "c128000000000000") == "" }

test "a rounded reading's row has its exact value and the error" {
  expect rows("ibm-double", "4e80000000000004")
    == "1,0,4e80000000000004,rounded,9007199254740993*2^2,36028797018963970,-1*2^2\n"
  expect rows("ibm-double", "ce80000000000005")
    == "1,0,ce80000000000005,rounded,-36028797018963973*2^0,-36028797018963976,-3*2^0\n"
  expect rows("ibm-double", "40ffffffffffffff")
    == "1,0,40ffffffffffffff,rounded,72057594037927935*2^-56,1,1*2^-56\n"
}

test "readings at the ends of a double's range" {
  expect rows("cray-1", "c401800000000000")
    == "1,0,c401800000000000,overflow,-1*2^1024,-Infinity,\n"
  expect rows("cray-1", "3bce800000000000")
    == "1,0,3bce800000000000,underflow,1*2^-1075,0,-1*2^-1075\n"
  expect rows("cray-1", "3bcec00000000000")
    == "1,0,3bcec00000000000,rounded,3*2^-1076,5e-324,1*2^-1076\n"
}

test "readings are numbered and counted across pieces" {
  var converter = Converter(samples.classic_format("vax-f"), :binary, 100)
  var output = Output {}, tally = Tally()
  input: [u8; 8] = [0x80, 0x40, 0, 0, 0, 0x80, 0, 0]
  for (piece, row) in [
    (input[..], "2,104,00800000,missing,,,\n"),
    (input[..], "4,112,00800000,missing,,,\n"),
    (input[..1], "5,116,80,incomplete,,,\n"),
  ] {
    converter.convert(piece, tally.readings(), edit output)
    expect output.losses.contents().utf8() == row
    tally.add(output.tally)
  }

  expect tally.summary() == "4 readings: 2 exact, 0 rounded, 0 underflow, 0 overflow, 2 missing"
}
