import sim
import ./lines { Mistake }
import ./record_file
import ./samples

fn read_as(text: Str, name: Str, hex: Str) -> F64 {
  chosen = parse(text).first_where(each => each.name == name) else panic("no such format")
  bytes = codec.from_hex(hex) else panic("not hex")
  F64.from_bits(chosen.convert_word(chosen.layout.word(bytes)).bits)
}

test "each classic format reads -2.5" {
  (name, hex) = each(
    ("ibm-single", "c1280000"),
    ("ibm-double", "c128000000000000"),
    ("vax-f", "20c10000"),
    ("vax-d", "20c1000000000000"),
    ("cray-1", "c002a00000000000"),
    ("microsoft-single", "0000a082"),
    ("turbo-pascal-real", "8200000000a0"),
    ("hp-1000", "b0000004"),
    ("pdp-10", "0beb000000"),
    ("burroughs-b5500", "608000000014"),
    ("ieee-single", "000020c0"),
  )

  expect read_as(samples.classic.utf8_lossy(), name, hex) == -2.5
}

const vax = samples.description("vax-f")

test "a code can be given as a value, a word or the file's bytes" {
  code = each(
    "value = -2.5",
    "word = 0xC1200000",
    "word = 0o30110000000",
    "word = 0xc0000000 mask 0xc0000000",
    "bytes = 20 C1 00 00",
  )
  text = "{vax}missing value = -9999\nmissing {code}"
  expect read_as(text, "vax-f", "20c10000").is_nan()
  expect read_as(text, "vax-f", "20410000") == 2.5
}

test "bytes are read just if spaces come only between them, in a code or a marker" (_seed: u64) {
  bytes = samples.any_bytes(4)
  var text = "", splits_a_byte = false
  for at, digit in codec.hex(bytes).bytes {
    if Sim.below(if at % 2 == 0 { 2 } else { 6 }) == 0 {
      text.add(sim.one_of([" ", "  ", "\t"]))
      splits_a_byte = splits_a_byte or at % 2 == 1
    }

    text.push_char(Char(sim.one_of([digit, digit.upper_ascii()])))
  }

  (description, fields) = ("{vax}missing bytes = {text}", "level = reading\nmarker {text}")
  if splits_a_byte {
    expect parse(description) fails Mistake { line_number: 12, .. }
    expect record_file.parse(fields, []) fails Mistake { line_number: 2, .. }
  } else {
    format = parse(description)[0]
    expect format.missing_words == [WordCode { bits: format.layout.word(bytes) }]
    expect record_file.parse(fields, [])[1] == :marker(bytes)
  }
}

test "a file from Windows is read the same" {
  expect parse("\u{feff}{vax.replace("\n", "\r\n")}") == parse(vax)
}

fn refuses(original: Str, replacement: Str, line_number: Int, message: Str) -> Bool {
  _ = parse(vax.replace(original, replacement)) catch e {
    return e == Mistake { line_number, message }
  }

  false
}

test "a mistake in a setting is refused at its line" {
  expect refuses("[vax-f]", "vax-f", 1, "expected a format's name, such as [vax-f]")
  expect refuses("[vax-f]", each("[]", "[a b]"), 1, "a format's name has to be one word")
  expect refuses("point = left", "[vax-f]", 11, "vax-f is described twice")
  expect refuses("point = left", "", 1, "vax-f has to set 'point'")
  expect refuses("point = left", "base = 2", 11, "'base' is set twice")
  expect refuses("point", "mising value", 11, "there's no setting called 'mising value'")
  expect refuses("= 4", each("= 0", "= 9"), 2, "expected a number of bytes from 1 to 8")
  expect refuses("= 31", "= 32", 4, "expected a bit from 0 to 31")
  expect refuses("30-23", "23-30", 5, "expected the highest and then the lowest bit, such as 30-23")
  expect refuses("128", "4294967297", 6, "expected a whole number from -2^32 to 2^32")
  expect refuses("base = 2", "base = {each(1, 10)}", 7, "expected a power of two from 2 to 65536")
  expect refuses("yes", "no", 10, "'lowest exponent' is only for a format with a hidden bit")
}

test "an order has to name each byte once" {
  order = each("2 1 4", "2 1 4 4", "1 0 3 2", "2 1 4 3 x", "")
  expect refuses("2 1 4 3", order, 3, "expected big, little, or the numbers 1 to 4 in some order")
}

test "settings that contradict each other are refused" {
  expect refuses("22-0", "23-0", 1, "in vax-f, two fields share a bit")
  expect refuses("base = 2", "base = 16", 1, "in vax-f, a hidden bit needs base 2")
  expect refuses(
    "2\nfraction = 22",
    "16\nfraction = 2",
    1,
    "in vax-f, the fraction is shorter than a digit",
  )
  expect refuses(
    "= 31",
    "= 31 twos-complement",
    1,
    "in vax-f, a complemented fraction can't hide a bit",
  )
}

test "a code that could never match is refused" {
  (code, message) = each(
    ("value = 1e39", "the format can't reach this number, so give its word or its bytes"),
    ("value = 1e-39", "the format can't reach this number, so give its word or its bytes"),
    (
      "value = -9999 -999",
      "expected a number in a double's range, or else give its word or its bytes",
    ),
    ("word = 0x3 mask 0x1", "the word has bits outside its mask"),
    ("word = 0x100000000", "expected up to 32 bits, in hex after 0x or octal after 0o"),
    ("word = 80000000", "expected up to 32 bits, in hex after 0x or octal after 0o"),
    ("bytes = ff ff", "expected 4 bytes in hex"),
  )

  expect refuses("left", "left\nmissing {code}", 12, message)
}

test "a damaged description is refused, or else can convert any word" (
  at: u8,
  byte: u8,
  word: u32,
) {
  var text = copy vax.bytes
  text[Int(at) % text.size] = byte
  formats = parse(text.utf8_lossy()) catch _ { return }
  for described in formats { _ = described.convert_word(word) }
}
