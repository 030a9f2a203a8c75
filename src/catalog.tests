import big { Nat }
import sim
import ./double { Exact }
import ./lines { Mistake }
import ./record_file
import ./samples

fn read_as(text: Str, name: Str, hex: Str) -> F64 {
  chosen = parse(text).first_where(each => each.name == name) else panic("no such format")
  bytes = codec.from_hex(hex) else panic("not hex")
  F64.from_bits(chosen.convert_word(chosen.layout.word(bytes)).bits)
}

test "each classic format reads -2.5" {
  (name, hex) = each(
    ("ibm-single", "c1280000"),
    ("ibm-double", "c128000000000000"),
    ("vax-f", "20c10000"),
    ("vax-d", "20c1000000000000"),
    ("cray-1", "c002a00000000000"),
    ("microsoft-single", "0000a082"),
    ("turbo-pascal-real", "8200000000a0"),
    ("hp-1000", "b0000004"),
    ("pdp-10", "0beb000000"),
    ("burroughs-b5500", "608000000014"),
    ("ieee-single", "000020c0"),
  )

  expect read_as(samples.classic.utf8_lossy(), name, hex) == -2.5
}

const vax = samples.description("vax-f")

test "a code can be given as a value, a word or the file's bytes" {
  code = each(
    "value = -2.5",
    "word = 0xC1200000",
    "word = 0o30110000000",
    "word = 0xc0000000 mask 0xc0000000",
    "bytes = 20 C1 00 00",
  )
  text = "{vax}missing value = -9999\nmissing {code}"
  expect read_as(text, "vax-f", "20c10000").is_nan()
  expect read_as(text, "vax-f", "20410000") == 2.5
}

test "bytes are read just if spaces come only between them, in a code or a marker" (_seed: u64) {
  bytes = samples.any_bytes(4)
  var text = "", splits_a_byte = false
  for at, digit in codec.hex(bytes).bytes {
    if Sim.below(if at % 2 == 0 { 2 } else { 6 }) == 0 {
      text.add(sim.one_of([" ", "  ", "\t"]))
      splits_a_byte = splits_a_byte or at % 2 == 1
    }

    text.push_char(Char(sim.one_of([digit, digit.upper_ascii()])))
  }

  (description, fields) = ("{vax}missing bytes = {text}", "level = reading\nmarker {text}")
  if splits_a_byte {
    expect parse(description) fails Mistake { line_number: 12, .. }
    expect record_file.parse(fields, []) fails Mistake { line_number: 2, .. }
  } else {
    format = parse(description)[0]
    expect format.missing_words == [WordCode { bits: format.layout.word(bytes) }]
    expect record_file.parse(fields, [])[1] == :marker(bytes)
  }
}

test "a file from Windows is read the same" {
  expect parse("\u{feff}{vax.replace("\n", "\r\n")}") == parse(vax)
}

fn refuses(original: Str, replacement: Str, line_number: Int, message: Str) -> Bool {
  _ = parse(vax.replace(original, replacement)) catch e {
    return e == Mistake { line_number, message }
  }

  false
}

test "a mistake in a setting is refused at its line" {
  expect refuses("[vax-f]", "vax-f", 1, "expected a format's name, such as [vax-f]")
  expect refuses("[vax-f]", each("[]", "[a b]"), 1, "a format's name has to be one word")
  expect refuses("point = left", "[vax-f]", 11, "vax-f is described twice")
  expect refuses("point = left", "", 1, "vax-f has to set 'point'")
  expect refuses("point = left", "base = 2", 11, "'base' is set twice")
  expect refuses("point", "mising value", 11, "there's no setting called 'mising value'")
  expect refuses("= 4", each("= 0", "= 9"), 2, "expected a number of bytes from 1 to 8")
  expect refuses("= 31", "= 32", 4, "expected a bit from 0 to 31")
  expect refuses("30-23", "23-30", 5, "expected the highest and then the lowest bit, such as 30-23")
  expect refuses("128", "4294967297", 6, "expected a whole number from -2^32 to 2^32")
  expect refuses("base = 2", "base = {each(1, 10)}", 7, "expected a power of two from 2 to 65536")
  expect refuses("yes", "no", 10, "'lowest exponent' is only for a format with a hidden bit")
}

test "an order has to name each byte once" {
  order = each("2 1 4", "2 1 4 4", "1 0 3 2", "2 1 4 3 x", "")
  expect refuses("2 1 4 3", order, 3, "expected big, little, or the numbers 1 to 4 in some order")
}

test "settings that contradict each other are refused" {
  expect refuses("22-0", "23-0", 1, "in vax-f, two fields share a bit")
  expect refuses("base = 2", "base = 16", 1, "in vax-f, a hidden bit needs base 2")
  expect refuses(
    "2\nfraction = 22",
    "16\nfraction = 2",
    1,
    "in vax-f, the fraction is shorter than a digit",
  )
  expect refuses(
    "= 31",
    "= 31 twos-complement",
    1,
    "in vax-f, a complemented fraction can't hide a bit",
  )
}

test "a code that could never match is refused" {
  (code, message) = each(
    ("value = 1e39", "the format can't reach this number, so give its word or its bytes"),
    ("value = 1e-39", "the format can't reach this number, so give its word or its bytes"),
    (
      "value = -9999 -999",
      "expected a number in a double's range, or else give its word or its bytes",
    ),
    ("word = 0x3 mask 0x1", "the word has bits outside its mask"),
    ("word = 0x100000000", "expected up to 32 bits, in hex after 0x or octal after 0o"),
    ("word = 80000000", "expected up to 32 bits, in hex after 0x or octal after 0o"),
    ("bytes = ff ff", "expected 4 bytes in hex"),
  )

  expect refuses("left", "left\nmissing {code}", 12, message)
}

// Every word of a one-byte layout that this `missing value` blanks, or none if it's refused.
fn blanked_words(code: Str, layout: Layout) -> List<u64>? {
  format = try samples.with_codes(layout, [code])
  all_words().filter(word => format.convert_word(word).outcome is :missing)
}

fn all_words() -> List<u64> { List.filled_by(256, word => u64(word)) }

test "a code of zero blanks just the zeros that it names" (_seed: u64) {
  layout = samples.any_layout(1)
  zero = sim.one_of(["0", "0.00", ".0", "00e7"])
  texts = all_words().map(word => double.text(layout.decode(word).to_double().bits))
  expect blanked_words("{sim.one_of(["", "+"])}{zero}", layout)
    == all_words().filter(word => texts[Int(word)] is "0" | "-0")

  stores_negative_zero =
    all_words().any(word => layout.decode(word) is Exact { is_negative: true, significand: 0, .. })
  negative_zeros = all_words().filter(word => texts[Int(word)] == "-0")
  expect blanked_words("-{zero}", layout)
    == if stores_negative_zero { negative_zeros } else { none }
}

test "a code past the format's last value is accepted if that value is finite" {
  // The last value is 15 * 2^1020, and the step after it would be 2^1024.
  layout = Layout {
    order: [0],
    sign: Sign { bit: 7, coding: :magnitude },
    exponent: Field { high: 6, low: 4 },
    bias: -1017,
    fraction: Field { high: 3, low: 0 },
  }

  expect blanked_words("1.79e308", layout) == [0x7f]
  expect blanked_words("-1.79e308", layout) == [0xff]

  // In two's complement, -2^1024 is one of the values.
  complemented = Layout { ..layout, sign: Sign { bit: 7, coding: :twos_complement } }
  expect blanked_words("1.79e308", complemented) == [0x7f]
  expect blanked_words("-1.79e308", complemented) is none
}

test "a code is refused if the format would store it as a zero" {
  // The word 0 would be 8, but it's zero. So the least value is 9.
  layout = Layout {
    order: [0],
    sign: Sign { bit: 7, coding: :magnitude },
    exponent: Field { high: 6, low: 3 },
    bias: 0,
    fraction: Field { high: 2, low: 0 },
    hidden_bit: :zero_or_ordinary,
    point: :right,
  }

  expect blanked_words(each("7.9", "8", "8.5", "-8"), layout) is none
  expect blanked_words("9", layout) == [1]
}

// The exact decimal for number × 2^shift.
fn decimal(number: F64, shift: Int) -> Text {
  exact = Exact.of_double(number.bits())
  (digits, scale) = (Nat.from_u64(exact.significand), exact.scale + shift)
  sign = if exact.is_negative { "-" } else { "" }
  if scale >= 0 { return "{sign}{digits.shl(scale)}" }
  "{sign}{digits.mul(Nat.from_u64(5).pow(-scale))}e{scale}"
}

// A layout's values are searched with no bias, where doubles hold them all. Then a bias moves the
// code to near 2^power.
test "any other code blanks its neighbors, unless one is a zero or an infinity" (_seed: u64) {
  unbiased = Layout { ..samples.any_layout(1), bias: 0 }
  values = all_words().map(word => F64.from_bits(unbiased.decode(word).to_double().bits))
  nonzero = values.filter(value => value != 0.0).sorted_by(value => value.abs())
  for anchor in [nonzero[0], sim.one_of(nonzero), nonzero[nonzero.size - 1]] {
    number = anchor * F64(256 + sim.one_of([-1, 0, 1, Sim.below(128) - 64])) / 256.0
    power = sim.one_of([-1075, -1074, -1073, 0, 1024, 1025])
    layout = Layout { ..unbiased, bias: (number.frexp().1 - power) / unbiased.digit_width }
    shift = -layout.bias * layout.digit_width
    blanked = blanked_words(decimal(number, shift), layout)

    below = values.filter(value => value <= number).max_by(value => value)
    above = values.filter(value => value >= number).min_by(value => value)

    // Past the format's last value, that's the only neighbor, and the bias changes nothing else.
    is_in_reach = (below is not none and above is not none)
      or blanked_words(decimal(number, 0), unbiased) is not none
    (low, high) = ((below else number).ldexp(shift), (above else number).ldexp(shift))
    is_usable = is_in_reach and [low, high].all(end => end != 0.0 and end.is_finite())
    neighbors = all_words().filter(word => low <= values[Int(word)].ldexp(shift) <= high)
    expect blanked == if is_usable { neighbors } else { none }
  }
}

fn blanks(format: Format, value: F64) -> Bool {
  format.missing_values.any(code => code.covers(value.bits()))
}

// Orders magnitudes that aren't zero, exactly.
fn magnitude(number: Exact) -> (Int, u64) {
  width = number.significand.bit_width()
  (number.scale + width, number.significand << (64 - width))
}

// The normalized number that's `steps` after this one, among those whose significands have 24 bits.
// The exponent has no limits here.
fn single_after(single: Exact, steps: Int, digit_width: Int) -> Exact {
  least = 1 << (24 - digit_width)
  (count, place) = ((1 << 24) - least, Int(single.significand) - least + steps)
  Exact {
    ..single,
    significand: u64(least + place.floor_mod(count)),
    scale: single.scale + place.floor_div(count) * digit_width,
  }
}

// The code is some 256ths of a step past a 24-bit value. That's often at an end of the format's
// range, and a bias moves it as near to 2^power as one can.
test "eight bytes add a code's 24-bit neighbors that are in range, and no more" (_seed: u64) {
  drawn = Layout { ..samples.any_layout(8), bias: 0 }
  lowest = drawn.min_exponent() + Int(drawn.hidden_bit is some(:zero | :subnormal))
  (highest, least) = (drawn.max_exponent(), 1 << (24 - drawn.digit_width))
  for _ in 0..12 {
    exponent = sim.one_of([lowest, highest, lowest + Sim.below(highest - lowest + 1)])
    power = sim.one_of([-1075, -1074, -1060, 0, 0, 10, 1024, 1025])
    excess = drawn.scale(exponent) + drawn.precision() - power
    layout = Layout { ..drawn, bias: (excess / drawn.digit_width).clamp(-(1 << 32), 1 << 32) }
    below = Exact {
      is_negative: Sim.below(2) == 0,
      significand: u64(sim.one_of([least, (1 << 24) - 1, least + Sim.below((1 << 24) - least)])),
      scale: layout.scale(exponent) + layout.precision() - 24,
    }

    past = sim.one_of([0, 1, 255, Sim.below(256)])
    number = F64(256 * Int(below.significand) + past)
    code = decimal(if below.is_negative { -number } else { number }, below.scale - 8)

    // This has the same values, but doesn't count as eight bytes.
    shorter = samples.with_codes(Layout { ..layout, order: List.filled_by(7, at => at) }, [code])
    widened = samples.with_codes(layout, [code])
    expect (widened is none) == (shorter is none)
    (some(before), some(after)) = (shorter, widened) else continue

    singles = [-1, 0, 1, 2].map(steps => single_after(below, steps, layout.digit_width))
    (smallest, largest) = (layout.smallest(), layout.largest(below.is_negative))
    neighbors = singles[1..3]
      .filter(single => past > 0 and magnitude(smallest) <= magnitude(single) <= magnitude(largest))
      .map(single => F64.from_bits(single.to_double().bits))
      .filter(value => value != 0.0 and value.is_finite())
    stored = figure.parse(code)?.stored_span(layout) else panic("it was accepted")
    for single in singles {
      bits = single.to_double().bits
      for near in [bits -% 1, bits, bits + 1, bits ^ double.sign_bit] {
        value = F64.from_bits(near)
        expect blanks(before, value) == (stored.has(value) and value.is_finite())
        expect blanks(after, value) == (blanks(before, value) or neighbors.has(value))
      }
    }
  }
}

test "a damaged description is refused, or else can convert any word" (
  at: u8,
  byte: u8,
  word: u32,
) {
  var text = copy vax.bytes
  text[Int(at) % text.size] = byte
  formats = parse(text.utf8_lossy()) catch _ { return }
  for described in formats { _ = described.convert_word(word) }
}
