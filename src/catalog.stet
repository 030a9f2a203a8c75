// Reads an archivist's descriptions of formats. README.md gives the syntax.
//
// A wrong guess would give plausible but wrong water levels, so nothing that changes a value's
// meaning has a default, and a setting that isn't understood is refused.
import codec
import ./figure
import ./format { Format, ValueCode, WordCode, value_codes }
import ./layout {
  Bias, Bit, ByteOrder, Coding, DigitWidth, BitRange, Layout, LowestExponent, Point, Sign,
  max_exponent_width, max_size, sign_mask,
}
import ./lines { Line }

table Setting     | words: Str        | may_repeat: Bool {
  bytes           | "bytes"           | false
  order           | "order"           | false
  sign            | "sign"            | false
  exponent        | "exponent"        | false
  exponent_sign   | "exponent sign"   | false
  bias            | "bias"            | false
  base            | "base"            | false
  fraction        | "fraction"        | false
  hidden_bit      | "hidden bit"      | false
  lowest_exponent | "lowest exponent" | false
  point           | "point"           | false
  missing_word    | "missing word"    | true
  missing_bytes   | "missing bytes"   | true
  missing_value   | "missing value"   | true
}

// One format's description. Each Line holds only the name, or the text after the equals sign.
type Section { name: Line, settings: List<(Setting, Line)> = [] }

pub fn parse(text: Str) -> List<Format> {
  claim if succeeds { result.all_distinct(described => described.name) }

  sections(text).map(section => section.format())
}

fn sections(text: Str) -> List<Section> {
  claim if succeeds { result.all_distinct(section => section.name.text) }

  var found = List<Section>(), names = Set<Text>()
  for line in lines.meaningful(text) {
    invariant every section in found { names.has(section.name.text) }

    if line.text.strip_prefix("[")?.strip_suffix("]") is some(name) {
      if name.words().list() != [name] { fail line.mistake("a format's name has to be one word") }
      if names.has(name) { fail line.mistake("{name} is described twice") }
      names.add(name)
      found.push(Section { name: Line { ..line, text: name } })
    } else {
      if found.is_empty() {
        fail line.mistake("expected a format's name, such as [vax-f]")
      }

      found[found.size - 1].add(line)
    }
  }

  found
}

fn Section.add(edit self, line: Line) {
  from line

  (key, some(value)) = line.text.cut('=') else fail line.mistake("expected SETTING = VALUE")
  setting = Setting.all.first_where(known => known.words == key.trim())
    else fail line.mistake("there's no setting called '{key.trim()}'")
  if not setting.may_repeat and @optional(setting) is not none {
    fail line.mistake("'{setting.words}' is set twice")
  }

  @settings.push((setting, Line { ..line, text: value.trim() }))
}

fn Section.all(self, wanted: Setting) -> List<Line> {
  @settings.filter_map(((setting, line)) => if setting == wanted { line } else { none })
}

fn Section.optional(self, setting: Setting) -> Line? { @all(setting).first() }

fn Section.required(self, setting: Setting) -> Line {
  @optional(setting) else fail @name.mistake("{@name.text} has to set '{setting.words}'")
}

fn Section.format(self) -> Format {
  claim if succeeds { result.name == @name.text }

  layout = @layout()
  Format {
    name: @name.text,
    missing_words: @all(:missing_word).map(line => parse_missing_word(line, layout))
      + @all(:missing_bytes).map(line => parse_missing_bytes(line, layout)),
    missing_values: @all(:missing_value).flat_map(line => parse_missing_value(line, layout)),
    layout,
  }
}

fn Section.layout(self) -> Layout {
  size = parse_size(@required(:bytes))
  (sign, negates_word) = parse_number_sign(@required(:sign), size)
  layout = Layout {
    order: parse_order(@required(:order), size),
    sign,
    negates_word,
    exponent: parse_bit_range(@required(:exponent), size, max_exponent_width),
    exponent_sign: @optional(:exponent_sign).map(line => parse_sign(line, size)),
    bias: parse_bias(@required(:bias)),
    digit_width: parse_base(@required(:base)),
    fraction: parse_bit_range(@required(:fraction), size, 8 * size - 1),
    hidden_bit: @hidden_bit(),
    point: parse_point(@required(:point)),
  }

  if contradiction(layout) is some(reason) { fail @name.mistake("in {@name.text}, {reason}") }
  layout
}

fn contradiction(layout: Layout) -> Str? {
  var used = u64(0)
  for mask in [
    sign_mask(layout.sign),
    sign_mask(layout.exponent_sign),
    layout.exponent.mask(),
    layout.fraction.mask(),
  ] {
    if used & mask != 0 { return "two fields share a bit" }
    used |= mask
  }

  if layout.fraction.width() < layout.digit_width { return "the fraction is shorter than a digit" }
  if layout.hidden_bit is none { return none }
  if layout.digit_width != 1 { return "a hidden bit needs base 2" }
  if layout.fraction_coding() is not :magnitude {
    return "a complemented fraction can't hide a bit"
  }

  none
}

fn Section.hidden_bit(self) -> LowestExponent? {
  line = @required(:hidden_bit)
  if line.text == "yes" { return parse_lowest_exponent(@required(:lowest_exponent)) }
  if line.text != "no" { fail line.mistake("expected yes or no") }
  if @optional(:lowest_exponent) is some(extra) {
    fail extra.mistake("'lowest exponent' is only for a format with a hidden bit")
  }

  none
}

fn parse_size(line: Line) -> Int {
  if line.text.parse_digits(10) is some(size) and 1 <= size <= max_size { return size }
  fail line.mistake("expected a number of bytes from 1 to {max_size}")
}

pub fn parse_order(line: Line, size: Int) -> ByteOrder {
  ascending = List.filled_by(size, at => Size(at))
  if line.text == "big" { return ascending }
  if line.text == "little" { return ascending.reversed() }

  mistake = line.mistake("expected big, little, or the numbers 1 to {size} in some order")
  order = line.text.words().map(word => {
    Size.of((word.parse_digits(10) else fail mistake) - 1) else fail mistake
  })

  if order.sorted() != ascending { fail mistake }
  order
}

// Also returns whether the whole word is negated.
fn parse_number_sign(line: Line, size: Int) -> (Sign?, Bool) {
  if line.text == "none" { return (none, false) }
  text = line.text.strip_suffix(" word") else return (parse_sign(line, size), false)
  (parse_sign(Line { ..line, text }, size), true)
}

fn parse_sign(line: Line, size: Int) -> Sign {
  (bit, coding) = match line.text.words().list() {
    [bit] => (bit, Coding.magnitude)
    [bit, "ones-complement"] => (bit, Coding.ones_complement)
    [bit, "twos-complement"] => (bit, Coding.twos_complement)
    else => fail line.mistake("expected a bit, and perhaps ones-complement or twos-complement")
  }

  Sign { bit: parse_bit(line, bit, size), coding }
}

fn parse_bit_range(line: Line, size: Int, max_width: Int) -> BitRange {
  mistake = line.mistake("expected the highest and then the lowest bit, such as 30-23")
  (first, some(last)) = line.text.cut('-') else fail mistake
  high = parse_bit(line, first.trim(), size)
  low = parse_bit(line, last.trim(), size)
  if high < low { fail mistake }
  range = BitRange { high, low }
  if range.width() > max_width { fail line.mistake("expected at most {max_width} bits") }
  range
}

fn parse_bit(line: Line, text: Str, size: Int) -> Bit {
  if text.parse_digits(10) is some(bit) and bit < 8 * size { return bit }
  fail line.mistake("expected a bit from 0 to {8 * size - 1}")
}

fn parse_bias(line: Line) -> Bias {
  if line.text.to_int() is some(number) and Bias.of(number) is some(bias) { return bias }
  fail line.mistake("expected a whole number from -2^32 to 2^32")
}

fn parse_base(line: Line) -> DigitWidth {
  mistake = line.mistake("expected a power of two from 2 to 65536")
  base = line.text.to_u64() else fail mistake
  if not base.is_power_of_two() { fail mistake }
  DigitWidth.of(base.trailing_zeros()) else fail mistake
}

fn parse_lowest_exponent(line: Line) -> LowestExponent {
  match line.text {
    "zero" => :zero
    "zero-or-ordinary" => :zero_or_ordinary
    "subnormal" => :subnormal
    else => fail line.mistake("expected zero, zero-or-ordinary or subnormal")
  }
}

fn parse_point(line: Line) -> Point {
  match line.text {
    "left" => :left
    "after-first-bit" => :after_first_bit
    "right" => :right
    else => fail line.mistake("expected left, after-first-bit or right")
  }
}

fn parse_missing_word(line: Line, layout: Layout) -> WordCode {
  code = match line.text.words().list() {
    [bits] => WordCode { bits: parse_word(line, bits, layout) }
    [bits, "mask", mask] => WordCode {
      bits: parse_word(line, bits, layout),
      mask: parse_word(line, mask, layout),
    }
    else => fail line.mistake("expected WORD, or WORD mask WORD")
  }

  if not code.matches(code.bits) { fail line.mistake("the word has bits outside its mask") }
  code
}

fn parse_word(line: Line, text: Str, layout: Layout) -> u64 {
  number =
    text.strip_prefix("0x")?.parse_digits_u64(16) else text.strip_prefix("0o")?.parse_digits_u64(8)
  if number is some(word) and word.bit_width() <= 8 * layout.size() { return word }
  fail line.mistake("expected up to {8 * layout.size()} bits, in hex after 0x or octal after 0o")
}

fn parse_missing_bytes(line: Line, layout: Layout) -> WordCode {
  if parse_bytes(line.text.words().list()) is some(bytes) and bytes.size == layout.size() {
    return WordCode { bits: layout.word(bytes) }
  }

  fail line.mistake("expected {layout.size().with_noun("byte", "bytes")} in hex")
}

// Each byte is two hex digits. It can't span two words, or `0 0` would be taken for one byte.
pub fn parse_bytes(words: [Str]) -> List<u8>? {
  var bytes = List<u8>()
  for word in words { bytes.append(try codec.from_hex(word)) }
  bytes
}

pub fn parse_missing_value(line: Line, layout: Layout) -> List<ValueCode> {
  advice = "give its word or its bytes"
  code = figure.parse(line.text)
    else fail line.mistake("expected a number in a double's range, or else {advice}")
  value_codes(code, layout) catch refusal {
    fail line.mistake(match refusal {
      :out_of_reach => "the format can't reach this number, so {advice}"
      :near_zero_or_infinity => "this number is too near zero or infinity, so {advice}"
    })
  }
}
