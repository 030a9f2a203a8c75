// Why the lanes' digits and details give a rounded reading's exact value and its error.
part of rounding

import ../double { in_lowest_terms, signed_units }

spec fn snippet_text(text: Snippet) -> [u8] {
  claim result.size == text >> 61 and every k in 0..result.size { result[k] == byte_of(text, k) }

  range_list(0, Int(text >> 61)).map(k => byte_of(text, k))
}

spec fn describes(words: Triple, details: u64, number: Exact, bits: u64) -> Bool {
  size = details & 0xff
  scale = snippet_text(tables.scales[Int((details >> 8) & 127)])
  error = snippet_text(tables.errors[Int((details >> 16) & 1023)])
  size <= digits.width
    and bytes_in(words)[..size] + scale == [','] + exact_text(number) + [',']
    and error + scale == [','] + error_text(number, bits) + [',']
}

spec fn signed(n: Int, is_negative: Bool) -> Int {
  if is_negative { -n } else { n }
}

spec fn error_at(index: Int) -> Int {
  if index % 2 == 0 { index + 1 } else { -index }
}

proof fn tables_have_their_texts(scale: Int, error: Int) {
  require 1 <= scale <= 99, 0 <= error < 1024
  claim snippet_text(tables.scales[scale]) == "*2^".bytes + signed_decimal(-scale) + [',']
  claim snippet_text(tables.errors[error]) == [','] + signed_decimal(error_at(error))
}

proof fn lanes_describe_it(number: Exact, top: u64, bits: u64, spelled: Triple) {
  spec significand = reduced(top, bits).0
  spec text = punctuated(bits, significand, spelled)

  require is_rounded_to(number, top, bits),
    bytes_in(spelled) == digits_of(significand, digits.width)

  claim describes(text.0, reduced(top, bits).1 | text.1, number, bits)

  details = reduced(top, bits).1
  moved = lane.normalize(number.significand).1
  exponent = number.scale - moved + 1086
  up = ((top >> 11) ^ bits) & 1
  cuts_eleven_bits(number, top, bits)
  reduces_both(top, bits, exponent)
  spare = spare_bits(top)
  scale = Int((details >> 8) & 127)
  index = Int((details >> 16) & 1023)
  tables_have_their_texts(scale, index)
  punctuates_its_digits(bits, significand, spelled)
  prove (details | text.1) & 0xff == text.1 and (details | text.1) >> 8 == details >> 8
  prove (details | text.1) >> 16 == details >> 16

  double.twos_cancel(signed(number.significand, number.is_negative), moved, number.scale - moved)
  double.has_odd_part(signed(significand, number.is_negative), spare, number.scale - moved)
  prove signed(number.significand, number.is_negative) * (1 << moved)
    == signed(significand, number.is_negative) * (1 << spare)
  prove exact_text(number)
    == signed_decimal(signed(significand, number.is_negative))
      + "*2^".bytes
      + signed_decimal(-scale)

  error_in_top_units(number, moved, top, bits, Int(up))
  double.has_odd_part(error_at(index), spare, number.scale - moved)
  prove error_text(number, bits)
    == signed_decimal(error_at(index)) + "*2^".bytes + signed_decimal(-scale)
}

// The double has the top's first 53 bits and this exponent field, with one added if it went up.
spec fn is_cut_from(top: u64, bits: u64, exponent: Int) -> Bool {
  up = ((top >> 11) ^ bits) & 1
  top >= 1 << 63
    and 1000 <= exponent <= 1074
    and bits % (1 << 63) == (exponent - 1) * (1 << 52) + top / 2048 + up
    and (if up == 1 { top % 2048 >= 1024 } else { 0 < top % 2048 <= 1024 })
}

proof fn cuts_eleven_bits(number: Exact, top: u64, bits: u64) {
  require is_rounded_to(number, top, bits)

  spec moved = lane.normalize(number.significand).1
  claim is_cut_from(top, bits, number.scale - moved + 1086)
  claim top == number.significand * (1 << moved) and (bits >= 1 << 63) == number.is_negative

  magnitude = lane.round(number.significand, number.scale)
  prove magnitude.bits == bits % (1 << 63) and magnitude.outcome is :rounded
  lane.rounds_its_top(number.significand, number.scale)
  prove ((top >> 11) ^ bits) & 1 == (top / 2048 + magnitude.bits) % 2
}

proof fn reduces_both(top: u64, bits: u64, exponent: Int) {
  require is_cut_from(top, bits, exponent)

  spec significand = reduced(top, bits).0
  spec details = reduced(top, bits).1
  spec spare = spare_bits(top)
  spec gain = 2048 * (((top >> 11) ^ bits) & 1) - top % 2048
  claim 0 <= spare <= 10 and significand % 2 == 1 and significand * (1 << spare) == top
  claim significand >= 1 << 53 and details & 0xff == 0
  claim (details >> 8) & 127 == 1086 - exponent - spare
  claim error_at(Int((details >> 16) & 1023)) * (1 << spare) == signed(gain, bits >= 1 << 63)

  up = ((top >> 11) ^ bits) & 1
  prove ((bits -% up) >> 52) & 0x7ff == exponent
  prove 0 <= spare <= 10
  cases spare
}

proof fn error_in_top_units(number: Exact, moved: Int, top: u64, bits: u64, up: Int) {
  spec unit = number.scale - moved

  require moved >= 0,
    top == number.significand * (1 << moved),
    (bits >= 1 << 63) == number.is_negative
  require is_cut_from(top, bits, unit + 1086), up == ((top >> 11) ^ bits) & 1

  claim error_text(number, bits)
    == in_lowest_terms(signed(2048 * up - top % 2048, number.is_negative), unit)

  written = Exact.of_double(bits)
  if top / 2048 + up < 1 << 53 {
    prove written.significand == top / 2048 + up and written.scale == unit + 11
  }

  prove signed_units(written, unit) == signed(2048 * (top / 2048 + up), number.is_negative)
  double.error_in_any_units(number, bits, unit)
}

proof fn punctuates_its_digits(bits: u64, significand: u64, spelled: Triple) {
  require significand >= 1 << 53, bytes_in(spelled) == digits_of(significand, digits.width)

  spec text = punctuated(bits, significand, spelled)
  claim text.1 <= digits.width
  claim bytes_in(text.0)[..text.1] == [','] + signed_decimal(signed(significand, bits >= 1 << 63))

  size = Int(digit_count(significand))
  is_negative = bits >= 1 << 63
  prove 16 <= size <= 20
  digits.leads_with_zeros(significand, digits.width, size)
  digits.ends_with_decimal(significand, digits.width, size)
  start = digits.width - 1 - size - Int(is_negative)
  marks_two_zeros(spelled.0, start, is_negative)
  digits.zeros_make_ascii(spelled.1)
  digits.zeros_make_ascii(spelled.2)
  marked =
    bytes_in((with_marks(spelled.0, u64(start), is_negative), spelled.1 | zeros, spelled.2 | zeros))
  prove text.1 == digits.width - start and bytes_in(text.0)[..text.1] == marked[start..]
  prove marked[digits.width - size..] == in_ascii(bytes_in(spelled))[digits.width - size..]
  prove marked[start] == ',' and (not is_negative or marked[start + 1] == '-')
}

proof fn marks_two_zeros(word: u64, start: Int, is_negative: Bool) {
  require 0 <= start < 8 - Int(is_negative), byte_of(word, start) == 0
  require not is_negative or byte_of(word, start + 1) == 0
  claim every k in 0..8 {
    byte_of(with_marks(word, u64(start), is_negative), k)
      == if k == start {
        ','
      } else if is_negative and k == start + 1 {
        '-'
      } else {
        byte_of(word, k) | '0'
      }
  }
}
