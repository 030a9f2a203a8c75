// Writes a block's doubles as `double.text` does, with vector instructions.
//
// Those cover zero, and magnitudes from 2^-17 up to 2^52. There a double times a power of ten is
// exact in two words, and is written without an exponent. Any others are written one at a time.
part proofs/shortest_digits, proofs/shortest_text

import cpu/simd
import cpu/simd512
import ./digits { Triple, Words, bytes_in, digits_of, product, zeros }
import ./double { Exact, sign_bit }
import ./marks { Count, Place, block_size }
import ./vector { BlockArray, each_lane }

// A double that's covered is a 53-bit significand, with 1 to this many binary places.
pub const max_binary_places = 69

const low_26: u64 = (1 << 26) - 1
const low_52: u64 = (1 << 52) - 1
const powers_of_five: List<u64> = List.filled_by(32, n => if n <= 20 { u64(5).pow(n) } else { 0 })

// The most bytes that `put` touches.
pub const room = 1 + digits.width

pub type TextSize = Int where 0 <= it <= room

pub type Texts {
  // The text of each magnitude. A NaN's is empty.
  words: Words = Words(),
  sizes: BlockArray = [0; block_size],

  // Each text is spelled from a whole number, which has a spare zero where the point will go.
  numbers: BlockArray = [0; block_size],
  places: BlockArray = [0; block_size],
}

pub fn Texts.new() -> Texts { Texts {} }

// What's written for a double. `text_reads_back` says what that means.
pub spec fn text_of(bits: u64) -> [u8] {
  (if bits >= sign_bit { ['-'] } else { [] }) + magnitude_text(bits)
}

// A missing reading has no text, and a zero is "0". Any other magnitude from 2^-17 up to 2^52 is a
// plain decimal that's nearer to its double than to any other, and the rest are as std writes them.
pub proof fn text_reads_back(bits: u64) {
  spec magnitude = bits % sign_bit
  spec text = text_of(bits)[Int(bits >= sign_bit)..]
  claim if bits >= sign_bit { text_of(bits)[0] == '-' }
  claim if bits == double.nan {
    text.is_empty()
  } else if magnitude == 0 {
    text == ['0']
  } else if (1023 - 17) << 52 <= magnitude < (1023 + 52) << 52 {
    is_decimal_for(text, Exact.of_double(bits))
  } else {
    text == double.standard_text(magnitude)
  }

  if is_in_range(bits) {
    lays_out_its_number(bits)
  } else if magnitude == 0 {
    zero_is_one_digit(bits)
  }
}

// Digits, and perhaps a point and more digits, whose value rounds to this double.
spec fn is_decimal_for(text: [u8], number: Exact) -> Bool {
  point = text.find_where(c => c == '.') else text.size
  fraction = text[min(point + 1, text.size)..]
  all = text[..point] + fraction
  point > 0
    and (every c in all { '0' <= c <= '9' })
    and is_nearest(value_of_digits(all, 10), Int(10).power(fraction.size), number)
}

// Whether n / divisor is nearer to this normal double than to either of its neighbors. Below a
// power of two, the neighbor is half as far away.
spec fn is_nearest(n: Int, divisor: Int, number: Exact) -> Bool {
  if number.scale > 0 { return false }
  error = n * (1 << -number.scale) - number.significand * divisor
  below = if number.significand == 1 << 52 { 4 } else { 2 }
  2 * error < divisor and -below * error < divisor
}

// The text for this double is ready at this place.
pub spec fn Texts.has(self, at: Place, bits: u64) -> Bool {
  opaque

  @sizes[at] <= digits.width and bytes_in(@words.get(at))[..@sizes[at]] == magnitude_text(bits)
}

pub fn Texts.write(edit self, doubles: BlockArray, count: Count) {
  claim every at in 0..count { @has(at, doubles[at]) }

  @write_covered(doubles, count)
  if are_covered(doubles[..count]) { return }
  for at, bits in doubles[..count] {
    invariant every i in 0..count {
      (i >= at and not is_covered(doubles[i])) or @has(i, doubles[i])
    }

    if not is_covered(bits) { @write_other(at, bits) }
  }
}

inline fn Texts.write_other(edit self, at: Place, bits: u64) {
  proved require not is_covered(bits)
  claim @has(at, bits)
  claim every other in 0..block_size {
    every held: u64 {
      other == at or @has(other, held) == (old self).has(other, held)
    }
  }

  text = double.text(bits & ~sign_bit)
  var bytes = [u8(0); digits.width]
  bytes[..text.size].copy_from(text)
  words = (bytes.load_le64(0), bytes.load_le64(8), bytes.load_le64(16))
  prove bytes_in(words) == bytes by {
    loaded_word_has_bytes(bytes, 0)
    loaded_word_has_bytes(bytes, 8)
  }

  @words.set(at, words)
  @sizes[at] = u64(text.size)
}

// Writes just the texts that vectors can.
pub fn Texts.write_covered(edit self, doubles: BlockArray, count: Count) {
  claim every at in 0..count {
    if is_covered(doubles[at]) { @has(at, doubles[at]) }
  }

  choose_places(doubles, count, powers_of_five, edit @places, edit @numbers)
  choose_digits(doubles, count, @places, edit @numbers)
  @words.spell(@numbers, count)
  spec spelled = @words
  punctuate(doubles, count, @places, edit @words, edit @sizes)
  prove every at in 0..count {
    if is_covered(doubles[at]) { @has(at, doubles[at]) }
  } by {
    punctuates_its_digits(doubles[at], spelled.get(at))
  }
}

// Copies the text that was written for `bits`, and returns its size.
pub inline fn Texts.put(self, at: Place, bits: u64, edit out: [u8], start: Int) -> TextSize {
  require 0 <= start, start + room <= out.size
  claim if @has(at, bits) { out[..start + result] == (old out)[..start] + text_of(bits) }

  size = @sizes[at]
  if size > digits.width { panic("a text wasn't written") }
  sign_size = Int(bits >> 63)
  out[start] = '-'
  @words.copy_to(at, edit out, start + sign_size)
  sign_size + Int(size)
}

simd fn are_covered(doubles: [u64]) -> Bool {
  claim if result {
    every bits in doubles { is_covered(bits) }
  }

  simd512.enable()
  var uncovered: u64 = 0
  for bits in doubles {
    uncovered |= if is_covered(bits) { 0 } else { bits }
  }

  uncovered == 0
}

pub inline fn is_covered(bits: u64) -> Bool {
  is_in_range(bits) | (bits & ~sign_bit == 0) | (bits == double.nan)
}

pub inline fn is_in_range(bits: u64) -> Bool { 1074 -% ((bits >> 52) & 0x7ff) < max_binary_places }

// A lane that's out of range carries on with this too, and is set aside at the end.
inline fn binary_places(bits: u64) -> u64 { min(1075 -% ((bits >> 52) & 0x7ff), max_binary_places) }

// Finds the count of decimal places at which neighboring doubles are between a tenth of a unit and
// a unit apart. So at most one decimal with that many reads back as the double, and one more place
// is always enough. Each of `powers` becomes five to that count.
simd fn choose_places(
  doubles: BlockArray,
  count: Count,
  fives: [u64],
  edit places: BlockArray,
  edit powers: BlockArray,
) {
  require fives.size == 32
  claim every at in 0..count {
    places[at] == decimal_places(doubles[at]) and powers[at] == fives[Int(places[at])]
  }

  simd512.enable()
  simd.enable_gathers()
  each_lane(count, at => {
    chosen = decimal_places(doubles[at])
    places[at] = chosen
    powers[at] = fives[Int(chosen)]
  })
}

// This multiplies by log10(2).
inline fn decimal_places(bits: u64) -> u64 { (binary_places(bits) * 1233) >> 12 }

// Replaces each power of five with the double's digits, which include the extra place.
simd fn choose_digits(
  doubles: BlockArray,
  count: Count,
  places: BlockArray,
  edit numbers: BlockArray,
) {
  claim every at in 0..count {
    numbers[at] == spaced_digits(doubles[at], places[at], (old numbers)[at])
  }

  simd512.enable()
  each_lane(count, at => {
    invariant every i in 0..at {
      numbers[i] == spaced_digits(doubles[i], places[i], (old numbers)[i])
    }

    invariant every i in at..block_size { numbers[i] == (old numbers)[i] }

    numbers[at] = spaced_digits(doubles[at], places[at], numbers[at])
  })
}

inline fn spaced_digits(bits: u64, places: u64, power: u64) -> u64 {
  significand = if bits & ~sign_bit == 0 { 0 } else { (bits & low_52) | (1 << 52) }

  // `spacing` is the distance between doubles. It and `rest` count 2^-52ths of a unit.
  spacing = spacing_of(binary_places(bits), places, power)
  (units, rest) = wide_product(significand, spacing)
  whole = significand >> Int(min(binary_places(bits), 63))
  with_spare_zero(whole, units, last_digit(rest, spacing), places, power)
}

inline fn spacing_of(binary: u64, places: u64, power: u64) -> u64 {
  (power <<% Int((64 +% places -% binary) & 63)) >> 12
}

// This is 0 or 10 if the units are near enough without it.
inline fn last_digit(rest: u64, spacing: u64) -> u64 {
  tenths = times_ten(rest)
  nearest = (tenths +% ((1 << 51) - 1) +% ((tenths >> 52) & 1)) >> 52
  if rest < spacing >> 1 { 0 } else if rest +% (spacing >> 1) > low_52 { 10 } else { nearest }
}

// Adding the whole part nine more times moves it up a digit, which leaves the spare zero.
inline fn with_spare_zero(whole: u64, units: u64, last: u64, places: u64, power: u64) -> u64 {
  times_ten(units +% ((whole *% power *% 9) <<% Int(places & 63))) +% last
}

// Vectors shift and add faster than they multiply.
inline fn times_ten(n: u64) -> u64 {
  claim if n < 1 << 60 { result == 10 * n }

  (n +% (n <<% 2)) <<% 1
}

// The product of two numbers of up to 53 bits, cut at bit 52. Vectors have no wide multiplication.
inline fn wide_product(a: u64, b: u64) -> (u64, u64) {
  claim result.1 < 1 << 52
  claim if a < 1 << 53 and b < 1 << 53 { result.0 * (1 << 52) + result.1 == a * b }

  low = product(a & low_26, b & low_26)
  middle = product(a >> 26, b & low_26) + product(a & low_26, b >> 26) + (low >> 26)
  (product(a >> 26, b >> 26) +% (middle >> 26), ((middle & low_26) << 26) | (low & low_26))
}

// Turns the digits into text, by adding the point and trimming the zeros at both ends.
simd fn punctuate(
  doubles: BlockArray,
  count: Count,
  places: BlockArray,
  edit words: Words,
  edit sizes: BlockArray,
) {
  claim every at in 0..count {
    (words.get(at), sizes[at]) == punctuated(doubles[at], places[at], (old words).get(at))
  }

  simd512.enable()
  each_lane(count, at => {
    invariant every i in 0..at {
      (words.get(i), sizes[i]) == punctuated(doubles[i], places[i], (old words).get(i))
    }

    invariant every i in at..block_size { words.get(i) == (old words).get(i) }

    (text, size) = punctuated(doubles[at], places[at], words.get(at))
    sizes[at] = size
    words.set(at, text)
  })
}

// Returns the text and its size.
inline fn punctuated(bits: u64, places: u64, spelled: Triple) -> (Triple, u64) {
  point = (digits.width - 2) -% places

  // With its spare zero, a number of 1 or more has 17 or 18 digits.
  start = min(point -% 1, if spelled.0 & (0xff << 48) != 0 { 6 } else { 7 })
  end = max(point, end_of_digits(spelled))
  (
    digits.without_first(start, with_point(spelled, point)),
    if bits == double.nan { 0 } else { end -% start },
  )
}

inline fn with_point(spelled: Triple, point: u64) -> Triple {
  to_point = u64('0' - '.') <<% Int((point & 7) << 3)
  (
    (spelled.0 | zeros) -% (if point < 8 { to_point } else { 0 }),
    (spelled.1 | zeros) -% (if point >> 3 == 1 { to_point } else { 0 }),
    (spelled.2 | zeros) -% (if point >= 16 { to_point } else { 0 }),
  )
}

// The position after the last digit that isn't zero, or 1 if there's none.
inline fn end_of_digits(spelled: Triple) -> u64 {
  claim 1 <= result <= digits.width and (result == 1 or bytes_in(spelled)[result - 1] != 0)
  claim every i in Int(result)..digits.width { bytes_in(spelled)[i] == 0 }

  (first, second, third) = spelled
  eight = if third != 0 { third } else if second != 0 { second } else { first }
  four = if eight >> 32 != 0 { eight >> 32 } else { eight }
  two = if four >> 16 != 0 { four >> 16 } else { four }
  var end: u64 = if third != 0 { 17 } else if second != 0 { 9 } else { 1 }
  end = if eight >> 32 != 0 { end + 4 } else { end }
  end = if four >> 16 != 0 { end + 2 } else { end }
  if two > 0xff { end + 1 } else { end }
}
