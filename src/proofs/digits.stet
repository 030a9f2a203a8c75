// Why the passes that split a number leave its decimal digits.
part of digits

pub spec fn eight_bytes(word: u64) -> [u8] {
  claim result.size == 8 and every k in 0..8 { result[k] == byte_of(word, k) }

  range_list(0, 8).map(k => byte_of(word, k))
}

proof fn joining_moves_bytes(low: u64, high: u64, skipped: Int) {
  require 0 <= skipped < 8
  claim every k in 0..8 {
    byte_of(joined(low, high, 8 * skipped), k)
      == if k + skipped < 8 { byte_of(low, k + skipped) } else { byte_of(high, k + skipped - 8) }
  }
}

spec fn has_split_eight(before: WordArrays, after: WordArrays, at: Int) -> Bool {
  require 0 <= at < before.size / 8

  after.load_le64(8 * at) == split_eight(before.load_le64(8 * at))
}

spec fn has_split_four(before: WordArrays, after: WordArrays, at: Int) -> Bool {
  require 0 <= at < before.size / 4

  after.load_le32(4 * at) == split_four(before.load_le32(4 * at))
}

spec fn has_split_two(before: WordArrays, after: WordArrays, at: Int) -> Bool {
  require 0 <= at < before.size / 2

  after.load_le16(2 * at) == split_two(before.load_le16(2 * at))
}

proof fn spells_a_word(
  eights: WordArrays,
  fours: WordArrays,
  twos: WordArrays,
  ones: WordArrays,
  at: Int,
) {
  require 0 <= at < eights.size / 8, eights.load_le64(8 * at) < 100_000_000
  require has_split_eight(eights, fours, at)
  require every i in 0..fours.size / 4 { has_split_four(fours, twos, i) }
  require every i in 0..twos.size / 2 { has_split_two(twos, ones, i) }
  claim eight_bytes(ones.load_le64(8 * at)) == digits_of(eights.load_le64(8 * at), 8)

  eight = eights.load_le64(8 * at)
  prove fours.load_le32(8 * at) == eight / 10_000 and fours.load_le32(8 * at + 4) == eight % 10_000
  spells_four(fours, twos, ones, 2 * at)
  spells_four(fours, twos, ones, 2 * at + 1)
  digits_join(eight, 4, 4, 10_000)
  loaded_word_has_bytes(ones, 8 * at)
}

proof fn spells_four(fours: WordArrays, twos: WordArrays, ones: WordArrays, at: Int) {
  require 0 <= at < fours.size / 4, fours.load_le32(4 * at) < 10_000
  require has_split_four(fours, twos, at)
  require has_split_two(twos, ones, 2 * at), has_split_two(twos, ones, 2 * at + 1)
  claim ones[4 * at..4 * at + 4] == digits_of(fours.load_le32(4 * at), 4)

  prove twos.load_le32(4 * at) == twos.load_le16(4 * at) + twos.load_le16(4 * at + 2) * (1 << 16)
}

proof fn spells_three_words(number: u64, eights: Triple, spelled: Triple) {
  require eights == in_eights(number)
  require eight_bytes(spelled.0) == digits_of(eights.0, 8),
    eight_bytes(spelled.1) == digits_of(eights.1, 8)
  require eight_bytes(spelled.2) == digits_of(eights.2, 8)
  claim bytes_in(spelled) == digits_of(number, width)

  digits_join(number, 16, 8, 100_000_000)
  digits_join(number / 100_000_000, 8, 8, 100_000_000)
}

// A number's digits are those of its quotient by a power of ten, and then those of the remainder.
pub proof fn digits_join(n: Int, high: Int, low: Int, power: Int) {
  require n >= 0, high >= 0, low >= 0, power == Int(10).power(low)
  decreases low
  claim digits_of(n, high + low) == digits_of(n / power, high) + digits_of(n % power, low)

  if low > 0 {
    lower = Int(10).power(low - 1)
    digits_join(n / 10, high, low - 1, lower)
  }
}

// Taking a mark's distance from '0' turns a zero into that mark, and leaves the other digits alone.
pub proof fn marks_a_zero(word: u64, at: Int, distance: u8) {
  require 0 <= at < 8, distance <= '0', byte_of(word, at) == 0
  claim every k in 0..8 {
    byte_of((word | zeros) -% (u64(distance) <<% (8 * at)), k)
      == if k == at { '0' - distance } else { byte_of(word, k) | '0' }
  }
}

pub proof fn zeros_make_ascii(word: u64) {
  claim every k in 0..8 { byte_of(word | zeros, k) == byte_of(word, k) | '0' }
}

pub proof fn ascii_has_digits(digits: [u8]) {
  require every digit in digits { digit <= 9 }
  claim every i in 0..digits.size { in_ascii(digits)[i] == '0' + digits[i] }
  claim every c in in_ascii(digits) { '0' <= c <= '9' }
}

pub proof fn powers_multiply(m: Int, n: Int) {
  require m >= 0, n >= 0
  claim Int(10).power(m + n) == Int(10).power(m) * Int(10).power(n)
}

// A number below 10^size has zeros in front of its last `size` digits.
pub proof fn leads_with_zeros(n: Int, count: Int, size: Int) {
  require 0 <= size <= count, 0 <= n < Int(10).power(size)
  decreases count
  claim every i in 0..count - size { digits_of(n, count)[i] == 0 }

  if count > size { leads_with_zeros(n / 10, count - 1, max(size - 1, 0)) }
}

pub proof fn digits_have_value(n: Int, count: Int) {
  require count >= 0, 0 <= n < Int(10).power(count)
  decreases count
  claim value_of_digits(in_ascii(digits_of(n, count)), 10) == n

  if count > 0 { digits_have_value(n / 10, count - 1) }
}

pub proof fn values_join(front: [u8], back: [u8]) {
  decreases back.size
  claim value_of_digits(front + back, 10)
    == value_of_digits(front, 10) * Int(10).power(back.size) + value_of_digits(back, 10)

  if back.size > 0 { values_join(front, back[..back.size - 1]) }
}

// If the digits outside start..end are zeros, those inside give the same value, less its last
// zeros.
pub proof fn trimming_keeps_value(digits: [u8], start: Int, end: Int) {
  require 0 <= start <= end <= digits.size
  require every i in 0..digits.size { start <= i < end or digits[i] == 0 }
  claim value_of_digits(in_ascii(digits[start..end]), 10) * Int(10).power(digits.size - end)
    == value_of_digits(in_ascii(digits), 10)

  (front, middle, back) =
    (in_ascii(digits[..start]), in_ascii(digits[start..end]), in_ascii(digits[end..]))
  prove in_ascii(digits) == front + middle + back
  zeros_have_no_value(front)
  zeros_have_no_value(back)
  values_join(front + middle, back)
}

proof fn zeros_have_no_value(text: [u8]) {
  require every c in text { c == '0' }
  claim value_of_digits(text, 10) == 0
}

// A number's own digits are the last of its padded ones.
pub proof fn ends_with_decimal(n: Int, count: Int, size: Int) {
  require 1 <= size <= count, Int(10).power(size - 1) <= n < Int(10).power(size)
  decreases size
  claim in_ascii(digits_of(n, count))[count - size..] == decimal(n)

  if size > 1 { ends_with_decimal(n / 10, count - 1, size - 1) }
}
