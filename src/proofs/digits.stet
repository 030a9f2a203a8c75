// Why the passes that split a number leave its decimal digits.
part of digits

spec fn eight_bytes(word: u64) -> [u8] {
  claim result.size == 8 and every k in 0..8 { result[k] == byte_of(word, k) }

  range_list(0, 8).map(k => byte_of(word, k))
}

proof fn joining_moves_bytes(low: u64, high: u64, skipped: Int) {
  require 0 <= skipped < 8
  claim every k in 0..8 {
    byte_of(joined(low, high, 8 * skipped), k)
      == if k + skipped < 8 { byte_of(low, k + skipped) } else { byte_of(high, k + skipped - 8) }
  } by {
    cases skipped
  }
}

spec fn has_split_eight(before: Columns, after: Columns, at: Int) -> Bool {
  require 0 <= at < before.size / 8

  after.load_le64(8 * at) == split_eight(before.load_le64(8 * at))
}

spec fn has_split_four(before: Columns, after: Columns, at: Int) -> Bool {
  require 0 <= at < before.size / 4

  after.load_le32(4 * at) == split_four(before.load_le32(4 * at))
}

spec fn has_split_two(before: Columns, after: Columns, at: Int) -> Bool {
  require 0 <= at < before.size / 2

  after.load_le16(2 * at) == split_two(before.load_le16(2 * at))
}

proof fn spells_a_word(eights: Columns, fours: Columns, twos: Columns, ones: Columns, at: Int) {
  require 0 <= at < eights.size / 8, eights.load_le64(8 * at) < 100_000_000
  require has_split_eight(eights, fours, at)
  require every i in 0..fours.size / 4 { has_split_four(fours, twos, i) }
  require every i in 0..twos.size / 2 { has_split_two(twos, ones, i) }
  claim eight_bytes(ones.load_le64(8 * at)) == digits_of(eights.load_le64(8 * at), 8)

  eight = eights.load_le64(8 * at)
  prove fours.load_le64(8 * at) == fours.load_le32(8 * at) + fours.load_le32(8 * at + 4) * (1 << 32)
  prove fours.load_le32(8 * at) == eight / 10_000 and fours.load_le32(8 * at + 4) == eight % 10_000
  spells_four(fours, twos, ones, 2 * at)
  spells_four(fours, twos, ones, 2 * at + 1)
  digits_join(eight, 4, 4, 10_000)
  loaded_word_has_bytes(ones, 8 * at)
  prove eight_bytes(ones.load_le64(8 * at))
    == ones[8 * at..8 * at + 4] + ones[8 * at + 4..8 * at + 8]
}

proof fn spells_four(fours: Columns, twos: Columns, ones: Columns, at: Int) {
  require 0 <= at < fours.size / 4, fours.load_le32(4 * at) < 10_000
  require has_split_four(fours, twos, at)
  require has_split_two(twos, ones, 2 * at), has_split_two(twos, ones, 2 * at + 1)
  claim ones[4 * at..4 * at + 4] == digits_of(fours.load_le32(4 * at), 4)

  four = fours.load_le32(4 * at)
  prove twos.load_le32(4 * at) == twos.load_le16(4 * at) + twos.load_le16(4 * at + 2) * (1 << 16)
  prove twos.load_le16(4 * at) == four / 100 and twos.load_le16(4 * at + 2) == four % 100
  spells_two(twos, ones, 2 * at)
  spells_two(twos, ones, 2 * at + 1)
  digits_join(four, 2, 2, 100)
}

proof fn spells_two(twos: Columns, ones: Columns, at: Int) {
  require 0 <= at < twos.size / 2, twos.load_le16(2 * at) < 100, has_split_two(twos, ones, at)
  claim ones[2 * at..2 * at + 2] == digits_of(twos.load_le16(2 * at), 2)

  two = twos.load_le16(2 * at)
  prove ones.load_le16(2 * at) == ones[2 * at] + ones[2 * at + 1] * (1 << 8)
  prove ones[2 * at] == two / 10 and ones[2 * at + 1] == two % 10
  unfold digits_of(two, 2) 3
}

proof fn spells_three_words(number: u64, eights: Triple, spelled: Triple) {
  require eights == in_eights(number)
  require eight_bytes(spelled.0) == digits_of(eights.0, 8),
    eight_bytes(spelled.1) == digits_of(eights.1, 8)
  require eight_bytes(spelled.2) == digits_of(eights.2, 8)
  claim bytes_in(spelled) == digits_of(number, width)

  digits_join(number, 16, 8, 100_000_000)
  digits_join(number / 100_000_000, 8, 8, 100_000_000)
  unfold bytes_in(spelled)
}

// A number's digits are those of its quotient by a power of ten, and then those of the remainder.
pub proof fn digits_join(n: Int, high: Int, low: Int, power: Int) {
  require n >= 0, high >= 0, low >= 0, power == Int(10).power(low)
  decreases low
  claim digits_of(n, high + low) == digits_of(n / power, high) + digits_of(n % power, low)

  if low > 0 {
    lower = Int(10).power(low - 1)
    digits_join(n / 10, high, low - 1, lower)
    divides_in_steps(n, lower)
  }
}

proof fn divides_in_steps(n: Int, lower: Int) {
  require n >= 0, lower >= 1
  claim n / 10 / lower == n / (10 * lower)
  claim n % (10 * lower) / 10 == n / 10 % lower and n % (10 * lower) % 10 == n % 10

  prove n == (n / 10 / lower) * (10 * lower) + (10 * (n / 10 % lower) + n % 10)
  prove n / 10 / lower == n / (10 * lower)
}
