// Why the text has the digits that were chosen.
part of shortest

import ../digits { in_ascii }

spec fn magnitude_text(bits: u64) -> [u8] {
  opaque

  if bits == double.nan { return [] }
  if not is_covered(bits) { return double.standard_text(bits & ~sign_bit) }
  laid_out(digits_of(number_of(bits), digits.width), 22 - Int(decimal_places(bits)))
}

// The digits with a point in place of the spare zero, and without the zeros at either end.
spec fn laid_out(spelled: [u8], point: Int) -> [u8] {
  require spelled.size == digits.width, 2 <= point <= 22

  whole = in_ascii(spelled[min(point - 1, if spelled[6] != 0 { 6 } else { 7 })..point])
  fraction = spelled[point + 1..]
  kept = significant_size(fraction)
  if kept == 0 { whole } else { whole + ['.'] + in_ascii(fraction[..kept]) }
}

spec fn significant_size(fraction: [u8]) -> Int {
  claim 0 <= result <= fraction.size and (result == 0 or fraction[result - 1] != 0)
  claim every i in result..fraction.size { fraction[i] == 0 }

  if fraction.last() == 0 { significant_size(fraction[..fraction.size - 1]) } else { fraction.size }
}

proof fn punctuates_its_digits(bits: u64, spelled: Triple) {
  require is_covered(bits), bytes_in(spelled) == digits_of(number_of(bits), digits.width)

  spec text = punctuated(bits, decimal_places(bits), spelled)
  claim text.1 <= digits.width and bytes_in(text.0)[..text.1] == magnitude_text(bits)

  if bits != double.nan {
    point = 22 - Int(decimal_places(bits))
    has_spare_zero(bits)
    all = bytes_in(spelled)
    puts_the_point(spelled, point)
    prove (spelled.0 & (0xff << 48) != 0) == (all[6] != 0)
    start = min(point - 1, if all[6] != 0 { 6 } else { 7 })
    end = max(point, Int(end_of_digits(spelled)))
    marked = bytes_in(with_point(spelled, u64(point)))
    prove marked[start..end] == laid_out(all, point)
  }
}

proof fn puts_the_point(spelled: Triple, point: Int) {
  require 0 <= point < digits.width, bytes_in(spelled)[point] == 0
  claim every i in 0..digits.width {
    bytes_in(with_point(spelled, u64(point)))[i]
      == if i == point { '.' } else { bytes_in(spelled)[i] | '0' }
  }

  digits.zeros_make_ascii(spelled.0)
  digits.zeros_make_ascii(spelled.1)
  digits.zeros_make_ascii(spelled.2)
  word = if point < 8 { spelled.0 } else if point < 16 { spelled.1 } else { spelled.2 }
  digits.marks_a_zero(word, point % 8, 2)
}

proof fn has_spare_zero(bits: u64) {
  require is_covered(bits), bits != double.nan

  spec places = Int(decimal_places(bits))
  spec number = number_of(bits)
  spec whole = number / (100 * ten_to(places))
  spec fraction = number % (100 * ten_to(places))
  claim digits_of(number, digits.width)
    == digits_of(whole, 22 - places) + [0] + digits_of(fraction, places + 1)

  if is_in_range(bits) { digits_are_near(bits) } else { zero_has_no_digits(bits) }
  prove ten_to(places + 1) == 10 * ten_to(places) and ten_to(places + 2) == 100 * ten_to(places)
  digits.digits_join(number, 22 - places, places + 2, 100 * ten_to(places))
  digits.digits_join(fraction, 1, places + 1, 10 * ten_to(places))
  splits_at(fraction, 10 * ten_to(places), 0, fraction)
}

proof fn zero_has_no_digits(bits: u64) {
  require bits & ~sign_bit == 0
  claim number_of(bits) == 0 and decimal_places(bits) == 20
}

proof fn zero_is_one_digit(bits: u64) {
  require bits & ~sign_bit == 0
  claim laid_out(digits_of(number_of(bits), digits.width), 22 - Int(decimal_places(bits))) == ['0']

  zero_has_no_digits(bits)
  digits.leads_with_zeros(0, digits.width, 0)
}

proof fn lays_out_its_number(bits: u64) {
  require is_in_range(bits)

  spec places = Int(decimal_places(bits))
  spec spelled = digits_of(number_of(bits), digits.width)
  claim is_decimal_for(laid_out(spelled, 22 - places), Exact.of_double(bits))

  digits_are_near(bits)
  has_spare_zero(bits)
  point = 22 - places
  whole = number_of(bits) / (100 * ten_to(places))
  fraction = number_of(bits) % (100 * ten_to(places))
  prove ten_to(places + 1) == 10 * ten_to(places) and ten_to(places + 2) == 100 * ten_to(places)
  prove spelled[..point] == digits_of(whole, point)
    and spelled[point + 1..] == digits_of(fraction, places + 1)

  // Only zeros are left out in front.
  start = min(point - 1, if spelled[6] != 0 { 6 } else { 7 })
  digits.powers_multiply(point, places + 2)
  prove whole * (100 * ten_to(places)) < ten_to(point) * (100 * ten_to(places))
  digits.trimming_keeps_value(spelled[..point], start, point)
  front = in_ascii(spelled[start..point])
  prove value_of_digits(front, 10) == whole

  // And only zeros at the end.
  kept = significant_size(spelled[point + 1..])
  digits.digits_have_value(fraction, places + 1)
  digits.trimming_keeps_value(spelled[point + 1..], 0, kept)
  back = in_ascii(spelled[point + 1..][..kept])
  dropped = ten_to(places + 1 - kept)
  prove value_of_digits(back, 10) * dropped == fraction

  digits.values_join(front, back)
  digits.powers_multiply(kept, places + 1 - kept)
  value = value_of_digits(front + back, 10)
  prove ten_to(kept) * dropped == 10 * ten_to(places)
  prove value * dropped == whole * (ten_to(kept) * dropped) + fraction
  common_factor_is_ignored(value, ten_to(kept), dropped, Exact.of_double(bits))
  digits.ascii_has_digits(spelled[start..point])
  digits.ascii_has_digits(spelled[point + 1..][..kept])
}

proof fn common_factor_is_ignored(n: Int, divisor: Int, factor: Int, number: Exact) {
  require factor > 0, is_nearest(n * factor, divisor * factor, number)
  claim is_nearest(n, divisor, number)
}
