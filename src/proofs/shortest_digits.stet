// Why the digits that are chosen for a double are nearer to it than to any other.
part of shortest

spec fn ten_to(n: Int) -> Int { Int(10).power(n) }

// What's spelled for a double.
spec fn number_of(bits: u64) -> u64 {
  opaque

  spaced_digits(bits, decimal_places(bits), powers_of_five[Int(decimal_places(bits))])
}

// The number has the double's whole part, a zero, and then one more place than `decimal_places`.
proof fn digits_are_near(bits: u64) {
  require is_in_range(bits)

  spec places = Int(decimal_places(bits))
  spec whole = number_of(bits) / (100 * ten_to(places))
  spec fraction = number_of(bits) % (100 * ten_to(places))
  claim number_of(bits) < 1_000_000_000_000_000_000 and fraction < 10 * ten_to(places)
  claim is_nearest(
    whole * (10 * ten_to(places)) + fraction,
    10 * ten_to(places),
    Exact.of_double(bits),
  )

  binary = binary_places(bits)
  significand = (bits & low_52) | (1 << 52)
  prove Exact.of_double(bits).significand == significand
    and Exact.of_double(bits).scale == -Int(binary)
  prove 1 <= binary <= max_binary_places
    and 1 << 52 <= significand < 1 << 53
    and bits & ~sign_bit != 0
  power = powers_of_five[places]
  tens = ten_to(places)
  spacing = spacing_of(binary, u64(places), power)
  spacing_is_in_range(binary, u64(places))
  (units, rest) = wide_product(significand, spacing)
  last = last_digit(rest, spacing)
  midpoint_is_not_whole(binary, u64(places), significand, units, rest)

  // With its last digit, the decimal is less than half the spacing from the double.
  prove -5 * spacing < last * (1 << 52) - 10 * rest < 5 * spacing
  integer = significand >> Int(min(binary, 63))
  step = 1 << Int(binary)
  decimal = 10 * units + last
  prove significand > 1 << 52 or rest == 0
  in_other_units(significand, spacing, step, tens, decimal)
  keeps_whole_part(significand, spacing, step, tens, units, rest, decimal, integer)
  spare_zero_is_added(integer, units, last, u64(places), power, tens)
  splits_at(number_of(bits), 100 * tens, integer, decimal - integer * (10 * tens))
}

proof fn spacing_is_in_range(binary: u64, places: u64) {
  require 1 <= binary <= max_binary_places, places == (binary * 1233) >> 12

  spec power = powers_of_five[Int(places)]
  spec spacing = spacing_of(binary, places, power)
  claim places <= 20 and power * (1 << Int(places)) == ten_to(Int(places))
  claim spacing * (1 << Int(binary)) == ten_to(Int(places)) * (1 << 52)
  claim spacing < 1 << 52 < 10 * spacing and spacing % 2 == 0
  claim spacing == power * (1 << (52 + places - binary)) and power % 2 == 1 and places < binary

  cases binary
}

proof fn midpoint_is_not_whole(binary: u64, places: u64, significand: u64, units: u64, rest: u64) {
  require 1 <= binary <= max_binary_places, places == (binary * 1233) >> 12

  spec spacing = spacing_of(binary, places, powers_of_five[Int(places)])

  require units * (1 << 52) + rest == significand * spacing

  claim 2 * rest + spacing != 1 << 53

  spacing_is_in_range(binary, places)
  odd = (2 * significand + 1) * powers_of_five[Int(places)]
  odd_times_odd(significand, powers_of_five[Int(places)] / 2)
  count = 52 + places - binary
  prove 0 <= count < 52 and odd % 2 == 1
  shift_of_sum(count, 52 - count)
  if 2 * rest + spacing == 1 << 53 {
    prove odd * (1 << count) == (2 * ((units + 1) * (1 << (52 - count)))) * (1 << count)
  }
}

proof fn odd_times_odd(a: Int, b: Int) {
  require a >= 0, b >= 0
  claim ((2 * a + 1) * (2 * b + 1)) % 2 == 1
}

proof fn in_other_units(significand: Int, spacing: Int, step: Int, tens: Int, decimal: Int) {
  spec error = decimal * (1 << 52) - 10 * (significand * spacing)
  spec scaled = decimal * step - significand * (10 * tens)

  require step > 0, spacing * step == tens * (1 << 52), -5 * spacing < error < 5 * spacing

  claim -5 * tens < scaled < 5 * tens and (error != 0 or scaled == 0)
}

proof fn keeps_whole_part(
  significand: Int,
  spacing: Int,
  step: Int,
  tens: Int,
  units: Int,
  rest: Int,
  decimal: Int,
  whole: Int,
) {
  require step > 0, spacing > 0, tens > 0, spacing * step == tens * (1 << 52), 0 <= rest < 1 << 52
  require units * (1 << 52) + rest == significand * spacing,
    whole * step <= significand < (whole + 1) * step
  require decimal * step - significand * (10 * tens) < 5 * tens
  claim whole * tens <= units and decimal < (whole + 1) * (10 * tens)

  prove (whole * step) * spacing <= significand * spacing
}

proof fn spare_zero_is_added(
  whole: u64,
  units: u64,
  last: u64,
  places: u64,
  power: u64,
  tens: Int,
) {
  require places <= 20,
    power * (1 << Int(places)) == tens,
    whole * tens <= units < 1 << 53,
    last <= 10
  claim with_spare_zero(whole, units, last, places, power)
    == 10 * units + last + 90 * (whole * tens)
}

proof fn splits_at(n: Int, divisor: Int, quotient: Int, remainder: Int) {
  require quotient >= 0, 0 <= remainder < divisor, n == quotient * divisor + remainder
  claim n / divisor == quotient and n % divisor == remainder
}
