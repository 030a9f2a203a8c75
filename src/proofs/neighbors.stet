// Why a stored span has the figure and its neighbors, and why its 24-bit neighbors are found.
part of figure

import ../double { in_units }

proof fn powers_are_shifts(n: Int) {
  require n >= 0
  decreases n
  claim big.power(2, n) == 1 << n

  if n > 0 { powers_are_shifts(n - 1) }
}

proof fn brackets_the_figure(figure: Figure, fixed: Int, is_whole: Bool, low: Exact, high: Exact) {
  require low.scale >= -fixed_places, low.scale <= 1 << 39

  spec step = 1 << (fixed_places + low.scale)

  require fixed == figure.numerator() / figure.denominator(),
    is_whole == (figure.numerator() % figure.denominator() == 0)
  require low.significand == fixed / step
  require high == if is_whole and fixed % step == 0 { low } else { next_up(low) }

  claim figure.excess(low.significand, low.scale)
    <= 0
    <= figure.excess(high.significand, high.scale)
  claim high.scale >= low.scale

  divides_twice(figure.numerator(), figure.denominator(), step)
  shift_of_sum(64, fixed_places + low.scale)
  prove next_up(low).significand * (1 << (fixed_places + next_up(low).scale))
    == (low.significand + 1) * step
}

proof fn divides_twice(n: Int, divisor: Int, step: Int) {
  require n >= 0, divisor > 0, step > 0

  spec cut = n / divisor / step
  claim cut * step * divisor <= n < (cut + 1) * step * divisor
  claim (cut * step * divisor == n) == (n % divisor == 0 and n / divisor % step == 0)
}

proof fn span_has_the_figure(figure: Figure, low: Exact, high: Exact, number: Exact) {
  require figure.digits.value() != 0,
    figure.is_value_of(number),
    not low.is_negative,
    not high.is_negative
  require low.scale >= -fixed_places, high.scale >= -fixed_places
  require figure.excess(low.significand, low.scale)
    <= 0
    <= figure.excess(high.significand, high.scale)
  claim figure.span_between(low, high).has(F64.from_bits(number.to_double().bits))

  unit = -fixed_places
  double.rounding_keeps_order(low, number, unit)
  double.rounding_keeps_order(number, high, unit)
  magnitude = double.round_magnitude(number.significand, number.scale).bits
  floats_keep_order(low.to_double().bits, magnitude)
  floats_keep_order(magnitude, high.to_double().bits)
}

proof fn floats_keep_order(a: u64, b: u64) {
  require a <= b <= double.infinity
  claim F64.from_bits(a) <= F64.from_bits(b)
  claim -F64.from_bits(b) <= F64.from_bits(a | double.sign_bit)
    and F64.from_bits(b | double.sign_bit) <= -F64.from_bits(a)
}

proof fn finds_its_exponent(
  figure: Figure,
  layout: Layout,
  fixed: Int,
  is_whole: Bool,
  length: Int,
  exponent: Int,
  below: u64,
) {
  require figure.falls_after(below, layout, exponent),
    1 <= length <= 1 << 54,
    1 << (length - 1) <= fixed < 1 << length
  require fixed == figure.numerator() / figure.denominator(),
    is_whole == (figure.numerator() % figure.denominator() == 0)

  spec scale = layout.scale(exponent)
  claim scale >= -fixed_places and finest_scale(layout, length - fixed_places) == scale
  claim fixed / (1 << (fixed_places + scale)) == below
  claim not is_whole
    or (fixed % (1 << (fixed_places + scale)) != 0 and fixed % (1 << (length - 1)) != 0)

  unfold figure.falls_after(below, layout, exponent)
  count = fixed_places + scale
  step = 1 << count
  cut = fixed / step
  prove cut * (step * figure.denominator()) < (below + 1) * (step * figure.denominator())
  prove below * (step * figure.denominator()) < (cut + 1) * (step * figure.denominator())
  has_length(fixed, length, count, layout.precision() - layout.digit_width, layout.precision())
  normalizes_at(layout, exponent, length - fixed_places)
}

// Cutting off the figure's fixed places at this scale gives `cut`, and shows whether that's exact.
spec fn Figure.cuts_at(self, fixed: Int, is_whole: Bool, cut: Int, scale: Int) -> Bool {
  scale >= -fixed_places
    and fixed / (1 << (fixed_places + scale)) == cut
    and (is_whole and fixed % (1 << (fixed_places + scale)) == 0) == (@excess(cut, scale) == 0)
}

proof fn finds_its_single(
  figure: Figure,
  layout: Layout,
  fixed: Int,
  is_whole: Bool,
  length: Int,
  exponent: Int,
  below: u64,
) {
  require figure.cuts_to_single(below, layout, exponent)
  require 0 <= length <= 1 << 54, fixed < big.power(2, length)
  require length == 0 or big.power(2, length - 1) <= fixed
  require fixed == figure.numerator() / figure.denominator(),
    is_whole == (figure.numerator() % figure.denominator() == 0)

  spec scale = layout.scale(exponent) + layout.precision() - 24
  claim normal_exponent(layout, length - fixed_places) == exponent
  claim figure.cuts_at(fixed, is_whole, below, scale)

  step = 1 << (fixed_places + scale)
  cut = fixed / step
  divides_twice(figure.numerator(), figure.denominator(), step)
  prove cut * (step * figure.denominator()) < (below + 1) * (step * figure.denominator())
  prove below * (step * figure.denominator()) < (cut + 1) * (step * figure.denominator())
  prove cut == below and length >= 1
  powers_are_shifts(length)
  has_length(fixed, length, fixed_places + scale, 24 - layout.digit_width, 24)
  normalizes_at(layout, exponent, length - fixed_places)
}

proof fn has_length(n: Int, length: Int, count: Int, least: Int, most: Int) {
  require length >= 1, count >= 0, 0 <= least <= most, 1 << (length - 1) <= n < 1 << length
  require 1 << least <= n / (1 << count) < 1 << most
  claim count + least < length <= count + most

  shift_of_sum(least, count)
  shift_of_sum(most, count)
}

proof fn normalizes_at(layout: Layout, exponent: Int, width: Int) {
  require layout.min_exponent() < exponent <= layout.max_exponent()
  require -layout.digit_width < width - layout.precision() - layout.scale(exponent) <= 0
  claim normal_exponent(layout, width) == exponent
  claim finest_scale(layout, width) == layout.scale(exponent)

  prove layout.scale(exponent) == layout.scale(0) + exponent * layout.digit_width
  prove (width - layout.precision() - layout.scale(0)).ceil_div(layout.digit_width) == exponent
}
