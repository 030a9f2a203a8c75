// Why a stored span has the figure and its neighbors, and why its 24-bit neighbors are found.
part of figure

import ../double { in_units }

spec fn Binary.is_of(self, figure: Figure) -> Bool {
  @fixed.value() == figure.numerator() / figure.denominator()
    and @is_whole == (figure.numerator() % figure.denominator() == 0)
}

spec fn Cut.is_of(self, binary: Binary) -> Bool {
  if @low.is_negative or @low.scale < -fixed_places { return false }
  step = 1 << (fixed_places + @low.scale)
  @low.significand == binary.fixed.value() / step
    and @is_held == (binary.is_whole and binary.fixed.value() % step == 0)
}

// What `stored_span` claims follows from how it made its cut.
proof fn cut_gives_the_span(figure: Figure, layout: Layout, binary: Binary, cut: Cut) {
  require figure.digits.value() != 0, binary.is_of(figure), cut.is_of(binary)
  require cut.low.scale <= 1 << 39

  claim every number: Exact {
    if figure.is_value_of(number) {
      figure.span_between(cut.low, cut.high()).has(F64.from_bits(number.to_double().bits))
    }
  } by {
    brackets_the_figure(figure, binary, cut)
    span_has_the_figure(figure, cut.low, cut.high(), number)
  }

  claim every exponent in layout.min_exponent()..=layout.max_exponent() {
    every below: u64 {
      if figure.falls_after(below, layout, exponent) {
        exponent > layout.min_exponent()
          and not binary.is_power_of_two()
          and normal_exponent(layout, binary.width()) == exponent
          and (cut.low.scale != layout.scale(exponent)
            or (cut.low.significand == below and not cut.is_held))
      }
    }
  } by {
    finds_its_exponent(figure, layout, binary, exponent, below)
  }
}

// The same for `single_neighbors`.
proof fn cut_gives_the_single(figure: Figure, layout: Layout, binary: Binary, cut: Cut) {
  require binary.is_of(figure), cut.is_of(binary)

  claim every exponent in layout.min_exponent()..=layout.max_exponent() {
    every below: u64 {
      if figure.cuts_to_single(below, layout, exponent) {
        scale = layout.scale(exponent) + layout.precision() - 24
        normal_exponent(layout, binary.width()) == exponent
          and (cut.low.scale != scale
            or (cut.low.significand == below and cut.is_held == (figure.excess(below, scale) == 0)))
      }
    }
  } by {
    finds_its_single(figure, layout, binary, exponent, below)
  }
}

proof fn powers_are_shifts(n: Int) {
  require n >= 0
  decreases n
  claim big.power(2, n) == 1 << n

  if n > 0 { powers_are_shifts(n - 1) }
}

proof fn brackets_the_figure(figure: Figure, binary: Binary, cut: Cut) {
  require binary.is_of(figure), cut.is_of(binary), cut.low.scale <= 1 << 39

  spec low = cut.low
  spec high = cut.high()
  claim figure.excess(low.significand, low.scale)
    <= 0
    <= figure.excess(high.significand, high.scale)
  claim high.scale >= low.scale

  step = 1 << (fixed_places + low.scale)
  divides_twice(figure.numerator(), figure.denominator(), step)
  shift_of_sum(64, fixed_places + low.scale)
  prove next_up(low).significand * (1 << (fixed_places + next_up(low).scale))
    == (low.significand + 1) * step
}

proof fn divides_twice(n: Int, divisor: Int, step: Int) {
  require n >= 0, divisor > 0, step > 0

  spec cut = n / divisor / step
  claim cut * step * divisor <= n < (cut + 1) * step * divisor
  claim (cut * step * divisor == n) == (n % divisor == 0 and n / divisor % step == 0)
}

proof fn span_has_the_figure(figure: Figure, low: Exact, high: Exact, number: Exact) {
  require figure.digits.value() != 0,
    figure.is_value_of(number),
    not low.is_negative,
    not high.is_negative
  require low.scale >= -fixed_places, high.scale >= -fixed_places
  require figure.excess(low.significand, low.scale)
    <= 0
    <= figure.excess(high.significand, high.scale)
  claim figure.span_between(low, high).has(F64.from_bits(number.to_double().bits))

  unit = -fixed_places
  double.rounding_keeps_order(low, number, unit)
  double.rounding_keeps_order(number, high, unit)
  magnitude = double.round_magnitude(number.significand, number.scale).bits
  floats_keep_order(low.to_double().bits, magnitude)
  floats_keep_order(magnitude, high.to_double().bits)
}

proof fn floats_keep_order(a: u64, b: u64) {
  require a <= b <= double.infinity
  claim F64.from_bits(a) <= F64.from_bits(b)
  claim -F64.from_bits(b) <= F64.from_bits(a | double.sign_bit)
    and F64.from_bits(b | double.sign_bit) <= -F64.from_bits(a)
}

proof fn finds_its_exponent(
  figure: Figure,
  layout: Layout,
  binary: Binary,
  exponent: Int,
  below: u64,
) {
  require figure.falls_after(below, layout, exponent), binary.is_of(figure)

  spec fixed = binary.fixed.value()
  spec length = binary.fixed.bit_length()
  spec scale = layout.scale(exponent)
  claim scale >= -fixed_places and normal_exponent(layout, length - fixed_places) == exponent
  claim fixed / (1 << (fixed_places + scale)) == below
  claim not binary.is_whole
    or (fixed % (1 << (fixed_places + scale)) != 0 and fixed % (1 << (length - 1)) != 0)

  unfold figure.falls_after(below, layout, exponent)
  count = fixed_places + scale
  step = 1 << count
  cut = fixed / step
  prove cut * (step * figure.denominator()) < (below + 1) * (step * figure.denominator())
  prove below * (step * figure.denominator()) < (cut + 1) * (step * figure.denominator())
  powers_are_shifts(length)
  has_length(fixed, length, count, layout.precision() - layout.digit_width, layout.precision())
  normalizes_at(layout, exponent, length - fixed_places)
}

proof fn finds_its_single(
  figure: Figure,
  layout: Layout,
  binary: Binary,
  exponent: Int,
  below: u64,
) {
  require figure.cuts_to_single(below, layout, exponent), binary.is_of(figure)

  spec fixed = binary.fixed.value()
  spec length = binary.fixed.bit_length()
  spec scale = layout.scale(exponent) + layout.precision() - 24
  spec step = 1 << (fixed_places + scale)
  claim normal_exponent(layout, length - fixed_places) == exponent and fixed / step == below
  claim (binary.is_whole and fixed % step == 0) == (figure.excess(below, scale) == 0)

  cut = fixed / step
  divides_twice(figure.numerator(), figure.denominator(), step)
  prove cut * (step * figure.denominator()) < (below + 1) * (step * figure.denominator())
  prove below * (step * figure.denominator()) < (cut + 1) * (step * figure.denominator())
  prove cut == below and length >= 1
  powers_are_shifts(length)
  has_length(fixed, length, fixed_places + scale, 24 - layout.digit_width, 24)
  normalizes_at(layout, exponent, length - fixed_places)
}

proof fn has_length(n: Int, length: Int, count: Int, least: Int, most: Int) {
  require length >= 1, count >= 0, 0 <= least <= most, 1 << (length - 1) <= n < 1 << length
  require 1 << least <= n / (1 << count) < 1 << most
  claim count + least < length <= count + most

  shift_of_sum(least, count)
}

proof fn normalizes_at(layout: Layout, exponent: Int, width: Int) {
  require layout.min_exponent() < exponent <= layout.max_exponent()
  require -layout.digit_width < width - layout.precision() - layout.scale(exponent) <= 0
  claim normal_exponent(layout, width) == exponent
}
