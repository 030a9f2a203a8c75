// Why rounding finds the nearest of all doubles.
part of double

proof fn rounds_to_nearest(significand: u64, scale: Scale, other: u64) {
  require other <= infinity
  claim is_preferred(round_magnitude(significand, scale).bits, other, significand, scale)

  bits = round_magnitude(significand, scale).bits
  unit = min(scale, min_scale)
  number = in_units(Exact { significand, scale }, unit)
  rival = Exact.of_double(other)
  near = in_units(Exact.of_double(bits), unit)
  spacing = max(scale + significand.bit_width() - precision, min_scale)
  if significand == 0 {
    // Zero is a double.
    prove near == 0 and number == 0
  } else if spacing > max_scale {
    // The number is at least 2^1024, which is what infinity counts as.
    reaches_its_binade(significand, scale, spacing, unit)
    prove bits == infinity and near == (1 << 52) * (1 << (max_scale + 1 - unit))
  } else {
    steps = drop_bits(significand, spacing - scale).0
    step = 1 << (spacing - unit)
    packs_its_steps(significand, scale, spacing, unit)
    steps_are_nearest(steps, significand, scale, spacing, unit)
    if rival.scale >= spacing {
      // The rival is a whole number of steps too.
      shift_of_sum(rival.scale - spacing, spacing - unit)
      others = rival.significand * (1 << (rival.scale - spacing))
      no_multiple_is_nearer(steps, number, step, others)
    } else {
      // The rival is below a power of two that the number reaches.
      reaches_its_binade(significand, scale, spacing, unit)
    }
  }
}

proof fn packs_its_steps(significand: u64, scale: Scale, spacing: Int, unit: Int) {
  require significand != 0, unit <= min_scale, spacing <= max_scale
  require spacing == max(scale + significand.bit_width() - precision, min_scale)

  spec bits = round_magnitude(significand, scale).bits
  spec steps = drop_bits(significand, spacing - scale).0
  claim in_units(Exact.of_double(bits), unit) == steps * (1 << (spacing - unit))
  claim bits % 2 == steps % 2

  prove steps <= 1 << 53 and (spacing == min_scale or steps >= 1 << 52)
  prove bits == (spacing - min_scale) * (1 << 52) + steps
  written = Exact.of_double(bits)
  if steps == 1 << 53 {
    // Rounding up carried into the exponent.
    prove written.significand == 1 << 52 and written.scale == spacing + 1
  }
}

proof fn steps_are_nearest(steps: Int, significand: u64, scale: Int, spacing: Int, unit: Int) {
  require unit <= scale, unit <= spacing
  require if spacing <= scale {
    steps == significand * (1 << (scale - spacing))
  } else {
    is_nearest_even(steps, significand, 1 << (spacing - scale))
  }

  claim is_nearest_even(steps, significand * (1 << (scale - unit)), 1 << (spacing - unit))

  if spacing <= scale {
    prove steps * (1 << (spacing - unit)) == significand * (1 << (scale - unit))
  } else {
    shift_of_sum(spacing - scale, scale - unit)
  }
}

proof fn no_multiple_is_nearer(steps: Int, n: Int, step: Int, others: Int) {
  require step > 0, is_nearest_even(steps, n, step)
  claim steps == others
    or distance(steps * step, n) < distance(others * step, n)
    or (distance(steps * step, n) == distance(others * step, n) and steps % 2 == 0)
}

proof fn reaches_its_binade(significand: u64, scale: Scale, spacing: Int, unit: Int) {
  require significand != 0, unit <= scale, unit <= spacing
  require spacing == scale + significand.bit_width() - precision
  claim significand * (1 << (scale - unit)) >= (1 << 52) * (1 << (spacing - unit))

  shift_of_sum(significand.bit_width() - 1, scale - unit)
  shift_of_sum(52, spacing - unit)
}

pub proof fn twos_cancel(n: Int, count: Int, scale: Int) {
  require n != 0, count >= 0
  decreases count
  claim in_lowest_terms(n * (1 << count), scale) == in_lowest_terms(n, scale + count)

  if count > 0 { twos_cancel(n, count - 1, scale + 1) }
}

pub proof fn has_odd_part(odd: Int, count: Int, scale: Int) {
  require odd % 2 != 0, count >= 0
  claim in_lowest_terms(odd * (1 << count), scale)
    == signed_decimal(odd) + "*2^".bytes + signed_decimal(scale + count)

  twos_cancel(odd, count, scale)
}

pub proof fn error_in_any_units(number: Exact, bits: u64, unit: Int) {
  spec written = Exact.of_double(bits)

  require unit <= number.scale, unit <= written.scale
  require signed_units(written, unit) != signed_units(number, unit)

  claim error_text(number, bits)
    == in_lowest_terms(signed_units(written, unit) - signed_units(number, unit), unit)

  coarse = min(number.scale, written.scale)
  error = signed_units(written, coarse) - signed_units(number, coarse)
  shift_of_sum(number.scale - coarse, coarse - unit)
  shift_of_sum(written.scale - coarse, coarse - unit)
  prove error * (1 << (coarse - unit)) == signed_units(written, unit) - signed_units(number, unit)
  twos_cancel(error, coarse - unit, unit)
}

pub proof fn error_of_zero(number: Exact, bits: u64) {
  require number.significand != 0, Exact.of_double(bits).significand == 0
  claim error_text(number, bits)
    == exact_text(Exact { ..number, is_negative: not number.is_negative })

  unit = min(number.scale, Exact.of_double(bits).scale)
  twos_cancel(-signed_units(number, number.scale), number.scale - unit, unit)
}

// A number that's rounded to a double has bits below that double's last.
pub proof fn rounding_drops_bits(number: Exact) {
  spec converted = number.to_double()
  spec written = Exact.of_double(converted.bits)
  claim converted.outcome is :exact or number.significand != 0
  claim if converted.outcome is :underflow { written.significand == 0 }
  claim if converted.outcome is :rounded {
    written.significand != 0
      and written.is_negative == number.is_negative
      and written.scale > number.scale
      and written.significand * (1 << (written.scale - number.scale)) != number.significand
  }

  magnitude = round_magnitude(number.significand, number.scale)
  prove converted.bits % sign_bit == magnitude.bits and converted.outcome == magnitude.outcome
  prove written.significand == Exact.of_double(magnitude.bits).significand
    and written.scale == Exact.of_double(magnitude.bits).scale
}

// A larger number is never rounded to a smaller double. Both are compared in any common unit.
pub proof fn rounding_keeps_order(a: Exact, b: Exact, unit: Int) {
  require unit <= min(a.scale, b.scale), unit <= min_scale, in_units(a, unit) <= in_units(b, unit)

  spec first = round_magnitude(a.significand, a.scale).bits
  spec second = round_magnitude(b.significand, b.scale).bits
  claim first <= second

  if first > second {
    doubles_rise(second, first, unit)
    is_preferred_in_any_units(a, second, unit)
    is_preferred_in_any_units(b, first, unit)

    // So it's a tie that both won, but the double after `second` is nearer than either.
    prove first % 2 == 0 and second % 2 == 0
    doubles_rise(second, second + 1, unit)
    doubles_rise(second + 1, first, unit)
    is_preferred_in_any_units(a, second + 1, unit)
  }
}

proof fn doubles_rise(lower: u64, higher: u64, unit: Int) {
  require lower < higher <= infinity, unit <= min_scale
  claim in_units(Exact.of_double(lower), unit) < in_units(Exact.of_double(higher), unit)

  (a, b) = (Exact.of_double(lower), Exact.of_double(higher))
  prove (a.scale == b.scale and a.significand < b.significand)
    or (a.scale < b.scale and b.significand >= 1 << 52)
}

proof fn is_preferred_in_any_units(number: Exact, other: u64, unit: Int) {
  require other <= infinity, unit <= number.scale, unit <= min_scale

  spec chosen = round_magnitude(number.significand, number.scale).bits
  spec near = in_units(Exact.of_double(chosen), unit)
  spec far = in_units(Exact.of_double(other), unit)
  claim is_nearer(near, far, in_units(number, unit), chosen % 2 == 0)

  coarse = min(number.scale, min_scale)
  rounds_to_nearest(number.significand, number.scale, other)
  changes_units(number, coarse, unit)
  changes_units(Exact.of_double(chosen), coarse, unit)
  changes_units(Exact.of_double(other), coarse, unit)
  scaling_keeps_nearer(
    in_units(Exact.of_double(chosen), coarse),
    in_units(Exact.of_double(other), coarse),
    in_units(number, coarse),
    chosen % 2 == 0,
    1 << (coarse - unit),
  )
}

proof fn changes_units(number: Exact, coarse: Int, fine: Int) {
  require fine <= coarse <= number.scale
  claim in_units(number, fine) == in_units(number, coarse) * (1 << (coarse - fine))
}

proof fn scaling_keeps_nearer(near: Int, far: Int, number: Int, wins_ties: Bool, factor: Int) {
  require factor > 0, is_nearer(near, far, number, wins_ties)
  claim is_nearer(near * factor, far * factor, number * factor, wins_ties)
}
