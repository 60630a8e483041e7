// Why the series for ln bounds the logarithm. Its argument z = top / bottom stands for the ratio
// (1 + z) / (1 - z). Each time that the ratio grows by one step of a grid, the sum of any number of
// terms rises by at most one step, and with its last term taken twice, by at least one.
part of logarithm

spec fn odd_product(count: Int) -> Int {
  claim result >= 1

  if count <= 0 { 1 } else { odd_product(count - 1) * (2 * count - 1) }
}

// The top of 1 + z^2 + z^4 + ..., which is half of the series' slope.
spec fn slope(top: Int, bottom: Int, count: Int) -> Int {
  if count <= 0 { return 0 }

  slope(top, bottom, count - 1) * bottom * bottom + power(top, 2 * count - 2)
}

proof fn two_more_factors(base: Int, n: Int) {
  require n >= 0
  claim power(base, n + 2) == power(base, n) * base * base
}

proof fn slope_is_geometric(top: Int, bottom: Int, count: Int) {
  require count >= 0
  claim slope(top, bottom, count) * (bottom * bottom - top * top)
    == power(bottom, 2 * count) - power(top, 2 * count)
  decreases count

  if count > 0 { slope_is_geometric(top, bottom, count - 1) }
}

proof fn ln_terms_in_closed_form(top: Int, bottom: Int, count: Int) {
  terms = ln_terms(top, bottom, count)

  require count >= 1

  claim terms.denominator == power(bottom, 2 * count - 1) * odd_product(count)
  claim terms.last_term == 2 * power(top, 2 * count - 1) * odd_product(count - 1)
  claim if top == 0 { terms.sum == 0 and terms.last_term == 0 }

  decreases count

  if count > 1 { ln_terms_in_closed_form(top, bottom, count - 1) }
}

proof fn ln_terms_scale(top: Int, bottom: Int, count: Int, scale: Int) {
  require count >= 1
  claim ln_terms(top * scale, bottom * scale, count)
    == scaled(ln_terms(top, bottom, count), power(scale, 2 * count - 1))
  decreases count

  if count > 1 {
    ln_terms_scale(top, bottom, count - 1, scale)
    two_more_factors(scale, 2 * count - 3)
  }
}

spec fn scaled(terms: Terms, scale: Int) -> Terms {
  Terms {
    sum: terms.sum * scale,
    last_term: terms.last_term * scale,
    denominator: terms.denominator * scale,
  }
}

proof fn ln_sum_rises_between_slopes(a: Int, b: Int, bottom: Int, count: Int) {
  rise = ln_terms(b, bottom, count).sum - ln_terms(a, bottom, count).sum
  run = 2 * (b - a) * odd_product(count)

  require 0 <= a <= b, count >= 1

  claim run * slope(a, bottom, count) <= rise <= run * slope(b, bottom, count)

  decreases count

  if count > 1 {
    (k, odd) = (count - 1, 2 * count - 1)
    ln_sum_rises_between_slopes(a, b, bottom, k)
    ln_terms_in_closed_form(a, bottom, count)
    ln_terms_in_closed_form(b, bottom, count)

    earlier_rise = ln_terms(b, bottom, k).sum - ln_terms(a, bottom, k).sum
    earlier_run = 2 * (b - a) * odd_product(k)
    power_rise = power(b, odd) - power(a, odd)
    widening = bottom * bottom * odd
    prove rise == earlier_rise * widening + power_rise * (2 * odd_product(k))

    laws.powers_curve_upward(a, b, odd)
    laws.scaling_keeps_order(earlier_run * slope(a, bottom, k), earlier_rise, widening)
    laws.scaling_keeps_order(earlier_rise, earlier_run * slope(b, bottom, k), widening)
    laws.scaling_keeps_order(odd * (b - a) * power(a, odd - 1), power_rise, 2 * odd_product(k))
    laws.scaling_keeps_order(power_rise, odd * (b - a) * power(b, odd - 1), 2 * odd_product(k))
  }
}

// If a ratio grows by a factor of g, the sum rises by at most g - 1.
proof fn ln_sum_rises_slowly(a: Int, b: Int, bottom: Int, count: Int) {
  (before, after) = (ln_terms(a, bottom, count), ln_terms(b, bottom, count))

  require 0 <= a <= b < bottom, count >= 1

  claim after.denominator == before.denominator > 0
  claim (after.sum - before.sum) * ((bottom - b) * (bottom + a))
    <= 2 * bottom * (b - a) * after.denominator

  (rise, run) = (after.sum - before.sum, 2 * (b - a) * odd_product(count))
  ln_terms_in_closed_form(a, bottom, count)
  ln_sum_rises_between_slopes(a, b, bottom, count)
  slope_is_geometric(b, bottom, count)
  big.power_is_nonnegative(b, 2 * count)
  laws.scaling_keeps_order(rise, run * slope(b, bottom, count), bottom * bottom - b * b)
  laws.scaling_keeps_order(0, power(b, 2 * count), run)
  prove rise * (bottom * bottom - b * b) <= run * power(bottom, 2 * count)
  if rise >= 0 { laws.scaling_keeps_order(a, b, rise * (bottom - b)) }
}

// With the last term taken twice, it rises by at least 1 - 1/g.
proof fn padded_ln_sum_rises_quickly(a: Int, b: Int, bottom: Int, count: Int) {
  (before, after) = (ln_terms(a, bottom, count), ln_terms(b, bottom, count))
  rise = after.sum + after.last_term - before.sum - before.last_term

  require 0 <= a <= b, 3 * b <= bottom, bottom > 0, count >= 1

  claim after.denominator == before.denominator > 0
  claim rise * ((bottom + b) * (bottom - a)) >= 2 * bottom * (b - a) * after.denominator

  (odd, run) = (2 * count - 1, 2 * (b - a) * odd_product(count))
  last_slope = power(a, odd - 1)
  padded_slope = slope(a, bottom, count) + last_slope
  ln_terms_in_closed_form(a, bottom, count)
  ln_terms_in_closed_form(b, bottom, count)
  prove rise >= run * padded_slope by {
    ln_sum_rises_between_slopes(a, b, bottom, count)
    laws.powers_curve_upward(a, b, odd)
    laws.scaling_keeps_order(
      odd * (b - a) * last_slope,
      power(b, odd) - power(a, odd),
      2 * odd_product(count - 1),
    )
  }

  prove padded_slope * (bottom * bottom - a * a) >= power(bottom, 2 * count) by {
    slope_is_geometric(a, bottom, count)
    laws.products_keep_order(3 * a, bottom, 3 * a, bottom)
  }

  prove run * power(bottom, 2 * count) == 2 * bottom * (b - a) * after.denominator
  laws.scaling_keeps_order(power(bottom, 2 * count), padded_slope * (bottom * bottom - a * a), run)
  laws.products_keep_order(
    run * padded_slope,
    rise,
    bottom * bottom - a * a,
    (bottom + b) * (bottom - a),
  )
}

spec fn ratio_for(top: Int, bottom: Int) -> Fraction {
  require 0 <= top < bottom

  fraction(bottom + top, bottom - top)
}

// Returns the argument, as (top, scale), whose ratio is smaller by a factor of `step`. Its bottom
// is `scale` times the old one.
spec fn step_down(top: Int, bottom: Int, step: Fraction) -> (Int, Int) {
  (above, below) = ((bottom + top) * step.bottom, (bottom - top) * step.top)
  (bottom * (above - below), above + below)
}

proof fn step_down_divides(top: Int, bottom: Int, step: Fraction) {
  (a, scale) = (step_down(top, bottom, step).0, step_down(top, bottom, step).1)
  (b, wide) = (top * scale, bottom * scale)

  require 0 <= top < bottom, step.top == step.bottom + 1, step.at_most(ratio_for(top, bottom))

  claim scale > 0 and 0 <= a < b < wide
  claim step.times(ratio_for(a, wide)).equals(ratio_for(top, bottom))
  claim (wide - b) * (wide + a) == step.bottom * (2 * wide * (b - a))
  claim (wide + b) * (wide - a) == step.top * (2 * wide * (b - a))

  prove b - a == (bottom + top) * (bottom - top)
}

proof fn short_steps_fit_under_ratio(top: Int, bottom: Int, count: Int, n: Int, steps: Int) {
  terms = ln_terms(top, bottom, count)

  require 0 <= top < bottom, count >= 1, n >= 2, steps >= 0
  require steps * terms.denominator <= n * terms.sum

  claim short_step(n).raised(steps).at_most(ratio_for(top, bottom))

  decreases steps

  if steps > 0 {
    step = short_step(n)
    prove step.at_most(ratio_for(top, bottom)) by {
      ln_terms_in_closed_form(0, bottom, count)
      ln_sum_rises_slowly(0, top, bottom, count)
      laws.scaling_keeps_order(terms.sum * (bottom - top), 2 * top * terms.denominator, bottom)
      laws.scaling_keeps_order(terms.sum * (bottom - top), 2 * top * terms.denominator, n)
      laws.scaling_keeps_order(terms.denominator, n * terms.sum, bottom - top)
    }

    (a, scale) = step_down(top, bottom, step)
    (b, wide) = (top * scale, bottom * scale)
    (before, after) = (ln_terms(a, wide, count), ln_terms(b, wide, count))
    step_down_divides(top, bottom, step)
    prove steps * after.denominator <= n * after.sum by {
      ln_terms_scale(top, bottom, count, scale)
      laws.scaling_keeps_order(
        steps * terms.denominator,
        n * terms.sum,
        power(scale, 2 * count - 1),
      )
    }

    (rise, span) = (after.sum - before.sum, 2 * wide * (b - a))
    ln_sum_rises_slowly(a, b, wide, count)
    big.multiply_both_sides(rise, (wide - b) * (wide + a), n * span)
    prove span > 0
    prove rise * n <= after.denominator

    short_steps_fit_under_ratio(a, wide, count, n, steps - 1)

    fractions.products_keep_order(step, step, step.raised(steps - 1), ratio_for(a, wide))
    fractions.order_is_transitive(
      step.raised(steps),
      step.times(ratio_for(a, wide)),
      ratio_for(top, bottom),
    )
  }
}

proof fn long_steps_reach_ratio(top: Int, bottom: Int, count: Int, n: Int, steps: Int) {
  terms = ln_terms(top, bottom, count)
  padded = terms.sum + terms.last_term

  require 0 <= 3 * top <= bottom, bottom > 0, count >= 1, n >= 2, steps >= 0
  require n * padded <= steps * terms.denominator

  claim ratio_for(top, bottom).at_most(long_step(n).raised(steps))

  decreases steps

  step = long_step(n)
  if steps == 0 {
    ln_terms_in_closed_form(0, bottom, count)
    padded_ln_sum_rises_quickly(0, top, bottom, count)
    laws.scaling_keeps_order(padded, 0, (bottom + top) * bottom)
    laws.scaling_keeps_order(top, 0, 2 * bottom * terms.denominator)
  } else if ratio_for(top, bottom).at_most(step) {
    fractions.power_grows(step, 1, steps)
  } else {
    (a, scale) = step_down(top, bottom, step)
    (b, wide) = (top * scale, bottom * scale)
    (before, after) = (ln_terms(a, wide, count), ln_terms(b, wide, count))
    step_down_divides(top, bottom, step)
    prove n * (after.sum + after.last_term) <= steps * after.denominator by {
      ln_terms_scale(top, bottom, count, scale)
    }

    rise = after.sum + after.last_term - before.sum - before.last_term
    padded_ln_sum_rises_quickly(a, b, wide, count)
    span = 2 * wide * (b - a)
    big.multiply_both_sides(rise, (wide + b) * (wide - a), n * span)
    prove after.denominator <= rise * n by {
      laws.scaling_keeps_order(after.denominator, rise * n, span)
    }

    long_steps_reach_ratio(a, wide, count, n, steps - 1)

    fractions.products_keep_order(step, step, ratio_for(a, wide), step.raised(steps - 1))
    fractions.order_is_transitive(
      ratio_for(top, bottom),
      step.times(ratio_for(a, wide)),
      step.raised(steps),
    )
  }
}

proof fn ln_terms_bound_ln(top: Int, bottom: Int, count: Int, found: Bounds) {
  terms = ln_terms(top, bottom, count)

  require 0 <= 3 * top <= bottom, bottom > 0, count >= 1, terms.are_within(found)

  claim found.holds_ln(ratio_for(top, bottom))

  (ratio, one) = (ratio_for(top, bottom), power(2, found.places))
  (low, high, padded) = (found.lower(), found.upper(), terms.sum + terms.last_term)
  prove every grid: Grid {
    short_step(grid.size()).raised(grid.steps(low)).at_most(ratio)
  } by {
    short_steps_fit_under_ratio(top, bottom, count, grid.size(), grid.steps(low))
  }

  prove every grid: Grid {
    ratio.at_most(long_step(grid.size()).raised(grid.steps(high)))
  } by {
    long_steps_reach_ratio(top, bottom, count, grid.size(), grid.steps(high))
  }
}

// One pass of the loop in `mantissa_pieces`.
proof fn piece_is_split_off(rest: Fraction, scale: Int, earlier: Fraction, whole: Fraction) {
  top = rest.top * scale / rest.bottom

  require rest.bottom <= rest.top <= 2 * rest.bottom, scale > 0, earlier.times(rest).equals(whole)

  claim scale <= top <= 2 * scale
  claim 0 < rest.bottom * top <= rest.top * scale <= 2 * rest.bottom * top
  claim earlier
    .times(fraction(top, scale))
    .times(fraction(rest.top * scale, rest.bottom * top))
    .equals(whole)
}
