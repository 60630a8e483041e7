// Why the series for exp bounds it. Each time that its argument grows by one step of a grid, the
// sum of any number of terms grows by at most a long step, and with its last term taken twice, by
// at least a short one.
part of logarithm

// The top of 1 + y + y^2/2! + ..., where y is top / bottom.
spec fn exp_sum(top: Int, bottom: Int, count: Int) -> Int {
  growth_terms(top, bottom, count).denominator + growth_terms(top, bottom, count).sum
}

proof fn growth_terms_in_closed_form(top: Int, bottom: Int, count: Int) {
  terms = growth_terms(top, bottom, count)

  require top >= 0, bottom > 0, count >= 0

  claim terms.last_term == power(top, count) and terms.last_term >= 0 and terms.sum >= 0
  claim terms.denominator == growth_terms(0, bottom, count).denominator > 0
  claim if top == 0 { terms.sum == 0 }

  decreases count

  if count > 0 { growth_terms_in_closed_form(top, bottom, count - 1) }
}

proof fn growth_terms_scale(top: Int, bottom: Int, count: Int, scale: Int) {
  claim growth_terms(top * scale, bottom * scale, count)
    == scaled(growth_terms(top, bottom, count), power(scale, count))
  decreases count

  if count > 0 { growth_terms_scale(top, bottom, count - 1, scale) }
}

// The slope of the sum is the same sum without its last term.
proof fn exp_sum_rises_between_slopes(a: Int, n: Int, count: Int) {
  (before, after) = (exp_sum(a, n, count), exp_sum(a + 1, n, count))

  require a >= 0, n > 0, count >= 0

  claim before - power(a, count) <= n * (after - before) <= after - power(a + 1, count)

  decreases count

  if count > 0 {
    k = count - 1
    (shorter_before, shorter_after) = (exp_sum(a, n, k), exp_sum(a + 1, n, k))
    growth_terms_in_closed_form(a, n, count)
    growth_terms_in_closed_form(a + 1, n, count)
    prove before == shorter_before * (count * n) + power(a, count)
    prove after == shorter_after * (count * n) + power(a + 1, count)

    exp_sum_rises_between_slopes(a, n, k)
    laws.powers_curve_upward(a, a + 1, count)
  }
}

spec fn exp_estimate(top: Int, bottom: Int, count: Int, is_padded: Bool) -> Fraction {
  require top >= 0, bottom > 0, count >= 0

  terms = growth_terms(top, bottom, count)
  fraction(
    exp_sum(top, bottom, count) + if is_padded { terms.last_term } else { 0 },
    terms.denominator,
  )
}

proof fn long_steps_reach_exp_sum(steps: Int, n: Int, count: Int) {
  require steps >= 0, n >= 2, count >= 0
  claim exp_estimate(steps, n, count, false).at_most(long_step(n).raised(steps))
  decreases steps

  growth_terms_in_closed_form(steps, n, count)
  if steps > 0 {
    step = long_step(n)
    (before, after) =
      (exp_estimate(steps - 1, n, count, false), exp_estimate(steps, n, count, false))
    growth_terms_in_closed_form(steps - 1, n, count)
    exp_sum_rises_between_slopes(steps - 1, n, count)
    laws.scaling_keeps_order(after.top * (n - 1), n * before.top, after.bottom)

    long_steps_reach_exp_sum(steps - 1, n, count)
    fractions.products_keep_order(step, step, before, step.raised(steps - 1))
    fractions.order_is_transitive(after, step.times(before), step.raised(steps))
  }
}

proof fn short_steps_fit_under_padded_exp_sum(steps: Int, n: Int, count: Int) {
  require 0 <= steps <= n, n >= 2, count >= 1
  claim short_step(n).raised(steps).at_most(exp_estimate(steps, n, count, true))
  decreases (steps, Int(count == 1))

  step = short_step(n)
  after = exp_estimate(steps, n, count, true)
  growth_terms_in_closed_form(steps, n, count)
  if count == 1 {
    // One term is too few to follow the curve, but 1 + 2y is above 1 + y + y^2.
    longer = exp_estimate(steps, n, 2, true)
    short_steps_fit_under_padded_exp_sum(steps, n, 2)
    prove after == fraction(n + 2 * steps, n) by { unfold growth_terms(steps, n, 1) 2 }
    prove longer == fraction(2 * (n * n + n * steps + steps * steps), 2 * n * n) by {
      unfold growth_terms(steps, n, 2) 3
    }

    laws.scaling_keeps_order(steps, n, 2 * steps * n)
    fractions.order_is_transitive(step.raised(steps), longer, after)
  } else if steps > 0 {
    a = steps - 1
    before = exp_estimate(a, n, count, true)
    growth_terms_in_closed_form(a, n, count)
    prove (n + 1) * before.top <= n * after.top by {
      exp_sum_rises_between_slopes(a, n, count)
      laws.powers_curve_upward(a, steps, count)
      big.power_is_nonnegative(a, count - 1)
      laws.scaling_keeps_order(
        count * power(a, count - 1),
        power(steps, count) - power(a, count),
        n,
      )
      laws.products_keep_order(2, count, a, n)
      laws.scaling_keeps_order(2 * a, count * n, power(a, count - 1))
    }

    laws.scaling_keeps_order((n + 1) * before.top, n * after.top, after.bottom)

    short_steps_fit_under_padded_exp_sum(a, n, count)
    fractions.products_keep_order(step, step, step.raised(a), before)
    fractions.order_is_transitive(step.raised(steps), step.times(before), after)
  }
}

proof fn estimate_scales(top: Int, bottom: Int, count: Int, is_padded: Bool, scale: Int) {
  estimate = exp_estimate(top, bottom, count, is_padded)

  require top >= 0, bottom > 0, count >= 0, scale > 0

  claim exp_estimate(top * scale, bottom * scale, count, is_padded).equals(estimate)

  growth_terms_scale(top, bottom, count, scale)
}

proof fn estimate_is_the_same_on_grid(grid: Grid, y: Fixed, count: Int, is_padded: Bool) {
  one = power(2, y.places)

  require count >= 0

  claim exp_estimate(grid.steps(y), grid.size(), count, is_padded)
    .equals(exp_estimate(y.units, one, count, is_padded))

  scale = power(2, grid.bits - y.places)
  prove grid.size() == one * scale by { big.exponents_add(2, y.places, grid.bits - y.places) }
  estimate_scales(y.units, one, count, is_padded, scale)
}

proof fn estimates_surround_exp(y: Fixed, count: Int) {
  one = power(2, y.places)
  (low, high) = (exp_estimate(y.units, one, count, false), exp_estimate(y.units, one, count, true))

  require y.units <= one, count >= 1

  claim exp_at_least(y, low) and exp_at_most(y, high)

  prove every grid: Grid { low.at_most(long_step(grid.size()).raised(grid.steps(y))) } by {
    (n, steps) = (grid.size(), grid.steps(y))
    estimate_is_the_same_on_grid(grid, y, count, false)
    long_steps_reach_exp_sum(steps, n, count)
  }

  prove every grid: Grid { short_step(grid.size()).raised(grid.steps(y)).at_most(high) } by {
    (n, steps) = (grid.size(), grid.steps(y))
    estimate_is_the_same_on_grid(grid, y, count, true)
    short_steps_fit_under_padded_exp_sum(steps, n, count)
  }
}

// `found` is one more than `growth`.
proof fn growth_terms_bound_exp(y: Fixed, count: Int, growth: Bounds, found: Bounds) {
  (bottom, one) = (power(2, y.places), power(2, growth.places))

  require y.units <= bottom, count >= 1, growth_terms(y.units, bottom, count).are_within(growth)
  require found.places == growth.places
  require found.low.value() == growth.low.value() + one,
    found.high.value() == growth.high.value() + one

  claim found.holds_exp(span(y.units, y.units, y.places))

  terms = growth_terms(y.units, bottom, count)
  low = exp_estimate(y.units, bottom, count, false)
  high = exp_estimate(y.units, bottom, count, true)
  prove found.low.value() * terms.denominator <= low.top * one
  prove high.top * one <= found.high.value() * terms.denominator

  estimates_surround_exp(y, count)
  exponential.at_least_loosens(y, low, y, found.lower().value())
  exponential.at_most_loosens(y, high, y, found.upper().value())
}

// e^gap is at most 1 + 2 * gap.
proof fn gap_is_covered(gap: Int, cover: Bounds) {
  one = power(2, cover.places)

  require 0 <= gap <= one, cover.low.value() == one, cover.high.value() == one + 2 * gap

  claim cover.holds_exp(span(0, gap, cover.places))

  (zero, y) = (fixed(0, cover.places), fixed(gap, cover.places))
  exponential.at_least_loosens(zero, fraction(1, 1), zero, cover.lower().value())
  estimates_surround_exp(y, 1)
}

// `n` with its last `dropped` bits cleared.
spec fn rounded_down(n: Int, dropped: Int) -> Int { n / power(2, dropped) * power(2, dropped) }

proof fn piece_is_next(n: Int, dropped: Int, bits: Int) {
  require n >= 0, dropped >= 0, bits >= 0
  claim rounded_down(n, dropped)
    == rounded_down(n, dropped + bits) + n / power(2, dropped) % power(2, bits) * power(2, dropped)

  big.exponents_add(2, dropped, bits)
}
