// Why `Modulus.raise` may stop after a few terms of the binomial theorem.
part of modulus

// The kth term of (1 + x)^n, by Pascal's rule.
spec fn binomial_term(x: Int, n: Int, k: Int) -> Int {
  if k <= 0 {
    1
  } else if n <= 0 {
    0
  } else {
    binomial_term(x, n - 1, k) + x * binomial_term(x, n - 1, k - 1)
  }
}

spec fn binomial_sum(x: Int, n: Int, terms: Int) -> Int {
  if terms <= 0 {
    0
  } else {
    binomial_sum(x, n, terms - 1) + binomial_term(x, n, terms - 1)
  }
}

spec fn factorial(n: Int) -> Int {
  claim result >= 1

  if n <= 0 { 1 } else { factorial(n - 1) * n }
}

proof fn each_term_follows_from_the_last(x: Int, n: Int, k: Int) {
  require n >= 0, k >= 1
  claim k * binomial_term(x, n, k) == binomial_term(x, n, k - 1) * (n - k + 1) * x
  decreases n

  if n > 0 {
    each_term_follows_from_the_last(x, n - 1, k)
    if k > 1 { each_term_follows_from_the_last(x, n - 1, k - 1) }
  }
}

proof fn term_is_multiple_of_power(x: Int, n: Int, k: Int) {
  require k >= 0
  claim binomial_term(x, n, k) == binomial_term(1, n, k) * power(x, k)
  decreases n

  if n > 0 and k > 0 {
    term_is_multiple_of_power(x, n - 1, k)
    term_is_multiple_of_power(x, n - 1, k - 1)
  }
}

proof fn sum_gains_a_factor(x: Int, n: Int, terms: Int) {
  require n >= 0, terms >= 1
  claim binomial_sum(x, n + 1, terms)
    == (1 + x) * binomial_sum(x, n, terms) - x * binomial_term(x, n, terms - 1)
  decreases terms

  if terms > 1 { sum_gains_a_factor(x, n, terms - 1) }
}

proof fn sum_starts_at_one(x: Int, terms: Int) {
  require terms >= 1
  claim binomial_sum(x, 0, terms) == 1
}

proof fn later_terms_vanish(start: Int, x: Int, n: Int, terms: Int, m: Int) {
  require n >= 0, terms >= 1, is_congruent(start * power(x, terms), 0, m)
  claim is_congruent(start * binomial_sum(x, n, terms), start * power(1 + x, n), m)
  decreases n

  if n == 0 {
    sum_starts_at_one(x, terms)
  } else {
    later_terms_vanish(start, x, n - 1, terms, m)
    sum_gains_a_factor(x, n - 1, terms)
    term_is_multiple_of_power(x, n - 1, terms - 1)

    // All that the short sum loses at each factor of 1 + x is a multiple of x^terms.
    lost = binomial_term(1, n - 1, terms - 1) * power(x, terms)
    prove binomial_sum(x, n, terms) == binomial_sum(x, n - 1, terms) * (1 + x) - lost
  }
}

// Each factor of the growth, with `step` of the lead-in, holds a factor of 10^step.
proof fn growth_dies_out(base: Int, start: Int, step: Int, terms: Int, twos: Int, fives: Int) {
  require base >= 0, step >= 0, terms >= 0, start >= step * terms
  require 0 <= twos <= step * terms, 0 <= fives <= step * terms
  claim is_congruent(
    power(base, start) * power(power(base, period(step, step)) - 1, terms),
    0,
    size(twos, fives),
  )

  growth = power(base, period(step, step)) - 1
  lead_in = step * terms
  once = power(base, step) * growth
  no_drift(base, step, step, step)
  k = once / size(step, step)

  prove power(once, terms) == power(base, lead_in) * power(growth, terms) by {
    laws.bases_multiply(power(base, step), growth, terms)
  }

  prove power(once, terms) == power(k, terms) * size(lead_in, lead_in) by {
    laws.bases_multiply(k, size(step, step), terms)
    laws.bases_multiply(power(2, step), power(5, step), terms)
    laws.exponents_multiply(2, step, terms)
  }

  spare = size(lead_in - twos, lead_in - fives)
  prove size(lead_in, lead_in) == spare * size(twos, fives) by {
    big.exponents_add(2, twos, lead_in - twos)
    big.exponents_add(5, fives, lead_in - fives)
  }

  big.exponents_add(base, lead_in, start - lead_in)
}

proof fn remainders_make_the_power(
  base: Int,
  start: Int,
  stride: Int,
  strides: Int,
  growth: Int,
  terms: Int,
  sum: Int,
  m: Int,
) {
  require base >= 0, start >= 0, stride >= 0, strides >= 0, terms >= 1, sum >= 0, m > 0
  require growth == (power(base, stride) % m + m - 1) % m
  require is_congruent(power(base, start) * power(power(base, stride) - 1, terms), 0, m)
  require is_congruent(sum, binomial_sum(growth, strides, terms), m)
  claim power(base, start) % m * sum % m == power(base, start + stride * strides) % m

  first = power(base, start)
  factor = power(base, stride)

  prove is_congruent(first * power(growth, terms), 0, m) by {
    laws.congruent_powers(growth, factor - 1, terms, m)
  }

  later_terms_vanish(first, growth, strides, terms, m)

  laws.congruent_multiples(power(1 + growth, strides), power(factor, strides), first, m)
  laws.exponents_multiply(base, stride, strides)
  big.exponents_add(base, start, stride * strides)
}

// Puts together the numbers that `raise` works with.
proof fn strides_make_the_power(
  modulus: Modulus,
  base: Nat,
  exponent: Nat,
  step: Int,
  terms: Int,
  growth: Nat,
  sum: Nat,
) {
  m = modulus.number.value()
  stride = period(step, step)
  strides = (exponent.value() - step * terms) / stride
  start = step * terms + (exponent.value() - step * terms) % stride

  require step >= 0,
    terms >= 1,
    max(modulus.twos, modulus.fives) <= step * terms <= exponent.value()
  require growth.value() == (power(base.value(), stride) % m + m - 1) % m
  require is_congruent(sum.value(), binomial_sum(growth.value(), strides, terms), m)

  claim power(base.value(), start) % m * sum.value() % m
    == power(base.value(), exponent.value()) % m

  growth_dies_out(base.value(), start, step, terms, modulus.twos, modulus.fives)
  remainders_make_the_power(
    base.value(),
    start,
    stride,
    strides,
    growth.value(),
    terms,
    sum.value(),
    m,
  )
}

// What the loop in `binomial_terms` holds after k terms. Its total and term are scaled by (k - 1)!.
spec fn has_summed(k: Int, x: Nat, n: Nat, total: Nat, term: Nat, factor: Nat, wide: Nat) -> Bool {
  scale = factorial(k - 1)
  is_congruent(total.value(), scale * binomial_sum(x.value(), n.value(), k), wide.value())
    and is_congruent(term.value(), scale * binomial_term(x.value(), n.value(), k - 1), wide.value())
    and is_congruent(factor.value(), (n.value() - k + 1) * x.value(), wide.value())
}

// One pass of that loop.
proof fn next_scaled_term(x: Int, n: Int, k: Int, total: Int, term: Int, factor: Int, m: Int) {
  require n >= 0, k >= 1
  require is_congruent(total, factorial(k - 1) * binomial_sum(x, n, k), m)
  require is_congruent(term, factorial(k - 1) * binomial_term(x, n, k - 1), m)
  require is_congruent(factor, (n - k + 1) * x, m)
  claim is_congruent(term * factor % m, factorial(k) * binomial_term(x, n, k), m)
  claim is_congruent(total * k + term * factor % m, factorial(k) * binomial_sum(x, n, k + 1), m)
  claim is_congruent(factor + m - x, (n - k) * x, m)

  each_term_follows_from_the_last(x, n, k)
}

proof fn scale_divides_out(total: Int, sum: Int, scale: Int, m: Int) {
  require total >= 0, scale > 0, m > 0, is_congruent(total, scale * sum, m * scale)
  claim is_congruent(total % (m * scale) / scale, sum, m)

  left = total % (m * scale)
  big.difference_is_multiple(left, scale * sum, m * scale)
}
