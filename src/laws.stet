// Laws of arithmetic that the proofs use. None of this is compiled.
import big { is_congruent, power }

// The big numbers' claims have a `power` of their own, and std's lemmas are about Int's.
proof fn same_power(base: Int, n: Int) { claim power(base, n) == base.power(n) }

pub proof fn power_of_zero_and_one(n: Int) {
  claim power(1, n) == 1
  claim if n > 0 { power(0, n) == 0 }
}

pub proof fn exponents_multiply(base: Int, m: Int, n: Int) {
  require m >= 0, n >= 0
  claim power(power(base, m), n) == power(base, m * n)

  same_power(base, m)
  power_of_power(base, m, n)
}

pub proof fn power_grows(low_base: Int, low: Int, high_base: Int, high: Int) {
  require 1 <= low_base <= high_base, 0 <= low <= high
  claim power(low_base, low) <= power(high_base, high)
}

pub proof fn power_keeps_order(low: Int, high: Int, n: Int) {
  require 0 <= low <= high, n >= 1
  claim 0 <= power(low, n) <= power(high, n)
  claim if low < high { power(low, n) < power(high, n) }
  decreases n

  if n > 1 { power_keeps_order(low, high, n - 1) }
}

pub proof fn higher_power_has_higher_exponent(base: Int, low: Int, high: Int) {
  require base >= 2, high >= 0, power(base, low) <= power(base, high)
  claim low <= high
}

pub proof fn eights_are_below_tens(n: Int) {
  require n >= 0
  claim power(2, 3 * n) <= power(10, n)
}

// If 2^bits is at most 10^digits, that goes for any m and n that are in no higher a ratio.
pub proof fn twos_stay_below_tens(bits: Int, digits: Int, m: Int, n: Int) {
  require bits >= 0, digits >= 1, power(2, bits) <= power(10, digits)
  require m >= 0, n >= 0, m * digits <= bits * n
  claim power(2, m) <= power(10, n)

  // Raised to `digits`, the left side is at most (2^bits)^n, and the right side is (10^digits)^n.
  exponents_multiply(2, m, digits)
  exponents_multiply(2, bits, n)
  exponents_multiply(10, digits, n)
  exponents_multiply(10, n, digits)
  power_grows(2, m * digits, 2, bits * n)
  power_grows(power(2, bits), n, power(10, digits), n)
  if power(10, n) < power(2, m) { power_keeps_order(power(10, n), power(2, m), digits) }
}

pub proof fn power_exceeds_exponent(n: Int) { claim power(2, n) > n }

pub proof fn bases_multiply(a: Int, b: Int, n: Int) {
  claim power(a * b, n) == power(a, n) * power(b, n)
}

pub proof fn differ_by_multiple(x: Int, y: Int, m: Int, times: Int) {
  require m > 0, x - y == times * m
  claim is_congruent(x, y, m)
}

pub proof fn congruent_multiples(x: Int, y: Int, factor: Int, m: Int) {
  require is_congruent(x, y, m)
  claim is_congruent(x * factor, y * factor, m)
}

pub proof fn congruent_powers(x: Int, y: Int, n: Int, m: Int) {
  require is_congruent(x, y, m)
  claim is_congruent(power(x, n), power(y, n), m)

  if n > 0 { congruent_powers(x, y, n - 1, m) }
}

pub proof fn remainder_raised(x: Int, n: Int, m: Int) {
  require x >= 0, m > 0
  claim power(x % m, n) % m == power(x, n) % m
}

pub proof fn scaling_keeps_order(a: Int, b: Int, scale: Int) {
  require scale >= 0
  claim if a <= b { a * scale <= b * scale }
  claim if scale > 0 and a * scale <= b * scale { a <= b }
}

pub proof fn products_keep_order(a: Int, b: Int, c: Int, d: Int) {
  require 0 <= a <= b, 0 <= c <= d
  claim a * c <= b * d
}

// From a to b, the nth power rises by no less than its slope at a, and no more than its slope at b.
pub proof fn powers_curve_upward(a: Int, b: Int, n: Int) {
  require 0 <= a <= b, n >= 1
  claim n * (b - a) * power(a, n - 1) <= power(b, n) - power(a, n) <= n * (b - a) * power(b, n - 1)
  decreases n

  if n > 1 {
    rise = power(b, n - 1) - power(a, n - 1)
    powers_curve_upward(a, b, n - 1)
    power_grows_with_base(a, b, n - 1)
    same_power(a, n - 1)
    same_power(b, n - 1)
    scaling_keeps_order((n - 1) * (b - a) * power(a, n - 2), rise, a)
    scaling_keeps_order(rise, (n - 1) * (b - a) * power(b, n - 2), b)
    scaling_keeps_order(power(a, n - 1), power(b, n - 1), b - a)
  }
}
