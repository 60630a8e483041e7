// Laws of arithmetic that the proofs use. None of this is compiled.
import big { power }

// The big numbers' claims have a `power` of their own, and std's lemmas are about Int's.
proof fn same_power(base: Int, n: Int) { claim power(base, n) == base.power(n) }

pub proof fn power_of_zero_and_one(n: Int) {
  claim power(1, n) == 1
  claim if n > 0 { power(0, n) == 0 }
}

pub proof fn exponents_multiply(base: Int, m: Int, n: Int) {
  require m >= 0, n >= 0
  claim power(power(base, m), n) == power(base, m * n)

  same_power(base, m)
  same_power(power(base, m), n)
  same_power(base, m * n)
  power_of_power(base, m, n)
}

pub proof fn power_grows(low_base: Int, low: Int, high_base: Int, high: Int) {
  require 1 <= low_base <= high_base, 0 <= low <= high
  claim power(low_base, low) <= power(high_base, high)

  same_power(low_base, low)
  same_power(high_base, high)
  power_grows_with_exponent(low_base, low, high)
  power_grows_with_base(low_base, high_base, high)
}

pub proof fn power_exceeds_exponent(n: Int) { claim power(2, n) > n }
