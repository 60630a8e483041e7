// Why powers repeat as `Modulus.cycle` says: Euler's theorem for the primes 2 and 5, and what
// becomes of a base that they divide.
part of modulus

spec fn size(twos: Int, fives: Int) -> Int {
  claim result > 0

  power(2, twos) * power(5, fives)
}

spec fn period(twos: Int, fives: Int) -> Int {
  claim result > 0

  if fives == 0 { size(max(twos - 1, 0), 0) } else { size(max(twos - 1, 2), fives - 1) }
}

proof fn odd_base_returns_to_one(base: Int, twos: Int) {
  require base >= 0, base % 2 == 1, twos >= 1
  claim is_congruent(power(base, power(2, twos - 1)), 1, power(2, twos))

  if twos > 1 {
    odd_base_returns_to_one(base, twos - 1)
    half = power(2, twos - 2)
    big.exponents_add(base, half, half)

    // Squaring a number that's 1 modulo 2 * half makes it 1 modulo 4 * half.
    x = power(base, half)
    k = (x - 1) / (2 * half)
    laws.differ_by_multiple(x * x, 1, 4 * half, k + k * k * half)
  }
}

proof fn fifth_power_gains_a_five(x: Int, m: Int) {
  require is_congruent(x, 1, 5 * m)
  claim is_congruent(power(x, 5), 1, 25 * m)

  big.difference_is_multiple(x, 1, 5 * m)
  k = (x - 1) / (5 * m)
  y = k * m
  prove power(x, 5) == x * x * x * x * x by { unfold power(x, 5) 6 }
  cofactor = 1 + 10 * y + 50 * y * y + 125 * y * y * y + 125 * y * y * y * y
  prove power(x, 5) - 1 == 25 * y * cofactor
  laws.differ_by_multiple(power(x, 5), 1, 25 * m, k * cofactor)
}

proof fn base_without_fives_returns_to_one(base: Int, fives: Int) {
  require base >= 0, base % 5 != 0, fives >= 1
  claim is_congruent(power(base, 4 * power(5, fives - 1)), 1, power(5, fives))

  if fives == 1 {
    laws.remainder_raised(base, 4, 5)
    digit = base % 5
    prove power(digit, 4) == digit * digit * digit * digit by { unfold power(digit, 4) 5 }
  } else {
    base_without_fives_returns_to_one(base, fives - 1)
    fifth_power_gains_a_five(power(base, 4 * power(5, fives - 2)), power(5, fives - 2))
    laws.exponents_multiply(base, 4 * power(5, fives - 2), 5)
  }
}

// One cycle adds this much to the power at the end of the lead-in.
spec fn drift(base: Int, lead_in: Int, cycle: Int) -> Int {
  power(base, lead_in) * (power(base, cycle) - 1)
}

proof fn shared_factor_has_no_drift(base: Int, prime: Int, count: Int, lead_in: Int, cycle: Int) {
  require prime > 0, base % prime == 0, 0 <= count <= lead_in
  claim is_congruent(drift(base, lead_in, cycle), 0, power(prime, count))

  big.exponents_add(base, count, lead_in - count)
  laws.bases_multiply(prime, base / prime, count)
}

proof fn whole_orders_have_no_drift(base: Int, lead_in: Int, order: Int, times: Int, m: Int) {
  require order >= 0, times >= 0, is_congruent(power(base, order), 1, m)
  claim is_congruent(drift(base, lead_in, order * times), 0, m)

  laws.exponents_multiply(base, order, times)
  laws.congruent_powers(power(base, order), 1, times, m)
  laws.power_of_zero_and_one(times)
}

proof fn odd_factor_holds_no_twos(odd: Int, n: Int, twos: Int) {
  require odd > 0, odd % 2 == 1, twos >= 0, is_congruent(odd * n, 0, power(2, twos))
  claim is_congruent(n, 0, power(2, twos))
  decreases twos

  if twos > 0 {
    half = power(2, twos - 1)
    k = odd * n / (2 * half)
    m = k * half - (odd / 2) * n

    // So n is even, and the same goes for its half with one two fewer.
    prove n == 2 * m
    odd_factor_holds_no_twos(odd, m, twos - 1)
  }
}

proof fn twos_and_fives_combine(x: Int, twos: Int, fives: Int) {
  require twos >= 0, is_congruent(x, 0, power(2, twos)), is_congruent(x, 0, power(5, fives))
  claim is_congruent(x, 0, size(twos, fives))

  n = x / power(5, fives)
  odd_factor_holds_no_twos(power(5, fives), n, twos)
}

proof fn no_drift_in_twos(base: Int, lead_in: Int, twos: Int, fives: Int) {
  require base >= 0, 0 <= twos <= lead_in, fives >= 0
  claim is_congruent(drift(base, lead_in, period(twos, fives)), 0, power(2, twos))

  if base % 2 == 0 {
    shared_factor_has_no_drift(base, 2, twos, lead_in, period(twos, fives))
  } else if twos > 0 {
    odd_base_returns_to_one(base, twos)
    extra_twos = if fives == 0 { 0 } else { max(twos - 1, 2) - (twos - 1) }
    times = size(extra_twos, max(fives - 1, 0))
    whole_orders_have_no_drift(base, lead_in, power(2, twos - 1), times, power(2, twos))
  }
}

proof fn no_drift_in_fives(base: Int, lead_in: Int, twos: Int, fives: Int) {
  require base >= 0, 0 <= fives <= lead_in, twos >= 0
  claim is_congruent(drift(base, lead_in, period(twos, fives)), 0, power(5, fives))

  if base % 5 == 0 {
    shared_factor_has_no_drift(base, 5, fives, lead_in, period(twos, fives))
  } else if fives > 0 {
    base_without_fives_returns_to_one(base, fives)
    times = power(2, max(twos - 1, 2) - 2)
    prove period(twos, fives) == 4 * power(5, fives - 1) * times
    whole_orders_have_no_drift(base, lead_in, 4 * power(5, fives - 1), times, power(5, fives))
  }
}

proof fn no_drift(base: Int, lead_in: Int, twos: Int, fives: Int) {
  require base >= 0, 0 <= twos <= lead_in, 0 <= fives <= lead_in
  claim is_congruent(drift(base, lead_in, period(twos, fives)), 0, size(twos, fives))

  no_drift_in_twos(base, lead_in, twos, fives)
  no_drift_in_fives(base, lead_in, twos, fives)
  twos_and_fives_combine(drift(base, lead_in, period(twos, fives)), twos, fives)
}

proof fn whole_cycles_change_nothing(base: Int, exponent: Int, cycles: Int, twos: Int, fives: Int) {
  require base >= 0, cycles >= 0, 0 <= twos <= exponent, 0 <= fives <= exponent
  claim is_congruent(
    power(base, exponent + cycles * period(twos, fives)),
    power(base, exponent),
    size(twos, fives),
  )
  decreases cycles

  if cycles > 0 {
    cycle = period(twos, fives)
    whole_cycles_change_nothing(base, exponent + cycle, cycles - 1, twos, fives)
    no_drift(base, exponent, twos, fives)
    big.exponents_add(base, exponent, cycle)
  }
}

proof fn cycle_covers_lead_in(twos: Int, fives: Int) {
  require twos >= 0, fives >= 0
  claim period(twos, fives) >= max(twos, fives)
}

// An exponent that's past the lead-in can be swapped for its place in the second cycle, or in the
// first if that's past the lead-in too.
pub proof fn powers_repeat(modulus: Modulus, cycle: Modulus, base: Int, exponent: Int) {
  place = exponent % cycle.number.value()
  stand_in = if place >= modulus.lead_in() { place } else { place + cycle.number.value() }

  require cycle.is_cycle_of(modulus), base >= 0, exponent >= modulus.lead_in()

  claim modulus.has_same_power(base, stand_in, exponent)

  (twos, fives) = (modulus.twos, modulus.fives)
  cycle_covers_lead_in(twos, fives)
  cycles = exponent / period(twos, fives)
  whole_cycles_change_nothing(
    base,
    stand_in,
    if stand_in == place { cycles } else { cycles - 1 },
    twos,
    fives,
  )
}

pub proof fn tens_leave_nothing(modulus: Modulus, base: Int, exponent: Int) {
  require base >= 0, base % 10 == 0, exponent >= modulus.lead_in()
  claim power(base, exponent) % modulus.number.value() == 0

  (twos, fives) = (modulus.twos, modulus.fives)
  big.exponents_add(base, twos, exponent - twos)
  laws.bases_multiply(2, base / 2, twos)
  big.exponents_add(base, fives, exponent - fives)
  laws.bases_multiply(5, base / 5, fives)
  twos_and_fives_combine(power(base, exponent), twos, fives)
}

pub spec fn Modulus.has_same_power(self, base: Int, m: Int, n: Int) -> Bool {
  power(base, m) % @number.value() == power(base, n) % @number.value()
}

pub spec fn Modulus.is_cycle_of(self, modulus: Modulus) -> Bool {
  @number.value() == period(modulus.twos, modulus.fives)
}
