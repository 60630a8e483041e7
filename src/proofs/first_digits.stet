// Why digits that both bounds agree on are those of the full number.
part of beginning

spec fn whole(n: Int) -> Fraction {
  require n >= 0

  fraction(n, 1)
}

spec fn halved(powers: [Power], times: Int) -> Fraction {
  fraction(product_value(powers), power(2, times))
}

// One pass of the loop in `logarithms`.
proof fn next_mantissa(core: [Power], done: Int, twos: Int) {
  (base, exponent) = (core[done].base, core[done].exponent.value())
  halvings = big.bit_size(base.value()) - 1

  require 0 <= done < core.size, twos >= 0, base.value() > 0

  claim halved(core[..done + 1], twos + exponent * halvings)
    == halved(core[..done], twos).times(logarithm.mantissa(base).raised(exponent))

  laws.exponents_multiply(2, halvings, exponent)
  big.exponents_add(2, twos, exponent * halvings)
}

// The same number, with more places.
spec fn extended(x: Fixed, places: Size) -> Fixed {
  require x.places <= places
  claim result.places == places and result.units * power(2, x.places) == x.units * power(2, places)

  big.exponents_add(2, places - x.places, x.places)
  fixed(x.units * power(2, places - x.places), places)
}

proof fn extending_changes_nothing(x: Fixed, places: Size, r: Fraction) {
  require x.places <= places
  claim if exp_at_most(x, r) { exp_at_most(extended(x, places), r) }
  claim if exp_at_least(x, r) { exp_at_least(extended(x, places), r) }

  if exp_at_most(x, r) { exponential.at_most_loosens(x, r, extended(x, places), r) }
  if exp_at_least(x, r) { exponential.at_least_loosens(x, r, extended(x, places), r) }
}

proof fn ln_of_power_of_ten(ln10: Bounds, n: Int) {
  require ln10.holds_ln(whole(10)), n >= 0
  claim exp_at_most(fixed(ln10.low.value() * n, ln10.places), whole(power(10, n)))
  claim exp_at_least(fixed(ln10.high.value() * n, ln10.places), whole(power(10, n)))
  claim ln10.low.value() <= ln10.high.value()

  laws.power_of_zero_and_one(n)
  exponential.multiples_are_powers(ln10.lower(), whole(10), n)
  exponential.multiples_are_powers(ln10.upper(), whole(10), n)
  if ln10.high.value() < ln10.low.value() {
    exponential.sides_stay_apart(whole(10), ln10.upper(), ln10.lower(), whole(10))
  }
}

// If r <= e^y, and y + tens * ln(10) <= ln(n), then r * 10^tens <= n.
proof fn lower_estimate(n: Int, ln_n: Bounds, ln10: Bounds, tens: Int, y: Fixed, r: Fraction) {
  (one, fine_one) = (power(2, ln_n.places), power(2, ln10.places))

  require n >= 0, tens >= 0, y.places == ln_n.places <= ln10.places
  require ln_n.holds_ln(whole(n)), ln10.holds_ln(whole(10)), exp_at_least(y, r)
  require y.units * fine_one + tens * ln10.high.value() * one <= ln_n.low.value() * fine_one

  claim r.top * power(10, tens) <= n * r.bottom

  (fine_y, tens_ln10) = (extended(y, ln10.places), fixed(ln10.high.value() * tens, ln10.places))
  product = r.times(whole(power(10, tens)))
  extending_changes_nothing(y, ln10.places, r)
  ln_of_power_of_ten(ln10, tens)
  exponential.at_least_adds(fine_y, r, tens_ln10, whole(power(10, tens)))
  sum = fixed(fine_y.units + tens_ln10.units, ln10.places)
  exponential.at_least_loosens(sum, product, ln_n.lower(), product)
  exponential.sides_meet(product, ln_n.lower(), whole(n))
}

// If e^y <= r, and ln(n) <= y + tens * ln(10), then n <= r * 10^tens.
proof fn upper_estimate(n: Int, ln_n: Bounds, ln10: Bounds, tens: Int, y: Fixed, r: Fraction) {
  (one, fine_one) = (power(2, ln_n.places), power(2, ln10.places))

  require n >= 0, tens >= 0, y.places == ln_n.places <= ln10.places
  require ln_n.holds_ln(whole(n)), ln10.holds_ln(whole(10)), exp_at_most(y, r)
  require ln_n.high.value() * fine_one <= y.units * fine_one + tens * ln10.low.value() * one

  claim n * r.bottom <= r.top * power(10, tens)

  (fine_y, tens_ln10) = (extended(y, ln10.places), fixed(ln10.low.value() * tens, ln10.places))
  product = r.times(whole(power(10, tens)))
  extending_changes_nothing(y, ln10.places, r)
  ln_of_power_of_ten(ln10, tens)
  exponential.at_most_adds(fine_y, r, tens_ln10, whole(power(10, tens)))
  sum = fixed(fine_y.units + tens_ln10.units, ln10.places)
  exponential.at_most_loosens(sum, product, ln_n.upper(), product)
  exponential.sides_meet(whole(n), ln_n.upper(), product)
}

// `log10` bounds ln(n) / ln(10), and `tens` is the whole part of both its bounds.
spec fn has_whole_log10(n: Int, ln_n: Bounds, ln10: Bounds, log10: Bounds, tens: Int) -> Bool {
  (one, fine_one) = (power(2, ln_n.places), power(2, ln10.places))
  n > 0
    and tens >= 0
    and ln_n.holds_ln(whole(n))
    and ln10.holds_ln(whole(10))
    and log10.places == ln_n.places <= ln10.places
    and ln10.low.value() > 0
    and log10.low.value() * ln10.high.value() <= ln_n.low.value() * fine_one
    and log10.high.value() * ln10.low.value() >= ln_n.high.value() * fine_one
    and tens * one <= log10.low.value()
    and log10.high.value() < (tens + 1) * one
}

proof fn whole_part_gives_the_length(n: Int, ln_n: Bounds, ln10: Bounds, log10: Bounds, tens: Int) {
  require has_whole_log10(n, ln_n, ln10, log10, tens)
  claim power(10, tens) <= n < power(10, tens + 1)

  one = power(2, ln_n.places)
  laws.scaling_keeps_order(tens * one, log10.low.value(), ln10.high.value())
  lower_estimate(n, ln_n, ln10, tens, fixed(0, ln_n.places), whole(1))

  high = extended(ln_n.upper(), ln10.places)
  limit = fixed(ln10.low.value() * (tens + 1), ln10.places)
  extending_changes_nothing(ln_n.upper(), ln10.places, whole(n))
  ln_of_power_of_ten(ln10, tens + 1)
  exponential.sides_stay_apart(whole(n), high, limit, whole(power(10, tens + 1)))
}

// `rest` is what's left of `log10` without its whole part, times ln(10).
proof fn mantissa_is_bounded(
  n: Int,
  ln_n: Bounds,
  ln10: Bounds,
  log10: Bounds,
  tens: Int,
  rest: Bounds,
  mantissa: Bounds,
) {
  (one, fine_one) = (power(2, ln_n.places), power(2, ln10.places))
  (low, high) = (log10.low.value() - tens * one, log10.high.value() - tens * one)

  require has_whole_log10(n, ln_n, ln10, log10, tens), high >= 0
  require rest.places == mantissa.places == ln_n.places
  require rest.low.value() * fine_one <= low * ln10.low.value()
  require rest.high.value() * fine_one >= high * ln10.high.value()
  require mantissa.holds_exp(span(rest.low.value(), rest.high.value(), rest.places))

  claim mantissa.low.value() * power(10, tens) <= n * one <= mantissa.high.value() * power(10, tens)

  ln_of_power_of_ten(ln10, 0)
  laws.scaling_keeps_order(ln10.low.value(), ln10.high.value(), low)
  laws.scaling_keeps_order(ln10.low.value(), ln10.high.value(), high)
  lower_estimate(n, ln_n, ln10, tens, rest.lower(), mantissa.lower().value())
  upper_estimate(n, ln_n, ln10, tens, rest.upper(), mantissa.upper().value())
}

proof fn agreed_digits_are_first(n: Int, tens: Int, mantissa: Bounds, count: Int, first: Int) {
  (one, scale) = (power(2, mantissa.places), power(10, count - 1))
  (low, high) = (mantissa.low.value(), mantissa.high.value())

  require count >= 1, tens >= 0, power(10, count) <= n, power(10, tens) <= n < power(10, tens + 1)
  require low * power(10, tens) <= n * one <= high * power(10, tens)
  require first * one <= low * scale, high * scale < (first + 1) * one

  claim decimal(first) == start_of(decimal(n), count) and decimal(n).size == tens + 1
  claim is_cut(first, n, tens + 1 - count)

  if tens < count { laws.power_grows(10, tens + 1, 10, count) }
  dropped = tens + 1 - count
  unit = power(10, dropped)
  big.exponents_add(10, count - 1, dropped)

  // So `first` is n without its last `dropped` digits.
  prove first * unit <= n by { laws.scaling_keeps_order(first * one, low * scale, unit) }
  prove n < (first + 1) * unit

  digits.length_is_set_by_powers(n, tens)
  digits.length_is_set_by_powers(n, tens + 1)
  digits.dividing_drops_digits(n, dropped)
}

proof fn tens_add_zeros(core: Int, zeros: Int) {
  require core > 0, zeros >= 0
  claim decimal(core * power(10, zeros)) == decimal(core) + repeated_byte('0', zeros)
  decreases zeros

  if zeros > 0 { tens_add_zeros(core, zeros - 1) }
}

proof fn zeros_make_up_the_rest(core: Int, zeros: Int, count: Int) {
  number = core * power(10, zeros)

  require core > 0, zeros >= 0, count >= 1, number >= power(10, count)

  claim start_of(decimal(core), count).pad_end(count, '0') == start_of(decimal(number), count)
  claim decimal(number).size == decimal(core).size + zeros

  tens_add_zeros(core, zeros)
  digits.length_is_set_by_powers(number, count)
  start = start_of(decimal(core), count)
  prove start.char_count() == start.size
}
