// Finds an expression's length and first digits from bounds on its logarithm.
part proofs/first_digits

import big { Nat, power }
import ./bounds { Bounds }
import ./digits { DigitCount, is_cut, start_of }
import ./exact
import ./exponential { Fixed, exp_at_least, exp_at_most, fixed, span }
import ./expression { Expression }
import ./factors { Power, product_value }
import ./fractions { Fraction, fraction }
import ./interval { Leading }
import ./laws
import ./logarithm
import ./naturals { nat, subtract }
import ./sparse { Sparse }

// The first try works to this many more binary places than the digits need.
const first_spare_places = 64

// Writing out this many digits takes about as long as one place of a logarithm.
pub const digits_per_place = 64

// `digits` has as many as were asked for, or all of them if the number is shorter than that.
// `length` is none if the number ends in too many zeros to count.
pub data Beginning { digits: Text, length: Nat? }

pub spec fn Beginning.is_right_for(self, n: Int, count: Int) -> Bool {
  @digits == start_of(decimal(n), count)
    and if @length is some(length) { length.value() == decimal(n).size }
}

// Returns none if the tower is too tall, as it has an exponent with too many digits. A number of up
// to `whole_digits` digits is simply written out, so it never is.
pub fn find(
  expression: Expression,
  count: DigitCount,
  whole_digits: DigitCount,
  max_exponent_digits: DigitCount,
) -> Beginning? {
  spec number = expression.value()
  proved require count <= whole_digits and not expression.has_sum()
  claim if result is some(found) { found.is_right_for(number, count) }

  // Nothing is unknown unless the tower really is too tall.
  claim (factors.is_tall(expression, 1, max_exponent_digits) and number >= power(10, whole_digits))
    or (result is some(found) and found.length is not none)

  if written_out(expression, count, whole_digits) is some(short) { return short }

  proof laws.power_grows(10, count, 10, whole_digits)
  found = try factors.factor(expression, max_exponent_digits)
  core = written_out(product_of(found.core), count, whole_digits)
    else of_leading(leading(found.core, count), count)

  // The number is longer than `count`, so if its core isn't, then zeros make up the rest.
  proof zeros_make_up_the_rest(product_value(found.core), factors.zeros_at_end(number), count)
  Beginning {
    digits: core.digits.pad_end(count, '0'),
    length: if found.zeros is some(zeros) { core.length?.add(zeros) } else { none },
  }
}

// Returns none unless the number is short enough to write out.
pub fn written_out(
  expression: Expression,
  count: DigitCount,
  whole_digits: DigitCount,
) -> Beginning? {
  claim if result is some(found) {
    found.is_right_for(expression.value(), count) and found.length is not none
  } else {
    expression.value() >= power(10, whole_digits)
  }

  all_digits = (try exact.evaluate(expression, digits.enough_bits(whole_digits))).decimal()
  Beginning { digits: all_digits.first_bytes(count), length: nat(all_digits.size) }
}

fn of_leading(start: Leading, count: DigitCount) -> Beginning {
  Beginning { digits: start.first.decimal(), length: start.dropped.add(nat(count)) }
}

pub fn product_of(powers: [Power]) -> Expression {
  claim result.value() == product_value(powers)

  var product: Expression = :number(nat(1))
  for factor in powers {
    product = :product(product, :power(:number(factor.base), :number(factor.exponent)))
  }

  product
}

// Finds the first `count` digits of a core that has more, and doesn't end in 0. So it lies strictly
// between two beginnings, and with enough places the bounds will agree.
pub fn leading(core: [Power], count: DigitCount) -> Leading {
  proved require product_value(core) >= power(10, count) and product_value(core) % 10 != 0
  claim result.is_start_of(product_value(core), count) and result.dropped.value() >= 1

  proof digits.length_is_set_by_powers(product_value(core), count)
  var spare_places = first_spare_places
  loop {
    places = digits.enough_bits(count) + spare_places
    if agreed_beginning(core, count, places) is some(agreed) { return agreed }

    // A number like 10^999999 - 1 would need a place for each of its bits.
    affordable = digits.more(count, digits_per_place * spare_places)
    if exact.evaluate(product_of(core), digits.enough_bits(affordable)) is some(whole) {
      return interval.first_digits(Sparse(whole), count) else panic("the core is longer than that")
    }

    spare_places *= 2
  }
}

// Returns none if the bounds disagree about the length or about one of the digits.
fn agreed_beginning(core: [Power], count: DigitCount, places: Size) -> Leading? {
  spec number = product_value(core)
  proved require number >= power(10, count)
  claim if result is some(found) { found.is_start_of(number, count) }

  (ln_core, ln10) = logarithms(core, places)
  log10_core = ln_core.div(ln10)
  whole_part = try log10_core.whole_part()

  // The core is 10^whole_part times the mantissa, which is from 1 to 10.
  ln_mantissa = log10_core.minus(whole_part).mul(ln10)
  mantissa = logarithm.exp(ln_mantissa)
  first = try mantissa.times(nat(10).pow(count - 1)).whole_part()

  proof {
    tens = whole_part.value()
    whole_part_gives_the_length(number, ln_core, ln10, log10_core, tens)
    mantissa_is_bounded(number, ln_core, ln10, log10_core, tens, ln_mantissa, mantissa)
    agreed_digits_are_first(number, tens, mantissa, count, first.value())
  }

  Leading { first, dropped: subtract(whole_part, nat(count - 1)) }
}

// Returns ln(core) to this many places, and ln(10) to enough places to divide it by. An exponent
// magnifies the error in its base's logarithm, so that needs one more place for each of its bits.
fn logarithms(core: [Power], places: Size) -> (Bounds, Bounds) {
  claim result.0.places == places and result.0.holds_ln(whole(product_value(core)))
  claim result.1.places >= places and result.1.holds_ln(whole(10))

  // Each base is a power of two times its mantissa.
  var twos = nat(0), total = Bounds.exact(nat(0), places)
  for done, Power { base, exponent } in core {
    invariant total.holds_ln(halved(core[..done], twos.value()))

    ln_mantissa = logarithm.ln_of_mantissa(base, places + exponent.bit_length())
    proof next_mantissa(core, done, twos.value())
    twos = twos.add(exponent.mul(nat(base.bit_length() - 1)))
    total = total.add(ln_mantissa.times(exponent).shortened(places))
  }

  constants = logarithm.constants(places + twos.bit_length())
  ln_core = total.add(constants.ln2.times(twos).shortened(places))

  spec mantissas = halved(core, twos.value())
  proof laws.power_of_zero_and_one(twos.value())
  proof bounds.equal_ratios_share_ln(
    ln_core,
    mantissas.times(whole(2).raised(twos.value())),
    whole(product_value(core)),
  )
  (ln_core, constants.ln10)
}
