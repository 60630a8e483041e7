// Finds an expression's length and first digits from bounds on its logarithm.
part proofs/first_digits

import big { Nat, power }
import system
import ./bounds { Bounds }
import ./digits { DigitCount, is_cut, start_of }
import ./exact
import ./exponential { Fixed, exp_at_least, exp_at_most, fixed, span }
import ./expression { Expression }
import ./factors { Power, product_value }
import ./fractions { Fraction, fraction }
import ./interval
import ./laws
import ./logarithm
import ./naturals { nat, subtract }

// The first try works to this many more binary places than the digits need.
const first_spare_places = 64

// Writing out this many digits takes about as long as one place of a logarithm.
pub const digits_per_place = 64

// `digits` has as many as were asked for, or all of them if the number is shorter than that.
// `length` is none if the number ends in too many zeros to count.
pub data Beginning { digits: Text, length: Nat? }

// Returns none if the tower is too tall, as it has an exponent with too many digits. A number of up
// to `whole_digits` digits is simply written out, so it never is.
pub fn find(
  expression: Expression,
  count: DigitCount,
  whole_digits: DigitCount,
  max_exponent_digits: DigitCount,
) -> Beginning? {
  spec number = expression.value()
  proved require count <= whole_digits and not expression.has_sum()
  claim if result is some(found) {
    found.digits == start_of(decimal(number), count)
      and if found.length is some(length) { length.value() == decimal(number).size }
  }

  // Nothing is unknown unless the tower really is too tall.
  claim (factors.is_tall(expression, 1, max_exponent_digits) and number >= power(10, whole_digits))
    or (result is some(found) and found.length is not none)

  if of_short(expression, count, whole_digits) is some(short) { return short }

  proof laws.power_grows(10, count, 10, whole_digits)
  found = try factors.factor(expression, max_exponent_digits)
  core =
    written_out(product_of(found.core), count, whole_digits) else from_logarithm(found.core, count)

  // The number is longer than `count`, so if its core isn't, then zeros make up the rest.
  proof zeros_make_up_the_rest(product_value(found.core), factors.zeros_at_end(number), count)
  Beginning { digits: core.digits.pad_end(count, '0'), length: found.zeros?.add(core.length) }
}

// Returns none unless the number is short enough to write out.
pub fn of_short(expression: Expression, count: DigitCount, whole_digits: DigitCount) -> Beginning? {
  spec number = expression.value()
  claim if result is some(found) {
    found.digits == start_of(decimal(number), count)
      and found.length is some(length)
      and length.value() == decimal(number).size
  } else {
    number >= power(10, whole_digits)
  }

  short = try written_out(expression, count, whole_digits)
  Beginning { digits: short.digits, length: short.length }
}

// The beginning of a number whose length is known.
type Measured { digits: Text, length: Nat }

spec fn Measured.is_beginning_of(self, n: Int, count: Int) -> Bool {
  @digits == start_of(decimal(n), count) and @length.value() == decimal(n).size
}

fn written_out(expression: Expression, count: DigitCount, whole_digits: DigitCount) -> Measured? {
  claim if result is some(found) {
    found.is_beginning_of(expression.value(), count)
  } else {
    expression.value() >= power(10, whole_digits)
  }

  all_digits = (try exact.evaluate(expression, digits.enough_bits(whole_digits))).decimal()
  Measured { digits: all_digits.first_bytes(count), length: nat(all_digits.size) }
}

pub fn product_of(powers: [Power]) -> Expression {
  claim result.value() == product_value(powers)

  var product: Expression = :number(nat(1))
  for factor in powers {
    product = :product(product, :power(:number(factor.base), :number(factor.exponent)))
  }

  product
}

// The first `count` digits of a core, as a number.
pub fn leading(core: [Power], count: DigitCount) -> interval.Leading {
  proved require product_value(core) >= power(10, count) and product_value(core) % 10 != 0
  claim result.begins(product_value(core)) and result.dropped.value() >= 1

  found = from_logarithm(core, count)
  first = Nat.parse_decimal(found.digits, system.no_limit) else panic("they're digits")
  proof start_is_a_cut(product_value(core), count)
  interval.Leading { first, dropped: subtract(found.length, nat(count)) }
}

// The core has more than `count` digits, and doesn't end in 0. So it lies strictly between two
// beginnings, and with enough places the bounds will agree.
fn from_logarithm(core: [Power], count: DigitCount) -> Measured {
  proved require product_value(core) >= power(10, count) and product_value(core) % 10 != 0
  claim result.is_beginning_of(product_value(core), count)

  var spare_places = first_spare_places
  loop {
    places = digits.enough_bits(count) + spare_places
    if agreed_beginning(core, count, places) is some(agreed) { return agreed }

    // A number like 10^999999 - 1 would need a place for each of its bits.
    affordable = digits.more(count, digits_per_place * spare_places)
    if written_out(product_of(core), count, affordable) is some(whole) { return whole }
    spare_places *= 2
  }
}

// Returns none if the bounds disagree about the length or about one of the digits.
fn agreed_beginning(core: [Power], count: DigitCount, places: Size) -> Measured? {
  spec number = product_value(core)
  proved require number >= power(10, count)
  claim if result is some(found) { found.is_beginning_of(number, count) }

  (ln_core, ln10) = logarithms(core, places)
  log10_core = ln_core.div(ln10)
  whole_part = try log10_core.whole_part()

  // The core is 10^whole_part times the mantissa, which is from 1 to 10.
  ln_mantissa = log10_core.minus(whole_part).mul(ln10)
  mantissa = logarithm.exp(ln_mantissa)
  first = try mantissa.times(nat(10).pow(count - 1)).whole_part()

  proof {
    tens = whole_part.value()
    whole_part_gives_the_length(number, ln_core, ln10, log10_core, tens)
    mantissa_is_bounded(number, ln_core, ln10, log10_core, tens, ln_mantissa, mantissa)
    agreed_digits_are_first(number, tens, mantissa, count, first.value())
  }

  Measured { digits: first.decimal(), length: whole_part.add(nat(1)) }
}

// Returns ln(core) to this many places, and ln(10) to enough places to divide it by. An exponent
// magnifies the error in its base's logarithm, so that needs one more place for each of its bits.
fn logarithms(core: [Power], places: Size) -> (Bounds, Bounds) {
  claim result.0.places == places and result.0.holds_ln(whole(product_value(core)))
  claim result.1.places >= places and result.1.holds_ln(whole(10))

  // Each base is a power of two times its mantissa.
  var twos = nat(0), total = Bounds.exact(nat(0), places)
  for done, Power { base, exponent } in core {
    invariant total.holds_ln(halved(core[..done], twos.value()))

    ln_mantissa = logarithm.ln_of_mantissa(base, places + exponent.bit_length())
    proof next_mantissa(core, done, twos.value())
    twos = twos.add(exponent.mul(nat(base.bit_length() - 1)))
    total = total.add(ln_mantissa.times(exponent).shortened(places))
  }

  constants = logarithm.constants(places + twos.bit_length())
  ln_core = total.add(constants.ln2.times(twos).shortened(places))

  spec mantissas = halved(core, twos.value())
  proof laws.power_of_zero_and_one(twos.value())
  proof bounds.equal_ratios_share_ln(
    ln_core,
    mantissas.times(whole(2).raised(twos.value())),
    whole(product_value(core)),
  )
  (ln_core, constants.ln10)
}
