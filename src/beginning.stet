// Finds an expression's length and first digits from bounds on its logarithm.
import big { Nat }
import ./bounds { Bounds }
import ./digits { DigitCount }
import ./exact
import ./expression { Expression }
import ./factors { Power }
import ./logarithm
import ./naturals { nat }

// The first try works to this many more binary places than the digits need.
const first_spare_places = 64

// `digits` has as many as were asked for, or all of them if the number is shorter than that.
// `length` is none if the number ends in too many zeros to count.
pub data Beginning { digits: Text, length: Nat? }

// Returns none if the tower is too tall, as it has an exponent with too many digits.
pub fn find(
  expression: Expression,
  count: DigitCount,
  max_exponent_digits: DigitCount,
) -> Beginning? {
  if written_out(expression, count) is some(whole) {
    return Beginning { digits: whole.digits, length: whole.length }
  }

  found = try factors.factor(expression, max_exponent_digits)
  core = written_out(product_of(found.core), count) else from_logarithm(found.core, count)

  // The number is longer than `count`, so if its core isn't, then zeros make up the rest.
  Beginning { digits: core.digits.pad_end(count, '0'), length: found.zeros?.add(core.length) }
}

// The beginning of a number whose length is known.
type Measured { digits: Text, length: Nat }

// This only returns none for a number that has more than `count` digits.
fn written_out(expression: Expression, count: DigitCount) -> Measured? {
  all_digits = (try exact.evaluate(expression, digits.enough_bits(count))).decimal()
  Measured { digits: all_digits.first_bytes(count), length: nat(all_digits.size) }
}

fn product_of(powers: [Power]) -> Expression {
  var product: Expression = :number(nat(1))
  for power in powers {
    product = :product(product, :power(:number(power.base), :number(power.exponent)))
  }

  product
}

// The core has more than `count` digits, and doesn't end in 0. So it lies strictly between two
// beginnings, and with enough places the bounds will agree.
fn from_logarithm(core: [Power], count: DigitCount) -> Measured {
  var spare_places = first_spare_places
  loop {
    places = digits.enough_bits(count) + spare_places
    if agreed_beginning(core, count, places) is some(agreed) { return agreed }
    spare_places *= 2
  }
}

// Returns none if the bounds disagree about the length or about one of the digits.
fn agreed_beginning(core: [Power], count: DigitCount, places: Size) -> Measured? {
  (ln_core, ln10) = logarithms(core, places)
  log10_core = ln_core.div(ln10)
  whole_part = try log10_core.whole_part()

  // The core is 10^whole_part times this, which is from 1 to 10.
  mantissa = logarithm.exp(log10_core.minus(whole_part).mul(ln10))
  first = try mantissa.times(nat(10).pow(count - 1)).whole_part()
  Measured { digits: first.decimal(), length: whole_part.add(nat(1)) }
}

// Returns ln(core) to this many places, and ln(10) to enough places to divide it by. An exponent
// magnifies the error in its base's logarithm, so that needs one more place for each of its bits.
fn logarithms(core: [Power], places: Size) -> (Bounds, Bounds) {
  // Each base is a power of two times its mantissa.
  var twos = nat(0), total = Bounds.exact(nat(0), places)
  for power in core {
    twos = twos.add(power.exponent.mul(nat(power.base.bit_length() - 1)))
    ln_mantissa = logarithm.ln_of_mantissa(power.base, places + power.exponent.bit_length())
    total = total.add(ln_mantissa.times(power.exponent).shortened(places))
  }

  constants = logarithm.constants(places + twos.bit_length())
  (total.add(constants.ln2.times(twos).shortened(places)), constants.ln10)
}
