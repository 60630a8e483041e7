// Multiplies an expression out, and sets its trailing zeros aside. Bounds could never agree on a
// number like 3 * 10^n, which lies right between 2999... and 3000..., but the 3 is easy.
part proofs/products

import big { Nat, power }
import ./digits { DigitCount }
import ./exact
import ./expression { Expression }
import ./laws
import ./naturals { divide, is_one, nat, subtract }

pub data Power { base: Nat, exponent: Nat }

pub spec fn product_value(powers: [Power]) -> Int {
  claim result >= 0

  last = powers.last() else return 1
  big.power_is_nonnegative(last.base.value(), last.exponent.value())
  product_value(powers[..powers.size - 1]) * power(last.base.value(), last.exponent.value())
}

// A number is the product of its `core`, which doesn't end in 0, and 10^zeros. A tower of tens can
// have too many zeros to count, and then `zeros` is none.
pub data Factors { core: List<Power>, zeros: Nat? }

// An exponent is *tall* if it has more than `max_exponent_digits` digits. This returns none if
// there is one, unless all that's raised to it makes a power of ten. The expression can't be zero.
pub fn factor(expression: Expression, max_exponent_digits: DigitCount) -> Factors? {
  var groups = Groups { max_exponent_digits }
  groups.collect(expression, nat(1), ground)

  var factors = groups.exponents[ground].factors()
  for exponents in groups.exponents[ground + 1..] {
    tall = exponents.factors()
    if not tall.core.is_empty() { return none }
    if tall.zeros != nat(0) { factors.zeros = none }
  }

  factors
}

// The bases, grouped by the tall exponents that they're raised to.
type Groups {
  max_exponent_digits: DigitCount,
  exponents: List<Exponents> = [Exponents {}],

  // Leads from a group, by one more tall exponent, to another.
  above: Map<(GroupIndex, Expression), GroupIndex> = Map(),
}

type GroupIndex = Size

const ground = 0  // This group is under no tall exponent.

// Multiplies a group by expression^outer.
fn Groups.collect(edit self, expression: Expression, outer: Nat, group: GroupIndex) {
  if outer.is_zero() { return }

  match expression {
    :number(base) => @exponents[group].multiply_by(base, outer)
    :product(left, right) => {
      @collect(left, outer, group)
      @collect(right, outer, group)
    }
    :power(base, exponent) => match combined_exponent(outer, exponent, @max_exponent_digits) {
      some(combined) => @collect(base, combined, group)
      none => @collect(base, outer, @group_above(group, exponent))
    }
  }
}

fn Groups.group_above(edit self, group: GroupIndex, tall_exponent: Expression) -> GroupIndex {
  found = @above.get_or_insert((group, copy tall_exponent), @exponents.size)
  if found == @exponents.size { @exponents.push(Exponents {}) }
  found
}

// (a^exponent)^outer is a to the product of the two. Returns none if that has too many digits.
fn combined_exponent(outer: Nat, exponent: Expression, max_digits: DigitCount) -> Nat? {
  product = outer.mul(try exact.evaluate(exponent, digits.enough_bits(max_digits)))
  if digits.fits(product, max_digits) { product } else { none }
}

// A product of powers. The other bases are above 1, and share no factor with ten.
type Exponents { twos: Nat = Nat.zero(), fives: Nat = Nat.zero(), others: Map<Nat, Nat> = Map() }
  claim every base, _ in @others { is_prime_to_ten(base.value()) }

fn Exponents.multiply_by(edit self, base: Nat, exponent: Nat) {
  require not base.is_zero()
  claim @value() == (old self).value() * power(base.value(), exponent.value())

  spec before = self
  (odd, twos) = divide_out(base, nat(2))
  (rest, fives) = divide_out(odd, nat(5))
  proof base_splits(
    before.twos.value(),
    before.fives.value(),
    base.value(),
    twos,
    fives,
    rest.value(),
    exponent.value(),
  )
  @twos = @twos.add(exponent.mul(nat(twos)))
  @fives = @fives.add(exponent.mul(nat(fives)))

  if not is_one(rest) {
    edit total = @others.get_or_insert(rest, nat(0))
    total = total.add(exponent)
  }

  prove others_value(@others.entry_list())
      == others_value(before.others.entry_list()) * power(rest.value(), exponent.value()) by {
    laws.power_of_zero_and_one(exponent.value())
    if rest.value() != 1 {
      exponent_grows(before.others.entry_list(), @others.entry_list(), rest, exponent.value())
    }
  }
}

fn Exponents.factors(self) -> Factors {
  claim result.zeros is some(zeros)
    and @value() == product_value(result.core) * power(10, zeros.value())
  claim product_value(result.core) % 10 != 0

  var core = @others.map((base, exponent) => Power { base, exponent })
  proof same_product(@others.entry_list(), core)
  proof twos_and_fives_pair_up(@twos.value(), @fives.value(), product_value(core))

  order = @twos.compare(@fives)
  if order > 0 {
    core.push(Power { base: nat(2), exponent: subtract(@twos, @fives) })
  }

  if order < 0 {
    core.push(Power { base: nat(5), exponent: subtract(@fives, @twos) })
  }

  Factors { core, zeros: if order > 0 { @fives } else { @twos } }
}

// Divides `n` by `divisor` as often as it goes, and returns what's left and how often that was. It
// squares the divisor at each step, so that a long run of zeros takes few divisions.
fn divide_out(n: Nat, divisor: Nat) -> (Nat, Int) {
  proved require n.value() > 0 and divisor.value() > 1
  claim result.1 >= 0 and n.value() == result.0.value() * power(divisor.value(), result.1)
  claim result.0.value() % divisor.value() != 0
  decreases n.value()

  first = divide(n, divisor)
  if not first.remainder.is_zero() { return (n, 0) }

  (rest, pairs) = divide_out(first.quotient, divisor.mul(divisor))
  proof laws.bases_multiply(divisor.value(), divisor.value(), pairs)
  proof big.exponents_add(divisor.value(), pairs, pairs)
  last = divide(rest, divisor)
  if last.remainder.is_zero() { (last.quotient, 2 * pairs + 2) } else { (rest, 2 * pairs + 1) }
}
