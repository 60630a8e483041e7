// Multiplies an expression out, and sets its trailing zeros aside. Bounds could never agree on a
// number like 3 * 10^n, which lies right between 2999... and 3000..., but the 3 is easy.
part proofs/products, proofs/tall

import big { Nat, power }
import ./digits { DigitCount }
import ./exact
import ./expression { Expression }
import ./laws
import ./naturals { divide, is_one, nat, subtract }

pub data Power { base: Nat, exponent: Nat }

pub spec fn product_value(powers: [Power]) -> Int {
  claim result >= 0

  last = powers.last() else return 1
  big.power_is_nonnegative(last.base.value(), last.exponent.value())
  product_value(powers[..powers.size - 1]) * power(last.base.value(), last.exponent.value())
}

// A number is the product of its `core`, which doesn't end in 0, and 10^zeros. A tower of tens can
// have too many zeros to count, and then `zeros` is none.
pub data Factors { core: List<Power>, zeros: Nat? }

pub spec fn zeros_at_end(n: Int) -> Int {
  claim result >= 0

  if n > 0 and n % 10 == 0 { zeros_at_end(n / 10) + 1 } else { 0 }
}

// Whether expression^outer has a tall exponent, once nested ones are multiplied together.
pub spec fn is_tall(expression: Expression, outer: Int, max_exponent_digits: Int) -> Bool {
  match expression {
    :number(_) => false
    :sum(sum) => is_tall(sum.left, outer, max_exponent_digits)
      or is_tall(sum.right, outer, max_exponent_digits)
    :product(left, right) =>
      is_tall(left, outer, max_exponent_digits) or is_tall(right, outer, max_exponent_digits)
    :power(base, exponent) => outer * exponent.value() >= power(10, max_exponent_digits)
      or is_tall(base, outer * exponent.value(), max_exponent_digits)
  }
}

// The least that a tall exponent makes of any base above 1.
pub spec fn least_tall(max_exponent_digits: Int) -> Int { power(2, power(10, max_exponent_digits)) }

// An exponent is *tall* if it has more than `max_exponent_digits` digits. This returns none if
// there is one, unless all that's raised to it makes a power of ten.
pub fn factor(expression: Expression, max_exponent_digits: DigitCount) -> Factors? {
  spec number = expression.value()
  proved require number > 0 and not expression.has_sum()
  claim if result is some(found) {
    number == product_value(found.core) * power(10, zeros_at_end(number))
      and product_value(found.core) % 10 != 0
      and if found.zeros is some(zeros) { zeros.value() == zeros_at_end(number) }
  }

  claim is_tall(expression, 1, max_exponent_digits)
    or (result is some(found) and found.zeros is not none)

  // What's given up on is enormous, and so outweighs whatever is taken from it.
  claim if result is some(found) {
    found.zeros is not none or power(10, zeros_at_end(number)) >= least_tall(max_exponent_digits)
  } else {
    number >= least_tall(max_exponent_digits)
  }

  var groups = Groups { max_exponent_digits }
  groups.collect(expression, nat(1), ground)

  var factors = groups.products[ground].factors()
  spec core = product_value(factors.core)
  spec var all_zeros = factors.zeros?.value() else 0
  for group in ground + 1..groups.products.size {
    invariant groups_value(groups.products, groups.heights, group) == core * power(10, all_zeros)
    invariant if factors.zeros is some(zeros) { zeros.value() == all_zeros } else { group > 1 }
    invariant factors.zeros is not none or power(10, all_zeros) >= least_tall(max_exponent_digits)

    tall = groups.products[group].factors()
    prove is_one_or_tall(
      power(groups.products[group].value(), groups.heights[group].value),
      max_exponent_digits,
    )

    if not tall.core.is_empty() {
      proof group_is_a_factor(groups.products, groups.heights, group, groups.products.size)
      proof laws.power_keeps_order(1, groups.products[group].value(), groups.heights[group].value)
      return none
    }

    if tall.zeros is some(count) and not count.is_zero() { factors.zeros = none }

    spec tens = tall.zeros?.value() else 0
    spec height = groups.heights[group].value
    proof laws.exponents_multiply(10, tens, height)
    proof big.exponents_add(10, all_zeros, tens * height)

    spec all_zeros += tens * height
  }

  proof zeros_are_counted(core, all_zeros)
  factors
}

// The bases, grouped by the tall exponents that they're raised to.
type Groups {
  max_exponent_digits: DigitCount,
  products: List<Product> = [Product {}],

  // Leads from a group, by one more tall exponent, to another.
  above: Map<(GroupIndex, Expression), GroupIndex> = Map(),

  // What each group is raised to, which is the product of its tall exponents.
  heights: ProofOnly<List<Height>> = proof_only([Height { value: 1 }]),
}
  claim @heights.size == @products.size > ground and @heights[ground].value == 1
  claim every height in @heights { height.value >= 1 }
  claim every key, group in @above {
    key.0 < @heights.size
      and group < @heights.size
      and @heights[group].value == @heights[key.0].value * key.1.value()
  }

type GroupIndex = Size

const ground = 0  // This group is under no tall exponent.

// Multiplies a group by expression^outer.
fn Groups.collect(edit self, expression: Expression, outer: Nat, group: GroupIndex) {
  require group < @products.size
  proved require outer.value() == 0 or expression.value() > 0
  proved require not expression.has_sum() and @are_tall()
  proved require group == ground
    or outer.value() == 0
    or outer.value() * @heights[group].value >= power(10, @max_exponent_digits)
  claim @keeps_groups_of(old self)
  claim @value()
    == (old self).value() * power(expression.value(), outer.value() * (old @heights)[group].value)
  claim @are_tall()
  claim is_tall(expression, outer.value(), @max_exponent_digits)
    or @products.size == old @products.size

  if outer.is_zero() { return }

  spec height = @heights[group].value
  spec raised_to = outer.value() * height
  match expression {
    :number(base) => {
      spec before = @products
      @products[group].multiply_by(base, outer)
      proof if group != ground {
        tall_power_joins(
          before[group].value(),
          height,
          base.value(),
          outer.value(),
          @max_exponent_digits,
        )
      }

      proof group_grows(
        before,
        @products,
        @heights,
        group,
        power(base.value(), outer.value()),
        before.size,
      )
    }
    :sum(_) => panic("a sum has been set aside")
    :product(left, right) => {
      proof laws.bases_multiply(left.value(), right.value(), raised_to)
      @collect(left, outer, group)
      @collect(right, outer, group)
    }
    :power(base, exponent) => {
      proof laws.exponents_multiply(base.value(), exponent.value(), raised_to)
      match combined_exponent(outer, exponent, @max_exponent_digits) {
        some(combined) => @collect(base, combined, group)
        none => @collect(base, outer, @group_above(group, exponent))
      }
    }
  }
}

fn Groups.group_above(edit self, group: GroupIndex, tall_exponent: Expression) -> GroupIndex {
  require group < @products.size
  proved require tall_exponent.value() >= 1
  claim @keeps_groups_of(old self) and @value() == (old self).value()
  claim if (old self).are_tall() { @are_tall() }
  claim result < @heights.size
    and @heights[result].value == @heights[group].value * tall_exponent.value()

  found = @above.get_or_insert((group, copy tall_exponent), @products.size)
  if found == @products.size {
    spec height = Height { value: @heights[group].value * tall_exponent.value() }
    spec products = @products
    spec heights = @heights
    @products.push(Product {})
    @heights = proof_only(@heights + [height])
    proof same_groups(products, @products, heights, @heights, found)
    proof laws.power_of_zero_and_one(height.value)
  }

  found
}

// (a^exponent)^outer is a to the product of the two. Returns none if that has too many digits.
pub fn combined_exponent(outer: Nat, exponent: Expression, max_digits: DigitCount) -> Nat? {
  spec exact_product = outer.value() * exponent.value()
  proved require outer.value() > 0
  claim if result is some(combined) {
    combined.value() == exact_product < power(10, max_digits)
  } else {
    exact_product >= power(10, max_digits)
  }

  product = outer.mul(try exact.evaluate(exponent, digits.enough_bits(max_digits)))
  if digits.fits(product, max_digits) { product } else { none }
}

// A product of powers. Each base will take a logarithm, so those that share an exponent are
// multiplied into one, which is never longer than they were as they were written.
type Product { bases_by_exponent: Map<Nat, Nat> = Map() }
  claim every exponent, base in @bases_by_exponent { base.value() > 0 and exponent.value() > 0 }

fn Product.multiply_by(edit self, base: Nat, exponent: Nat) {
  require not base.is_zero()
  proved require exponent.value() > 0
  claim @value() == (old self).value() * power(base.value(), exponent.value())

  spec before = @bases_by_exponent.entry_list()
  edit merged = @bases_by_exponent.get_or_insert(exponent, nat(1))
  merged = merged.mul(base)
  proof base_grows(before, @bases_by_exponent.entry_list(), exponent, base.value())
}

fn Product.factors(self) -> Factors {
  claim result.zeros is some(zeros)
    and @value() == product_value(result.core) * power(10, zeros.value())
  claim product_value(result.core) % 10 != 0
  claim result.core.is_empty() or product_value(result.core) > 1

  entries = @bases_by_exponent.entry_list()
  var exponents = Exponents {}
  for done, entry in entries {
    invariant exponents.value() == bases_value(entries[..done])

    exponents.multiply_by(entry.value, entry.key)
  }

  exponents.factors()
}

// The same product with its twos and fives taken out, and equal bases merged. The other bases are
// above 1, and share no factor with ten.
type Exponents { twos: Nat = Nat.zero(), fives: Nat = Nat.zero(), others: Map<Nat, Nat> = Map() }
  claim every base, _ in @others { is_prime_to_ten(base.value()) }
  claim every base, exponent in @others { base.value() > 1 and exponent.value() > 0 }

fn Exponents.multiply_by(edit self, base: Nat, exponent: Nat) {
  require not base.is_zero()
  proved require exponent.value() > 0
  claim @value() == (old self).value() * power(base.value(), exponent.value())

  spec before = self
  (odd, twos) = divide_out(base, nat(2))
  (rest, fives) = divide_out(odd, nat(5))
  proof base_splits(
    before.twos.value(),
    before.fives.value(),
    base.value(),
    twos,
    fives,
    rest.value(),
    exponent.value(),
  )
  @twos = @twos.add(exponent.mul(nat(twos)))
  @fives = @fives.add(exponent.mul(nat(fives)))

  if not is_one(rest) {
    edit total = @others.get_or_insert(rest, nat(0))
    total = total.add(exponent)
  }

  prove others_value(@others.entry_list())
      == others_value(before.others.entry_list()) * power(rest.value(), exponent.value()) by {
    laws.power_of_zero_and_one(exponent.value())
    if rest.value() != 1 {
      exponent_grows(before.others.entry_list(), @others.entry_list(), rest, exponent.value())
    }
  }
}

fn Exponents.factors(self) -> Factors {
  claim result.zeros is some(zeros)
    and @value() == product_value(result.core) * power(10, zeros.value())
  claim product_value(result.core) % 10 != 0
  claim result.core.is_empty() or product_value(result.core) > 1

  var core = @others.map((base, exponent) => Power { base, exponent })
  proof same_product(@others.entry_list(), core)
  proof twos_and_fives_pair_up(@twos.value(), @fives.value(), product_value(core))

  order = @twos.compare(@fives)
  if order > 0 {
    core.push(Power { base: nat(2), exponent: subtract(@twos, @fives) })
  }

  if order < 0 {
    core.push(Power { base: nat(5), exponent: subtract(@fives, @twos) })
  }

  proof powers_above_one(core)
  Factors { core, zeros: if order > 0 { @fives } else { @twos } }
}

// Divides `n` by `divisor` as often as it goes, and returns what's left and how often that was. It
// squares the divisor at each step, so that a long run of zeros takes few divisions.
fn divide_out(n: Nat, divisor: Nat) -> (Nat, Int) {
  proved require n.value() > 0 and divisor.value() > 1
  claim result.1 >= 0 and n.value() == result.0.value() * power(divisor.value(), result.1)
  claim result.0.value() % divisor.value() != 0
  decreases n.value()

  first = divide(n, divisor)
  if not first.remainder.is_zero() { return (n, 0) }

  (rest, pairs) = divide_out(first.quotient, divisor.mul(divisor))
  proof laws.bases_multiply(divisor.value(), divisor.value(), pairs)
  proof big.exponents_add(divisor.value(), pairs, pairs)
  last = divide(rest, divisor)
  if last.remainder.is_zero() { (last.quotient, 2 * pairs + 2) } else { (rest, 2 * pairs + 1) }
}
