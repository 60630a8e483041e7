// Bounds on the size of an expression, in a form that can be added and subtracted.
import big { Nat, power }
import ./beginning
import ./digits { DigitCount }
import ./exact
import ./expression { Expression, Sum }
import ./factors { Power, least_tall, product_value }
import ./interval { Exact, Interval }
import ./laws
import ./naturals { nat, to_int }
import ./shortness { Line }
import ./sparse { Sparse }

// Under a lower limit than this, a tall tower might not outweigh a short number.
pub const lowest_limit = 20

// Up to this many bits, an exponent is quicker to raise to by squaring than by logarithms.
const most_squarings = 64

// A tall tower's lower bound takes as much room as an exponent at the limit, so it stops rising
// here.
const highest_useful_limit = 1_000_000

pub data Effort {
  precision: DigitCount,  // how many first digits of a term are found
  line: Line,             // a term is exact if it's short by this line
  max_exponent_digits: DigitCount,
  is_rough: Bool = false,  // sums are rounded, and a term is only exact if that's quicker
}

pub type Estimate = within(Interval) | tens(Tens) | at_least(Floor)

// The number lead * 10^zeros + rest, which has too many zeros to count.
pub type Tens {
  pub readonly lead: Interval,
  pub readonly least_zeros: Nat,
  pub readonly rest: Interval,
  pub readonly zeros: ProofOnly<Exact>,
}
  claim @lead.value() >= 1 and @zeros.value >= @least_zeros.value()

pub spec fn Tens.value(self) -> Int { @lead.value() * power(10, @zeros.value) + @rest.value() }

// A number that's too tall for an upper bound.
pub type Floor { low: Sparse, exact: ProofOnly<Exact> }
  claim @low.value() <= @exact.value

pub spec fn Estimate.value(self) -> Int {
  match self {
    :within(interval) => interval.value()
    :tens(tens) => tens.value()
    :at_least(floor) => floor.exact.value
  }
}

pub fn exactly(n: Sparse) -> Estimate {
  claim result.value() == n.value()

  :within(Interval.exactly(n))
}

fn at_least(low: Sparse, exact: ProofOnly<Exact>) -> Estimate {
  proved require low.value() <= exact.value
  claim result.value() == exact.value

  :at_least(Floor { low, exact })
}

pub fn Estimate.low(self) -> Sparse {
  claim result.value() <= @value()

  proof if self is :tens(tens) {
    laws.power_grows(10, tens.least_zeros.value(), 10, tens.zeros.value)
  }

  match self {
    :within(interval) => interval.low
    :tens(tens) => Sparse(nat(1), tens.least_zeros).plus(tens.rest.low)
    :at_least(floor) => floor.low
  }
}

// The number is at least two to this power. Returns none if it may not be positive.
pub fn Estimate.least_bits(self) -> Size? {
  claim if result is some(bits) { power(2, bits) <= @value() }

  low = @low()
  if low.sign() <= 0 { return none }

  tens = low.least_tens()
  counted = if tens.compare(nat(Size.largest())) < 0 { to_int(tens) } else { Size.largest() }
  bits = min(counted * 33 / 10, Size.largest())
  proof laws.twos_stay_below_tens(33, 10, bits, tens.value())
  bits
}

pub fn Estimate.is_surely_below(self, n: Sparse) -> Bool {
  claim if result { @value() < n.value() }

  self is :within(interval) and interval.high.is_below(n)
}

pub fn Estimate.plus(self, other: Estimate, effort: Effort) -> Estimate {
  claim result.value() == @value() + other.value()

  if other is :within(interval) { return @moved_by(interval, effort) }
  if self is :within(interval) { return other.moved_by(interval, effort) }

  at_least(@low().plus(other.low()), proof_only(Exact { value: @value() + other.value() }))
}

// Returns none if what's taken away has no upper bound.
pub fn Estimate.minus(self, other: Estimate, effort: Effort) -> Estimate? {
  claim if result is some(difference) { difference.value() == @value() - other.value() }

  :within(interval) = other else return none
  @moved_by(interval.negated(), effort)
}

fn Estimate.moved_by(self, step: Interval, effort: Effort) -> Estimate {
  claim result.value() == @value() + step.value()

  match self {
    :within(interval) => :within(effort.add(interval, step))
    :tens(tens) => :tens(Tens { ..tens, rest: effort.add(tens.rest, step) })
    :at_least(floor) => at_least(
      effort.add(Interval.exactly(floor.low), step).low,
      proof_only(Exact { value: @value() + step.value() }),
    )
  }
}

// Exact bounds grow with each term, so a row of n terms would take n^2 steps.
fn Effort.add(self, left: Interval, right: Interval) -> Interval {
  claim result.value() == left.value() + right.value()

  total = left.plus(right)
  if @is_rough { total.rounded(@precision) } else { total }
}

pub fn Estimate.times(self, other: Estimate, precision: DigitCount) -> Estimate {
  proved require @value() >= 0 and other.value() >= 0
  claim result.value() == @value() * other.value()

  if @is_surely_below(Sparse(nat(1))) or other.is_surely_below(Sparse(nat(1))) {
    return exactly(:zero)
  }

  if other is :within(factor) {
    if self is :within(interval) { return :within(interval.times(factor, precision)) }
    if self is :tens(tens) and tens.rest.is_surely_zero() and factor.low.sign() > 0 {
      return :tens(Tens { ..tens, lead: tens.lead.times(factor, precision) })
    }
  }

  least =
    Interval.exactly(@low().or_zero()).times(Interval.exactly(other.low().or_zero()), precision)
  at_least(least.low, proof_only(Exact { value: @value() * other.value() }))
}

pub fn Estimate.raised(self, exponent: Expression, effort: Effort) -> Estimate {
  spec raised = Exact { value: power(@value(), exponent.value()) }
  proved require @value() >= 0
  claim result.value() == raised.value

  proof laws.power_of_zero_and_one(exponent.value())

  two = Sparse(nat(2))
  match factors.combined_exponent(nat(1), exponent, effort.max_exponent_digits) {
    some(times) if times.is_zero() => return exactly(Sparse(nat(1)))
    _ if @is_surely_below(two) => return self
    some(times) => if self is :within(base) { return :within(raise(base, times, effort)) }
    none => if not @low().is_below(two) {
      proof laws.power_grows(2, power(10, effort.max_exponent_digits), @value(), exponent.value())
      return at_least(Sparse(nat(1), least_tall_tens(effort)), proof_only(raised))
    }
  }

  at_least(@low(), proof_only(raised))
}

fn raise(base: Interval, exponent: Nat, effort: Effort) -> Interval {
  proved require base.value() >= 0 and exponent.value() > 0
  claim result.value() == power(base.value(), exponent.value())

  precision = effort.magnified_by(exponent).precision
  if exponent.bit_length() <= most_squarings { return base.raised(exponent, precision) }

  low = interval.leading(base.low.or_zero(), precision)
  high = interval.leading(base.high, precision)
  least = of_power(low.first, low.dropped, exponent, effort)
  too_large = of_power(high.first.add(nat(1)), high.dropped, exponent, effort)
  proof {
    below = low.first.value() * power(10, low.dropped.value())
    above = (high.first.value() + 1) * power(10, high.dropped.value())
    laws.power_keeps_order(below, base.value(), exponent.value())
    laws.power_keeps_order(base.value(), above, exponent.value())
  }

  Interval(
    least.low.plus(low.nudge(base.low)),
    too_large.high.minus(Sparse(nat(1))),
    proof_only(Exact { value: power(base.value(), exponent.value()) }),
  )
}

fn of_power(first: Nat, zeros: Nat, exponent: Nat, effort: Effort) -> Interval {
  claim result.value() == power(first.value() * power(10, zeros.value()), exponent.value())

  :within(interval) = of_product(:power(:number(first), :number(exponent)), effort)
    else panic("the exponent is within the limit")

  proof laws.bases_multiply(first.value(), power(10, zeros.value()), exponent.value())
  proof laws.exponents_multiply(10, zeros.value(), exponent.value())
  interval.shifted(zeros.mul(exponent))
}

// An exponent magnifies the error in its base, which so needs another digit for each of its own.
pub fn Effort.magnified_by(self, exponent: Nat) -> Effort {
  Effort { ..self, precision: digits.more(@precision, exponent.bit_length() / 3) }
}

pub fn of(expression: Expression, effort: Effort) -> Estimate {
  claim result.value() == expression.value()

  of_base(expression, nat(1), effort)
}

// Estimates an expression that will be raised to `outer`.
fn of_base(expression: Expression, outer: Nat, effort: Effort) -> Estimate {
  proved require outer.value() > 0
  claim result.value() == expression.value()

  if expression is :sum(sum) { return of_sum(sum, outer, effort) }

  // The other factors are taken together, so that their twos and fives can pair up.
  magnified = effort.magnified_by(outer)
  others = of_product(expression.without_sums(), magnified)
  sums = of_sums_in(expression, outer, effort) else return others
  others.times(sums, magnified.precision)
}

fn of_sum(sum: Sum, outer: Nat, effort: Effort) -> Estimate {
  spec total = Exact { value: sum.operator.apply(sum.left.value(), sum.right.value()) }
  proved require outer.value() > 0
  claim result.value() == total.value

  left = of_base(sum.left, outer, effort)
  right = of_base(sum.right, outer, effort)
  if sum.operator is :plus { return left.plus(right, effort) }

  left.minus(right, effort) else at_least(:zero, proof_only(total))
}

// Multiplies the sums among an expression's factors and their bases. Returns none for no sums.
fn of_sums_in(expression: Expression, outer: Nat, effort: Effort) -> Estimate? {
  proved require outer.value() > 0
  claim (result?.value() else 1) == expression.sums_value()

  match expression {
    :number(_) => none
    :sum(sum) => of_sum(sum, outer, effort)
    :product(left, right) => {
      first = of_sums_in(left, outer, effort) else return of_sums_in(right, outer, effort)
      second = of_sums_in(right, outer, effort) else return first
      first.times(second, effort.magnified_by(outer).precision)
    }
    :power(base, exponent) => {
      // No digits are given under a tall exponent, so the base needs no more of them.
      combined = factors.combined_exponent(outer, exponent, effort.max_exponent_digits) else nat(1)
      if combined.is_zero() { return none }

      proof laws.power_of_zero_and_one(exponent.value())
      (try of_sums_in(base, combined, effort)).raised(exponent, effort.magnified_by(outer))
    }
  }
}

fn of_product(product: Expression, effort: Effort) -> Estimate {
  proved require not product.has_sum()
  claim result.value() == product.value()

  if product is :number(n) { return exactly(Sparse(n)) }
  if exact.evaluate(product, 64) is some(small) { return exactly(Sparse(small)) }

  found = factors.factor(product, effort.max_exponent_digits) else {
    tall = Sparse(nat(1), least_tall_tens(effort))
    return at_least(tall, proof_only(Exact { value: product.value() }))
  }

  core = of_core(found.core, effort)
  if found.zeros is some(zeros) { return :within(core.shifted(zeros)) }

  least_zeros = least_tall_tens(effort)
  spec zeros = factors.zeros_at_end(product.value())
  proof laws.higher_power_has_higher_exponent(10, least_zeros.value(), zeros)
  :tens(Tens {
    lead: core,
    least_zeros,
    rest: Interval.exactly(:zero),
    zeros: proof_only(Exact { value: zeros }),
  })
}

fn of_core(core: [Power], effort: Effort) -> Interval {
  proved require product_value(core) % 10 != 0
  claim result.value() == product_value(core)

  exact_digits = max(effort.line_for(core).most_exact_digits(), effort.precision)
  if exact.evaluate(beginning.product_of(core), digits.enough_bits(exact_digits)) is some(n) {
    return Interval.exactly(Sparse(n))
  }

  // It doesn't end in 0, so it's more than its first digits followed by zeros.
  found = beginning.leading(core, effort.precision)
  low = found.least().plus(Sparse(nat(1)))
  Interval(low, found.most(), proof_only(Exact { value: product_value(core) }))
}

// A rough effort lowers the line to what's cheap to write out.
fn Effort.line_for(self, core: [Power]) -> Line {
  if not @is_rough { return @line }

  // The bases are written out already, so as many digits as they have cost nothing more.
  written = core.sum(factor => factor.base.bit_length()) / 3
  Line { digits: min(@line.digits, shortness.cheap_digits(@precision) + written) }
}

// Any tower that's too tall is at least ten to this power.
fn least_tall_tens(effort: Effort) -> Nat {
  claim power(10, result.value()) <= least_tall(effort.max_exponent_digits)

  // A power of two is far quicker to make than 10^limit. This ratio is so near to log2(10) that the
  // result is still above 10^(limit - 1).
  bits = min(effort.max_exponent_digits, highest_useful_limit) * 13301 / 4004
  proof laws.twos_stay_below_tens(13301, 4004, bits, effort.max_exponent_digits)
  proof tall_tower_has_many_digits(bits, effort.max_exponent_digits)
  nat(1).shl(bits - 2)
}

proof fn tall_tower_has_many_digits(bits: Int, limit: Int) {
  tens = power(2, bits - 2)

  require bits >= 2, power(2, bits) <= power(10, limit)

  claim power(10, tens) <= least_tall(limit)

  laws.power_grows(10, tens, 16, tens)
  laws.exponents_multiply(2, 4, tens)
  laws.power_grows(2, 4 * tens, 2, power(10, limit))
}
