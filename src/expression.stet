// Expressions in which no subtraction goes below zero, and what they mean.
import big { Nat, power }
import ./laws

pub type Expression =
  | number(Nat)
  | sum(Frozen<Sum>)  // This is shared, so that a tower of sums isn't copied at every floor.
  | product(Expression, Expression)
  | power(base: Expression, exponent: Expression)

pub type Operator = plus | minus

pub spec fn Operator.apply(self, left: Int, right: Int) -> Int {
  if self is :plus { left + right } else { left - right }
}

// A sum or a difference that's known to be long. Its terms can't show that, since they may cancel.
pub type Sum {
  pub readonly left: Expression,
  pub readonly operator: Operator,
  pub readonly right: Expression,
  pub readonly least_bits: Size,
}
  claim @operator.apply(@left.value(), @right.value()) >= power(2, @least_bits)

pub fn Sum.new(
  take left: Expression,
  operator: Operator,
  take right: Expression,
  least_bits: Size,
) -> Frozen<Sum> {
  proved require operator.apply(left.value(), right.value()) >= power(2, least_bits)
  claim result.left == old left and result.operator == operator and result.right == old right

  Frozen.of(Sum { left, operator, right, least_bits })
}

// The full number, which only claims can afford to work out. 0^0 is 1.
pub spec fn Expression.value(self) -> Int {
  claim result >= 0

  match self {
    :number(number) => number.value()
    :sum(sum) => sum.operator.apply(sum.left.value(), sum.right.value()).abs()
    :product(left, right) => left.value() * right.value()
    :power(base, exponent) => power(base.value(), exponent.value())
  }
}

// Whether there's a sum among the factors and their bases. One in an exponent doesn't count.
pub spec fn Expression.has_sum(self) -> Bool {
  match self {
    :number(_) => false
    :sum(_) => true
    :product(left, right) => left.has_sum() or right.has_sum()
    :power(base, _) => base.has_sum()
  }
}

pub fn Expression.holds_a_sum(self) -> Bool {
  claim result == @has_sum()

  match self {
    :number(_) => false
    :sum(_) => true
    :product(left, right) => left.holds_a_sum() or right.holds_a_sum()
    :power(base, _) => base.holds_a_sum()
  }
}

// Puts a 1 in place of each of those sums.
pub fn Expression.without_sums(self) -> Expression {
  claim not result.has_sum() and result.value() * @sums_value() == @value()
  claim result.highest_exponent() <= @highest_exponent()

  match self {
    :number(number) => :number(number)
    :sum(_) => :number(Nat.from_u64(1))
    :product(left, right) => :product(left.without_sums(), right.without_sums())
    :power(base, exponent) => {
      others = base.without_sums()
      proof laws.bases_multiply(others.value(), base.sums_value(), exponent.value())
      :power(others, copy exponent)
    }
  }
}

// What those sums multiply the rest by.
pub spec fn Expression.sums_value(self) -> Int {
  claim result >= 1

  match self {
    :number(_) => 1
    :sum(_) => @value()
    :product(left, right) => left.sums_value() * right.sums_value()
    :power(base, exponent) => power(base.sums_value(), exponent.value())
  }
}

// The highest exponent, once nested ones are multiplied together. It's 0 if there are none.
pub spec fn Expression.highest_exponent(self) -> Int {
  claim result >= 0

  match self {
    :number(_) => 0
    :sum(sum) => max(sum.left.highest_exponent(), sum.right.highest_exponent())
    :product(left, right) => max(left.highest_exponent(), right.highest_exponent())
    :power(base, exponent) => exponent.value() * max(base.highest_exponent(), 1)
  }
}
