// Expressions of products and powers, and what they mean.
import big { Nat, power }

pub type Expression =
  | number(Nat)
  | product(Expression, Expression)
  | power(base: Expression, exponent: Expression)

// The full number, which only claims can afford to work out. 0^0 is 1.
pub spec fn Expression.value(self) -> Int {
  claim result >= 0

  match self {
    :number(number) => number.value()
    :product(left, right) => left.value() * right.value()
    :power(base, exponent) => power(base.value(), exponent.value())
  }
}
