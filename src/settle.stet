// Turns a formula into an expression that has the same value.
import ./expression { Expression }
import ./formula { Formula }

pub fn settle(formula: Formula) -> Expression {
  claim result.value() == formula.value()

  match formula {
    :number(n) => :number(n)
    :product(left, right) => :product(settle(left), settle(right))
    :power(base, exponent) => :power(settle(base), settle(exponent))
  }
}
