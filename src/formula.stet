// An expression as it was written, and what it means.
import big { Nat, power }

pub type Formula = number(Nat) | product(Formula, Formula) | power(base: Formula, exponent: Formula)

// The full number, which only claims can afford to work out. 0^0 is 1.
pub spec fn Formula.value(self) -> Int {
  match self {
    :number(number) => number.value()
    :product(left, right) => left.value() * right.value()
    :power(base, exponent) => power(base.value(), exponent.value())
  }
}
