// An expression as it was written, and what it means.
import big { Nat, power }

// A difference has the byte offset of its `-`, so that a refusal can point to it.
pub type Formula =
  | number(Nat)
  | sum(Formula, Formula)
  | difference(Formula, Formula, offset: Size)
  | product(Formula, Formula)
  | power(base: Formula, exponent: Formula)

// Counts each `+` and `-`.
pub fn Formula.signs(self) -> Int {
  match self {
    :number(_) => 0
    :sum(left, right) | :difference(left, right, _) => left.signs() + right.signs() + 1
    :product(left, right) | :power(left, right) => left.signs() + right.signs()
  }
}

// The full number, which only claims can afford to work out. 0^0 is 1.
pub spec fn Formula.value(self) -> Int {
  match self {
    :number(number) => number.value()
    :sum(left, right) => left.value() + right.value()
    :difference(left, right, _) => left.value() - right.value()
    :product(left, right) => left.value() * right.value()
    :power(base, exponent) => power(base.value(), exponent.value())
  }
}

// The offset of the first subtraction to go below zero, if there is one.
pub spec fn Formula.first_negative(self) -> Size? {
  match self {
    :number(_) => none
    :sum(left, right) | :product(left, right) | :power(left, right) =>
      left.first_negative() else right.first_negative()
    :difference(left, right, offset) => {
      own: Size? = if left.value() < right.value() { offset } else { none }
      left.first_negative() else right.first_negative() else own
    }
  }
}

pub spec fn Formula.has_minus(self) -> Bool {
  match self {
    :number(_) => false
    :difference(_, _, _) => true
    :sum(left, right) | :product(left, right) | :power(left, right) =>
      left.has_minus() or right.has_minus()
  }
}

// Whether there's a `+` or a `-` outside the exponents.
pub spec fn Formula.has_sum(self) -> Bool {
  match self {
    :number(_) => false
    :sum(_, _) | :difference(_, _, _) => true
    :product(left, right) => left.has_sum() or right.has_sum()
    :power(base, _) => base.has_sum()
  }
}

// The highest exponent, once nested ones are multiplied together. It's 0 if there are none.
pub spec fn Formula.highest_exponent(self) -> Int {
  match self {
    :number(_) => 0
    :sum(left, right) | :difference(left, right, _) | :product(left, right) =>
      max(left.highest_exponent(), right.highest_exponent())
    :power(base, exponent) => exponent.value() * max(base.highest_exponent(), 1)
  }
}
