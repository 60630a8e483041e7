// Shorthands for big natural numbers.
import big { Nat }

pub fn nat(n: Int) -> Nat {
  require n >= 0
  claim result.value() == n

  Nat.from_u64(u64(n))
}

pub fn is_one(n: Nat) -> Bool {
  claim result == (n.value() == 1)

  n.to_u64() == 1
}

// This is for a number that's known to be small.
pub fn to_int(n: Nat) -> Int {
  claim result == n.value()

  Int(n.to_u64() else panic("the number fits in an Int"))
}

pub fn remainder(n: Nat, divisor: Nat) -> Nat {
  claim divisor.value() > 0 and result.value() == n.value() % divisor.value()

  divide(n, divisor).remainder
}

pub fn quotient(n: Nat, divisor: Nat) -> Nat {
  claim divisor.value() > 0 and result.value() == n.value() / divisor.value()

  divide(n, divisor).quotient
}

pub fn divide(n: Nat, divisor: Nat) -> big.NatDivision {
  n.div_rem(divisor) else panic("the divisor isn't zero")
}

pub fn subtract(n: Nat, less: Nat) -> Nat {
  claim result.value() == n.value() - less.value()

  n.checked_sub(less) else panic("the difference isn't negative")
}
