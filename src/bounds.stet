// Fixed-point numbers of any length, with a lower and an upper bound. Every step rounds the lower
// bound down and the upper one up, so too few places can leave a question open, but can't give a
// wrong answer.
part proofs/enclosures

import big { Nat, power }
import ./exponential { Fixed, Span, exp_at_least, exp_at_most, fixed, span }
import ./fractions { Fraction, fraction }
import ./laws
import ./naturals { divide, nat, quotient, subtract }

// A real number that's at least low / 2^places, and at most high / 2^places.
pub data Bounds { low: Nat, high: Nat, places: Size }

pub spec fn Bounds.lower(self) -> Fixed { fixed(@low.value(), @places) }
pub spec fn Bounds.upper(self) -> Fixed { fixed(@high.value(), @places) }

pub spec fn Bounds.is_within(self, wider: Bounds) -> Bool {
  wider.lower().value().at_most(@lower().value())
    and @upper().value().at_most(wider.upper().value())
}

// Whether ln(r) is between the bounds.
pub spec fn Bounds.holds_ln(self, r: Fraction) -> Bool {
  opaque
  exp_at_most(@lower(), r) and exp_at_least(@upper(), r)
}

// Whether e^x is between the bounds, for every x in the span.
pub spec fn Bounds.holds_exp(self, x: Span) -> Bool {
  opaque
  exp_at_least(x.lower(), @lower().value()) and exp_at_most(x.upper(), @upper().value())
}

pub fn Bounds.exact(n: Nat, places: Size) -> Bounds {
  claim result.places == places
  claim result.low.value() == n.value() * power(2, places) == result.high.value()
  claim if n.value() == 0 { result.holds_ln(fraction(1, 1)) }

  Bounds { low: n.shl(places), high: n.shl(places), places }
}

pub fn Bounds.of_fraction(numerator: Nat, denominator: Nat, places: Size) -> Bounds {
  claim result.places == places
  claim result.low.value() * denominator.value()
    <= numerator.value() * power(2, places)
    <= result.high.value() * denominator.value()

  division = divide(numerator.shl(places), denominator)
  Bounds { low: division.quotient, high: rounded_up(division), places }
}

pub fn Bounds.add(self, other: Bounds) -> Bounds {
  require @places == other.places
  claim result.places == @places
  claim result.low.value() == @low.value() + other.low.value()
  claim result.high.value() == @high.value() + other.high.value()
  claim every r: Fraction {
    every s: Fraction {
      if @holds_ln(r) and other.holds_ln(s) { result.holds_ln(r.times(s)) }
    }
  } by {
    logarithms_add(self, other, result)
  }

  Bounds { low: @low.add(other.low), high: @high.add(other.high), places: @places }
}

pub fn Bounds.times(self, n: Nat) -> Bounds {
  claim result.places == @places
  claim result.low.value() == @low.value() * n.value()
  claim result.high.value() == @high.value() * n.value()
  claim every r: Fraction {
    if @holds_ln(r) { result.holds_ln(r.raised(n.value())) }
  } by {
    logarithm_multiplies(self, r, n.value(), result)
  }

  Bounds { low: @low.mul(n), high: @high.mul(n), places: @places }
}

// The product has as many places as `self`.
pub fn Bounds.mul(self, other: Bounds) -> Bounds {
  claim result.places == @places
  claim result.low.value() * power(2, other.places) <= @low.value() * other.low.value()
  claim result.high.value() * power(2, other.places) >= @high.value() * other.high.value()
  claim every x: Span {
    every y: Span {
      if x.places == y.places and @holds_exp(x) and other.holds_exp(y) {
        result.holds_exp(span(x.low + y.low, x.high + y.high, x.places))
      }
    }
  } by {
    exponentials_multiply(self, other, result)
  }

  Bounds {
    low: @low.mul(other.low).shr(other.places),
    high: shift_rounding_up(@high.mul(other.high), other.places),
    places: @places,
  }
}

// The quotient has as many places as `self`.
pub fn Bounds.div(self, other: Bounds) -> Bounds {
  claim result.places == @places and other.low.value() > 0
  claim result.low.value() * other.high.value() <= @low.value() * power(2, other.places)
  claim result.high.value() * other.low.value() >= @high.value() * power(2, other.places)

  Bounds {
    low: quotient(@low.shl(other.places), other.high),
    high: rounded_up(divide(@high.shl(other.places), other.low)),
    places: @places,
  }
}

pub fn Bounds.shortened(self, places: Size) -> Bounds {
  require places <= @places
  claim result.places == places
  claim result.low.value() * power(2, @places - places) <= @low.value()
  claim result.high.value() * power(2, @places - places) >= @high.value()
  claim @is_within(result) by { big.exponents_add(2, places, @places - places) }
  claim every r: Fraction {
    if @holds_ln(r) { result.holds_ln(r) }
  } by {
    wider_bounds_hold_ln(self, result, r)
  }

  claim every x: Span {
    if @holds_exp(x) { result.holds_exp(x) }
  }

  dropped = @places - places
  Bounds { low: @low.shr(dropped), high: shift_rounding_up(@high, dropped), places }
}

// Returns the number's whole part, or none if the two bounds disagree about it.
pub fn Bounds.whole_part(self) -> Nat? {
  claim if result is some(whole) {
    whole.value() * power(2, @places) <= @low.value()
      and @high.value() < (whole.value() + 1) * power(2, @places)
  } else {
    @low.value() / power(2, @places) != @high.value() / power(2, @places)
  }

  whole = @low.shr(@places)
  if whole.compare(@high.shr(@places)) == 0 { whole } else { none }
}

pub fn Bounds.minus(self, n: Nat) -> Bounds {
  claim result.places == @places
  claim result.low.value() == @low.value() - n.value() * power(2, @places)
  claim result.high.value() == @high.value() - n.value() * power(2, @places)

  scaled = n.shl(@places)
  Bounds { low: subtract(@low, scaled), high: subtract(@high, scaled), places: @places }
}

fn rounded_up(division: big.NatDivision) -> Nat {
  division.quotient.add(nat(Int(not division.remainder.is_zero())))
}

fn shift_rounding_up(n: Nat, bits: Size) -> Nat {
  claim result.value() * power(2, bits) >= n.value()

  n.shr(bits).add(nat(Int(not n.low_bits(bits).is_zero())))
}
