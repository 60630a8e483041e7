// What the steps on bounds do to the logarithms and exponentials that they hold.
part of bounds

proof fn logarithms_add(a: Bounds, b: Bounds, sum: Bounds) {
  require a.places == b.places == sum.places
  require sum.low.value() == a.low.value() + b.low.value()
  require sum.high.value() == a.high.value() + b.high.value()
  claim every r: Fraction {
    every s: Fraction {
      if a.holds_ln(r) and b.holds_ln(s) { sum.holds_ln(r.times(s)) }
    }
  } by {
    exponential.at_most_adds(a.lower(), r, b.lower(), s)
    exponential.at_least_adds(a.upper(), r, b.upper(), s)
  }
}

proof fn logarithm_multiplies(a: Bounds, r: Fraction, n: Int, multiple: Bounds) {
  require a.holds_ln(r), n >= 0, multiple.places == a.places
  require multiple.low.value() == a.low.value() * n, multiple.high.value() == a.high.value() * n
  claim multiple.holds_ln(r.raised(n))

  exponential.multiples_are_powers(a.lower(), r, n)
  exponential.multiples_are_powers(a.upper(), r, n)
}

proof fn wider_bounds_hold_ln(a: Bounds, wider: Bounds, r: Fraction) {
  require a.holds_ln(r), a.is_within(wider)
  claim wider.holds_ln(r)

  exponential.at_most_loosens(a.lower(), r, wider.lower(), r)
  exponential.at_least_loosens(a.upper(), r, wider.upper(), r)
}

pub proof fn equal_ratios_share_ln(a: Bounds, r: Fraction, same: Fraction) {
  require a.holds_ln(r), r.equals(same)
  claim a.holds_ln(same)

  exponential.at_most_loosens(a.lower(), r, a.lower(), same)
  exponential.at_least_loosens(a.upper(), r, a.upper(), same)
}
