// What the steps on bounds do to the logarithms and exponentials that they hold.
part of bounds

proof fn logarithms_add(a: Bounds, b: Bounds, sum: Bounds) {
  require a.places == b.places == sum.places
  require sum.low.value() == a.low.value() + b.low.value()
  require sum.high.value() == a.high.value() + b.high.value()
  claim every r: Fraction {
    every s: Fraction {
      if a.holds_ln(r) and b.holds_ln(s) { sum.holds_ln(r.times(s)) }
    }
  } by {
    exponential.at_most_adds(a.lower(), r, b.lower(), s)
    exponential.at_least_adds(a.upper(), r, b.upper(), s)
  }
}

proof fn logarithm_multiplies(a: Bounds, r: Fraction, n: Int, multiple: Bounds) {
  require a.holds_ln(r), n >= 0, multiple.places == a.places
  require multiple.low.value() == a.low.value() * n, multiple.high.value() == a.high.value() * n
  claim multiple.holds_ln(r.raised(n))

  exponential.multiples_are_powers(a.lower(), r, n)
  exponential.multiples_are_powers(a.upper(), r, n)
}

proof fn wider_bounds_hold_ln(a: Bounds, wider: Bounds, r: Fraction) {
  require a.holds_ln(r), a.is_within(wider)
  claim wider.holds_ln(r)

  exponential.at_most_loosens(a.lower(), r, wider.lower(), r)
  exponential.at_least_loosens(a.upper(), r, wider.upper(), r)
}

pub proof fn equal_ratios_share_ln(a: Bounds, r: Fraction, same: Fraction) {
  require a.holds_ln(r), r.equals(same)
  claim a.holds_ln(same)

  exponential.at_most_loosens(a.lower(), r, a.lower(), same)
  exponential.at_least_loosens(a.upper(), r, a.upper(), same)
}

proof fn exponentials_multiply(a: Bounds, b: Bounds, product: Bounds) {
  one = power(2, b.places)

  require product.places == a.places
  require product.low.value() * one <= a.low.value() * b.low.value()
  require product.high.value() * one >= a.high.value() * b.high.value()

  claim every x: Span {
    every y: Span {
      if x.places == y.places and a.holds_exp(x) and b.holds_exp(y) {
        product.holds_exp(span(x.low + y.low, x.high + y.high, x.places))
      }
    }
  } by {
    sum = span(x.low + y.low, x.high + y.high, x.places)
    low = a.lower().value().times(b.lower().value())
    high = a.upper().value().times(b.upper().value())
    exponential.at_least_adds(x.lower(), a.lower().value(), y.lower(), b.lower().value())
    exponential.at_most_adds(x.upper(), a.upper().value(), y.upper(), b.upper().value())
    laws.scaling_keeps_order(product.low.value() * one, low.top, power(2, a.places))
    laws.scaling_keeps_order(high.top, product.high.value() * one, power(2, a.places))
    exponential.at_least_loosens(sum.lower(), low, sum.lower(), product.lower().value())
    exponential.at_most_loosens(sum.upper(), high, sum.upper(), product.upper().value())
  }
}

pub proof fn more_places_change_no_exp(a: Bounds, x: Span, more: Size) {
  longer = span(x.low * power(2, more), x.high * power(2, more), x.places + more)

  require x.places + more <= Size.largest()

  claim a.holds_exp(x) == a.holds_exp(longer)

  (low, high) = (a.lower().value(), a.upper().value())
  big.exponents_add(2, x.places, more)
  if a.holds_exp(x) {
    exponential.at_least_loosens(x.lower(), low, longer.lower(), low)
    exponential.at_most_loosens(x.upper(), high, longer.upper(), high)
  } else if a.holds_exp(longer) {
    exponential.at_least_loosens(longer.lower(), low, x.lower(), low)
    exponential.at_most_loosens(longer.upper(), high, x.upper(), high)
  }
}
