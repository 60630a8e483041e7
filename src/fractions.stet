// Exact fractions, for claims. None of this is compiled.
import big { power }
import ./laws

pub spec data Fraction { top: Int, bottom: Int } where top >= 0 and bottom > 0

pub spec fn fraction(top: Int, bottom: Int) -> Fraction {
  require top >= 0, bottom > 0

  Fraction { top, bottom }
}

pub spec fn Fraction.at_most(self, other: Fraction) -> Bool {
  @top * other.bottom <= other.top * @bottom
}

pub spec fn Fraction.equals(self, other: Fraction) -> Bool {
  @top * other.bottom == other.top * @bottom
}

pub spec fn Fraction.times(self, other: Fraction) -> Fraction {
  fraction(@top * other.top, @bottom * other.bottom)
}

pub spec fn Fraction.raised(self, n: Int) -> Fraction {
  big.power_is_nonnegative(@top, n)
  fraction(power(@top, n), power(@bottom, n))
}

pub proof fn order_is_transitive(a: Fraction, b: Fraction, c: Fraction) {
  require a.at_most(b), b.at_most(c)
  claim a.at_most(c)
}

pub proof fn products_keep_order(a: Fraction, b: Fraction, c: Fraction, d: Fraction) {
  require a.at_most(b), c.at_most(d)
  claim a.times(c).at_most(b.times(d))

  laws.products_keep_order(a.top * b.bottom, b.top * a.bottom, c.top * d.bottom, d.top * c.bottom)
}

pub proof fn exponents_add(base: Fraction, m: Int, n: Int) {
  require m >= 0, n >= 0
  claim base.raised(m + n) == base.raised(m).times(base.raised(n))

  big.exponents_add(base.top, m, n)
  big.exponents_add(base.bottom, m, n)
}

pub proof fn power_grows(base: Fraction, low: Int, high: Int) {
  require base.top >= base.bottom, 0 <= low <= high
  claim base.raised(low).at_most(base.raised(high))

  exponents_add(base, low, high - low)
  laws.power_grows(base.bottom, high - low, base.top, high - low)
  products_keep_order(base.raised(low), base.raised(low), fraction(1, 1), base.raised(high - low))
}
