// Natural logarithms and their inverse, with lower and upper bounds.
part proofs/ln_series, proofs/exp_series

import big { Nat, power }
import ./bounds { Bounds }
import ./exponential { Fixed, Grid, exp_at_least, exp_at_most, fixed, long_step, short_step, span }
import ./fractions { Fraction, fraction }
import ./laws
import ./naturals { nat, quotient, subtract }
import ./series { Ratio, Series, Terms }

// A series is cheap if its argument is short or tiny. So a long argument is split into pieces that
// each have twice the bits of the one before, and are far smaller. The first has this many.
const first_piece_bits = 4

pub data Constants { ln2: Bounds, ln10: Bounds }

pub fn constants(places: Size) -> Constants {
  claim result.ln2.places == places and result.ln2.holds_ln(fraction(2, 1))
  claim result.ln10.places == places and result.ln10.holds_ln(fraction(10, 1))

  // Two and ten are products of these three ratios, whose series converge quickly.
  a = ln_of_ratio(Ratio { numerator: nat(16), denominator: nat(15) }, places)
  b = ln_of_ratio(Ratio { numerator: nat(25), denominator: nat(24) }, places)
  c = ln_of_ratio(Ratio { numerator: nat(81), denominator: nat(80) }, places)
  ln2 = a.times(nat(7)).add(b.times(nat(5))).add(c.times(nat(3)))
  ln10 = a.times(nat(23)).add(b.times(nat(17))).add(c.times(nat(10)))

  proof bounds.equal_ratios_share_ln(ln2, product_of_ratios(7, 5, 3), fraction(2, 1))
  proof bounds.equal_ratios_share_ln(ln10, product_of_ratios(23, 17, 10), fraction(10, 1))
  Constants { ln2, ln10 }
}

spec fn product_of_ratios(a: Int, b: Int, c: Int) -> Fraction {
  fraction(16, 15).raised(a).times(fraction(25, 24).raised(b)).times(fraction(81, 80).raised(c))
}

// What's left of `n` when it has been halved until it's from 1 to 2.
pub spec fn mantissa(n: Nat) -> Fraction {
  fraction(n.value(), power(2, big.bit_size(n.value()) - 1))
}

pub fn ln_of_mantissa(n: Nat, places: Size) -> Bounds {
  require not n.is_zero()
  claim result.places == places and result.holds_ln(mantissa(n))

  pieces = mantissa_pieces(n)
  var total = Bounds.exact(nat(0), places)
  for done, piece in pieces {
    invariant total.places == places and total.holds_ln(product(pieces[..done]))

    total = total.add(ln_of_ratio(piece, places))
  }

  proof bounds.equal_ratios_share_ln(total, product(pieces), mantissa(n))
  total
}

spec fn product(ratios: [Ratio]) -> Fraction {
  last = ratios.last() else return fraction(1, 1)
  product(ratios[..ratios.size - 1]).times(value_of(last))
}

spec fn value_of(x: Ratio) -> Fraction {
  fraction(x.numerator.value(), max(x.denominator.value(), 1))
}

fn mantissa_pieces(n: Nat) -> List<Ratio> {
  proved require n.value() > 0
  claim every piece in result { is_from_one_to_two(piece) }
  claim product(result).equals(mantissa(n))

  var rest = Ratio { numerator: n, denominator: nat(1).shl(n.bit_length() - 1) }
  var pieces = List<Ratio>(), bits = first_piece_bits
  while n.bit_length() > 2 * bits {
    // Dividing by its own first bits leaves the rest closer to 1, and never below it.
    invariant is_from_one_to_two(rest)
    invariant product(pieces).times(value_of(rest)).equals(mantissa(n))

    scaled = rest.numerator.shl(bits)
    top = quotient(scaled, rest.denominator)
    proof piece_is_split_off(value_of(rest), power(2, bits), product(pieces), mantissa(n))
    rest = Ratio { numerator: scaled, denominator: rest.denominator.mul(top) }
    pieces.push(Ratio { numerator: top, denominator: nat(1).shl(bits) })
    bits *= 2
  }

  pieces.push(rest)
  pieces
}

spec fn is_from_one_to_two(x: Ratio) -> Bool {
  0 < x.denominator.value() <= x.numerator.value() <= 2 * x.denominator.value()
}

fn ln_of_ratio(x: Ratio, places: Size) -> Bounds {
  proved require is_from_one_to_two(x)
  claim result.places == places
  claim result.holds_ln(value_of(x))

  top = subtract(x.numerator, x.denominator)
  bottom = x.numerator.add(x.denominator)
  terms = LnSeries { top, bottom, top_squared: top.mul(top), bottom_squared: bottom.mul(bottom) }
  found = series.sum(terms, places)

  spec ratio = ratio_for(terms.top.value(), terms.bottom.value())
  prove every count: Size {
    if count >= 1 and Series.first_terms(terms, count).are_within(found) { found.holds_ln(ratio) }
  } by {
    ln_terms_bound_ln(terms.top.value(), terms.bottom.value(), count, found)
  }

  proof bounds.equal_ratios_share_ln(found, ratio, value_of(x))
  found
}

// ln(x) is 2 * (z + z^3/3 + z^5/5 + ...), where z is (x - 1) / (x + 1), which is top / bottom.
type LnSeries { top: Nat, bottom: Nat, top_squared: Nat, bottom_squared: Nat }
  claim 3 * @top.value() <= @bottom.value()
  claim @top_squared.value() == @top.value() * @top.value()
  claim @bottom_squared.value() == @bottom.value() * @bottom.value()

LnSeries is Series {
  spec fn first_terms(self, count: Int) -> Terms { ln_terms(@top.value(), @bottom.value(), count) }

  fn ratio(self, k: Size) -> Ratio {
    if k == 0 {
      return Ratio { numerator: @top.shl(1), denominator: @bottom }
    }

    prove 2 * @top_squared.value() <= @bottom_squared.value()
    Ratio {
      numerator: @top_squared.mul(nat(2 * k - 1)),
      denominator: @bottom_squared.mul(nat(2 * k + 1)),
    }
  }
}

spec fn ln_terms(top: Int, bottom: Int, count: Int) -> Terms {
  if count <= 0 { return Terms {} }

  k = count - 1
  if k == 0 { return Terms {}.and_one_more(2 * top, bottom) }
  ln_terms(top, bottom, k).and_one_more(top * top * (2 * k - 1), bottom * bottom * (2 * k + 1))
}

// Bounds e^x, for an x that's small enough for the answer to be written out.
pub fn exp(x: Bounds) -> Bounds {
  spec low = x.low.value()
  spec high = x.high.value()
  claim result.places == x.places and result.holds_exp(span(low, high, x.places))

  halvings = max(x.high.bit_length() - x.places, 0)
  var value = exp_of_fraction(Bounds { ..x, places: x.places + halvings })
  for done in 0..halvings {
    invariant value.holds_exp(span(low * power(2, done), high * power(2, done), value.places))

    value = value.mul(value)
  }

  proof bounds.more_places_change_no_exp(value, span(low, high, x.places), halvings)
  value.shortened(x.places)
}

fn exp_of_fraction(x: Bounds) -> Bounds {
  spec low = x.low.value()
  spec gap = x.high.value() - low
  proved require x.high.value() < power(2, x.places)
  claim result.places == x.places and result.holds_exp(span(low, low + gap, x.places))

  // This covers the gap from x.low up to x, since e^gap is at most 1 + 2 * gap.
  one = Bounds.exact(nat(1), x.places)
  var value = Bounds { ..one, high: one.high.add(subtract(x.high, x.low).shl(1)) }
  proof gap_is_covered(gap, value)

  // The pieces add up to x.low, so their exponentials multiply.
  var start = 0
  while start < x.places {
    spec done = rounded_down(low, x.places - start)

    invariant done >= 0 and value.holds_exp(span(done, done + gap, x.places))

    end = min(max(2 * start, first_piece_bits), x.places)
    piece = x.low.shr(x.places - end).low_bits(end - start)
    proof big.power_of_two_is_monotonic(end - start, end)
    proof piece_is_next(low, x.places - end, end - start)
    spec y = span(piece.value(), piece.value(), end)
    factor = exp_of_piece(GrowthSeries { piece, places: end }, x.places)
    proof bounds.more_places_change_no_exp(factor, y, x.places - end)
    value = value.mul(factor)
    start = end
  }

  value
}

fn exp_of_piece(terms: GrowthSeries, places: Size) -> Bounds {
  spec y = fixed(terms.piece.value(), terms.places)
  claim result.holds_exp(span(y.units, y.units, y.places))

  growth = series.sum(terms, places)
  found = Bounds.exact(nat(1), places).add(growth)
  prove every count: Size {
    if count >= 1 and Series.first_terms(terms, count).are_within(growth) {
      found.holds_exp(span(y.units, y.units, y.places))
    }
  } by {
    growth_terms_bound_exp(y, count, growth, found)
  }

  found
}

// e^y - 1 is y + y^2/2! + y^3/3! + ..., where y is piece / 2^places.
type GrowthSeries { piece: Nat, places: Size }
  claim @piece.value() < power(2, @places)

GrowthSeries is Series {
  spec fn first_terms(self, count: Int) -> Terms {
    growth_terms(@piece.value(), power(2, @places), count)
  }

  fn ratio(self, k: Size) -> Ratio {
    Ratio { numerator: @piece, denominator: nat(k + 1).shl(@places) }
  }
}

spec fn growth_terms(top: Int, bottom: Int, count: Int) -> Terms {
  claim if top >= 0 and bottom > 0 {
    result.sum >= 0 and result.last_term >= 0 and result.denominator > 0
  }

  if count <= 0 { return Terms {} }

  growth_terms(top, bottom, count - 1).and_one_more(top, count * bottom)
}
