// Natural logarithms and their inverse, with lower and upper bounds.
import big { Nat }
import ./bounds { Bounds }
import ./naturals { nat, quotient, subtract }
import ./series { Ratio }

// A series is cheap if its argument is short or tiny. So a long argument is split into pieces that
// each have twice the bits of the one before, and are far smaller. The first has this many.
const first_piece_bits = 4

pub data Constants { ln2: Bounds, ln10: Bounds }

pub fn constants(places: Size) -> Constants {
  // Two and ten are products of these three ratios, whose series converge quickly.
  a = ln_of_ratio(Ratio { numerator: nat(16), denominator: nat(15) }, places)
  b = ln_of_ratio(Ratio { numerator: nat(25), denominator: nat(24) }, places)
  c = ln_of_ratio(Ratio { numerator: nat(81), denominator: nat(80) }, places)

  Constants {
    ln2: a.times(nat(7)).add(b.times(nat(5))).add(c.times(nat(3))),
    ln10: a.times(nat(23)).add(b.times(nat(17))).add(c.times(nat(10))),
  }
}

// Bounds the logarithm of what's left of `n` when it has been halved `n.bit_length() - 1` times,
// which is from 1 to 2.
pub fn ln_of_mantissa(n: Nat, places: Size) -> Bounds {
  require not n.is_zero()

  var total = Bounds.exact(nat(0), places)
  for piece in mantissa_pieces(n) { total = total.add(ln_of_ratio(piece, places)) }
  total
}

// Returns ratios from 1 to 2, whose product is exactly the mantissa.
fn mantissa_pieces(n: Nat) -> List<Ratio> {
  var rest = Ratio { numerator: n, denominator: nat(1).shl(n.bit_length() - 1) }
  var pieces = List<Ratio>(), bits = first_piece_bits
  while n.bit_length() > 2 * bits {
    scaled = rest.numerator.shl(bits)
    top = quotient(scaled, rest.denominator)
    rest = Ratio { numerator: scaled, denominator: rest.denominator.mul(top) }
    pieces.push(Ratio { numerator: top, denominator: nat(1).shl(bits) })
    bits *= 2
  }

  pieces.push(rest)
  pieces
}

// ln(x) is 2 * (z + z^3/3 + z^5/5 + ...), where z is (x - 1) / (x + 1). The ratio x is from 1 to 2,
// so z is at most a third.
fn ln_of_ratio(x: Ratio, places: Size) -> Bounds {
  top = subtract(x.numerator, x.denominator)
  bottom = x.numerator.add(x.denominator)
  top_squared = top.mul(top)
  bottom_squared = bottom.mul(bottom)

  series.sum(
    k => if k == 0 {
      Ratio { numerator: top.shl(1), denominator: bottom }
    } else {
      Ratio {
        numerator: top_squared.mul(nat(2 * k - 1)),
        denominator: bottom_squared.mul(nat(2 * k + 1)),
      }
    },
    places,
  )
}

// Bounds e^x, for an x that's small enough for the answer to be written out.
pub fn exp(x: Bounds) -> Bounds {
  halvings = max(x.high.bit_length() - x.places, 0)
  var value = exp_of_fraction(Bounds { ..x, places: x.places + halvings })
  for _ in 0..halvings { value = value.mul(value) }
  value.shortened(x.places)
}

// Both of x's bounds are below 1.
fn exp_of_fraction(x: Bounds) -> Bounds {
  one = Bounds.exact(nat(1), x.places)

  // This covers the gap from x.low up to x, since e^gap is at most 1 + 2 * gap.
  var value = Bounds { ..one, high: one.high.add(subtract(x.high, x.low).shl(1)) }

  // For each piece y of x.low, e^y is 1 + y + y^2/2! + y^3/3! + ...
  var start = 0
  while start < x.places {
    end = min(max(2 * start, first_piece_bits), x.places)
    piece = x.low.shr(x.places - end).low_bits(end - start)
    growth = series.sum(k => Ratio { numerator: piece, denominator: nat(k + 1).shl(end) }, x.places)
    value = value.mul(one.add(growth))
    start = end
  }

  value
}
