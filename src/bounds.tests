type Denominator = u32 where it >= 1

data SmallFraction { numerator: u32, denominator: Denominator }

fn SmallFraction.bounds(self, places: Size) -> Bounds {
  Bounds.of_fraction(nat(@numerator), nat(@denominator), places)
}

fn Bounds.contains(self, numerator: u64, denominator: u64) -> Bool {
  scaled = Nat.from_u64(numerator).shl(@places)
  @low.mul(Nat.from_u64(denominator)).compare(scaled) <= 0
    and @high.mul(Nat.from_u64(denominator)).compare(scaled) >= 0
}

test "the true answer stays between the bounds" (
  a: SmallFraction,
  b: SmallFraction,
  places: u8,
  more: u8,
) {
  x = a.bounds(places)
  y = b.bounds(Int(places) + more)
  (a_top, a_bottom) = (u64(a.numerator), u64(a.denominator))
  (b_top, b_bottom) = (u64(b.numerator), u64(b.denominator))

  expect x.contains(a_top, a_bottom)
  expect y.shortened(places).contains(b_top, b_bottom)
  expect x.add(x).contains(2 * a_top, a_bottom)
  expect x.times(nat(b.numerator)).contains(a_top * b_top, a_bottom)
  expect x.mul(y).contains(a_top * b_top, a_bottom * b_bottom)
  if not y.low.is_zero() { expect x.div(y).contains(a_top * b_bottom, a_bottom * b_top) }

  if x.whole_part() is some(whole) {
    expect whole == nat(a.numerator / a.denominator)
    expect x.minus(whole).contains(a_top % a_bottom, a_bottom)
  }
}

test "a whole part is given only when both bounds agree on it" {
  third = Bounds.of_fraction(nat(1), nat(3), 100)
  expect third.times(nat(4)).whole_part() == nat(1)
  expect third.times(nat(3)).whole_part() is none
  expect Bounds.exact(nat(3), 100).whole_part() == nat(3)
}
