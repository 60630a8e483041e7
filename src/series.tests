type Top = Int where 0 <= it <= 1000
type Surplus = Int where 0 <= it <= 1000

type Geometric { top: Top, bottom: Size }

Geometric is Series {
  spec fn first_terms(self, count: Int) -> Terms {
    if count <= 0 {
      Terms {}
    } else {
      Series.first_terms(self, count - 1).and_one_more(@top, @bottom)
    }
  }

  fn ratio(self, _k: Size) -> Ratio { Ratio { numerator: nat(@top), denominator: nat(@bottom) } }
}

test "a geometric series is closely bounded" (top: Top, surplus: Surplus, places: u8) {
  bottom = max(2 * top + surplus, 1)
  found = sum(Geometric { top, bottom }, places)

  limit = Bounds.of_fraction(nat(top), nat(bottom - top), places)
  expect found.low.compare(limit.low) <= 0 and found.high.compare(limit.high) >= 0
  expect found.high.compare(found.low.add(nat(3))) <= 0
}
