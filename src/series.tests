type Top = Int where 0 <= it <= 1000
type Surplus = Int where 0 <= it <= 1000

test "a geometric series is closely bounded" (top: Top, surplus: Surplus, places: u8) {
  bottom = max(2 * top + surplus, 1)
  found = sum(_ => Ratio { numerator: nat(top), denominator: nat(bottom) }, places)

  limit = Bounds.of_fraction(nat(top), nat(bottom - top), places)
  expect found.low.compare(limit.low) <= 0 and found.high.compare(limit.high) >= 0
  expect found.high.compare(found.low.add(nat(3))) <= 0
}
