// Returns the first 60 decimal places, with no point, if both bounds agree on them.
fn decimal_places(x: Bounds) -> Text? { (try x.times(nat(10).pow(60)).whole_part()).decimal() }

// The expected digits come from Python's decimal module.
test "well-known values" {
  expect decimal_places(constants(256).ln2)
    == "693147180559945309417232121458176568075500134360255254120680"
  expect decimal_places(constants(256).ln10)
    == "2302585092994045684017991454684364207601101488628772976033327"
  expect decimal_places(ln_of_mantissa(nat(7), 256))
    == "559615787935422686270888500526826593486084460861350680218030"
  expect decimal_places(ln_of_mantissa(nat(3).pow(100), 256))
    == "343974338339610251601848501860672708820034553354615022401991"
  expect decimal_places(exp(Bounds.exact(nat(1), 256)))
    == "2718281828459045235360287471352662497757247093699959574966967"
}

fn ln(n: Nat, places: Size) -> Bounds {
  constants(places).ln2.times(nat(n.bit_length() - 1)).add(ln_of_mantissa(n, places))
}

fn Bounds.surrounds(self, other: Bounds) -> Bool {
  @low.shl(other.places).compare(other.low.shl(@places)) <= 0
    and @high.shl(other.places).compare(other.high.shl(@places)) >= 0
}

// With few places, a bound that's rounded the wrong way soon lands on the wrong side.
type FewPlaces = Int where 0 <= it <= 40

test "rough logarithms surround far finer ones" (n: Nat, places: FewPlaces) {
  if n.is_zero() { return }
  expect ln_of_mantissa(n, places).surrounds(ln_of_mantissa(n, 200))
  expect constants(places).ln2.surrounds(constants(200).ln2)
  expect constants(places).ln10.surrounds(constants(200).ln10)
}

test "a rough exp surrounds far finer ones of both bounds" (a: u16, b: u16, more: FewPlaces) {
  rough = exp(Bounds { low: nat(min(a, b)), high: nat(max(a, b)), places: 12 + more })
  for end in [a, b] {
    expect rough.surrounds(exp(Bounds.of_fraction(nat(end), nat(1 << (12 + more)), 200)))
  }
}

test "exp undoes ln, and loses few places" (n: Nat, more: u8) {
  if n.is_zero() { return }
  back = exp(ln(n, n.bit_length() + 32 + more))
  expect back.surrounds(Bounds.exact(n, 0))
  expect subtract(back.high, back.low).bit_length() < back.places - more
}

// The terms are counted in floating point, whose error adds up over a long series.
test "a series with very many terms is still closely bounded" {
  places = 30_000
  ln2 = ln_of_ratio(Ratio { numerator: nat(2), denominator: nat(1) }, places)
  growth = series.sum(GrowthSeries { piece: nat(15), places: 4 }, places)
  for found in [ln2, growth] { expect subtract(found.high, found.low).compare(nat(2)) <= 0 }
}
