import ./naturals { subtract }

fn exactly(n: Nat) -> Interval { Interval.exactly(Sparse(n)) }

// This is a little way from exact, so that it gets rounded.
fn nearly(n: Nat) -> Interval {
  Interval(Sparse(n), Sparse(n.add(nat(1))), proof_only(Exact { value: n.value() }))
}

fn Interval.has(self, n: Nat) -> Bool {
  not Sparse(n).is_below(@low) and not @high.is_below(Sparse(n))
}

// Whether the bounds are within one part in 10^digits of each other.
fn Interval.is_narrow(self, digits: Int) -> Bool {
  @high.minus(@low).times(Sparse(nat(1), nat(digits))).is_below(@high)
}

type Exponent = Int where 0 <= it <= 400
type Precision = Int where 0 <= it <= 60

test "a power stays between the bounds, which stay close" (
  base: [u64; 3],
  exponent: Exponent,
  precision: Precision,
) {
  number = Nat.from_limbs(base).add(nat(10).pow(precision))
  raised = nearly(number).raised(nat(exponent), precision)
  expect raised.has(number.pow(exponent))
  if precision > 4 { expect raised.is_narrow(precision - 4) }
}

test "a difference of rounded numbers holds the true one, and so does its square" (
  less: u64,
  precision: Precision,
) {
  long = nat(7).pow(9000)
  rounded = nearly(long).shortened(precision)
  other = nearly(subtract(long, Nat.from_u64(less))).shortened(precision)
  difference = rounded.plus(other.negated())
  expect difference.known() is none and difference.has(Nat.from_u64(less))
  expect difference.times(difference, precision).has(Nat.from_u64(less).pow(2))
}

test "a few blocks are multiplied exactly" {
  ten = exactly(nat(1)).shifted(nat(1_000_000_000_000))
  one = exactly(nat(1))
  product = ten.plus(one).times(ten.plus(one.negated()), 5)
  expect product.plus(one).known() == Sparse(nat(1), nat(2_000_000_000_000))
}

test "rounding up doesn't carry nines over to the next power of ten" {
  nines = exactly(nat(1)).shifted(nat(1_000_000)).plus(exactly(nat(1)).negated())
  raised = nines.raised(nat(1000), 30)
  expect raised.low.length() == nat(1_000_000_000) and raised.high.length() == nat(1_000_000_000)
}
