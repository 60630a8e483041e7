// A whole number that's known to lie between two sparse ones. Sums are exact until they're rounded,
// and long factors are rounded first. That's always outward, so too few digits can leave a question
// open, but can't give a wrong answer.
import big { Nat, power }
import ./digits { DigitCount, is_cut, is_start }
import ./laws
import ./naturals { nat }
import ./shortness { most_exact_bits }
import ./sparse { Sparse }

// An exact factor is only rounded if it has more blocks than this, or more than `most_exact_bits`.
const most_exact_blocks = 8

const rounded_blocks = 4

// The number itself, which only claims can afford.
pub spec data Exact { value: Int }

pub type Interval { pub readonly low: Sparse, pub readonly high: Sparse, exact: ProofOnly<Exact> }
  claim @low.value() <= @exact.value <= @high.value()

pub spec fn Interval.value(self) -> Int { @exact.value }

pub fn Interval.new(low: Sparse, high: Sparse, exact: ProofOnly<Exact>) -> Interval {
  proved require low.value() <= exact.value <= high.value()
  claim result.value() == exact.value

  Interval { low, high, exact }
}

pub fn Interval.exactly(n: Sparse) -> Interval {
  claim result.value() == n.value()

  Interval { low: n, high: n, exact: proof_only(Exact { value: n.value() }) }
}

// Returns the number if the two bounds are the same.
pub fn Interval.known(self) -> Sparse? {
  claim if result is some(n) { n.value() == @value() }

  if @low.is_below(@high) { none } else { @low }
}

pub fn Interval.is_surely_zero(self) -> Bool {
  claim if result { @value() == 0 }

  @low.sign() == 0 and @high.sign() == 0
}

pub fn Interval.plus(self, other: Interval) -> Interval {
  claim result.value() == @value() + other.value()

  Interval {
    low: @low.plus(other.low),
    high: @high.plus(other.high),
    exact: proof_only(Exact { value: @value() + other.value() }),
  }
}

pub fn Interval.negated(self) -> Interval {
  claim result.value() == -@value()

  Interval {
    low: @high.negated(),
    high: @low.negated(),
    exact: proof_only(Exact { value: -@value() }),
  }
}

// Widens the bounds so that they're quick to add to. They keep more than their top blocks, which
// alone couldn't show whether the rest carries or borrows.
pub fn Interval.rounded(self, precision: Size) -> Interval {
  claim result.value() == @value()

  Interval {
    low: @low.rounded_down(rounded_blocks, precision),
    high: @high.negated().rounded_down(rounded_blocks, precision).negated(),
    exact: @exact,
  }
}

// Multiplies by 10^zeros.
pub fn Interval.shifted(self, zeros: Nat) -> Interval {
  claim result.value() == @value() * power(10, zeros.value())

  unit = Sparse(nat(1), zeros)
  Interval {
    low: @low.times(unit),
    high: @high.times(unit),
    exact: proof_only(Exact { value: @value() * unit.value() }),
  }
}

// Each factor is taken to at least `precision` digits.
pub fn Interval.times(self, other: Interval, precision: Size) -> Interval {
  proved require @value() >= 0 and other.value() >= 0
  claim result.value() == @value() * other.value()

  (left, right) = (@shortened(precision), other.shortened(precision))
  Interval {
    low: left.low.times(right.low),
    high: left.high.times(right.high),
    exact: proof_only(Exact { value: @value() * other.value() }),
  }
}

// This takes a multiplication or two for each bit of the exponent, and loses a bit to each.
pub fn Interval.raised(self, exponent: Nat, precision: Size) -> Interval {
  proved require @value() >= 0
  claim result.value() == power(@value(), exponent.value()) >= 0

  if exponent.is_zero() { return Interval.exactly(Sparse(nat(1))) }

  root = @raised(exponent.shr(1), precision)
  square = root.times(root, precision)
  proof big.exponents_add(@value(), exponent.value() / 2, exponent.value() / 2)
  if exponent.is_odd() { square.times(self, precision) } else { square }
}

fn Interval.shortened(self, precision: Size) -> Interval {
  proved require @value() >= 0
  claim result.value() == @value() and result.low.value() >= 0

  if @low.fits_in(most_exact_blocks, most_exact_bits) and @known() is not none { return self }

  low = @low.or_zero()  // When much has cancelled, it can be negative though the number isn't.
  start = leading(low, precision)
  Interval {
    low: start.least().plus(start.nudge(low)),
    high: leading(@high, precision).most(),
    exact: @exact,
  }
}

// The first digits of a number, and how many more it has.
pub data Leading { first: Nat, dropped: Nat }

pub spec fn Leading.begins(self, n: Int) -> Bool { is_cut(@first.value(), n, @dropped.value()) }

pub spec fn Leading.is_start_of(self, n: Int, count: Int) -> Bool {
  @begins(n) and is_start(@first.value(), n, count) and decimal(n).size == count + @dropped.value()
}

// Keeps just `count` digits, which takes longer than `leading`. Returns none if `n` has fewer.
pub fn first_digits(n: Sparse, count: DigitCount) -> Leading? {
  proved require n.value() > 0
  claim if result is some(start) {
    start.is_start_of(n.value(), count) and start.first.value() >= 1
  } else {
    decimal(n.value()).size < count
  }

  length = n.length()
  proof digits.length_is_set_by_powers(n.value(), length.value())
  dropped = try length.checked_sub(nat(count))
  first = n.without_last(dropped)
  proof digits.cut_leaves_count(first.value(), n.value(), dropped.value(), count)
  proof digits.cut_is_a_start(first.value(), n.value(), dropped.value())
  Leading { first, dropped }
}

// Keeps at least `precision` digits.
pub fn leading(n: Sparse, precision: Size) -> Leading {
  proved require n.value() >= 0
  claim result.begins(n.value())

  dropped = n.least_tens().checked_sub(nat(precision)) else nat(0)
  Leading { first: n.without_last(dropped), dropped }
}

// The first digits, followed by zeros.
pub fn Leading.least(self) -> Sparse {
  claim result.value() == @first.value() * power(10, @dropped.value())

  Sparse(@first, @dropped)
}

// What to add to a lower bound on `n`, so that it doesn't fall onto a round number that `n` is
// above. A borrow would then seem to reach its first digits.
pub fn Leading.nudge(self, n: Sparse) -> Sparse {
  claim 0 <= result.value() <= Int(@first.value() * power(10, @dropped.value()) < n.value())

  // Comparing can be slow, so that's left out unless the digits may end in eight zeros.
  if @first.low_bits(8).is_zero() and @least().is_below(n) { Sparse(nat(1)) } else { :zero }
}

// The first digits, followed by nines. Rounding up any further would change them.
pub fn Leading.most(self) -> Sparse {
  claim result.value() == (@first.value() + 1) * power(10, @dropped.value()) - 1

  Sparse(@first.add(nat(1)), @dropped).minus(Sparse(nat(1)))
}
