// Sums a series to any number of places, by binary splitting. The terms are added exactly, as
// fractions of about equal size, so the only errors are the terms left out and one last division.
import big { Nat, power }
import ./bounds { Bounds }
import ./naturals { nat }

pub data Ratio { numerator: Nat, denominator: Nat }

// The endless sum r0 + r0*r1 + r0*r1*r2 + ..., where rk is `ratio(k)`.
pub trait Series {
  spec first_terms(self, count: Int) -> Terms
    claim if count == 0 { result == Terms {} }

  ratio(self, k: Size) -> Ratio
    claim @first_terms(k + 1)
      == @first_terms(k).and_one_more(result.numerator.value(), result.denominator.value())
    // With this, whatever follows a term adds up to no more than it.
    claim k == 0 or 2 * result.numerator.value() <= result.denominator.value()
}

// The exact sum of a series' first terms, and the last of them, over a common denominator.
pub spec data Terms { sum: Int = 0, last_term: Int = 1, denominator: Int = 1 }

pub spec fn Terms.and_one_more(self, numerator: Int, denominator: Int) -> Terms {
  Terms {
    sum: @sum * denominator + @last_term * numerator,
    last_term: @last_term * numerator,
    denominator: @denominator * denominator,
  }
}

// The upper bound has room for the last term twice, to cover all those that follow it.
pub spec fn Terms.are_within(self, bounds: Bounds) -> Bool {
  one = power(2, bounds.places)
  bounds.low.value() * @denominator <= @sum * one
    and (@sum + @last_term) * one <= bounds.high.value() * @denominator
}

// Some neighboring terms, as multiples of the term before them, over a common denominator.
type Run { sum: Nat, last_term: Nat, denominator: Nat }

spec fn Run.after(self, earlier: Terms) -> Terms {
  Terms {
    sum: earlier.sum * @denominator.value() + earlier.last_term * @sum.value(),
    last_term: earlier.last_term * @last_term.value(),
    denominator: earlier.denominator * @denominator.value(),
  }
}

pub fn sum(series: any Series, places: Size) -> Bounds {
  claim result.places == places
  claim any count: Size { count >= 1 and series.first_terms(count).are_within(result) }

  count = count_terms(series, places)
  run = sum_run(series, 0, count)
  found = Bounds.of_fraction(run.sum, run.denominator, places)
  left_out = Bounds.of_fraction(run.last_term, run.denominator, places)
  total = found.add(Bounds { low: nat(0), high: left_out.high, places })
  prove series.first_terms(count).are_within(total)
  total
}

// This estimate only decides how close the bounds are. They hold for any count.
fn count_terms(series: any Series, places: Size) -> Size {
  var count = 0, places_gained = 0.0
  while places_gained <= F64(places) {
    next = series.ratio(count)
    count += 1
    if next.numerator.is_zero() { break }
    places_gained += estimate_log2(next.denominator) - estimate_log2(next.numerator)
  }

  count
}

fn estimate_log2(n: Nat) -> F64 {
  dropped = max(n.bit_length() - 64, 0)
  top = n.shr(dropped).to_u64() else panic("64 bits are left")
  F64(top).log2() + F64(dropped)
}

fn sum_run(series: any Series, start: Size, end: Size) -> Run {
  require start < end
  claim series.first_terms(end) == result.after(series.first_terms(start))

  if end - start == 1 {
    Ratio { numerator, denominator } = series.ratio(start)
    return Run { sum: numerator, last_term: numerator, denominator }
  }

  middle = start + (end - start) / 2
  left = sum_run(series, start, middle)
  right = sum_run(series, middle, end)
  Run {
    sum: left.sum.mul(right.denominator).add(left.last_term.mul(right.sum)),
    last_term: left.last_term.mul(right.last_term),
    denominator: left.denominator.mul(right.denominator),
  }
}
