// Sums a series to any number of places, by binary splitting. The terms are added exactly, as
// fractions of about equal size, so the only errors are the terms left out and one last division.
import big { Nat }
import ./bounds { Bounds }
import ./naturals { nat }

pub data Ratio { numerator: Nat, denominator: Nat }

// Some neighboring terms, as multiples of the term before them, over a common denominator.
type Run { sum: Nat, last_term: Nat, denominator: Nat }

// Bounds the endless sum r0 + r0*r1 + r0*r1*r2 + ..., where rk is `ratio(k)`. Each ratio but the
// first has to be at most a half, so that whatever follows a term adds up to no more than it.
pub fn sum(ratio: pure fn(Int) -> Ratio, places: Size) -> Bounds {
  run = sum_run(ratio, 0, count_terms(ratio, places))
  found = Bounds.of_fraction(run.sum, run.denominator, places)
  left_out = Bounds.of_fraction(run.last_term, run.denominator, places)
  found.add(Bounds { low: nat(0), high: left_out.high, places })
}

// This estimate only decides how close the bounds are. They hold for any count.
fn count_terms(ratio: pure fn(Int) -> Ratio, places: Size) -> Int {
  var count = 0, places_gained = 0.0
  while places_gained <= F64(places) {
    next = ratio(count)
    count += 1
    if next.numerator.is_zero() { break }
    places_gained += estimate_log2(next.denominator) - estimate_log2(next.numerator)
  }

  count
}

fn estimate_log2(n: Nat) -> F64 {
  dropped = max(n.bit_length() - 64, 0)
  top = n.shr(dropped).to_u64() else panic("64 bits are left")
  F64(top).log2() + F64(dropped)
}

fn sum_run(ratio: pure fn(Int) -> Ratio, start: Int, end: Int) -> Run {
  require start < end

  if end - start == 1 {
    Ratio { numerator, denominator } = ratio(start)
    return Run { sum: numerator, last_term: numerator, denominator }
  }

  middle = start + (end - start) / 2
  left = sum_run(ratio, start, middle)
  right = sum_run(ratio, middle, end)
  Run {
    sum: left.sum.mul(right.denominator).add(left.last_term.mul(right.sum)),
    last_term: left.last_term.mul(right.last_term),
    denominator: left.denominator.mul(right.denominator),
  }
}
