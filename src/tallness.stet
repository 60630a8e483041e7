// Finds what's raised to a tall exponent in an expression that may have sums.
import big { Nat, power }
import ./digits { DigitCount }
import ./exact
import ./expression { Expression }
import ./factors
import ./laws
import ./naturals { nat }

pub type Tallness =
  | ordinary
  | tens  // All that's under a tall exponent makes a power of ten, in each term.
  | too_tall

pub fn of(expression: Expression, max_exponent_digits: DigitCount) -> Tallness {
  claim result is :ordinary or expression.highest_exponent() >= power(10, max_exponent_digits)

  of_base(expression, nat(1), max_exponent_digits)
}

// How tall expression^outer is.
fn of_base(expression: Expression, outer: Nat, limit: DigitCount) -> Tallness {
  proved require 0 < outer.value() < power(10, limit)
  claim result is :ordinary or outer.value() * expression.highest_exponent() >= power(10, limit)

  others: Expression = :power(expression.without_sums(), :number(outer))

  // A factor of zero brings the sums down too, and a factor of one has nothing to look at.
  if exact.evaluate(others, 1) is some(small) {
    return if small.is_zero() { :ordinary } else { of_sums_in(expression, outer, limit) }
  }

  proof if factors.is_tall(others, 1, limit) { factors.tall_exponent_is_highest(others, 1, limit) }
  found = factors.factor(others, limit) else return :too_tall
  taller(if found.zeros is none { :tens } else { :ordinary }, of_sums_in(expression, outer, limit))
}

fn of_sums_in(expression: Expression, outer: Nat, limit: DigitCount) -> Tallness {
  proved require 0 < outer.value() < power(10, limit)
  claim result is :ordinary or outer.value() * expression.highest_exponent() >= power(10, limit)

  match expression {
    :number(_) => :ordinary
    :sum(sum) => taller(of_base(sum.left, outer, limit), of_base(sum.right, outer, limit))
    :product(left, right) => taller(of_sums_in(left, outer, limit), of_sums_in(right, outer, limit))
    :power(base, exponent) => match factors.combined_exponent(outer, exponent, limit) {
      some(combined) => if combined.is_zero() {
        :ordinary
      } else {
        of_sums_in(base, combined, limit)
      }
      none => if base.holds_a_sum() { :too_tall } else { :ordinary }
    }
  }
}

fn taller(a: Tallness, b: Tallness) -> Tallness {
  if a is :ordinary or b is :too_tall { b } else { a }
}
