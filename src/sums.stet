// Finds the length and first digits of an expression that has long sums, from bounds on its size.
import big { Nat, power }
import ./beginning { Beginning }
import ./digits { DigitCount, is_cut, start_of }
import ./estimate { Effort, Estimate, Tens }
import ./expression { Expression }
import ./factors
import ./height
import ./interval { Exact, Interval }
import ./laws
import ./naturals { nat }
import ./sparse { Sparse }

// The last try allows for 1,000 digits that cancel, and then for 1,000 zeros or nines.
const first_spare_digits = 20
const last_spare_digits = 2100

pub type Finding = found(Beginning) | too_tall | too_close(length: Nat?)

// This is `beginning.find` for any expression.
pub fn find(
  expression: Expression,
  count: DigitCount,
  whole_digits: DigitCount,
  max_exponent_digits: DigitCount,
  has_many_terms: Bool,
) -> Finding {
  spec number = expression.value()
  spec is_long = number >= power(10, whole_digits)
  spec is_tall = is_long and expression.highest_exponent() >= power(10, max_exponent_digits)
  proved require count <= whole_digits
  claim match result {
    :found(found) => found.digits == start_of(decimal(number), count)
      and if found.length is some(length) {
        length.value() == decimal(number).size
      } else {
        is_tall
      }
    :too_tall => is_tall
    :too_close(length) => is_long
      and expression.has_sum()
      and if length is some(known) { known.value() == decimal(number).size }
  }

  if not expression.holds_a_sum() {
    proof if factors.is_tall(expression, 1, max_exponent_digits) {
      factors.tall_exponent_is_highest(expression, 1, max_exponent_digits)
    }

    found =
      beginning.find(expression, count, whole_digits, max_exponent_digits) else return :too_tall
    return :found(found)
  }

  if beginning.of_short(expression, count, whole_digits) is some(short) { return :found(short) }

  tallest = height.of(expression, max_exponent_digits)
  if tallest is :too_tall { return :too_tall }

  var length: Nat? = none
  usual = Effort(digits.more(count, first_spare_digits), whole_digits, max_exponent_digits)
  fine = Effort { ..usual, precision: digits.more(count, last_spare_digits) }
  for effort in [Effort { ..usual, is_rough: true }, usual, fine] {
    if effort.is_rough and not has_many_terms { continue }

    match estimate.of(expression, effort) {
      :within(bounds) => {
        length = if tallest is :ordinary { agreed_length(bounds) } else { none }
        if agreed_digits(bounds, count) is some(first)
            and (length is not none or tallest is :tens) {
          return :found(Beginning { digits: first.decimal(), length })
        }
      }
      :tens(tens) => if tallest is :tens and digits_of_tens(tens, count) is some(first) {
        return :found(Beginning { digits: first.decimal(), length: none })
      }
      :at_least(_) => if not effort.is_rough { break }
    }
  }

  if tallest is :ordinary { :too_close(length) } else { :too_tall }
}

// Makes only the rough try, and returns none unless that finds the length too.
pub fn find_roughly(
  expression: Expression,
  count: DigitCount,
  max_exponent_digits: DigitCount,
) -> Beginning? {
  spec written = decimal(expression.value())
  claim if result is some(found) {
    found.digits == start_of(written, count)
      and found.length is some(length)
      and length.value() == written.size
  }

  if beginning.of_short(expression, count, count) is some(short) { return short }
  if height.of(expression, max_exponent_digits) is not :ordinary { return none }

  usual = Effort(digits.more(count, first_spare_digits), count, max_exponent_digits)
  :within(bounds) = estimate.of(expression, Effort { ..usual, is_rough: true }) else return none
  Beginning {
    digits: (try agreed_digits(bounds, count)).decimal(),
    length: try agreed_length(bounds),
  }
}

fn agreed_length(bounds: Interval) -> Nat? {
  claim if result is some(length) { length.value() == decimal(bounds.value()).size }

  if bounds.low.sign() <= 0 { return none }

  length = bounds.low.length()
  proof digits.length_is_set_by_powers(bounds.value(), length.value())
  proof digits.length_is_set_by_powers(bounds.value(), length.value() - 1)
  if bounds.high.is_below(Sparse(nat(1), length)) { length } else { none }
}

// Returns the first `count` digits if both bounds have the same ones, in the same places.
fn agreed_digits(bounds: Interval, count: DigitCount) -> Nat? {
  claim if result is some(first) { is_start(first.value(), bounds.value(), count) }

  if bounds.low.sign() <= 0 { return none }

  dropped = try bounds.low.length().checked_sub(nat(count))
  first = bounds.low.without_last(dropped)
  proof cut_leaves_count(first.value(), bounds.low.value(), dropped.value(), count)
  proof if is_cut(first.value(), bounds.value(), dropped.value()) {
    digits.cut_is_a_start(first.value(), bounds.value(), dropped.value())
  }

  if bounds.high.is_below(Sparse(first.add(nat(1)), dropped)) { first } else { none }
}

spec fn is_start(first: Int, n: Int, count: Int) -> Bool {
  first >= 0
    and n >= 0
    and decimal(n).size >= count
    and decimal(first) == start_of(decimal(n), count)
}

// The rest lies far below the first `count` zeros, so all that it can do to them is borrow one.
fn digits_of_tens(tens: Tens, count: DigitCount) -> Nat? {
  claim if result is some(first) { is_start(first.value(), tens.value(), count) }

  room = try tens.least_zeros.checked_sub(nat(count))
  (low, high) = (tens.rest.low, tens.rest.high)
  if low.most_digits().compare(room) > 0 or high.most_digits().compare(room) > 0 { return none }

  borrow = Interval(
    borrowed(low),
    borrowed(high),
    proof_only(Exact { value: min(tens.rest.value().sign(), 0) }),
  )

  top = tens.lead.shifted(nat(count)).plus(borrow)
  first = try agreed_digits(top, count)
  proof {
    dropped = tens.zeros.value - count
    laws.power_grows(10, low.most_digits().value(), 10, dropped)
    laws.power_grows(10, high.most_digits().value(), 10, dropped)
    big.exponents_add(10, count, dropped)
    laws.power_grows(10, 1, 10, count)
    prove is_cut(top.value(), tens.value(), dropped)
    digits.cut_is_a_start(top.value(), tens.value(), dropped)
  }

  first
}

fn borrowed(rest: Sparse) -> Sparse {
  claim result.value() == min(rest.value().sign(), 0)

  if rest.sign() < 0 { Sparse(nat(1)).negated() } else { :zero }
}

proof fn cut_leaves_count(first: Int, n: Int, dropped: Int, count: Int) {
  require first >= 0, dropped >= 0, count >= 1, is_cut(first, n, dropped)
  require power(10, dropped + count - 1) <= n < power(10, dropped + count)
  claim first >= 1 and decimal(first).size == count

  laws.power_grows(10, dropped, 10, dropped + count - 1)
  digits.cut_is_a_start(first, n, dropped)
  digits.length_is_set_by_powers(n, dropped + count)
  digits.length_is_set_by_powers(n, dropped + count - 1)
}
