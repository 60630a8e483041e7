// Searches for the length and first digits of any expression. One that's shown whole, or has no
// sums, is handed to `beginning`. For the rest, they come from bounds on its size.
import big { Nat, power }
import ./beginning { Beginning }
import ./digits { DigitCount, is_cut, is_start }
import ./estimate { Tens }
import ./expression { Expression }
import ./factors
import ./tallness
import ./interval { Exact, Interval, Leading, first_digits }
import ./laws
import ./naturals { nat }
import ./plan { Plan }
import ./sparse { Sparse }

pub type Finding = found(Beginning) | too_tall | too_close(length: Nat?)

pub fn Finding.is_full(self) -> Bool { self is :found(found) and found.length is not none }

// Makes the plan's tries until the bounds agree, unless there's a more direct way.
pub fn find(expression: Expression, count: DigitCount, plan: Plan) -> Finding {
  spec number = expression.value()
  spec is_long = number >= power(10, plan.whole_digits)
  spec is_tall = is_long and expression.highest_exponent() >= power(10, plan.max_exponent_digits)
  proved require count <= plan.whole_digits
  claim match result {
    :found(found) => found.is_right_for(number, count) and (found.length is not none or is_tall)
    :too_tall => is_tall
    :too_close(length) => is_long
      and (expression.has_sum() or plan.route is :glance)
      and if length is some(known) { known.value() == decimal(number).size }
  }

  (whole_digits, max_exponent_digits) = (plan.whole_digits, plan.max_exponent_digits)
  is_glance = plan.route is :glance

  // A glance's try suits a product too, as it writes one out where that's quicker than a logarithm.
  if not is_glance and not expression.holds_a_sum() {
    proof if factors.is_tall(expression, 1, max_exponent_digits) {
      factors.tall_exponent_is_highest(expression, 1, max_exponent_digits)
    }

    found =
      beginning.find(expression, count, whole_digits, max_exponent_digits) else return :too_tall
    return :found(found)
  }

  if beginning.written_out(expression, count, whole_digits) is some(short) { return :found(short) }

  // A tall tower of tens has no length to find, so a glance at it would be wasted.
  tallest = tallness.of(expression, max_exponent_digits)
  if tallest is :too_tall or (tallest is :tens and is_glance) { return :too_tall }

  var length: Nat? = none
  for attempt in plan.route.tries {
    match estimate.of(expression, plan.effort_of_try(attempt, count)) {
      :within(interval) => {
        length = if tallest is :ordinary { agreed_length(interval) } else { none }
        if agreed_digits(interval, count) is some(first)
            and (length is not none or tallest is :tens) {
          return :found(Beginning { digits: first.decimal(), length })
        }
      }
      :tens(tens) => if tallest is :tens and digits_of_tens(tens, count) is some(first) {
        return :found(Beginning { digits: first.decimal(), length: none })
      }
      // More digits won't give it an upper bound, though exact terms might.
      :at_least(_) => if not attempt.is_rough { break }
    }
  }

  if tallest is :ordinary { :too_close(length) } else { :too_tall }
}

fn agreed_length(interval: Interval) -> Nat? {
  claim if result is some(length) { length.value() == decimal(interval.value()).size }

  if interval.low.sign() <= 0 { return none }

  length = interval.low.length()
  proof digits.length_is_set_by_powers(interval.value(), length.value())
  proof digits.length_is_set_by_powers(interval.value(), length.value() - 1)
  if interval.high.is_below(Sparse(nat(1), length)) { length } else { none }
}

// Returns the first `count` digits if both bounds have the same ones, in the same places.
fn agreed_digits(interval: Interval, count: DigitCount) -> Nat? {
  claim if result is some(first) { is_start(first.value(), interval.value(), count) }

  if interval.low.sign() <= 0 { return none }

  Leading { first, dropped } = try first_digits(interval.low, count)
  proof if is_cut(first.value(), interval.value(), dropped.value()) {
    digits.cut_is_a_start(first.value(), interval.value(), dropped.value())
  }

  if interval.high.is_below(Sparse(first.add(nat(1)), dropped)) { first } else { none }
}

// The rest lies far below the first `count` zeros, so all that it can do to them is borrow one.
fn digits_of_tens(tens: Tens, count: DigitCount) -> Nat? {
  claim if result is some(first) { is_start(first.value(), tens.value(), count) }

  room = try tens.least_zeros.checked_sub(nat(count))
  (low, high) = (tens.rest.low, tens.rest.high)
  if low.most_digits().compare(room) > 0 or high.most_digits().compare(room) > 0 { return none }

  borrow = Interval(
    borrowed(low),
    borrowed(high),
    proof_only(Exact { value: min(tens.rest.value().sign(), 0) }),
  )

  top = tens.lead.shifted(nat(count)).plus(borrow)
  first = try agreed_digits(top, count)
  proof {
    dropped = tens.zeros.value - count
    laws.power_grows(10, low.most_digits().value(), 10, dropped)
    laws.power_grows(10, high.most_digits().value(), 10, dropped)
    big.exponents_add(10, count, dropped)
    laws.power_grows(10, 1, 10, count)
    prove is_cut(top.value(), tens.value(), dropped)
    digits.cut_is_a_start(top.value(), tens.value(), dropped)
  }

  first
}

fn borrowed(rest: Sparse) -> Sparse {
  claim result.value() == min(rest.value().sign(), 0)

  if rest.sign() < 0 { Sparse(nat(1)).negated() } else { :zero }
}
