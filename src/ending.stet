// Finds an expression's last digits by modular arithmetic.
import big { Nat, power }
import ./digits { DigitCount, end_of }
import ./exact
import ./expression { Expression, Sum }
import ./laws
import ./modulus { Modulus, powers_repeat, tens_leave_nothing }
import ./naturals { is_one, nat, remainder, subtract }

// An exponent with more bits than this is past the lead-in of any modulus's cycle.
const small_exponent_bits = 64

// Returns the last `count` digits, or all of them if the number is shorter than that.
pub fn last_digits(expression: Expression, count: DigitCount) -> Text {
  claim result == end_of(decimal(expression.value()), count)
  claim terminates

  if exact.evaluate(expression, digits.enough_bits(count)) is some(number) {
    return number.decimal().last_bytes(count)
  }

  proof laws.bases_multiply(2, 5, count)
  proof padded_remainder_is_the_end(expression.value(), count)
  significant = residue(expression, Modulus(count, count)).decimal()
  proof each_digit_is_one_character(expression.value() % power(10, count))
  significant.pad_start(count, '0')
}

fn residue(expression: Expression, modulus: Modulus) -> Nat {
  claim result.value() == expression.value() % modulus.number.value()

  // Each cycle is shorter than its modulus, so the top of a tall tower ends up here.
  if is_one(modulus.number) { return nat(0) }

  match expression {
    :number(number) => modulus.reduce(number)
    :sum(sum) => residue_of_sum(sum, modulus)
    :product(left, right) => modulus.reduce(residue(left, modulus).mul(residue(right, modulus)))
    :power(base, exponent) => residue_of_power(base, exponent, modulus)
  }
}

fn residue_of_sum(sum: Sum, modulus: Modulus) -> Nat {
  spec total = sum.operator.apply(sum.left.value(), sum.right.value())
  claim result.value() == total % modulus.number.value()

  left = residue(sum.left, modulus)
  right = residue(sum.right, modulus)
  modulus.reduce(
    left.add(if sum.operator is :plus { right } else { subtract(modulus.number, right) })
  )
}

fn residue_of_power(base: Expression, exponent: Expression, modulus: Modulus) -> Nat {
  claim result.value() == power(base.value(), exponent.value()) % modulus.number.value()

  base_residue = residue(base, modulus)
  proof laws.remainder_raised(base.value(), exponent.value(), modulus.number.value())

  // Every power of 1 is 1, and a multiple of ten has only zeros here once it's past the lead-in.
  proof laws.power_of_zero_and_one(exponent.value())
  if is_one(base_residue) { return base_residue }
  if remainder(base_residue, nat(10)).is_zero()
      and exact.evaluate(exponent, small_exponent_bits) is none {
    proof tens_leave_nothing(modulus, base_residue.value(), exponent.value())
    return nat(0)
  }

  modulus.raise(base_residue, shrunk(exponent, modulus))
}

// Returns an exponent that gives the same powers under the modulus.
fn shrunk(exponent: Expression, modulus: Modulus) -> Nat {
  claim every base: Nat {
    modulus.has_same_power(base.value(), result.value(), exponent.value())
  } by {
    if result.value() != exponent.value() {
      powers_repeat(modulus, modulus.cycle(), base.value(), exponent.value())
    }
  }

  // A longer exponent takes longer to raise to, so shrinking one must never make it grow.
  claim result.value() <= exponent.value()

  if exact.evaluate(exponent, small_exponent_bits) is some(small) { return small }

  // The exponent is past the lead-in, so its stand-in has to be too.
  cycle = modulus.cycle()
  place = residue(exponent, cycle)
  if place.compare(nat(modulus.lead_in())) >= 0 { place } else { place.add(cycle.number) }
}

proof fn padded_remainder_is_the_end(n: Int, count: Int) {
  require count >= 1, n >= power(10, count)
  claim zero_padded(n % power(10, count), count) == end_of(decimal(n), count)
  claim decimal(n % power(10, count)).size <= count < decimal(n).size
  decreases count

  if count > 1 {
    below = power(10, count - 1)
    padded_remainder_is_the_end(n / 10, count - 1)
    rest = n / 10 % below
    prove zero_padded(10 * rest + n % 10, count) == zero_padded(rest, count - 1) + [48 + n % 10]
  }
}

proof fn each_digit_is_one_character(n: Int) {
  require n >= 0
  claim decimal(n).char_count() == decimal(n).size
  decreases n

  if n >= 10 { each_digit_is_one_character(n / 10) }
}
