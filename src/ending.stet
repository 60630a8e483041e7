// Finds an expression's last digits by modular arithmetic.
import big { Nat }
import ./digits { DigitCount }
import ./exact
import ./expression { Expression }
import ./modulus { Modulus }
import ./naturals { is_one, nat }

// An exponent with more bits than this is past the lead-in of any modulus's cycle.
const small_exponent_bits = 64

// Returns the last `count` digits, or all of them if the number is shorter than that.
pub fn last_digits(expression: Expression, count: DigitCount) -> Text {
  if exact.evaluate(expression, digits.enough_bits(count)) is some(number) {
    return number.decimal().last_bytes(count)
  }

  residue(expression, Modulus(count, count)).decimal().pad_start(count, '0')
}

fn residue(expression: Expression, modulus: Modulus) -> Nat {
  // Each cycle is shorter than its modulus, so the top of a tall tower ends up here.
  if is_one(modulus.number) { return nat(0) }

  match expression {
    :number(number) => modulus.reduce(number)
    :product(left, right) => modulus.reduce(residue(left, modulus).mul(residue(right, modulus)))
    :power(base, exponent) => modulus.raise(residue(base, modulus), shrink(exponent, modulus))
  }
}

// Returns a manageable exponent that gives the same powers under this modulus.
fn shrink(exponent: Expression, modulus: Modulus) -> Nat {
  if exact.evaluate(exponent, small_exponent_bits) is some(small) { return small }

  // The exponent is past the lead-in, and one more cycle keeps its stand-in past it too.
  cycle = modulus.cycle()
  residue(exponent, cycle).add(cycle.number)
}
