// Multiplies an expression out, and sets its trailing zeros aside. Bounds could never agree on a
// number like 3 * 10^n, which lies right between 2999... and 3000..., but the 3 is easy.
import big { Nat }
import ./digits { DigitCount }
import ./exact
import ./expression { Expression }
import ./naturals { divide, is_one, nat, subtract }

pub data Power { base: Nat, exponent: Nat }

// A number is the product of its `core`, which doesn't end in 0, and 10^zeros.
pub data Factors { core: List<Power>, zeros: Nat }

// Returns none if that takes an exponent with too many digits. The expression can't be zero.
pub fn factor(expression: Expression, max_exponent_digits: DigitCount) -> Factors? {
  var exponents = Exponents {}
  if not collect(edit exponents, expression, nat(1), max_exponent_digits) { return none }

  exponents.factors()
}

// Multiplies `exponents` by expression^outer. Returns false if an exponent has too many digits.
fn collect(
  edit exponents: Exponents,
  expression: Expression,
  outer: Nat,
  max_exponent_digits: DigitCount,
) -> Bool {
  if outer.is_zero() { return true }

  match expression {
    :number(base) => {
      exponents.multiply_by(base, outer)
      true
    }
    :product(left, right) => collect(edit exponents, left, outer, max_exponent_digits)
      and collect(edit exponents, right, outer, max_exponent_digits)
    :power(base, exponent) => {
      combined = combined_exponent(outer, exponent, max_exponent_digits) else return false
      collect(edit exponents, base, combined, max_exponent_digits)
    }
  }
}

// (a^exponent)^outer is a to the product of the two. Returns none if that has too many digits.
fn combined_exponent(outer: Nat, exponent: Expression, max_digits: DigitCount) -> Nat? {
  product = outer.mul(try exact.evaluate(exponent, digits.enough_bits(max_digits)))
  if digits.fits(product, max_digits) { product } else { none }
}

// A product of powers. The other bases are above 1, and share no factor with ten.
type Exponents { twos: Nat = Nat.zero(), fives: Nat = Nat.zero(), others: Map<Nat, Nat> = Map() }

fn Exponents.multiply_by(edit self, base: Nat, exponent: Nat) {
  twos = base.trailing_zeros() else panic("a product that isn't zero has no zero in it")
  (rest, fives) = divide_out(base.shr(twos), nat(5))
  @twos = @twos.add(exponent.mul(nat(twos)))
  @fives = @fives.add(exponent.mul(nat(fives)))

  if not is_one(rest) {
    edit total = @others.get_or_insert(rest, nat(0))
    total = total.add(exponent)
  }
}

fn Exponents.factors(self) -> Factors {
  var core = @others.map((base, exponent) => Power { base, exponent })
  order = @twos.compare(@fives)
  if order > 0 {
    core.push(Power { base: nat(2), exponent: subtract(@twos, @fives) })
  }

  if order < 0 {
    core.push(Power { base: nat(5), exponent: subtract(@fives, @twos) })
  }

  Factors { core, zeros: if order > 0 { @fives } else { @twos } }
}

// Divides `n` by `divisor` as often as it goes, and returns what's left and how often that was. It
// squares the divisor at each step, so that a long run of zeros takes few divisions.
fn divide_out(n: Nat, divisor: Nat) -> (Nat, Int) {
  first = divide(n, divisor)
  if not first.remainder.is_zero() { return (n, 0) }

  (rest, pairs) = divide_out(first.quotient, divisor.mul(divisor))
  last = divide(rest, divisor)
  if last.remainder.is_zero() { (last.quotient, 2 * pairs + 2) } else { (rest, 2 * pairs + 1) }
}
