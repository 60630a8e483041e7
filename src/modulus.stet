// Arithmetic modulo a number whose only prime factors are 2 and 5. Those are the powers of ten, the
// cycles of their powers, the cycles of those, and so on.
part proofs/cycles, proofs/binomial

import big { Nat, is_congruent, power }
import ./laws
import ./naturals { divide, nat, quotient, remainder, subtract }

pub type Modulus { pub readonly twos: Size, pub readonly fives: Size, pub readonly number: Nat }
  claim @number.value() == power(2, @twos) * power(5, @fives)

pub fn Modulus.new(twos: Size, fives: Size) -> Modulus {
  claim result.twos == twos and result.fives == fives

  Modulus { twos, fives, number: nat(5).pow(fives).shl(twos) }
}

// A base that shares a factor with ten can take this many steps to join the cycle.
pub fn Modulus.lead_in(self) -> Size { max(@twos, @fives) }

// After the lead-in, which is never longer than one cycle, the powers of any base repeat with this
// period.
pub fn Modulus.cycle(self) -> Modulus {
  claim result.is_cycle_of(self)

  // Powers repeat every 2^(twos - 1) steps modulo 2^twos, and 4 * 5^(fives - 1) modulo 5^fives.
  if @fives == 0 { Modulus(max(@twos - 1, 0), 0) } else { Modulus(max(@twos - 1, 2), @fives - 1) }
}

pub fn Modulus.reduce(self, n: Nat) -> Nat { remainder(n, @number) }

// Squaring takes a multiplication for each bit of the exponent, which may be as long as the
// modulus. This takes about the square root of that many. It goes in strides of one cycle of
// 10^step, each of which multiplies the power by 1 + growth. Past the lead-in, every factor of
// `growth` adds `step` zeros to a product, so only the first few terms of (1 + growth)^strides have
// any effect.
pub fn Modulus.raise(self, base: Nat, exponent: Nat) -> Nat {
  claim result.value() == power(base.value(), exponent.value()) % @number.value()

  digits = max(@twos, @fives)
  step = (digits / 8).isqrt() + 1  // This balances the squarings against the terms.
  terms = digits / step + 1
  if exponent.bit_length() <= 8 * step + terms { return @raise_by_squaring(base, exponent) }

  lead_in = nat(step * terms)
  stride = Modulus(step, step).cycle().number
  strides = divide(subtract(exponent, lead_in), stride)
  start = @raise_by_squaring(base, lead_in.add(strides.remainder))
  growth = @reduce(subtract(@raise_by_squaring(base, stride).add(@number), nat(1)))
  sum = @binomial_terms(growth, strides.quotient, terms)

  proof strides_make_the_power(self, base, exponent, step, terms, growth, sum)
  @reduce(start.mul(sum))
}

// This isn't big.pow_mod, whose multiplications take quadratic time.
fn Modulus.raise_by_squaring(self, base: Nat, exponent: Nat) -> Nat {
  claim result.value() == power(base.value(), exponent.value()) % @number.value()

  var raised = @reduce(nat(1))
  for bit in reverse 0..exponent.bit_length() {
    invariant raised.value()
      == power(base.value(), exponent.value() / power(2, bit)) % @number.value()

    proof big.square_and_multiply_mod(base.value(), exponent.value(), bit, @number.value())

    raised = @reduce(raised.mul(raised))
    if exponent.has_bit(bit) { raised = @reduce(raised.mul(base)) }
  }

  raised
}

// Adds up the first `terms` terms of (1 + x)^n, which are 1 + n x + n (n - 1) x^2 / 2! + ...
// Remainders can't be divided by 2 or 5, so this leaves one exact division until the end, and works
// under a modulus that's larger by that divisor.
fn Modulus.binomial_terms(self, x: Nat, n: Nat, terms: Size) -> Nat {
  require terms >= 1
  claim is_congruent(result.value(), binomial_sum(x.value(), n.value(), terms), @number.value())

  var divisor = nat(1)
  for k in 1..terms {
    invariant divisor.value() == factorial(k - 1)

    divisor = divisor.mul(nat(k))
  }

  wide = @number.mul(divisor)
  minus_x = subtract(wide, x)

  var total = nat(1), term = nat(1), factor = remainder(n.mul(x), wide)
  for k in 1..terms {
    invariant has_summed(k, x, n, total, term, factor, wide)

    proof next_scaled_term(
      x.value(),
      n.value(),
      k,
      total.value(),
      term.value(),
      factor.value(),
      wide.value(),
    )

    term = remainder(term.mul(factor), wide)
    total = total.mul(nat(k)).add(term)
    factor = factor.add(minus_x)
  }

  spec sum = binomial_sum(x.value(), n.value(), terms)
  proof scale_divides_out(total.value(), sum, divisor.value(), @number.value())
  quotient(remainder(total, wide), divisor)
}
