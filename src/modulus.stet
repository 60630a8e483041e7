// Arithmetic modulo a number whose only prime factors are 2 and 5. Those are the powers of ten, the
// cycles of their powers, the cycles of those, and so on.
import big { Nat, power }
import ./naturals { nat, remainder }

pub type Modulus { pub readonly twos: Size, pub readonly fives: Size, pub readonly number: Nat }
  claim @number.value() == power(2, @twos) * power(5, @fives)

pub fn Modulus.new(twos: Size, fives: Size) -> Modulus {
  Modulus { twos, fives, number: nat(5).pow(fives).shl(twos) }
}

// After a lead-in of `max(twos, fives)` steps, the powers of any base repeat with this period. The
// lead-in is for a base that shares a factor with ten, and is never longer than one cycle.
pub fn Modulus.cycle(self) -> Modulus {
  // Powers repeat every 2^(twos - 1) steps modulo 2^twos, and 4 * 5^(fives - 1) modulo 5^fives.
  if @fives == 0 { Modulus(max(@twos - 1, 0), 0) } else { Modulus(max(@twos - 1, 2), @fives - 1) }
}

pub fn Modulus.reduce(self, n: Nat) -> Nat { remainder(n, @number) }

pub fn Modulus.raise(self, base: Nat, exponent: Nat) -> Nat {
  big.pow_mod(base, exponent, @number) else panic("the modulus and exponent are below 2^46 bits")
}
