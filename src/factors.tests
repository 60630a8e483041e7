import ./model { Sample, full_value, settled }
import ./naturals { remainder, to_int }

fn value_of(core: [Power]) -> Nat {
  var value = nat(1)
  for power in core { value = value.mul(power.base.pow(to_int(power.exponent))) }
  value
}

test "the factors make up the number, and the core has no zero at its end" (sample: Sample) {
  expression = sample.expression()
  value = full_value(expression) else return
  if value.is_zero() { return }

  factors = factor(expression, 1000) else panic("no exponent is that long")
  core = value_of(factors.core)
  expect core.mul(nat(10).pow(to_int(factors.zeros else panic("none is tall")))) == value
  expect not remainder(core, nat(10)).is_zero()
}

test "twos and fives pair up across factors" {
  expect factor(settled("4^10^12 * 3 * 25^10^12"), 20)
    == Factors { core: [Power { base: nat(3), exponent: nat(1) }], zeros: nat(2_000_000_000_000) }
}

type FewExponents = Int where 1 <= it <= 4

// Each power in the core takes a logarithm. Twos or fives that are left over make one more.
test "the core has one power for each exponent, however many bases share it" (
  powers: [(u16, FewExponents)],
) {
  var text = "1", exponents = Set<Int>()
  for (base, exponent) in powers {
    text.add("*{Int(base) + 1}^{exponent}")
    exponents.add(exponent)
  }

  for product in [text, "({text})^10^12"] {
    factors = factor(settled(product), 20) else panic("no exponent is that long")
    expect factors.core.size <= exponents.size + 1
  }
}

test "a base that's repeated under other exponents is still one power" {
  expect factor(settled("7 * 7^2 * 7^3 * 7^4"), 20)
    == Factors { core: [Power { base: nat(7), exponent: nat(10) }], zeros: nat(0) }
}

test "an exponent may have just as many digits as the limit" {
  expect factor(settled("7^99999"), 5) is not none
  expect factor(settled("7^100000"), 5) is none
  expect factor(settled("(7^999)^100"), 5) is not none
  expect factor(settled("(7^1000)^100"), 5) is none
}

test "whatever counts as tall, the core is the number without its zeros" (sample: Sample) {
  expression = sample.expression()
  if (full_value(expression) else return).is_zero() { return }

  strict = factor(expression, 1) else return
  full = factor(expression, 1000) else panic("no exponent is that long")
  expect strict.zeros is none or strict.zeros == full.zeros
  expect value_of(strict.core) == value_of(full.core)
}

test "every five is divided out" (count: u8, rest: u32) {
  if rest % 5 == 0 { return }
  expect divide_out(nat(5).pow(count).mul(nat(rest)), nat(5)) == (nat(rest), Int(count))
}
