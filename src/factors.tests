import ./model { Sample, full_value }
import ./naturals { remainder, to_int }
import ./parser { parse }

test "the factors make up the number, and the core has no zero at its end" (sample: Sample) {
  expression = sample.expression()
  value = full_value(expression) else return
  if value.is_zero() { return }

  factors = factor(expression, 1000) else panic("no exponent is that long")
  var core = nat(1)
  for power in factors.core { core = core.mul(power.base.pow(to_int(power.exponent))) }
  expect core.mul(nat(10).pow(to_int(factors.zeros))) == value
  expect not remainder(core, nat(10)).is_zero()
}

test "twos and fives pair up across factors" {
  expect factor(parse("4^10^12 * 3 * 25^10^12"), 20)
    == Factors { core: [Power { base: nat(3), exponent: nat(1) }], zeros: nat(2_000_000_000_000) }
}

test "an exponent may have just as many digits as the limit" {
  expect factor(parse("7^99999"), 5) is not none
  expect factor(parse("7^100000"), 5) is none
  expect factor(parse("(7^999)^100"), 5) is not none
  expect factor(parse("(7^1000)^100"), 5) is none
}

test "every five is divided out" (count: u8, rest: u32) {
  if rest % 5 == 0 { return }
  expect divide_out(nat(5).pow(count).mul(nat(rest)), nat(5)) == (nat(rest), Int(count))
}
