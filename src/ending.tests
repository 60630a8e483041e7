import ./expression { Operator }
import ./model { Sample, full_value, settled }

type FewDigits = Int where 1 <= it <= 80

test "the last digits are those of the full number" (sample: Sample, count: FewDigits) {
  expression = sample.expression()
  value = full_value(expression) else return
  expect last_digits(expression, count) == value.decimal().last_bytes(count)
}

test "so are those of a sum or a difference, and of a power that has it as its exponent" (
  a: Sample,
  operator: Operator,
  b: Sample,
  count: FewDigits,
) {
  sum = model.sum_of(a, operator, b) else return
  value = full_value(sum) else return
  expect last_digits(sum, count) == value.decimal().last_bytes(count)
  if value.bit_length() < 10 or value.bit_length() > 1000 { return }

  expected = big.pow_mod(nat(12), value, nat(10).pow(count)) else panic("it's small")
  expect last_digits(:power(settled("12"), sum), count) == expected.decimal().pad_start(count, '0')
}

test "shrinking an exponent changes no digit" (base: Sample, exponent: Sample, count: FewDigits) {
  base_value = full_value(base.expression()) else return
  exponent_value = (full_value(exponent.expression()) else return).mul(nat(3).pow(50))
  if base_value.bit_length() <= 1 or exponent_value.is_zero() { return }

  expected = big.pow_mod(base_value, exponent_value, nat(10).pow(count)) else panic("it's small")
  tower: Expression = :power(base.expression(), :product(exponent.expression(), settled("3^50")))
  expect last_digits(tower, count) == expected.decimal().pad_start(count, '0')
}

test "an exponent that's a whole number of cycles isn't taken for zero" {
  expect last_digits(settled("2^10^100"), 10) == "1787109376"
  expect last_digits(settled("5^10^100"), 10) == "8212890625"
  expect last_digits(settled("10^10^100"), 10) == "0000000000"
}

test "many last digits are quick to find when the exponent is just past 64 bits" {
  found = last_digits(settled("7^10^20"), 200_000)
  expect found.size == 200_000 and found.ends_with("9490215523955128060000000000000000000001")
}

test "a million last digits of a tower of tens are quick to find" {
  expect last_digits(settled("10^10^10^10"), 1_000_000) == "0".repeat(1_000_000)
}

type Floor = Int where 3 <= it <= 1000

// Working out even one floor to this many digits would run the test out of steps.
test "a tower isn't climbed when its base settles the last digits" (tens: u32, floors: [Floor; 5]) {
  tower = floors.map(floor => "{floor}").join("^")
  zeros = "0".repeat(200_000)
  expect last_digits(settled("{Int(tens) + 1}0^{tower}"), 200_000) == zeros
  expect last_digits(settled("1^{tower} * 10^10^12"), 200_000) == zeros
}

test "last digits keep their leading zeros, and a short number gets none" {
  expect last_digits(settled("7^10^12"), 10) == "0000000001"
  expect last_digits(settled("2^10"), 3) == "024"
  expect last_digits(settled("2^10"), 5) == "1024"
  expect last_digits(settled("2^10"), 1_000_000_000_000) == "1024"
  expect last_digits(settled("0 * 9^9^9^9"), 5) == "0"
}

test "well-known towers" {
  expect last_digits(settled("9^9^9"), 10) == "2627177289"
  expect last_digits(settled("2^2^2^2^2"), 10) == "5719156736"

  // Any tower of threes that's tall enough ends as Graham's number does.
  expect last_digits(settled("3^".repeat(100) + "3"), 20) == "04575627262464195387"
}
