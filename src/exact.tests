import ./expression { Operator }
import ./model { Sample, full_value, parse }

test "a value is found exactly when it fits" (sample: Sample, spare_bits: u8) {
  expression = sample.expression()
  value = full_value(expression) else return
  bits = value.bit_length()
  expect evaluate(expression, max(bits, 1) + spare_bits) == value
  if bits > 1 { expect evaluate(expression, bits - 1) is none }
}

test "so is that of a sum or a difference" (a: Sample, operator: Operator, b: Sample) {
  sum = model.sum_of(a, operator, b) else return
  value = full_value(sum) else return
  expect evaluate(sum, value.bit_length()) == value
  if value.bit_length() > 1 { expect evaluate(sum, value.bit_length() - 1) is none }
}

test "a tower is given up on" {
  expect evaluate(parse("9^9^9^9"), 1000) is none
  expect evaluate(parse("2^2^64"), 1000) is none
}

type Base = Int where 2 <= it <= 1000
type LongExponent = Int where 64 <= it <= 1_000_000_000

// Writing out a power of a billion bits would run the test out of steps.
test "nothing is written out on either side of an exponent that's too large for any number" (
  base: Base,
  exponent: LongExponent,
) {
  long = "({base}^{exponent})"
  max_bits = 1_000_000_000_000
  expect evaluate(parse("{base}^{long}"), max_bits) is none
  expect evaluate(parse("{long}^{long}"), max_bits) is none
  expect evaluate(parse("1^{long}"), max_bits) == nat(1)
  expect evaluate(parse("0^{long}"), max_bits) == nat(0)
}

test "a zero or a one brings any tower down" {
  expect evaluate(parse("0 * 9^9^9^9"), 8) == nat(0)
  expect evaluate(parse("9^9^9^9 * 0"), 8) == nat(0)
  expect evaluate(parse("0^9^9^9^9"), 8) == nat(0)
  expect evaluate(parse("1^9^9^9^9"), 8) == nat(1)
  expect evaluate(parse("(9^9^9^9)^0"), 8) == nat(1)
  expect evaluate(parse("7^1^9^9^9^9"), 8) == nat(7)
  expect evaluate(parse("0^0"), 8) == nat(1)
}
