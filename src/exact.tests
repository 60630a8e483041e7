import ./expression { Operator }
import ./model { Sample, full_value, settled }

test "a value is found exactly when it fits" (sample: Sample, spare_bits: u8) {
  expression = sample.expression()
  value = full_value(expression) else return
  bits = value.bit_length()
  expect evaluate(expression, max(bits, 1) + spare_bits) == value
  if bits > 1 { expect evaluate(expression, bits - 1) is none }
}

test "so is that of a sum or a difference" (a: Sample, operator: Operator, b: Sample) {
  sum = model.sum_of(a, operator, b) else return
  value = full_value(sum) else return
  expect evaluate(sum, value.bit_length()) == value
  if value.bit_length() > 1 { expect evaluate(sum, value.bit_length() - 1) is none }
}

type Zeros = Int where 1 <= it <= 1000
type Step = add | add_to | multiply | raise

// Each sum has a bound on its length, which may be far too low, as it comes from rounded numbers.
test "terms that cancel aren't written out, whatever is made of what's left" (
  zeros: Zeros,
  steps: [(Sample, Step); 3],
) {
  left_over = settled("10^{zeros}")
  huge = settled("10^10^100")
  with_huge: Expression = :sum(Sum(huge, :plus, left_over, 0))
  var expression: Expression = :sum(Sum(with_huge, :minus, huge, 3 * zeros))
  for (sample, step) in steps {
    other: Expression = :sum(Sum(sample.expression(), :plus, settled("1"), 0))
    expression = match step {
      :add => :sum(Sum(expression, :plus, other, 0))
      :add_to => :sum(Sum(other, :plus, expression, 0))
      :multiply => :product(expression, other)
      :raise => :power(expression, other)
    }

    expect evaluate(expression, 3 * zeros) is none
  }
}

test "a tower is given up on" {
  expect evaluate(settled("9^9^9^9"), 1000) is none
  expect evaluate(settled("2^2^64"), 1000) is none
}

type Base = Int where 2 <= it <= 1000
type LongExponent = Int where 64 <= it <= 1_000_000_000

// Writing out a power of a billion bits would run the test out of steps.
test "nothing is written out on either side of an exponent that's too large for any number" (
  base: Base,
  exponent: LongExponent,
) {
  long = "({base}^{exponent})"
  max_bits = 1_000_000_000_000
  expect evaluate(settled("{base}^{long}"), max_bits) is none
  expect evaluate(settled("{long}^{long}"), max_bits) is none
  expect evaluate(settled("1^{long}"), max_bits) == nat(1)
  expect evaluate(settled("0^{long}"), max_bits) == nat(0)
}

test "a zero or a one brings any tower down" {
  expect evaluate(settled("0 * 9^9^9^9"), 8) == nat(0)
  expect evaluate(settled("9^9^9^9 * 0"), 8) == nat(0)
  expect evaluate(settled("0^9^9^9^9"), 8) == nat(0)
  expect evaluate(settled("1^9^9^9^9"), 8) == nat(1)
  expect evaluate(settled("(9^9^9^9)^0"), 8) == nat(1)
  expect evaluate(settled("7^1^9^9^9^9"), 8) == nat(7)
  expect evaluate(settled("0^0"), 8) == nat(1)
}
