import ./expression { Operator }
import ./model { Sample, full_value, settled }

// Almost nothing is exact with this, so that small numbers take the same paths as enormous ones.
fn inexact(precision: DigitCount) -> Effort {
  Effort { precision, line: Line { digits: 1 }, max_exponent_digits: 1000 }
}

fn Estimate.has(self, n: big.Integer) -> Bool {
  :within(interval) = self else return false
  number = if n.negative { Sparse(n.magnitude).negated() } else { Sparse(n.magnitude) }
  not number.is_below(interval.low) and not interval.high.is_below(number)
}

type FewDigits = Int where 1 <= it <= 40

test "the full numbers lie between the bounds" (
  a: Sample,
  b: Sample,
  precision: FewDigits,
  is_rough: Bool,
) {
  effort = Effort { ..inexact(precision), is_rough }
  x = (full_value(a.expression()) else return).to_integer()
  y = (full_value(b.expression()) else return).to_integer()
  left = of_product(a.expression(), inexact(precision))
  right = of_product(b.expression(), inexact(precision))
  expect left.has(x) and left.plus(right, effort).has(x.add(y))
  expect left.minus(right, effort) is some(difference) and difference.has(x.sub(y))
  expect left.times(right, precision).has(x.mul(y))
  expect left.raised(settled("3"), inexact(precision)).has(x.pow(3))
}

test "a sum is estimated as a factor and as a base" (
  a: Sample,
  operator: Operator,
  b: Sample,
  factor: Sample,
  precision: FewDigits,
) {
  sum = model.sum_of(a, operator, b) else return
  expression: Expression = :product(:power(:product(factor.expression(), sum), settled("3")), sum)
  value = full_value(expression) else return
  expect of(expression, inexact(precision)).has(value.to_integer())
}

fn estimated(text: Str) -> Estimate { of_product(settled(text), inexact(30)) }

fn first_of(bound: Sparse) -> Text {
  "{interval.leading(bound, 20).first.decimal().first_bytes(20)} of {bound.length()}"
}

test "a long exponent gives the same digits as it would in a plain power" {
  effort = inexact(30)
  for exponent in ["10^18", "10^40"] {
    base = of_product(settled("7^10^12"), effort.magnified_by(nat(10).pow(40)))
    :within(raised) = base.raised(settled(exponent), effort) else panic("it isn't tall")
    plain = first_of(estimated("(7^10^12)^{exponent}").low())
    expect first_of(raised.low) == plain and first_of(raised.high) == plain
  }
}

test "a tall tower outweighs one that isn't, and can't be taken from anything" {
  for tower in ["9^9^9^9", "3*10^10^10^10"] {
    tall = estimated(tower)
    expect estimated("7^10^800").is_surely_below(tall.low())
    expect tall.minus(estimated("7^10^800"), inexact(30)) is some(rest) and rest.low().sign() > 0
    expect estimated("5").minus(tall, inexact(30)) is none and tall.minus(tall, inexact(30)) is none
  }
}

test "a zero or a one brings a tall estimate down" {
  tall = estimated("9^9^9^9")
  expect tall.times(estimated("0"), 30).has(big.Integer.from_int(0))
  expect tall.raised(settled("0"), inexact(30)).has(big.Integer.from_int(1))
  expect estimated("1").raised(settled("9^9^9^9"), inexact(30)).has(big.Integer.from_int(1))
}
