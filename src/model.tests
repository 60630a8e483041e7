// Small expressions for generated tests, and their full values by plain arithmetic.
import big { Nat }
import ./expression { Expression, Operator, Sum }
import ./parser
import ./plan
import ./settle { settle }

// These are rich in the factors of ten, and in numbers just beside a power of ten.
const awkward_numbers = [0, 1, 2, 4, 5, 8, 10, 20, 25, 50, 99, 100, 101, 125, 999, 1000, 1024]

type AwkwardIndex = Int where 0 <= it < awkward_numbers.size
type Short = Int where 0 <= it <= 12

pub type Sample =
  | awkward(AwkwardIndex)
  | short(Short)
  | long(u64)
  | product(Sample, Sample)
  | power(Sample, Sample)
  | modest_power(Sample, u8)

pub fn settled(text: Str) -> Expression {
  formula = parser.parse(text)
  settle(formula, plan.thorough(formula, 20, 1_000_000))
}

fn number(n: u64) -> Expression { :number(Nat.from_u64(n)) }

pub fn Sample.expression(self) -> Expression {
  match self {
    :awkward(index) => number(u64(awkward_numbers[index]))
    :short(n) => number(u64(n))
    :long(n) => number(n)
    :product(left, right) => :product(left.expression(), right.expression())
    :power(base, exponent) => :power(base.expression(), exponent.expression())
    :modest_power(base, exponent) => :power(base.expression(), number(exponent))
  }
}

// Returns none if some power in the expression could have more than 100,000 bits.
pub fn full_value(expression: Expression) -> Nat? {
  match expression {
    :number(n) => n
    :sum(sum) => {
      (left, right) = (try full_value(sum.left), try full_value(sum.right))
      if sum.operator is :plus { left.add(right) } else { left.checked_sub(right) }
    }
    :product(left, right) => (try full_value(left)).mul(try full_value(right))
    :power(base, exponent) => {
      base_value = try full_value(base)
      times = try (try full_value(exponent)).to_u64()
      if times > 100_000 or Int(times) * base_value.bit_length() > 100_000 { return none }
      base_value.pow(Int(times))
    }
  }
}

// Joins two samples into a sum or a difference, if that's positive.
pub fn sum_of(a: Sample, operator: Operator, b: Sample) -> Expression? {
  (left, right) = (try full_value(a.expression()), try full_value(b.expression()))
  total = if operator is :plus { left.add(right) } else { try left.checked_sub(right) }
  if total.is_zero() { return none }

  :sum(Sum(a.expression(), operator, b.expression(), total.bit_length() - 1))
}
