import ./digits { DigitCount }
import ./exact
import ./parser
import ./shortness { Line }

fn thoroughly(formula: Formula, max_exponent_digits: DigitCount) -> Expression {
  settle(formula, plan.thorough(formula, 20, max_exponent_digits))
}

// Makes one pass, with a lower line between short and long.
fn if_clear(formula: Formula, pass: Pass, lowest_line: Line) -> Expression? {
  lowered = Plan { route: :many_terms, whole_digits: 20, max_exponent_digits: 20, lowest_line }
  make_pass(formula, lowered, pass) catch :unclear(_) { none }
}

fn outcome(text: Str, max_exponent_digits: DigitCount = 1_000_000) -> Text {
  expression = thoroughly(parser.parse(text), max_exponent_digits) catch Refusal(refusal) {
    return match refusal {
      :negative(offset) => "negative at {offset}"
      :unclear(offset) => "unclear at {offset}"
    }
  }

  exact.evaluate(expression, 1000)?.decimal() else "long"
}

// Adds and subtracts with signs, and notes where each subtraction goes below zero.
fn full_value(formula: Formula, edit negatives: List<Size>) -> big.Integer? {
  match formula {
    :number(n) => n.to_integer()
    :sum(a, b) => (try full_value(a, edit negatives)).add(try full_value(b, edit negatives))
    :product(a, b) => (try full_value(a, edit negatives)).mul(try full_value(b, edit negatives))
    :difference(a, b, offset) => {
      value = (try full_value(a, edit negatives)).sub(try full_value(b, edit negatives))
      if value.negative { negatives.push(offset) }
      value
    }
    :power(a, b) => {
      base = try full_value(a, edit negatives)
      times = try (try full_value(b, edit negatives)).to_int()
      if 0 <= times <= 100 and base.magnitude.bit_length() <= 1000 { base.pow(times) } else { none }
    }
  }
}

test "a formula keeps its value, or is refused at its first negative" (formula: Formula) {
  var negatives = List<Size>()
  value = full_value(formula, edit negatives) else return
  if negatives.first() is some(offset) {
    expect thoroughly(formula, 1000) fails :negative(found) and found == offset
  } else {
    expect exact.evaluate(thoroughly(formula, 1000), 1_000_000) == value.magnitude
  }
}

test "a negative is refused wherever it stands" {
  expect outcome("0*(1-2)") == "negative at 4"
  expect outcome("(1-2)^0") == "negative at 2"
  expect outcome("1^(1-2)") == "negative at 4"
  expect outcome("1-(2-3)") == "negative at 4"
  expect outcome("(1-2)^(3-4)") == "negative at 2"
  expect outcome("10^10^12-(10^10^12+1)") == "negative at 8"
  expect outcome("7^10^100-9^9^9^9") == "negative at 8"
}

test "powers of ten cancel exactly" {
  expect outcome("10^10^12-(10^10^12-7)") == "7"
  expect outcome("2^10^99*5^10^99-1-(10^10^99-1)") == "0"
  expect outcome("(10^10^12+1)*(10^10^12+2)-100^10^12-3*10^10^12") == "2"
  expect outcome("(9*10^10^12+10^10^12)*9^9999+1-9^9999*10^(10^12+1)") == "1"
}

// These exponents come from the continued fraction of log(3) / log(2).
test "two powers that begin alike are told apart" {
  threes = "3^286560769313560287561459075090682347932648071786258"
  twos = "2^454188073539798867426741988639707958628606188475015"
  expect outcome("{threes}-{twos}") == "long"
  expect outcome("{twos}-{threes}") == "negative at {twos.size}"
}

test "a thousand leading digits may cancel" {
  expect outcome("(10^1000+1)*7^10^12-10^1000*7^10^12") == "long"
  expect outcome("(10^1000-1)*7^10^12-10^1000*7^10^12") == "negative at 19"
  expect outcome("(7^10^12*(10^999+1)+1)^10^99-(7^10^12*10^999+1)^10^99") == "long"
  expect outcome("7^10^12+1-7^10^12") == "unclear at 9"
}

test "one can be taken from a number that's only just long" {
  expect outcome("(10^1111113+10^10+10^20+10^30+10^40+10^50+10^60+10^70+10^80)*1-1") == "long"
}

test "what's left of many terms is written out if it's short, as it is of few" {
  many = "10^10^12+1+1+1+1+1+1+1+3^99999-10^10^12"
  expect thoroughly(parser.parse(many), 20) == :number(nat(3).pow(99999).add(nat(7)))
}

test "a rough pass leaves no sum that the next one would write out" {
  line = Line { digits: 10_000 }
  huge = each("0", "10^10^12")
  for zeros in 11_090..11_250 by 5 {
    formula = parser.parse("{huge}+10^{zeros}+1+3^{zeros * 2095 / 1000}-{huge}")
    exactly = if_clear(formula, :quick, line) else panic("every term is exact")
    rough = if_clear(formula, :rough, line) else continue
    expect rough.holds_a_sum() == exactly.holds_a_sum()
  }
}

type Factor = Int where 1 <= it <= 1000

// With a lower line between short and long, every length around it can be tried.
test "a difference in which nothing cancels is settled at any length" (factor: Factor) {
  for zeros in 280..400 {
    text = "(10^{zeros}+10^10+10^20+10^30+10^40+10^50+10^60+10^70+10^80)*{factor}-1"
    expect if_clear(parser.parse(text), :quick, Line { digits: 300 }) is not none
  }
}

test "a tall tower outweighs a short number, whatever the limit" {
  for limit in [1, 8, 1_000_000, 1_000_000_000_000] {
    expect outcome("9^9^9^9^9-9^999", limit) == "long"
    expect outcome("2^(3*(9^9^9^9^9-1)-1)-(1+1)", limit) == "long"
    expect outcome("2^100-(2^100-5)", limit) == "5"
  }
}

test "a tall tower can only be taken from itself" {
  expect outcome("9^9^9^9-9^9^9^9") == "0"
  expect outcome("1+(9^9^9^9-8^8^8^8)*0") == "unclear at 10"
}

// Estimating each base afresh for its exponent would take a step for each pair of levels.
test "nested powers that begin alike are given up on in one descent" {
  squares = "{"(".repeat(300)}7^10^12{"^2-2)".repeat(300)}"
  expect outcome("{squares}-({squares}+1)") == "unclear at {squares.size}"
}
