fn number(n: u64) -> Expression { :number(Nat.from_u64(n)) }

test "a tower is worked out from the top" {
  expect parse("2^3^4") == :power(number(2), :power(number(3), number(4)))
  expect parse("(2^3)^4") == :power(:power(number(2), number(3)), number(4))
}

test "powers come before products" {
  expect parse("2*3^4") == :product(number(2), :power(number(3), number(4)))
  expect parse("2^3*4") == :product(:power(number(2), number(3)), number(4))
  expect parse("2^(3*4)") == :power(number(2), :product(number(3), number(4)))
}

test "spaces and leading zeros change nothing" {
  expect parse(" ( 007 ^\t2 ) * 3\n") == parse("7^2*3")
}

test "a number may be of any length" {
  expect parse("1" + "0".repeat(6000)) == :number(Nat.from_u64(10).pow(6000))
}

fn refusal(text: Str) -> Text {
  _ = parse(text) catch e { return "{e.column}: {e.message}" }
  "accepted"
}

test "anything else is refused, at the place where it goes wrong" {
  expect refusal("") == "1: expected a whole number or ("
  expect refusal("2^") == "3: expected a whole number or ("
  expect refusal("2^-1") == "3: expected a whole number or ("
  expect refusal("2^^3") == "3: expected a whole number or ("
  expect refusal("()") == "2: expected a whole number or ("
  expect refusal("(2*3") == "5: expected *, ^ or )"
  expect refusal("2)") == "2: expected * or ^"
  expect refusal("2+3") == "2: expected * or ^"
  expect refusal("1.5") == "2: expected * or ^"
  expect refusal("1 000") == "3: expected * or ^"
  expect refusal("2(3)") == "2: expected * or ^"
  expect refusal("2×3") == "2: expected * or ^"
}

fn written(expression: Expression) -> Text {
  match expression {
    :number(n) => n.decimal()
    :product(left, right) => "({written(left)}*{written(right)})"
    :power(base, exponent) => "({written(base)}^{written(exponent)})"
  }
}

test "an expression reads back as it was written" (expression: Expression) {
  expect parse(written(expression)) == expression
}
