// Reads an expression from text.
//
//     sum     = product { ("+" | "-" | "−") product }
//     product = tower { ("*" | "×") tower }
//     tower   = operand [ "^" tower ]
//     operand = digits | "(" sum ")"
import big { Nat }
import scan { Scanner }
import system
import ./formula { Formula }

const digits = ascii_set("0123456789")

pub fn parse(text: Str) -> Formula {
  var input = scan.new(text)
  formula = parse_sum(edit input)
  if input.skip_to_token() is not none { fail input.error("expected +, -, * or ^") }

  formula
}

fn parse_sum(edit input: Scanner) -> Formula {
  var sum = parse_product(edit input)
  while eat_plus_or_minus(edit input) is some(offset) {
    term = parse_product(edit input)
    sum = if input.text[offset] == '+' { :sum(sum, term) } else { :difference(sum, term, offset) }
  }

  sum
}

// This is inline so that a bracket takes less stack, as an argument can open 131,000 of them.
inline fn parse_product(edit input: Scanner) -> Formula {
  var product = parse_tower(edit input)
  while eat_times(edit input) { product = :product(product, parse_tower(edit input)) }
  product
}

fn parse_tower(edit input: Scanner) -> Formula {
  base = parse_operand(edit input)
  if input.eat_token("^") { :power(base, parse_tower(edit input)) } else { base }
}

fn parse_operand(edit input: Scanner) -> Formula {
  if input.eat_token("(") {
    inner = parse_sum(edit input)
    if not input.eat_token(")") { fail input.error("expected +, -, *, ^ or )") }
    return inner
  }

  number = Nat.parse_decimal(input.eat_word(digits), system.no_limit)
    else fail input.error("expected a whole number or (")

  :number(number)
}

// Returns the offset at which the sign begins.
fn eat_plus_or_minus(edit input: Scanner) -> Size? {
  _ = input.skip_to_token()
  offset = input.offset()
  if input.eat("+") or input.eat("-") or input.eat("−") { offset } else { none }
}

fn eat_times(edit input: Scanner) -> Bool { input.eat_token("*") or input.eat_token("×") }
