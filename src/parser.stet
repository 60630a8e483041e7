// Reads an expression from text.
//
//     sum     = product { ("+" | "-" | "−" | "–") product }
//     product = tower { ("*" | "×") tower }
//     tower   = operand [ "^" tower ]
//     operand = number | "(" sum ")"
//     number  = digits { "," digits }
import big { Nat }
import scan { Scanner }
import system
import ./formula { Formula }

const digits = ascii_set("0123456789")
const minus_signs = ["-", "\u{2212}", "\u{2013}"]          // a hyphen, a true minus and an en dash
const printed_spaces = ["\u{a0}", "\u{2009}", "\u{202f}"]  // no-break, thin and narrow no-break

pub fn parse(text: Str) -> Formula {
  var input = scan.new(text)
  formula = parse_sum(edit input)
  skip_spaces(edit input)
  if not input.is_at_end() { fail input.error("expected +, -, * or ^") }

  formula
}

fn parse_sum(edit input: Scanner) -> Formula {
  var sum = parse_product(edit input)
  while eat_plus_or_minus(edit input) is some(offset) {
    term = parse_product(edit input)
    sum = if input.text[offset] == '+' { :sum(sum, term) } else { :difference(sum, term, offset) }
  }

  sum
}

// This is inline so that a bracket takes less stack, as an argument can open 131,000 of them.
inline fn parse_product(edit input: Scanner) -> Formula {
  var product = parse_tower(edit input)
  while eat_times(edit input) { product = :product(product, parse_tower(edit input)) }
  product
}

fn parse_tower(edit input: Scanner) -> Formula {
  base = parse_operand(edit input)
  if eat_sign(edit input, "^") { :power(base, parse_tower(edit input)) } else { base }
}

fn parse_operand(edit input: Scanner) -> Formula {
  if eat_sign(edit input, "(") {
    inner = parse_sum(edit input)
    if not eat_sign(edit input, ")") { fail input.error("expected +, -, *, ^ or )") }
    return inner
  }

  :number(parse_number(edit input))
}

fn parse_number(edit input: Scanner) -> Nat {
  skip_spaces(edit input)
  start = input.offset()
  while not input.eat_while(digits).is_empty() and input.rest.bytes is [',', '0'..='9', ..] {
    _ = input.eat(",")
  }

  groups = input.text_since(start).split(',').list()
  count = groups_in_number(groups)
  if count < groups.size {
    comma = start + groups[..count].join(",").size
    fail input.error_at(comma, "expected commas that group a whole number, as in 1,000,000")
  }

  Nat.parse_decimal(groups.join(""), system.no_limit)
    else fail input.error("expected a whole number or (")
}

// Whether the first `count` groups make one whole number. Those after the first may go in threes,
// in India's twos before a three (12,34,567), or all in a wider size (1,0000,0000).
spec fn are_one_number(groups: [Str], count: Int) -> Bool {
  if count <= 1 or count > groups.size { return count <= 1 }

  width = groups[1].size
  in_threes = every at in 1..count { groups[at].size == 3 }
  in_twos = groups[count - 1].size == 3 and every at in 1..count - 1 { groups[at].size == 2 }
  in_wider = count >= 3 and width > 3 and every at in 1..count { groups[at].size == width }
  (in_threes or in_twos or in_wider) and groups[0].size <= width and not groups[0].starts_with("0")
}

// How many of the groups, from the first, a mathematician would read as one whole number.
fn groups_in_number(groups: [Str]) -> Size {
  claim are_one_number(groups, result)
  claim every count in result + 1..=groups.size { not are_one_number(groups, count) }

  [first, second, ..] = groups else return groups.size
  width = second.size
  if first.size > width or first.starts_with("0") { return 1 }

  var end = 2
  while end < groups.size and groups[end].size == width { end += 1 }
  match width {
    2 if end < groups.size and groups[end].size == 3 => end + 1
    3 => end
    _ if width > 3 and end >= 3 => end  // With no second comma, 3,1416 is a decimal fraction.
    else => 1
  }
}

// Returns the offset at which the sign begins.
fn eat_plus_or_minus(edit input: Scanner) -> Size? {
  skip_spaces(edit input)
  offset = input.offset()
  if input.eat("+") or minus_signs.any(sign => input.eat(sign)) { offset } else { none }
}

fn eat_times(edit input: Scanner) -> Bool { eat_sign(edit input, "*") or eat_sign(edit input, "×") }

fn eat_sign(edit input: Scanner, sign: Str) -> Bool {
  skip_spaces(edit input)
  input.eat(sign)
}

// The scanner itself only knows ASCII's spaces.
fn skip_spaces(edit input: Scanner) {
  while input.skip_to_token() is not none and printed_spaces.any(space => input.eat(space)) {}
}
