fn number(n: u64) -> Formula { :number(Nat.from_u64(n)) }

test "a tower is worked out from the top" {
  expect parse("2^3^4") == :power(number(2), :power(number(3), number(4)))
  expect parse("(2^3)^4") == :power(:power(number(2), number(3)), number(4))
}

test "powers come before products" {
  expect parse("2*3^4") == :product(number(2), :power(number(3), number(4)))
  expect parse("2^3*4") == :product(:power(number(2), number(3)), number(4))
  expect parse("2^(3*4)") == :power(number(2), :product(number(3), number(4)))
}

test "sums and differences come after products, and go from left to right" {
  expect parse("2^3-1") == :difference(:power(number(2), number(3)), number(1), 3)
  expect parse("1+2*3") == :sum(number(1), :product(number(2), number(3)))
  expect parse("10-3 - 2") == :difference(:difference(number(10), number(3), 2), number(2), 5)
  expect parse("5-3+1") == :sum(:difference(number(5), number(3), 1), number(1))
}

test "the printed signs multiply and subtract" {
  expect parse("7\u{2212}2\u{d7}3") == :difference(number(7), :product(number(2), number(3)), 1)
}

test "spaces and leading zeros change nothing" {
  expect parse(" ( 007 ^\t2 ) * 3\n") == parse("7^2*3")
}

test "a number may be of any length" {
  expect parse("1" + "0".repeat(6000)) == :number(Nat.from_u64(10).pow(6000))
}

fn refusal(text: Str) -> Text {
  _ = parse(text) catch e { return "{e.column}: {e.message}" }
  "accepted"
}

test "anything else is refused, at the place where it goes wrong" {
  expect refusal("") == "1: expected a whole number or ("
  expect refusal("2^") == "3: expected a whole number or ("
  expect refusal("2^-1") == "3: expected a whole number or ("
  expect refusal("2^^3") == "3: expected a whole number or ("
  expect refusal("()") == "2: expected a whole number or ("
  expect refusal("(2*3") == "5: expected +, -, *, ^ or )"
  expect refusal("2)") == "2: expected +, -, * or ^"
  expect refusal("3--2") == "3: expected a whole number or ("
  expect refusal("+2") == "1: expected a whole number or ("
  expect refusal("2+") == "3: expected a whole number or ("
  expect refusal("1.5") == "2: expected +, -, * or ^"
  expect refusal("1 000") == "3: expected +, -, * or ^"
  expect refusal("2(3)") == "2: expected +, -, * or ^"
  expect refusal("2x3") == "2: expected +, -, * or ^"
  expect refusal("2×3÷4") == "4: expected +, -, * or ^"
  expect refusal("3\u{2014}2") == "2: expected +, -, * or ^"
  expect refusal("−1") == "1: expected a whole number or ("
}

test "a comma that isn't between two digits is refused at that comma" {
  expect refusal(",7") == "1: expected a whole number or ("
  expect refusal("2^,100") == "3: expected a whole number or ("
  expect refusal("7,") == "2: expected +, -, * or ^"
  expect refusal("1, 000") == "2: expected +, -, * or ^"
  expect refusal("1 ,000") == "3: expected +, -, * or ^"
  expect refusal("1,,000") == "2: expected +, -, * or ^"
  expect refusal("(1),000") == "4: expected +, -, * or ^"
  expect refusal("(1,000,)") == "7: expected +, -, *, ^ or )"
}

test "commas that group digits change nothing, wherever the number stands" {
  grouped = each("1,000", "999,000,001", "6,022", "12,34,567", "1,0000,0000")
  text = "{grouped}^{grouped} * ( {grouped}+1000)"
  expect parse(text) == parse(text.replace(",", ""))
}

const ungrouped = "expected commas that group a whole number, as in 1,000,000"

test "a decimal fraction, a list or a slip is never taken for a whole number" {
  expect refusal(each("1,5", "6,02×10^23", "0,500", "3,1416", "2,3,5")) == "2: {ungrouped}"
  expect refusal("007,000") == "4: {ungrouped}"
  expect refusal(each("1234,567", "4^ 0,5", "1000,000,000")) == "5: {ungrouped}"
  expect refusal(each("1,000,00", "1,000,0000", "1,000,5,000")) == "6: {ungrouped}"
}

fn is_whole_number(text: Str) -> Bool {
  sizes = text.split(',').map(group => group.size)
  [first, second, ..] = sizes else return true
  rest = sizes[1..]
  is_even = rest.min() == rest.max() and (second == 3 or (second > 3 and rest.size >= 2))
  is_indian = rest.last() == 3 and rest[..rest.size - 1].all(size => size == 2)
  (is_even or is_indian) and first <= second and not text.starts_with("0")
}

type Leading = Int where 1 <= it <= 999
type MoreGroups = Int where 2 <= it <= 30

test "no number in threes is read once a group after its second has lost a digit" (
  first: Leading,
  count: MoreGroups,
) {
  for before in 1..count {
    start = "{first}{",034".repeat(before)}"
    text = "{start},34{",895".repeat(count - before - 1)}"
    expect refusal(text) == "{start.size + 1}: {ungrouped}"
  }
}

test "every short grouping is read, or refused after the longest start that can be" {
  var text: Text = each("0", "00", "012", "1", "12", "123", "1234", "12345")
  var readable = text.size
  for _ in 0..each(1..=4) {
    text.add(",{"67890"[..each(1..=5)]}")
    if is_whole_number(text) { readable = text.size }
  }

  if readable == text.size {
    expect written(parse(text)) == text.replace(",", "")
  } else {
    expect refusal(text) == "{readable + 1}: {ungrouped}"
  }
}

fn written(formula: Formula) -> Text {
  match formula {
    :number(n) => n.decimal()
    :sum(left, right) => "({written(left)}+{written(right)})"
    :difference(left, right, _) => "({written(left)}-{written(right)})"
    :product(left, right) => "({written(left)}*{written(right)})"
    :power(base, exponent) => "({written(base)}^{written(exponent)})"
  }
}

test "an expression reads back as it was written" (formula: Formula) {
  // Brackets make the text unique to the formula, apart from its offsets, which were drawn at
  // random.
  expect written(parse(written(formula))) == written(formula)
}

// Reads an expression from the outside in, by splitting it at the operator that's worked out last.
fn read_by_splitting(spaced: Str, spaced_offset: Size = 0) -> Formula? {
  text = spaced.trim()
  offset = spaced_offset + spaced.size - spaced.trim_start().size
  if text.to_u64() is some(n) { return number(n) }

  at = outside_brackets(text, "+-").last()
    else outside_brackets(text, "*").last()
    else outside_brackets(text, "^").first()
    else return read_by_splitting(try (try text.strip_prefix("(")).strip_suffix(")"), offset + 1)

  left = try read_by_splitting(text[..at], offset)
  right = try read_by_splitting(text[at + 1..], offset + at + 1)
  match text[at] {
    '+' => :sum(left, right)
    '-' => :difference(left, right, offset + at)
    '*' => :product(left, right)
    else => :power(left, right)
  }
}

fn outside_brackets(text: Str, operators: Str) -> List<Int> {
  var positions = List<Int>()
  for at, byte in text.bytes {
    if operators.bytes.has(byte) and open_brackets(text[..at]) == 0 { positions.push(at) }
  }

  positions
}

fn open_brackets(text: Str) -> Int { text.count("(") - text.count(")") }

fn can_be_finished(start: Str) -> Bool {
  closing = ")".repeat(max(open_brackets(start), 0))
  ["", "1"].any(operand => read_by_splitting(start + operand + closing) is not none)
}

const printed_signs: List<(Text, Text)> = [
  ("×", "*"),
  ("\u{2212}", "-"),
  ("\u{2013}", "-"),
  ("\u{a0}", " "),
  ("\u{2009}", " "),
  ("\u{202f}", " "),
]

// Spaces pad each plain sign to the size of the printed one, so that offsets stay the same.
fn with_plain_signs(text: Str) -> Text {
  var plain: Text = text
  for (printed, sign) in printed_signs {
    plain = plain.replace(printed, sign.pad_end(printed.size))
  }

  plain
}

// Tries every text of digits and `symbols` that begins with `start`, until it has gone wrong or is
// `longest` characters long.
fn try_every_text(start: Str, symbols: Str, longest: Size) {
  plain = with_plain_signs(start)
  length = start.char_count()
  found: Formula? = parse(start) catch e {
    if not can_be_finished(plain) {
      expect start[e.offset..].char_count() == 1
      return
    }

    expect e.offset == start.size
    none
  }

  expect found == read_by_splitting(plain)
  if length == longest { return }

  // A digit shows its position, so that no two operands are alike.
  for next in "{length}{symbols}".chars { try_every_text("{start}{next}", symbols, longest) }
}

test "every short text is read as a mathematician would, or refused where it goes wrong" {
  try_every_text("", "+-*^() ", 8)
}

test "so is every short text that mixes printed signs with plain ones" {
  try_every_text("", "+-−*×^() ", 7)
}

test "so is every short text with an en dash and an article's spaces" {
  try_every_text("", "+\u{2013}×^() \u{a0}\u{2009}\u{202f}", 5)
}

test "no other character beyond ASCII is read, as a sign or as a space" {
  for code in 0x80..=0xffff {
    character = "{Char.of(u32(code)) else continue}"
    is_read = ["3{character}2", "3{character}+2"].any(text => refusal(text) == "accepted")
    expect is_read == printed_signs.any(((printed, _)) => printed == character)
  }
}
