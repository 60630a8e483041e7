import ./model { settled }

fn summary(text: Str, count: DigitCount = 5, max_exponent_digits: DigitCount = 100_000) -> Text {
  plan = Plan { route: :few_terms, whole_digits: count, max_exponent_digits }
  finding = find(settled(text), count, plan)
  expect find(settled(text), count, Plan { ..plan, route: :many_terms }) == finding
  match finding {
    :found(found) => "{found.digits} of {found.length?.decimal() else "too many"}"
    :too_tall => "too tall"
    :too_close(_) => "too close"
  }
}

type Zeros = Int where 0 <= it <= 12
type Digit = Int where 0 <= it <= 10
type FewDigits = Int where 1 <= it <= 30
data Term { is_negative: Bool, coefficient: Digit, zeros: Zeros, is_far: Bool }

// Far terms are a trillion places up. With only 100 places, the same digits can be written out.
test "multiples of powers of ten are exact, whatever carries or borrows" (
  terms: [Term; 6],
  count: FewDigits,
) {
  var added = "0", taken = "", total = big.Integer.from_int(0)
  for term in terms {
    text = "{term.coefficient}*10^{term.zeros + if term.is_far { 1_000_000_000_000 } else { 0 }}"
    value = nat(term.coefficient).mul(nat(10).pow(term.zeros + if term.is_far { 100 } else { 0 }))
    if term.is_negative { taken.add("-{text}") } else { added.add("+{text}") }
    total = if term.is_negative {
      total.sub(value.to_integer())
    } else {
      total.add(value.to_integer())
    }
  }

  if total.negative {
    expect settled(added + taken) fails :negative(_)
    return
  }

  written = total.decimal()
  length = if written.size > 50 { written.size - 100 + 1_000_000_000_000 } else { written.size }
  expect summary(added + taken, count) == "{written.first_bytes(count)} of {length}"
}

test "a borrow or a carry shows through a product or a power" {
  expect summary("5*10^10^12+5*10^10^12") == "10000 of 1000000000002"
  expect summary("10^10^12-7^10^9+5") == "99999 of 1000000000000"
  expect summary("2^10^12*(10^10^12-1)*5^10^12") == "99999 of 2000000000000"
  expect summary("(10^10^12-1)^1000") == "99999 of 1000000000000000"
  expect summary("(10^10^12-1)^10^20") == "99999 of 1{"0".repeat(32)}"
  expect summary("(10^10^12+1)^10^20") == "10000 of 1{"0".repeat(31)}1"
}

test "a thousand digits may cancel, with nearly a thousand nines after those asked for" {
  // 7^10^7 has 8,450,981 digits, which is 1,000 more than these sums have.
  expect summary("(10^1004-1)*10^8448977+7^10^7-7^10^7") == "99999 of 8449981"
  expect summary("(10^1004+1)*10^8448976+7^10^7-7^10^7") == "10000 of 8449981"
  expect summary("(10^2004-1)*10^8447977+7^10^7-7^10^7") == "too close"
}

test "a short number borrows from a tower of tens, or leaves its beginning alone" {
  expect summary("10^10^10^10-1") == "99999 of too many"
  expect summary("1+3*10^10^10^10") == "30000 of too many"
  expect summary("3*10^10^10^10+5-7") == "29999 of too many"
  expect summary("3*10^10^10^10-7+7") == "30000 of too many"
  expect summary("7^10^12*10^10^10^10-9^99999") == "18064 of too many"
  expect summary("(10^3000+1)^10^12*10^10^10^10-1") == "10000 of too many"
  expect summary("2^(9^9^9^9-1)*3*5^(9^9^9^9-1)-1") == "29999 of too many"
  expect summary("2^9^9^9*(10^10^12-1)*5^9^9^9") == "99999 of too many"
}

type Limit = Int where 20 <= it <= 300
type Lead = Int where 1 <= it <= 9
type Base = Int where 2 <= it <= 10

// The towers are the lowest that are too tall, and the other term goes up to 10^10^(limit - 1).
test "a number within the limit can only borrow from a tower of tens" (
  limit: Limit,
  lead: Lead,
  base: Base,
  count: FewDigits,
) {
  kept = "{lead}".pad_end(count, '0')
  borrowed = "{lead - 1}".trim_prefix("0").pad_end(count, '9')
  for tens in ["10^10^{limit}", "(10^10^{limit - 1})^10", "2^10^{limit}*5^10^{limit}"] {
    for term in ["10^10^{limit - 1}", "{base}^10^{limit - 1}"] {
      expect summary("{lead}*{tens}+{term}", count, limit) == "{kept} of too many"
      expect summary("{term}+{lead}*{tens}", count, limit) == "{kept} of too many"
      expect summary("{lead}*{tens}-{term}", count, limit) == "{borrowed} of too many"
    }
  }
}

test "a borrow stops at the end of a long sum that multiplies a tower of tens" {
  expect summary("(10^10^12+7^10^9)*10^10^10^10-1") == "10000 of too many"
}

type Exponent = Int where 0 <= it <= 30

test "a tower keeps its first digits if a long sum in it is only a hair from a round number" (
  lead: Lead,
  is_above: Bool,
  zeros: Exponent,
) {
  for hair in ["1", "7^10^9"] {
    tower = "{lead}*(10^10^40{if is_above { "+" } else { "-" }}{hair})^10^{zeros}*10^10^10^10"
    alone = summary(tower)
    expect alone.ends_with("of too many")
    expect summary("{tower}+1") == alone and summary("{tower}-1") == alone
  }
}

test "terms that a rough try can't cancel leave a tower of tens its beginning" {
  term = "3^99999*10^10^12"
  expect summary("({term}+2*10^10^9-{term})*10^10^10^10") == "20000 of too many"
}

test "any other tall term makes a sum too tall, unless something brings it down" {
  for text in ["9^9^9^9+1", "2*(9^9^9^9-1)", "(7^10^12+1)^9^9^9", "2^9^9^9+5^9^9^9"] {
    expect summary(text) == "too tall"
  }

  expect summary("0*(9^9^9^9+1)+7^10^12") == "18064 of 845098040015"
  expect summary("(9^9^9^9+1)^0*7^10^12+1^(9^9^9^9-1)") == "18064 of 845098040015"
}

test "the limit applies to each term, and to exponents that are nested around a sum" {
  expect summary("9^9^9-1", 5, 9) == "42812 of 369693100"
  expect summary("9^9^9-1", 5, 8) == "too tall"
  expect summary("10^10^7-9^99999", 5, 7) == "99999 of too many"
  expect summary("(7^10^7+1)^10^5", 5, 13) == "18064 of 845098040015"
  expect summary("(7^10^7+1)^10^5", 5, 12) == "too tall"
}
