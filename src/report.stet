// Words all that can be established about a number.
import big { Nat }
import ./answer
import ./digits { DigitCount }
import ./ending
import ./exact
import ./expression { Expression }
import ./formula { Formula }
import ./naturals { is_one }
import ./plan { Plan }
import ./settle
import ./search { Finding }

// A length can itself run to pages. Past this many digits, only its two ends are shown.
const longest_length = 50
const length_end_digits = 20

const too_close = "unknown, as it's too close to call"

pub data Request {
  first: DigitCount,
  last: DigitCount,
  max_exponent_digits: DigitCount,
  full_length: Bool,
}

pub fn describe(formula: Formula, request: Request) -> Text {
  claim if succeeds { answer.is_right(result, formula, request) }
  claim if fails :negative(offset) { formula.first_negative() == offset }
  claim if fails { formula.has_minus() }

  shown = max(request.first, request.last)
  thorough = plan.thorough(formula, shown, request.max_exponent_digits)
  if thorough.glance(request.first) is some(glance) {
    seen = follow(glance, formula, request.first) catch :unclear(_) { none }
    if seen is some((expression, finding)) and finding.is_full() {
      return lines(expression, finding, request)
    }
  }

  (expression, finding) = follow(thorough, formula, request.first)
  proof digits.length_is_set_by_powers(expression.value(), shown)
  lines(expression, finding, request)
}

fn follow(plan: Plan, formula: Formula, count: DigitCount) -> (Expression, Finding) {
  proved require count <= plan.whole_digits

  expression = settle.settle(formula, plan)
  finding = search.find(expression, count, plan)
  (expression, finding)
}

fn lines(expression: Expression, finding: Finding, request: Request) -> Text {
  (length, first) = describe_beginning(expression, finding, request)
  last = gap(expression, request.last) + ending.last_digits(expression, request.last)
  "length: {length}\nfirst:  {first}\nlast:   {last}"
}

fn describe_beginning(expression: Expression, finding: Finding, request: Request) -> (Text, Text) {
  match finding {
    :found(found) => {
      first = found.digits + gap(expression, request.first)
      length = found.length else return (too_tall(request), first)
      (describe_length(length, request.full_length), first)
    }
    :too_tall => ("unknown", too_tall(request))
    :too_close(some(length)) => (describe_length(length, request.full_length), too_close)
    :too_close(none) => ("unknown", too_close)
  }
}

fn too_tall(request: Request) -> Text {
  claim result == answer.reason(request.max_exponent_digits)

  limit = request.max_exponent_digits.with_noun("digit", "digits")
  "unknown, as the tower is too tall (an exponent has more than {limit})"
}

fn describe_length(length: Nat, in_full: Bool) -> Text {
  claim result == answer.length_shown(length.value(), in_full)

  if is_one(length) { return "1 digit" }

  written = length.decimal()
  if in_full or written.size <= longest_length { return "{written.with_commas()} digits" }

  ends = "{written.first_bytes(length_end_digits)}...{written.last_bytes(length_end_digits)}"
  "{ends} digits (a count that itself has {written.size.with_commas()} digits)"
}

// Dots stand for the digits that are left out, so there are none beside a whole number.
fn gap(expression: Expression, shown: DigitCount) -> Str {
  claim result == answer.dots(decimal(expression.value()), shown)

  proof digits.length_is_set_by_powers(expression.value(), shown)
  number = exact.evaluate(expression, digits.enough_bits(shown)) else return "..."
  if digits.fits(number, shown) { "" } else { "..." }
}
