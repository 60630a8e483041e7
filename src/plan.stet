// Which tries are made at a formula, in what order, and why.
//
// `settle` makes *passes* through the formula until every subtraction is clear. Then `search` makes
// *tries* at its beginning until the bounds agree. Each goes from cheap to costly, and stops at the
// first that's enough. All of them are sound, so too little effort only leaves a question open.
// `report` follows the glance's plan if there is one, and then the thorough one if it has to.
import ./digits { DigitCount }
import ./estimate { Effort, lowest_limit }
import ./formula { Formula }
import ./shortness { Line, usual_line }

// Fewer terms than this take little time even if each is written out.
const many_terms = 8

// Writing out thousands of short terms can take minutes, and rough bounds on them usually do as
// well. So many terms get a glance first, which treats far fewer numbers as short. Only a full
// answer is taken from that, as writing them out might establish more.
pub table Route | passes: [Pass]                 | tries: [Try] {
  glance        | [:rough]                       | [:rough]
  many_terms    | [:rough, :quick, :full, :fine] | [:rough, :usual, :fine]
  few_terms     | [:quick, :full, :fine]         | [:usual, :fine]
}

// The rough pass only bounds the rest of a sum once it's long, which saves adding many terms
// exactly. Like the quick one, it takes any long exponent for tall, and gives a base no more digits
// for what it will be raised to. That's all that 7^7^7^7 - 1 needs. Most subtractions are settled
// by their first few digits, and the fine pass sees past 1,000 that cancel.
pub table Pass | precision: DigitCount | follows_exponents: Bool | rounds_long_sums: Bool {
  rough        | 40                    | false                   | true
  quick        | 40                    | false                   | false
  full         | 40                    | true                    | false
  fine         | 1100                  | true                    | false
}

// The rough try saves writing out many terms. The spare digits follow those asked for, and the fine
// try has enough for 1,000 that cancel, and then for 1,000 zeros or nines.
pub table Try | spare_digits: Size | is_rough: Bool {
  rough       | 20                 | true
  usual       | 20                 | false
  fine        | 2100               | false
}

pub data Plan {
  route: Route,
  whole_digits: DigitCount,  // A number with this many is written out, whatever its exponents.
  max_exponent_digits: DigitCount,
  lowest_line: Line = usual_line,  // No pass draws a lower one.
}

// The plan that has the last word. The answer will show up to `shown_digits` at one end.
pub fn thorough(
  formula: Formula,
  shown_digits: DigitCount,
  max_exponent_digits: DigitCount,
) -> Plan {
  Plan {
    route: if formula.signs() + 1 >= many_terms { :many_terms } else { :few_terms },
    whole_digits: shown_digits,
    max_exponent_digits,
  }
}

// The glance that comes before this plan, if one could save time in finding `count` first digits.
pub fn Plan.glance(self, count: DigitCount) -> Plan? {
  cheap = shortness.cheap_digits(@whole_digits)
  if @route is not :many_terms or cheap >= shortness.short_digits { return none }

  // An exponent within the limit gets written out, so the limit comes down with the line.
  Plan {
    route: :glance,
    whole_digits: count,
    max_exponent_digits: min(@max_exponent_digits, cheap),
    lowest_line: Line { digits: cheap },
  }
}

// How hard a pass works at a part of the formula that's inside `depth` exponents.
pub fn Plan.effort_of_pass(self, pass: Pass, depth: Size) -> Effort {
  limit = if pass.follows_exponents {
    max(@max_exponent_digits, lowest_limit)
  } else {
    lowest_limit
  }

  // The line has to cover all the digits that will be asked of this part. Later steps ask only for
  // 64 bits of an exponent's own exponents, so there it's this pass that asks for the most.
  asked_digits = match depth {
    0 => @whole_digits
    1 => @max_exponent_digits
    else => limit
  }

  Effort {
    precision: pass.precision,
    line: @lowest_line.covering(asked_digits),
    max_exponent_digits: limit,
  }
}

// How hard a try works to find `count` first digits. A glance's line isn't needed here, as a rough
// effort lowers the line by itself, to suit each term.
pub fn Plan.effort_of_try(self, attempt: Try, count: DigitCount) -> Effort {
  Effort {
    precision: digits.more(count, attempt.spare_digits),
    line: usual_line.covering(@whole_digits),
    max_exponent_digits: max(@max_exponent_digits, lowest_limit),
    is_rough: attempt.is_rough,
  }
}
