import ./parser

fn for_terms(terms: Size, shown_digits: DigitCount, max_exponent_digits: DigitCount) -> Plan {
  thorough(parser.parse("1" + "+1".repeat(terms - 1)), shown_digits, max_exponent_digits)
}

test "only many terms get a glance, and only if few digits are shown" {
  expect for_terms(8, 20, 1_000_000).glance(20) is not none
  expect for_terms(7, 20, 1_000_000).glance(20) is none
  expect for_terms(8, 20_000, 1_000_000).glance(20) is none
}

test "every pass draws the line above all the digits that will be asked for" {
  shown_digits = each(1, 20, 15_000, 1_000_001, 1_000_000_000_000)
  last = for_terms(each(2, 8), shown_digits, each(1, 20, 10_000, 1_000_001, 1_000_000_000_000))
  for plan in [last.glance(1) else last, last] {
    for pass in plan.route.passes {
      expect plan.effort_of_pass(pass, 0).line.digits >= shown_digits
      for attempt in plan.route.tries {
        limit = plan.effort_of_try(attempt, 1).max_exponent_digits
        expect plan.effort_of_pass(pass, 1).line.digits >= limit
      }

      for depth in 0..3 {
        limit = plan.effort_of_pass(pass, depth).max_exponent_digits
        expect plan.effort_of_pass(pass, depth + 1).line.digits >= limit
      }
    }
  }
}
