// What the command has to print, in terms of the full number. None of this is compiled.
import big { power }
import ./digits { end_of, start_of }
import ./formula { Formula }
import ./report { Request }

// No subtraction goes below zero, and the last digits are always given. The rest can only be
// unknown for a number that neither end shows whole, and that has a tall exponent or a sum.
pub spec fn is_right(answer: [u8], formula: Formula, request: Request) -> Bool {
  if formula.first_negative() is not none or formula.value() < 0 { return false }

  written = decimal(formula.value())
  length = length_shown(written.size, request.full_length)
  first = start_of(written, request.first) + dots(written, request.first)
  last = dots(written, request.last) + end_of(written, request.last)
  too_tall = reason(request.max_exponent_digits)
  too_close = "unknown, as it's too close to call"
  is_long = written.size > max(request.first, request.last)

  answer == lines(length, first, last)
    or (is_long
      and formula.highest_exponent() >= power(10, request.max_exponent_digits)
      and (answer == lines(too_tall, first, last) or answer == lines("unknown", too_tall, last)))
    or (is_long
      and formula.has_sum()
      and (answer == lines(length, too_close, last) or answer == lines("unknown", too_close, last)))
}

spec fn lines(length: [u8], first: [u8], last: [u8]) -> [u8] {
  "length: " + length + "\nfirst:  " + first + "\nlast:   " + last
}

pub spec fn dots(written: [u8], shown: Int) -> [u8] {
  if written.size > shown { "..." } else { "" }
}

pub spec fn length_shown(length: Int, in_full: Bool) -> [u8] {
  written = decimal(length)
  if in_full or written.size <= 50 { return count_of_digits(length) }

  start_of(written, 20)
    + "..."
    + end_of(written, 20)
    + " digits (a count that itself has "
    + count_of_digits(written.size)
    + ")"
}

pub spec fn reason(limit: Int) -> [u8] {
  "unknown, as the tower is too tall (an exponent has more than " + count_of_digits(limit) + ")"
}

spec fn count_of_digits(count: Int) -> [u8] {
  if count == 1 { "1 digit" } else { decimal_with_commas(count) + " digits" }
}
