// The line between short numbers, whose sums are written out, and long ones, which are bounded.
//
// The terms of a difference can be of any size, so one that `settle` leaves must never be written
// out later. `exact.evaluate_sum` would panic, or run out of memory. Two things rule that out:
// `plan` draws the line at least as high as any count of digits that will be asked for, and a
// difference is only left if it `is_long`.
//
// A number is judged by its lower bound, which drops a little when it's rounded. So there are
// several marks above the line, each with room to spare over the one before.
//
//   Digits, if the line is a million   Mark                   A number below the mark
//   1,010,000                          is_long                is never left as a difference
//   1,111,000                          is_plainly_long        is written out, if it's an exact sum
//   1,122,000                          is_never_written_out   isn't rounded by a rough pass
//   1,204,000                          most_exact_bits        stays exact as a factor
//   1,250,000                          most_exact_digits      is exact as a term
import ./beginning
import ./digits { DigitCount }

// A number with no more digits than this is *short*, and its sums are exact whatever cancels.
pub const short_digits = 1_000_000

// Unlike the other marks, this one stays where it is when the line moves.
pub const most_exact_bits = 4 * short_digits

// A number with up to this many digits is treated as short.
pub data Line { digits: DigitCount }

pub const usual_line = Line { digits: short_digits }

// This line, or a higher one if more digits than that will be asked for.
pub fn Line.covering(self, asked_digits: DigitCount) -> Line {
  Line { digits: max(@digits, asked_digits) }
}

// It's quicker to write out a number with this many digits than to find `count` at one end of it.
pub fn cheap_digits(count: DigitCount) -> Size { beginning.digits_per_place * (count + 100) }

pub fn Line.is_long(self, least_bits: Size) -> Bool {
  // So `exact.evaluate_sum` gives up on such a number without looking at its terms.
  claim every asked: DigitCount {
    if result and asked <= @digits { digits.enough_bits(asked) <= least_bits }
  }

  least_bits >= digits.enough_bits(@digits)
}

// With a tenth to spare, the number is still seen to be long once it has been rounded.
pub fn Line.is_plainly_long(self, least_bits: Size) -> Bool {
  claim if result { @is_long(least_bits) }

  @is_long(least_bits * 10 / 11)
}

// An exact number's bound can be a little lower than a rough one's, so this takes a hundredth more.
pub fn Line.is_never_written_out(self, least_bits: Size) -> Bool {
  claim if result { @is_plainly_long(least_bits) }

  @is_long(least_bits * 9 / 10)
}

// With the extra quarter, what isn't exact stays plainly long even if thousands of digits cancel.
// The zeros at the end of a term don't count.
pub fn Line.most_exact_digits(self) -> DigitCount { digits.more(@digits, @digits / 4) }
