// Counts of decimal digits.
import big { Nat, power }
import ./laws
import ./naturals { nat }

// A trillion digits is far more than fits in memory, and keeps every count of bits in range.
const trillion = 1_000_000_000_000

pub type DigitCount = Int where 1 <= it <= trillion, "has to be from 1 to a trillion"

// Adds spare digits to work with. A count that's already beyond any memory gets no more.
pub fn more(count: DigitCount, spare: Size) -> DigitCount { min(count + spare, trillion) }

// Two to this power is above 10^count.
pub fn enough_bits(count: DigitCount) -> Size {
  claim result >= 1 and power(2, result) > power(10, count)

  proof ten_bits_hold_three_digits(count)
  count * 10 / 3 + 1
}

proof fn ten_bits_hold_three_digits(count: Int) {
  require count >= 0
  claim power(2, count * 10 / 3 + 1) > power(10, count)

  if count >= 3 { ten_bits_hold_three_digits(count - 3) }
}

// Returns whether `n` has at most `count` digits.
pub fn fits(n: Nat, count: DigitCount) -> Bool {
  claim result == (n.value() < power(10, count))

  proof laws.eights_are_below_tens(count)
  proof big.power_of_two_is_monotonic(min(big.bit_size(n.value()), 3 * count), 3 * count)

  // 2^(3 * count) is below 10^count, which is slow to work out when the count is large.
  n.bit_length() <= 3 * count or n.compare(nat(10).pow(count)) < 0
}

pub proof fn length_is_set_by_powers(n: Int, count: Int) {
  require n >= 0, count >= 0, n > 0 or count > 0
  claim (decimal(n).size <= count) == (n < power(10, count))
  decreases count

  if count > 0 and n >= 10 { length_is_set_by_powers(n / 10, count - 1) }
}

// The first `count` bytes, or all of them if there are fewer.
pub spec fn start_of(written: [u8], count: Int) -> [u8] {
  written[..min(max(count, 0), written.size)]
}

pub spec fn end_of(written: [u8], count: Int) -> [u8] {
  written[written.size - min(max(count, 0), written.size)..]
}

// Whether `first` is what's left of `n` without its last `dropped` digits.
pub spec fn is_cut(first: Int, n: Int, dropped: Int) -> Bool {
  first * power(10, dropped) <= n < (first + 1) * power(10, dropped)
}

// Whether `first` is the first `count` digits of `n`, which has at least that many.
pub spec fn is_start(first: Int, n: Int, count: Int) -> Bool {
  first >= 0
    and n >= 0
    and decimal(n).size >= count
    and decimal(first) == start_of(decimal(n), count)
}

pub proof fn dividing_drops_digits(n: Int, dropped: Int) {
  require n >= 0, 0 <= dropped < decimal(n).size
  claim decimal(n / power(10, dropped)) == decimal(n)[..decimal(n).size - dropped]
  decreases dropped

  if dropped > 0 { dividing_drops_digits(n / 10, dropped - 1) }
}

pub proof fn cut_is_a_start(first: Int, n: Int, dropped: Int) {
  require first >= 1, dropped >= 0, is_cut(first, n, dropped)
  claim n >= 1 and decimal(n).size == decimal(first).size + dropped
  claim decimal(first) == decimal(n)[..decimal(first).size]

  length_is_set_by_powers(n, dropped)
  dividing_drops_digits(n, dropped)
}

pub proof fn cut_leaves_count(first: Int, n: Int, dropped: Int, count: Int) {
  require first >= 0, dropped >= 0, count >= 1, is_cut(first, n, dropped)
  require power(10, dropped + count - 1) <= n < power(10, dropped + count)
  claim first >= 1 and decimal(first).size == count

  laws.power_grows(10, dropped, 10, dropped + count - 1)
  cut_is_a_start(first, n, dropped)
  length_is_set_by_powers(n, dropped + count)
  length_is_set_by_powers(n, dropped + count - 1)
}
