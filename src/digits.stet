// Counts of decimal digits.
import big { Nat }
import ./naturals { nat }

// A trillion digits is far more than fits in memory, and keeps every count of bits in range.
pub type DigitCount = Int where 1 <= it <= 1_000_000_000_000, "has to be from 1 to a trillion"

// Two to this power is above 10^count.
pub fn enough_bits(count: DigitCount) -> Size { count * 10 / 3 + 1 }

// Returns whether `n` has at most `count` digits.
pub fn fits(n: Nat, count: DigitCount) -> Bool {
  // 2^(3 * count) is below 10^count, which is slow to work out when the count is large.
  n.bit_length() <= 3 * count or n.compare(nat(10).pow(count)) < 0
}
