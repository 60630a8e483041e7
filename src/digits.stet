// Counts of decimal digits.

// The big numbers go up to 2^46 bits, which is far more than fits in memory.
pub type DigitCount = Int where 1 <= it <= 1_000_000_000_000, "has to be from 1 to a trillion"

// Two to this power is above 10^count.
pub fn enough_bits(count: DigitCount) -> Size { count * 10 / 3 + 1 }
