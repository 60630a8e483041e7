# Notes

## Open questions
- **What is 0^0?** The spec doesn't say. It's 1 here, as is usual for whole numbers.
- **How tall is too tall?** The spec gives no number. A first digit takes a logarithm with as many
  places as the exponent has digits, so by default an exponent may have a million digits. That
  admits 7^7^7^7, but not 8^8^8^8. An option moves the line.
- **Should a request that's out of reach be refused?** The spec sets no limit, so any count up to a
  trillion is attempted. `7^10^13 --first 1000000000000` could never fit in memory, but it keeps
  running in silence. A lower cap would refuse it, along with some requests that can be met.
- **Are minutes acceptable for a million last digits of a tower?** The spec gives no speed. Doing
  much better would take a new way of raising to long exponents, and a new proof.
- **Should a too-tall number's length be given in part?** It's only called unknown here. But the
  length of `10^10^10^10` is exactly 10^10^10 + 1, and that of `9^9^9^9` has first digits and a
  length of its own that could be found. "Whatever can be established" might cover those.
- **Should equal tall exponents be recognized when they're written differently?** They aren't, so
  `4^9^9^9 * 5^(2*9^9^9)` is called too tall, though it's a power of ten and begins 1000. Multiples
  like this one could be matched, but any such rule would leave some other spelling out.

## Rules that must always hold
1. The last digits that I'm shown are those of the full number, however tall the tower is.
2. Last digits keep their leading zeros, and a short number gets no zeros that it doesn't have.
3. The first digits and the length that I'm shown are those of the full number. They're never
   rounded or guessed, and appear only when the lower and the upper bound agree on them.
4. A base that shares a factor with ten is handled as exactly as any other, even where the number
   lies right on a power of ten.
5. If a tower is too tall for its beginning to be known, I'm told so, and still get its last digits.
6. My expression is read as a mathematician would read it, or else it's refused.

## Other rules
- A number that's no longer than the digits asked for is shown whole, with no dots.
- Such a number is answered even if one of its exponents is over the limit. That goes by the larger
  of the two counts, and a slightly longer number may be answered too.
- The limit on an exponent applies to the product of nested ones, as in `(7^a)^b`.
- A tower of any height is answered in full if a 0 or a 1 brings it down, as in `1^9^9^9^9`.
- If all that's raised to a too-long exponent makes a power of ten, as in `3 * 10^10^10^10`, the
  first digits are given, and only the length is unknown. Twos and fives pair up under such an
  exponent only if it's written the same way for both, as in `2^9^9^9 * 5^9^9^9`.
- Numbers are plain decimal digits, with no sign, point or commas. A refusal names the character at
  which the expression goes wrong, counting from 1.
- A count of digits in an option is from 1 to a trillion.
