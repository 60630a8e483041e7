# Notes

## Rules that must always hold
1. Every digit and length that I'm shown is that of the full number, however tall the tower is, and
   however far a carry or borrow runs. The first digits and the length are never rounded or guessed,
   and appear only when the lower and the upper bound agree on them.
2. Last digits keep their leading zeros, and a short number gets no zeros that it doesn't have.
3. A base that shares a factor with ten is handled as exactly as any other, even where the number
   lies right on a power of ten.
4. If a tower is too tall for its beginning to be known, I'm told so, and still get its last digits.
5. My expression is read as a mathematician would read it, or else it's refused at the right
   character of what I typed. With the commas, signs and spaces that README.md lists, it gets the
   same answer as when I retype it with plain digits, `*` and `-`. Commas that break README.md's
   rule are refused, and so is any other notation, such as `100!` or a superscript.
6. I never get an answer if a subtraction goes below zero, and I'm never told that one does when it
   doesn't.
7. Huge terms that cancel never crash the command, or make it try to write them out.

## Other rules
### Reading and refusing
- A refusal counts characters from 1. Each comma, sign and space counts as one.
- A comma that isn't between two digits is refused at that comma.
- A number whose commas don't group its digits is refused at the comma after the longest start of it
  that can be read. That's the first comma of `2,3,5` and the second of `1,000,00`.
- Subtractions are checked from left to right, and inner ones first. The first that's negative or
  can't be told is the one that's named. A base comes before its exponent.
- A count of digits in an option is from 1 to a trillion.

### Small and short numbers
- 0^0 is 1.
- A number that's no longer than the digits asked for is shown whole, with no dots.
- Such a number is answered even if one of its exponents is over the limit. That goes by the larger
  of the two counts, and a slightly longer number may be answered too.
- A sum of short numbers acts as its value written out, even if a term's exponent is over the limit.
- A sum or difference that's a little too long to be short may be treated as short too.

### Tall towers
- The limit on an exponent applies to the product of nested ones, as in `(7^a)^b`. It reaches
  through a sum too, as in `(7^a+1)^b`, unless that sum is short.
- A tower of any height is answered in full if a 0 or a 1 brings it down, as in `1^9^9^9^9`.
- Twos and fives pair up into tens under a too-long exponent only if it's written the same way for
  both, as in `2^9^9^9 * 5^9^9^9`.
- A sum keeps the first digits of a tower whose length is unknown if it has just one such term, the
  others are within README.md's bound, and it isn't itself a factor or a base. So
  `10^10^10^10 + 10^10^10^10` and `2 * (10^10^10^10 - 1)` are simply too tall.
- Under a limit of N digits, from 20 to a million, that bound is `10^10^(N-1)`.
- A too-tall length is never given in part.
