# Reviews

## 2027-01-07, at e3d5312
I found no wrong digit or length, no wrong "negative", and no panic. I tried:
- 4,000 random expressions with commas, `×` and `−`, against 1,500-digit floating point. That settled
  the length and first digits of about 1,700, and showed 950 to be negative. Most of the others lie
  too near a change of digit for it, and were only checked to be answered.
- 4,000 more with tall towers and low exponent limits, for crashes, hangs and misplaced refusals.
- About 170 by hand: odd commas and signs, bad UTF-8, the ends of each option's range, a full disk,
  131,071 open brackets, 990 and 1,200 digits that cancel, record primes, and long sums and products.

### Bugs, worst first
Times are for `stet build`'s program, run alone. On the same machine `(10^999999+7)^10^12` took 21
seconds, where README.md says about 20.

1. **A sum of 1,000 powers takes two minutes.**
   - Input: `ends "$(seq -f '%g^1000000' -s + 1000)"`, which is `1^1000000+…+1000^1000000`.
   - Right: an answer in seconds. README.md gives "up to 40 seconds" for ten times as many terms of
     different lengths, and the same sum with the exponent 10000000 takes 0.2 seconds.
   - Seen: an answer after 113 seconds. `1^200000+…+10000^200000` took 75.
2. **A power of a number that's one away from a power of ten takes up to two minutes.**
   - Input: `(10^10^12+1)^10^999999`, and a googolplex plus one, raised: `(10^10^100+1)^7^7^7`.
   - Right: an answer in seconds. README.md gives about 3 for an exponent of that length, and says
     that adding a short number adds little. `(10^10^100)^7^7^7` takes 0.2. Its warning of 20 seconds
     is for short bases, which these aren't.
   - Seen: answers after 121 and 66 seconds. With a short base, even `(10^1000000-1)^100` took 48,
     though `(10^2000000-1)^100` takes under 0.1.
3. **A number in threes that has lost a digit is read as another number, with no warning.**
   - Input: `2,996,863,34,895×2^1290000-1`, the twin prime with `034` cut to `34`, or `1,000,00,000`.
   - Right: a refusal. Their groups aren't threes, twos before a three or one wider size, and
     README.md says that other commas are refused. NOTES.md refuses the like slip `1,000,00` under
     rule 6. The ticket alone would allow all of these, so see the first question below.
   - Seen: exit 0, with `length: 388,341 digits` (the prime has 388,342), and with `100000000`.
4. **A tall power of ten loses its first digits when a far smaller term is added.**
   - Input: `3*10^10^10^10+10^10^999999`, or `10^10^10^10+10^10^904000`.
   - Right: `first:  30000000000000000000...`, and `1000…` for the second. NOTES.md says that a sum
     keeps those digits if it has just one such term, and the other term here is within the limit.
   - Seen: `first:  unknown, as the tower is too tall`. With `10^10^903000` they're given.

### For the owner to decide
These are gaps that README.md or NOTES.md names. I tried each.
- **Which commas should be read?** The ticket allows one between any two digits, but `1,5`, `1,0000`
  and `1234,567` are refused (the open question in NOTES.md). That check can't catch everything:
  `6,022×10^23`, with a decimal comma, is answered as 6022×10^23, and `2^136,27,841 − 1`, the record
  prime with a digit lost, is answered as an Indian grouping.
- **Should other characters from articles be read?** An en dash or a no-break space is refused at
  the right character, with `expected +, -, * or ^`, though it looks like a minus or a space.
- **Should a request that's out of reach be refused?** `'7^10^12' -f 1000000000` and
  `'9^9^9^9' --max-exponent-digits 1000000000` had printed nothing, not even a warning or the last
  digits, when I stopped them after 20 seconds.
- **Should equal long terms cancel?** `2^10^12-2^10^12` is 0, but `2^10^12-2^1,000,000,000,000` and
  `2^136279841-(2^136279841-1)` are refused with "can't tell which side is larger".

## 2027-01-07, a second look, at 3c06c1b
The code hasn't changed since the review above, so its bugs stand. I found one panic and two more
slow cases, but no wrong digit, length or "negative". I tried:
- 600 random differences in which up to 996 digits cancel, then raised, multiplied or added to, with
  various `-f` and `-l`. All three lines, or the refusal and its character, matched Python's.
- 600 random sums, differences and products of numbers with 1,000,000 to 1,254,000 digits, where
  short turns into long, against exact arithmetic. 599 matched, and one got an allowed "can't tell".
- About 160 by hand: ways to write options, white space, raised exponent limits, millions of digits
  at either end, products of Mersenne and Fermat numbers, and recurrences 20,000 deep. All
  41,024,320 digits of the record prime match Python's.

### Bugs, worst first
Times are for `stet build`'s program, run alone. `7^7^7^7` took 1.4 seconds, where README.md says 3.

1. **A sum in which huge terms cancel can panic, or run on as its memory grows.** Few readers would
   meet this: I built the inputs from the code, and saw it only where about 1,112,000 digits remain.
   - Input: with S for `(10^10^100+10^1111113+10^10+10^20+10^30+10^40+10^50+10^60+10^70+10^80-10^10^100)`,
     `ends '7^(S*1+1)'`, or `ends 'S*1+1' -l 1000000`.
   - Right: "too tall" with `last:   ...68589642000000000007` for the first, as it gives without the
     two `10^10^100`, and 1,111,114 digits for the second, as it gives without `-l`. At worst,
     README.md allows "can't tell" or "too close to call".
   - Seen: exit 101 for both, with `Panic at src/exact.stet:41 "a term fits in memory"`. So does
     `7^(S*2+3^2330645)` with `10^1112000` for `10^1111113`. With `10^10^12` for `10^10^100`, the
     first had printed nothing and taken 795 MB when I stopped it after 10 seconds.
2. **The first half of the record prime takes two minutes, though all of it takes 11 seconds.**
   - Input: `ends '2^136279841-1' -f 20000000`.
   - Right: an answer in about the time of `-f 41024320`, which prints those digits and the rest.
   - Seen: an answer after 129 seconds.
3. **A sum pays for the same long exponent in every term.**
   - Input: `ends "$(seq -f '%g^7^7^7' -s + 100)"`, which is `1^7^7^7+…+100^7^7^7`. Unlike the first
     bug of the review above, its powers are all far from short.
   - Right: an answer in seconds. README.md adds a few for each *different* exponent of that length,
     and there's just one. The product of the same 100 terms takes 2.3 seconds.
   - Seen: an answer after 109 seconds.

### For the owner to decide
- **Does "a short number times a power of ten" go by a term's value, or by how it's written?**
  `(10^(10^12+1))^10^7-1` is answered in full. The same number as `(5*10^10^12+5*10^10^12)^10^7-1`
  is too close to call, with no length. If it goes by value, that breaks README.md's second limit.
- **Should a too-tall tower minus a far smaller long number be answered?** `9^9^9^9-10^10^903000`
  gets its last digits, but `9^9^9^9-10^10^904000` is refused with "can't tell which side is
  larger". README.md allows that, since it promises only "minus a short number".
