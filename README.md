# ends

Gives the first digits, last digits and length of numbers that are too large to write out.

    $ ends '7^10^12'
    length: 845,098,040,015 digits
    first:  18064698276674137949...
    last:   ...51280600000000000001

    $ ends '2^2^2^2^2^2' --first 5 --last 30
    length: 60312260626302953715...95149530140391357848 digits (a count that itself has 19,728 digits)
    first:  21200...
    last:   ...305614986891826277507437428736

    $ ends '9^9^9^9' --last 10
    length: unknown
    first:  unknown, as the tower is too tall (an exponent has more than 1,000,000 digits)
    last:   ...1045865289

Build it with `stet build -o tmp/ends`.

An expression has whole numbers, `*`, `^` and parentheses. Put it in quotes, to keep the shell away
from it. Powers come before products, and a tower is worked out from the top, so `2^3^4` is `2^81`.

| Option | What it sets |
|-|-|
| `-f N`, `--first N` | How many first digits to give (20) |
| `-l N`, `--last N` | How many last digits to give (20) |
| `--full-length` | Gives every digit of the length, which is otherwise shortened past 50 |
| `--max-exponent-digits N` | A tower with a longer exponent is too tall (1,000,000) |

It exits with 0 when it has answered, even for a tower that's too tall, and with 2 for a bad
expression or option.

## How it works
- **Last digits** are a remainder modulo a power of ten. Powers repeat in a cycle there, so an
  exponent only matters modulo that cycle, its own exponent modulo a shorter one, and so on up the
  tower (src/ending.stet, src/modulus.stet).
- **The length and first digits** come from the number's logarithm, in fixed point with a lower and
  an upper bound. If the two disagree, it tries again with more places. Factors of ten are first
  counted exactly and set aside (src/factors.stet, src/beginning.stet, src/logarithm.stet).

Most questions take milliseconds. The beginning of `7^7^7^7` takes about 3 seconds, and each further
base with so long an exponent adds a few more. A million first digits of `7^10^12` take 13 seconds,
and a million last digits 3. The last 3,000 digits of a tower with 3,000 floors take 10.

## What's proved, and what's tested
Proved, given that the library's big numbers are right:
- The last digits that are worked out for an expression are exactly the end of the full number as
  it's written in decimal. That holds for any height and any bases, and covers leading zeros and
  numbers that are shorter than what was asked for.
- Where a number or an exponent is small enough to be worked out in full, its value is exact.
- Multiplying, dividing or shortening a pair of bounds never rounds the lower one up or the upper
  one down, and a whole part is only given when both bounds have it.

Only tested:
- The first digits and the length as a whole: the series, the logarithms, setting the tens aside,
  and deciding that a tower is too tall. They're compared with full numbers, with known values
  and with Python's logarithms, and tried with too few places and right beside powers of ten.
- Reading the expression and the options, and wording the answer.
- That it finishes without a crash, which is tried on expressions of up to 128 KiB. Asking for more
  digits than fit in memory ends it with an error.
