# ends

Gives the first digits, last digits and length of numbers that are too large to write out.

    $ ends '7^10^12'
    length: 845,098,040,015 digits
    first:  18064698276674137949...
    last:   ...51280600000000000001

    $ ends '2^2^2^2^2^2' --first 5 --last 30
    length: 60312260626302953715...95149530140391357848 digits (a count that itself has 19,728 digits)
    first:  21200...
    last:   ...305614986891826277507437428736

    $ ends '9^9^9^9' --last 10
    length: unknown
    first:  unknown, as the tower is too tall (an exponent has more than 1,000,000 digits)
    last:   ...1045865289

Build it with `stet build -o tmp/ends`.

An expression has whole numbers, `*`, `^` and parentheses. Put it in quotes, to keep the shell away
from it. Powers come before products, and a tower is worked out from the top, so `2^3^4` is `2^81`.

| Option | What it sets |
|-|-|
| `-f N`, `--first N` | How many first digits to give (20) |
| `-l N`, `--last N` | How many last digits to give (20) |
| `--full-length` | Gives every digit of the length, which is otherwise shortened past 50 |
| `--max-exponent-digits N` | A tower with a longer exponent is too tall (1,000,000) |

It exits with 0 when it has answered, even for a tower that's too tall, and with 2 for a bad
expression or option. It exits with 101 if it can't write the answer, and 102 if memory runs out.

## How it works
- **Last digits** are a remainder modulo a power of ten. Powers repeat in a cycle there, so an
  exponent only matters modulo that cycle, its own exponent modulo a shorter one, and so on up the
  tower (src/ending.stet, src/modulus.stet).
- **The length and first digits** come from the number's logarithm, in fixed point with a lower and
  an upper bound. If the two disagree, it tries again with more places. Factors of ten are first
  counted exactly and set aside (src/factors.stet, src/beginning.stet, src/logarithm.stet).

Most questions take milliseconds. The beginning of `7^7^7^7` takes about 3 seconds, and each
different exponent of that length adds a few more. A million first digits of `7^10^12` take about 10
seconds, and a million last digits 2.

Many last digits of a tower are much slower. For `9^9^9^9`, 10,000 take 0.1 seconds, 100,000 take 10
and a million take 11 minutes. The last 3,000 digits of a tower with 3,000 floors take 10 seconds.
Nothing checks that a request is within reach, so one for billions of digits may run for hours, or
until memory runs out, with no warning.

## What's proved, and what's tested
Proved, for any expression and options, given that the library's big numbers and text are right:
- **Any answer that's printed is that of the full number,** as it's written in decimal.
  src/answer.stet gives the exact text, and the claim on `main` ties it to what was asked.
  - The last digits hold for any height and any bases, with their leading zeros.
  - The first digits and the length hold too, whether they come from writing the number out or from
    logarithms. That covers the series, the rounding of bounds and setting the tens aside.
  - Dots stand just where digits are left out, and a shortened length has the right two ends and
    the right count.
- The first digits or the length are only called unknown if an exponent, or a product of nested
  ones, really is over the limit, and the number is too long to be shown whole at either end.
  The last digits are given even then.
- The search for last digits never goes on forever. How long it takes isn't proved.

The proofs start from the expression and the options as they were read, and are about the answers
that do get printed. So these are only tested:
- **Reading the expression and the options,** and wording a refusal. Every text of up to 8
  characters, made of numbers, operators, brackets, spaces and `-`, is compared with a second
  reader, as far as its first mistake.
- **That the search for first digits ends.** It's proved to use logarithms only for a number that's
  longer than the digits asked for and doesn't end in 0. That more places then bring the bounds
  together is tested, right beside the points where a digit changes too.
- **Which towers over the limit are answered anyway,** such as `3 * 10^10^10^10` and
  `1^9^9^9^9 * 7^100`, and that the rest are given up on. Whole answers are compared with Python's,
  for bracketed bases, tall towers, and exponents on both sides of the limit.
- **That it doesn't crash,** which is tried on expressions of up to 128 KiB. Overflow, division by
  zero and a negative difference are checked as it runs, and would stop it before it printed
  anything.

Stet's claims have no real numbers, so src/exponential.stet compares e^x with fractions through
powers of 1 + 1/n. That's only a step in the proof, whose result is about whole numbers. The longer
lemmas are in src/proofs/.
