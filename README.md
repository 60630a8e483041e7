# ends

`ends` is a command that gives the length, first digits and last digits of a number that's too large
to write out, such as seven to the trillionth power. It never rounds or guesses a digit, and it says
so when there's something that it can't establish.

## Using it
Build it from this folder, and give it an expression. The quotes keep the shell away from it.

    $ stet build -o tmp/ends

    $ tmp/ends '7^10^12'
    length: 845,098,040,015 digits
    first:  18064698276674137949...
    last:   ...51280600000000000001

    $ tmp/ends '2^2^2^2^2^2' --first 5 --last 30
    length: 60312260626302953715...95149530140391357848 digits (a count that itself has 19,728 digits)
    first:  21200...
    last:   ...305614986891826277507437428736

An expression has whole numbers, `+`, `-`, `*`, `^` and parentheses. Powers come before products,
and a tower is worked out from the top, so `2^3^4` is `2^81`. Sums and differences come last, and go
from left to right. A number has no sign, and a subtraction that goes below zero is refused.

You can paste an expression from an article, with its commas, `×` and `−`.

    $ tmp/ends '2^136,279,841 − 1'
    length: 41,024,320 digits
    first:  88169432750383326555...
    last:   ...55076706219486871551

A tower is *too tall* if one of its exponents has more than a million digits, or more than the limit
that you set. Its length and first digits are then usually unknown, but you still get its last
digits.

    $ tmp/ends '9^9^9^9' --last 10
    length: unknown
    first:  unknown, as the tower is too tall (an exponent has more than 1,000,000 digits)
    last:   ...1045865289

| Option | What it does | Default |
|-|-|-|
| `-f N`, `--first N` | It gives the first N digits. | 20 |
| `-l N`, `--last N` | It gives the last N digits. | 20 |
| `--full-length` | It gives all of a length that has over 50 digits itself, and not just its ends. | Off |
| `--max-exponent-digits N` | It calls a tower too tall if an exponent has more than N digits. | 1000000 |

The command exits with 0 when it has answered, even if the length or the first digits are unknown.
It exits with 2 for a bad expression or option, or a subtraction that it refuses. It exits with 101
if it can't write the answer, and with 102 if memory runs out.

## How long it takes
Most questions take milliseconds. These take longer:

| What you ask for | Roughly how long |
|-|-|
| A sum of 10,000 powers, such as `1^200000+…+10000^200000` | 1 second |
| `7^7^7^7`, whose exponent has 695,975 digits | 3 seconds |
| A million last digits of `7^10^12` | 2 seconds |
| A million first digits of `7^10^12` | 10 seconds |
| `2^136279841-1 -f 41024320`, which is all of its digits | 11 seconds |
| `2^136279841-1 -f 20000000`, which is about half of them | Over 2 minutes |
| `(10^999999+7)^10^12` | 20 seconds |
| `(10^10^12+1)^10^999999` | 2 minutes |
| 10,000 last digits of `9^9^9^9` | 0.1 seconds |
| 100,000 last digits of `9^9^9^9` | 10 seconds |
| A million last digits of `9^9^9^9` | 11 minutes |
| 3,000 last digits of a tower with 3,000 floors | 10 seconds |

Each different exponent that's as long as that of `7^7^7^7`, or each term of a sum that has one,
adds up to a few more seconds. Adding or subtracting a number of up to a million digits adds little.
But as the table shows, a high power of a number that's a hair from a power of ten is slow, and so
are many last digits of a tower.

A sum of many powers can take minutes when dozens of its first digits cancel, or when thousands of
digits are asked for. So can one that stands in an exponent or beside a too-tall tower, if most of
it has no more than a million digits.

Nothing checks that a request is within reach, so one for billions of digits may run for hours, or
until memory runs out, with no warning.

## Commas, signs and spaces
The sign `×` (U+00D7) means `*`, and a true minus `−` (U+2212) or an en dash `–` (U+2013) means `-`.
A no-break space (U+00A0), a thin space (U+2009) and a narrow no-break space (U+202F) each act as an
ordinary space, so they can't stand inside a number. Other dashes and spaces beyond ASCII are
refused. So is any other notation, such as `100!`, a superscript, a decimal point or the letter `x`.

Commas may group the digits of any number in an expression, but not those of a count in an option.
The groups after a number's first are all threes, or India's twos and then one last three, or at
least two of one wider size (`1,0000,0000`). The first group is no longer than the second, and
doesn't start with 0. Other commas are refused, as in `1,5`, `3,1416`, `00,125`, `1234,567,890` and
`1,000,00,000`. That can't catch every slip or decimal comma: `12,34,567` and `6,022` are read as
whole numbers, whatever was meant.

## The limits of sums and differences
A number is *short* if it has at most a million digits, and *long* if it has more. Unless a tower in
them is too tall, these are answered in full:
1. A sum or difference of short numbers, which acts as its value written out would.
2. A whole expression whose terms are each a short number times a power of ten, whatever carries,
   borrows or cancels, as in `10^10^12-1`. That goes by how a term is written, so it needn't cover
   one with a long sum inside, such as `(5*10^10^12+5*10^10^12)^10^7`.
3. Any other expression, unless over 1,000 leading digits cancel in all, or the 1,000 digits after
   those asked for are all 0s or all 9s.

Many others are answered too. The rest end in one of these ways:

| Example | What it says |
|-|-|
| `3-5+10`, `0*(1-2)` | `the result is negative`, at the first `-` that goes below zero |
| `9^9^9^9-8^8^8^8`, `7^10^12+1-7^10^12` | `can't tell which side is larger, or by how much` |
| `10^10^12+7^10^12-7^10^12` | `first:  unknown, as it's too close to call` |
| `9^9^9^9-1` | `first:  unknown, as the tower is too tall` |

The first two are refusals. The second comes only with a too-tall tower, or where over 1,000 leading
digits cancel. The third means that the lower and upper bounds on the number begin differently. The
last two still give the last digits, and the third gives the length if that's settled. A too-tall
tower plus anything, or minus a short number, is never refused. Minus a long one, it may be, and
equal long terms needn't cancel.

A too-tall tower still has its first digits if all that's under a too-long exponent makes a power of
ten, as in `3*10^10^10^10`. Only its length is unknown. It keeps those digits, but for a borrow,
when a number up to `10^10^999999` with no too-long exponent is added or subtracted. So
`3*10^10^10^10-10^10^999999` begins 2999. That bound is for the default limit on exponents. A larger
number may leave the sum too tall, or the difference refused. A tower with a long sum inside can
also lose its first digits if 1,000 0s or 9s follow them, as `(10^10^999999-1)^10+1` does.

## How it works
- **Last digits** are a remainder modulo a power of ten. Powers repeat in a cycle there, so an
  exponent only matters modulo that cycle, its own exponent modulo a shorter one, and so on up the
  tower (src/ending.stet, src/modulus.stet).
- **The length and first digits** come from the number's logarithm, in fixed point with a lower and
  an upper bound. If the two disagree, it tries again with more places. Factors of ten are first
  counted exactly and set aside (src/factors.stet, src/beginning.stet, src/logarithm.stet).
- **A sum** is bounded by numbers that are kept as a few blocks of digits, with any distance between
  them, so a borrow of a trillion digits costs nothing (src/sparse.stet, src/estimate.stet). Those
  bounds first settle each subtraction (src/settle.stet), and then give the length and first digits
  (src/search.stet). Each of those makes a few tries, from cheap to costly, and then gives up
  (src/plan.stet). A sum that's short is written out instead (src/shortness.stet).
- **A sum of many terms** first gets a glance, which writes out no term of more than some 10,000
  digits. If that doesn't give the whole answer, it starts again (src/plan.stet).

## What's proved, and what's tested
These are proved for any expression and options, given that the library's big numbers and text are
right:
- **Any answer that's printed is that of the full number,** as it's written in decimal.
  src/answer.stet gives the exact text, and the claim on `main` ties it to what was asked.
  - The last digits hold for any height and any bases, with their leading zeros.
  - All of it holds for sums and differences, however far a carry or borrow runs.
  - The first digits and the length hold too, whether they come from writing the number out or from
    logarithms. That covers the series, the rounding of bounds and setting the tens aside.
  - Dots stand just where digits are left out, and a shortened length has the right two ends and
    the right count.
- **No answer is printed if a subtraction goes below zero,** wherever it stands. A result is only
  called negative at the first subtraction that does. An expression with no subtraction is only
  refused if it can't be read.
- A tower is only called too tall if an exponent, or a product of nested ones, really is over the
  limit. Only an expression with a sum or difference outside its exponents is called too close. In
  both cases the number is longer than the digits asked for, and its last digits are still given.
- Given a number's groups of digits, the reader takes just the longest start that follows the rule
  for commas. Splitting the text into those groups, and pointing to the comma, are only tested.
- The search for last digits never goes on forever. But they're only printed once the rest of the
  answer is ready, and nothing is proved about how long an answer takes.

The proofs start from the expression and the options as they were read, and are about the answers
that do get printed. So these are only tested:
- **Reading the expression and the options,** and wording a refusal. Every text of up to 8
  characters, made of numbers, operators, brackets and spaces, is compared with a second reader, as
  far as its first mistake. So is every text of up to 7 that may also have `×` and `−`, and of up to
  5 with an en dash and an article's spaces. Commas are tried in every pattern of up to five groups,
  with up to five digits in each.
- **That commas, printed signs and spaces change no answer, and that a refusal points to the right
  character.** 600 expressions, some with slips, are run in both forms and compared.
- **That sums within the limits above are answered.** The proofs would let any subtraction be
  refused with "can't tell", and any long sum be too close to call. Whole answers are compared with
  Python's, and with numbers written out, and are tried where 1,000 digits cancel. Rows of
  thousands of powers are timed.
- **That huge terms that cancel are never written out.** Answers are compared with and without them,
  where what's left is on the line between short and long.
- **That an answer comes at all.** Working out sums, checking subtractions and searching for first
  digits aren't proved to end. That search is tested on its hardest cases too, where a number lies
  right beside a change in its first digits.
- **Which towers over the limit are answered anyway,** such as `3 * 10^10^10^10` and
  `1^9^9^9^9 * 7^100`, and that the rest are given up on. Whole answers are compared with Python's,
  for bracketed bases, tall towers, and exponents on both sides of the limit. The lowest such towers
  are tried beside the largest numbers that have to leave them their first digits.
- **That it doesn't crash,** which is tried on expressions of up to 128 KiB. Overflow, division by
  zero and a negative difference are checked as it runs, and would stop it before it printed
  anything.

Stet's claims have no real numbers, so src/exponential.stet compares e^x with fractions through
powers of 1 + 1/n. That's only a step in the proof, whose result is about whole numbers. The longer
lemmas are in src/proofs/.

To check it all, run `stet prove --thorough` and then `stet test --thorough --scripts`. The scripts
need Python 3. One of the comparisons with Python can run alone:

    $ PROGRAM=tmp/ends test/against_python.py test_sums
