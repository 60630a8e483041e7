#!/usr/bin/env python3
"""Compares the built program, $PROGRAM, with Python's own integers and logarithms.

It runs every test, or those that are named, as in `test/against_python.py test_sums`. Each test
draws from its own generator, so it draws the same whatever else runs.

An expression here is a number, or a tuple (left, operator, right).
"""
import collections
import contextlib
import decimal
import math
import os
import random
import re
import resource
import subprocess
import sys

sys.set_int_max_str_digits(0)
sys.setrecursionlimit(10_000)

SEED = 1
BASES = [2, 3, 4, 5, 6, 7, 8, 10, 12, 15, 20, 25, 50, 99, 101, 125, 1024, 2027, 10**30 - 1, 3**200]
DEFAULT_LIMIT = 1_000_000
SPACES = " \u00a0\u2009\u202f"
HUGE = 10**5000  # This stands for any number from here up, and counts as a too-long exponent.


# Building and writing expressions


def tower(base, *floors):
    return (base, "^", tower(*floors)) if floors else base


def product(*factors):
    return (product(*factors[:-1]), "*", factors[-1]) if len(factors) > 1 else factors[0]


def written(expression, bare="+-*^"):
    """Uses only the brackets that are needed. The operators in `bare` need none here."""
    if isinstance(expression, int):
        return str(expression)

    left, operator, right = expression
    bare_left, bare_right = {"*": ("*^", "^"), "^": ("", "^")}.get(operator, ("+-*^", "*^"))
    text = written(left, bare_left) + operator + written(right, bare_right)
    return text if operator in bare else f"({text})"


# Python's own arithmetic


def capped(expression):
    if isinstance(expression, int):
        return min(expression, HUGE)

    left, right = capped(expression[0]), capped(expression[2])
    if expression[1] == "+":
        return min(left + right, HUGE)
    if expression[1] == "-":  # This takes it that little of a huge number cancels.
        return HUGE if left == HUGE else left - right
    if expression[1] == "*":
        return min(left * right, HUGE)
    if left > 1 and (left.bit_length() - 1) * right > HUGE.bit_length():
        return HUGE
    return min(left**right, HUGE)


def residue(expression, modulus):
    """Goes by Euler's totient, for a modulus whose only prime factors are 2 and 5."""
    if isinstance(expression, int):
        return expression % modulus

    left, operator, right = expression
    if operator != "^":
        left, right = residue(left, modulus), residue(right, modulus)
        return {"+": left + right, "-": left - right, "*": left * right}[operator] % modulus

    exponent = capped(right)
    if exponent == HUGE:
        totient = modulus // math.gcd(modulus, 10) * (4 if modulus % 5 == 0 else 1)
        exponent = residue(right, totient) + totient
    return pow(residue(left, modulus), exponent, modulus)


def powers(expression, limit, outer=1, too_long=()):
    """Yields each base, its exponent, and the too-long exponents that it's under as well."""
    if isinstance(expression, int):
        yield expression, outer, too_long
    elif expression[1] == "*":
        yield from powers(expression[0], limit, outer, too_long)
        yield from powers(expression[2], limit, outer, too_long)
    elif len(str(exponent := outer * capped(expression[2]))) > limit or exponent >= HUGE:
        yield from powers(expression[0], limit, outer, too_long + (expression[2],))
    elif exponent > 0:
        yield from powers(expression[0], limit, exponent, too_long)


def measure(factors, count):
    """Returns the length and first digits of a product of (base, exponent) pairs."""
    spare = count + 200
    decimal.getcontext().prec = len(str(sum(exponent for _, exponent in factors))) + spare + 20

    # The nudge keeps a number like 3 * 10^n from being rounded down to 2999...
    nudge = decimal.Decimal(10) ** -spare
    log = sum((decimal.Decimal(base).log10() * exponent for base, exponent in factors), nudge)
    return int(log) + 1, str(int(10 ** (log - int(log) + count - 1)))


def beginning(expression, count, last_count, limit):
    """Returns the length and the first digits, with None for what NOTES.md says is unknown."""
    if (value := capped(expression)) < 10 ** max(count, last_count):
        return len(str(value)), str(value)[:count] + ("..." if value >= 10**count else "")

    groups = collections.defaultdict(list)
    for base, exponent, too_long in powers(expression, limit):
        if base > 1:
            groups[too_long].append((base, exponent))

    length, first = measure(groups.pop((), []), count)
    if any(measure(group, 100)[1] != "1" + "0" * 99 for group in groups.values()):
        return None, None
    return None if groups else length, first + "..."


class Negative(Exception):
    """A subtraction goes below zero. This holds the position of its `-`."""


class Unclear(Exception):
    """The two sides of a subtraction are too near for these bounds to tell which is larger."""


DOWN, UP = (
    decimal.Context(900, rounding, Emax=decimal.MAX_EMAX)
    for rounding in (decimal.ROUND_FLOOR, decimal.ROUND_CEILING)
)


def raised(base, exponent, context):
    if exponent == 0:
        return decimal.Decimal(1)
    root = raised(base, exponent // 2, context)
    return context.multiply(context.multiply(root, root), base if exponent % 2 else 1)


def bounds(expression, minuses):
    """Goes by floating point, rounded both ways. `minuses` gives each `-` its position."""
    if isinstance(expression, int):
        return DOWN.plus(expression), UP.plus(expression)

    low, high = bounds(expression[0], minuses)
    position = next(minuses) if expression[1] == "-" else None
    other_low, other_high = bounds(expression[2], minuses)
    if expression[1] == "+":
        return DOWN.add(low, other_low), UP.add(high, other_high)
    if expression[1] == "*":
        return DOWN.multiply(low, other_low), UP.multiply(high, other_high)
    if expression[1] == "^":
        return raised(low, int(other_low), DOWN), raised(high, int(other_high), UP)

    if high < other_low:
        raise Negative(position)
    if low <= other_high and not low == high == other_low == other_high:
        raise Unclear
    return DOWN.subtract(low, other_high), UP.subtract(high, other_low)


def ends_of(bound, count):
    if bound == 0:
        return 1, "0"
    length = bound.adjusted() + 1
    digits = "".join(map(str, bound.as_tuple().digits))
    return length, digits.ljust(count, "0")[: min(count, length)]


# Running the program, and comparing


def run(*arguments):
    done = subprocess.run(
        [os.environ["PROGRAM"], *map(str, arguments)], capture_output=True, text=True, timeout=60
    )
    return done.returncode, done.stdout, done.stderr


@contextlib.contextmanager
def promptly(what):
    """Goes by the processor's time and not the clock's, which a busy machine would run out."""
    before = resource.getrusage(resource.RUSAGE_CHILDREN).ru_utime
    yield
    seconds = resource.getrusage(resource.RUSAGE_CHILDREN).ru_utime - before
    assert seconds < 5, (what, seconds)


def last_line(expression, count, is_longer):
    last = str(residue(expression, 10**count))
    return f"last:   {'...' + last.zfill(count) if is_longer else last}\n"


def answer(length, first, last, limit=DEFAULT_LIMIT):
    """Words what `run` should return. None is for what a too-tall tower leaves unknown."""
    too_tall = f"unknown, as the tower is too tall (an exponent has more than {limit:,} digits)"
    if first is None:
        length, first = "unknown", too_tall
    elif length is None:
        length = too_tall
    else:
        length = "1 digit" if length == 1 else f"{length:,} digits"
    return 0, f"length: {length}\nfirst:  {first}\n{last}", ""


def refusal(position, reason):
    return 2, "", f"ends: character {position}: {reason}\n"


def check_product(expression, first_count, last_count, limit=DEFAULT_LIMIT):
    """Returns the kind of answer that was expected and found."""
    length, first = beginning(expression, first_count, last_count, limit)
    last = last_line(expression, last_count, capped(expression) >= 10**last_count)
    arguments = [written(expression), "--first", first_count, "--last", last_count]
    arguments += ["--full-length", "--max-exponent-digits", limit]
    expected, found = answer(length, first, last, limit), run(*arguments)
    assert found == expected, f"{arguments}\nexpected: {expected}\nfound:    {found}"

    if first is None:
        return "last digits only"
    if length is None:
        return "no length"
    return "both ends" if first.endswith("...") else "whole"


def check_sum(expression, first_count, last_count):
    """Returns the kind of answer that was expected and found."""
    text = written(expression)
    found = run(text, "--first", first_count, "--last", last_count)
    try:
        low, high = bounds(expression, (at + 1 for at, char in enumerate(text) if char == "-"))
    except Negative as position:
        assert found == refusal(position, "the result is negative"), (text, found)
        return "negative"
    except Unclear:
        assert found[0] in (0, 2), (text, found)
        return "unclear"

    length, first = ends_of(low, first_count)
    last = last_line(expression, last_count, length > last_count)

    # A rounded upper bound can't tell 999... from the power of ten above it.
    if (length, first) != ends_of(high, first_count):
        assert found[0] == 0 and found[1].endswith(last), (text, found)
        return "close"

    first += "..." if length > first_count else ""
    assert found == answer(length, first, last), (text, found)
    return "long" if length > 1_000_000 else "short"


def check_printed(rng, text):
    """Compares a plain text with an article's form of it, and returns any refusal's reason."""
    tokens = re.findall(r"\d+|.", text)
    printed = [as_printed(rng, token) for token in tokens]
    expected = code, _, error = run(text)
    reason = None
    if code != 0:
        position, reason = re.fullmatch(r"ends: character (\d+): (.*)\n", error).groups()
        assert expected == refusal(position, reason), text
        before = len(re.findall(r"\d+|.", text[: int(position) - 1]))
        expected = refusal(len("".join(printed[:before])) + 1, reason)

    assert run("".join(printed)) == expected, printed
    return reason


# Drawing expressions


def as_printed(rng, token):
    signs = {"*": "×", "-": rng.choice("\u2212\u2013")}
    form = f"{int(token):,}" if token.isdigit() else signs.get(token, token)
    chosen = rng.choice([form, form, token])
    return chosen + "".join(rng.choices(SPACES, k=rng.choice([0, 0, 1, 2])))


def any_term(rng, length):
    """Returns a small number, or a power that has about `length` digits."""
    if rng.random() < 0.25:
        return rng.choice([0, 1, 1, 2, 9, 10, 999])

    base = rng.choice(BASES + [10, 10, 100])
    exponent = round(length / math.log10(base)) + rng.choice([0, 0, 1, 2, 30, 300])
    return product(rng.randint(1, 12), tower(base, rng.choice([exponent, (exponent + 1, "-", 1)])))


def any_sum(rng, depth, length):
    if depth == 0:
        return any_term(rng, length)

    operator = rng.choice("+++--*^")
    left = any_sum(rng, depth - 1, length)
    if operator == "^":
        return tower(left, rng.choice([0, 1, 2, 3, 17]))
    return (left, operator, any_sum(rng, rng.randrange(depth), length))


def sum_of_powers(rng, length):
    """Returns a row of 2,000 powers, of which the largest has about `length` digits."""
    exponent = round(length / math.log10(2000))
    rising, falling = range(1, 2001), range(2000, 0, -1)
    bases, signs = rng.choice([(rising, "+"), (falling, rng.choice(["+", "+-"]))])
    total = tower(bases[0], exponent)
    for base in bases[1:]:
        total = (total, rng.choice(signs), tower(base, exponent))
    return total


def any_exponent(rng):
    height = rng.choice([1, 1, 2, 2, 2, 3, 3, 4, 7])
    floors = [rng.choice([0, 1, 2, 2, 2, 3, 3, 3, 4, 5, 6, 9, 10, 20]) for _ in range(height)]
    return product(tower(*floors), rng.randint(0, 99)) if rng.random() < 0.2 else tower(*floors)


def any_expression(rng, depth):
    shape = rng.choice(["number", "product", "power", "power", "pair"]) if depth else "number"
    if shape == "number":
        return rng.choice(BASES + [0, 1, 1, 10, 100, 1000])
    if shape == "product":
        return product(any_expression(rng, depth - 1), any_expression(rng, depth - 1))
    if shape == "power":
        return tower(any_expression(rng, depth - 1), any_exponent(rng))

    shared = any_exponent(rng)  # Twos and fives under this may or may not pair up.
    return product(tower(rng.choice([2, 4, 20]), shared), tower(rng.choice([5, 25, 50]), shared))


# The tests


def test_products_of_powers(rng):
    """Products of up to four powers have both ends, under exponents of up to 222 digits."""
    for _ in range(200):
        count = rng.randint(1, 4)
        towers = [
            (rng.choice(BASES), rng.randint(2, 30), rng.randint(12, 150)) for _ in range(count)
        ]
        expression = product(*(tower(*floors) for floors in towers))
        assert check_product(expression, rng.randint(1, 120), rng.randint(1, 400)) == "both ends"


def test_many_digits(_rng):
    """Thousands of digits are right at each end of a tower."""
    check_product(tower(5, 5, 3125), 1500, 3000)


def test_nested_products(rng):
    """Bracketed bases and towers of up to eight floors get each kind of answer."""
    kinds = collections.Counter(
        check_product(
            any_expression(rng, 4), rng.randint(1, 60), rng.randint(1, 200), rng.randint(3, 150)
        )
        for _ in range(1500)
    )
    assert len(kinds) == 4 and min(kinds.values()) >= 40, kinds


def test_exponent_limit(_rng):
    """The longest exponent that's allowed is all nines, whether it's one number or nested ones."""
    for limit in [3, 4, 9, 10, 19, 20, 21, 50, 301]:
        for base in [2, 7, 10, 50, product(4, 25), product(3, tower(10, 1))]:
            kind = "no length" if capped(base) in (10, 100) else "last digits only"
            for allowed in [tower(base, 10**limit - 1), tower(tower(base, 9), 10**limit // 9)]:
                assert check_product(allowed, 30, 30, limit) == "both ends"
            for too_long in [tower(base, 10, limit), tower(tower(base, 2, limit), 5, limit)]:
                assert check_product(too_long, 30, 30, limit) == kind


def test_sums(rng):
    """The terms of each of these are of about the same length, so that their first digits meet."""
    kinds = collections.Counter(
        check_sum(any_sum(rng, 3, length), rng.randint(1, 60), rng.randint(1, 200))
        for length in [5, 60, 10**8, 10**12] * 375
    )
    assert min(kinds["negative"], kinds["short"], kinds["long"]) >= 200, kinds
    assert kinds["unclear"] <= 50, kinds


def test_sums_of_many_terms(rng):
    """These have enough terms for a rough try, and are too long for it to write out.

    Nine in ten are negative, so most other seeds draw too few that are long.
    """
    kinds = collections.Counter(
        check_sum(any_sum(rng, 7, length), rng.randint(1, 60), rng.randint(1, 200))
        for length in [9000, 20_000, 10**8] * 60
    )
    assert min(kinds["negative"], kinds["short"], kinds["long"]) >= 10, kinds


def test_cancelled_digits(rng):
    """These cancel up to 800 digits, before they're raised to a power."""
    for cancelled in [30, 50, 200, 800]:
        term = tower(rng.choice([3, 7, 2027]), 10**8)
        difference = (product(10**cancelled + 7, term), "-", product(10**cancelled, (term, "+", 1)))
        assert check_sum(tower(difference, 10**9), 20, 20) == "long"


def test_tall_sums(rng):
    """A tall tower plus anything, or minus a short number, has its last digits in any position."""
    for _ in range(200):
        tall = tower(rng.choice([2, 3, 6, 7, 15]), 9, 9, rng.randint(9, 99))
        other = rng.choice([tower(rng.choice(BASES), 9, 9), tower(8, 8, 8, 8), rng.choice(BASES)])
        total = rng.choice([(tall, "+", other), (other, "+", tall), (tall, "-", rng.choice(BASES))])
        expression = rng.choice([total, product(6, total), tower(total, 3), tower(12, total)])
        expected = answer(None, None, last_line(expression, 40, is_longer=True))
        assert run(written(expression), "--last", 40) == expected, expression


def test_printed_forms(rng):
    """An article's form gets the same answer, or is refused at the same token."""
    kinds = collections.Counter()
    for length in [5, 60, 10**8, 10**12] * 150:
        text = written(any_sum(rng, 3, length))
        at = rng.randint(1, len(text))
        slip = rng.choice("x()") if rng.random() < 1 / 3 else ""
        kinds[check_printed(rng, text[:at] + slip + text[at:])] += 1
    assert len(kinds) >= 5 and min(kinds[None], kinds["the result is negative"]) >= 100, kinds


def test_cancelled_terms(rng):
    """Huge terms that cancel change nothing, even where what's left is on the line between short
    and long. A rough try draws that line lower.
    """
    on_the_line = [1_111_111, 1_111_112, 1_111_113, 1_111_114, 1_112_000, 1_114_000]
    for lengths in [on_the_line, range(8530, 8570)] * 60:
        zeros = rng.choice(lengths)
        left_over = "+".join(f"10^{n}" for n in [zeros, *range(10, rng.choice([20, 100, 100]), 10)])
        alike = f"3^{int(zeros / math.log10(3))}"
        step = rng.choice(["*1", "*2", "^1"]) + rng.choice(["+1", "+1", "-1", f"+{alike}"])
        form, *options = rng.choice([["7^({})"], ["7^({})"], ["{}", "-l", 1_000_000], ["({})^2"]])
        huge = rng.choice(["10^10^100", "3*10^10^20"])
        plain = run(form.format(f"({left_over}){step}"), *options)
        cancelled = run(form.format(f"({huge}+{left_over}-{huge}){step}"), *options)
        assert cancelled[:2] == plain[:2] and plain[0] in (0, 2), (form, huge, left_over, step)


def test_rows_of_powers(rng):
    """A row of powers is quick at any length, as the whole expression, a factor or a base."""
    for length in [10**4, 10**5, 500_000, 10**6, 1_200_000, 2 * 10**6, 4 * 10**6, 10**8]:
        total = sum_of_powers(rng, length)
        expression = rng.choice([total, total, product(7, total), tower(total, 3)])
        with promptly(length):
            kind = check_sum(expression, rng.randint(1, 60), rng.randint(1, 200))
            assert kind in ("short", "long", "close"), (length, kind)


def test_rows_with_towers(rng):
    """A long row of powers is quick beside a tall tower, or as an exponent."""
    for form in ["9^9^9^9+{}", "{}+3*10^10^10^10", "3*10^10^10^10-({})", "7^({})"]:
        exponent = rng.randint(900_000, 1_500_000)
        text = form.format("+".join(f"{base}^{exponent}" for base in range(1, 1001)))
        with promptly((form, exponent)):
            assert run(text)[0] == 0, (form, exponent)


def main(names):
    tests = {name: test for name, test in globals().items() if name.startswith("test_")}
    if not tests.keys() >= set(names):
        sys.exit(f"The tests are {', '.join(tests)}.")

    for name in names or tests:
        tests[name](random.Random(SEED))


if __name__ == "__main__":
    main(sys.argv[1:])
