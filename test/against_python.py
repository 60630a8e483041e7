#!/usr/bin/env python3
"""Compares the built program, $PROGRAM, with Python's own integers and logarithms."""
import decimal
import os
import random
import subprocess

BASES = [2, 3, 4, 5, 6, 7, 8, 10, 12, 15, 20, 25, 50, 99, 101, 125, 1024, 2027, 10**30 - 1, 3**200]


def check(expression, length, first, last):
    options = ["--first", str(len(first)), "--last", str(len(last)), "--full-length"]
    found = subprocess.check_output([os.environ["PROGRAM"], expression, *options], text=True)
    expected = f"length: {length:,} digits\nfirst:  {first}...\nlast:   ...{last}\n"
    assert found == expected, f"{expression}\nexpected:\n{expected}found:\n{found}"


def check_towers(towers, first_count, last_count):
    """Checks a product of towers, each of which is three numbers a, b, c that stand for a^b^c."""
    decimal.getcontext().prec = max(len(str(b**c)) for _, b, c in towers) + first_count + 200
    log = sum(decimal.Decimal(a).log10() * b**c for a, b, c in towers)
    first = int(10 ** (log - int(log) + first_count - 1))

    last = 1
    for a, b, c in towers:
        last = last * pow(a, b**c, 10**last_count) % 10**last_count

    expression = " * ".join(f"{a}^{b}^{c}" for a, b, c in towers)
    check(expression, int(log) + 1, str(first), str(last).zfill(last_count))


rng = random.Random(1)
for _ in range(200):
    count = rng.randint(1, 4)
    towers = [(rng.choice(BASES), rng.randint(2, 30), rng.randint(12, 150)) for _ in range(count)]
    check_towers(towers, rng.randint(1, 120), rng.randint(1, 400))

check_towers([(5, 5, 3125)], 1500, 3000)
