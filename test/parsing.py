#!/usr/bin/env -S python3 -B
"""Compares what `parse` reads with Python's 80-digit decimals.

Usage: test/parsing.py [SEED [CASES]]
"""
import random
import sys
from decimal import Decimal

from support.calculator import ask, built_calculator, report
from support.values import Exact, Stack, is_within, use_digits

use_digits(80)


def any_decimal(rng):
    digits = str(rng.randint(1, 10 ** rng.randint(1, 30)))
    point = rng.randint(0, len(digits))
    size = rng.choice([rng.randint(0, 400), rng.randint(280, 330), int(1e17 ** rng.random())])
    return f"{rng.choice('+-')}{digits[:point]}.{digits[point:]}e{rng.choice('+-')}{size}"


def wrong_readings(calculator, rng, count):
    texts = [any_decimal(rng) for _ in range(count)]
    answers = ask(calculator, [["parse", text] for text in texts])
    for text, answer in zip(texts, answers, strict=True):
        if not is_within(Stack.read(answer), lambda: Exact.of(Decimal(text)), [], 2):
            yield f"{text} was read as {answer}"


def main(seed=1, count=3000):
    with built_calculator() as calculator:
        wrong = list(wrong_readings(calculator, random.Random(f"{seed} parse"), count))

    return report(wrong)


if __name__ == "__main__":
    sys.exit(main(*map(int, sys.argv[1:])))
