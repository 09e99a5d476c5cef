#!/usr/bin/env -S python3 -B
"""Compares the package's arithmetic with Python's 80-digit decimals.

Usage: test/accuracy.py [SEED [CASES]], where CASES is the count for each operation.

support/values.py says how an error is measured.
"""
import math
import random
import sys
from decimal import Decimal

from support.calculator import ask, built_calculator, report
from support.operands import any_float, any_stack, offset, positive, signed
from support.values import BERNOULLI, LN_10, PI, UNIT, Exact, Stack, is_within, ten_to, use_digits

use_digits(80)

ONE = Exact(1, Decimal(0))


# The reference. It has one formula for each operation, whatever the operands' sizes.


def add(a, b):
    if a.sign == 0 or b.sign == 0:
        return a if a.sign else b
    large, small = (a, b) if a.log >= b.log else (b, a)
    factor = Exact.of(1 + a.sign * b.sign * ten_to(max(small.log - large.log, -100)))
    return mul(large, factor)


def sub(a, b):
    return add(a, b.negated())


def mul(a, b):
    return Exact(a.sign * b.sign, a.log + b.log)


def div(a, b):
    return Exact(a.sign * b.sign, a.log - b.log)


def power(base, exponent):
    is_negative = base.sign < 0 and round(exponent.decimal()) % 2 == 1
    return Exact(-1 if is_negative else 1, base.log * exponent.decimal())


def factorial(x):
    """Stirling's series, which from 100 on is good to 40 digits with ten terms."""
    n, climbed = x.decimal(), Decimal(1)
    while n < 100:
        n += 1
        climbed *= n
    series = sum(BERNOULLI[k] / (k * (k - 1)) * (1 / n) ** (k - 1) for k in range(2, 21, 2))
    return Exact(1, (n * n.ln() - n + ((2 * PI * n).sqrt() / climbed).ln() + series) / LN_10)


def logarithm(a, base):
    return Exact.of(a.log / base.log)


def series_sum(first, ratio, count):
    if ratio == ONE:
        return mul(first, count)
    return mul(first, div(sub(power(ratio, count), ONE), sub(ratio, ONE)))


# Operands for each operation.


def exponent(rng):
    """A value that a decimal can hold, so that the reference can raise ten to it."""
    return any_float(rng) if rng.random() < 0.7 else any_stack(rng, 1, 1e15)


def pair(rng):
    """Two values, which are often so close in size that they nearly cancel."""
    a = positive(rng)
    b = positive(rng)
    if rng.random() < 0.3 and a.top < 1e300:
        b = a._replace(top=a.top + rng.choice([a.top * offset(rng), rng.uniform(0, 5)]))
    return signed(rng, a), signed(rng, b)


def power_operands(rng):
    if rng.random() < 0.2:
        return signed(rng, positive(rng)), signed(rng, Stack.of(rng.randint(1, 2000)))
    return positive(rng), signed(rng, exponent(rng))


def log_operands(rng):
    if rng.random() < 0.2:
        return Stack.of(1 + offset(rng)), Stack.of(1 + rng.randint(1, 1000) * 2**-52)
    base = positive(rng)
    return (positive(rng), base) if base != Stack.of(1) else log_operands(rng)


def one_positive(rng):
    return (positive(rng),)


def one_exponent(rng):
    return (signed(rng, exponent(rng)),)


def factorial_operands(rng):
    return (Stack.of(rng.uniform(0, 180)) if rng.random() < 0.5 else exponent(rng),)


def steep_series_operands(rng):
    """A series of floats whose sum is near the largest float, or whose ratio's powers pass it."""
    first = rng.choice([1, rng.random(), 10 ** rng.uniform(-307, 0), sys.float_info.min])
    ratio = 1 + rng.choice([max(offset(rng), 2**-52), rng.randint(1, 9), 1e300 ** rng.random()])
    room = -math.log(first) * rng.choice([0, rng.random(), 1])
    count = int((math.log(sys.float_info.max) + room) / math.log(ratio)) + rng.randint(0, 2)
    sign = rng.choice([1, -1]) if count < 2**53 else 1
    return signed(rng, Stack.of(first)), Stack.of(sign * ratio), Stack.of(count)


def series_operands(rng):
    if rng.random() < 0.25:
        return steep_series_operands(rng)
    count = rng.choice([rng.randint(2, 70), rng.randint(2, 2000), round(10 ** rng.uniform(1, 15))])
    first = signed(rng, positive(rng))
    if rng.random() < 0.1:
        return first, positive(rng), Stack(1, 1, rng.uniform(309, 1000))
    return first, signed(rng, positive(rng)), Stack.of(count)


# The units of error that an answer is allowed. README.md gives the reasons for the larger ones.


def two_units(_answer, *_operands):
    return 2


def log_units(answer, a, base):
    if answer.height == a.height == base.height == 0 and answer.top.is_integer():
        whole_power = power(base.exact(), answer.exact())
        # The power is rounded, and a value within two steps of it may get the same answer.
        steps = UNIT + 2 * Decimal(math.ulp(a.top)) / Decimal(a.top)
        if abs(whole_power.log - a.exact().log) * LN_10 <= steps:
            return 48
    return 2


def series_units(_answer, _first, _ratio, count):
    return 4 + int(count.top) // 2 if count.height == 0 and count.top <= 64 else 4


OPERATIONS = {
    "add": (add, pair, two_units),
    "sub": (sub, pair, two_units),
    "mul": (mul, pair, two_units),
    "div": (div, pair, two_units),
    "pow": (power, power_operands, two_units),
    "log": (logarithm, log_operands, log_units),
    "exp": (lambda a: Exact(1, a.decimal() / LN_10), one_exponent, two_units),
    "exp10": (lambda a: Exact(1, a.decimal()), one_exponent, two_units),
    "ln": (lambda a: Exact.of(a.log * LN_10), one_positive, two_units),
    "log10": (lambda a: Exact.of(a.log), one_positive, two_units),
    "factorial": (factorial, factorial_operands, two_units),
    "sum": (series_sum, series_operands, series_units),
}


def wrong_answers(calculator, name, rng, count):
    reference, draw, allowed_units = OPERATIONS[name]
    cases = [draw(rng) for _ in range(count)]
    lines = [[name] + [operand.text() for operand in operands] for operands in cases]
    for operands, line, text in zip(cases, lines, ask(calculator, lines), strict=True):
        answer = Stack.read(text)
        units = allowed_units(answer, *operands)
        if not is_within(answer, reference, operands, units):
            yield f"{' '.join(line)} gave {text}, which is over {units:.0f} units off"


def main(seed=1, count=3000):
    with built_calculator() as calculator:
        wrong = []
        for name in OPERATIONS:
            wrong += wrong_answers(calculator, name, random.Random(f"{seed} {name}"), count)

    return report(wrong)


if __name__ == "__main__":
    sys.exit(main(*map(int, sys.argv[1:])))
