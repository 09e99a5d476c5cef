#!/usr/bin/env -S python3 -B
"""Checks that whole powers have whole logarithms, against Python's 80-digit decimals.

Usage: test/whole_logarithms.py [SEED [CASES]]. Each case is a power that's tried in two ways.
"""
import random
import sys
from decimal import Decimal

from support.calculator import ask, built_calculator, report
from support.operands import positive, signed
from support.values import UNIT, Exact, Stack, use_digits

use_digits(80)


def whole_power_operands(rng):
    """A base and a whole exponent. The power is often near 1, or near a layer's edge."""
    exponent = rng.choice([rng.randint(1, 30), rng.randint(1, 10**4), int(1e14 ** rng.random())])
    edge = Decimal(rng.choice([sys.float_info.max, sys.float_info.min]))
    divisor = exponent ** rng.choice([1, rng.random()])
    base = rng.choice([
        positive(rng),
        Stack.of(rng.randint(2, 1000)),
        Stack.of(1 + rng.uniform(-0.02, 0.02) / exponent),
        Stack.of(edge ** (Decimal(1) / exponent)),
        Stack(1, rng.choice([1, -1]), sys.float_info.max / divisor),
        Stack(1, rng.choice([2, -2]), rng.uniform(309, 1000)),
    ])
    if base == Stack.of(1):
        return whole_power_operands(rng)
    return base, signed(rng, Stack.of(exponent))


def true_digits(value):
    """A positive value in 80 digits. If they'd all go to the exponent, it's written as a power."""
    return f"{value.decimal():e}" if abs(value.log) < 1e17 else f"10^{value.log:e}"


def broken_whole_logs(calculator, rng, count):
    """README.md's promise, for the package's own powers and for those read from the true digits."""
    cases = [whole_power_operands(rng) for _ in range(count)]
    lines = [["pow", base.text(), n.text()] for base, n in cases]
    for base, n in cases:
        lines.append(["parse", true_digits(Exact(1, base.exact().log * n.sign * int(n.top)))])

    powers = list(zip(ask(calculator, lines), cases * 2, strict=True))
    answers = ask(calculator, [["log", x, base.text()] for x, (base, _) in powers])
    for (text, (base, n)), answer in zip(powers, answers, strict=True):
        x, given = Stack.read(text), Stack.read(answer)
        log = x.exact().log / base.exact().log
        gap = abs(log / (n.sign * int(n.top)) - 1)
        slack = 2 * UNIT if abs(x.height) >= 2 else 0

        # With an exponent near 10^14, the next power can round to x too, and be as near.
        is_whole = given.height == 0 and given.top.is_integer()
        is_nearest = is_whole and abs(Decimal(answer) - log) <= Decimal("0.5") + 2 * UNIT * abs(log)
        if gap <= Decimal("1e-14") - slack and not is_nearest:
            yield f"the log of {text} to base {base.text()} gave {answer}, and not {n.text()}"
        if gap > 48 * UNIT and given == n and x.height == base.height == 0:
            yield f"the log of {text} to base {base.text()} isn't close enough to be {answer}"


def main(seed=1, count=3000):
    with built_calculator() as calculator:
        wrong = list(broken_whole_logs(calculator, random.Random(f"{seed} whole log"), count))

    return report(wrong)


if __name__ == "__main__":
    sys.exit(main(*map(int, sys.argv[1:])))
