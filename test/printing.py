#!/usr/bin/env -S python3 -B
"""Compares what `format` and `format_fixed` write with Python's 80-digit decimals.

Usage: test/printing.py [SEED [CASES]], where CASES is the count for each of the two.
"""
import decimal
import math
import random
import sys
from decimal import Decimal

from support.calculator import ask, built_calculator, report
from support.operands import positive, signed
from support.values import UNIT, Stack, ten_to, use_digits

use_digits(80)


def half_beside(top, size, kept):
    """The half that a size beyond floats may go with, when it's rounded to `kept` digits, if any.

    That half is within the known digits, and its own top is at most a step from this one.
    """
    last_place = Decimal(10) ** (size.adjusted() + 1 - kept)
    half = (size // last_place + Decimal("0.5")) * last_place
    is_beside = abs(float(abs(half.log10())) - top) <= math.ulp(top)
    return half if is_beside and kept < 15 - len(str(int(top))) else None


def is_rounding(text, value, digits):
    """Whether the text is the value, rounded to the digits that were asked for and are known."""
    *tens, numeral = text.lstrip("-").split("^")
    printed, size, half = abs(Decimal(numeral)), Decimal(value.top), None
    if len(tens) == abs(value.height):
        kept = max(digits, size.adjusted() + 1) if 1 <= size < 2**53 else digits
        slack = size * UNIT / 2
    elif len(tens) == abs(value.height) - 1:
        kept = min(digits, 15 - len(str(int(value.top))))
        size = ten_to(-size if value.height == -1 else size)
        slack = size * UNIT * 2
        half = half_beside(value.top, size, kept)
    else:
        return False

    last_place = Decimal(10) ** (size.adjusted() + 1 - kept)
    return (
        text.startswith("-") == (value.sign < 0)
        and ("^-" in text) == (value.height < 0 and len(tens) > 0)
        and len(printed.normalize().as_tuple().digits) <= kept
        and (abs(printed - size) <= last_place / 2 + slack or printed - last_place / 2 == half)
    )


def wrong_printings(calculator, rng, count):
    cases = [(signed(rng, positive(rng)), rng.randint(1, 17)) for _ in range(count)]
    texts = ask(calculator, [["format", value.text(), str(digits)] for value, digits in cases])
    for (value, digits), text in zip(cases, texts, strict=True):
        if not is_rounding(text, value, digits):
            yield f"{value.text()} was printed to {digits} digits as {text}"


def to_decimals(number, decimals):
    return f"{number.quantize(Decimal(10) ** -decimals, decimal.ROUND_HALF_UP):f}"


def to_scientific(number, decimals):
    rounded = Decimal(to_decimals(number.scaleb(-number.adjusted()), decimals))
    mantissa, carry = (Decimal(1), 1) if rounded == 10 else (rounded, 0)
    return f"{to_decimals(mantissa, decimals)}e{number.adjusted() + carry}"


def fixed_numerals(value, decimals):
    """The ways that format_fixed may write what's after the tens. A float has just one."""
    if value.height != 0 and value.top < 1e14:
        size = ten_to(Decimal(-value.top if value.height == -1 else value.top))
        known = min(decimals, 14 - len(str(int(value.top))))
        half = half_beside(value.top, size, known + 1)
        sizes = [size * (1 - 2 * UNIT), size * (1 + 2 * UNIT), half]
        return {to_scientific(near, known) for near in sizes if near}

    size = Decimal(repr(value.top))
    if not 1e-5 <= value.top < 2**53 or Decimal(to_decimals(size, decimals)) == 0:
        return {to_scientific(size, decimals)}
    is_exact = value.height == 0 and value.top.is_integer()
    return {to_decimals(size, decimals if is_exact else min(decimals, 16 - size.adjusted()))}


def any_price(rng):
    """A float with few digits, so that it's often a half, carries or nearly rounds to zero."""
    digits = rng.choice(["", "4", "9" * rng.randint(1, 15), str(rng.randint(1, 10**6))])
    return Stack.of(float(f"{digits}{rng.choice('14559')}e{rng.randint(-12, 12)}"))


def wrong_fixed_printings(calculator, rng, count):
    values = [signed(rng, rng.choice([positive, any_price])(rng)) for _ in range(count)]
    cases = [(value, rng.choice([rng.randint(0, 3), rng.randint(0, 15)])) for value in values]
    texts = ask(calculator, [["format_fixed", value.text(), str(n)] for value, n in cases])
    for (value, decimals), text in zip(cases, texts, strict=True):
        tens = abs(value.height) - (value.height != 0 and value.top < 1e14)
        prefix = "-" * (value.sign < 0) + "10^" * tens
        if value.height < 0:
            prefix = prefix.replace("^", "^-", 1)
        if text not in {prefix + numeral for numeral in fixed_numerals(value, decimals)}:
            yield f"{value.text()} was printed to {decimals} decimals as {text}"


def main(seed=1, count=3000):
    with built_calculator() as calculator:
        wrong = list(wrong_printings(calculator, random.Random(f"{seed} format"), count))
        wrong += wrong_fixed_printings(calculator, random.Random(f"{seed} format_fixed"), count)

    return report(wrong)


if __name__ == "__main__":
    sys.exit(main(*map(int, sys.argv[1:])))
