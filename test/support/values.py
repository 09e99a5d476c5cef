"""The package's values, and the decimals that they're compared with.

An answer's error is measured in its top float, in units of 2^-52 of that float. Operands that are
floats count as exact. One that's beyond floats is only known to its top's last digit, so that top
may be moved by as many units too, which matters where the answer comes back down to a lower layer.

Importing this sets no precision. Each script chooses its own with `use_digits`.
"""
import decimal
import itertools
import math
from decimal import Decimal
from fractions import Fraction
from typing import NamedTuple

# The constants have 80 digits, whatever precision a script works to.
EIGHTY_DIGITS = decimal.Context(prec=80)

UNIT = Decimal(2.0**-52)
LN_10 = EIGHTY_DIGITS.ln(10)
PI = Decimal("3.1415926535897932384626433832795028841971693993751058209749445923078164062862090")
MIN_TOP = 308.25471555991675
MIN_RECIPROCAL_TOP = 307.6526555685888


def use_digits(digits):
    decimal.setcontext(decimal.Context(prec=digits, Emax=decimal.MAX_EMAX, Emin=decimal.MIN_EMIN))


def bernoulli_numbers(count):
    numbers = [Fraction(1)]
    for n in range(1, count):
        numbers.append(-sum(math.comb(n + 1, k) * numbers[k] for k in range(n)) / (n + 1))
    return [EIGHTY_DIGITS.divide(number.numerator, number.denominator) for number in numbers]


BERNOULLI = bernoulli_numbers(21)


def ten_to(exponent):
    return (exponent * LN_10).exp()


class Exact(NamedTuple):
    """The number sign * 10^log. Decimals reach 10^10^18, so this holds two layers."""

    sign: int
    log: Decimal

    @staticmethod
    def of(number):
        return Exact(int(number.compare(0)), abs(number).log10() if number else number)

    def decimal(self):
        return self.sign * ten_to(self.log)

    def negated(self):
        return Exact(-self.sign, self.log)


class Stack(NamedTuple):
    """A Magnitude. The height is its count of layers, which is negative for a reciprocal."""

    sign: int
    height: int
    top: float

    @staticmethod
    def of(number):
        return Stack((number > 0) - (number < 0), 0, abs(float(number)))

    @staticmethod
    def read(text):
        *tens, top = text.lstrip("-").split("^")
        height = -len(tens) if "^-" in text else len(tens)
        return Stack(-1 if text[0] == "-" else int(text != "0"), height, abs(float(top)))

    def text(self):
        tens = "10^-" + "10^" * (-self.height - 1) if self.height < 0 else "10^" * self.height
        return "-" * (self.sign < 0) + tens + repr(self.top)

    def exact(self, units=0):
        """The value, after moving its top by that many units."""
        top = Decimal(self.top) * (1 + units * UNIT)
        if self.height == 0:
            return Exact.of(self.sign * top)
        log = top if abs(self.height) == 1 else ten_to(top)
        return Exact(self.sign, log if self.height > 0 else -log)


def position(value):
    """A key that sorts exact values in their order."""
    return value.sign, value.sign * value.log


def is_within(answer, reference, operands, units):
    low, high = sorted(position(answer.exact(moved)) for moved in (-units, units))
    if low <= position(reference(*(operand.exact() for operand in operands))) <= high:
        return True

    choices = [[a.exact(-units), a.exact(units)] if a.height else [a.exact()] for a in operands]
    results = [position(reference(*moved)) for moved in itertools.product(*choices)]
    return min(results) <= high and low <= max(results)
