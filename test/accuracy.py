#!/usr/bin/env python3
"""Compares the package's answers with Python's 80-digit decimals.

Usage: test/accuracy.py [SEED [CASES]], where CASES is the count for each operation.

An answer's error is measured in its top float, in units of 2^-52 of that float. Operands that are
floats count as exact. One that's beyond floats is only known to its top's last digit, so that top
may be moved by as many units too, which matters where the answer comes back down to a lower layer.
"""
import contextlib
import decimal
import itertools
import math
import random
import subprocess
import sys
import tempfile
from decimal import Decimal
from fractions import Fraction
from typing import NamedTuple

decimal.setcontext(decimal.Context(prec=80, Emax=decimal.MAX_EMAX, Emin=decimal.MIN_EMIN))

UNIT = Decimal(2) ** -52
LN_10 = Decimal(10).ln()
PI = Decimal("3.1415926535897932384626433832795028841971693993751058209749445923078164062862090")
MIN_TOP = 308.25471555991675
MIN_RECIPROCAL_TOP = 307.6526555685888


def ten_to(exponent):
    return (exponent * LN_10).exp()


class Exact(NamedTuple):
    """The number sign * 10^log. Decimals reach 10^10^18, so this holds two layers."""

    sign: int
    log: Decimal

    @staticmethod
    def of(number):
        return Exact(int(number.compare(0)), abs(number).log10() if number else number)

    def decimal(self):
        return self.sign * ten_to(self.log)

    def negated(self):
        return Exact(-self.sign, self.log)


ONE = Exact(1, Decimal(0))


class Stack(NamedTuple):
    """A Magnitude. The height is its count of layers, which is negative for a reciprocal."""

    sign: int
    height: int
    top: float

    @staticmethod
    def of(number):
        return Stack((number > 0) - (number < 0), 0, abs(float(number)))

    @staticmethod
    def read(text):
        *tens, top = text.lstrip("-").split("^")
        height = -len(tens) if "^-" in text else len(tens)
        return Stack(-1 if text[0] == "-" else int(text != "0"), height, abs(float(top)))

    def text(self):
        tens = "10^-" + "10^" * (-self.height - 1) if self.height < 0 else "10^" * self.height
        return "-" * (self.sign < 0) + tens + repr(self.top)

    def exact(self, units=0):
        """The value, after moving its top by that many units."""
        top = Decimal(self.top) * (1 + units * UNIT)
        if self.height == 0:
            return Exact.of(self.sign * top)
        log = top if abs(self.height) == 1 else ten_to(top)
        return Exact(self.sign, log if self.height > 0 else -log)


# The reference. It has one formula for each operation, whatever the operands' sizes.


def add(a, b):
    if a.sign == 0 or b.sign == 0:
        return a if a.sign else b
    large, small = (a, b) if a.log >= b.log else (b, a)
    factor = Exact.of(1 + a.sign * b.sign * ten_to(max(small.log - large.log, -100)))
    return mul(large, factor)


def sub(a, b):
    return add(a, b.negated())


def mul(a, b):
    return Exact(a.sign * b.sign, a.log + b.log)


def div(a, b):
    return Exact(a.sign * b.sign, a.log - b.log)


def power(base, exponent):
    is_negative = base.sign < 0 and round(exponent.decimal()) % 2 == 1
    return Exact(-1 if is_negative else 1, base.log * exponent.decimal())


def bernoulli_numbers(count):
    numbers = [Fraction(1)]
    for n in range(1, count):
        numbers.append(-sum(math.comb(n + 1, k) * numbers[k] for k in range(n)) / (n + 1))
    return [Decimal(number.numerator) / number.denominator for number in numbers]


BERNOULLI = bernoulli_numbers(21)


def factorial(x):
    """Stirling's series, which from 100 on is good to 40 digits with ten terms."""
    n, climbed = x.decimal(), Decimal(1)
    while n < 100:
        n += 1
        climbed *= n
    series = sum(BERNOULLI[k] / (k * (k - 1)) * (1 / n) ** (k - 1) for k in range(2, 21, 2))
    return Exact(1, (n * n.ln() - n + ((2 * PI * n).sqrt() / climbed).ln() + series) / LN_10)


def logarithm(a, base):
    return Exact.of(a.log / base.log)


def series_sum(first, ratio, count):
    if ratio == ONE:
        return mul(first, count)
    return mul(first, div(sub(power(ratio, count), ONE), sub(ratio, ONE)))


# Operands. Many are near 1 or near a layer's edge, since the formulas change there.


def offset(rng):
    return 10 ** rng.uniform(-16, 0)


def any_float(rng):
    return Stack.of(rng.choice([
        rng.randint(2, 1000),
        rng.uniform(0, 20),
        rng.uniform(0, 800),
        1 + offset(rng),
        1 - offset(rng),
        10 ** rng.uniform(-20, 20),
        10 ** rng.uniform(-307, 308),
        sys.float_info.max * (1 - offset(rng)),
        sys.float_info.min * (1 + offset(rng)),
    ]))


def any_stack(rng, layers, max_top):
    height = rng.choice([layers, -layers])
    start = MIN_RECIPROCAL_TOP if height == -1 else MIN_TOP
    rise = rng.choice([offset(rng), rng.uniform(0, 400), max_top ** rng.random()])
    return Stack(1, height, start + rise)


def positive(rng):
    layers = rng.choice([0, 0, 0, 1, 1, 2])
    return any_stack(rng, layers, 1e308 if layers == 1 else 1e15) if layers else any_float(rng)


def exponent(rng):
    """A value that a decimal can hold, so that the reference can raise ten to it."""
    return any_float(rng) if rng.random() < 0.7 else any_stack(rng, 1, 1e15)


def signed(rng, value):
    return value._replace(sign=rng.choice([1, -1]))


def pair(rng):
    """Two values, which are often so close in size that they nearly cancel."""
    a = positive(rng)
    b = positive(rng)
    if rng.random() < 0.3 and a.top < 1e300:
        b = a._replace(top=a.top + rng.choice([a.top * offset(rng), rng.uniform(0, 5)]))
    return signed(rng, a), signed(rng, b)


def power_operands(rng):
    if rng.random() < 0.2:
        return signed(rng, positive(rng)), signed(rng, Stack.of(rng.randint(1, 2000)))
    return positive(rng), signed(rng, exponent(rng))


def log_operands(rng):
    if rng.random() < 0.2:
        return Stack.of(1 + offset(rng)), Stack.of(1 + rng.randint(1, 1000) * 2**-52)
    base = positive(rng)
    return (positive(rng), base) if base != Stack.of(1) else log_operands(rng)


def one_positive(rng):
    return (positive(rng),)


def one_exponent(rng):
    return (signed(rng, exponent(rng)),)


def factorial_operands(rng):
    return (Stack.of(rng.uniform(0, 180)) if rng.random() < 0.5 else exponent(rng),)


def steep_series_operands(rng):
    """A series of floats whose sum is near the largest float, or whose ratio's powers pass it."""
    first = rng.choice([1, rng.random(), 10 ** rng.uniform(-307, 0), sys.float_info.min])
    ratio = 1 + rng.choice([max(offset(rng), 2**-52), rng.randint(1, 9), 1e300 ** rng.random()])
    room = -math.log(first) * rng.choice([0, rng.random(), 1])
    count = int((math.log(sys.float_info.max) + room) / math.log(ratio)) + rng.randint(0, 2)
    sign = rng.choice([1, -1]) if count < 2**53 else 1
    return signed(rng, Stack.of(first)), Stack.of(sign * ratio), Stack.of(count)


def series_operands(rng):
    if rng.random() < 0.25:
        return steep_series_operands(rng)
    count = rng.choice([rng.randint(2, 70), rng.randint(2, 2000), round(10 ** rng.uniform(1, 15))])
    first = signed(rng, positive(rng))
    if rng.random() < 0.1:
        return first, positive(rng), Stack(1, 1, rng.uniform(309, 1000))
    return first, signed(rng, positive(rng)), Stack.of(count)


# The units of error that an answer is allowed. README.md gives the reasons for the larger ones.


def two_units(_answer, *_operands):
    return 2


def log_units(answer, a, base):
    if answer.height == a.height == base.height == 0 and answer.top.is_integer():
        whole_power = power(base.exact(), answer.exact())
        # The power is rounded, and a value within two steps of it may get the same answer.
        steps = UNIT + 2 * Decimal(math.ulp(a.top)) / Decimal(a.top)
        if abs(whole_power.log - a.exact().log) * LN_10 <= steps:
            return 48
    return 2


def series_units(_answer, _first, _ratio, count):
    return 4 + int(count.top) // 2 if count.height == 0 and count.top <= 64 else 4


OPERATIONS = {
    "add": (add, pair, two_units),
    "sub": (sub, pair, two_units),
    "mul": (mul, pair, two_units),
    "div": (div, pair, two_units),
    "pow": (power, power_operands, two_units),
    "log": (logarithm, log_operands, log_units),
    "exp": (lambda a: Exact(1, a.decimal() / LN_10), one_exponent, two_units),
    "exp10": (lambda a: Exact(1, a.decimal()), one_exponent, two_units),
    "ln": (lambda a: Exact.of(a.log * LN_10), one_positive, two_units),
    "log10": (lambda a: Exact.of(a.log), one_positive, two_units),
    "factorial": (factorial, factorial_operands, two_units),
    "sum": (series_sum, series_operands, series_units),
}


def position(value):
    """A key that sorts exact values in their order."""
    return value.sign, value.sign * value.log


def is_within(answer, reference, operands, units):
    low, high = sorted(position(answer.exact(moved)) for moved in (-units, units))
    if low <= position(reference(*(operand.exact() for operand in operands))) <= high:
        return True

    choices = [[a.exact(-units), a.exact(units)] if a.height else [a.exact()] for a in operands]
    results = [position(reference(*moved)) for moved in itertools.product(*choices)]
    return min(results) <= high and low <= max(results)


def ask(calculator, lines):
    text = "".join("\t".join(words) + "\n" for words in lines)
    run = subprocess.run([calculator], input=text, text=True, stdout=subprocess.PIPE, check=True)
    return run.stdout.splitlines()


def wrong_answers(calculator, name, rng, count):
    reference, draw, allowed_units = OPERATIONS[name]
    cases = [draw(rng) for _ in range(count)]
    lines = [[name] + [operand.text() for operand in operands] for operands in cases]
    for operands, line, text in zip(cases, lines, ask(calculator, lines), strict=True):
        answer = Stack.read(text)
        units = allowed_units(answer, *operands)
        if not is_within(answer, reference, operands, units):
            yield f"{' '.join(line)} gave {text}, which is over {units:.0f} units off"


def whole_power_operands(rng):
    """A base and a whole exponent. The power is often near 1, or near a layer's edge."""
    exponent = rng.choice([rng.randint(1, 30), rng.randint(1, 10**4), int(1e14 ** rng.random())])
    edge = Decimal(rng.choice([sys.float_info.max, sys.float_info.min]))
    divisor = exponent ** rng.choice([1, rng.random()])
    base = rng.choice([
        positive(rng),
        Stack.of(rng.randint(2, 1000)),
        Stack.of(1 + rng.uniform(-0.02, 0.02) / exponent),
        Stack.of(edge ** (Decimal(1) / exponent)),
        Stack(1, rng.choice([1, -1]), sys.float_info.max / divisor),
        Stack(1, rng.choice([2, -2]), rng.uniform(309, 1000)),
    ])
    if base == Stack.of(1):
        return whole_power_operands(rng)
    return base, signed(rng, Stack.of(exponent))


def true_digits(value):
    """A positive value in 80 digits. If they'd all go to the exponent, it's written as a power."""
    return f"{value.decimal():e}" if abs(value.log) < 1e17 else f"10^{value.log:e}"


def broken_whole_logs(calculator, rng, count):
    """README.md's promise, for the package's own powers and for those read from the true digits."""
    cases = [whole_power_operands(rng) for _ in range(count)]
    lines = [["pow", base.text(), n.text()] for base, n in cases]
    for base, n in cases:
        lines.append(["parse", true_digits(Exact(1, base.exact().log * n.sign * int(n.top)))])

    powers = list(zip(ask(calculator, lines), cases * 2, strict=True))
    answers = ask(calculator, [["log", x, base.text()] for x, (base, _) in powers])
    for (text, (base, n)), answer in zip(powers, answers, strict=True):
        x, given = Stack.read(text), Stack.read(answer)
        log = x.exact().log / base.exact().log
        gap = abs(log / (n.sign * int(n.top)) - 1)
        slack = 2 * UNIT if abs(x.height) >= 2 else 0

        # With an exponent near 10^14, the next power can round to x too, and be as near.
        is_whole = given.height == 0 and given.top.is_integer()
        is_nearest = is_whole and abs(Decimal(answer) - log) <= Decimal("0.5") + 2 * UNIT * abs(log)
        if gap <= Decimal("1e-14") - slack and not is_nearest:
            yield f"the log of {text} to base {base.text()} gave {answer}, and not {n.text()}"
        if gap > 48 * UNIT and given == n and x.height == base.height == 0:
            yield f"the log of {text} to base {base.text()} isn't close enough to be {answer}"


def any_decimal(rng):
    digits = str(rng.randint(1, 10 ** rng.randint(1, 30)))
    point = rng.randint(0, len(digits))
    size = rng.choice([rng.randint(0, 400), rng.randint(280, 330), int(1e17 ** rng.random())])
    return f"{rng.choice('+-')}{digits[:point]}.{digits[point:]}e{rng.choice('+-')}{size}"


def wrong_readings(calculator, rng, count):
    texts = [any_decimal(rng) for _ in range(count)]
    answers = ask(calculator, [["parse", text] for text in texts])
    for text, answer in zip(texts, answers, strict=True):
        if not is_within(Stack.read(answer), lambda: Exact.of(Decimal(text)), [], 2):
            yield f"{text} was read as {answer}"


def half_beside(top, size, kept):
    """The half that a size beyond floats may go with, when it's rounded to `kept` digits, if any.

    That half is within the known digits, and its own top is at most a step from this one.
    """
    last_place = Decimal(10) ** (size.adjusted() + 1 - kept)
    half = (size // last_place + Decimal("0.5")) * last_place
    is_beside = abs(float(abs(half.log10())) - top) <= math.ulp(top)
    return half if is_beside and kept < 15 - len(str(int(top))) else None


def is_rounding(text, value, digits):
    """Whether the text is the value, rounded to the digits that were asked for and are known."""
    *tens, numeral = text.lstrip("-").split("^")
    printed, size, half = abs(Decimal(numeral)), Decimal(value.top), None
    if len(tens) == abs(value.height):
        kept = max(digits, size.adjusted() + 1) if 1 <= size < 2**53 else digits
        slack = size * UNIT / 2
    elif len(tens) == abs(value.height) - 1:
        kept = min(digits, 15 - len(str(int(value.top))))
        size = ten_to(-size if value.height == -1 else size)
        slack = size * UNIT * 2
        half = half_beside(value.top, size, kept)
    else:
        return False

    last_place = Decimal(10) ** (size.adjusted() + 1 - kept)
    return (
        text.startswith("-") == (value.sign < 0)
        and ("^-" in text) == (value.height < 0 and len(tens) > 0)
        and len(printed.normalize().as_tuple().digits) <= kept
        and (abs(printed - size) <= last_place / 2 + slack or printed - last_place / 2 == half)
    )


def wrong_printings(calculator, rng, count):
    cases = [(signed(rng, positive(rng)), rng.randint(1, 17)) for _ in range(count)]
    texts = ask(calculator, [["format", value.text(), str(digits)] for value, digits in cases])
    for (value, digits), text in zip(cases, texts, strict=True):
        if not is_rounding(text, value, digits):
            yield f"{value.text()} was printed to {digits} digits as {text}"


def to_decimals(number, decimals):
    return f"{number.quantize(Decimal(10) ** -decimals, decimal.ROUND_HALF_UP):f}"


def to_scientific(number, decimals):
    rounded = Decimal(to_decimals(number.scaleb(-number.adjusted()), decimals))
    mantissa, carry = (Decimal(1), 1) if rounded == 10 else (rounded, 0)
    return f"{to_decimals(mantissa, decimals)}e{number.adjusted() + carry}"


def fixed_numerals(value, decimals):
    """The ways that format_fixed may write what's after the tens. A float has just one."""
    if value.height != 0 and value.top < 1e14:
        size = ten_to(Decimal(-value.top if value.height == -1 else value.top))
        known = min(decimals, 14 - len(str(int(value.top))))
        half = half_beside(value.top, size, known + 1)
        sizes = [size * (1 - 2 * UNIT), size * (1 + 2 * UNIT), half]
        return {to_scientific(near, known) for near in sizes if near}

    size = Decimal(repr(value.top))
    if not 1e-5 <= value.top < 2**53 or Decimal(to_decimals(size, decimals)) == 0:
        return {to_scientific(size, decimals)}
    is_exact = value.height == 0 and value.top.is_integer()
    return {to_decimals(size, decimals if is_exact else min(decimals, 16 - size.adjusted()))}


def any_price(rng):
    """A float with few digits, so that it's often a half, carries or nearly rounds to zero."""
    digits = rng.choice(["", "4", "9" * rng.randint(1, 15), str(rng.randint(1, 10**6))])
    return Stack.of(float(f"{digits}{rng.choice('14559')}e{rng.randint(-12, 12)}"))


def wrong_fixed_printings(calculator, rng, count):
    values = [signed(rng, rng.choice([positive, any_price])(rng)) for _ in range(count)]
    cases = [(value, rng.choice([rng.randint(0, 3), rng.randint(0, 15)])) for value in values]
    texts = ask(calculator, [["format_fixed", value.text(), str(n)] for value, n in cases])
    for (value, decimals), text in zip(cases, texts, strict=True):
        tens = abs(value.height) - (value.height != 0 and value.top < 1e14)
        prefix = "-" * (value.sign < 0) + "10^" * tens
        if value.height < 0:
            prefix = prefix.replace("^", "^-", 1)
        if text not in {prefix + numeral for numeral in fixed_numerals(value, decimals)}:
            yield f"{value.text()} was printed to {decimals} decimals as {text}"


@contextlib.contextmanager
def built_calculator():
    with tempfile.TemporaryDirectory() as folder:
        calculator = f"{folder}/calculator"
        build = ["stet", "build", "tests/calculator/main.stet", "--dev", "-o", calculator]
        subprocess.run(build, check=True)
        yield calculator


def main(seed=1, count=3000):
    with built_calculator() as calculator:
        wrong = []
        for name in OPERATIONS:
            wrong += wrong_answers(calculator, name, random.Random(f"{seed} {name}"), count)
        wrong += broken_whole_logs(calculator, random.Random(f"{seed} whole log"), count)
        wrong += wrong_readings(calculator, random.Random(f"{seed} parse"), count)
        wrong += wrong_printings(calculator, random.Random(f"{seed} format"), count)
        wrong += wrong_fixed_printings(calculator, random.Random(f"{seed} format_fixed"), count)

    print(*wrong[:20], f"{len(wrong)} answers were wrong.", sep="\n")
    return 1 if wrong else 0


if __name__ == "__main__":
    sys.exit(main(*map(int, sys.argv[1:])))
