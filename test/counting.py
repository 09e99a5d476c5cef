#!/usr/bin/env -S python3 -B
"""Compares choose, arrange and split with the factorials that define them, and times them.

Usage: test/counting.py [SEED [CASES]], where CASES is the count for each operation.

support/values.py says how an error is measured. The reference simply subtracts the factorials'
logarithms, so it needs enough digits for all that cancel. Operands over 10^420 would need too many,
so they have a formula of their own.
"""
import decimal
import functools
import itertools
import math
import random
import resource
import sys
from decimal import Decimal

from support.calculator import ask, built_calculator, report
from support.operands import offset
from support.values import BERNOULLI, MIN_TOP, PI, UNIT, Stack, use_digits

MAX_FLOAT = sys.float_info.max
MAX_TOP = 420  # Of an operand with one layer, whose digits the reference has to keep.
DIGITS = MAX_TOP + 40

use_digits(DIGITS)

LN_10 = Decimal(10).ln()
LN_TAU = (2 * PI).ln()


@functools.cache
def number(stack, units=0):
    """The operand as an int. One that's beyond floats has its top moved by that many units."""
    if stack.height == 0:
        return int(stack.top)
    with decimal.localcontext(prec=40):
        return int(10 ** (Decimal(stack.top) * (1 + units * UNIT)))


@functools.cache
def ln_factorial(n):
    if n < 100:
        return Decimal(math.factorial(n)).ln()
    n = Decimal(n)
    series = sum(BERNOULLI[k] / (k * (k - 1) * n ** (k - 1)) for k in range(2, 21, 2))
    return (n + Decimal("0.5")) * n.ln() - n + LN_TAU / 2 + series


# Each reference gives the count's log10. A count of 0 comes from a k that was moved past n.


def split(*groups):
    return (ln_factorial(sum(groups)) - sum(map(ln_factorial, groups))) / LN_10


def choose(n, k):
    return split(k, n - k) if k <= n else Decimal("-Infinity")


def arrange(n, k):
    return (ln_factorial(n) - ln_factorial(n - k)) / LN_10 if k <= n else Decimal("-Infinity")


def whole(value):
    return Stack.of(math.floor(min(value, MAX_FLOAT)))


def any_amount(rng):
    return rng.choice([
        whole(rng.randint(1, 30)),
        whole(rng.randint(1, 1500)),
        whole(10 ** rng.uniform(0, 8)),
        whole(10 ** rng.uniform(0, 20)),
        whole(2**53 + rng.randint(-20, 20)),
        whole(10 ** rng.uniform(0, 308)),
        whole(MAX_FLOAT * (1 - offset(rng))),
        Stack(1, 1, MIN_TOP + rng.choice([offset(rng), rng.uniform(0, MAX_TOP - MIN_TOP)])),
    ])


def any_part(rng, n):
    """A positive amount that's at most n. It's often tiny beside n, or nearly all of it."""
    if n.height == 1 and rng.random() < 0.5:
        return n._replace(top=max(MIN_TOP, n.top - rng.choice([offset(rng), rng.uniform(0, 20)])))
    size = n.top if n.height == 0 else MAX_FLOAT
    few = rng.choice([rng.randint(1, 30), rng.randint(1, 600), size ** rng.random()])
    part = rng.choice([few, few, size - few, size * rng.random(), size * (1 - offset(rng))])
    return whole(min(size, max(1, part)))


def pair(rng):
    n = any_amount(rng)
    return n, any_part(rng, n)


def groups(rng):
    biggest = any_amount(rng)
    others = [any_part(rng, biggest) for _ in range(rng.choice([1, 2, 2, 3, 6]))]
    return [biggest] + others * rng.choice([1, 1, 1, 2, rng.randint(1, 200)])


OPERATIONS = {"choose": (choose, pair), "arrange": (arrange, pair), "split": (split, groups)}


def log10_of(answer, units):
    with decimal.localcontext(prec=40):
        return answer.exact(units).log


def is_within(answer, reference, operands, units):
    """Operands beyond floats may be moved too, but only by 2 units, however many there are."""
    low, high = log10_of(answer, -units), log10_of(answer, units)
    if low <= reference(*map(number, operands)) <= high:
        return True

    first, *rest = operands
    moves = itertools.product((-2, 2), repeat=2)
    logs = [reference(number(first, a), *(number(other, b) for other in rest)) for a, b in moves]
    return min(logs) <= high and low <= max(logs)


def is_right(answer, reference, operands):
    if answer.height == 0 and answer.top < 2**53:
        log = reference(*map(number, operands))
        with decimal.localcontext(prec=40):
            return answer.top == round(10**log)

    # One that fits a float is the nearest float.
    units = Decimal("0.5") if answer.height == 0 else 4 + len(operands) - 2
    return is_within(answer, reference, operands, units)


def line(name, operands):
    return [name] + [operand.text() for operand in operands]


def wrong_answers(calculator, name, cases):
    reference, _ = OPERATIONS[name]
    texts = ask(calculator, [line(name, operands) for operands in cases])
    for operands, text in zip(cases, texts, strict=True):
        if not is_right(Stack.read(text), reference, operands):
            yield f"{' '.join(line(name, operands[:8]))} ({len(operands)} operands) gave {text}"


def tall_pair(rng):
    """An n of up to two layers that's too large for `number`, and a smaller k."""
    layers = rng.randint(1, 2)
    n = Stack(1, layers, MAX_TOP + 1e308 ** rng.random() if layers == 1 else rng.uniform(309, 400))
    nearly_n = n._replace(top=n.top * (1 - 1e-15) - offset(rng) / 2)
    lower = Stack(1, 1, 309 + (n.top - 309) ** rng.random())
    return n, rng.choice([any_amount(rng), lower, nearly_n])


def tall_log_log(name, n, k):
    """The log10 of the count's log10, from the digits that each of the k things adds to it."""
    log_n, log_k = n.exact().log, k.exact().log
    share = 10 ** max(log_k - log_n, Decimal(-100))
    if name == "split":
        log_n, share = log_n + (1 + share).log10(), share / (1 + share)

    digits = log_n - (1 + (1 - share) / share * (1 - share).ln()) / LN_10
    if name != "arrange":
        digits -= log_k - 1 / LN_10 if k.height else ln_factorial(number(k)) / number(k) / LN_10
    return log_k + digits.log10()


def wrong_tall_answers(calculator, name, cases):
    texts = ask(calculator, [line(name, operands) for operands in cases])
    for operands, text in zip(cases, texts, strict=True):
        answer = Stack.read(text)
        log = answer._replace(height=answer.height - 1)
        if not log10_of(log, -4) <= tall_log_log(name, *operands) <= log10_of(log, 4):
            yield f"{' '.join(line(name, operands))} gave {text}"


def slow_answers(calculator, rng):
    """Times the longest loops, and splits in which no group is lost, which takes three counts."""
    many = range(100_000)
    for name, operands in [
        ("choose", [whole(1029), whole(514)]),
        ("choose", [whole(2**53 - 1), whole(2**52)]),
        ("arrange", [whole(2**53 - 1), whole(2**53 - 3)]),
        ("split", [whole(1) for _ in many]),
        ("split", [whole(rng.randint(2, 19)) for _ in many]),
        ("split", [whole(MAX_FLOAT * rng.uniform(0.5, 1)) for _ in many]),
        ("split", [Stack(1, 1, rng.uniform(400, 401)) for _ in many]),
        ("split", [Stack(1, 2, rng.uniform(400, 401)) for _ in many]),
    ]:
        question = line(name, operands)
        before = resource.getrusage(resource.RUSAGE_CHILDREN).ru_utime
        ask(calculator, [question])
        seconds = resource.getrusage(resource.RUSAGE_CHILDREN).ru_utime - before
        if seconds >= 1:
            yield f"{' '.join(question[:3])} ({len(operands)} operands) took {seconds:.1f} s"


def main(seed=1, count=600):
    with built_calculator() as calculator:
        wrong = list(slow_answers(calculator, random.Random(seed)))
        for name, (_, draw) in OPERATIONS.items():
            rng = random.Random(f"{seed} {name}")
            wrong += wrong_answers(calculator, name, [draw(rng) for _ in range(count)])
            wrong += wrong_tall_answers(calculator, name, [tall_pair(rng) for _ in range(count)])

        sizes = [*map(whole, [2, 19, 1e18, 1e303, MAX_FLOAT]), Stack(1, 1, 400.0)]
        wrong += wrong_answers(calculator, "split", [[size] * 100_000 for size in sizes])

    return report(wrong)


if __name__ == "__main__":
    sys.exit(main(*map(int, sys.argv[1:])))
