"""Random operands. Many are near 1 or near a layer's edge, since the formulas change there."""
import sys

from .values import MIN_RECIPROCAL_TOP, MIN_TOP, Stack


def offset(rng):
    return 10 ** rng.uniform(-16, 0)


def any_float(rng):
    return Stack.of(rng.choice([
        rng.randint(2, 1000),
        rng.uniform(0, 20),
        rng.uniform(0, 800),
        1 + offset(rng),
        1 - offset(rng),
        10 ** rng.uniform(-20, 20),
        10 ** rng.uniform(-307, 308),
        sys.float_info.max * (1 - offset(rng)),
        sys.float_info.min * (1 + offset(rng)),
    ]))


def any_stack(rng, layers, max_top):
    height = rng.choice([layers, -layers])
    start = MIN_RECIPROCAL_TOP if height == -1 else MIN_TOP
    rise = rng.choice([offset(rng), rng.uniform(0, 400), max_top ** rng.random()])
    return Stack(1, height, start + rise)


def positive(rng):
    layers = rng.choice([0, 0, 0, 1, 1, 2])
    return any_stack(rng, layers, 1e308 if layers == 1 else 1e15) if layers else any_float(rng)


def signed(rng, value):
    return value._replace(sign=rng.choice([1, -1]))
