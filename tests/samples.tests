// Values for the tests to try, made only with the calls that a user has.
import magnitude { Magnitude, Problem, Series }
import random { Rng }

pub const rounds = 200

// The whole numbers that fit a float's digits.
pub type ExactInt = Int where -(1 << 53) <= it <= 1 << 53

pub fn whole(number: Int) -> Magnitude { Magnitude.from_int(number) }

// Returns 10^exponent.
pub fn ten_to(exponent: F64) -> Magnitude { Magnitude.tower(1, exponent) }

// Returns 1 / Magnitude.tower(layers, top).
pub fn inverse_tower(layers: Int, top: F64) -> Magnitude {
  Magnitude.tower(layers - 1, top).negated().exp10().value
}

pub fn largest() -> Magnitude { Magnitude.tower(Int.max_value(), F64.max_value()) }

pub fn series_of(first: F64, ratio: F64) -> Series {
  Series { first: Magnitude(first), ratio: Magnitude(ratio) }
}

// Positive values in rising order, at both ends of each kind of layer and around 1 and 2^53.
pub fn positive_edges() -> List<Magnitude> {
  [
    inverse_tower(Int.max_value(), F64.max_value()),
    inverse_tower(3, 400.0),
    inverse_tower(2, 308.25471555991675),
    inverse_tower(1, F64.max_value()),
    ten_to(-400.0),
    ten_to(-307.6526555685888),
    Magnitude(F64.smallest_normal()),
    Magnitude(1e-20),
    Magnitude(0.5),
    Magnitude(F64(1).nextafter(0.0)),
    whole(1),
    Magnitude(F64(1).nextafter(2.0)),
    whole(2),
    whole(3),
    whole(10),
    whole((1 << 53) - 1),
    whole(1 << 53),
    Magnitude(1.79769313486215e308),
    Magnitude(F64.max_value()),
    ten_to(308.25471555991675),
    ten_to(400.0),
    ten_to(1e18),
    ten_to(F64.max_value()),
    Magnitude.tower(2, 308.25471555991675),
    Magnitude.tower(3, 400.0),
    Magnitude.tower(Int.max_value() - 1, 400.0),
    largest(),
  ]
}

pub fn edges() -> List<Magnitude> {
  positives = positive_edges()
  positives.reversed().map(value => value.negated()) + [magnitude.zero] + positives
}

// The edges that can be a number of things, or a count of terms.
pub fn amounts() -> List<Magnitude> {
  edges().filter(value => value.sign >= 0 and value.is_whole())
}

// Draws a positive value. Many are near where floats end, since the formulas change there.
pub fn any_positive(edit rng: Rng) -> Magnitude {
  spread = F64(10).pow(-16.0 * rng.float())
  exponent = match rng.below(8) {
    0 => return whole(rng.between(1, 1000))
    1 => Magnitude(spread)
    2 => Magnitude(20.0 * rng.float())
    3 => Magnitude(700.0 * rng.float())
    4 => Magnitude(308.25471555991675 + spread * (rng.float() - 0.5))
    5 => Magnitude(307.6526555685888 + spread * (rng.float() - 0.5))
    6 => ten_to(20.0 * rng.float())
    else => Magnitude.tower(rng.between(1, 6), 400.0 * rng.float())
  }

  with_any_sign(edit rng, exponent).exp10().value
}

// Draws a whole number from 1 to `most`, with each count of digits about as likely.
pub fn any_amount(edit rng: Rng, most: F64) -> Magnitude {
  Magnitude(most.pow(rng.float()).floor())
}

// Draws a positive Int that's small enough for two of them to add up to under 2^53.
pub fn any_int(edit rng: Rng) -> Int { rng.between(1, (1 << rng.between(1, 52)) - 1) }

pub fn any_nonzero(edit rng: Rng) -> Magnitude {
  size = any_positive(edit rng)
  with_any_sign(edit rng, size)
}

fn with_any_sign(edit rng: Rng, size: Magnitude) -> Magnitude {
  if rng.chance(0.5) { size.negated() } else { size }
}

// Whether a value has these layers, and a top that agrees with this one to 14 digits. Negative
// layers mean a reciprocal, and a negative top means a negative value.
pub fn is_about(value: Magnitude, layers: Int, top: F64) -> Bool {
  parts = value.parts()
  parts.layers == layers.abs()
    and parts.is_reciprocal == (layers < 0)
    and (F64(parts.sign) * parts.top).is_near(top, 1e-14 * top.abs())
}

// Whether two positive values agree to 6 digits of their tops, even across a layer's edge.
pub fn are_close(a: Magnitude, b: Magnitude) -> Bool {
  (low, high) = (min(a, b), max(a, b))
  lowered = with_top(high, high.parts().top * 0.999999)
  raised = with_top(low, low.parts().top * 0.999999)
  if low.parts().is_reciprocal { raised >= high } else { lowered <= low }
}

// Calls `check` with random pairs. Some are close in size, which two separate draws seldom are.
pub fn for_pairs(seed: Int, check: fn(Magnitude, Magnitude) fails Problem) {
  values = edges()
  var rng = random.new(seed)
  for _ in 0..rounds {
    a = any_nonzero(edit rng)
    check(a, any_nonzero(edit rng))
    check(a, near(edit rng, a))
    check(a, values[rng.below(values.size)])
  }
}

pub fn for_edge_pairs(check: fn(Magnitude, Magnitude) fails Problem) {
  values = edges()
  for a in values {
    for b in values { check(a, b) }
  }
}

fn near(edit rng: Rng, value: Magnitude) -> Magnitude {
  top = value.parts().top * (1.0 - F64(10).pow(-1.0 - 16.0 * rng.float()))
  with_any_sign(edit rng, with_top(value, top))
}

// Returns the positive value that has the same layers, and another top.
fn with_top(value: Magnitude, top: F64) -> Magnitude {
  parts = value.parts()
  if parts.is_reciprocal {
    inverse_tower(parts.layers, top)
  } else {
    Magnitude.tower(parts.layers, top)
  }
}
