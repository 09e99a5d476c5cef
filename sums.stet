// Addition and subtraction.

part of magnitude

// Returns self + other. While both and their sum are normal floats, it's the floats' own sum.
pub fn Magnitude.add(self, other: Magnitude) -> Outcome {
  claim (result.negligible == :right) == (other != zero and result.value == self)
  claim if result.negligible == :left { self != zero and result.value == other }
  claim if self != zero and result.value == other { result.negligible is not none }

  value = sum(self, other)
  if other != zero and value == self { return Outcome { value, negligible: :right } }
  if self != zero and value == other { return Outcome { value, negligible: :left } }
  Outcome { value }
}

// Returns self - other.
pub fn Magnitude.sub(self, other: Magnitude) -> Outcome {
  spec is_right_lost = other != zero and result.value == self
  spec is_left_lost = self != zero and result.value == other.negated()

  claim result.negligible == lost_operand(is_left_lost, is_right_lost)

  @add(other.negated())
}

fn sum(a: Magnitude, b: Magnitude) -> Magnitude {
  claim if a.is_plain() and b.is_plain() and (a.key + b.key == 0.0 or is_normal(a.key + b.key)) {
    result.is_plain() and result.key == a.key + b.key
  }

  if a.is_plain() and b.is_plain() { return float_sum(a.key, b.key) }
  if a == b.negated() { return zero }

  (large, small) = if a.abs() >= b.abs() { (a, b) } else { (b, a) }

  // With two layers, even neighboring values differ by a factor of more than 10^10^290.
  if small == zero or large.layers() >= 2 or small.layers() >= 2 { return large }

  log_ratio = exponent_gap(large, small) * ln_10
  large.scaled(if large.sign == small.sign { 1.0 + log_ratio.exp() } else { -log_ratio.expm1() })
}

fn float_sum(a: F64, b: F64) -> Magnitude {
  total = a + b
  if total.is_finite() { from_finite(total) } else { float_product(a / 2.0 + b / 2.0, 2.0) }
}

// Multiplies two finite floats, neither of which is zero.
fn float_product(a: F64, b: F64) -> Magnitude {
  if is_normal(a * b) { return from_finite(a * b) }

  size = outside_floats(a.abs().log10() + b.abs().log10())
  if (a < 0.0) == (b < 0.0) { size } else { size.negated() }
}

// Returns log10 |small / large|, for values of at most one layer that aren't both plain.
fn exponent_gap(large: Magnitude, small: Magnitude) -> F64 {
  // A plain operand is brought near 1 first. Its own logarithm could round to the other's top, and
  // then two different numbers would cancel.
  if small.is_plain() { return (small.top() / 1e308).log10() - (large.top() - 308.0) }
  if large.is_plain() { return (308.0 - small.top()) - (large.top() * 1e308).log10() }
  small.exponent().key - large.exponent().key
}

// Multiplies a value of at most one layer by a factor that's over 0 and at most 2.
fn Magnitude.scaled(self, factor: F64) -> Magnitude {
  if @is_plain() { return float_product(@key, factor) }
  ten_to(from_finite(@exponent().key + factor.log10())).times_sign(@sign)
}
