// Addition and subtraction.

part of magnitude

// Returns self + other. While both and their sum are normal floats, it's the floats' own sum.
pub fn Magnitude.add(self, other: Magnitude) -> Outcome {
  spec is_right_lost = other != zero and result.value == self
  spec is_left_lost = self != zero and result.value == other

  claim never panics except [assumption_failed]
  claim result.negligible == lost_operand(is_left_lost, is_right_lost)

  value = sum(self, other)
  if other != zero and value == self { return Outcome { value, negligible: :right } }
  if self != zero and value == other { return Outcome { value, negligible: :left } }
  Outcome { value }
}

// Returns self - other.
pub fn Magnitude.sub(self, other: Magnitude) -> Outcome {
  spec is_right_lost = other != zero and result.value == self
  spec is_left_lost = self != zero and result.value == other.negated()

  claim never panics except [assumption_failed]
  claim result.negligible == lost_operand(is_left_lost, is_right_lost)

  @add(other.negated())
}

fn sum(a: Magnitude, b: Magnitude) -> Magnitude {
  claim if a.is_plain() and b.is_plain() and (a.key + b.key == 0.0 or is_normal(a.key + b.key)) {
    result.is_plain() and result.key == a.key + b.key
  }

  claim (result == zero) == (a == b.negated())
  claim result.height() <= max(1, max(a.height(), b.height()))

  if a.is_plain() and b.is_plain() and (a.key + b.key).is_finite() {
    return from_finite(a.key + b.key)
  }

  if a == b.negated() { return zero }

  (large, small) = if a.abs() >= b.abs() { (a, b) } else { (b, a) }

  // With two layers, even neighboring values differ by a factor of more than 10^10^290.
  if small == zero or large.layers() >= 2 or small.layers() >= 2 { return large }
  large.scaled(checked_factor(sum_factor(large, small)))
}

// Returns 1 + small / large, for values of at most one layer.
fn sum_factor(large: Magnitude, small: Magnitude) -> F64 {
  require large != zero, small != zero

  if large.is_plain() and small.is_plain() { return 1.0 + small.key / large.key }

  log_ratio = exponent_gap(large, small) * ln_10
  if large.sign == small.sign { 1.0 + log_ratio.exp() } else { -log_ratio.expm1() }
}

// Returns log10 |small / large|, for values of at most one layer that aren't both plain.
fn exponent_gap(large: Magnitude, small: Magnitude) -> F64 {
  require large != zero, small != zero

  // A plain operand is brought near 1 first. Its own logarithm could round to the other's top, and
  // then two different numbers would cancel.
  (scale, scale_log) = (max_float_power_of_ten, max_float_exponent)
  if small.is_plain() {
    return (small.top() / scale).log10() - (large.top() - scale_log)
  }

  if large.is_plain() {
    return (scale_log - small.top()) - (large.top() * scale).log10()
  }

  small.exponent().key - large.exponent().key
}

fn Magnitude.scaled(self, factor: F64) -> Magnitude {
  require self != zero, @layers() <= 1, 0.0 < factor <= 2.0

  claim result.sign == @sign and result.height() <= 1

  if @is_plain() { return float_product(@key, factor) }

  // From here on, neighboring tops are further apart than any float's logarithm could move them.
  if @top() >= 1e19 { return self }
  ten_to(from_finite(@exponent().key + float_log10(factor))).times_sign(@sign)
}
