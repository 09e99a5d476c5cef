// Multiplication and division. Beyond floats, these add and subtract exponents.

part of magnitude

// Returns self * other. While both and their product are normal floats, it's the floats' own
// product. A negligible operand's sign still counts.
pub fn Magnitude.mul(self, other: Magnitude) -> Outcome {
  spec size = result.value.abs()
  spec is_right_lost = size != zero and other.abs() != one and size == @abs()
  spec is_left_lost = size != zero and @abs() != one and size == other.abs()

  claim never panics except [assumption_failed]
  claim result.value.sign == @sign * other.sign
  claim result.negligible == lost_operand(is_left_lost, is_right_lost)

  if self == zero or other == zero { return Outcome { value: zero } }

  value = product(self, other)
  if keeps_size(value, self, other) { return Outcome { value, negligible: :right } }
  if keeps_size(value, other, self) { return Outcome { value, negligible: :left } }
  Outcome { value }
}

// Returns self / divisor. While both and their quotient are normal floats, it's the floats' own
// quotient.
pub fn Magnitude.div(self, divisor: Magnitude) -> Outcome fails Problem {
  claim never panics except [assumption_failed]
  claim fails == (divisor == zero)
  claim if succeeds { result.value.sign == @sign * divisor.sign }
  claim if succeeds {
    size = result.value.abs()
    is_right_lost = self != zero and divisor.abs() != one and size == @abs()
    is_left_lost = self != zero and @abs() != one and size == quotient(one, divisor).abs()
    result.negligible == lost_operand(is_left_lost, is_right_lost)
  }

  if divisor == zero { fail :division_by_zero }
  if self == zero { return Outcome { value: zero } }

  value = quotient(self, divisor)
  if keeps_size(value, self, divisor) { return Outcome { value, negligible: :right } }
  if keeps_size(value, quotient(one, divisor), self) { return Outcome { value, negligible: :left } }
  Outcome { value }
}

// Returns 1 / self.
pub fn Magnitude.reciprocal(self) -> Magnitude fails Problem {
  claim never panics except [assumption_failed]
  claim fails == (self == zero)
  claim if succeeds { result == quotient(one, self) }

  one.div(self).value
}

// Whether `after` has the size that `before` had, although `factor` should have changed it.
fn keeps_size(after: Magnitude, before: Magnitude, factor: Magnitude) -> Bool {
  after.abs() == before.abs() and factor.abs() != one
}

fn product(a: Magnitude, b: Magnitude) -> Magnitude {
  if a == zero or b == zero { return zero }
  if a.is_plain() and b.is_plain() { return float_product(a.key, b.key) }
  ten_to(sum(a.exponent(), b.exponent())).times_sign(a.sign * b.sign)
}

// Multiplies two finite floats, neither of which is zero.
fn float_product(a: F64, b: F64) -> Magnitude {
  require a.is_finite(), b.is_finite(), a != 0.0, b != 0.0

  if is_normal(a * b) { return from_finite(a * b) }

  size = one_layer_from_log(float_log10(a.abs()) + float_log10(b.abs()))
  if (a < 0.0) == (b < 0.0) { size } else { size.negated() }
}

fn quotient(a: Magnitude, b: Magnitude) -> Magnitude {
  require a != zero, b != zero

  claim result.sign == a.sign * b.sign

  are_plain = a.is_plain() and b.is_plain()
  if are_plain and is_normal(a.key / b.key) { return from_finite(a.key / b.key) }

  exponent = sum(a.exponent(), b.exponent().negated())
  size = if are_plain { any_layers_from_log(exponent) } else { ten_to(exponent) }
  size.times_sign(a.sign * b.sign)
}
