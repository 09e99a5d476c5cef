// Moving up and down the stack of tens. The other operations are built on these.

part of magnitude

// Returns 10^10^…^top, with `layers` tens. It takes the same time for any number of them.
pub fn Magnitude.tower(layers: Layers, top: F64) -> Magnitude fails Problem {
  claim never panics except [assumption_failed]

  Magnitude(top).raised(layers)
}

// Returns 10^self.
pub fn Magnitude.exp10(self) -> Outcome fails Problem {
  claim never panics
  claim fails == (@height() == max_layers)
  claim if succeeds { result.value > zero }
  claim if succeeds {
    result.negligible == lost_operand(false, is_right_lost: self != zero and result.value == one)
  }

  if @height() == max_layers { fail :too_many_layers }
  exponential_outcome(self, ten_to(self))
}

// Returns the logarithm to base 10.
pub fn Magnitude.log10(self) -> Magnitude fails Problem {
  claim never panics except [assumption_failed]
  claim fails == (self <= zero)

  if @sign <= 0 { fail :logarithm_undefined }
  @exponent()
}

// Only an exponent of zero should give 1.
fn exponential_outcome(exponent: Magnitude, value: Magnitude) -> Outcome {
  Outcome { value, negligible: if value == one and exponent != zero { :right } else { none } }
}

// Raises ten to the value, and then to that result, and so on, `times` times in all.
fn Magnitude.raised(self, times: Layers) -> Magnitude fails Problem {
  var value = self, left = times

  // Any value is positive and beyond floats within six steps. Each later one just adds a layer.
  while left > 0 and not (value.sign > 0 and value.height() > 0) {
    value = value.exp10().value
    left -= 1
  }

  if left == 0 { return value }
  stack(value.height().checked_add(left) else fail :too_many_layers, value.top())
}

fn ten_to(exponent: Magnitude) -> Magnitude {
  require exponent.height() < max_layers

  claim result > zero and result.height() <= max(exponent.height(), 0) + 1

  if exponent.is_tiny() { return one }
  if exponent.is_plain() {
    power = float_exp10(exponent.key)
    return if is_plain_top(power) { stack(0, power) } else { outside_floats(exponent.key) }
  }

  layers = exponent.layers() + 1
  stack(if exponent.sign < 0 { -layers } else { layers }, exponent.top())
}

// Like `outside_floats`, for an exponent that may itself be too large for a float.
fn ten_to_outside_floats(exponent: Magnitude) -> Magnitude {
  require exponent.height() < max_layers

  if exponent.is_plain() { outside_floats(exponent.key) } else { ten_to(exponent) }
}

// The logarithm to base 10 of the value's size.
fn Magnitude.exponent(self) -> Magnitude {
  require @sign != 0

  claim result.height() < max(@layers(), 1)
  claim (result == zero) == (@abs() == one)

  if @is_plain() { return from_finite(float_log10(@top())) }

  size = stack(@layers() - 1, @top())
  if @is_tiny() { size.negated() } else { size }
}

// `pow` is an ulp off for 10^-163, so a whole exponent is converted as the literal would be.
fn float_exp10(exponent: F64) -> F64 {
  if exponent.floor() == exponent and exponent.to_int(-400, 400) is some(whole) {
    return F64.from_decimal(1, whole)
  }

  F64(10).pow(exponent)
}
