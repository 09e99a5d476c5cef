// Moving up and down the stack of tens. The other operations are built on these.

part of magnitude

// Returns 10^10^…^top, with `layers` tens. It takes the same time for any number of them.
pub fn Magnitude.tower(layers: Layers, top: F64) -> Magnitude fails Problem {
  claim never panics except [assumption_failed]

  Magnitude(top).repeated_exp10(layers)
}

// Returns 10^self.
pub fn Magnitude.exp10(self) -> Outcome fails Problem {
  claim never panics
  claim fails == (@height() == max_layers)
  claim if succeeds { result.value > zero }
  claim if succeeds {
    result.negligible == lost_operand(false, is_right_lost: self != zero and result.value == one)
  }

  if @height() == max_layers { fail :too_many_layers }
  exponential_outcome(self, ten_to(self))
}

// Returns the logarithm to base 10.
pub fn Magnitude.log10(self) -> Magnitude fails Problem {
  claim never panics except [assumption_failed]
  claim fails == (self <= zero)

  if @sign <= 0 { fail :logarithm_undefined }
  @exponent()
}

// Only an exponent of zero should give 1.
fn exponential_outcome(exponent: Magnitude, value: Magnitude) -> Outcome {
  Outcome { value, negligible: if value == one and exponent != zero { :right } else { none } }
}

// Raises ten to the value, and then to that result, and so on, `times` times in all.
fn Magnitude.repeated_exp10(self, times: Layers) -> Magnitude fails Problem {
  var value = self, left = times

  // Any value is positive and beyond floats within six steps. Each later one just adds a layer.
  while left > 0 and not (value.sign > 0 and value.height() > 0) {
    value = value.exp10().value
    left -= 1
  }

  if left == 0 { return value }
  stack(value.height().checked_add(left) else fail :too_many_layers, value.top())
}

fn ten_to(exponent: Magnitude) -> Magnitude {
  require exponent.height() < max_layers

  claim result > zero and result.height() <= max(exponent.height(), 0) + 1

  if exponent.is_tiny() { return one }
  if exponent.is_plain() {
    power = float_exp10(exponent.key)
    return if is_plain_top(power) { stack(0, power) } else { one_layer_from_log(exponent.key) }
  }

  layers = exponent.layers() + 1
  stack(if exponent.sign < 0 { -layers } else { layers }, exponent.top())
}

// The next three are for a result that's known to be outside the range of normal floats. Rounding
// can leave it just short of the first layer, and then that layer's start is the nearest value.

// Returns 10^log with one layer, which is a reciprocal if `log` is negative.
fn one_layer_from_log(log: F64) -> Magnitude {
  require log.is_finite()

  if log > 0.0 { stack(1, max(log, min_top)) } else { stack(-1, max(-log, min_reciprocal_top)) }
}

// Returns 10^log with as many layers as it takes, since `log` may itself be too large for a float.
fn any_layers_from_log(log: Magnitude) -> Magnitude {
  require log.height() < max_layers

  if log.is_plain() { one_layer_from_log(log.key) } else { ten_to(log) }
}

// Lifts a large value that has already been worked out, and not its logarithm.
fn lifted_above_floats(rounded: Magnitude) -> Magnitude { max(rounded, stack(1, min_top)) }

// The logarithm to base 10 of the value's size.
fn Magnitude.exponent(self) -> Magnitude {
  require @sign != 0

  claim result.height() < max(@layers(), 1)
  claim (result == zero) == (@abs() == one)

  if @is_plain() { return from_finite(float_log10(@top())) }

  size = stack(@layers() - 1, @top())
  if @is_tiny() { size.negated() } else { size }
}

// `pow` is an ulp off for 10^-163, so a whole exponent is converted as the literal would be.
fn float_exp10(exponent: F64) -> F64 {
  if exponent.floor() == exponent and exponent.to_int(-400, 400) is some(whole) {
    return F64.from_decimal(1, whole)
  }

  F64(10).pow(exponent)
}

// Whether a base is 10 or 0.1, which change nothing in a power or a logarithm. Testing for a
// logarithm of 1 or -1 wouldn't do, since those of the next floats round to it too.
fn is_decimal_base(base: Magnitude) -> Bool { base == ten or base == tenth }
