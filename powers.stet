// Powers, factorials, and logarithms to any base.

part of magnitude

const ten: Magnitude = Magnitude { sign: 1, level: 0, key: 10.0 }
const tenth: Magnitude = Magnitude { sign: 1, level: 0, key: 0.1 }

// A logarithm is only made whole if the true one is within this fraction of the whole number.
const max_log_correction = 1e-14

// Returns self^exponent, where 0^0 is 1. If self is negative, the exponent has to be whole and
// under 2^53 in size, since the result's sign depends on its last digit.
//
// The exponent is negligible if the result has the size that an exponent of 0, 1 or -1 would give.
// The base is negligible if the result is beyond floats, and has the size that a base of 10 or 0.1
// would give.
pub fn Magnitude.pow(self, exponent: Magnitude) -> Outcome fails Problem {
  claim never panics except [assumption_failed]
  claim if succeeds and (self == zero or @abs() == one or exponent == zero) {
    result.negligible is none
  } else if succeeds {
    (base, size) = (@abs(), result.value.abs())
    first_power = if exponent > zero { base } else { quotient(one, base) }
    is_right_lost = size == one or (exponent.abs() != one and size == first_power)
    is_power_of_ten = not size.is_plain() and size.exponent().abs() == exponent.abs()
    is_left_lost = is_power_of_ten and base != ten and base != tenth
    result.negligible == lost_operand(is_left_lost, is_right_lost)
  }

  claim if self > zero { fails :too_many_layers or (succeeds and result.value > zero) }
  claim if succeeds and self < zero {
    exponent.to_int() is some(n) and result.value.sign == if n % 2 == 0 { 1 } else { -1 }
  }

  if exponent == zero { return Outcome { value: one } }
  if self == zero {
    if exponent < zero { fail :division_by_zero }
    return Outcome { value: zero }
  }

  sign = if @sign < 0 and exponent.is_odd() { -1 } else { 1 }
  size = positive_power(@abs(), exponent)
  prove identical(size.times_sign(sign).abs(), size)
  Outcome { value: size.times_sign(sign), negligible: lost_in_power(@abs(), exponent, size) }
}

// Returns e^self.
pub fn Magnitude.exp(self) -> Outcome fails Problem {
  claim never panics except [assumption_failed]
  claim if succeeds {
    result.negligible == lost_operand(false, is_right_lost: self != zero and result.value == one)
  }

  if @is_plain() and is_normal(@key.exp()) {
    return exponential_outcome(self, from_finite(@key.exp()))
  }

  exponential_outcome(self, product(self, from_finite(log10_e)).exp10().value)
}

// Returns the natural logarithm.
pub fn Magnitude.ln(self) -> Magnitude fails Problem {
  claim never panics except [assumption_failed]
  claim fails == (self <= zero)
  claim if succeeds { (result == zero) == (self == one) }

  if @sign <= 0 { fail :logarithm_undefined }
  if @is_plain() { from_finite(float_ln(@key)) } else { product(@exponent(), from_finite(ln_10)) }
}

// Returns the logarithm to `base`. If self is a whole power of the base, with an exponent of up
// to 10^14 in size, and the true logarithm is within a part in 10^14 of that, it's the exponent.
//
// An operand is negligible if the result has the size that 10 or 0.1 in its place would give.
pub fn Magnitude.log(self, base: Magnitude) -> Outcome fails Problem {
  claim never panics except [assumption_failed]
  claim fails == (self <= zero or base <= zero or base == one)
  claim if succeeds and result.value == zero {
    result.negligible is none
  } else if succeeds {
    size = result.value.abs()
    is_right_lost = base != ten and base != tenth and size == @log10().abs()
    is_left_lost = self != ten and self != tenth and size == quotient(one, base.log10()).abs()
    result.negligible == lost_operand(is_left_lost, is_right_lost)
  }

  (log, base_log) = (@log10(), base.log10())
  if base_log == zero { fail :logarithm_undefined }
  if log == zero { return Outcome { value: zero } }

  value = @whole_if_exact(base, quotient(log, base_log))
  if value.abs() == log.abs() and not is_decimal_base(base) {
    return Outcome { value, negligible: :right }
  }

  is_lost = value.abs() == quotient(one, base_log).abs() and not is_decimal_base(self)
  Outcome { value, negligible: if is_lost { :left } else { none } }
}

// Corrects a rounded logarithm, if self is a whole power of the base.
fn Magnitude.whole_if_exact(self, base: Magnitude, log: Magnitude) -> Magnitude {
  require self > zero, base > zero, log != zero

  claim result != zero

  // From 2^53 on, it's already whole.
  if not log.is_plain() or log.top() >= max_exact { return log }

  // Dividing an exponent that's beyond floats by one that isn't keeps too few digits for this.
  estimate = if @layers() == 2 and base.layers() == 1 {
    F64(log.sign) * float_exp10(@top() - 308.0) * (1e308 / base.top())
  } else {
    log.key
  }

  // A power's logarithm can be far from whole, with a base very near 1 or in a tall stack. This
  // first test of that leaves room for rounding.
  nearest = estimate.round()
  tolerance = max_log_correction * nearest.abs()
  if not is_normal(nearest) or not nearest.is_near(estimate, 2.0 * tolerance) { return log }

  // Read from its true digits, a power can be two steps from the one that's worked out here.
  exponent = from_finite(nearest)
  power = positive_power(base, exponent) catch _ { return log }
  if not (-2 <= step_number(self) - step_number(power) <= 2) { return log }

  // Near 1, powers fall on both sides of the tolerance, and the rounded logarithm can be on the
  // wrong one. It's only trusted to accept what `pow` itself gives.
  is_close = nearest.is_near(estimate, tolerance)
  is_whole = if 0.5 < @key < 2.0 {
    (is_close and self == power) or has_log_near(@key, base.key, nearest)
  } else {
    is_close
  }

  if is_whole { exponent } else { log }
}

// Whether the true logarithm of a number near 1 is within `max_log_correction` of `exponent`.
fn has_log_near(number: F64, base: F64, exponent: F64) -> Bool {
  times = exponent.abs().to_int() else return false
  power = Wide.of(base).pow(times) else return false

  // This is the number over the true power, less 1, which is also the gap between their logarithms.
  gap = if exponent > 0.0 {
    ((number - power.high) - power.low) / power.high
  } else {
    number.mul_add(power.high, -1.0) + number * power.low
  }

  gap.abs() <= max_log_correction * number.ln().abs()
}

// Returns self!, which for a fraction is gamma(self + 1).
pub fn Magnitude.factorial(self) -> Outcome fails Problem {
  claim never panics except [assumption_failed]
  claim if self < zero { fails :negative_factorial }
  claim if succeeds {
    is_lost = self != zero and self != one and result.value == one
    result.negligible == lost_operand(is_lost, false)
  }

  if @sign < 0 { fail :negative_factorial }
  if self == zero or self == one { return Outcome { value: one } }

  value = positive_factorial(self)
  Outcome { value, negligible: if value == one { :left } else { none } }
}

fn positive_factorial(n: Magnitude) -> Magnitude fails Problem {
  require n > zero

  if n.is_tiny() { return one }
  if n.is_plain() {
    gamma = float_factorial(n.key)
    if gamma.is_finite() { return from_finite(gamma) }

    exponent = (n.key + 1.0).ln_gamma() / ln_10
    if exponent.is_finite() { return one_layer_from_log(exponent) }
  }

  // n is over 10^305, so (n / e)^n is the only part of Stirling's formula that reaches the top
  // float.
  product(n, sum(n.exponent(), from_finite(-log10_e))).exp10().value
}

// Adding 1 can round off the last bit of a number that's just under a power of two, and gamma is
// steep enough to turn that bit into hundreds.
fn float_factorial(n: F64) -> F64 {
  if n > 1.0 and (n + 1.0) - 1.0 != n { n * n.gamma() } else { (n + 1.0).gamma() }
}

fn Magnitude.is_odd(self) -> Bool fails Problem {
  if not @is_whole() { fail :not_real }

  number = @to_int() else fail :sign_unknown
  number % 2 != 0
}

fn positive_power(base: Magnitude, exponent: Magnitude) -> Magnitude fails Problem {
  require base > zero, exponent != zero

  claim if succeeds { result > zero }

  if base == one { return one }

  are_plain = base.is_plain() and exponent.is_plain()
  if are_plain {
    power = base.key.pow(exponent.key)
    if is_plain_top(power) { return stack(0, power) }
  }

  log = product(base.exponent(), exponent)
  if are_plain { any_layers_from_log(log) } else { log.exp10().value }
}

fn lost_in_power(base: Magnitude, exponent: Magnitude, power: Magnitude) -> Operand? {
  require base > zero, power > zero

  if base == one { return none }

  first_power = if exponent > zero { base } else { quotient(one, base) }
  if power == one or keeps_size(power, first_power, exponent) { return :right }
  if power.is_plain() or is_decimal_base(base) { return none }
  if power.exponent().abs() == exponent.abs() { :left } else { none }
}

// Testing for a logarithm of 1 or -1 wouldn't do, since those of the next floats round to it too.
fn is_decimal_base(base: Magnitude) -> Bool { base == ten or base == tenth }
