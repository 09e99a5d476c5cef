// Powers, factorials, and logarithms to any base.

part of magnitude

// Returns self^exponent, where 0^0 is 1. If self is negative, the exponent has to be whole and
// under 2^53 in size, since the result's sign depends on its last digit.
//
// The exponent is negligible if the result has the size that an exponent of 0, 1 or -1 would give.
// The base is negligible if the result has the size that a base of 10 or 0.1 would give.
pub fn Magnitude.pow(self, exponent: Magnitude) -> Outcome fails Problem {
  if exponent == zero { return Outcome { value: one } }
  if self == zero {
    if exponent < zero { fail :division_by_zero }
    return Outcome { value: zero }
  }

  sign = if @sign < 0 and exponent.is_odd() { -1 } else { 1 }
  outcome = positive_power(@abs(), exponent)
  Outcome { ..outcome, value: outcome.value.times_sign(sign) }
}

// Returns e^self.
pub fn Magnitude.exp(self) -> Outcome fails Problem {
  claim if succeeds {
    result.negligible == lost_operand(false, is_right_lost: self != zero and result.value == one)
  }

  if @is_plain() and is_normal(@key.exp()) {
    return exponential_outcome(self, from_finite(@key.exp()))
  }

  exponential_outcome(self, product(self, from_finite(log10_e)).exp10().value)
}

// Returns the natural logarithm.
pub fn Magnitude.ln(self) -> Magnitude fails Problem {
  claim fails == (self <= zero)

  if @sign <= 0 { fail :logarithm_undefined }
  if @is_plain() { from_finite(@key.ln()) } else { product(@exponent(), from_finite(ln_10)) }
}

// Returns the logarithm to `base`. If self is a whole power of the base, and both are floats, the
// result is exactly that whole number.
pub fn Magnitude.log(self, base: Magnitude) -> Outcome fails Problem {
  if base == one { fail :logarithm_undefined }

  outcome = @log10().div(base.log10())
  if @is_plain() and base.is_plain() {
    // With a base very near 1, a whole power can round to self although the logarithm isn't whole.
    nearest = outcome.value.key.round()
    is_close = nearest.is_near(outcome.value.key, 1e-14 * nearest.abs())
    if is_close and base.key.pow(nearest) == @key { return Outcome { value: from_finite(nearest) } }
  }

  outcome
}

// Returns self!, which for a fraction is gamma(self + 1).
pub fn Magnitude.factorial(self) -> Outcome fails Problem {
  claim if self < zero { fails :negative_factorial }
  claim if succeeds {
    is_lost = self != zero and self != one and result.value == one
    result.negligible == lost_operand(is_lost, false)
  }

  if @sign < 0 { fail :negative_factorial }
  if self == zero or self == one { return Outcome { value: one } }

  value = positive_factorial(self)
  Outcome { value, negligible: if value == one { :left } else { none } }
}

fn positive_factorial(n: Magnitude) -> Magnitude fails Problem {
  if n.is_tiny() { return one }
  if n.is_plain() {
    gamma = float_factorial(n.key)
    if gamma.is_finite() { return from_finite(gamma) }

    ln_gamma = (n.key + 1.0).ln_gamma()
    if ln_gamma.is_finite() { return outside_floats(ln_gamma / ln_10) }
  }

  // n is over 10^305, so (n / e)^n is the only part of Stirling's formula that reaches the top
  // float.
  product(n, sum(n.exponent(), from_finite(-log10_e))).exp10().value
}

// Adding 1 can round off the last bit of a number that's just under a power of two, and gamma is
// steep enough to turn that bit into hundreds.
fn float_factorial(n: F64) -> F64 {
  if n > 1.0 and (n + 1.0) - 1.0 != n { n * n.gamma() } else { (n + 1.0).gamma() }
}

fn Magnitude.is_odd(self) -> Bool fails Problem {
  if not @is_whole() { fail :not_real }

  number = @to_int() else fail :sign_unknown
  number % 2 != 0
}

fn positive_power(base: Magnitude, exponent: Magnitude) -> Outcome fails Problem {
  require base > zero, exponent != zero

  if base == one { return Outcome { value: one } }

  are_plain = base.is_plain() and exponent.is_plain()
  if are_plain {
    power = base.key.pow(exponent.key)
    if is_normal(power) {
      return power_outcome(base, exponent, from_finite(power), false)
    }
  }

  log = base.exponent().mul(exponent)
  value = if are_plain { ten_to_outside_floats(log.value) } else { log.value.exp10().value }
  power_outcome(base, exponent, value, is_base_lost: log.negligible == :left)
}

fn power_outcome(
  base: Magnitude,
  exponent: Magnitude,
  value: Magnitude,
  is_base_lost: Bool,
) -> Outcome {
  first_power = if exponent > zero { base } else { quotient(one, base) }
  if value == one or keeps_size(value, first_power, exponent) {
    return Outcome { value, negligible: :right }
  }

  Outcome { value, negligible: if is_base_lost { :left } else { none } }
}
