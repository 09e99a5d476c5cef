// Factorials, of whole numbers and of fractions.

part of magnitude

// Returns self!, which for a fraction is gamma(self + 1).
pub fn Magnitude.factorial(self) -> Outcome fails Problem {
  claim never panics except [assumption_failed]
  claim if self < zero { fails :negative_factorial }
  claim if succeeds {
    is_lost = self != zero and self != one and result.value == one
    result.negligible == lost_operand(is_lost, false)
  }

  if @sign < 0 { fail :negative_factorial }
  if self == zero or self == one { return Outcome { value: one } }

  value = positive_factorial(self)
  Outcome { value, negligible: if value == one { :left } else { none } }
}

fn positive_factorial(n: Magnitude) -> Magnitude fails Problem {
  require n > zero

  if n.is_tiny() { return one }
  if n.is_plain() {
    gamma = float_factorial(n.key)
    if gamma.is_finite() { return from_finite(gamma) }

    exponent = (n.key + 1.0).ln_gamma() / ln_10
    if exponent.is_finite() { return one_layer_from_log(exponent) }
  }

  // n is over 10^305, so (n / e)^n is the only part of Stirling's formula that reaches the top
  // float.
  product(n, sum(n.exponent(), from_finite(-log10_e))).exp10().value
}

// Adding 1 can round off the last bit of a number that's just under a power of two, and gamma is
// steep enough to turn that bit into hundreds.
fn float_factorial(n: F64) -> F64 {
  if n > 1.0 and (n + 1.0) - 1.0 != n { n * n.gamma() } else { (n + 1.0).gamma() }
}
