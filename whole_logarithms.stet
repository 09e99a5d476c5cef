// Giving a whole power a whole logarithm, where rounding would leave it just short or just over.

part of magnitude

// A logarithm is only made whole if the true one is within this fraction of the whole number.
const max_log_correction = 1e-14

// Corrects a rounded logarithm, if self is a whole power of the base.
fn Magnitude.whole_if_exact(self, base: Magnitude, log: Magnitude) -> Magnitude {
  require self > zero, base > zero, log != zero

  claim result != zero

  // From 2^53 on, it's already whole.
  if not log.is_plain() or log.top() >= max_exact { return log }

  // Dividing an exponent that's beyond floats by one that isn't keeps too few digits for this.
  estimate = if @layers() == 2 and base.layers() == 1 {
    F64(log.sign) * float_exp10(@top() - 308.0) * (1e308 / base.top())
  } else {
    log.key
  }

  // A power's logarithm can be far from whole, with a base very near 1 or in a tall stack. This
  // first test of that leaves room for rounding.
  nearest = estimate.round()
  tolerance = max_log_correction * nearest.abs()
  if not is_normal(nearest) or not nearest.is_near(estimate, 2.0 * tolerance) { return log }

  // Read from its true digits, a power can be two steps from the one that's worked out here.
  exponent = from_finite(nearest)
  power = positive_power(base, exponent) catch _ { return log }
  if not (-2 <= step_number(self) - step_number(power) <= 2) { return log }

  // Near 1, powers fall on both sides of the tolerance, and the rounded logarithm can be on the
  // wrong one. It's only trusted to accept what `pow` itself gives.
  is_close = nearest.is_near(estimate, tolerance)
  is_whole = if 0.5 < @key < 2.0 {
    (is_close and self == power) or has_log_near(@key, base.key, nearest)
  } else {
    is_close
  }

  if is_whole { exponent } else { log }
}

// Whether the true logarithm of a number near 1 is within `max_log_correction` of `exponent`.
fn has_log_near(number: F64, base: F64, exponent: F64) -> Bool {
  times = exponent.abs().to_int() else return false
  power = Wide.of(base).pow(times) else return false

  // This is the number over the true power, less 1, which is also the gap between their logarithms.
  gap = if exponent > 0.0 {
    ((number - power.high) - power.low) / power.high
  } else {
    number.mul_add(power.high, -1.0) + number * power.low
  }

  gap.abs() <= max_log_correction * number.ln().abs()
}
