// Logarithms to base e, and to any base. layers.stet has the one to base 10.

part of magnitude

// Returns the natural logarithm.
pub fn Magnitude.ln(self) -> Magnitude fails Problem {
  claim never panics except [assumption_failed]
  claim fails == (self <= zero)
  claim if succeeds { (result == zero) == (self == one) }

  if @sign <= 0 { fail :logarithm_undefined }
  if @is_plain() { from_finite(float_ln(@key)) } else { product(@exponent(), from_finite(ln_10)) }
}

// Returns the logarithm to `base`. If self is a whole power of the base, with an exponent of up
// to 10^14 in size, and the true logarithm is within a part in 10^14 of that, it's the exponent.
//
// An operand is negligible if the result has the size that 10 or 0.1 in its place would give.
pub fn Magnitude.log(self, base: Magnitude) -> Outcome fails Problem {
  claim never panics except [assumption_failed]
  claim fails == (self <= zero or base <= zero or base == one)
  claim if succeeds and result.value == zero {
    result.negligible is none
  } else if succeeds {
    size = result.value.abs()
    is_right_lost = base != ten and base != tenth and size == @log10().abs()
    is_left_lost = self != ten and self != tenth and size == quotient(one, base.log10()).abs()
    result.negligible == lost_operand(is_left_lost, is_right_lost)
  }

  (log, base_log) = (@log10(), base.log10())
  if base_log == zero { fail :logarithm_undefined }
  if log == zero { return Outcome { value: zero } }

  rounded = quotient(log, base_log)
  value = whole_log(self, base, rounded) else rounded
  Outcome { value, negligible: lost_in_log(self, base, log, base_log, value.abs()) }
}

// `log` and `base_log` are the operands' logarithms to base 10, and `size` is the result's size.
fn lost_in_log(
  number: Magnitude,
  base: Magnitude,
  log: Magnitude,
  base_log: Magnitude,
  size: Magnitude,
) -> Operand? {
  require base_log != zero

  if size == log.abs() and not is_decimal_base(base) { return :right }
  if size == quotient(one, base_log).abs() and not is_decimal_base(number) { :left } else { none }
}
