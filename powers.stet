// Powers of any base, and of e. layers.stet has those of 10.

part of magnitude

// Returns self^exponent, where 0^0 is 1. If self is negative, the exponent has to be whole and
// under 2^53 in size, since the result's sign depends on its last digit.
//
// The exponent is negligible if the result has the size that an exponent of 0, 1 or -1 would give.
// The base is negligible if the result is beyond floats, and has the size that a base of 10 or 0.1
// would give.
pub fn Magnitude.pow(self, exponent: Magnitude) -> Outcome fails Problem {
  claim never panics except [assumption_failed]
  claim if succeeds and (self == zero or @abs() == one or exponent == zero) {
    result.negligible is none
  } else if succeeds {
    (base, size) = (@abs(), result.value.abs())
    first_power = if exponent > zero { base } else { quotient(one, base) }
    is_right_lost = size == one or (exponent.abs() != one and size == first_power)
    is_power_of_ten = not size.is_plain() and size.exponent().abs() == exponent.abs()
    is_left_lost = is_power_of_ten and base != ten and base != tenth
    result.negligible == lost_operand(is_left_lost, is_right_lost)
  }

  claim if self > zero { fails :too_many_layers or (succeeds and result.value > zero) }
  claim if succeeds and self < zero {
    exponent.to_int() is some(n) and result.value.sign == if n % 2 == 0 { 1 } else { -1 }
  }

  if exponent == zero { return Outcome { value: one } }
  if self == zero {
    if exponent < zero { fail :division_by_zero }
    return Outcome { value: zero }
  }

  sign = if @sign < 0 and exponent.is_odd() { -1 } else { 1 }
  size = positive_power(@abs(), exponent)
  prove identical(size.times_sign(sign).abs(), size)
  Outcome { value: size.times_sign(sign), negligible: lost_in_power(@abs(), exponent, size) }
}

// Returns e^self.
pub fn Magnitude.exp(self) -> Outcome fails Problem {
  claim never panics except [assumption_failed]
  claim if succeeds {
    result.negligible == lost_operand(false, is_right_lost: self != zero and result.value == one)
  }

  if @is_plain() and is_normal(@key.exp()) {
    return exponential_outcome(self, from_finite(@key.exp()))
  }

  exponential_outcome(self, product(self, from_finite(log10_e)).exp10().value)
}

fn Magnitude.is_odd(self) -> Bool fails Problem {
  if not @is_whole() { fail :not_real }

  number = @to_int() else fail :sign_unknown
  number % 2 != 0
}

fn positive_power(base: Magnitude, exponent: Magnitude) -> Magnitude fails Problem {
  require base > zero, exponent != zero

  claim if succeeds { result > zero }

  if base == one { return one }

  are_plain = base.is_plain() and exponent.is_plain()
  if are_plain {
    power = base.key.pow(exponent.key)
    if is_plain_top(power) { return stack(0, power) }
  }

  log = product(base.exponent(), exponent)
  if are_plain { any_layers_from_log(log) } else { log.exp10().value }
}

fn lost_in_power(base: Magnitude, exponent: Magnitude, power: Magnitude) -> Operand? {
  require base > zero, power > zero

  if base == one { return none }

  first_power = if exponent > zero { base } else { quotient(one, base) }
  if power == one or keeps_size(power, first_power, exponent) { return :right }
  if power.is_plain() or is_decimal_base(base) { return none }
  if power.exponent().abs() == exponent.abs() { :left } else { none }
}
