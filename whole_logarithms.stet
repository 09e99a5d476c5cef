// Giving a whole power a whole logarithm, where rounding would leave it just short or just over.
//
// A logarithm is made whole if it passes two tests. The number has to be beside that power of the
// base. The true logarithm also has to be close to the whole number, since with a base very near 1,
// or in a tall stack, even a rounded power's can be far from it.

part of magnitude

// A logarithm is only made whole if the true one is within this fraction of the whole number.
const max_log_correction = 1e-14

// A rounded logarithm that's within this fraction could have a true one that's close enough.
const max_doubtful_correction = 2.0 * max_log_correction

// Read from its true digits, a power can be this many steps from the one that `pow` works out.
const max_steps_from_power = 2

// The whole number that a rounded logarithm is near. It's doubtful if it's over
// `max_log_correction` away, but so little over that rounding could be the cause.
type Candidate { exponent: F64, is_doubtful: Bool }

// Returns the whole number that should replace `rounded` as the logarithm of `number`, if any.
fn whole_log(number: Magnitude, base: Magnitude, rounded: Magnitude) -> Magnitude? {
  require number > zero, base > zero

  claim if result is some(log) { log != zero }

  // From 2^53 on, it's already whole.
  if not rounded.is_plain() or rounded.top() >= max_exact { return none }

  candidate = try Candidate.near(precise_log(number, base, rounded))
  exponent = from_finite(candidate.exponent)
  power = positive_power(base, exponent) catch _ { return none }
  if not is_beside(number, power) { return none }
  if candidate.is_close_enough(number, base, power) { exponent } else { none }
}

// The logarithm with all of a float's digits. `rounded` has those, unless it came from dividing an
// exponent that's beyond floats by one that isn't. Then both are scaled down to floats first.
fn precise_log(number: Magnitude, base: Magnitude, rounded: Magnitude) -> F64 {
  if number.layers() != 2 or base.layers() != 1 { return rounded.key }

  scaled_exponent = float_exp10(number.top() - max_float_exponent)
  F64(rounded.sign) * scaled_exponent * (max_float_power_of_ten / base.top())
}

// Returns none if the logarithm isn't near a whole number, or if that number is 0.
fn Candidate.near(log: F64) -> Candidate? {
  exponent = log.round()
  correction = (exponent - log).abs()
  if not is_normal(exponent) or correction > max_doubtful_correction * exponent.abs() {
    return none
  }

  Candidate { exponent, is_doubtful: correction > max_log_correction * exponent.abs() }
}

fn is_beside(number: Magnitude, power: Magnitude) -> Bool {
  -max_steps_from_power <= step_number(number) - step_number(power) <= max_steps_from_power
}

// Near 1, powers fall on both sides of `max_log_correction`, and the rounded logarithm can be on
// the wrong one. So there it's only trusted to accept the very power that `pow` gives.
fn Candidate.is_close_enough(self, number: Magnitude, base: Magnitude, power: Magnitude) -> Bool {
  if not number.is_near_one() { return not @is_doubtful }
  (number == power and not @is_doubtful) or has_log_near(number.key, base.key, @exponent)
}

// Whether the true logarithm of a number near 1 is within `max_log_correction` of `exponent`.
fn has_log_near(number: F64, base: F64, exponent: F64) -> Bool {
  times = exponent.abs().to_int() else return false
  power = Wide.of(base).pow(times) else return false

  // This is the number over the true power, less 1, which is also the gap between their logarithms.
  gap = if exponent > 0.0 {
    ((number - power.high) - power.low) / power.high
  } else {
    number.mul_add(power.high, -1.0) + number * power.low
  }

  gap.abs() <= max_log_correction * number.ln().abs()
}
