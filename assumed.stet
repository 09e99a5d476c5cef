// What the proofs take on trust. The prover can't see into the standard library's logarithms,
// exponentials and decimal conversions, so the few facts that it needs are checked here, on every
// call.

part of magnitude

// The logarithm of a positive float, to base e or 10.
type FloatLog = F64 where -745.0 <= it <= 745.0

// Only a fault in the float functions, or in what this package expects of them, can get here.
fn assumption_failed(assumption: Str) -> never { panic("magnitude assumed that {assumption}") }

fn float_log10(size: F64) -> FloatLog {
  require 0.0 < size <= max_float

  claim has_sign_of_log(result, size)

  checked_log(size.log10(), size)
}

fn float_ln(size: F64) -> FloatLog {
  require 0.0 < size <= max_float

  claim has_sign_of_log(result, size)

  checked_log(size.ln(), size)
}

fn checked_log(log: F64, size: F64) -> FloatLog {
  claim has_sign_of_log(result, size)

  if -745.0 <= log <= 745.0 and has_sign_of_log(log, size) { return log }
  assumption_failed("a float's logarithm is within 745 of 0, and has the right sign")
}

fn has_sign_of_log(log: F64, size: F64) -> Bool {
  (log < 0.0) == (size < 1.0) and (log > 0.0) == (size > 1.0)
}

// Returns e^exponent - 1, for a power that's known to be between 0.5 and 2.
fn float_expm1(exponent: F64) -> F64 {
  claim result.is_finite()

  rise = exponent.expm1()
  if rise.is_finite() { rise } else { assumption_failed("expm1 roughly agrees with pow") }
}

// Returns ln(1 + rise).
fn float_log1p(rise: F64) -> F64 {
  require -1.0 < rise <= max_float

  claim result.is_finite()

  log = rise.log1p()
  if log.is_finite() { log } else { assumption_failed("log1p is finite above -1") }
}

// What a value is multiplied by when one that's no larger is added to it.
fn checked_factor(factor: F64) -> F64 {
  claim 0.0 < result <= 2.0

  if 0.0 < factor <= 2.0 { return factor }
  assumption_failed("a smaller value can't cancel a larger one, or more than double it")
}

fn checked_float_count(count: F64) -> F64 {
  claim result == count and count >= max_exact

  if count >= max_exact { return count }
  assumption_failed("a count of 2^53 or more isn't rounded to less")
}

fn stirling_term(term: F64) -> Magnitude {
  if term.is_finite() { return from_finite(term) }
  assumption_failed("the floats in Stirling's formula are finite")
}

// The fewest digits that identify a positive float, and the power of ten to multiply them by.
fn float_digits(size: F64) -> (Int, Int) {
  claim 0 < result.0 < 100_000_000_000_000_000 and -400 <= result.1 <= 400

  if size.decimal_digits() is some((digits, exponent)) and digits > 0 { return (digits, exponent) }
  assumption_failed("a top, or ten to a fraction, has decimal digits")
}

// Reads digits that don't start with 0, as if there were a point after the first.
fn read_mantissa(digits: Str) -> F64 {
  claim 1.0 <= result <= 10.0

  if "0.{digits}e1".to_float() is some(mantissa) and 1.0 <= mantissa <= 10.0 { return mantissa }
  assumption_failed("one digit and a fraction are read as a float from 1 to 10")
}
