// What the proofs take on trust. The prover can't see into the standard library's logarithms and
// exponentials, so the few facts that are needed about them are checked here, on every call.

part of magnitude

// The logarithm of a positive float, to base e or 10.
type FloatLog = F64 where -745.0 <= it <= 745.0

// Only a fault in the float functions, or in what this package expects of them, can get here.
fn assumption_failed(assumption: Str) -> never { panic("magnitude assumed that {assumption}") }

fn float_log10(size: F64) -> FloatLog {
  require 0.0 < size <= max_float

  claim has_sign_of_log(result, size)

  checked_log(size.log10(), size)
}

fn float_ln(size: F64) -> FloatLog {
  require 0.0 < size <= max_float

  claim has_sign_of_log(result, size)

  checked_log(size.ln(), size)
}

fn checked_log(log: F64, size: F64) -> FloatLog {
  claim has_sign_of_log(result, size)

  if -745.0 <= log <= 745.0 and has_sign_of_log(log, size) { return log }
  assumption_failed("a float's logarithm is within 745 of 0, and has the right sign")
}

fn has_sign_of_log(log: F64, size: F64) -> Bool {
  (log < 0.0) == (size < 1.0) and (log > 0.0) == (size > 1.0)
}

// Returns e^exponent - 1, for a power that's known to be between 0.5 and 2.
fn float_expm1(exponent: F64) -> F64 {
  claim result.is_finite()

  rise = exponent.expm1()
  if rise.is_finite() { rise } else { assumption_failed("expm1 roughly agrees with pow") }
}

// What a value is multiplied by when one that's no larger is added to it.
fn checked_factor(factor: F64) -> F64 {
  claim 0.0 < result <= 2.0

  if 0.0 < factor <= 2.0 { return factor }
  assumption_failed("a smaller value can't cancel a larger one, or more than double it")
}
