// Reading the notations that printing.stet writes.

part of magnitude

// One or more tens in a row, with the sign that's written before them.
type Run { sign: Sign, tens: Layers }

// Reads a decimal number with an exponent of any length, such as `-12.5` or `4.02e2567`. Any number
// of `10^` or `(10^)^7 ` may come before it, each with its own sign. Every spelling of a number
// gives the same value, for exponents of up to 15 digits.
pub fn Magnitude.parse(text: Str) -> Magnitude fails Problem {
  claim never panics except [assumption_failed]

  var runs = List<Run>(), rest = text
  while read_run(rest) is some((run, after)) {
    decreases rest.size

    runs.push(run)
    rest = after
  }

  (sign, unsigned) = split_sign(rest)
  var value = read_decimal(unsigned).times_sign(sign)
  for run in reverse runs { value = value.repeated_exp10(run.tens).times_sign(run.sign) }
  value
}

// Returns the run that the text starts with, if any, and the text after it.
fn read_run(text: Str) -> (Run, Str)? fails Problem {
  claim if succeeds and result is some((_, rest)) { rest.size < text.size }

  (sign, unsigned) = split_sign(text)
  if unsigned.strip_prefix("10^") is some(rest) { return (Run { sign, tens: 1 }, rest) }

  counted = try unsigned.strip_prefix("(10^)^")
  (count, after) = counted.cut(' ')
  rest = after else fail :unreadable
  if not is_digits(count) { fail :unreadable }
  (Run { sign, tens: count.to_int() else fail :too_many_layers }, rest)
}

fn read_decimal(text: Str) -> Magnitude fails Problem {
  (mantissa, exponent_text) = text.cut(if text.has('E') { 'E' } else { 'e' })
  (whole, fraction) = mantissa.cut('.')
  digits = whole + (fraction else "")
  (exponent_sign, exponent_digits) = split_sign(exponent_text else "0")
  if not is_digits(digits) or not is_digits(exponent_digits) { fail :unreadable }

  if text.to_float() is some(number) and is_normal(number) { return from_finite(number) }
  if digits.bytes.all(digit => digit == '0') { return zero }

  // The whole numbers are added first. That's exact, so it doesn't matter where the point was.
  (place, mantissa_log) = place_and_log(digits, whole.size)
  exponent = sum(read_whole(exponent_digits).times_sign(exponent_sign), from_finite(place))
  any_layers_from_log(sum(exponent, from_finite(mantissa_log)))
}

fn read_whole(digits: Str) -> Magnitude {
  if digits.to_float() is some(number) { return from_finite(number) }

  (place, mantissa_log) = place_and_log(digits, digits.size)
  one_layer_from_log(place + mantissa_log)
}

// Takes the number that these digits spell, with a point after `whole_size` of them, as
// mantissa * 10^place. It returns the place, and the mantissa's logarithm.
fn place_and_log(digits: Str, whole_size: Size) -> (F64, FloatLog) {
  claim result.0.abs() <= 1e20

  significant = digits.trim_start_chars("0")
  leading_zeros = digits.size - significant.size
  (F64(whole_size - leading_zeros - 1), float_log10(read_mantissa(significant)))
}

fn split_sign(text: Str) -> (Sign, Str) {
  if text.strip_prefix("-") is some(rest) { (-1, rest) } else { (1, text.trim_prefix("+")) }
}

fn is_digits(text: Str) -> Bool {
  not text.is_empty() and text.bytes.all(byte => byte.is_digit())
}
