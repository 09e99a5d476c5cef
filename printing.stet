// Writing a value in the notation that suits its size.

part of magnitude

// A count of significant digits. Seventeen are enough to identify any float.
pub type Digits = Int where 1 <= it <= 17

// A float is always good for this many digits. In a stack's top, the exponent's digits come out of
// them, and the mantissa gets the rest.
const reliable_digits = 15

// From here on, an exponent leaves no digits for a mantissa.
const scientific_limit = 1e14

const min_positional = 1e-5
const max_written_tens = 3

pub Magnitude is Shown {
  fn text(self) -> Text { @format(6) }
}

// Rounds the value to at most `digits` significant digits, and writes it as `1234.57`, `4.02e2567`,
// `10^10^3.1e45` or `(10^)^7 3.1e45`, where the last has seven tens. It leaves out trailing zeros
// and digits that the top float doesn't hold. Under 2^53, the whole part is always written in full.
pub fn Magnitude.format(self, digits: Digits) -> Text {
  claim never panics except [assumption_failed]

  if self == zero { return "0" }
  if @is_plain() { return @minus_sign() + format_float(@top(), digits) }
  if @top() >= scientific_limit { return @prefix(@layers()) + format_float(@top(), digits) }

  // The highest ten is written as the `e`, so it takes the reciprocal's minus if it's the only one.
  exponent = if @height() == -1 { -@top() } else { @top() }
  @prefix(@layers() - 1) + format_power(exponent, digits)
}

// Writes the stack as it's stored, as in `10^1000.5`, with every digit of the top float. `parse`
// reads that back as the same value, so it's the form to save.
pub fn Magnitude.exact_text(self) -> Text {
  claim never panics

  "{@prefix(@layers())}{@top()}"
}

fn Magnitude.minus_sign(self) -> Str {
  if @sign < 0 { "-" } else { "" }
}

// The value's sign, and the lowest `count` of its tens.
fn Magnitude.prefix(self, count: Layers) -> Text {
  @minus_sign() + if @is_tiny() and count > 0 { "10^-" + tens(count - 1) } else { tens(count) }
}

fn tens(count: Layers) -> Text {
  if count <= max_written_tens { "10^".repeat(count) } else { "(10^)^{count} " }
}

fn format_float(size: F64, digits: Digits) -> Text {
  numeral = Numeral.of_float(size)
  if not (min_positional <= size < max_exact) { return numeral.rounded(digits).scientific() }

  rounded = numeral.rounded(max(digits, numeral.leading_exponent() + 1))
  F64.from_decimal(rounded.digits, rounded.exponent).without_exponent()
}

// Writes 10^exponent in scientific notation.
fn format_power(exponent: F64, digits: Digits) -> Text {
  require exponent.abs() < scientific_limit

  mantissa = Numeral.of_float(float_exp10(exponent - exponent.floor()))
  known_digits = reliable_digits - digit_count(Int(exponent.abs()))
  numeral = Numeral { ..mantissa, exponent: mantissa.exponent + Int(exponent.floor()) }
  numeral.rounded(min(digits, known_digits)).scientific()
}

// The positive number digits * 10^exponent.
type Numeral { digits: Int, exponent: Int }

fn Numeral.of_float(size: F64) -> Numeral {
  (digits, exponent) = float_digits(size)
  Numeral { digits, exponent }
}

fn Numeral.leading_exponent(self) -> Int {
  require -(1 << 51) < @exponent < 1 << 51

  @exponent + digit_count(@digits) - 1
}

// Keeps the first `count` digits, and rounds a half up.
fn Numeral.rounded(self, count: Int) -> Numeral {
  require count >= 1, 0 < @digits < 100_000_000_000_000_000, -(1 << 50) < @exponent < 1 << 50

  claim -(1 << 51) < result.exponent < 1 << 51

  dropped = digit_count(@digits) - count
  if dropped <= 0 { return self }

  unit = Int(10).checked_pow(dropped) else never
  Numeral { digits: (@digits + unit / 2) / unit, exponent: @exponent + dropped }
}

fn Numeral.scientific(self) -> Text {
  require -(1 << 51) < @exponent < 1 << 51

  digits = "{@digits}"
  var end = digits.size
  while end > 1 and digits[end - 1] == '0' { end -= 1 }

  point = if end > 1 { "." } else { "" }
  "{digits[..1]}{point}{digits[1..end]}e{@leading_exponent()}"
}

fn digit_count(number: Int) -> Int {
  claim 1 <= result <= 20
  claim if 0 <= number < 100_000_000_000_000 { result <= 14 }
  claim if 0 <= number < 100_000_000_000_000_000 { result <= 17 }

  "{number}".size
}
