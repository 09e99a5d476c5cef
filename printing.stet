// Writing a value in the notation that suits its size.

part of magnitude

// A count of significant digits. Seventeen are enough to identify any float.
pub type Digits = Int where 1 <= it <= max_digits

// A count of digits after the point.
pub type Decimals = Int where 0 <= it <= 15

// What the caller asked for: at most so many significant digits, or so many decimals.
type Precision = digits(Digits) | decimals(Decimals)

const max_digits = 17

// A float is always good for this many digits. In a stack's top, the exponent's digits come out of
// them, and the mantissa gets the rest.
const reliable_digits = 15

// From here on, an exponent leaves no digits for a mantissa.
const scientific_limit = 1e14

const min_positional = 1e-5
const max_written_tens = 3

pub Magnitude is Shown {
  fn text(self) -> Text { @format(6) }
}

// Rounds the value to at most `digits` significant digits, and writes it as `1234.57`, `4.02e2567`,
// `10^10^3.1e45` or `(10^)^7 3.1e45`, where the last has seven tens. It leaves out trailing zeros
// and digits that the top float doesn't hold. Under 2^53, the whole part is always written in full.
pub fn Magnitude.format(self, digits: Digits) -> Text {
  claim never panics except [assumption_failed]

  if self == zero { "0" } else { @format_nonzero(:digits(digits)) }
}

// Writes the value in the notation that `format` uses, with `decimals` digits after the point, as
// in `11.50`, `1.50e400` or `10^1.50e100`. A value that would round to zero gets an exponent, as in
// `4.00e-3`. There are fewer decimals only where that many aren't known, as in `1.3e3638334640024`.
pub fn Magnitude.format_fixed(self, decimals: Decimals) -> Text {
  claim never panics except [assumption_failed]
  claim shows_nonzero(result.bytes) == (self != zero)

  if self == zero { with_point("0", decimals) } else { @format_nonzero(:decimals(decimals)) }
}

// Whether the text has a digit from 1 to 9 that isn't part of an exponent after an `e`.
spec fn shows_nonzero(text: [u8]) -> Bool {
  any i in 0..text.size { '1' <= text[i] <= '9' and not text[..i].has('e') }
}

// Writes the stack as it's stored, as in `10^1000.5`, with every digit of the top float. `parse`
// reads that back as the same value, so it's the form to save.
pub fn Magnitude.exact_text(self) -> Text {
  claim never panics

  "{@prefix(@layers())}{@top()}"
}

fn Magnitude.format_nonzero(self, precision: Precision) -> Text {
  if @is_plain() {
    return @minus_sign() + format_float(@top(), precision, is_exact: @is_whole())
  }

  if @top() >= scientific_limit {
    return @prefix(@layers()) + format_float(@top(), precision, is_exact: false)
  }

  // The highest ten is written as the `e`, so it takes the reciprocal's minus if it's the only one.
  exponent = if @height() == -1 { -@top() } else { @top() }
  @prefix(@layers() - 1) + format_power(exponent, precision)
}

fn Magnitude.minus_sign(self) -> Str {
  if @sign < 0 { "-" } else { "" }
}

// The value's sign, and the lowest `count` of its tens.
fn Magnitude.prefix(self, count: Layers) -> Text {
  @minus_sign() + if @is_tiny() and count > 0 { "10^-" + tens(count - 1) } else { tens(count) }
}

fn tens(count: Layers) -> Text {
  if count <= max_written_tens { "10^".repeat(count) } else { "(10^)^{count} " }
}

// `is_exact` says that any number of zeros after the point are known to be right.
fn format_float(size: F64, precision: Precision, is_exact: Bool) -> Text {
  numeral = Numeral.of_float(size)
  if not (min_positional <= size < max_exact) { return numeral.scientific(precision, max_digits) }

  match precision {
    :digits(digits) => {
      rounded = numeral.rounded(max(digits, numeral.leading_exponent() + 1))
      F64.from_decimal(rounded.digits, rounded.exponent).without_exponent()
    }
    :decimals(asked) => {
      decimals = if is_exact { asked } else { min(asked, max_digits - digit_count(Int(size))) }
      numeral.positional(decimals) else numeral.scientific(precision, max_digits)
    }
  }
}

// Writes 10^exponent in scientific notation.
fn format_power(exponent: F64, precision: Precision) -> Text {
  require exponent.abs() < scientific_limit

  known_digits = reliable_digits - digit_count(Int(exponent.abs()))
  (_, most) = precision.mantissa_digits()

  // A half's exponent is rounded, so it may be just under the true one, but the next float is over
  // it. That step is too small to reach any other number that's written in the known digits.
  upper = if most < known_digits { exponent.nextafter(max_float) } else { exponent }
  mantissa = Numeral.of_float(float_exp10(upper - exponent.floor()))
  numeral = Numeral { ..mantissa, exponent: mantissa.exponent + Int(exponent.floor()) }
  numeral.scientific(precision, known_digits)
}

// The fewest and the most digits to write before an `e`, if that many are known.
fn Precision.mantissa_digits(self) -> (Digits, Digits) {
  match self {
    :digits(digits) => (1, digits)
    :decimals(decimals) => (decimals + 1, decimals + 1)
  }
}

// The positive number digits * 10^exponent.
type Numeral { digits: Int, exponent: Int }

fn Numeral.of_float(size: F64) -> Numeral {
  (digits, exponent) = float_digits(size)
  Numeral { digits, exponent }
}

// Whether the digits are a float's, and the exponent has room for them to be added to it.
fn Numeral.is_in_range(self) -> Bool {
  0 < @digits < 100_000_000_000_000_000 and -(1 << 50) < @exponent < 1 << 50
}

fn Numeral.leading_exponent(self) -> Int {
  require -(1 << 51) < @exponent < 1 << 51

  @exponent + digit_count(@digits) - 1
}

// Keeps the first `count` digits, and rounds a half up. If it keeps none, the digits become 0 or 1.
fn Numeral.rounded(self, count: Int) -> Numeral {
  require count >= 0, @is_in_range()

  claim -(1 << 51) < result.exponent < 1 << 51
  claim result.digits >= min(count, 1)

  dropped = digit_count(@digits) - count
  if dropped <= 0 { return self }

  unit = Int(10).checked_pow(dropped) else never
  Numeral { digits: (@digits + unit / 2) / unit, exponent: @exponent + dropped }
}

// Writes the number with no exponent, or returns none if it would round to zero.
fn Numeral.positional(self, decimals: Decimals) -> Text? {
  require @is_in_range()

  claim if result is some(text) { shows_nonzero(text.bytes) }

  count = @leading_exponent() + 1 + decimals
  if count < 0 { return none }

  rounded = @rounded(count)
  if rounded.digits == 0 { return none }
  with_point("{rounded.digits}" + "0".repeat(rounded.exponent + decimals), decimals)
}

fn Numeral.scientific(self, precision: Precision, known_digits: Digits) -> Text {
  require @is_in_range()

  claim shows_nonzero(result.bytes)

  (fewest, most) = precision.mantissa_digits()
  rounded = @rounded(min(most, known_digits))
  digits = "{rounded.digits}"
  var end = digits.size
  while end > 1 and digits[end - 1] == '0' { end -= 1 }

  zeros = "0".repeat(min(fewest, known_digits) - end)
  point = if end + zeros.size > 1 { "." } else { "" }
  "{digits[..1]}{point}{digits[1..end]}{zeros}e{rounded.leading_exponent()}"
}

// Puts a point before the last `decimals` digits, with zeros in front if there are too few.
fn with_point(digits: Str, decimals: Size) -> Text {
  claim if digits.size > 0 and '1' <= digits[0] <= '9' { shows_nonzero(result.bytes) }
  claim if digits == "0" { not shows_nonzero(result.bytes) }

  if decimals == 0 { return digits }

  padded = digits.pad_start(decimals + 1, '0')
  whole = padded.first_bytes(padded.size - decimals)
  "{whole}.{padded[whole.size..]}"
}

fn digit_count(number: Int) -> Int {
  claim 1 <= result <= 20
  claim if 0 <= number < 100_000_000_000_000 { result <= 14 }
  claim if 0 <= number < 100_000_000_000_000_000 { result <= 17 }

  "{number}".size
}
