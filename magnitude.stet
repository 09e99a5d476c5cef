// Approximate numbers that carry on long after floats overflow.
//
// A Magnitude is a sign, a stack of tens and one float at the top, such as 10^10^400.5, or the
// reciprocal of such a value. A number that an ordinary float can hold has no tens under it.

pub module

must only panic explicitly

part assumed, layers, numbering, wide
part sums, products, powers, logarithms, whole_logarithms, factorials
part series, exact_series, rounded_series, fitting
part counting, exact_counts, float_counts, stirling, true_counts, same_counts
part printing, parsing

const max_float = 1.7976931348623157e308
const min_float = 2.2250738585072014e-308  // Smaller floats are subnormal, and have fewer digits.

// The largest power of ten that a float holds. Scaling by it brings either end of the floats, and
// the values just beyond them, to where floats have room to work.
const max_float_power_of_ten = 1e308
const max_float_exponent = 308.0

// These are the least floats for which 10^top is over max_float, and 10^-top is under min_float.
// So each layer starts just where the one before it ends.
const min_top = 308.25471555991675
const min_reciprocal_top = 307.6526555685888

// A float has every whole number up to 2^53, and only some of those beyond it.
const max_exact = 9_007_199_254_740_992

const max_layers = 9_223_372_036_854_775_807

const ln_10 = 2.302585092994046
const log10_e = 0.4342944819032518

pub type Sign = Int where -1 <= it <= 1
pub type Layers = Int where it >= 0

// A count of layers, which is negative for a reciprocal.
type Level = Int where it >= -max_layers

// The fields are arranged so that comparing them in order compares the numbers, which is what lets
// callers use `<`, `==`, `max` and `sort`. `level` is the count of layers and `key` is the top
// float. Both are negated for a reciprocal, and negated again for a negative number.
pub type Magnitude { pub readonly sign: Sign, level: Level, key: F64 }
  where is_normal_form(sign, level, key)

Magnitude is Ordered

fn is_normal_form(sign: Sign, level: Level, key: F64) -> Bool {
  if sign == 0 { return level == 0 and key == 0.0 }

  (height, signed_top) = if sign > 0 { (level, key) } else { (-level, -key) }
  is_top_at(height, if height < 0 { -signed_top } else { signed_top })
}

fn is_top_at(height: Level, top: F64) -> Bool {
  if height == 0 { return is_plain_top(top) }
  if height == -1 { return min_reciprocal_top <= top <= max_float }
  min_top <= top <= max_float
}

// What a Magnitude is made of. Start with `top`, raise ten to it `layers` times, take the
// reciprocal if `is_reciprocal` is true, and multiply by `sign`.
pub data Parts { sign: Sign, is_reciprocal: Bool, layers: Layers, top: F64 }

// The operands as they'd be written on paper. So x is on the left in `x - y`, `x^y` and `x!`, and
// on the right in `10^x`. In a count of k out of n things, n is on the left.
pub type Operand = left | right

// The result of an operation that can lose an operand. `negligible` names the operand that should
// have changed the result's size, but was too small to. If both were, it's the right one.
pub data Outcome { value: Magnitude, negligible: Operand? = none }

// The rule that each claim on an Outcome uses. The claim says when each operand counts as lost, and
// this says which one is then named.
spec fn lost_operand(is_left_lost: Bool, is_right_lost: Bool) -> Operand? {
  if is_right_lost { :right } else if is_left_lost { :left } else { none }
}

// Why an operation has no answer.
pub type Problem =
  | not_finite
  | unreadable
  | division_by_zero
  | logarithm_undefined
  | not_real
  | sign_unknown
  | negative_factorial
  | invalid_count
  | negative_series
  | too_many_layers
  | invalid_amount

pub Problem is Shown {
  fn text(self) -> Text {
    match self {
      :not_finite => "the float is infinite or NaN"
      :unreadable => "the text isn't a number such as 12.5, 4e2567 or 10^10^400"
      :division_by_zero => "division by zero"
      :logarithm_undefined =>
        "a logarithm needs a positive number, and a positive base that isn't 1"
      :not_real => "a negative number has no fractional powers"
      :sign_unknown => "the exponent is too large to tell whether it's odd or even"
      :negative_factorial => "a negative number has no factorial"
      :invalid_count => "a count of terms has to be a whole number, and can't be negative"
      :negative_series => "terms can't be fitted to a limit if they or the limit are negative"
      :too_many_layers => "the result has more layers than an Int can count"
      :invalid_amount =>
        "a number of things to choose, arrange or split has to be whole, and can't be negative"
    }
  }
}

pub const zero: Magnitude = Magnitude { sign: 0, level: 0, key: 0.0 }
pub const one: Magnitude = Magnitude { sign: 1, level: 0, key: 1.0 }

const ten: Magnitude = Magnitude { sign: 1, level: 0, key: 10.0 }
const tenth: Magnitude = Magnitude { sign: 1, level: 0, key: 0.1 }
const largest: Magnitude = Magnitude { sign: 1, level: max_layers, key: max_float }

// Converts a float, as in `Magnitude(2.5)`. It's exact, unless the float is subnormal.
pub fn Magnitude.new(number: F64) -> Magnitude fails Problem {
  claim never panics except [assumption_failed]
  claim fails == not number.is_finite()
  claim if is_normal(number) {
    succeeds and result.is_plain() and identical(result.key, number)
  }

  if not number.is_finite() { fail :not_finite }
  from_finite(number)
}

// Converts an Int. Beyond 2^53, it's rounded to the nearest float.
pub fn Magnitude.from_int(number: Int) -> Magnitude {
  claim never panics except [assumption_failed]

  prove F64(number).abs() <= 1e20 by { cases number == Int.min_value() }
  from_finite(F64(number))
}

pub fn Magnitude.parts(self) -> Parts {
  Parts { sign: @sign, is_reciprocal: @is_tiny(), layers: @layers(), top: @top() }
}

// Returns the value as a float, or none if it's too large for one, or so small that it would be 0.
pub fn Magnitude.to_float(self) -> F64? {
  if @is_plain() { return @key }
  if @height() != -1 { return none }

  size = float_exp10(-@top())
  if size == 0.0 { none } else { size * F64(@sign) }
}

// Returns the value as an Int if it's whole and under 2^53 in size. A larger one may have been
// rounded, so its last digits aren't known.
pub fn Magnitude.to_int(self) -> Int? {
  if @is_plain() and @is_whole() { @key.to_int(1 - max_exact, max_exact - 1) } else { none }
}

// Whether the value has no fraction, which is true of every value beyond 2^53.
pub fn Magnitude.is_whole(self) -> Bool {
  if not @is_plain() { return not @is_tiny() }
  @top() >= max_exact or F64(Int(@key)) == @key
}

pub fn Magnitude.negated(self) -> Magnitude {
  if @sign == 0 { zero } else { Magnitude { sign: -@sign, level: -@level, key: -@key } }
}

pub fn Magnitude.abs(self) -> Magnitude {
  if @sign < 0 { @negated() } else { self }
}

// A plain value has no layers, and its key is the value itself.
fn Magnitude.is_plain(self) -> Bool { @level == 0 }

// A tiny value is the reciprocal of a stack.
fn Magnitude.is_tiny(self) -> Bool { @height() < 0 }

// Whether the value is within a factor of 2 of 1. There, taking 1 from it or taking its logarithm
// cancels its leading digits, which magnifies any rounding error that it had.
fn Magnitude.is_near_one(self) -> Bool { @is_plain() and 0.5 < @key < 2.0 }

// The count of layers, which is negative for a tiny value, whatever the sign.
fn Magnitude.height(self) -> Level {
  if @sign < 0 { -@level } else { @level }
}

fn Magnitude.layers(self) -> Layers { @level.abs() }

fn Magnitude.top(self) -> F64 { @key.abs() }

// Returns the value or its negation, as if it were multiplied by `sign`.
fn Magnitude.times_sign(self, sign: Int) -> Magnitude {
  if sign < 0 { @negated() } else { self }
}

// Builds a positive value from a top that's already in its layer's range.
fn stack(height: Level, top: F64) -> Magnitude {
  require is_top_at(height, top)

  Magnitude { sign: 1, level: height, key: if height < 0 { -top } else { top } }
}

// Whether a float has all of its digits, so that it isn't zero, subnormal, infinite or NaN.
fn is_normal(number: F64) -> Bool { is_plain_top(number.abs()) }

fn is_plain_top(top: F64) -> Bool { min_float <= top <= max_float }

fn from_finite(number: F64) -> Magnitude {
  require number.is_finite()

  claim if number == 0.0 or is_normal(number) { result.is_plain() and result.key == number }
  claim result.height() <= 0

  if number == 0.0 { return zero }

  size = number.abs()
  positive = if size >= min_float { stack(0, size) } else { one_layer_from_log(float_log10(size)) }
  if number < 0.0 { positive.negated() } else { positive }
}
