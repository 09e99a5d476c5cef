// Counts of 2^53 or more that fit a float. Each function returns none for a larger count.
//
// A count can have a thousand factors, so it's carried with twice a float's digits, and only
// rounded at the end.

part of magnitude

fn float_selections(n: Magnitude, k: Magnitude) -> Magnitude? {
  claim if result is some(count) { is_past_exact(count) }

  if not n.is_plain() { return none }

  half = try wide_half.times_binomial(Wide.of(n.key), try k.to_int())
  half.doubled()
}

fn float_arrangements(n: Magnitude, k: Magnitude) -> Magnitude? {
  claim if result is some(count) { is_past_exact(count) }

  if not n.is_plain() { return none }

  // This overflows within 171 steps, however large k is.
  places = try k.to_int()
  var half = wide_half
  for placed in 0..places { half = try half.times(Wide.of(n.key).plus(-F64(placed))) }
  half.doubled()
}

fn float_groupings(biggest: Magnitude, others: [Magnitude]) -> Magnitude? {
  claim if result is some(count) { is_past_exact(count) }

  if not biggest.is_plain() { return none }

  var half = wide_half, total = Wide.of(biggest.key)
  for size in others {
    k = try size.to_int()
    total = total.plus(F64(k))
    half = try half.times_binomial(total, k)
  }

  half.doubled()
}

// The number high + low, where `high` is the nearest float to it.
type Wide { high: F64, low: F64 }

// The loops carry half of the count, so that one just under the largest float can't overflow on
// its way there.
const wide_half: Wide = Wide { high: 0.5, low: 0.0 }

fn Wide.doubled(self) -> Magnitude? {
  count = 2.0 * @high
  if count.is_finite() { stack(0, checked_float_count(count)) } else { none }
}

// Multiplies by the ways to choose k of n things, where k is at most half of n. That overflows
// within about 1,000 steps, however large k is.
fn Wide.times_binomial(self, n: Wide, k: Int) -> Wide? {
  var count = self
  for chosen in 0..k {
    count = try count.times(n.plus(-F64(chosen)).over(F64(chosen + 1)))
  }

  count
}

fn Wide.of(number: F64) -> Wide { Wide { high: number, low: 0.0 } }

// Adds two floats exactly, where the first is at least as large in size.
fn Wide.of_sum(large: F64, small: F64) -> Wide {
  high = large + small
  Wide { high, low: small - (high - large) }
}

// It's exact for the small whole numbers that are added here.
fn Wide.plus(self, small: F64) -> Wide { Wide.of_sum(@high, @low + small) }

// Returns none if the product overflows.
fn Wide.times(self, other: Wide) -> Wide? {
  high = @high * other.high
  rounding = @high.mul_add(other.high, -high)
  wide = Wide.of_sum(high, rounding + (@high * other.low + @low * other.high))
  if wide.high.is_finite() { wide } else { none }
}

// It may return none if the power's square overflows.
fn Wide.raised(self, exponent: Int) -> Wide? {
  var power = Wide.of(1.0), square = self, left = exponent
  while left > 0 {
    decreases left

    if left % 2 == 1 { power = try power.times(square) }
    square = try square.times(square)
    left /= 2
  }

  power
}

fn Wide.over(self, divisor: F64) -> Wide {
  high = @high / divisor
  remainder = high.mul_add(-divisor, @high) + @low
  Wide.of_sum(high, remainder / divisor)
}
