// Arithmetic with twice a float's digits, for work whose rounding errors would otherwise add up.

part of magnitude

// The number high + low, where `high` is the nearest float to it.
type Wide { high: F64, low: F64 }

fn Wide.of(number: F64) -> Wide { Wide { high: number, low: 0.0 } }

// Adds two floats exactly, where the first is at least as large in size.
fn Wide.of_sum(large: F64, small: F64) -> Wide {
  high = large + small
  Wide { high, low: small - (high - large) }
}

// It's exact for the small whole numbers that the counts add.
fn Wide.plus(self, small: F64) -> Wide { Wide.of_sum(@high, @low + small) }

// Returns none if the product overflows.
fn Wide.times(self, other: Wide) -> Wide? {
  high = @high * other.high
  rounding = @high.mul_add(other.high, -high)
  wide = Wide.of_sum(high, rounding + (@high * other.low + @low * other.high))
  if wide.high.is_finite() { wide } else { none }
}

fn Wide.over(self, divisor: F64) -> Wide {
  high = @high / divisor
  remainder = high.mul_add(-divisor, @high) + @low
  Wide.of_sum(high, remainder / divisor)
}

// It may return none if the power's square overflows.
fn Wide.pow(self, exponent: Int) -> Wide? {
  var power = Wide.of(1.0), square = self, left = exponent
  while left > 0 {
    decreases left

    if left % 2 == 1 { power = try power.times(square) }
    square = try square.times(square)
    left /= 2
  }

  power
}
