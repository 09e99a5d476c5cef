// Counts of 2^53 or more that fit a float. Each function returns none for a larger count.
//
// A count can have a thousand factors, so it's carried with twice a float's digits, and only
// rounded at the end.

part of magnitude

fn float_selections(n: Magnitude, k: Magnitude) -> Magnitude? {
  claim if result is some(count) { is_past_exact(count) }

  if not n.is_plain() { return none }

  half = try wide_half.times_binomial(Wide.of(n.key), try k.to_int())
  half.doubled()
}

fn float_arrangements(n: Magnitude, k: Magnitude) -> Magnitude? {
  claim if result is some(count) { is_past_exact(count) }

  if not n.is_plain() { return none }

  // This overflows within 171 steps, however large k is.
  places = try k.to_int()
  var half = wide_half
  for placed in 0..places { half = try half.times(Wide.of(n.key).plus(-F64(placed))) }
  half.doubled()
}

fn float_groupings(biggest: Magnitude, others: [Magnitude]) -> Magnitude? {
  claim if result is some(count) { is_past_exact(count) }

  if not biggest.is_plain() { return none }

  var half = wide_half, total = Wide.of(biggest.key)
  for size in others {
    k = try size.to_int()
    total = total.plus(F64(k))
    half = try half.times_binomial(total, k)
  }

  half.doubled()
}

// The loops carry half of the count, so that one just under the largest float can't overflow on
// its way there.
const wide_half: Wide = Wide { high: 0.5, low: 0.0 }

fn Wide.doubled(self) -> Magnitude? {
  count = 2.0 * @high
  if count.is_finite() { stack(0, checked_float_count(count)) } else { none }
}

// Multiplies by the ways to choose k of n things, where k is at most half of n. That overflows
// within about 1,000 steps, however large k is.
fn Wide.times_binomial(self, n: Wide, k: Int) -> Wide? {
  var count = self
  for chosen in 0..k {
    count = try count.times(n.plus(-F64(chosen)).over(F64(chosen + 1)))
  }

  count
}
