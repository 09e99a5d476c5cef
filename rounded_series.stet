// The rounded sum of a series.
//
// That's the first term times the unit sum, 1 + ratio + ratio^2 + …, which is found by the first of
// these that applies:
//
//     The ratio is 1, or is tiny                 the count, or 1
//     The terms that are left can't change it    `unit_sum_limit`
//     There are few terms, or they shrink fast   `unit_sum_by_steps`, unless that gives up
//     Any other                                  `unit_sum_by_formula`
//
// A unit sum can be beyond floats, and so have few digits, although the whole sum is a float. Then
// `total_by_half_powers` works that out again.

part of magnitude

// Up to this many terms are added one by one, in floats. Each step can round, so it's
// exact_series.stet that makes sums exact where the ratio is a fraction. It leaves whole ratios to
// these steps, so this has to cover the longest sum under 2^53 of terms that double or more.
const max_stepped_terms = 64

// A series that shrinks this fast is added one by one until it converges, within 80 terms. Its late
// terms are as small as rounding errors, so changing to the formula could lower its sum.
const max_quick_ratio = 0.625

// Adding or subtracting a float this small leaves 1 as it was. It's 2^-54.
const lost_beside_one = 5.551115123125783e-17

// A larger unit sum, or its last term, may be beyond floats, where only about 12 digits are kept.
const max_precise_multiple: Magnitude = Magnitude { sign: 1, level: 0, key: 1e307 }

// There are at least two terms, and the ratio isn't 0.
fn Series.rounded_total(self, count: Magnitude) -> Magnitude fails Problem {
  // A tall ratio equals its own powers, so a first term that cancels the ratio would cancel them
  // all. That term is lost beside the second, which is 1 or -1, so the sum starts from there.
  if @ratio.height() > 0 and product(@first, @ratio).abs() == one {
    return unit_sum(@ratio, sum(count, one.negated())).times_sign(@first.sign * @ratio.sign)
  }

  multiple = unit_sum(@ratio, count)
  if multiple == one { return @first }

  total = product(@first, multiple)
  has_lost_digits = total.is_plain() and multiple.abs() > max_precise_multiple
  if has_lost_digits { @total_by_half_powers(count) else total } else { total }
}

// Returns 1 + ratio + ratio^2 + …, to `count` terms.
fn unit_sum(ratio: Magnitude, count: Magnitude) -> Magnitude fails Problem {
  if count <= one or ratio == one { return count }
  if ratio.is_tiny() { return one }

  if ratio.is_plain() {
    if has_converged(ratio.key, count) { return unit_sum_limit(ratio) }
    if unit_sum_by_steps(ratio, count) is some(total) { return total }
  }

  unit_sum_by_formula(ratio, count)
}

// Whether the terms after the first `count` are too small to change the sum.
fn has_converged(ratio: F64, count: Magnitude) -> Bool {
  ratio.abs() < 1.0 and (not count.is_plain() or ratio.abs().pow(count.key) <= lost_beside_one)
}

// What a unit sum converges to, for a ratio between -1 and 1.
fn unit_sum_limit(ratio: Magnitude) -> Magnitude {
  require ratio < one

  quotient(one, sum(one, ratio.negated()))
}

// Adds up a short series by Horner's rule. It returns none if that would overflow, or if it would
// round terms that have alternating signs, since the errors could outgrow their sum.
fn unit_sum_by_steps(ratio: Magnitude, count: Magnitude) -> Magnitude? {
  terms = try count.to_int()
  if terms > max_stepped_terms and not (0.0 < ratio.key <= max_quick_ratio) { return none }

  var total = 0.0
  for _ in 0..terms {
    next = total * ratio.key + 1.0
    if ratio < zero and total.mul_add(ratio.key, 1.0 - next) != 0.0 { return none }
    total = next
  }

  if not total.is_finite() { return none }

  // Rounding mustn't take a shrinking series past what it converges to.
  if zero < ratio < one {
    min(from_finite(total), unit_sum_limit(ratio))
  } else {
    from_finite(total)
  }
}

// Returns (ratio^count - 1) / (ratio - 1).
fn unit_sum_by_formula(ratio: Magnitude, count: Magnitude) -> Magnitude fails Problem {
  require ratio != one

  power = ratio.pow(count).value
  growth = sum(ratio, one.negated())
  if power.is_plain() {
    rise = if power.is_near_one() {
      from_finite(float_expm1(count.key * ratio.top().ln()))
    } else {
      sum(power, one.negated())
    }

    return rise.div(growth).value
  }

  // The 1 is lost, so this works from the last term. Dividing the power by `growth` would be wrong
  // in a tall stack, where the two are equal, and would lose digits where the sum fits a float.
  last_term = ratio.pow(sum(count, one.negated())).value
  product(last_term, quotient(ratio, growth))
}

// Sums a series whose last term dwarfs its first, and whose sum is roughly known to be a float. The
// ratio's power is applied in halves, since the whole of it may not be one. It returns none unless
// the operands are floats and the terms grow.
fn Series.total_by_half_powers(self, count: Magnitude) -> Magnitude? {
  are_plain = @first.is_plain() and @ratio.is_plain() and count.is_plain()
  if not are_plain or @ratio == one { return none }

  ratio = @ratio.key
  half_count = ((count.key - 1.0) / 2.0).floor()
  half = ratio.pow(half_count)
  left_over = ratio.pow((count.key - 2.0 * half_count) - 1.0)
  total = @first.key * half * left_over * (ratio / (ratio - 1.0)) * half
  if is_normal(total) { return from_finite(total) }

  // It has only just overflowed, and a higher top could be over the rougher sum of more terms.
  stack(1, min_top).times_sign(if total < 0.0 { -1 } else { 1 })
}
