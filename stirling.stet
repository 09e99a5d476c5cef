// Counts beyond floats, from their logarithms.

part of magnitude

const ln_tau = 1.8378770664093456  // ln(2 pi)

// From here on, four terms of Stirling's series are within 2e-15.
const min_stirling_size = 20.0

// Returns how many ways there are to split things into a group of `biggest`, and `others` that are
// no larger. With r for the others' total over the biggest, each thing in another group adds
//
//     ln(biggest / size) + ln(1 + r) + ln(1 + r) / r
//
// to the count's logarithm. Those are all positive, so no digits cancel. The total of all the
// groups, which could be rounded or overflow, is only needed for a small correction.
fn stirling_count(biggest: Magnitude, others: [Magnitude]) -> Magnitude fails Problem {
  proved require biggest != zero, every size in others { size != zero }

  claim if fails { fails :too_many_layers }

  // A share that's too small for a float is too small to matter.
  var r = 0.0
  for size in others { r += quotient(size, biggest).to_float() else 0.0 }

  growth = r.log1p()
  shared_part = stirling_term((growth + if r == 0.0 { 1.0 } else { growth / r }) * log10_e)
  total = product(biggest, stirling_term(1.0 + r))

  var log = zero, correction = stirling_remainder(total) - stirling_remainder(biggest)
  for size in others {
    log = sum(log, product(size, sum(quotient(biggest, size).exponent(), shared_part)))
    correction -= stirling_remainder(size)
  }

  sum(log, stirling_term(correction * log10_e)).exp10().value
}

// Returns ln(n!) - (n ln n - n). Beyond floats it's left out, since it's either lost beside the
// group's own part of the count, or is the same for the biggest group as for the total.
fn stirling_remainder(size: Magnitude) -> F64 {
  if not size.is_plain() { return 0.0 }

  n = size.key
  if n < min_stirling_size { return (n + 1.0).ln_gamma() - n * (n.ln() - 1.0) }

  x = 1.0 / (n * n)
  series = (1.0 / 12.0 - x * (1.0 / 360.0 - x * (1.0 / 1260.0 - x / 1680.0))) / n
  0.5 * (ln_tau + n.ln()) + series
}
