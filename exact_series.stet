// Adding the whole terms at the start of a series, in integers.

part of magnitude

// If a ratio is a fraction, each whole term after the first uses up one of its factors. A number
// under 2^53 has at most 52 prime factors.
const max_whole_terms = 53

// The first few terms of a series, which are all whole, and their exact sum.
type WholeStart { terms: Int, total: Int }

// Finds the longest start, of 2 to `count` terms, whose sum is under 2^53 in size. It returns none
// if there isn't one, or if the rounded sum can do without it.
fn Series.whole_start(self, count: Magnitude) -> WholeStart? {
  // A longer series isn't all whole. Unless its terms halve or shrink faster, the first fraction
  // among them is too large to be lost in rounding.
  is_long = count > Magnitude.from_int(max_whole_terms)
  if is_long and not (0.0 < @ratio.key <= 0.5) { return none }

  // With a whole ratio, floats already add whole terms exactly.
  if count <= one or not @ratio.is_plain() or @ratio.is_whole() { return none }

  var term = try @first.to_int()
  (numerator, denominator) = try written_fraction(@ratio.top())
  var total = term
  var start: WholeStart? = none
  for terms in 2..=if is_long { max_whole_terms } else { try count.to_int() } {
    if term % denominator != 0 { break }

    // An alternating sum can pass 2^53 and come back, but not from beyond an Int.
    term = (term / denominator).checked_mul(numerator * @ratio.sign) else break
    total = total.checked_add(term) else break
    if -max_exact < total < max_exact { start = WholeStart { terms, total } }
  }

  start
}

// The fraction that a float's shortest digits spell, in lowest terms, for a positive float that
// isn't whole. It's none if the denominator is beyond an Int.
fn written_fraction(size: F64) -> (Int, Int)? {
  claim if result is some((numerator, denominator)) { numerator >= 0 and denominator >= 1 }

  (digits, exponent) = float_digits(size)
  var numerator = digits, denominator = 1
  for _ in exponent..0 {
    // The digits don't end in 0, so they can't cancel both factors of a ten.
    common = if numerator % 2 == 0 { 2 } else if numerator % 5 == 0 { 5 } else { 1 }
    numerator /= common
    denominator = try denominator.checked_mul(10 / common)
  }

  (numerator, denominator)
}
