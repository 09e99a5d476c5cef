// Adding the whole terms at the start of a series, in integers.

part of magnitude

// If a ratio is a fraction, each whole term after the first uses up one of its factors. A number
// under 2^53 has at most 52 prime factors.
const max_whole_terms = 53

// Unless the terms halve or shrink faster, the first fraction among them is too large to be lost in
// rounding.
const max_vanishing_ratio = 0.5

// How many of the first `count` terms to try adding in integers. It returns none if the rounded sum
// can do without that.
fn Series.terms_to_add_exactly(self, count: Magnitude) -> Int? {
  // A long series isn't all whole, so its exact start only matters if rounding could lose the rest.
  if count > Magnitude.from_int(max_whole_terms) {
    can_vanish = @ratio.is_plain() and 0.0 < @ratio.key <= max_vanishing_ratio
    return if can_vanish { max_whole_terms } else { none }
  }

  // With a whole ratio, floats already add whole terms exactly.
  if @ratio.is_plain() and not @ratio.is_whole() { count.to_int() } else { none }
}

// The first few terms of a series, which are all whole, and their exact sum.
type WholeStart { terms: Int, total: Int }

// Finds the longest start, of 2 to `most_terms` terms, whose sum is under 2^53 in size.
fn Series.whole_start(self, most_terms: Int) -> WholeStart? {
  require @ratio.is_plain(), not @ratio.is_whole()

  var term = try @first.to_int()
  (numerator, denominator) = try written_fraction(@ratio.top())
  var total = term
  var start: WholeStart? = none
  for terms in 2..=most_terms {
    if term % denominator != 0 { break }

    // An alternating sum can pass 2^53 and come back, but not from beyond an Int.
    term = (term / denominator).checked_mul(numerator * @ratio.sign) else break
    total = total.checked_add(term) else break
    if -max_exact < total < max_exact { start = WholeStart { terms, total } }
  }

  start
}

// The fraction that a float's shortest digits spell, in lowest terms, for a positive float that
// isn't whole. It's none if the denominator is beyond an Int.
fn written_fraction(size: F64) -> (Int, Int)? {
  claim if result is some((numerator, denominator)) { numerator >= 0 and denominator >= 1 }

  (digits, exponent) = float_digits(size)
  var numerator = digits, denominator = 1
  for _ in exponent..0 {
    // The digits don't end in 0, so they can't cancel both factors of a ten.
    common = if numerator % 2 == 0 { 2 } else if numerator % 5 == 0 { 5 } else { 1 }
    numerator /= common
    denominator = try denominator.checked_mul(10 / common)
  }

  (numerator, denominator)
}
