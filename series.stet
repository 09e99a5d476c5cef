// Sums of geometric series.
//
// `sum` checks the count and names a lost term. The value is `total`, which fitting.stet also
// searches over. `method` says which way each series is added up.

part of magnitude

// The terms first, first * ratio, first * ratio^2 and so on.
pub data Series { first: Magnitude, ratio: Magnitude }

// Returns the sum of the first `count` terms. It's exact if they're all whole, with the ratio taken
// as its shortest digits, and the first term and the sum are under 2^53 in size.
//
// Its operands are the terms, so `negligible` is `:left` if a growing series would have the same
// sum without its first term, and `:right` if any other would have the same sum without its last.
pub fn Series.sum(self, count: Magnitude) -> Outcome fails Problem {
  claim never panics except [assumption_failed]
  claim (fails :invalid_count) == (count < zero or not count.is_whole())
  claim if fails and @ratio >= zero and count >= zero and count.is_whole() {
    @first != zero
      and @ratio > one
      and count > one
      and fails :too_many_layers
      and not (@total(count) returns _)
  }

  claim if succeeds and @first == zero {
    result.value == zero
  } else if succeeds {
    @total(count) returns total and result.value == total
  }

  if count < zero or not count.is_whole() { fail :invalid_count }
  if @first == zero { return Outcome { value: zero } }

  value = @total(count)
  if count <= one or @ratio == zero { return Outcome { value } }

  if @ratio.abs() > one {
    // In a tall stack, every term and their sum can round to the same value.
    is_first_lost = value == @first or sum(value, @first.negated()) == value
    return Outcome { value, negligible: if is_first_lost { :left } else { none } }
  }

  without_last = @total(sum(count, one.negated()))
  Outcome { value, negligible: if without_last == value { :right } else { none } }
}

fn Series.total(self, count: Magnitude) -> Magnitude fails Problem {
  claim if @ratio >= zero and fails { @ratio > one and fails :too_many_layers }
  claim never fails :invalid_count
  claim if count == zero { succeeds and result == zero }
  claim if count == one or (count > one and @ratio == zero) { succeeds and result == @first }

  match @method(count) {
    :no_terms => zero
    :first_term => @first
    :exact(total) => Magnitude.from_int(total)
    :rounded => @rounded_total(count)
    :rounded_past(start) => larger_in_size(@rounded_total(count), Magnitude.from_int(start))
  }
}

// The ways to add up a series.
type Method =
  | no_terms
  // There's one term, or the rest are 0.
  | first_term
  // The terms are all whole, and exact_series.stet has found this sum.
  | exact(Int)
  // rounded_series.stet works it out, as it does for most series.
  | rounded
  // The first few terms are whole and have this exact sum, and the rest have the same sign. The sum
  // is rounded, but never to less than that start, since adding terms mustn't lower it.
  | rounded_past(Int)

fn Series.method(self, count: Magnitude) -> Method {
  if count == zero { return :no_terms }
  if count == one or @ratio == zero { return :first_term }

  most_terms = @terms_to_add_exactly(count) else return :rounded
  start = @whole_start(most_terms) else return :rounded
  if count.to_int() == start.terms { return :exact(start.total) }
  if @ratio > zero { :rounded_past(start.total) } else { :rounded }
}

fn larger_in_size(a: Magnitude, b: Magnitude) -> Magnitude {
  if a.abs() < b.abs() { b } else { a }
}
