// Sums of geometric series.

part of magnitude

// The terms first, first * ratio, first * ratio^2 and so on.
pub data Series { first: Magnitude, ratio: Magnitude }

// Returns the sum of the first `count` terms. It's exact if they're all whole, with the ratio taken
// as its shortest digits, and the first term and the sum are under 2^53 in size.
//
// Its operands are the terms, so `negligible` is `:left` if a growing series would have the same
// sum without its first term, and `:right` if any other would have the same sum without its last.
pub fn Series.sum(self, count: Magnitude) -> Outcome fails Problem {
  claim never panics except [assumption_failed]
  claim (fails :invalid_count) == (count < zero or not count.is_whole())
  claim if fails and @ratio >= zero and count >= zero and count.is_whole() {
    @first != zero
      and @ratio > one
      and count > one
      and fails :too_many_layers
      and not (@total(count) returns _)
  }

  claim if succeeds and @first == zero {
    result.value == zero
  } else if succeeds {
    @total(count) returns total and result.value == total
  }

  if count < zero or not count.is_whole() { fail :invalid_count }
  if @first == zero { return Outcome { value: zero } }

  value = @total(count)
  if count <= one or @ratio == zero { return Outcome { value } }

  if @ratio.abs() > one {
    // In a tall stack, every term and their sum can round to the same value.
    is_first_lost = value == @first or sum(value, @first.negated()) == value
    return Outcome { value, negligible: if is_first_lost { :left } else { none } }
  }

  without_last = @total(sum(count, one.negated()))
  Outcome { value, negligible: if without_last == value { :right } else { none } }
}

fn Series.total(self, count: Magnitude) -> Magnitude fails Problem {
  claim if @ratio >= zero and fails { @ratio > one and fails :too_many_layers }
  claim never fails :invalid_count
  claim if count == zero { succeeds and result == zero }
  claim if count == one or (count > one and @ratio == zero) { succeeds and result == @first }

  start = @whole_start(count) else return @rounded_total(count)
  exact = Magnitude.from_int(start.total)
  if count.to_int() == start.terms { return exact }

  // Rounding mustn't make more terms of the same sign add up to less.
  rounded = @rounded_total(count)
  if @ratio > zero and rounded.abs() < exact.abs() { exact } else { rounded }
}
