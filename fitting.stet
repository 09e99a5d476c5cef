// Finding how many terms of a series fit a limit.
//
// The closed formula is often one term out after rounding, which would let a buyer overspend. So it
// only gives a first guess, and a search over the real sums decides.

part of magnitude

// How many terms fit. It's `all` if the sum never passes the limit.
pub type Fit = terms(Magnitude) | all

// Returns how many terms can be taken before their `sum` passes `limit`. Where several counts have
// a sum that rounds to exactly the limit, it's any one of them, near the true answer.
pub fn Series.terms_within(self, limit: Magnitude) -> Fit fails Problem {
  claim never panics except [assumption_failed]
  claim fails == (@first < zero or @ratio < zero or limit < zero)
  claim if succeeds and result is :terms(count) { @is_last_to_fit(count, limit) }
  claim if succeeds {
    has_one_term = @first == zero or @ratio == zero
    converges_within = @first < limit and @ratio < one and @fits(largest, limit)
    (result is :all) == (@first <= limit and (has_one_term or converges_within))
  }

  if @first < zero or @ratio < zero or limit < zero { fail :negative_series }
  if limit < @first { return :terms(zero) }
  if @first == zero or @ratio == zero { return :all }

  // A second term doesn't fit, even if it's too small to show in the sum.
  if limit == @first { return :terms(one) }
  if @ratio < one and @total(largest) <= limit { return :all }
  :terms(@search(limit, rank_of(@estimate(limit))))
}

// Solves for the count, roughly, where the limit is over the first term.
fn Series.estimate(self, limit: Magnitude) -> Magnitude fails Problem {
  require zero < @first < limit, @ratio > zero

  claim succeeds and result.sign > 0 and not result.is_tiny()

  multiple = quotient(limit, @first)
  if @ratio == one { return max(one, multiple) }
  if not @ratio.is_plain() { return max(one, sum(one, multiple.log(@ratio).value)) }

  rise = product(multiple, sum(@ratio, one.negated()))
  if rise <= one.negated() { return one }  // The limit is within rounding of the endless sum.

  log = if rise.is_plain() { from_finite(float_log1p(rise.key)) } else { rise.abs().ln() }
  max(one, log.div(@ratio.ln()).value)
}

// Moves away from the guess in doubling steps until it has passed the answer, and then bisects. A
// good guess takes two sums, and the worst takes about 250.
fn Series.search(self, limit: Magnitude, guess: Rank) -> Magnitude {
  require @ratio >= zero, zero < @first < limit

  claim @is_last_to_fit(result, limit)

  // The count at `low` fits, and the one at `high` doesn't.
  var low = i128(0), high = last_rank + 1, probe = i128(guess)
  var step: Rank = 1
  while high - low > 1 {
    invariant 0 <= low < high <= last_rank + 1
    invariant low == 0 or @fits(count_at(low), limit)
    invariant high > last_rank or @passes(count_at(high), limit)
    decreases high - low

    if not (low < probe < high) { probe = low + (high - low) / 2 }
    total = @total_if_within(count_at(probe), limit)
    if total == limit { return count_at(probe) }
    if total is none {
      high = probe
      probe -= step
    } else {
      low = probe
      probe += step
    }

    step = min(2 * step, high - low)
  }

  proof ranks_are_consecutive(low)
  prove low > 0  // Otherwise `high` would be one term, which is under the limit.
  prove low == last_rank or @passes(next_count(count_at(low)), limit)
  count_at(low)
}

spec fn Series.fits(self, count: Magnitude, limit: Magnitude) -> Bool {
  @total(count) returns total and total <= limit
}

// A sum with too many layers for a Magnitude is over any limit.
spec fn Series.passes(self, count: Magnitude, limit: Magnitude) -> Bool {
  @total(count) fails :too_many_layers or (@total(count) returns total and total > limit)
}

// The terms fit, and either they use up the limit or another one wouldn't fit.
spec fn Series.is_last_to_fit(self, count: Magnitude, limit: Magnitude) -> Bool {
  if count == zero { return limit < @first }
  if count == one and limit == @first { return true }

  uses_up_limit = @total(count) returns total and total == limit
  count > zero
    and count.is_whole()
    and @fits(count, limit)
    and (uses_up_limit or count == largest or @passes(next_count(count), limit))
}

// The least whole number that's over `count` and that a Magnitude can hold.
spec fn next_count(count: Magnitude) -> Magnitude {
  require zero <= count < largest, count.is_whole()

  claim result > count and result.is_whole()
  claim every other: Magnitude {
    if other > count and other.is_whole() { other >= result }
  }

  if count.to_int() is some(number) { return stack(0, F64(number + 1)) }
  if count.top() == max_float { return stack(count.layers() + 1, min_top) }
  stack(count.layers(), F64.from_bits(count.top().bits() + 1))
}

proof fn ranks_are_consecutive(rank: Rank) {
  claim (count_at(rank) == largest) == (rank == last_rank)
  claim if rank < last_rank { identical(count_at(rank + 1), next_count(count_at(rank))) }
}

fn Series.total_if_within(self, count: Magnitude, limit: Magnitude) -> Magnitude? {
  require @ratio >= zero

  claim if result is some(total) {
    @total(count) returns sum and sum == total and total <= limit
  }

  claim if result is none { @passes(count, limit) }

  total = @total(count) catch problem {
    if problem is :too_many_layers { return none }
    never
  }

  if total <= limit { total } else { none }
}
