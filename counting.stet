// Counting selections, arrangements and groupings.
//
// Dividing one rounded factorial by another loses the answer's digits. So a count is worked out in
// integers while it's under 2^53, then in pairs of floats while it fits a float, and after that by
// a form of Stirling's formula in which the factorials have already cancelled.

part of magnitude

// Returns how many ways there are to choose k of self things, in no order. Both have to be whole,
// and can't be negative.
pub fn Magnitude.choose(self, k: Magnitude) -> Outcome fails Problem {
  if not (@is_amount() and k.is_amount()) { fail :invalid_amount }
  Outcome { value: selections(self, k) }
}

// Whether there can be this many things.
fn Magnitude.is_amount(self) -> Bool { @sign >= 0 and @is_whole() }

fn selections(n: Magnitude, k: Magnitude) -> Magnitude fails Problem {
  if k > n { return zero }
  if k == zero or k == n { return one }
  if k == one { return n }
  if exact_selections(n, k) is some(count) { return Magnitude.from_int(count) }

  // Choosing k is choosing the others to leave out. Of two floats, the smaller side is exact.
  others = sum(n, k.negated())
  (few, many) = (min(k, others), max(k, others))
  float_selections(n, few) else beyond_floats(stirling_count(many, [few]))
}

// Returns a count that's known to be beyond floats. Its rounded logarithm can fall just short of
// the first layer, and then that layer's start is the nearest value.
fn beyond_floats(rounded: Magnitude) -> Magnitude { max(rounded, stack(1, min_top)) }
