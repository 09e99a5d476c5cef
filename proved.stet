// Laws that relate several calls. They use only what a caller can see.
import ./magnitude { Magnitude, Parts, Series, one, zero }

// Whether one stack of tens is less than another. A taller stack is always the greater, because
// each layer's range starts where the one before it ends.
spec fn is_lower_stack(a: Parts, b: Parts) -> Bool {
  a.layers < b.layers or (a.layers == b.layers and a.top < b.top)
}

// Whether `a` is nearer to zero than `b`, where neither is zero.
spec fn is_smaller(a: Parts, b: Parts) -> Bool {
  if a.is_reciprocal != b.is_reciprocal { return a.is_reciprocal }
  if a.is_reciprocal { is_lower_stack(b, a) } else { is_lower_stack(a, b) }
}

spec fn is_less(a: Parts, b: Parts) -> Bool {
  if a.sign != b.sign { return a.sign < b.sign }
  (a.sign > 0 and is_smaller(a, b)) or (a.sign < 0 and is_smaller(b, a))
}

pub proof fn comparisons_follow_the_parts(a: Magnitude, b: Magnitude) {
  claim (a < b) == is_less(a.parts(), b.parts())
  claim (a == b) == (a.parts() == b.parts())
}

// A NaN in a value would break these, and with them every sort.
pub proof fn the_order_is_total(a: Magnitude, b: Magnitude, c: Magnitude) {
  claim a < b or a == b or b < a
  claim not (a < b and b < a) and not (a < b and a == b)
  claim if a < b and b < c { a < c }
}

pub proof fn negating_reverses_the_order(a: Magnitude, b: Magnitude) {
  claim (a < b) == (b.negated() < a.negated())
  claim a.negated().negated() == a
}

pub fn floats_keep_their_order(a: F64, b: F64) -> Bool {
  require is_normal_or_zero(a), is_normal_or_zero(b)

  claim succeeds and result

  (Magnitude(a) < Magnitude(b)) == (a < b) and Magnitude(a).to_float() == a
}

// The claims on counts and exponents rest on `is_whole` and `to_int`, so these pin them down.
pub fn whole_numbers_come_back(number: Int) -> Bool {
  require -(1 << 53) < number < 1 << 53

  claim result

  value = Magnitude.from_int(number)
  value.is_whole() and value.to_int() == number
}

pub fn fractions_are_never_given_as_ints(value: Magnitude) -> Bool {
  claim result

  number = value.to_int() else return true
  Magnitude.from_int(number) == value
}

fn is_normal_or_zero(number: F64) -> Bool {
  number == 0.0 or F64.smallest_normal() <= number.abs() <= F64.max_value()
}

pub fn logarithms_lose_nothing_beyond_floats(value: Magnitude) -> Bool {
  require value.sign > 0, value.parts().layers >= 2

  claim succeeds and result

  value.log10().exp10().value == value
}

// IEEE 754 makes a float sum exact whenever the answer fits, so this covers whole numbers to 2^53.
pub fn sums_agree_with_floats(a: F64, b: F64) -> Bool {
  require is_normal_or_zero(a), is_normal_or_zero(b), is_normal_or_zero(a + b)

  claim succeeds and result

  spec has_zero = a == 0.0 or b == 0.0
  (x, y) = (Magnitude(a), Magnitude(b))
  total = x.add(y).value
  prove total.to_float() == a + b by { cases has_zero }
  total.to_float() == a + b
}

pub fn subtracting_adds_the_negation(a: Magnitude, b: Magnitude) -> Bool {
  claim result

  a.sub(b) == a.add(b.negated())
}

// A float product of zero is left out unless a factor is zero, since it has underflowed.
pub fn products_agree_with_floats(a: F64, b: F64) -> Bool {
  require is_normal_or_zero(a), is_normal_or_zero(b), is_normal_or_zero(a * b)
  require a * b != 0.0 or a == 0.0 or b == 0.0

  claim succeeds and result

  Magnitude(a).mul(Magnitude(b)).value.to_float() == a * b
}

pub fn quotients_agree_with_floats(a: F64, b: F64) -> Bool {
  require is_normal_or_zero(a), is_normal_or_zero(b), b != 0.0, is_normal_or_zero(a / b)
  require a / b != 0.0 or a == 0.0

  claim succeeds and result

  Magnitude(a).div(Magnitude(b)).value.to_float() == a / b
}

// A growing series loses its first term if taking it away changes nothing, or if the terms are so
// tall that they all round to their sum. Any other loses its last if one fewer has the same sum.
pub fn a_lost_term_is_named(series: Series, count: Magnitude) -> Bool {
  claim if succeeds { result }

  outcome = series.sum(count)
  if series.first == zero or series.ratio == zero or count <= one {
    return outcome.negligible is none
  }

  if series.ratio.abs() > one {
    total = outcome.value
    is_first_lost = total.sub(series.first).value == total or total == series.first
    return outcome.negligible == if is_first_lost { :left } else { none }
  }

  is_last_lost = series.sum(count.sub(one).value).value == outcome.value
  outcome.negligible == if is_last_lost { :right } else { none }
}

pub fn fitted_terms_stay_within_the_limit(series: Series, limit: Magnitude) -> Bool {
  require series.first >= zero, series.ratio >= zero, limit >= zero

  claim succeeds and result

  :terms(count) = series.terms_within(limit) else return true
  series.sum(count).value <= limit
}

// terms_within's own claim says the same of larger counts, where the next one isn't just 1 more.
pub fn another_term_would_pass_the_limit(series: Series, limit: Magnitude) -> Bool {
  require series.first >= zero, series.ratio >= zero, limit >= zero

  claim succeeds and result

  :terms(count) = series.terms_within(limit) else return true
  number = count.to_int() else return true
  if series.sum(count).value == limit { return true }

  longer = series.sum(Magnitude.from_int(number + 1)) catch :too_many_layers { return true }
  longer.value > limit
}

// A series that never stops growing can't fit whole, and any other is tried at its longest.
pub fn all_the_terms_stay_within_the_limit(
  series: Series,
  limit: Magnitude,
  most: Magnitude,
) -> Bool {
  require series.first >= zero, series.ratio >= zero, limit >= zero
  require most.parts()
    == Parts { sign: 1, is_reciprocal: false, layers: Int.max_value(), top: F64.max_value() }

  claim succeeds and result

  if series.terms_within(limit) is not :all { return true }
  (series.first == zero or series.ratio < one) and series.sum(most).value <= limit
}

pub fn choosing_k_is_choosing_the_others(n: Int, k: Int) -> Bool {
  require 0 <= k <= n < 1 << 53

  claim if succeeds { result }

  things = Magnitude.from_int(n)
  things.choose(Magnitude.from_int(k)).value == things.choose(Magnitude.from_int(n - k)).value
}

pub fn two_groups_are_a_choice(n: Int, k: Int) -> Bool {
  require 0 <= k <= n < 1 << 53

  claim if succeeds { result }

  (chosen, others) = (Magnitude.from_int(k), Magnitude.from_int(n - k))
  Magnitude.split([chosen, others]).value == Magnitude.from_int(n).choose(chosen).value
}

pub fn order_and_empty_groups_change_nothing(a: [Magnitude], b: [Magnitude]) -> Bool {
  proved require is_permutation(a.filter(size => size != zero), b.filter(size => size != zero))

  claim if succeeds { result }

  proof sorted_sizes_are_unique(a.filter(size => size != zero), b.filter(size => size != zero))
  Magnitude.split(a).value == Magnitude.split(b).value
}

proof fn sorted_sizes_are_unique(a: [Magnitude], b: [Magnitude]) {
  require is_permutation(a, b), every size in b { size != zero }

  claim identical(a.sorted(), b.sorted())

  (first, second) = (a.sorted(), b.sorted())
  prove is_permutation(first, second)
  prove every i in 1..second.size {
    second[i - 1] < second[i] or identical(second[i - 1], second[i])
  }

  permutation_sorted(first, second, (x, y) => x < y)
}
