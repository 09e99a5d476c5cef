// Why a count doesn't depend on how the question is put. Only the proofs use this file, and
// proved.stet states the results.

part of magnitude

spec fn whole(number: Int) -> Magnitude {
  require 0 < number < max_exact

  stack(0, F64(number))
}

proof fn whole_numbers_subtract_exactly(n: Magnitude, k: Magnitude) {
  require zero < k < n, n.to_int() is not none, k.to_int() is not none

  claim 0 < true_size(k) < true_size(n)
  claim identical(n, whole(true_size(n))) and identical(k, whole(true_size(k)))
  claim identical(sum(n, k.negated()), whole(true_size(n) - true_size(k)))

  (a, b) = (true_size(n), true_size(k))
  prove identical(n.key, F64(a)) and identical(k.key, F64(b))
  prove identical(k.negated().key, -F64(b))
  prove F64(a) + -F64(b) == F64(a - b)
}

// For an n under 2^53, the count is worked out from the smaller and the larger side alone.
spec fn is_count_of_sides(value: Magnitude, n: Int, k: Int) -> Bool {
  if not (0 < k < n < max_exact) { return true }

  (few, many) = (min(k, n - k), max(k, n - k))
  if few == 1 { return value == whole(n) }
  selections_by_sides(whole(n), whole(few), whole(many)) returns count and value == count
}

proof fn pair_is_a_selection(sizes: [Magnitude]) {
  require are_sizes(sizes), sizes.size == 2

  claim true_groupings(sizes)
    == true_selections(true_size(sizes[0]) + true_size(sizes[1]), true_size(sizes[0]))

  prove true_total(sizes) == true_size(sizes[0]) + true_size(sizes[1])
  prove factorials_product(sizes)
    == true_factorial(true_size(sizes[0])) * true_factorial(true_size(sizes[1]))
}

proof fn sizes_end_in_the_extremes(groups: [Magnitude], sizes: [Magnitude]) {
  require identical(sizes, groups.filter(size => size != zero).sorted())

  claim every size in groups {
    size == zero or (sizes.size > 0 and sizes[0] <= size <= sizes[sizes.size - 1])
  }

  prove every size in sizes { sizes[0] <= size <= sizes[sizes.size - 1] }
}
