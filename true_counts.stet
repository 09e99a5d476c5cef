// What the counts really are, in unlimited integers, and the facts that tie the code to them. Only
// the proofs use this file.

part of magnitude

spec fn true_factorial(n: Int) -> Int {
  claim result >= 1

  if n <= 0 { 1 } else { n * true_factorial(n - 1) }
}

spec fn true_selections(n: Int, k: Int) -> Int {
  opaque

  if k > n {
    0
  } else {
    true_factorial(n) / (true_factorial(k) * true_factorial(n - k))
  }
}

spec fn true_arrangements(n: Int, k: Int) -> Int {
  opaque

  if k > n { 0 } else { true_factorial(n) / true_factorial(n - k) }
}

// Whether a value is this count exactly, or both are 2^53 or more.
spec fn is_true_count(value: Magnitude, count: Int) -> Bool {
  if count < max_exact {
    value.to_int() is some(number) and number == count
  } else {
    is_past_exact(value)
  }
}

spec fn is_past_exact(value: Magnitude) -> Bool { value >= stack(0, 9007199254740992.0) }

// Whether an answer from exact_counts.stet is this count.
spec fn is_exact_or_none(answer: ExactCount?, count: Int) -> Bool {
  if answer is some(number) { number == count } else { count >= max_exact }
}

// Pascal's triangle, which shows that the division in `true_selections` leaves no remainder.
spec fn pascal(n: Int, k: Int) -> Int {
  claim result >= 1

  if k <= 0 or k >= n { 1 } else { pascal(n - 1, k - 1) + pascal(n - 1, k) }
}

proof fn pascal_divides_factorials(n: Int, k: Int) {
  require 0 <= k <= n

  claim pascal(n, k) * true_factorial(k) * true_factorial(n - k) == true_factorial(n)

  if 0 < k < n {
    pascal_divides_factorials(n - 1, k - 1)
    pascal_divides_factorials(n - 1, k)
  }
}

proof fn selections_are_pascals(n: Int, k: Int) {
  require 0 <= k <= n

  claim true_selections(n, k) == pascal(n, k)
  claim true_selections(n, n - k) == true_selections(n, k)

  pascal_divides_factorials(n, k)
}

proof fn pascal_step(n: Int, k: Int) {
  require 0 <= k < n

  claim pascal(n, k + 1) * (k + 1) == pascal(n, k) * (n - k)

  // Both sides are n! once they're multiplied by k! (n - k - 1)!.
  pascal_divides_factorials(n, k)
  pascal_divides_factorials(n, k + 1)
}

proof fn pascal_rises(n: Int, low: Int, high: Int) {
  require 0 <= low <= high, 2 * high <= n

  claim pascal(n, low) <= pascal(n, high)

  if low < high {
    pascal_rises(n, low, high - 1)
    pascal_step(n, high - 1)
  }
}

// Returns n (n - 1) (n - 2) …, to k factors.
spec fn falling(n: Int, k: Int) -> Int {
  claim if k <= n { result >= 1 }

  if k <= 0 { 1 } else { falling(n, k - 1) * (n - (k - 1)) }
}

proof fn falling_divides_factorials(n: Int, k: Int) {
  require 0 <= k <= n

  claim falling(n, k) * true_factorial(n - k) == true_factorial(n)

  if k > 0 { falling_divides_factorials(n, k - 1) }
}

proof fn arrangements_are_falling(n: Int, k: Int) {
  require 0 <= k <= n

  claim true_arrangements(n, k) == falling(n, k)

  falling_divides_factorials(n, k)
}

proof fn falling_rises(n: Int, low: Int, high: Int) {
  require 0 <= low <= high <= n

  claim falling(n, low) <= falling(n, high)

  if low < high { falling_rises(n, low, high - 1) }
}

spec fn is_selections(value: Magnitude, n: Magnitude, k: Magnitude) -> Bool {
  if n.to_int() is some(a) and k.to_int() is some(b) {
    return is_true_count(value, true_selections(a, b))
  }

  if k > n { value == zero } else if zero < k < n { is_past_exact(value) } else { value == one }
}

spec fn is_arrangements(value: Magnitude, n: Magnitude, k: Magnitude) -> Bool {
  if n.to_int() is some(a) and k.to_int() is some(b) {
    return is_true_count(value, true_arrangements(a, b))
  }

  if k > n { value == zero } else if zero < k <= n { is_past_exact(value) } else { value == one }
}

// The size of a group that's under 2^53.
spec fn true_size(size: Magnitude) -> Int { size.to_int() else 0 }

spec fn true_total(groups: [Magnitude]) -> Int { groups.sum(size => true_size(size)) }

spec fn factorials_product(groups: [Magnitude]) -> Int {
  claim result >= 1

  last = groups.last() else return 1
  factorials_product(groups[..groups.size - 1]) * true_factorial(true_size(last))
}

spec fn true_groupings(groups: [Magnitude]) -> Int {
  opaque

  true_factorial(true_total(groups)) / factorials_product(groups)
}

spec fn are_under_exact(groups: [Magnitude]) -> Bool {
  every size in groups { size.to_int() is not none }
}

spec fn is_groupings(value: Magnitude, groups: [Magnitude]) -> Bool {
  if are_under_exact(groups) { return is_true_count(value, true_groupings(groups)) }
  if groups.count(size => size != zero) >= 2 { is_past_exact(value) } else { value == one }
}

// The ways to choose each group from itself and those before it.
spec fn chained(sizes: [Magnitude]) -> Int {
  claim result >= 1

  last = sizes.last() else return 1
  chained(sizes[..sizes.size - 1]) * pascal(true_total(sizes), true_size(last))
}

proof fn chained_divides_factorials(sizes: [Magnitude]) {
  require are_sizes(sizes)

  claim true_total(sizes) >= 0
  claim chained(sizes) * factorials_product(sizes) == true_factorial(true_total(sizes))

  if sizes.last() is some(last) {
    before = sizes[..sizes.size - 1]
    chained_divides_factorials(before)
    pascal_divides_factorials(true_total(sizes), true_size(last))
  }
}

proof fn groupings_are_chained(sizes: [Magnitude]) {
  require are_sizes(sizes)

  claim true_groupings(sizes) == chained(sizes)

  chained_divides_factorials(sizes)
}

proof fn chained_rises(sizes: [Magnitude], count: Int) {
  require 0 <= count <= sizes.size

  claim chained(sizes[..count]) <= chained(sizes)

  if count < sizes.size { chained_rises(sizes[..sizes.size - 1], count) }
}

proof fn pascal_is_at_least_n(n: Int, k: Int) {
  claim if 0 < k < n { pascal(n, k) >= n }

  if 0 < k < n {
    pascal_is_at_least_n(n - 1, k - 1)
    pascal_is_at_least_n(n - 1, k)
  }
}

proof fn product_without(groups: [Magnitude], at: Int) {
  require 0 <= at < groups.size

  claim factorials_product(groups)
    == factorials_product(groups.without(at)) * true_factorial(true_size(groups[at]))

  before = groups[..groups.size - 1]
  if at < groups.size - 1 { product_without(before, at) }
}

proof fn product_ignores_order(a: [Magnitude], b: [Magnitude]) {
  require is_permutation(a, b)

  claim factorials_product(a) == factorials_product(b)
  decreases a.size

  if a.last() is some(last) {
    at = b.find_where(size => identical(size, last)) else -1
    product_without(b, at)
    product_ignores_order(a[..a.size - 1], b.without(at))
  }
}

proof fn product_ignores_empty_groups(groups: [Magnitude]) {
  claim factorials_product(groups.filter(size => size != zero)) == factorials_product(groups)

  if groups.size > 0 { product_ignores_empty_groups(groups[..groups.size - 1]) }
}

proof fn sorted_sizes_count_the_same(groups: [Magnitude], sizes: [Magnitude]) {
  require is_permutation(sizes, groups.filter(size => size != zero))

  claim true_groupings(sizes) == true_groupings(groups)
  claim are_under_exact(sizes) == are_under_exact(groups)
  claim sizes.count(size => size != zero) == groups.count(size => size != zero)

  filled = groups.filter(size => size != zero)
  product_ignores_order(sizes, filled)
  product_ignores_empty_groups(groups)
  prove true_total(filled) == true_total(groups)
  prove true_total(sizes) == true_total(filled)
}
