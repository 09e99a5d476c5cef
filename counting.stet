// Counting selections, arrangements and groupings.
//
// Dividing one rounded factorial by another loses the answer's digits. So a count is worked out in
// integers while it's under 2^53, then in pairs of floats while it fits a float, and after that by
// a form of Stirling's formula in which the factorials have already cancelled.

part of magnitude

// The result of a split. `negligible` is the position of a group that should have changed the count
// and didn't. It counts from 0 in the list as given, empty groups and all.
pub data SplitOutcome { value: Magnitude, negligible: Size? = none }

// Returns how many ways there are to choose k of self things, in no order. Both have to be whole,
// and can't be negative.
//
// Only a count beyond floats names an operand. That's k, as `:right`, if the count is what a k of 1
// would give. Otherwise it's self if the count is 10^k, although self is over ten times k.
pub fn Magnitude.choose(self, k: Magnitude) -> Outcome fails Problem {
  claim never panics except [assumption_failed]
  claim (fails :invalid_amount) == not (is_natural(self) and is_natural(k))
  claim if fails { fails :invalid_amount | :too_many_layers }
  claim if succeeds {
    result.value.is_whole() and is_selections(result.value, self, k)
  }

  claim if succeeds {
    is_count_of_sides(result.value, true_size(self), true_size(k))
  }

  claim if is_natural(self) and k == one { succeeds and result.value == self }
  claim if succeeds { result.negligible == operand_to_name(self, k, result.value) }

  if not (@is_amount() and k.is_amount()) { fail :invalid_amount }

  value = selections(self, k)
  Outcome { value, negligible: lost_in_count(self, k, value) }
}

// Returns how many ways there are to arrange k of self things in order. It takes the same operands
// as `choose`, and names a lost one by the same rule.
pub fn Magnitude.arrange(self, k: Magnitude) -> Outcome fails Problem {
  claim never panics except [assumption_failed]
  claim (fails :invalid_amount) == not (is_natural(self) and is_natural(k))
  claim if fails { fails :invalid_amount | :too_many_layers }
  claim if succeeds {
    result.value.is_whole() and is_arrangements(result.value, self, k)
  }

  claim if is_natural(self) and k == one { succeeds and result.value == self }
  claim if succeeds { result.negligible == operand_to_name(self, k, result.value) }

  if not (@is_amount() and k.is_amount()) { fail :invalid_amount }

  value = arrangements(self, k)
  Outcome { value, negligible: lost_in_count(self, k, value) }
}

// Returns how many ways there are to split things into labelled groups of these sizes, which have
// to be whole, and can't be negative.
//
// Only a count beyond floats names a group. That's the smallest that isn't empty (the last, of
// equal ones) if the count would be the same with none or just 1 in it. Otherwise it's the largest,
// if `choose` would name that as n, with the sum of the rest as k.
pub fn Magnitude.split(groups: [Magnitude]) -> SplitOutcome fails Problem {
  claim never panics except [assumption_failed]
  claim (fails :invalid_amount) == any size in groups { not is_natural(size) }
  claim if fails { fails :invalid_amount | :too_many_layers }
  claim if succeeds {
    result.value.is_whole() and is_groupings(result.value, groups)
  }

  claim if succeeds {
    groupings(groups.filter(size => size != zero).sorted()) returns count and result.value == count
  }

  claim if succeeds and result.negligible is some(at) {
    result.value.parts().layers > 0
      and at < groups.size
      and is_smallest_or_largest(groups[at], groups)
      and every later in at + 1..groups.size { groups[later] != groups[at] }
  }

  if not groups.all(size => size.is_amount()) { fail :invalid_amount }

  // Sorting keeps the order of the groups from changing how the count is rounded.
  sizes = groups.filter(size => size != zero).sorted()
  proof sorted_sizes_count_the_same(groups, sizes)
  proof sizes_end_in_the_extremes(groups, sizes)
  value = groupings(sizes)
  lost = lost_size(sizes, value) else return SplitOutcome { value }
  SplitOutcome { value, negligible: groups.find_last(lost) }
}

spec fn is_smallest_or_largest(named: Magnitude, groups: [Magnitude]) -> Bool {
  is_smallest = every size in groups { size == zero or size >= named }
  named > zero and (is_smallest or every size in groups { size <= named })
}

// Returns the size of the group to name. The sizes are in rising order.
fn lost_size(sizes: [Magnitude], count: Magnitude) -> Magnitude? fails Problem {
  proved require are_sizes(sizes), sizes.size >= 2 or count == one

  claim if fails { fails :too_many_layers }
  claim if succeeds and result is some(size) {
    not count.is_plain() and (size == sizes[0] or size == sizes[sizes.size - 1])
  }

  if count.is_plain() { return none }

  (smallest, larger) = (sizes[0], sizes[1..])
  if groupings(larger) == count { return smallest }
  if smallest > one and groupings([one] + larger) == count { return smallest }

  var rest = zero
  for size in sizes[..sizes.size - 1] { rest = sum(rest, size) }

  biggest = sizes[sizes.size - 1]
  if lost_in_count(biggest, rest, count) == :left { biggest } else { none }
}

spec fn operand_to_name(n: Magnitude, k: Magnitude, count: Magnitude) -> Operand? {
  if count.parts().layers == 0 { return none }

  is_n_lost = count.exponent() == k and n > product(ten, k)
  lost_operand(is_n_lost, is_right_lost: count == n and k > one)
}

fn lost_in_count(n: Magnitude, k: Magnitude, count: Magnitude) -> Operand? {
  if count.is_plain() { return none }
  if count == n and k > one { return :right }
  if count.exponent() == k and n > product(ten, k) { :left } else { none }
}

spec fn is_natural(value: Magnitude) -> Bool { value >= zero and value.is_whole() }

// Whether there can be this many things.
fn Magnitude.is_amount(self) -> Bool { @sign >= 0 and @is_whole() }

spec fn are_sizes(sizes: [Magnitude]) -> Bool {
  every size in sizes { size > zero and size.is_whole() }
}

fn selections(n: Magnitude, k: Magnitude) -> Magnitude fails Problem {
  require k >= zero

  claim if fails { fails :too_many_layers }
  claim if succeeds and is_natural(n) and is_natural(k) { is_selections(result, n, k) }
  claim if succeeds { is_count_of_sides(result, true_size(n), true_size(k)) }
  claim if k == one and is_natural(n) { succeeds and result == n }

  prove if n.to_int() is some(a) and a >= 0 {
    true_selections(a, 0) == 1 and true_selections(a, a) == 1 and true_selections(a, 1) == a
  }

  if k > n { return zero }
  if k == zero or k == n { return one }
  if k == one { return n }

  // Choosing k is choosing the others to leave out. Of two floats, the smaller side is exact.
  others = sum(n, k.negated())
  prove if n.to_int() is some(a) and k.to_int() is some(b) {
    identical(others, whole(a - b))
      and identical(n, whole(a))
      and identical(k, whole(b))
      and true_selections(a, a - b) == true_selections(a, b)
  } by {
    whole_numbers_subtract_exactly(n, k)
    selections_are_pascals(true_size(n), true_size(k))
  }

  selections_by_sides(n, min(k, others), max(k, others))
}

fn selections_by_sides(n: Magnitude, few: Magnitude, many: Magnitude) -> Magnitude fails Problem {
  require zero < few < n, many != zero

  claim if fails { fails :too_many_layers }
  claim if succeeds and is_natural(n) and (is_natural(few) or n.to_int() is none) {
    is_selections(result, n, few)
  }

  if exact_selections(n, few) is some(count) { return Magnitude.from_int(count) }
  float_selections(n, few) else lifted_above_floats(stirling_count(many, [few]))
}

fn arrangements(n: Magnitude, k: Magnitude) -> Magnitude fails Problem {
  require k >= zero

  claim if fails { fails :too_many_layers }
  claim if succeeds and is_natural(n) and is_natural(k) { is_arrangements(result, n, k) }

  prove if n.to_int() is some(a) and a >= 0 {
    true_arrangements(a, 0) == 1 and true_arrangements(a, 1) == a
  }

  if k > n { return zero }
  if k == zero { return one }
  if k == one { return n }
  if exact_arrangements(n, k) is some(count) { return Magnitude.from_int(count) }
  float_arrangements(n, k) else lifted_above_floats(huge_arrangements(n, k))
}

fn huge_arrangements(n: Magnitude, k: Magnitude) -> Magnitude fails Problem {
  require n >= zero, k >= zero

  claim if fails { fails :too_many_layers }

  // With one thing left out, there's only one place for it, so this is the factorial too.
  if sum(n, k.negated()) <= one { return n.factorial().value }
  product(selections(n, k), k.factorial().value)
}

// The sizes are in rising order.
fn groupings(sizes: [Magnitude]) -> Magnitude fails Problem {
  proved require are_sizes(sizes)

  claim if fails { fails :too_many_layers }
  claim if succeeds { is_groupings(result, sizes) }
  claim if succeeds and sizes is [few, many] and are_under_exact(sizes) {
    is_count_of_sides(result, true_size(few) + true_size(many), true_size(few))
  }

  proof groupings_are_chained(sizes)
  prove sizes.count(size => size != zero) == sizes.size
  if sizes.size < 2 { return one }

  // Two groups are a choice, so they have to be rounded in the same way.
  if sizes is [few, many] and exact_total(few, many) is some(total) {
    proof pair_is_a_selection(sizes)
    prove true_size(Magnitude.from_int(total)) == true_size(few) + true_size(many)
    return selections(Magnitude.from_int(total), few)
  }

  prove if sizes is [few, many] and are_under_exact(sizes) {
    true_size(few) + true_size(many) >= max_exact
  }

  if exact_groupings(sizes) is some(count) { return Magnitude.from_int(count) }

  (biggest, others) = (sizes[sizes.size - 1], sizes[..sizes.size - 1])
  float_groupings(biggest, others) else lifted_above_floats(huge_groupings(biggest, others))
}

fn huge_groupings(biggest: Magnitude, others: [Magnitude]) -> Magnitude fails Problem {
  proved require biggest > zero, are_sizes(others)

  claim if fails { fails :too_many_layers }

  if others.any(size => size != one) { return stirling_count(biggest, others) }

  // Filling groups of 1 is arranging that many things, so it has to be rounded in the same way.
  k = Magnitude.from_int(others.size)
  huge_arrangements(sum(biggest, k), k)
}
