// Counts under 2^53, worked out in integers. Each function returns none for a larger count.

part of magnitude

type ExactCount = Int where 0 <= it < max_exact

fn exact_selections(n: Magnitude, k: Magnitude) -> ExactCount? {
  require zero < k < n

  exact_binomial(try n.to_int(), try k.to_int())
}

// Choosing i of at least 2i things gives at least 2^i, so this ends within 53 steps.
fn exact_binomial(n: Int, k: Int) -> ExactCount? {
  require 0 <= k <= n

  claim is_exact_or_none(result, true_selections(n, k))

  few = min(k, n - k)
  proof selections_are_pascals(n, few)

  var count: ExactCount = 1
  for chosen in 0..few {
    invariant count == pascal(n, chosen)

    proof pascal_step(n, chosen)
    proof pascal_rises(n, chosen + 1, few)
    prove count * (n - chosen) / (chosen + 1) == pascal(n, chosen + 1)
    count = try ExactCount.of(i128(count) * (n - chosen) / (chosen + 1))
  }

  count
}

fn exact_arrangements(n: Magnitude, k: Magnitude) -> ExactCount? {
  require zero < k <= n

  exact_falling(try n.to_int(), try k.to_int())
}

fn exact_falling(n: Int, k: Int) -> ExactCount? {
  require 0 <= k <= n

  claim is_exact_or_none(result, true_arrangements(n, k))

  proof arrangements_are_falling(n, k)

  var count: ExactCount = 1
  for placed in 0..k {
    invariant count == falling(n, placed)

    proof falling_rises(n, placed + 1, k)
    count = try ExactCount.of(i128(count) * (n - placed))
  }

  count
}

// Each group is chosen from itself and those before it.
fn exact_groupings(sizes: [Magnitude]) -> ExactCount? {
  proved require are_sizes(sizes)

  claim if are_under_exact(sizes) {
    is_exact_or_none(result, true_groupings(sizes))
  } else {
    result is none
  }

  proof groupings_are_chained(sizes)

  var count: ExactCount = 1
  var total: ExactCount = 0
  for at, size in sizes {
    invariant count == chained(sizes[..at]) and total == true_total(sizes[..at])

    k = try size.to_int()
    proof chained_rises(sizes, at + 1)
    proof pascal_is_at_least_n(total + k, k)
    proof selections_are_pascals(total + k, k)
    prove chained(sizes[..at + 1]) == count * pascal(total + k, k)
    total = try ExactCount.of(total + k)  // With two groups, the count is at least their total.
    count = try ExactCount.of(i128(count) * try exact_binomial(total, k))
  }

  count
}

fn exact_total(a: Magnitude, b: Magnitude) -> ExactCount? {
  ExactCount.of((try a.to_int()) + (try b.to_int()))
}
