// Counts under 2^53, worked out in integers. Each function returns none for a larger count.

part of magnitude

type ExactCount = Int where 0 <= it < max_exact

fn exact_selections(n: Magnitude, k: Magnitude) -> ExactCount? {
  require zero < k < n

  exact_binomial(try n.to_int(), try k.to_int())
}

// Choosing i of at least 2i things gives at least 2^i, so this ends within 53 steps.
fn exact_binomial(n: Int, k: Int) -> ExactCount? {
  require 0 <= k <= n

  var count: ExactCount = 1
  for chosen in 0..min(k, n - k) {
    count = try ExactCount.of(i128(count) * (n - chosen) / (chosen + 1))
  }

  count
}

fn exact_arrangements(n: Magnitude, k: Magnitude) -> ExactCount? {
  require zero < k <= n

  (things, places) = (try n.to_int(), try k.to_int())
  var count: ExactCount = 1
  for placed in 0..places { count = try ExactCount.of(i128(count) * (things - placed)) }
  count
}

// Each group is chosen from itself and those before it.
fn exact_groupings(sizes: [Magnitude]) -> ExactCount? {
  proved require are_sizes(sizes)

  var count: ExactCount = 1
  var total: ExactCount = 0
  for size in sizes {
    k = try size.to_int()
    total = try ExactCount.of(total + k)  // With two groups, the count is at least their total.
    count = try ExactCount.of(i128(count) * try exact_binomial(total, k))
  }

  count
}
