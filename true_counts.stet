// What the counts really are, in unlimited integers, and the facts that tie the code to them. Only
// the proofs use this file.

part of magnitude

spec fn true_factorial(n: Int) -> Int {
  claim result >= 1

  if n <= 0 { 1 } else { n * true_factorial(n - 1) }
}

spec fn true_selections(n: Int, k: Int) -> Int {
  opaque

  if k > n {
    0
  } else {
    true_factorial(n) / (true_factorial(k) * true_factorial(n - k))
  }
}

spec fn true_arrangements(n: Int, k: Int) -> Int {
  opaque

  if k > n { 0 } else { true_factorial(n) / true_factorial(n - k) }
}

// Whether a value is this count exactly, or both are 2^53 or more.
spec fn is_true_count(value: Magnitude, count: Int) -> Bool {
  if count < max_exact {
    value.to_int() is some(number) and number == count
  } else {
    is_past_exact(value)
  }
}

spec fn is_past_exact(value: Magnitude) -> Bool { value >= stack(0, 9007199254740992.0) }

// Whether an answer from exact_counts.stet is this count.
spec fn is_exact_or_none(answer: ExactCount?, count: Int) -> Bool {
  if answer is some(number) { number == count } else { count >= max_exact }
}

// Pascal's triangle, which shows that the division in `true_selections` leaves no remainder.
spec fn pascal(n: Int, k: Int) -> Int {
  claim result >= 1

  if k <= 0 or k >= n { 1 } else { pascal(n - 1, k - 1) + pascal(n - 1, k) }
}

proof fn pascal_divides_factorials(n: Int, k: Int) {
  require 0 <= k <= n

  claim pascal(n, k) * true_factorial(k) * true_factorial(n - k) == true_factorial(n)

  if 0 < k < n {
    pascal_divides_factorials(n - 1, k - 1)
    pascal_divides_factorials(n - 1, k)
    prove true_factorial(k) == k * true_factorial(k - 1)
    prove true_factorial(n - k) == (n - k) * true_factorial(n - k - 1)
    prove pascal(n - 1, k - 1) * true_factorial(k) * true_factorial(n - k)
      == k * true_factorial(n - 1)
    prove pascal(n - 1, k) * true_factorial(k) * true_factorial(n - k)
      == (n - k) * true_factorial(n - 1)
  }
}

proof fn selections_are_pascals(n: Int, k: Int) {
  require 0 <= k <= n

  claim true_selections(n, k) == pascal(n, k)
  claim true_selections(n, n - k) == true_selections(n, k)

  pascal_divides_factorials(n, k)
}

proof fn pascal_step(n: Int, k: Int) {
  require 0 <= k < n

  claim pascal(n, k + 1) * (k + 1) == pascal(n, k) * (n - k)

  pascal_divides_factorials(n, k)
  pascal_divides_factorials(n, k + 1)
  prove true_factorial(k + 1) == (k + 1) * true_factorial(k)
  prove true_factorial(n - k) == (n - k) * true_factorial(n - k - 1)
  common = true_factorial(k) * true_factorial(n - k - 1)
  prove pascal(n, k + 1) * (k + 1) * common == pascal(n, k) * (n - k) * common
}

proof fn pascal_rises(n: Int, low: Int, high: Int) {
  require 0 <= low <= high, 2 * high <= n

  claim pascal(n, low) <= pascal(n, high)

  if low < high {
    pascal_rises(n, low, high - 1)
    pascal_step(n, high - 1)
  }
}

// Returns n (n - 1) (n - 2) …, to k factors.
spec fn falling(n: Int, k: Int) -> Int {
  claim if k <= n { result >= 1 }

  if k <= 0 { 1 } else { falling(n, k - 1) * (n - (k - 1)) }
}

proof fn falling_divides_factorials(n: Int, k: Int) {
  require 0 <= k <= n

  claim falling(n, k) * true_factorial(n - k) == true_factorial(n)

  if k > 0 {
    falling_divides_factorials(n, k - 1)
    prove true_factorial(n - k + 1) == (n - k + 1) * true_factorial(n - k)
  }
}

proof fn arrangements_are_falling(n: Int, k: Int) {
  require 0 <= k <= n

  claim true_arrangements(n, k) == falling(n, k)

  falling_divides_factorials(n, k)
}

proof fn falling_rises(n: Int, low: Int, high: Int) {
  require 0 <= low <= high <= n

  claim falling(n, low) <= falling(n, high)

  if low < high { falling_rises(n, low, high - 1) }
}

spec fn is_selections(value: Magnitude, n: Magnitude, k: Magnitude) -> Bool {
  if n.to_int() is some(a) and k.to_int() is some(b) {
    return is_true_count(value, true_selections(a, b))
  }

  if k > n { value == zero } else if zero < k < n { is_past_exact(value) } else { value == one }
}

spec fn is_arrangements(value: Magnitude, n: Magnitude, k: Magnitude) -> Bool {
  if n.to_int() is some(a) and k.to_int() is some(b) {
    return is_true_count(value, true_arrangements(a, b))
  }

  if k > n { value == zero } else if zero < k <= n { is_past_exact(value) } else { value == one }
}
