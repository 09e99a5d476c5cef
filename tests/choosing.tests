import big { Integer }
import magnitude { Magnitude, Outcome, Problem, one, zero }
import random
import ./exact { binomial, divided, integer, is_count }
import ./samples { amounts, any_amount, any_int, is_about, largest, rounds, ten_to, whole }

fn choose(k: Int, n: Int) -> Magnitude { whole(n).choose(whole(k)).value }

test "a count of selections under 2^53 converts to its integer" {
  expect choose(5, 52).to_int() == 2598960
  expect choose(each(2, 198), 200).to_int() == 19900
  expect choose(28, 56).to_int() == 7648690600760440
  expect choose(2, 134217728).to_int() == 9007199187632128
}

test "a count of selections of 2^53 or more doesn't convert to an integer" {
  expect "{choose(28, 57)}" == "1.50336e16" and choose(28, 57).to_int() is none
  expect "{choose(2, 134217729)}" == "9.0072e15" and choose(2, 134217729).to_int() is none
}

test "large counts of selections print with their known digits, and name no operand" {
  (k, n, printed) = each(
    ("2", "1e18", "5e35"),
    ("3", "1e400", "1.66667e1199"),
    ("500000", "1000000", "7.89958e301026"),
    ("1e50", "1e100", "10^5.04343e51"),
  )

  outcome = Magnitude.parse(n).choose(Magnitude.parse(k))
  expect "{outcome.value}" == printed and outcome.negligible is none
}

// Row 1030 is the first to go beyond floats.
test "selections agree with Pascal's triangle" {
  var row: List<Integer> = [Integer.from_int(1)]
  for n in 0..=1040 {
    if n <= 120 or n % 50 == 0 or n >= 1028 {
      for k, exact in row { expect is_count(choose(k, n), exact) }
    }

    row = List.filled_by(n + 2, k => if 0 < k <= n { row[k - 1].add(row[k]) } else { row[0] })
  }
}

test "choosing a few of very many keeps the count's digits" (seed: Int) {
  var rng = random.new(seed)
  n = any_amount(edit rng, 1e308)
  var exact = Integer.from_int(1)
  for k in 1..=min(25, n.to_int() else 25) {
    exact = divided(exact.mul(integer(n).sub_int(k - 1)), Integer.from_int(k))
    expect is_count(n.choose(whole(k)).value, exact)
    if exact.to_float() is none { break }
  }
}

test "choosing all but a few keeps the count's digits, even where n - 1 would be rounded" {
  n = 1 << 60
  expect choose(n - 128, n) == choose(128, n)
  expect choose((1 << 53) - 1, 1 << 53) == whole(1 << 53)
  expect choose(1 << 53, (1 << 53) + 2) == choose(2, (1 << 53) + 2)
}

test "a count of selections stays a float right up to the largest one" {
  (k, root) = each((2, 1.8961503816218352e154), (3, 1.025547082421949e103))
  var n = F64.from_bits(root.bits() - 20), floats = 0
  for _ in 0..40 {
    count = Magnitude(n).choose(whole(k)).value
    expect is_count(count, binomial(integer(Magnitude(n)), k))
    if count.to_float() is not none { floats += 1 }
    n = n.nextafter(F64.max_value())
  }

  expect 0 < floats < 40
}

test "under 2^53, choosing k is the same as choosing the others" (seed: Int) {
  var rng = random.new(seed)
  for _ in 0..rounds {
    (k, others) = (any_int(edit rng), any_int(edit rng))
    expect choose(k, k + others) == choose(others, k + others)
  }
}

test "selections beyond floats agree with logarithms that were worked to more digits" {
  expect is_about(choose(515, 1030), 1, 308.456311571767513)
  expect is_about(choose(999_999_999_999_900, 1_000_000_000_000_000), 1, 1342.02999634528206)
  expect is_about(ten_to(300.0).choose(whole(2)).value, 1, 599.698970004336019)
  expect is_about(Magnitude(1.6e308).choose(Magnitude(8e307)).value, 1, 4.81647993062369912e307)
}

test "choosing none, one, all or too many is exact at every size" {
  for n in amounts() {
    expect n.choose(zero) == Outcome { value: one } and n.choose(n) == Outcome { value: one }
    expect n.choose(one) == Outcome { value: n }
    for k in amounts().filter(k => k > n) { expect n.choose(k) == Outcome { value: zero } }
  }

  expect choose(6, 5) == zero and choose(0, 0) == one
}

test "choose refuses a negative or a fraction, whatever the other operand is" {
  bad = each(whole(-1), Magnitude(2.5), ten_to(-400.0), ten_to(400.0).negated())
  for other in amounts() + [bad] {
    expect bad.choose(other) fails :invalid_amount
    expect other.choose(bad) fails :invalid_amount
  }

  expect "{Problem.invalid_amount}".contains("things to choose, arrange or split")
}

test "choosing from the largest value fails only if the count has too many layers" {
  expect largest().choose(Magnitude.tower(Int.max_value(), 400.0)) fails :too_many_layers
  expect largest().choose(Magnitude.tower(Int.max_value() - 1, 400.0)).value == largest()
}

test "choose names k as negligible if the count is n" {
  x = Magnitude.parse("10^10^1e400")
  expect x.choose(one) == Outcome { value: x }
  expect x.choose(whole(2)) == Outcome { value: x, negligible: :right }

  // This count is both n and 10^k, and k comes first.
  taller = x.exp10().value
  expect taller.choose(x) == Outcome { value: taller, negligible: :right }
}

test "choose names n as negligible if the count is 10^k" {
  outcome = Magnitude.parse("10^10^1e400").choose(Magnitude.parse("10^1e500"))
  expect outcome == Outcome { value: Magnitude.parse("10^10^1e500"), negligible: :left }
}

test "choose only names n as negligible if it's over ten times k" {
  // Here neighboring values differ tenfold, so k times a small factor is still k.
  k = ten_to(8e15)
  expect ten_to(8e15 + 1.0).choose(k) == Outcome { value: k.exp10().value }
  expect ten_to(8e15 + 2.0).choose(k) == Outcome { value: k.exp10().value, negligible: :left }
}

test "choose names no operand if the count fits a float, though it's n" {
  expect whole(100).choose(whole(99)) == Outcome { value: whole(100) }
}
