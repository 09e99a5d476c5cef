import big { Integer }
import magnitude { Magnitude, Outcome, one, zero }
import random
import ./exact { falling, integer, is_count }
import ./samples { amounts, any_amount, any_int, is_about, largest, rounds, ten_to, whole }

fn arrange(k: Int, n: Int) -> Magnitude { whole(n).arrange(whole(k)).value }

test "podiums, orders and birthdays have their known counts of arrangements" {
  expect whole(10).arrange(whole(3)) == Outcome { value: whole(720) }
  expect "{arrange(1000, 1000)}" == "4.02387e2567"

  birthdays = arrange(23, 365)
  expect "{birthdays}" == "4.22008e58"
  expect "{birthdays.div(whole(365).pow(whole(23)).value).value}" == "0.492703"
}

test "arrangements agree with big integers" {
  for n in 0..=260 {
    var exact = Integer.from_int(1)
    for k in 0..=n {
      if n <= 180 or n % 20 == 0 { expect is_count(arrange(k, n), exact) }
      exact = exact.mul_int(n - k)
    }
  }
}

test "arranging a few of very many keeps the count's digits" (seed: Int) {
  var rng = random.new(seed)
  n = any_amount(edit rng, each(1e20, 1e308))
  for k in 1..=min(25, n.to_int() else 25) {
    exact = falling(integer(n), k)
    expect is_count(n.arrange(whole(k)).value, exact)
    if exact.to_float() is none { break }
  }
}

test "a count of arrangements is exact up to 2^53, and not given as an integer after that" {
  expect arrange(2, 94906266).to_int() == 9007199231156490
  expect arrange(2, 94906267) == whole(9007199420969022) and arrange(2, 94906267).to_int() is none
}

test "arrangements beyond floats agree with logarithms that were worked to more digits" {
  expect is_about(arrange(999_998, 1_000_000), 1, 5565708.61615672286)
  expect is_about(Magnitude(1e100).arrange(Magnitude(1e50)).value, 1, 1e52)
  expect is_about(ten_to(400.0).arrange(whole(3)).value, 1, 1200.0)
}

test "arranging all the things, or all but one, gives the very value of the factorial" {
  for n in 1..=1000 {
    expect arrange(n, n) == whole(n).factorial().value and arrange(n - 1, n) == arrange(n, n)
  }

  for n in amounts().filter(n => n < largest()) { expect n.arrange(n) == n.factorial() }
}

test "arranging all but one of any number under 2^53 equals its factorial" (seed: Int) {
  var rng = random.new(seed)
  for _ in 0..rounds {
    n = any_int(edit rng)
    expect arrange(n - 1, n) == whole(n).factorial().value
  }
}

test "arranging none, one or too many is exact at every size" {
  for n in amounts() {
    expect n.arrange(zero) == Outcome { value: one } and n.arrange(one) == Outcome { value: n }
    for k in amounts().filter(k => k > n) { expect n.arrange(k) == Outcome { value: zero } }
  }

  expect arrange(6, 5) == zero and arrange(0, 0) == one
}

test "arrange refuses a negative or a fraction, whatever the other operand is" {
  bad = each(whole(-1), Magnitude(0.5), ten_to(-400.0), ten_to(400.0).negated())
  for other in amounts() + [bad] {
    expect bad.arrange(other) fails :invalid_amount
    expect other.arrange(bad) fails :invalid_amount
  }
}

test "arrange fails if the count has too many layers" {
  k = each(largest(), Magnitude.tower(Int.max_value(), 400.0))
  expect largest().arrange(k) fails :too_many_layers
}

test "arrange names a lost operand as choose does" {
  x = Magnitude.parse("10^10^1e400")
  expect x.arrange(one) == Outcome { value: x }
  expect x.arrange(whole(2)) == Outcome { value: x, negligible: :right }
  expect x.arrange(Magnitude.parse("10^1e500"))
    == Outcome { value: Magnitude.parse("10^10^1e500"), negligible: :left }
  expect x.arrange(x) == Outcome { value: x.exp10().value }
}
