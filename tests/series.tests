import big { Integer }
import magnitude { Magnitude, Outcome, Series, one, zero }
import random
import ./samples {
  any_positive, are_close, for_edge_pairs, is_about, largest, positive_edges, rounds, series_of,
  ten_to, whole,
}

test "a series with a fractional ratio agrees with exact fractions" {
  // These ratios are multiples of 2^-40, and some are very near 1 or -1.
  scale = 1 << 40
  for numerator in [scale + 1, scale - 1, scale / 3, scale * 23 / 20, scale * 9 / 10, 5] {
    for signed in [numerator, -numerator] {
      series = series_of(1.0, F64(signed) / F64(scale))

      // The sum so far is total / denominator.
      var total = Integer.from_int(1), denominator = Integer.from_int(1)
      for count in 1..150 {
        exact = total.divide_to_float(denominator) else panic("the sum fits a float")
        expect is_about(series.sum(whole(count)).value, 0, exact)
        denominator = denominator.mul_int(scale)
        total = total.mul_int(signed).add(denominator)
      }
    }
  }
}

// Makes each term from the one before, and adds them up, as a caller would without a Series.
fn check_term_by_term(first: Magnitude, ratio: Magnitude) {
  var term = first, total = zero
  for count in 1..=6 {
    total = total.add(term).value
    expect are_close(Series { first, ratio }.sum(whole(count)).value, total)
    term = term.mul(ratio).value
  }
}

test "a short series of edge cases is the sum of its terms" {
  for first in positive_edges() {
    for ratio in positive_edges() { check_term_by_term(first, ratio) }
  }
}

test "a short random series is the sum of its terms, even from tiny to tall" (seed: Int) {
  var rng = random.new(seed)
  for _ in 0..rounds {
    ratio = any_positive(edit rng)
    other = any_positive(edit rng)
    check_term_by_term(other, ratio)
    check_term_by_term(other.div(ratio).value, ratio)
  }
}

// The claims on terms_within compare a count with the next. These make that count the largest.
fn check_rising(series: Series, count: Int) {
  total = series.sum(whole(count)).value
  expect total <= series.sum(whole(count + stride(count))).value
  expect total <= series.sum(ten_to(400.0)).value
}

// From 2^53 on, a count has to grow by more than 1 to be another float.
fn stride(count: Int) -> Int { max(count >> 52, 1) }

test "a positive term never lowers a sum where the formula takes over from adding" {
  for step in 0..3000 {
    for count in 62..84 {
      check_rising(series_of(1.0, 0.55 + F64(step) / 30_000.0), count)
    }
  }
}

test "a positive term never lowers a sum where the added terms reach what they converge to" {
  for thousandths in 1..650 {
    for count in 0..84 {
      check_rising(series_of(1.0, F64(thousandths) / 1000.0), count)
    }
  }
}

test "a positive term never lowers a sum where one formula takes over from another" (seed: Int) {
  var rng = random.new(seed)
  for _ in 0..rounds {
    growth = F64(10).pow(-15.0 * rng.float()) / 2.0
    ratio = if rng.chance(0.5) { 1.0 + growth } else { 1.0 - growth }
    series = Series { first: any_positive(edit rng), ratio: Magnitude(ratio) }

    // The power reaches 2 or 0.5, converges, and leaves the floats.
    for log in [F64(2).ln(), 54.0 * F64(2).ln(), F64.max_value().ln()] {
      count = Int(log / ratio.ln().abs())
      for steps in -2..2 { check_rising(series, max(count + steps * stride(count), 0)) }
    }
  }
}

test "a positive term never lowers a very slow series' sum at the end of the floats" (seed: Int) {
  var rng = random.new(seed)
  for _ in 0..rounds {
    ratio = 1.0 + F64(rng.between(1, 2000)) * F64.epsilon()
    first = F64(10).pow(-3.0 * rng.float())
    series = series_of(first, ratio)

    // The power leaves the floats, and so do the sum from 1 and the sum from `first`.
    for factor in [1.0, ratio - 1.0, (ratio - 1.0) / first] {
      count = Int((F64.max_value().ln() + factor.ln()) / ratio.ln())
      for steps in -4..4 { check_rising(series, count + steps * stride(count)) }
    }
  }
}

test "a positive term never lowers the sum of a random series" (seed: Int) {
  var rng = random.new(seed)
  for _ in 0..rounds {
    series = Series { first: any_positive(edit rng), ratio: any_positive(edit rng) }
    check_rising(series, rng.below(100))
    check_rising(series, Int(F64(10).pow(18.0 * rng.float())))
  }
}

test "a sum that's a float keeps its digits, though a power of its ratio isn't one" {
  expect series_of(1.0, -2.0).sum(whole(1025)).value == Magnitude(1.1984620899082105e308)

  doubling = series_of(F64(2).powi(-1000), 2.0)
  expect doubling.sum(whole(1030)).value == whole(1 << 30)
  expect doubling.terms_within(Magnitude(1073741823.9999)) == :terms(whole(1029))
}

test "a series' count of terms can be beyond floats" {
  count = ten_to(400.0)
  expect is_about(series_of(1.0, 2.0).sum(count).value, 2, 399.478609772345675)
  expect series_of(1.0, 1.0).sum(count).value == count
  expect series_of(1.0, 0.5).sum(each(count, largest())).value == whole(2)
  expect series_of(1.0, -0.25).sum(count).value == Magnitude(0.8)
}

test "a series' ratio can be beyond floats" {
  tall = Magnitude.tower(3, 400.0)
  expect Series { first: one, ratio: ten_to(400.0) }.sum(whole(3)).value == ten_to(800.0)
  expect Series { first: one, ratio: tall }.sum(whole(2)).value == tall
  expect Series { first: one, ratio: tall.negated() }.sum(whole(2)).value == tall.negated()
  expect Series { first: whole(5), ratio: tall.reciprocal() }.sum(tall).value == whole(5)
}

test "a first term that cancels a tall ratio doesn't cancel its square too" {
  tall = each(Magnitude.tower(3, 400.0), Magnitude.tower(2, 1e18))
  ratio = each(tall, tall.negated())
  series = Series { first: ratio.reciprocal(), ratio }
  expect series.sum(whole(2)).value == one
  expect series.sum(whole(3)).value == ratio
  expect series.sum(whole(4)).value == tall
}

test "a series names a term that's too small, by the end that it's at" {
  ratio = each(2.0, 0.5, 1.0, -1.0, 0.0, -0.5)
  expect series_of(1.0, ratio).sum(whole(each(0, 1, 2, 50))).negligible is none
  expect series_of(1.0, 2.0).sum(whole(60)).negligible == :left
  expect series_of(1.0, 0.5).sum(whole(60)).negligible == :right
  expect series_of(1.0, 1.0).sum(Magnitude(1e20)).negligible == :right

  huge = Magnitude.tower(2, 400.0)
  expect Series { first: huge, ratio: Magnitude(0.5) }.sum(whole(2))
    == Outcome { value: huge, negligible: :right }
  expect Series { first: huge, ratio: whole(each(2, -2)) }.sum(whole(each(3, 4))).negligible
    == :left
}

test "a series' sum that has no answer fails" {
  invalid = each(whole(-1), Magnitude(2.5), ten_to(-400.0))
  expect series_of(1.0, 2.0).sum(invalid) fails :invalid_count
  expect series_of(1.0, each(-1.0, -2.0)).sum(Magnitude(1e20)) fails :sign_unknown
  expect series_of(1.0, 2.0).sum(largest()) fails :too_many_layers
}

test "the sum of no terms is zero, and the sum of one is that term" {
  for_edge_pairs((first, ratio) => {
    expect Series { first, ratio }.sum(zero) == Outcome { value: zero }
    expect Series { first, ratio }.sum(one) == Outcome { value: first }
  })
}
