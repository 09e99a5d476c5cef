import magnitude { Magnitude, Series, one, zero }
import random
import ./samples {
  any_positive, is_about, largest, positive_edges, rounds, series_of, ten_to, whole,
}

// Buys one term at a time, in integers.
fn plain_count(first: Int, ratio: Int, limit: Int) -> Int {
  var count = 0, price = first, left = limit
  while price <= left {
    left -= price
    price *= ratio
    count += 1
  }

  count
}

test "whole terms fit as they do when they're bought one at a time" {
  for first in 1..=7 {
    for ratio in 1..=5 {
      series = Series { first: whole(first), ratio: whole(ratio) }
      for limit in 0..=400 {
        expect series.terms_within(whole(limit)) == :terms(whole(plain_count(first, ratio, limit)))
      }
    }
  }
}

test "a buyer whose money is spelled differently from the price isn't refused" {
  (price, money) = each(("300e400", "3e402"), ("150e1000", "1.5e1002"))
  series = Series { first: Magnitude.parse(price), ratio: Magnitude(1.15) }
  expect series.terms_within(Magnitude.parse(money)) == :terms(one)
}

test "a sum's own terms fit it, and the last doesn't fit anything less" {
  series = series_of(each(0.1, 15.0), each(0.99, 1.0, 1.0000001, 1.07, 1.15, 3.0))
  for count in 1..600 {
    total = series.sum(whole(count)).value
    less = Magnitude((total.to_float() else panic("the sum fits a float")).nextafter(0.0))
    expect series.terms_within(total) == :terms(whole(count))
    expect series.terms_within(less) == :terms(whole(count - 1))
  }
}

test "from 2^53 on, terms fit by their rounded sum, though the true one is over the limit" {
  (threes, count) = (series_of(3.0, 1.0), whole(3_002_399_751_580_331))
  expect threes.terms_within(whole(1 << 53)) == :terms(count)
  expect threes.sum(count).value == whole(1 << 53)
}

test "all of a series fits if its sum never passes the limit" {
  expect series_of(1.0, 0.5).terms_within(whole(2)) == :all
  expect series_of(1.0, 0.5).terms_within(Magnitude(1.99)) == :terms(whole(7))
  expect series_of(0.0, 3.0).terms_within(zero) == :all
  expect series_of(5.0, 0.0).terms_within(whole(5)) == :all
  expect series_of(5.0, 0.0).terms_within(whole(4)) == :terms(zero)
}

test "a limit, and the count of terms that fit it, can be beyond floats" {
  expect series_of(10.0, 1.15).terms_within(ten_to(1000.0)) == :terms(whole(16445))
  expect series_of(1.0, 1.0).terms_within(largest()) == :terms(largest())
  expect series_of(1.0, 2.0).terms_within(Magnitude.tower(2, 400.0)) is :terms(count)
    and is_about(count, 1, 400.521390227654325)
}

test "terms that are lost in rounding don't fit a limit for free" {
  tall = Magnitude.tower(3, 400.0)
  expect Series { first: tall, ratio: each(Magnitude(0.5), one, whole(2)) }.terms_within(tall)
    == :terms(one)

  expect Series { first: one, ratio: tall }.terms_within(tall) == :terms(whole(2))

  // The top float moves in steps of 128 here, so every count from 213 to 637 has this sum.
  coarse = Series { first: ten_to(1e18), ratio: whole(2) }
  expect coarse.terms_within(ten_to(1e18 + 128.0)) == :terms(whole(425))
}

test "a tall third term doesn't fit a small limit, though the second term is 1" {
  tall = Magnitude.tower(3, 400.0)
  expect Series { first: tall.reciprocal(), ratio: tall }.terms_within(whole(100))
    == :terms(whole(2))
}

test "terms_within refuses negative terms and limits" {
  expect series_of(-1.0, 2.0).terms_within(one) fails :negative_series
  expect series_of(1.0, -2.0).terms_within(one) fails :negative_series
  expect series_of(1.0, 2.0).terms_within(whole(-1)) fails :negative_series
}

fn check_fit(series: Series, limit: Magnitude) {
  :terms(count) = series.terms_within(limit) else {
    for count in [one, whole(2), whole(64), whole(65), Magnitude(1e15), largest()] {
      expect series.sum(count).value <= limit
    }

    return
  }

  total = series.sum(count).value
  expect total <= limit
  if total < limit and count.to_int() is some(number) {
    expect series.sum(whole(number + 1)).value > limit
  }
}

test "with edge cases, terms_within gives terms that fit, and another one wouldn't" {
  values = positive_edges() + [zero]
  for first in values {
    for ratio in values {
      for limit in values { check_fit(Series { first, ratio }, limit) }
    }
  }
}

test "with random values, terms_within gives terms that fit, and another one wouldn't" (seed: Int) {
  var rng = random.new(seed)
  for _ in 0..rounds {
    series = Series { first: any_positive(edit rng), ratio: any_positive(edit rng) }
    check_fit(series, any_positive(edit rng))
    check_fit(series, series.sum(whole(rng.below(200))).value)
  }
}
