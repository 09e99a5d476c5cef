// Series that start with whole terms, where the ratio is taken as it's written.
import big { Integer }
import magnitude { Magnitude, Outcome, Series, one, zero }
import random { Rng }
import ./exact { agrees }
import ./samples { largest, rounds, series_of, whole }

// A series whose ratio is digits / 10^places.
type Written { first: Int, digits: Int, places: Int }

fn Written.series(self) -> Series {
  Series { first: whole(@first), ratio: Magnitude.parse("{@digits}e-{@places}") }
}

// The true sums of 1, 2, 3 … terms, for as long as the terms are whole, up to `most` of them.
fn Written.true_sums(self, most: Int = 60) -> List<Integer> {
  scale = Integer.from_int(10).pow(@places)
  var term = Integer.from_int(@first)
  var sums: List<Integer> = [term]
  while sums.size < most {
    division = term.mul_int(@digits).div_rem_truncated(scale) else panic("the scale isn't 0")
    if not division.remainder.is_zero() { break }

    term = division.quotient
    sums.push(sums[sums.size - 1].add(term))
  }

  sums
}

fn under_exact(number: Integer) -> Int? {
  small = try number.to_int()
  if -(1 << 53) < small < 1 << 53 { small } else { none }
}

// Draws a first term that the ratio's denominator goes into many times. Half are as large as they
// can be, so that their sums are near 2^53, where a rounding error is a whole unit.
fn with_any_first(edit rng: Rng, digits: Int, places: Int) -> Written {
  scale = Int(10).pow(places)
  denominator = scale / scale.gcd(digits.abs())
  var power = 1
  while 1 < denominator <= ((1 << 53) - 1) / power and rng.chance(0.97) { power *= denominator }

  most = ((1 << 53) - 1) / power
  first = power * rng.between(1, if rng.chance(0.5) { most } else { min(most, 9) })
  Written { first, digits, places }
}

// Calls `check` with series whose first term and ratio are positive. A ratio has at most 15 digits,
// so they're its float's shortest.
fn for_series(seed: Int, check: fn(Written) fails magnitude.Problem) {
  var rng = random.new(seed)
  for _ in 0..rounds {
    places = rng.between(1, 3)
    digits = rng.between(1, 4 * Int(10).pow(places))
    check(with_any_first(edit rng, digits, places))

    long = rng.between(1, Int(10).pow(rng.between(1, 15)))
    check(with_any_first(edit rng, long, rng.between(0, 18)))

    // These can shrink all the way to 1, after which the terms are as small as rounding errors.
    simple = Int(if rng.chance(0.5) { 2 } else { 5 }).pow(rng.below(5))
    check(with_any_first(edit rng, simple, rng.between(1, 4)))
  }
}

test "terms that are whole with the ratio as it's written have an exact sum" {
  expect series_of(100.0, 1.07).sum(whole(2)).value == whole(207)
  expect series_of(100.0, 1.1).sum(whole(3)).value == whole(331)
  expect series_of(400.0, 1.15).sum(whole(3)).value == whole(1389)
  expect series_of(10_000.0, 0.9).sum(whole(5)).value == whole(40_951)
}

test "an alternating sum under 2^53 is exact, though its last term is over 2^53" {
  expect series_of(F64(1 << 51), -1.125).sum(whole(18)).value == whole(-7_769_425_693_383_361)
}

test "the terms 4 and -3 sum to exactly 1, though their ratio is a fraction" {
  expect series_of(4.0, -0.75).sum(whole(2)) == Outcome { value: one }
}

test "with a whole ratio, a series' sums agree with big integers" {
  first = each(1, -3, 1_000_003)
  for ratio in [-94_906_265, -10, -3, -2, -1, 0, 1, 2, 3, 7, 10, 94_906_265] {
    written = Written { first, digits: ratio, places: 0 }
    series = written.series()
    expect series.sum(zero).value == zero
    for at, exact in written.true_sums(400) {
      expect agrees(series.sum(whole(at + 1)).value, exact)
    }
  }
}

test "whole terms have an exact sum to 2^53, if their ratio's denominator is a power of two" {
  places = each(1, 2, 3, 4, 7)
  denominator = 1 << places
  for numerator in -3 * denominator..=3 * denominator {
    for twos in 0..=50 {
      for first in [1 << twos, -7 << twos] {
        written = Written { first, digits: numerator * Int(5).pow(places), places }
        series = written.series()
        for at, exact in written.true_sums() {
          if exact.to_int() is some(total) and total.abs() <= 1 << 53 {
            expect series.sum(whole(at + 1)).value == whole(total)
          }
        }
      }
    }
  }
}

test "whole terms have an exact sum under 2^53, with any ratio as it's written" (seed: Int) {
  for_series(seed, positive => {
    for (first_sign, ratio_sign) in [(1, 1), (1, -1), (-1, 1), (-1, -1)] {
      written = Written {
        ..positive,
        first: first_sign * positive.first,
        digits: ratio_sign * positive.digits,
      }

      for at, exact in written.true_sums() {
        total = under_exact(exact) else continue
        expect written.series().sum(whole(at + 1)).value == whole(total)
      }
    }
  })
}

test "a buyer with exactly enough isn't refused" {
  expect series_of(100.0, 1.07).terms_within(whole(207)) == :terms(whole(2))
  expect series_of(100.0, 1.07).terms_within(whole(206)) == :terms(one)
  expect series_of(100.0, 1.1).terms_within(whole(331)) == :terms(whole(3))
  expect series_of(100.0, 1.1).terms_within(whole(330)) == :terms(whole(2))
  expect series_of(10_000.0, 0.9).terms_within(whole(40_951)) == :terms(whole(5))
}

test "the longest run of whole terms has an exact sum, and fits just that limit" {
  (halving, total) = (series_of(F64(1 << 52), 0.5), (1 << 53) - 1)
  expect halving.sum(whole(53)).value == whole(total)
  expect halving.terms_within(whole(total)) == :terms(whole(53))
  expect halving.terms_within(whole(total - 1)) == :terms(whole(52))
}

test "the fractions after a series' whole terms only fit a larger limit" {
  expect series_of(1024.0, 0.5).terms_within(whole(2047)) == :terms(whole(11))
  expect series_of(1024.0, 0.5).terms_within(whole(2048)) == :all
}

test "exactly enough money buys all of the whole prices, and 1 less doesn't" (seed: Int) {
  for_series(seed, written => {
    series = written.series()
    for at, exact in written.true_sums() {
      total = under_exact(exact) else break
      expect series.terms_within(whole(total - 1)) == :terms(whole(at))

      // It can only buy more if the next price is lost in rounding.
      if series.terms_within(whole(total)) != :terms(whole(at + 1)) {
        expect series.sum(whole(at + 2)).value == whole(total)
        expect series.terms_within(whole(total)) is not :terms(count) or count > whole(at + 1)
      }
    }
  })
}

test "a sum is exact while its terms are whole, and rounded after that" {
  expect series_of(1e15, 1e-15).sum(whole(2)).value == whole(1_000_000_000_000_001)
  expect series_of(1e15, 1e-15).sum(whole(3)).value == Magnitude(1000000000000001.1)
}

test "a positive term never lowers a sum, where the terms stop being whole" (seed: Int) {
  for_series(seed, written => {
    counts = List.filled_by(written.true_sums().size + 4, i => whole(i)) + [whole(1000)]
    endless = if written.series().ratio < whole(1) { largest() } else { whole(2000) }
    expect (counts + [endless]).map(count => written.series().sum(count).value).is_sorted()
  })
}
