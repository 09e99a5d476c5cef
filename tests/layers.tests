import magnitude { Magnitude, Outcome, one, zero }
import random
import ./samples { any_nonzero, edges, inverse_tower, is_about, largest, rounds, ten_to, whole }

test "a whole power of ten is the float that its literal gives" {
  for exponent in -307..=308 {
    power = whole(exponent).exp10().value
    expect power.to_float() == "1e{exponent}".to_float()
    expect power.log10() == whole(exponent)
  }
}

test "a tower has one form, however it's built" {
  expect Magnitude.tower(0, -2.5) == Magnitude(-2.5)
  expect Magnitude.tower(2, 2.0) == Magnitude(1e100)
  expect Magnitude.tower(3, 2.0) == ten_to(1e100)
  expect Magnitude.tower(5, 0.0) == Magnitude.tower(4, 1.0)
  expect Magnitude.tower(2, -400.0) == one
  expect is_about(Magnitude.tower(1_000_000_000_000, 10.0), 999_999_999_999, 1e10)
}

test "ten to a negative exponent beyond floats is held as a reciprocal" {
  expect is_about(ten_to(-400.0), -1, 400.0)
  expect is_about(ten_to(400.0).negated().exp10().value, -2, 400.0)
  expect inverse_tower(3, 400.0).log10() == Magnitude.tower(2, 400.0).negated()
}

test "exp10 names an exponent that's too small to move the result from 1" {
  expect ten_to(each(-20.0, -400.0)).exp10() == Outcome { value: one, negligible: :right }
  expect zero.exp10() == Outcome { value: one }
  expect Magnitude(1e-15).exp10().negligible is none
}

test "the count of layers never wraps" {
  expect largest().exp10() fails :too_many_layers
  expect largest().negated().exp10() fails :too_many_layers
  expect Magnitude.tower(Int.max_value(), 400.0).parts().layers == Int.max_value()
}

test "zero and negative numbers have no logarithm" {
  expect each(zero, whole(-1), ten_to(400.0).negated()).log10() fails :logarithm_undefined
}

test "the edge cases are in rising order" {
  values = edges()
  for i in 1..values.size { expect values[i - 1] < values[i] }
}

test "raising ten and taking logarithms never reverse an order" (seed: Int) {
  var rng = random.new(seed)
  for _ in 0..rounds {
    a = any_nonzero(edit rng)
    b = any_nonzero(edit rng)
    (low, high) = (min(a, b), max(a, b))
    expect low.exp10().value <= high.exp10().value
    if low > zero { expect low.log10() <= high.log10() }
  }
}
