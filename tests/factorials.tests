import big { Integer }
import magnitude { Magnitude, Outcome, one }
import random
import ./exact { agrees }
import ./samples { any_positive, is_about, largest, rounds, ten_to, whole }

test "factorials agree with big integers" {
  var exact = Integer.from_int(1)
  for n in 0..=1000 {
    if n > 0 { exact = exact.mul_int(n) }
    factorial = whole(n).factorial()
    expect agrees(factorial.value, exact) and factorial.negligible is none

    // One that a float can hold is the nearest float.
    expect factorial.value.to_float() == exact.to_float()
  }
}

test "large factorials agree with Stirling's formula, worked to more digits" {
  expect is_about(whole(1_000_000).factorial().value, 1, 5565708.91718671852)
  expect is_about(Magnitude(1e100).factorial().value, 1, 9.95657055180967482e101)
  expect is_about(Magnitude(2e305).factorial().value, 1, 6.09733471027521459e307)
  expect is_about(Magnitude(3e305).factorial().value, 1, 9.15128480318449232e307)
  expect is_about(ten_to(1000.0).factorial().value, 2, 1002.99981134733462)
  expect Magnitude.tower(5, 400.0).factorial().value == Magnitude.tower(6, 400.0)
}

test "a fraction's factorial comes from the gamma function" {
  expect is_about(Magnitude(0.5).factorial().value, 0, 0.886226925452758014)
}

test "the factorial of a fraction just under a power of two keeps its digits" {
  expect is_about(Magnitude(127.99715292326967).factorial().value, 0, 3.80325894261187982e215)
}

test "a fraction's factorial is that fraction times the one before" {
  // Sevenths use all of a float's bits, and taking 1 away from them is exact.
  for sevenths in 7..2100 {
    n = Magnitude(F64(sevenths) / 7.0)
    expected = n.mul(n.sub(one).value.factorial().value).value.parts()
    expect is_about(n.factorial().value, expected.layers, expected.top)
  }
}

test "a number that's too small to move the factorial from 1 is reported" {
  expect ten_to(each(-20.0, -400.0)).factorial() == Outcome { value: one, negligible: :left }
}

test "a factorial that has no answer fails" {
  expect each(whole(-1), Magnitude(-0.5)).factorial() fails :negative_factorial
  expect largest().factorial() fails :too_many_layers
}

test "a factorial lies between 2^n and n^n" (seed: Int) {
  var rng = random.new(seed)
  for _ in 0..rounds {
    n = any_positive(edit rng).add(whole(4)).value
    expect whole(2).pow(n).value <= n.factorial().value <= n.pow(n).value
  }
}
