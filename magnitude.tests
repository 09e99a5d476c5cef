test "a float comes back as it went in" (number: F64) {
  if not number.is_finite() {
    expect Magnitude(number) fails :not_finite
  } else if number.abs() >= F64.smallest_normal() {
    expect Magnitude(number).to_float() == number
  }
}

test "the ends of the normal floats have no layers" {
  number = each(F64.max_value(), -F64.max_value(), F64.smallest_normal())
  expect Magnitude(number).parts().layers == 0
  expect Magnitude(number).to_float() == number
}

test "infinities and NaN are refused" {
  expect Magnitude(each(F64.infinity(), -F64.infinity(), F64.nan())) fails :not_finite
}

test "a subnormal float becomes a reciprocal" {
  expect Magnitude(-1e-310).parts()
    == Parts { sign: -1, is_reciprocal: true, layers: 1, top: 310.0 }
  expect Magnitude(-1e-310).to_float() == -1e-310
  expect Magnitude(5e-324).to_float() == 5e-324
  expect Magnitude(F64.smallest_normal().nextafter(0.0)) < Magnitude(F64.smallest_normal())
}

test "there is only one zero" {
  expect Magnitude(-0.0).parts().top.bits() == 0
  expect Magnitude(-0.0) == zero and zero.negated() == zero
  expect zero.negated().to_float().map(number => number.bits()) == 0
}

test "each layer starts just where the one before it ends" {
  expect max_float == F64.max_value() and min_float == F64.smallest_normal()
  expect F64(10).pow(min_top) > max_float
  expect F64(10).pow(min_top.nextafter(0.0)) <= max_float
  expect F64(10).pow(-min_reciprocal_top) < min_float
  expect F64(10).pow(-min_reciprocal_top.nextafter(0.0)) >= min_float
}

test "a value that no float can hold isn't given as one" {
  expect stack(each(1, 2, -1, -2), 400.0).to_float() is none
}

test "a float is whole if it's its own floor" (number: F64) {
  if is_normal(number) {
    expect Magnitude(number).is_whole() == (number.floor() == number)
  }

  expect not Magnitude(F64(max_exact / 2) - 0.5).is_whole()
}

test "only a whole number whose digits are all known is given as an Int" {
  expect Magnitude.from_int(1 - max_exact).to_int() == 1 - max_exact
  expect Magnitude.from_int(max_exact + 1).to_int() is none
  expect Magnitude(2.5).to_int() is none
  expect stack(1, 400.0).to_int() is none
}

test "values are ordered across layers and signs" {
  positives = [
    stack(-max_layers, max_float),
    stack(-2, 400.0),
    stack(-2, min_top),
    stack(-1, max_float),
    stack(-1, min_reciprocal_top),
    Magnitude(min_float),
    one,
    Magnitude(max_float),
    stack(1, min_top),
    stack(1, max_float),
    stack(2, min_top),
    stack(2, 400.0),
    stack(max_layers, max_float),
  ]

  rising = positives.reversed().map(value => value.negated()) + [zero] + positives
  for i, a in rising {
    for j, b in rising { expect (a < b) == (i < j) and (a == b) == (i == j) }
  }
}

test "neighboring values have neighboring step numbers, even across a layer's edge" {
  (low, high) = each(
    (stack(-3, min_top), stack(-2, max_float)),
    (stack(-2, min_top), stack(-1, max_float)),
    (stack(-1, min_reciprocal_top), Magnitude(min_float)),
    (Magnitude(F64(1).nextafter(0.0)), one),
    (Magnitude(max_float), stack(1, min_top)),
    (stack(1, max_float), stack(2, min_top)),
  )

  expect step_number(high) - step_number(low) == 1
  if not high.is_tiny() { expect size_at(step_number(high)) == high }
}

test "neighboring counts have neighboring ranks, even across a layer's edge" {
  neighbors = [
    (Magnitude.from_int(max_exact - 1), Magnitude.from_int(max_exact)),
    (Magnitude.from_int(max_exact), Magnitude.from_int(max_exact + 2)),
    (Magnitude(max_float), stack(1, min_top)),
    (stack(1, max_float), stack(2, min_top)),
    (stack(max_layers, max_float.nextafter(0.0)), stack(max_layers, max_float)),
  ]

  for (low, high) in neighbors {
    expect count_at(rank_of(low)) == low and count_at(rank_of(low) + 1) == high
  }

  expect rank_of(stack(max_layers, max_float)) == last_rank
}

// A bad guess still gives the right count, so only its speed would show it.
test "the first guess at how many terms fit is within a term of the answer" {
  series = Series { first: Magnitude(0.1), ratio: Magnitude(each(0.999, 1.0, 1.15, 1e10)) }
  count = each(2, 50, 5000)
  guess = rank_of(series.estimate(series.sum(Magnitude.from_int(count)).value))
  expect count - 1 <= guess <= count + 1
}

test "the search finds how many terms fit from any guess" {
  series = Series { first: one, ratio: Magnitude(2) }
  guess = each(i128(0), 1, 9, 10, rank_of(stack(1, min_top)), last_rank)
  expect series.search(Magnitude(1000), guess) == Magnitude(9)
}

fn check_logs(size: F64) {
  expect has_sign_of_log(float_log10(size), size) and has_sign_of_log(float_ln(size), size)
}

test "a float's logarithms are what the proofs assume" (number: F64) {
  if 0.0 < number.abs() <= max_float { check_logs(number.abs()) }
}

test "the logarithms at the ends of the floats, and next to 1, are what the proofs assume" {
  check_logs(each(5e-324, min_float, F64(1).nextafter(0.0), 1.0, F64(1).nextafter(2.0), max_float))
}

test "values on either side of a layer's edge never cancel" {
  var (below, above) = (max_float, min_top)
  for _ in 0..1000 {
    expect sum(stack(1, above), stack(0, max_float).negated()) > zero
    expect sum(stack(1, min_top), stack(0, below).negated()) > zero
    (below, above) = (below.nextafter(0.0), above.nextafter(max_float))
  }

  (below, above) = (min_reciprocal_top, min_float)
  for _ in 0..1000 {
    expect sum(stack(0, above), stack(-1, min_reciprocal_top).negated()) > zero
    expect sum(stack(0, min_float), stack(-1, below).negated()) > zero
    (below, above) = (below.nextafter(max_float), above.nextafter(1.0))
  }
}
