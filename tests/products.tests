import magnitude { Magnitude, Outcome, one, zero }
import ./samples {
  ExactInt, for_edge_pairs, for_pairs, inverse_tower, is_about, largest, ten_to, whole,
}

test "products of whole numbers are exact while they fit" (a: ExactInt, shrink: u32) {
  if a == 0 { return }

  // The largest factor that fits is the one that's most likely to be rounded.
  b = (1 << 53) / a / (Int(shrink) + 1)
  expect whole(a).mul(whole(b)) == Outcome { value: whole(a * b) }
  expect whole(a * b).div(whole(a)) == Outcome { value: whole(b) }
}

test "a product carries on past both ends of the floats" {
  expect Magnitude(1e200).mul(Magnitude(-1e200)).value == ten_to(400.0).negated()
  expect Magnitude(1e-200).div(Magnitude(1e200)).value == ten_to(-400.0)
  expect is_about(ten_to(1000.0).mul(whole(3)).value, 1, 1000.47712125471966)
  expect is_about(ten_to(1e308).mul(ten_to(1e308)).value, 2, 308.301029995663981)
  expect is_about(ten_to(-1e308).div(ten_to(1e308)).value, -2, 308.301029995663981)

  two_layers = Magnitude.tower(2, 1000.0)
  expect is_about(two_layers.div(Magnitude.tower(2, 999.0)).value, 2, 999.954242509439325)
}

test "a product comes back to the floats" {
  expect ten_to(400.0).mul(ten_to(-398.0)).value == whole(100)
  expect ten_to(400.0).div(Magnitude(1e300)).value == Magnitude(1e100)
  expect largest().mul(largest().reciprocal()) == Outcome { value: one }
}

test "a reciprocal keeps its layers and its top" {
  layers = each(1, 2, 3, 1000)
  expect Magnitude.tower(layers, 400.5).reciprocal() == inverse_tower(layers, 400.5)
  expect inverse_tower(layers, 400.5).reciprocal() == Magnitude.tower(layers, 400.5)
}

test "nothing is divided by zero" {
  expect each(zero, one, largest()).div(zero) fails :division_by_zero
  expect zero.reciprocal() fails :division_by_zero
}

test "a factor that's too small is named, and its sign still counts" {
  huge = Magnitude.tower(2, 400.0)
  expect huge.mul(whole(-1000)) == Outcome { value: huge.negated(), negligible: :right }
  expect ten_to(1000.0).mul(huge) == Outcome { value: huge, negligible: :left }
  expect huge.div(whole(7)) == Outcome { value: huge, negligible: :right }
  expect whole(7).div(huge) == Outcome { value: huge.reciprocal(), negligible: :left }
  expect huge.mul(huge).negligible is none
  expect largest().mul(largest()) == Outcome { value: largest(), negligible: :right }
}

fn check_product(a: Magnitude, b: Magnitude) {
  product = a.mul(b).value
  expect product == b.mul(a).value
  expect product.sign == a.sign * b.sign
  expect if b.abs() >= one { product.abs() >= a.abs() } else { product.abs() <= a.abs() }
  expect a.mul(one) == Outcome { value: a } and a.div(one) == Outcome { value: a }
  if b == zero { return }

  quotient = a.div(b).value
  expect quotient.sign == a.sign * b.sign
  expect if b.abs() >= one { quotient.abs() <= a.abs() } else { quotient.abs() >= a.abs() }
  expect if a.abs() >= b.abs() { quotient.abs() >= one } else { quotient.abs() <= one }
  expect b.div(b) == Outcome { value: one }
}

test "products of edge cases keep the laws of arithmetic" { for_edge_pairs(check_product) }

test "random products keep the laws of arithmetic" (seed: Int) { for_pairs(seed, check_product) }
