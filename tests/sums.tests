import magnitude { Magnitude, Outcome, one, zero }
import ./samples { ExactInt, for_edge_pairs, for_pairs, inverse_tower, is_about, ten_to, whole }

test "sums of whole numbers are exact while they fit" (a: ExactInt, b: ExactInt) {
  if (a + b).abs() <= 1 << 53 {
    expect whole(a).add(whole(b)) == Outcome { value: whole(a + b) }
  }

  if (a - b).abs() <= 1 << 53 {
    expect whole(a).sub(whole(b)) == Outcome { value: whole(a - b) }
  }
}

test "a sum carries on past both ends of the floats" {
  expect is_about(Magnitude(1e308).add(Magnitude(1e308)).value, 1, 308.301029995663981)
  expect is_about(Magnitude(3e-308).sub(Magnitude(2.9e-308)).value, -1, 309.0)
  expect is_about(ten_to(1000.0).add(ten_to(999.0)).value, 1, 1000.04139268515823)
  expect is_about(ten_to(999.0).sub(ten_to(1000.0)).value, 1, -999.954242509439325)
  expect is_about(ten_to(-1000.0).add(ten_to(-1000.0)).value, -1, 999.698970004336019)
}

test "neighbors beyond floats have an accurate difference" {
  next = ten_to(F64(400).nextafter(500.0))
  expect is_about(next.sub(ten_to(400.0)).value, 1, 387.116895879484319)
}

test "a sum that only just overflows a float keeps its nearest value" {
  largest_float = Magnitude(F64.max_value())
  expect largest_float.add(Magnitude(1e292)) == Outcome { value: largest_float, negligible: :right }
  expect largest_float.add(Magnitude(1e296)).value.parts().layers == 1
}

test "a sum can mix a float with a value beyond floats" {
  expect is_about(ten_to(309.0).add(Magnitude(1e308)).value, 1, 309.041392685158225)
  expect is_about(Magnitude(1e-307).add(ten_to(-309.0)).value, 0, 1.01e-307)
  expect is_about(Magnitude(1e-307).sub(ten_to(-309.0)).value, 0, 0.99e-307)
}

test "a sum or a difference names an operand that's too small" {
  expect whole(1 << 53).add(one) == Outcome { value: whole(1 << 53), negligible: :right }
  expect one.add(ten_to(400.0)) == Outcome { value: ten_to(400.0), negligible: :left }
  expect one.sub(ten_to(400.0)) == Outcome { value: ten_to(400.0).negated(), negligible: :left }
  expect one.sub(inverse_tower(3, 400.0)) == Outcome { value: one, negligible: :right }
  expect ten_to(1000.0).add(ten_to(980.0)).negligible == :right
  expect ten_to(1000.0).add(ten_to(990.0)).negligible is none
}

test "doubling counts for as long as the top can show it" {
  top = F64(10).powi(each(3..22))
  expect ten_to(top).add(ten_to(top)).value == ten_to(top + 0.301029995663981195)
}

test "doubling is lost on a large enough value" {
  huge = each(ten_to(1e18), Magnitude.tower(2, 400.0))
  expect huge.add(huge) == Outcome { value: huge, negligible: :right }
}

fn check_sum(a: Magnitude, b: Magnitude) {
  total = a.add(b).value
  expect total == b.add(a).value
  expect total.negated() == a.negated().sub(b).value
  expect if b >= zero { total >= a } else { total <= a }
  if b == zero { expect a.add(b) == Outcome { value: a } }

  // Subtraction and comparison never disagree.
  expect a.sub(b).value.sign == if a > b { 1 } else if a < b { -1 } else { 0 }
}

test "sums of edge cases keep the laws of arithmetic" { for_edge_pairs(check_sum) }

test "random sums keep the laws of arithmetic" (seed: Int) { for_pairs(seed, check_sum) }
