import big { Integer }
import magnitude { Magnitude, Outcome, one, zero }
import ./exact { agrees }
import ./samples { for_edge_pairs, for_pairs, is_about, largest, ten_to, whole }

test "whole powers agree with big integers" {
  for base in -30..=30 {
    for exponent in List.filled_by(55, i => i) + [215, 1023, 1024, 1025, 3000] {
      power = whole(base).pow(whole(exponent))
      expect agrees(power.value, Integer.from_int(base).pow(exponent))
      expect power.negligible is none
    }
  }
}

test "powers climb and descend the layers" {
  // 3^3^3^3 is 10^3638334640024.0996…, and the next one has 3^3^3^3 * log10(3) as its exponent.
  four_threes = whole(3).pow(whole(3).pow(whole(27)).value).value
  expect is_about(four_threes, 1, 3638334640024.09969)
  expect is_about(whole(3).pow(four_threes).value, 2, 3638334640023.77831)
  expect is_about(Magnitude(0.5).pow(ten_to(400.0)).value, -2, 399.478609772345675)
  expect ten_to(400.0).pow(Magnitude(-0.5)).value == Magnitude(1e-200)
  expect Magnitude.tower(2, 400.0).pow(ten_to(-399.0)).value == Magnitude(1e10)
}

test "a power that has no answer fails" {
  expect zero.pow(whole(-1)) fails :division_by_zero
  expect whole(-8).pow(each(Magnitude(0.5), ten_to(-400.0))) fails :not_real
  expect whole(-1).pow(each(whole(1 << 53), ten_to(400.0))) fails :sign_unknown
  expect whole(-1).pow(whole((1 << 53) - 1)).value == whole(-1)
  expect whole(2).pow(largest()) fails :too_many_layers
}

test "a power names a base or an exponent that's too small" {
  tall = Magnitude.tower(3, 400.0)
  expect tall.pow(whole(2)) == Outcome { value: tall, negligible: :right }
  expect tall.pow(whole(-2)) == Outcome { value: tall.reciprocal(), negligible: :right }
  expect whole(2).pow(tall) == Outcome { value: tall.exp10().value, negligible: :left }
  expect whole(2).pow(Magnitude(1e-30)) == Outcome { value: one, negligible: :right }
  expect ten_to(-400.0).exp() == Outcome { value: one, negligible: :right }
}

test "a power's base is lost even if it's the next float to 10 or 0.1" {
  tall = Magnitude.tower(3, 400.0)
  base = Magnitude(F64(each(10.0, 0.1)).nextafter(each(0.0, 20.0)))
  expect base.pow(tall).negligible == :left
}

test "a power that fits a float doesn't name its base, though 10 would give the same" {
  exponent = Magnitude(0.001)
  expect Magnitude(10.000000000000002).pow(exponent)
    == Outcome { value: whole(10).pow(exponent).value }
}

test "a power doesn't name an operand that's meant to change nothing" {
  tall = Magnitude.tower(3, 400.0)
  expect tall.pow(each(zero, one, whole(-1))).negligible is none
  expect each(zero, one, whole(10), Magnitude(0.1)).pow(tall).negligible is none
  expect zero.exp() == Outcome { value: one }
}

test "exp carries on past the floats" {
  expect is_about(one.exp().value, 0, 2.71828182845904524)
  expect is_about(whole(1000).exp().value, 1, 434.294481903251828)
  expect is_about(whole(-1000).exp().value, -1, 434.294481903251828)
  expect is_about(ten_to(400.0).exp().value, 2, 399.637784311300537)
}

fn check_power(signed_base: Magnitude, exponent: Magnitude) {
  base = signed_base.abs()
  if base == zero or base == one { return }
  if exponent.abs() == largest() {
    expect base.pow(exponent) fails :too_many_layers
    return
  }

  power = base.pow(exponent).value
  expect power > zero
  expect if (base > one) == (exponent > zero) { power >= one } else { power <= one }
  expect if (base > one) == (exponent > one) { power >= base } else { power <= base }
  expect base.pow(one) == Outcome { value: base }

  log = power.log(base).value
  expect log.sign == exponent.sign or power == one
}

test "powers of edge cases keep the laws of arithmetic" { for_edge_pairs(check_power) }

test "random powers keep the laws of arithmetic" (seed: Int) { for_pairs(seed, check_power) }
