import big { Integer }
import magnitude { Magnitude, Outcome, one, zero }
import random
import ./exact { agrees }
import ./samples { any_amount, for_edge_pairs, for_pairs, is_about, largest, rounds, ten_to, whole }

test "whole powers agree with big integers" {
  for base in -30..=30 {
    for exponent in List.filled_by(55, i => i) + [215, 1023, 1024, 1025, 3000] {
      power = whole(base).pow(whole(exponent))
      expect agrees(power.value, Integer.from_int(base).pow(exponent))
      expect power.negligible is none
    }
  }
}

test "powers climb and descend the layers" {
  // 3^3^3^3 is 10^3638334640024.0996…, and the next one has 3^3^3^3 * log10(3) as its exponent.
  four_threes = whole(3).pow(whole(3).pow(whole(27)).value).value
  expect is_about(four_threes, 1, 3638334640024.09969)
  expect is_about(whole(3).pow(four_threes).value, 2, 3638334640023.77831)
  expect is_about(Magnitude(0.5).pow(ten_to(400.0)).value, -2, 399.478609772345675)
  expect ten_to(400.0).pow(Magnitude(-0.5)).value == Magnitude(1e-200)
  expect Magnitude.tower(2, 400.0).pow(ten_to(-399.0)).value == Magnitude(1e10)
}

test "a power that has no answer fails" {
  expect zero.pow(whole(-1)) fails :division_by_zero
  expect whole(-8).pow(each(Magnitude(0.5), ten_to(-400.0))) fails :not_real
  expect whole(-1).pow(each(whole(1 << 53), ten_to(400.0))) fails :sign_unknown
  expect whole(-1).pow(whole((1 << 53) - 1)).value == whole(-1)
  expect whole(2).pow(largest()) fails :too_many_layers
}

test "a base or an exponent that's too small is named" {
  tall = Magnitude.tower(3, 400.0)
  expect tall.pow(whole(2)) == Outcome { value: tall, negligible: :right }
  expect tall.pow(whole(-2)) == Outcome { value: tall.reciprocal(), negligible: :right }
  expect whole(2).pow(tall) == Outcome { value: tall.exp10().value, negligible: :left }
  expect whole(2).pow(Magnitude(1e-30)) == Outcome { value: one, negligible: :right }
  expect ten_to(-400.0).exp() == Outcome { value: one, negligible: :right }
  expect tall.log(whole(2)) == Outcome { value: tall.log10(), negligible: :right }
}

test "a base is lost even if it's the next float to 10 or 0.1" {
  tall = Magnitude.tower(3, 400.0)
  base = Magnitude(F64(each(10.0, 0.1)).nextafter(each(0.0, 20.0)))
  expect base.pow(tall).negligible == :left
  expect tall.log(base).negligible == :right
  expect base.log(tall).negligible == :left
}

test "an operand that's meant to change nothing isn't called negligible" {
  tall = Magnitude.tower(3, 400.0)
  expect tall.pow(each(zero, one, whole(-1))).negligible is none
  expect each(zero, one, whole(10), Magnitude(0.1)).pow(tall).negligible is none
  expect tall.log(each(whole(10), Magnitude(0.1))).negligible is none
  expect zero.exp() == Outcome { value: one }
}

test "exp and ln carry on past the floats" {
  expect is_about(one.exp().value, 0, 2.71828182845904524)
  expect is_about(whole(1000).exp().value, 1, 434.294481903251828)
  expect is_about(whole(-1000).exp().value, -1, 434.294481903251828)
  expect is_about(ten_to(400.0).exp().value, 2, 399.637784311300537)
  expect is_about(whole(2).ln(), 0, 0.693147180559945309)
  expect is_about(ten_to(-1000.0).ln(), 0, -2302.58509299404568)
  expect is_about(Magnitude.tower(2, 400.0).ln(), 1, 400.362215688699463)
}

test "the logarithm of a whole power is whole" {
  for base in 2..=30 {
    for exponent in -100..=100 {
      power = whole(base).pow(whole(exponent)).value
      expect power.log(whole(base)) == Outcome { value: whole(exponent) }
    }
  }
}

test "so is that of a whole power beyond floats" {
  (base_text, exponent) =
    each(("2", 1701), ("2", -1701), ("5", 443), ("3", 675), ("1.15", 5165), ("3e400", 11))

  base = Magnitude.parse(base_text)
  expect base.pow(whole(exponent)).value.log(base) == Outcome { value: whole(exponent) }
}

test "so is that of a power that's read from its true digits" {
  (base, exponent) = each((2, 1701), (42, 51), (457, 6))
  power = Magnitude.parse(Integer.from_int(base).pow(exponent).decimal())
  expect power.log(whole(base)).value == whole(exponent)
  expect Magnitude(3.5662749213375197e44).log(Magnitude(1.15)).value == whole(734)
}

test "it's whole if the true logarithm is close enough, though the rounded one isn't" {
  expect Magnitude(0.9962068322541983).log(Magnitude(0.9998)).value == whole(19)
}

test "or if the rounded one is, for a power that pow gives" {
  expect Magnitude(1.0001).pow(whole(12)).value.log(Magnitude(1.0001)).value == whole(12)
}

test "if two powers round to the number, it's the nearer exponent" {
  base = Magnitude(F64(1).nextafter(0.0))
  power = base.pow(whole(-82_266_136_797_127)).value
  expect power == base.pow(whole(-82_266_136_797_128)).value
  expect power.log(base).value == whole(-82_266_136_797_128)
}

test "a number that's only near a whole power keeps its logarithm" {
  expect whole((1 << 45) - 1).log(whole(2)).value < whole(45)
  expect Magnitude(1.00020001).log(Magnitude(1.0001)).value == Magnitude(1.9999999999993925)
}

test "so does any that's three steps from one, in the top float" (seed: Int) {
  var rng = random.new(seed)
  for _ in 0..rounds {
    base = Magnitude(1.5 + 1000.0 * rng.float())
    power = base.pow(any_amount(edit rng, 1e12)).value.parts()
    for bits in [power.top.bits() - 3, power.top.bits() + 3] {
      value = Magnitude.tower(power.layers, F64.from_bits(bits))
      expect value.log(base).value == value.log10().div(base.log10()).value
    }
  }
}

test "a logarithm that's too large to have a fraction isn't corrected" {
  (value, base) = (Magnitude.tower(2, 308.25711828567876), ten_to(631.3335363640183))
  expect value.log(base).value == value.log10().div(base.log10()).value
}

test "a logarithm to a base near 1 keeps its fraction" {
  log = Magnitude(1.0000000021653952).log(Magnitude(1.0000000000000002))
  expect is_about(log.value, 0, 9752072.98944145508)
}

test "a logarithm can have any positive base but 1" {
  expect is_about(whole(10).log(whole(2)).value, 0, 3.32192809488736235)
  expect ten_to(1000.0).log(ten_to(-500.0)).value == whole(-2)
  expect whole(5).log(each(zero, one, whole(-2))) fails :logarithm_undefined
  expect each(zero, whole(-2)).log(whole(5)) fails :logarithm_undefined
  expect each(zero, whole(-2)).ln() fails :logarithm_undefined
}

fn check_power(signed_base: Magnitude, exponent: Magnitude) {
  base = signed_base.abs()
  if base == zero or base == one { return }
  if exponent.abs() == largest() {
    expect base.pow(exponent) fails :too_many_layers
    return
  }

  power = base.pow(exponent).value
  expect power > zero
  expect if (base > one) == (exponent > zero) { power >= one } else { power <= one }
  expect if (base > one) == (exponent > one) { power >= base } else { power <= base }
  expect base.pow(one) == Outcome { value: base }

  log = power.log(base).value
  expect log.sign == exponent.sign or power == one
}

test "powers of edge cases keep the laws of arithmetic" { for_edge_pairs(check_power) }

test "random powers keep the laws of arithmetic" (seed: Int) { for_pairs(seed, check_power) }
