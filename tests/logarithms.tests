import big { Integer }
import magnitude { Magnitude, Outcome, one, zero }
import random
import ./samples { any_amount, is_about, rounds, ten_to, whole }

test "a logarithm can have any positive base but 1" {
  expect is_about(whole(10).log(whole(2)).value, 0, 3.32192809488736235)
  expect ten_to(1000.0).log(ten_to(-500.0)).value == whole(-2)
  expect whole(5).log(each(zero, one, whole(-2))) fails :logarithm_undefined
  expect each(zero, whole(-2)).log(whole(5)) fails :logarithm_undefined
  expect each(zero, whole(-2)).ln() fails :logarithm_undefined
}

test "ln carries on past the floats" {
  expect is_about(whole(2).ln(), 0, 0.693147180559945309)
  expect is_about(ten_to(-1000.0).ln(), 0, -2302.58509299404568)
  expect is_about(Magnitude.tower(2, 400.0).ln(), 1, 400.362215688699463)
}

test "a logarithm names a lost operand, even if it's the next float to 10 or 0.1" {
  tall = Magnitude.tower(3, 400.0)
  expect tall.log(whole(2)) == Outcome { value: tall.log10(), negligible: :right }

  nearly_decimal = Magnitude(F64(each(10.0, 0.1)).nextafter(each(0.0, 20.0)))
  expect tall.log(nearly_decimal).negligible == :right
  expect nearly_decimal.log(tall).negligible == :left
}

test "a logarithm doesn't call a base of 10 or 0.1 negligible" {
  expect Magnitude.tower(3, 400.0).log(each(whole(10), Magnitude(0.1))).negligible is none
}

test "the logarithm of a whole power is whole" {
  for base in 2..=30 {
    for exponent in -100..=100 {
      power = whole(base).pow(whole(exponent)).value
      expect power.log(whole(base)) == Outcome { value: whole(exponent) }
    }
  }
}

test "the logarithm of a whole power beyond floats is whole" {
  (base_text, exponent) =
    each(("2", 1701), ("2", -1701), ("5", 443), ("3", 675), ("1.15", 5165), ("3e400", 11))

  base = Magnitude.parse(base_text)
  expect base.pow(whole(exponent)).value.log(base) == Outcome { value: whole(exponent) }
}

test "the logarithm of a whole power that's read from its true digits is whole" {
  (base, exponent) = each((2, 1701), (42, 51), (457, 6))
  power = Magnitude.parse(Integer.from_int(base).pow(exponent).decimal())
  expect power.log(whole(base)).value == whole(exponent)
  expect Magnitude(3.5662749213375197e44).log(Magnitude(1.15)).value == whole(734)
}

test "a power's logarithm is whole if the true one is close enough, though the rounded one isn't" {
  expect Magnitude(0.9962068322541983).log(Magnitude(0.9998)).value == whole(19)
}

test "the logarithm of what pow gives is whole if only the rounded one is close enough" {
  expect Magnitude(1.0001).pow(whole(12)).value.log(Magnitude(1.0001)).value == whole(12)
}

test "if two powers round to one number, its logarithm is the nearer exponent" {
  base = Magnitude(F64(1).nextafter(0.0))
  power = base.pow(whole(-82_266_136_797_127)).value
  expect power == base.pow(whole(-82_266_136_797_128)).value
  expect power.log(base).value == whole(-82_266_136_797_128)
}

test "a logarithm is made whole two steps either side of a power, and not three" {
  (text, log) = each(
    ("10^512.0520226244316", 1700.9999999999986),
    ("10^512.0520226244317", 1701.0),
    ("10^512.0520226244322", 1701.0),
    ("10^512.0520226244323", 1701.000000000001),
  )

  expect Magnitude.parse(text).log(whole(2)).value == Magnitude(log)
}

test "a logarithm counts the steps from a power across both ends of the floats" {
  (base, exponent, power, end) = each(
    (1.0873965158377491e44, 7, "10^308.25471555991675", F64.max_value()),
    (1.1904763937942545e-10, 31, "10^-307.6526555685888", F64.smallest_normal()),
  )

  expect Magnitude(base).pow(whole(exponent)).value == Magnitude.parse(power)
  expect Magnitude(end).log(Magnitude(base)).value == whole(exponent)
}

test "a logarithm's base is taken as it's stored, and not as it's written" {
  expect Magnitude(1.331).log(Magnitude(1.1)).value == whole(3)
  expect Magnitude(1.771561).log(Magnitude(1.1)).value == Magnitude(5.999999999999995)
}

test "a number that's only near a whole power keeps its logarithm" {
  expect whole((1 << 45) - 1).log(whole(2)).value < whole(45)
  expect Magnitude(1.00020001).log(Magnitude(1.0001)).value == Magnitude(1.9999999999993925)
}

test "a number that's three steps from a whole power keeps its logarithm" (seed: Int) {
  var rng = random.new(seed)
  for _ in 0..rounds {
    base = Magnitude(1.5 + 1000.0 * rng.float())
    power = base.pow(any_amount(edit rng, 1e12)).value.parts()
    for bits in [power.top.bits() - 3, power.top.bits() + 3] {
      value = Magnitude.tower(power.layers, F64.from_bits(bits))
      expect value.log(base).value == value.log10().div(base.log10()).value
    }
  }
}

test "a logarithm that's too large to have a fraction isn't corrected" {
  (value, base) = (Magnitude.tower(2, 308.25711828567876), ten_to(631.3335363640183))
  expect value.log(base).value == value.log10().div(base.log10()).value
}

test "a logarithm to a base near 1 keeps its fraction" {
  log = Magnitude(1.0000000021653952).log(Magnitude(1.0000000000000002))
  expect is_about(log.value, 0, 9752072.98944145508)
}
