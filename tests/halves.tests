// Rounding a mantissa that's written within the digits that are known, at every size.
import magnitude { Decimals, Digits, Magnitude }
import random { Rng }
import ./samples { rounds, ten_to }

test "a half beyond floats rounds away from zero, in both ways of printing" {
  (half, rounded) = each(
    ("2.5e400", "3e400"),
    ("-2.5e400", "-3e400"),
    ("1.5e1000", "2e1000"),
    ("2.5e-400", "3e-400"),
    ("10^2.5e400", "10^3e400"),
  )

  expect Magnitude.parse(half).format_fixed(0) == rounded
  expect Magnitude.parse(half).format(1) == rounded
}

test "a half beyond floats rounds away from zero if it has decimals, or is a product" {
  expect Magnitude.parse("1.125e400").format_fixed(2) == "1.13e400"
  expect Magnitude.parse("9.995e400").format_fixed(2) == "1.00e401"

  product = Magnitude(2.5).mul(ten_to(400.0)).value
  expect product.format_fixed(0) == "3e400" and product.format(1) == "3e400"
}

test "a value that's just under a half isn't rounded up in print" {
  expect Magnitude.parse("2.49999999999e400").format_fixed(0) == "2e400"
  expect Magnitude.parse("1.46e3638334640024").format_fixed(0) == "1e3638334640024"
  expect Magnitude.parse("2.5e400").format_fixed(11) == "2.50000000000e400"
}

// The digits that printing should keep, and their exponent. One more digit is known.
type Kept { digits: Int, exponent: Int }

fn any_kept(edit rng: Rng) -> Kept {
  exponent_size = rng.between(3, 13)
  lowest = Int(10).pow(exponent_size - 1)
  exponent = rng.between(lowest, 10 * lowest - 1) * if rng.chance(0.5) { 1 } else { -1 }

  // With all nines, rounding up carries into the exponent.
  least = Int(10).pow(rng.below(14 - exponent_size))
  digits = if rng.chance(0.1) { 10 * least - 1 } else { rng.between(least, 10 * least - 1) }
  Kept { digits, exponent }
}

fn Kept.size(self) -> Int { "{@digits}".size }

fn Kept.followed_by(self, digit: Int) -> Text { scientific("{@digits}{digit}", @exponent) }

fn Kept.rounded_up(self) -> Kept {
  next = Kept { ..self, digits: @digits + 1 }
  if next.size() == @size() {
    next
  } else {
    Kept { digits: next.digits / 10, exponent: @exponent + 1 }
  }
}

fn scientific(digits: Str, exponent: Int) -> Text {
  point = if digits.size > 1 { "." } else { "" }
  "{digits[..1]}{point}{digits[1..]}e{exponent}"
}

fn expect_printed(value: Magnitude, prefix: Str, kept: Kept) {
  digits = "{kept.digits}"
  expect value.format_fixed(Decimals(digits.size - 1)) == prefix + scientific(digits, kept.exponent)
  expect value.format(Digits(digits.size))
    == prefix + scientific(digits.trim_end_chars("0"), kept.exponent)
}

test "printing rounds a last digit away from zero just when it's 5 or more" (seed: Int) {
  var rng = random.new(seed)
  for _ in 0..rounds {
    kept = any_kept(edit rng)
    for prefix in ["", "-", "10^", "-10^-", "10^10^", "(10^)^7 "] {
      // Ten to a tiny power is just 1.
      if prefix.has('^') and kept.exponent < 0 { continue }

      for digit in [0, 4, 5, 6, 9] {
        value = Magnitude.parse(prefix + kept.followed_by(digit))
        expect_printed(value, prefix, if digit < 5 { kept } else { kept.rounded_up() })
      }
    }
  }
}

test "a value that's two steps under a half, in the top float, rounds toward zero" (seed: Int) {
  var rng = random.new(seed)
  for _ in 0..rounds {
    kept = any_kept(edit rng)
    half = Magnitude.parse(kept.followed_by(5)).parts()
    top = if half.is_reciprocal { -half.top } else { half.top }
    under = top.nextafter(F64.min_value()).nextafter(F64.min_value())
    expect_printed(Magnitude.tower(half.layers, under), "", kept)
  }
}
