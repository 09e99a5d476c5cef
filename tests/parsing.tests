import big { Integer }
import magnitude { Digits, Magnitude, one, zero }
import random { Rng }
import ./exact { agrees }
import ./samples { any_nonzero, edges, inverse_tower, is_about, rounds, ten_to, whole }

test "a float's notations are read as the float" {
  text = each("12", "-12.5", "+.5", "5.", "1E3", "1.5e+20", "0001e-0007", "1.7976931348623157e308")
  expect Magnitude.parse(text).to_float() == text.to_float()
}

test "zero is read as zero with any sign or exponent" {
  expect Magnitude.parse(each("0", "-0.0", "0e999999999999999999999999")) == zero
}

test "parse reads an exponent that's beyond a float's" {
  expect Magnitude.parse("1e400") == ten_to(400.0)
  expect Magnitude.parse("-0.001e-397") == ten_to(-400.0).negated()
  expect is_about(Magnitude.parse("2e308"), 1, 308.301029995663981)
  expect Magnitude.parse("1.797693134862316e308") > Magnitude(F64.max_value())
  expect Magnitude.parse("1e-1" + "0".repeat(400)) == inverse_tower(2, 400.0)
}

test "parse reads a number with any count of digits" {
  exact = Integer.from_int(-7).pow(2001)
  expect agrees(Magnitude.parse(exact.decimal()), exact)
  expect Magnitude.parse("0." + "0".repeat(999) + "1") == ten_to(-1000.0)
  expect Magnitude.parse("1" + "0".repeat(1000) + "e-1000") == one
}

test "thousands of zeros don't move a number's point" {
  zeros = "0".repeat(each(5000, 100_000))
  expect Magnitude.parse("{zeros}1e400") == ten_to(400.0)
  expect Magnitude.parse("1e{zeros}400") == ten_to(400.0)
  expect Magnitude.parse("0.{zeros}1e{zeros.size + 401}") == ten_to(400.0)
  expect Magnitude.parse("0.{zeros}15e{zeros.size + 1}") == Magnitude(1.5)
  expect Magnitude.parse("1{zeros}e-{zeros.size + 400}") == ten_to(-400.0)
}

test "two spellings of one number are equal beyond floats" {
  (a, b) = each(("300e400", "3e402"), ("125e-400", "1.25e-398"), ("10^300e400", "10^3e402"))

  expect Magnitude.parse(a) == Magnitude.parse(b)
  expect Magnitude.parse(a).sub(Magnitude.parse(b)).value == zero
}

test "zeros that the exponent cancels don't cost a number its digits" {
  expect Magnitude.parse("25" + "0".repeat(100_000) + "e-99601") == Magnitude.parse("2.5e400")
}

// Writes digits * 10^exponent, with the point anywhere and any number of zeros around the digits.
fn any_spelling(edit rng: Rng, digits: Str, exponent: Int) -> Text {
  most_zeros = Int(10).pow(rng.below(4))
  (leading, trailing) = (rng.below(most_zeros), rng.below(most_zeros))
  padded = "0".repeat(leading) + digits + "0".repeat(trailing)
  point = rng.between(0, padded.size)
  written = exponent - trailing + (padded.size - point)
  "{padded[..point]}.{padded[point..]}e{written.zero_pad(rng.below(20))}"
}

test "how a number is spelled doesn't change its value" (seed: Int) {
  var rng = random.new(seed)
  for _ in 0..rounds {
    var digits = "{rng.between(1, 9)}"
    for _ in 0..rng.below(25) { digits.add_int(rng.below(10)) }

    // Some are at the ends of the floats, and some have the longest exponent that's promised.
    size = match rng.below(4) {
      0 => rng.between(280, 340)
      1 => rng.below(2000)
      2 => 999_999_999_999_999 - rng.below(1000)
      else => rng.below(Int(10).pow(rng.between(1, 15)))
    }

    exponent = if rng.chance(0.5) { size } else { -size }
    for prefix in ["", "-", "10^", "-10^-", "(10^)^7 "] {
      spelling = prefix + any_spelling(edit rng, digits, exponent)
      expect Magnitude.parse(spelling) == Magnitude.parse("{prefix}{digits}e{exponent}")
    }
  }
}

test "parse brings a stack of tens to its normal form" {
  expect Magnitude.parse("10^2") == whole(100)
  expect Magnitude.parse("-10^-10^2") == Magnitude(-1e-100)
  expect Magnitude.parse("(10^)^0 -3") == whole(-3)
  expect Magnitude.parse("10^(10^)^6 1e10") == Magnitude.tower(7, 1e10)
  expect Magnitude.parse("10^".repeat(10_000) + "400") == Magnitude.tower(10_000, 400.0)
}

test "text that isn't a number is refused" {
  bad_decimals = ["", "-", ".", "e5", "1e", "1e1.5", "1e2E3", "1.2.3", "--1", "+-1", " 1", "1,000"]
  bad_stacks = ["10^", "2^3", "10^2^3", "(10^)^3", "(10^)^ 3", "(10^)^-1 3", "(10^)^2  3"]
  for text in bad_decimals.list() + bad_stacks.list() + ["inf", "NaN", "1é"] {
    expect Magnitude.parse(text) fails :unreadable
  }
}

test "parse refuses a stack that's too tall" {
  expect Magnitude.parse("(10^)^9223372036854775808 400") fails :too_many_layers
  expect Magnitude.parse("(10^)^9223372036854775807 1e400") fails :too_many_layers
  expect Magnitude.parse("10^(10^)^9223372036854775807 400") fails :too_many_layers
}

test "any jumble of the notation is either read or refused" (seed: Int) {
  pieces = ["10^", "(10^)^", " ", "-", "+", ".", "e", "0", "1", "308", "99999999999999999", "é"]
  var rng = random.new(seed)
  for _ in 0..rounds {
    var text = ""
    for _ in 0..rng.below(8) { text.add(pieces[rng.below(pieces.size)]) }
    value = Magnitude.parse(text) catch _ { continue }
    expect Magnitude.parse(value.exact_text()) == value
  }
}

test "the exact text of an edge case reads back as the same value" {
  for value in edges() { expect Magnitude.parse(value.exact_text()) == value }
}

test "what's printed reads back as the value, or as its rounding" (seed: Int, digits: Digits) {
  var rng = random.new(seed)
  for _ in 0..rounds {
    value = any_nonzero(edit rng)
    expect Magnitude.parse(value.exact_text()) == value

    text = value.format(digits)
    rounded = Magnitude.parse(text)
    expect rounded.sign == value.sign
    (a, b) = (value.parts(), rounded.parts())
    if a.layers == b.layers {
      expect a.top.is_near(b.top, a.top * 5.1 * F64(10).powi(-min(digits, 13)))
    }
  }
}
