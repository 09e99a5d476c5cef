import magnitude { Decimals, Digits, Magnitude, zero }
import random
import ./samples { any_nonzero, edges, inverse_tower, largest, rounds, ten_to, whole }

test "an everyday number is rounded or padded to its decimals" {
  expect Magnitude(11.5).format_fixed(2) == "11.50"
  expect whole(7).format_fixed(2) == "7.00"
  expect zero.format_fixed(2) == "0.00"
  expect Magnitude(-1234.5678).format_fixed(2) == "-1234.57"
  expect Magnitude(999.996).format_fixed(2) == "1000.00"
  expect Magnitude(0.125).format_fixed(2) == "0.13"
  expect Magnitude(2.675).format_fixed(2) == "2.68"
  expect whole(1200).format_fixed(2) == "1200.00"
  expect Magnitude(11.5).format_fixed(15) == "11.500000000000000"
  expect zero.format_fixed(15) == "0.000000000000000"
}

test "format_fixed writes no point when it's asked for no decimals" {
  expect Magnitude(2.5).format_fixed(0) == "3"
  expect Magnitude(-2.5).format_fixed(0) == "-3"
  expect zero.format_fixed(0) == "0"
  expect Magnitude(1234567.891).format_fixed(0) == "1234568"
  expect whole(1000).factorial().value.format_fixed(0) == "4e2567"
}

test "with an exponent, format_fixed gives the decimals to the mantissa" {
  expect whole(1 << 53).format_fixed(2) == "9.01e15"
  expect whole(52).factorial().value.format_fixed(2) == "8.07e67"
  expect Magnitude.parse("1.5e400").format_fixed(2) == "1.50e400"
  expect Magnitude.parse("9.996e400").format_fixed(2) == "1.00e401"
  expect Magnitude.parse("-4.3549e-603").format_fixed(2) == "-4.35e-603"
  expect Magnitude(9.5e20).format_fixed(0) == "1e21"
  expect Magnitude(0.000009999).format_fixed(2) == "1.00e-5"
}

test "format_fixed gives an exponent to a value that would round to zero" {
  expect Magnitude(0.005).format_fixed(2) == "0.01"
  expect Magnitude(0.004).format_fixed(2) == "4.00e-3"
  expect Magnitude(-0.004).format_fixed(2) == "-4.00e-3"
  expect Magnitude(0.4).format_fixed(0) == "4e-1"
  expect Magnitude(0.00002).format_fixed(6) == "0.000020"
  expect Magnitude(0.000002).format_fixed(6) == "2.000000e-6"
  expect Magnitude(0.5).format_fixed(0) == "1"
  expect Magnitude(0.096).format_fixed(0) == "1e-1"
  expect Magnitude(0.0009).format_fixed(2) == "9.00e-4"
  expect Magnitude(F64(0.005).nextafter(0.0)).format_fixed(2) == "5.00e-3"
}

test "in a stack of tens, format_fixed gives the decimals to the top" {
  expect ten_to(1.5e100).format_fixed(2) == "10^1.50e100"
  expect ten_to(1.5e100).reciprocal().format_fixed(2) == "10^-1.50e100"
  expect Magnitude.parse("10^10^1e400").format_fixed(2) == "10^10^1.00e400"
  expect Magnitude.parse("(10^)^7 3.1e45").format_fixed(2) == "(10^)^7 3.10e45"
  expect ten_to(1e14).format_fixed(2) == "10^100000000000000.00"
  expect inverse_tower(3, 400.0).negated().format_fixed(1) == "-10^-10^1.0e400"
  expect largest().format_fixed(2) == "(10^)^9223372036854775807 1.80e308"
}

test "text that's padded with zeros reads back, and format drops those zeros" {
  expect Magnitude.parse("11.50") == Magnitude(11.5)
  expect Magnitude.parse("10^1.50e100") == ten_to(1.5e100)
  expect Magnitude.parse("11.50").text() == "11.5"
  expect Magnitude.parse("10^1.50e100").text() == "10^1.5e100"
}

test "format_fixed stops a mantissa beyond floats at the digits that are known" {
  expect ten_to(1000.5).format_fixed(10) == "3.1622776602e1000"
  expect ten_to(1000.5).format_fixed(each(11..=15)) == "3.1622776602e1000"
  expect Magnitude.parse("1.5e400").format_fixed(15) == "1.50000000000e400"
  expect ten_to(3638334640024.1).format_fixed(2) == "1.3e3638334640024"
  expect Magnitude.tower(2, 3638334640024.1).format_fixed(2) == "10^1.3e3638334640024"
  expect ten_to(99999999999999.5).format_fixed(2) == "3e99999999999999"
}

test "format_fixed stops a float at 17 digits, unless it's a whole number, which is exact" {
  expect Magnitude(100.0 / 3.0).format_fixed(15) == "33.333333333333336"
  expect Magnitude(1234567.891).format_fixed(15) == "1234567.8910000000"
  expect Magnitude(4503599627370495.5).format_fixed(2) == "4503599627370495.5"
  expect ten_to(1e15).format_fixed(2) == "10^1000000000000000.0"
  expect whole(1 << 53).format_fixed(15) == "9.007199254740992e15"
  expect whole((1 << 53) - 1).format_fixed(15) == "9007199254740991.000000000000000"
}

test "decimals are padded from a float's shortest digits" {
  expect Magnitude(600000000000000.25).format_fixed(2) == "600000000000000.20"
}

// The text has to read back with the value's sign, so only zero reads as zero. It also has to be
// what `format` prints with as many significant digits, apart from the zeros at the end.
fn check_text(value: Magnitude, decimals: Decimals) {
  text = value.format_fixed(decimals)
  rounded = Magnitude.parse(text) catch problem {
    expect problem is :too_many_layers
    expect value.parts().layers == Int.max_value() and value.parts().top > 1.7e308
    return
  }

  expect rounded.sign == value.sign

  top = text.split_in(ascii_set("^ ")).last() else panic("a split has a last part")
  digits = top.cut('e').0.replace(".", "").trim_start_chars(ascii_set("-0"))

  // A carry, as from 0.97 to 1.0, adds a digit. From 0.005 to 0.01, that's the only one.
  is_power_of_ten = digits.trim_end_chars("0") == "1"
  has_carried = is_power_of_ten and not top.has('e') and rounded.parts().top > value.parts().top
  kept = if has_carried { digits.size - 1 } else { digits.size }
  if kept > 0 {
    expect Magnitude.parse(value.format(Digits(min(kept, 17)))) == rounded
  }
}

test "an edge case from format_fixed reads back as its rounding" {
  decimals = each(0..=15)
  for value in edges() { check_text(value, decimals) }
}

test "a random value from format_fixed reads back as its rounding" (seed: Int, decimals: Decimals) {
  var rng = random.new(seed)
  for _ in 0..rounds { check_text(any_nonzero(edit rng), decimals) }
}

test "a growing counter keeps its width with format_fixed" {
  var counter = Magnitude.parse("1e400")
  for _ in 0..1000 {
    expect counter.format_fixed(2).size == "1.50e400".size
    counter = counter.mul(Magnitude(1.01)).value
  }
}
