import big { Integer }
import magnitude { Magnitude, zero }
import ./samples { inverse_tower, largest, ten_to, whole }

test "an everyday number is printed without an exponent" {
  expect "{zero}" == "0"
  expect "{whole(-1200)}" == "-1200"
  expect "{whole((1 << 53) - 1)}" == "9007199254740991"
  expect "{Magnitude(1234.5678)}" == "1234.57"
  expect "{Magnitude(123456789.5)}" == "123456790"
  expect "{Magnitude(0.1 + 0.2)}" == "0.3"
  expect "{Magnitude(0.0000125)}" == "0.0000125"
}

test "a very large or very small number is printed in scientific notation" {
  expect "{whole(1 << 53)}" == "9.0072e15"
  expect "{Magnitude(-2.5e-6)}" == "-2.5e-6"
  expect "{Magnitude(F64.max_value())}" == "1.79769e308"
  expect "{ten_to(400.0)}" == "1e400"
  expect "{whole(1000).factorial().value}" == "4.02387e2567"
  expect "{whole(-2).pow(whole(-2001)).value}" == "-4.3549e-603"
}

test "an exponent that has an exponent is printed on a stack of tens" {
  expect "{ten_to(1e14)}" == "10^100000000000000"
  expect "{ten_to(1.5e100)}" == "10^1.5e100"
  expect "{ten_to(-1.5e100)}" == "10^-1.5e100"
  expect "{Magnitude.tower(2, 400.5)}" == "10^3.16228e400"
  expect "{inverse_tower(2, 400.5)}" == "10^-3.16228e400"
  expect "{inverse_tower(3, 400.0).negated()}" == "-10^-10^1e400"
  expect "{Magnitude.tower(4, 400.0)}" == "10^10^10^1e400"
}

test "the tens of a tall stack are printed as a count" {
  expect "{Magnitude.tower(5, 400.0)}" == "(10^)^4 1e400"
  expect "{inverse_tower(1000, 2e50)}" == "10^-(10^)^999 2e50"
  expect "{largest().negated()}" == "-(10^)^9223372036854775807 1.79769e308"
}

test "rounding up in print can carry into the exponent" {
  expect "{Magnitude(0.9999999)}" == "1"
  expect "{Magnitude(9.9999999e20)}" == "1e21"
  expect "{ten_to(999.999999999)}" == "1e1000"
  expect "{ten_to(-1000.000000001)}" == "1e-1000"
}

test "format writes the digits that the caller asks for, but no more than are known" {
  expect Magnitude(1234.5678).format(1) == "1235"
  expect Magnitude(0.1 + 0.2).format(17) == "0.30000000000000004"
  expect ten_to(1000.5).format(2) == "3.2e1000"
  expect ten_to(1000.5).format(17) == "3.1622776602e1000"
  expect ten_to(3638334640024.09969).format(17) == "1.3e3638334640024"
  expect ten_to(99999999999999.5).format(17) == "3e99999999999999"
}

test "the known digits go by a value's size, and not by how it was reached" {
  x = ten_to(1e15)
  expect "{x.mul(whole(3)).value.div(x).value}" == "3.16228"
}

test "printed powers of two have the digits that big integers give" {
  for exponent in 60..6000 by 7 {
    exact = Integer.from_int(2).pow(exponent).decimal()
    first_seven = exact[..7].to_int() else panic("these are digits")
    mantissa = F64((first_seven + 5) / 10) / 1e5
    expect "{whole(2).pow(whole(exponent)).value}" == "{mantissa}e{exact.size - 1}"
  }
}

test "exact text shows the stack as it's stored" {
  expect zero.exact_text() == "0"
  expect Magnitude(-1234.5678).exact_text() == "-1234.5678"
  expect ten_to(1000.5).exact_text() == "10^1000.5"
  expect inverse_tower(2, 400.5).exact_text() == "10^-10^400.5"
}
