// The reference for whole numbers, which works out every digit with big integers.
import big { Integer }
import magnitude { Magnitude }
import ./samples { is_about, whole }

// Whether a value is exactly this number if that fits a float's digits. If it doesn't, whether the
// value's top agrees with it to 14 digits.
pub fn agrees(value: Magnitude, exact: Integer) -> Bool {
  if exact.to_int() is some(number) and -(1 << 53) <= number <= 1 << 53 {
    return value == whole(number)
  }

  if exact.to_float() is some(number) { return is_about(value, 0, number) }

  digits = exact.abs().decimal()
  fraction = "0.{digits[..20]}".to_float() else panic("these are digits")
  is_about(value, 1, F64(exact.sign()) * (F64(digits.size) + fraction.log10()))
}

// Whether a value is the nearest float to this count, or is beyond floats and agrees with it. A
// count that's halfway between two floats may be either.
pub fn is_count(value: Magnitude, exact: Integer) -> Bool {
  nearest = exact.to_float() else return agrees(value, exact)
  if value.to_float() is none or not value.is_whole() { return false }
  integer(value).sub(exact).abs() == integer(Magnitude(nearest)).sub(exact).abs()
}

// Converts a whole number that fits a float.
pub fn integer(value: Magnitude) -> Integer {
  number = value.to_float() else panic("it fits a float")
  Integer.from_float(number) else panic("it's finite")
}

pub fn divided(number: Integer, divisor: Integer) -> Integer {
  division = number.div_rem_truncated(divisor) else panic("the divisor isn't 0")
  division.quotient
}

// Returns n (n - 1) (n - 2) …, to k factors.
pub fn falling(n: Integer, k: Int) -> Integer {
  var product = Integer.from_int(1)
  for i in 0..k { product = product.mul(n.sub_int(i)) }
  product
}

pub fn binomial(n: Integer, k: Int) -> Integer {
  divided(falling(n, k), falling(Integer.from_int(k), k))
}
