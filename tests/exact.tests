// The reference for whole numbers, which works out every digit with big integers.
import big { Integer }
import magnitude { Magnitude }
import ./samples { is_about, whole }

// Whether a value is exactly this number if that fits a float's digits. If it doesn't, whether the
// value's top agrees with it to 14 digits.
pub fn agrees(value: Magnitude, exact: Integer) -> Bool {
  if exact.to_int() is some(number) and -(1 << 53) <= number <= 1 << 53 {
    return value == whole(number)
  }

  if exact.to_float() is some(number) { return is_about(value, 0, number) }

  digits = exact.abs().decimal()
  fraction = "0.{digits[..20]}".to_float() else panic("these are digits")
  is_about(value, 1, F64(exact.sign()) * (F64(digits.size) + fraction.log10()))
}
