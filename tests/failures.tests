// What a caller can show to a user when an operation has no answer.
import magnitude { Magnitude, Problem, one, zero }
import ./samples { whole }

fn reason(operation: fn() -> Magnitude fails Problem) -> Text {
  value = operation() catch problem { return "{problem}" }
  "it gave {value}"
}

test "each failure says why" {
  expect reason(() => one.div(zero).value) == "division by zero"
  expect reason(() => whole(-8).pow(Magnitude(0.5)).value)
    == "a negative number has no fractional powers"
  expect reason(() => whole(-1).pow(whole(1 << 53)).value)
    == "the exponent is too large to tell whether it's odd or even"
  expect reason(() => whole(-1).factorial().value) == "a negative number has no factorial"
  expect reason(() => Magnitude.parse("1e1e10"))
    == "the text isn't a number such as 12.5, 4e2567 or 10^10^400"
}
