// Answers the Python scripts in test/, which all ask through test/support/calculator.py. Each line
// of input is an operation and its operands, separated by tabs.
import io
import magnitude { Decimals, Digits, Magnitude, Series }

fn calculate(operation: Str, operands: [Magnitude]) -> Magnitude {
  match (operation, operands) {
    ("parse", [a]) => a
    ("add", [a, b]) => a.add(b).value
    ("sub", [a, b]) => a.sub(b).value
    ("mul", [a, b]) => a.mul(b).value
    ("div", [a, b]) => a.div(b).value
    ("pow", [a, b]) => a.pow(b).value
    ("log", [a, b]) => a.log(b).value
    ("exp", [a]) => a.exp().value
    ("exp10", [a]) => a.exp10().value
    ("ln", [a]) => a.ln()
    ("log10", [a]) => a.log10()
    ("factorial", [a]) => a.factorial().value
    ("sum", [first, ratio, count]) => Series { first, ratio }.sum(count).value
    ("choose", [n, k]) => n.choose(k).value
    ("arrange", [n, k]) => n.arrange(k).value
    ("split", groups) => Magnitude.split(groups).value
    else => panic("the script only asks for those")
  }
}

fn answer(operation: Str, operands: [Magnitude]) -> Text {
  match (operation, operands) {
    ("format", [a, digits]) => a.format(Digits(as_count(digits)))
    ("format_fixed", [a, decimals]) => a.format_fixed(Decimals(as_count(decimals)))
    else => calculate(operation, operands).exact_text()
  }
}

fn as_count(operand: Magnitude) -> Int { operand.to_int() else panic("a count of digits is whole") }

fn main() {
  input = io.read_stdin().into_text() else panic("the script writes ASCII")
  for line in input.lines() {
    words = line.split('\t').list()
    operands = words[1..].map(word => Magnitude.parse(word))
    Console.print(answer(words[0], operands))
  }
}
