import system { FakeLog, FakeStdout }

test "the demo counts and plays beyond the range of floats" {
  var stdout = FakeStdout.new()
  code = with Console = edit stdout, Log = FakeLog.new() { main() }
  expect code == 0

  printed = stdout.out.utf8_lossy()
  lines = printed.lines()
  expect lines.has("Books in the Library of Babel: 1.95604e1834097")
  expect lines.has("A tower of 9 threes: (10^)^5 6e3638334640023")
  expect lines.has("Day 1: 6 mines, 6412.46 gold")
  expect lines.has("Day 6: 19716 mines, 1.28054e5937 gold (the savings no longer count)")
}
