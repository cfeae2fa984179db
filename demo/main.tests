import system { FakeLog, FakeStdout }

test "the tour runs to its end" {
  var stdout = FakeStdout.new()
  code = with Console = edit stdout, Log = FakeLog.new() { main() }
  expect code == 0

  lines = stdout.out.utf8_lossy().lines().map(line => "{line.trim()}")
  expect lines.has("H4 = 16*x^4 - 48*x^2 + 12")
  expect lines.has("S - 1 turns 1/3*x^3 - 1/2*x^2 + 1/6*x into x^2")
  expect lines.has("Z*Y*X = X*Y*Z - X^2 + Y^2 - Z^2")
  expect lines.any(line => line.contains("doesn't make terms simpler"))
  expect lines.any(line => line.starts_with("the rules conflict: z*y*x becomes 2*x*y*z + 2*z"))
}
