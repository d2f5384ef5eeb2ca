import system { FakeLog, FakeStdout }

test "the grader gets what Ann got" {
  var stdout = FakeStdout.new()
  code = with Console = edit stdout, Log = FakeLog.new() { main() }
  results = "  mean 29, 95% interval 26 to 32.6\n  difference 5.5, p = 0.0522\n"
  expect code == 0
  expect stdout.out.utf8_lossy()
    == "Ann gets:\n{results}From 2027/ann/height and 2027/ann/effect, her grader gets:\n{results}"
}
