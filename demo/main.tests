import system { FakeLog, FakeStdout }

test "the demo stops after the three sensors that are worth placing" {
  var stdout = FakeStdout.new()
  code = with Console = edit stdout, Log = FakeLog.new() { main() }
  expect code == 0
  expect stdout.out.utf8_lossy().lines() == [
    "Market protects 1099 more homes",
    "School protects 580 more homes",
    "Station protects 175 more homes",
    "171 homes are left unprotected",
  ]
}
