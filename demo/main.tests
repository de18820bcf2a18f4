import system { FakeEnv, FakeLog, FakeStdout }

test "with no arguments, the demo splits its samples" {
  var stdout = FakeStdout.new()
  code = with Console = edit stdout, Log = FakeLog.new(), Env = FakeEnv.new() { main() }
  expect code == 0
  printed = stdout.out.utf8_lossy()
  expect printed.starts_with("#ilovenewyork\n   1957  #i love new york\n")
  expect printed.contains("It was late, so we went home. I don't know Zorblyx.")
}
