import system { FakeLog, FakeStdout }

test "the demo tiles the home page, and reports each unmatched page once" {
  var stdout = FakeStdout.new()
  code = with Console = edit stdout, Log = FakeLog.new() { main() }
  expect code == 0

  output = stdout.out.utf8_lossy()
  expect output.contains("home is cut 6 by 1")
  expect output.lines().filter(line => line.contains("has no"))
    == ["  404 has no edits", "  draft has no views"]
}
