import system { FakeLog, FakeStdout }

test "both machines draw the same stem, and the heading is centered" {
  var stdout = FakeStdout.new()
  code = with Console = edit stdout, Log = FakeLog.new() { main() }
  printed = stdout.out.utf8_lossy()
  expect code == 0
  expect printed.count(
    "  move_to [192, 0]\n  line_to [192, 700]\n  line_to [320, 700]\n  line_to [320, 0]\n  leaves [320]\n"
  ) == 2
  expect printed.ends_with("  [call 2, sub, push 2, div, max]\n  measure [1]\n  leaves [216]\n")
}
