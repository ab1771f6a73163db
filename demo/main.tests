import system { FakeLog, FakeStdout }

test "both machines draw the same stem, the heading is centered, and the table is ruled" {
  var stdout = FakeStdout.new()
  code = with Console = edit stdout, Log = FakeLog.new() { main() }
  printed = stdout.out.utf8_lossy()
  expect code == 0
  expect printed.count(
    "  move_to [192, 0]\n  line_to [192, 700]\n  line_to [320, 700]\n  line_to [320, 0]\n  leaves [320]\n"
  ) == 2
  expect printed.contains(
    "  [call 2, sub, push 2, div, max]\n  measure [1]\n  leaves [216]\nA table"
  )
  expect printed.ends_with("]\n  line_to [90, 10]\n  line_to [90, 38]\n  leaves [52]\n")
  expect printed.count("]\n  line_to [90, 10]\n  line_to [90, 38]\n  leaves [52]\n") == 2
  expect printed.cut_text("short stack").1 is some(last) and last.contains("needs 2 stack entries")
}
