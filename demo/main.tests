import system { FakeLog, FakeStdout }

test "the demo hides the fleeting guesses, corrects a frozen line and prints the transcript" {
  var stdout = FakeStdout.new()
  code = with Console = edit stdout, Log = FakeLog.new() { main() }
  printed = stdout.out.utf8_lossy()
  expect code == 0
  expect not printed.contains("heart") and not printed.contains(" peach")
  expect printed.contains("  Ben | we could ask the whole band to\n  Ben | stop playing.\n")
  expect printed.ends_with("Ben: We could ask the whole band to stop playing.\nAna: Good luck.\n")
}
