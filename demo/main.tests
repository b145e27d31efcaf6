import system { FakeLog, FakeStdout }

test "the caption between two close links is keyed, and every other one is drawn" {
  var stdout = FakeStdout.new()
  code = with Console = edit stdout, Log = FakeLog.new() { main() }
  picture = stdout.out.utf8_lossy()
  expect code == 0 and picture.contains(">1: cancels stock")
  expect not picture.contains(">2: ") and not picture.contains("Not shown")
}
