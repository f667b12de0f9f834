import system { FakeLog, FakeStdout }

test "the packet arrives in the frame after the one that was missed" {
  var stdout = FakeStdout.new()
  code = with Console = edit stdout, Log = FakeLog.new() { main() }
  expect code == 0
  expect stdout.out.utf8_lossy() == "frame 2: Talofa from the clinic\n"
}
