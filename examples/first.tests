import system { FakeLog, FakeStdout }

test "the packet arrives in the frame after its report" {
  var stdout = FakeStdout.new()
  code = with Console = edit stdout, Log = FakeLog.new() { main() }
  expect code == 0
  expect stdout.out.utf8_lossy() == "frame 1, carrier 0: Talofa from the clinic\n"
}
