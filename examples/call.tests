import system { FakeLog, FakeStdout }

test "each of the call's packets arrives in its own frame, and then the upload does" {
  var stdout = FakeStdout.new()
  code = with Console = edit stdout, Log = FakeLog.new() { main() }
  expect code == 0
  expect stdout.out.utf8_lossy().lines() == [
    "frame 2: 80 urgent bytes",
    "frame 3: 80 urgent bytes",
    "frame 4: 80 urgent bytes",
    "frame 5: 1400 ordinary bytes",
  ]
}
