import system { FakeStdout }

test "each kind of message gets steps of its own" {
  var stdout = FakeStdout.new()
  with Console = edit stdout { _ = main() }
  expect stdout.out.utf8_lossy().lines() == [
    "export: steps [128, 896, 4096, 10240], 31% cheaper than doubling",
    "header: steps [96], 96% cheaper than doubling",
    "reply: steps [160, 8192], 96% cheaper than doubling",
  ]
}
