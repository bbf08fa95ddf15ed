import sim
import system { FakeStdout }

test "each kind of message gets steps of its own" {
  var stdout = FakeStdout.new()
  with Console = edit stdout { _ = main() }
  expect stdout.out.utf8_lossy().lines() == [
    "export: steps [640, 4096, 10240], 61% cheaper than doubling",
    "  999 of 1000 kept, 414 allocations in place of 6491",
    "header: steps [96], 100% cheaper than doubling",
    "  999 of 1000 kept, 5 allocations in place of 5000",
    "reply: steps [160, 8192], 98% cheaper than doubling",
    "  999 of 1000 kept, 64 allocations in place of 6265",
  ]
}

test "a full buffer that grows holds what it was told to, and no more" {
  (before, after) = each((256, 320), (1792, 2560), (8192, 10_240))
  var buffer = Buffer {}

  // A block that grows only counts for the bytes that it gains.
  held = sim.bytes_allocated(() => {
    buffer.grow(before)
    buffer.bytes.grow_to(before, 0)
    buffer.grow(after)
  })

  expect held == after
}
