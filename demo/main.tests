import sim
import system { FakeStdout }

test "each kind of message gets steps of its own" {
  var stdout = FakeStdout.new()
  with Console = edit stdout { _ = main() }
  expect stdout.out.utf8_lossy().lines() == [
    "export: steps [640, 4096, 10240], 61% cheaper than doubling",
    "  999 of 1000 kept, 414 allocations in place of 6491",
    "header: steps [96], 100% cheaper than doubling",
    "  999 of 1000 kept, 5 allocations in place of 5000",
    "reply: steps [160, 8192], 98% cheaper than doubling",
    "  999 of 1000 kept, 64 allocations in place of 6265",
  ]
}

test "a full buffer that grows holds what it was told to, and no more" {
  (before, after) = each((256, 320), (1792, 2560), (8192, 10_240))
  var buffer = Buffer {}

  // A block that grows only counts for the bytes that it gains.
  held = sim.bytes_allocated(() => {
    buffer.grow(before)
    buffer.bytes.grow_to(before, 0)
    buffer.grow(after)
  })

  expect held == after
}

type Step = write(u16) | grow_by(u16) | trim_by(u16) | build_message(u8)

// A List may round a smaller capacity up to this.
const smallest_block = 16

test "a buffer has exactly the advised room, whether it's new, grown or trimmed" (
  costs: Costs,
  steps: [Step],
) {
  var predictor = Predictor.new(Settings { costs }), buffer = Buffer {}
  for step in steps {
    match step {
      :write(size) => buffer.bytes.grow_to(min(size, buffer.capacity), 0)
      :grow_by(more) => buffer.grow(buffer.capacity + more)
      :trim_by(less) => buffer.reset(max(buffer.capacity - less, 0))
      :build_message(lines) => {
        buffer.reset(buffer.capacity)
        build_message(edit predictor, "site", edit buffer, lines)
      }
    }
  }

  // It can be filled without going to the heap, but can't take one byte more.
  most = if buffer.capacity == 0 { 0 } else { max(buffer.capacity, smallest_block) }
  expect sim.bytes_allocated(() => buffer.bytes.grow_to(buffer.capacity, 0)) == 0
  expect sim.bytes_allocated(() => buffer.bytes.grow_to(most + 1, 0)) > 0
}
