// A program that uses the package. It builds a thousand each of three kinds of message, in buffers
// that are sized, trimmed and kept by the predictor's advice, and then prints what that saved.

import presize { Costs, Predictor, Settings }
import random

// A List doesn't say how much room it has, so this keeps track of what was reserved.
data Buffer { bytes: List<u8> = [], capacity: Int = 0 }

fn Buffer.grow(edit self, capacity: Int) {
  // `reserve` would add spare room of its own, beyond the advice.
  @bytes.reserve_exact(capacity - @bytes.size)
  @capacity = capacity
}

// Empties the buffer, and trims it to a capacity. A capacity of 0 frees it.
fn Buffer.reset(edit self, capacity: Int) {
  @bytes.clear()
  if capacity == @capacity { return }

  // A List can't shrink in place, so this stands in for an allocator that can.
  @bytes.shrink_to_fit()
  @grow(capacity)
}

// Builds a message in `buffer`, and leaves it empty for the next one.
fn build_message(edit predictor: Predictor, site: Str, edit buffer: Buffer, lines: Int) {
  kept_capacity = buffer.capacity
  if kept_capacity == 0 { buffer.grow(predictor.initial_capacity(site)) }
  for number in 0..lines {
    line = "line {number}\n"
    needed = buffer.bytes.size + line.size
    if needed > buffer.capacity { buffer.grow(predictor.next_capacity(site, needed)) }
    buffer.bytes.extend(line)
  }

  if kept_capacity == 0 {
    predictor.record(site, buffer.bytes.size)
  } else {
    predictor.record_kept(site, buffer.bytes.size, started_with: kept_capacity)
  }

  buffer.reset(predictor.capacity_to_keep(site, buffer.capacity))
}

fn main() {
  var predictor = Predictor.new(Settings { costs: Costs { copied: 2, wasted: 1, allocation: 500 } })
  var rng = random.new(1), header = Buffer {}, reply = Buffer {}, export = Buffer {}
  for _ in 0..1000 {
    build_message(edit predictor, "header", edit header, 12)
    build_message(edit predictor, "reply", edit reply, if rng.chance(0.05) { 900 } else { 20 })
    build_message(edit predictor, "export", edit export, 1 + rng.below(8 << rng.below(8)))
  }

  for site in predictor.site_names() {
    savings = predictor.savings(site)
    percent = 100.0 * (savings.fraction() else 0.0)
    Console.print(
      "{site}: steps {predictor.steps(site)}, {percent.to_fixed(0)}% cheaper than doubling"
    )

    (advised, doubled) = (savings.recommended.allocations, savings.doubling.allocations)
    Console.print(
      "  {savings.kept} of {savings.buffers} kept, {advised} allocations in place of {doubled}"
    )
  }
}
