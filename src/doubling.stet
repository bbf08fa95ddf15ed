// Plain doubling in a closed form, for lengths that a ladder can count. As in ladders.stet, a cost
// here is gross, so it charges for all of a buffer's final capacity.

import ./costs { Costs, total_cost_if_new, used_cost }
import ./histograms { Bucket }
import ./plans { Buffer, Plan, doubled_to }
import ./proofs/rungs { longest }
import ./size_classes { Length, class_is_smallest, class_of, doubled, is_class }

// The most allocations that it takes to reach such a length.
pub const most_doublings = 33

// Returns a new buffer that has doubled from `start` until it holds `length`.
pub inline fn by_doubling(start: u32, length: Length) -> Buffer {
  require length <= longest
  claim result.capacity == doubled_to(start, length) and result.copied == copies(start, length)
  claim length <= result.capacity <= max(start, 2 * length)
    and 0 <= result.copied <= result.capacity
  claim result.allocations == Int(start > 0) + doublings(start, length)
  claim 0 <= result.allocations <= most_doublings
  claim never panics

  if length <= start { return Buffer.new(start) }
  from = max(Int(start), 1)
  shift = length.bit_width() - from.bit_width()
  close = from << shift
  prove from <= close < 2 * length and length <= 2 * close
  proof doubling_reaches(from, shift, length)
  capacity = if close < length { 2 * close } else { close }
  Buffer { capacity, copied: capacity - from, allocations: 1 + shift + Int(close < length) }
}

spec fn copies(start: Length, length: Length) -> Int {
  if length <= start { 0 } else { doubled_to(start, length) - max(start, 1) }
}

spec fn doublings(start: Length, length: Length) -> Int {
  decreases max(length - start, 0)

  if length <= start { 0 } else { 1 + doublings(doubled(start), length) }
}

// The cost of a new buffer.
pub spec fn doubling_cost(length: Length, start: Length, costs: Costs) -> Int {
  costs.copied * copies(start, length)
    + costs.wasted * doubled_to(start, length)
    + costs.allocation * (Int(start > 0) + doublings(start, length))
}

pub spec fn total_by_doubling(buckets: [Bucket], start: Length, costs: Costs) -> Int {
  buckets.sum(bucket => bucket.weight * doubling_cost(bucket.class, start, costs))
}

proof fn doubling_reaches(from: Length, shift: Int, length: Length) {
  require from > 0, 0 <= shift < 64, length <= longest, from << shift < 2 * length
  claim doubled_to(from, length) == doubled_to(from << shift, length)
  claim doublings(from, length) == shift + doublings(from << shift, length)

  if shift > 0 { doubling_reaches(from, shift - 1, length) }
}

// Doubling stays on the size classes, so it treats a length as its class.
pub proof fn class_doubles_the_same(start: Length, length: Length) {
  require is_class(start)
  claim doubled_to(start, length) == doubled_to(start, class_of(length))
  claim doublings(start, length) == doublings(start, class_of(length))
  claim (length <= start) == (class_of(length) <= start)
  decreases max(length - start, 0)

  if length <= start {
    class_is_smallest(length, start)
  } else {
    class_doubles_the_same(doubled(start), length)
  }
}

// It's what the plain form works out, a capacity at a time.
pub proof fn doubling_is_plain(buckets: [Bucket], start: Length, costs: Costs) {
  require every bucket in buckets { bucket.class <= longest }

  plan = Plan { steps: [start] }
  claim total_by_doubling(buckets, start, costs)
    == total_cost_if_new(buckets, start, plan, costs) + used_cost(buckets, costs)

  if buckets.last() is some(last) {
    rest = buckets[..buckets.size - 1]
    doubling_is_plain(rest, start, costs)
    buffer_doubles(plan, start, last.class)
  }
}

proof fn buffer_doubles(plan: Plan, capacity: Length, length: Length) {
  require plan.doubles_from(capacity), length <= longest
  claim plan.final_capacity(capacity, length) == doubled_to(capacity, length)
  claim plan.copies(capacity, length) == copies(capacity, length)
  claim plan.growths(capacity, length) == doublings(capacity, length)
  decreases max(length - capacity, 0)

  if capacity < length { buffer_doubles(plan, doubled(capacity), length) }
}
