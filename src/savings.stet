// Compares the recommended capacities with plain doubling.

import ./costs { Costs }
import ./plans { Buffer, Plan }
import ./size_classes { Length }

// The elements that some buffers copied and wasted, their allocations, and what all that cost.
pub data Usage { copied: i128 = 0, wasted: i128 = 0, cost: i128 = 0, allocations: Int = 0 }

// Returns the usage of one buffer that follows a plan. It's new, unless it was kept with a
// capacity.
internal fn Usage.of(length: Length, kept: Length?, plan: Plan, costs: Costs) -> Usage {
  proved require plan.is_of_classes()
  claim never panics

  var buffer = if kept is some(capacity) {
    Buffer { capacity }
  } else {
    Buffer.new(plan.first_step())
  }

  buffer.fill_to(length, plan)
  (copied, wasted, allocations) = (buffer.copied, buffer.capacity - length, buffer.allocations)
  Usage { copied, wasted, cost: costs.of(copied, wasted, allocations), allocations }
}

// Panics if a total doesn't fit, which takes a trillion buffers of the largest length.
internal inline fn Usage.add(edit self, other: Usage) {
  @copied += other.copied
  @wasted += other.wasted
  @cost += other.cost
  @allocations += other.allocations
}

// The usage of a few buffers, which hasn't been priced and fits in Ints. That makes it much quicker
// to add a buffer to, so a quick site tallies its recent reports and prices them together.
pub data Tally { copied: Int = 0, wasted: Int = 0, allocations: Int = 0 }

// Counts a buffer that has been filled to a length.
pub inline fn Tally.add(edit self, buffer: Buffer, length: Length) {
  @copied += Int(buffer.copied)
  @wasted += buffer.capacity - length
  @allocations += buffer.allocations
}

pub inline fn Tally.priced(self, costs: Costs) -> Usage {
  claim never panics

  // These products can't overflow, which makes them quicker than those in `Costs.of`.
  cost = i128(@copied) * costs.copied
    + i128(@wasted) * costs.wasted
    + i128(@allocations) * costs.allocation
  Usage { copied: @copied, wasted: @wasted, cost, allocations: @allocations }
}

pub data Savings {
  // These cover every report, by its exact length, and don't fade. Each buffer is charged for the
  // advice that was given before it was reported, so the advice gets no credit for hindsight.
  buffers: Int,
  recommended: Usage,
  doubling: Usage,

  // The cost that today's advice saves on a new buffer, on average over the histogram. It's never
  // negative.
  expected_per_buffer: F64,

  // How many of the buffers were reported as kept. Doubling is charged for new ones all the same.
  kept: Int = 0,
}

// Returns the cost that's been saved so far. It's negative if the lengths have defied the advice.
pub fn Savings.saved(self) -> i128 { @doubling.cost - @recommended.cost }

// Returns that as a part of doubling's cost, such as 0.4, or none if doubling has cost nothing.
pub fn Savings.fraction(self) -> F64? {
  if @doubling.cost == 0 { none } else { F64(@saved()) / F64(@doubling.cost) }
}
