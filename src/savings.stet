// Compares the recommended capacities with plain doubling.

import ./costs { Costs }
import ./plans { Buffer, Plan }
import ./size_classes { Length }

// The elements that some buffers copied and wasted, and what that cost.
pub data Usage { copied: i128 = 0, wasted: i128 = 0, cost: i128 = 0 }

internal fn Usage.add_buffer(edit self, length: Length, plan: Plan, costs: Costs) {
  var buffer = Buffer { capacity: plan.first() }
  buffer.fill_to(length, plan)
  @copied += buffer.copied
  @wasted += buffer.capacity - length
  @cost += costs.of(buffer.copied, buffer.capacity - length)
}

// A Usage that hasn't been priced.
pub data Elements { copied: i128 = 0, wasted: i128 = 0 }

pub fn Elements.plus(self, copied: Int, wasted: Int) -> Elements {
  Elements { copied: @copied + copied, wasted: @wasted + wasted }
}

pub fn Elements.priced(self, costs: Costs) -> Usage {
  Usage { copied: @copied, wasted: @wasted, cost: costs.of(@copied, @wasted) }
}

internal fn Usage.elements(self) -> Elements { Elements { copied: @copied, wasted: @wasted } }

pub data Savings {
  // These cover every report, by its exact length, and don't fade. Each buffer is charged for the
  // advice that was given before it was reported, so the advice gets no credit for hindsight.
  buffers: Int,
  recommended: Usage,
  doubling: Usage,

  // The cost that today's advice saves on an average buffer in the histogram. It's never negative.
  expected_per_buffer: F64,
}

// Returns the cost that's been saved so far. It's negative if the lengths have defied the advice.
pub fn Savings.saved(self) -> i128 { @doubling.cost - @recommended.cost }

// Returns that as a part of doubling's cost, such as 0.4, or none if doubling has cost nothing.
pub fn Savings.fraction(self) -> F64? {
  if @doubling.cost == 0 { none } else { F64(@saved()) / F64(@doubling.cost) }
}
