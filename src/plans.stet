// A plan is the sequence of capacities that a buffer grows through.

import ./size_classes { Length, doubled }

// The sequence is these steps, smallest first, and then doubling from the last of them.
pub data Plan { steps: List<Length> } where steps.size > 0

pub fn plain_doubling(start: Length) -> Plan { Plan { steps: [start] } }

pub fn Plan.first(self) -> Length { @steps[0] }

// Returns the first capacity in the sequence that holds `needed` elements.
pub fn Plan.capacity_for(self, needed: Length) -> Length {
  claim result >= needed
  claim @steps.has(result) or result < 2 * needed
  claim never panics
  claim terminates

  for step in @steps {
    if step >= needed { return step }
  }

  var capacity = @steps[@steps.size - 1]
  while capacity < needed { capacity = doubled(capacity) }
  capacity
}

// A buffer that's filled one element at a time, and all that it has copied so far. That's an i128,
// since the capacities that lead up to the largest Int add up to more than it.
pub data Buffer { capacity: Length, copied: i128 = 0 }

// Fills a buffer to a length. Each time it's full, all of it is copied to the plan's next capacity.
pub fn Buffer.fill_to(edit self, length: Length, plan: Plan) {
  while @capacity < length {
    @copied += @capacity
    @capacity = plan.capacity_for(@capacity + 1)
  }
}
