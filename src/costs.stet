// What it costs to grow buffers by a plan.

import ./histograms { Bucket, in_order, most_weight, total_weight }
import ./plans { Buffer, Plan }
import ./size_classes { Length }

// The cost of one element. Only ratios matter, and the limit keeps a histogram's cost in an i128.
pub type Price = Int where 0 <= it <= 1_000_000

// The cost of one allocation, in the same units.
pub type AllocationPrice = Int where 0 <= it <= 1_000_000_000

// The relative costs of copying an element when a buffer grows, of an element's worth of capacity
// that's still unused when the buffer is finished, and of an allocation.
pub data Costs { copied: Price, wasted: Price, allocation: AllocationPrice = 0 }

internal fn Costs.of(self, copied: i128, wasted: i128, allocations: Int) -> i128 {
  proved require 0 <= copied <= 1 << 105, 0 <= wasted <= 1 << 105
  claim never panics

  prove 0 <= copied * @copied <= 1 << 125 and 0 <= wasted * @wasted <= 1 << 125
  copied * @copied + wasted * @wasted + i128(allocations) * @allocation
}

// What a new buffer pays for its initial capacity.
internal fn Costs.to_start(self, capacity: Length) -> Int {
  if capacity > 0 { @allocation } else { 0 }
}

// Whether it's best to wait for a buffer's first element, given a histogram's smallest class. A
// first step of 0 then spares the empty buffers an allocation, and only puts off that of the
// others. The searches leave out the price of starting, since it's the same for any other first
// step.
internal fn Costs.favor_waiting(self, smallest: Length) -> Bool {
  smallest == 0 and @allocation > 0
}

// Returns what some new buffers cost if their first allocations are charged at a quarter of the
// price, given their full cost and the weight of those that allocate at all. This rounds down, so
// comparing it with another cost, which is a whole number, is exact.
internal inline fn Costs.at_quarter_price(self, full_cost: i128, allocating: Int) -> i128 {
  proved require full_cost >= 0, allocating >= 0
  claim 0 <= (4 * full_cost - 3 * @allocation * allocating) - 4 * result < 4
  claim never panics

  full_cost - ((i128(3 * @allocation) * allocating + 3) >> 2)
}

// Returns the weighted cost of a histogram's buffers, if each already has the given capacity and
// grows by the plan. The buckets are in order, so one buffer can be filled to each of them in turn.
pub fn histogram_cost(buckets: [Bucket], start: Length, plan: Plan, costs: Costs) -> i128 {
  proved require in_order(buckets), total_weight(buckets) <= most_weight, plan.is_of_classes()
  claim result == total_cost(buckets, start, plan, costs)
  claim 0 <= result <= 1 << 126
  claim never panics

  var buffer = Buffer { capacity: start }, total: i128 = 0
  for at, bucket in buckets {
    invariant buffer.has_grown_little() and 0 <= total <= total_weight(buckets[..at]) * (1 << 87)
    invariant buffer.continues(
      Buffer { capacity: start },
      plan,
      if at == 0 { 0 } else { buckets[at - 1].class },
    )

    buffer.fill_to(bucket.class, plan)
    cost = costs.of(buffer.copied, buffer.capacity - bucket.class, buffer.allocations)
    prove cost == buffer_cost(bucket.class, start, plan, costs)
    prove 0 <= cost <= 1 << 87
    total += cost * bucket.weight
  }

  total
}

// The cost of one buffer, which already has a capacity and is filled to a length.
pub spec fn buffer_cost(length: Length, start: Length, plan: Plan, costs: Costs) -> Int {
  costs.copied * plan.copies(start, length)
    + costs.wasted * (plan.final_capacity(start, length) - length)
    + costs.allocation * plan.growths(start, length)
}

pub spec fn total_cost(buckets: [Bucket], start: Length, plan: Plan, costs: Costs) -> Int {
  buckets.sum(bucket => bucket.weight * buffer_cost(bucket.class, start, plan, costs))
}

// The same for new buffers, which have to allocate that capacity.
pub spec fn total_cost_if_new(buckets: [Bucket], start: Length, plan: Plan, costs: Costs) -> Int {
  total_cost(buckets, start, plan, costs) + start_cost(start, costs, total_weight(buckets))
}

pub spec fn start_cost(start: Length, costs: Costs, weight: Int) -> Int {
  if start == 0 { 0 } else { costs.allocation * weight }
}

// What charging for all of each buffer's final capacity adds to those, whatever the plan is.
pub spec fn used_cost(buckets: [Bucket], costs: Costs) -> Int {
  buckets.sum(bucket => costs.wasted * bucket.weight * bucket.class)
}
