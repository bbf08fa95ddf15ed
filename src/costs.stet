// What it costs to grow buffers by a plan.

import ./histograms { Bucket }
import ./plans { Buffer, Plan }
import ./size_classes { Length }

// The cost of one element. Only ratios matter, and the limit keeps a histogram's cost in an i128.
pub type Price = Int where 0 <= it <= 1_000_000

// The relative costs of copying an element when a buffer grows, and of an element's worth of
// capacity that's still unused when the buffer is finished.
pub data Costs { copied: Price, wasted: Price }

internal fn Costs.of(self, copied: i128, wasted: i128) -> i128 {
  copied * @copied + wasted * @wasted
}

// Returns the weighted cost of a histogram's buffers, if each starts with the given capacity and
// grows by the plan. The buckets are in order, so one buffer can be filled to each of them in turn.
pub fn histogram_cost(buckets: [Bucket], start: Length, plan: Plan, costs: Costs) -> i128 {
  var buffer = Buffer { capacity: start }, total: i128 = 0
  for bucket in buckets {
    buffer.fill_to(bucket.class, plan)
    total += costs.of(buffer.copied, buffer.capacity - bucket.class) * bucket.weight
  }

  total
}
