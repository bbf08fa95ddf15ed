// What the tests of the two searches share.

import ./costs { Costs, histogram_cost }
import ./histograms { Bucket }
import ./plans { Plan }
import ./size_classes { Length }

pub type Small = Int where 0 <= it <= 9

// The cost as the README gives it. The last of the capacities has to hold every bucket.
pub fn plain_cost(buckets: [Bucket], capacities: [Length], costs: Costs) -> Int {
  buckets.sum(bucket => {
    copied = capacities.filter(capacity => capacity < bucket.class).sum(capacity => Int(capacity))
    last = capacities.first_where(capacity => capacity >= bucket.class) else panic("too small")
    allocations = capacities.count(capacity => 0 < capacity <= last)
    bucket.weight * (
      costs.copied * copied + costs.wasted * (last - bucket.class) + costs.allocation * allocations
    )
  })
}

pub fn cost_if_new(buckets: [Bucket], start: Length, plan: Plan, costs: Costs) -> i128 {
  weight = buckets.sum(bucket => Int(bucket.weight))
  histogram_cost(buckets, start, plan, costs) + i128(costs.to_start(start)) * weight
}
