// The recurrence that both forms of a site solve, and the steps that it leads to. The costs here
// charge for all of a buffer's final capacity, and a load is a weight times the price of waste.
// They include the allocation for growing out of a step, but not the one for starting at it.

import ../costs { Costs }
import ../histograms { Bucket, in_order, total_weight }
import ../size_classes { Length }

pub spec fn weight_from(buckets: [Bucket], from: Int) -> Int {
  claim result >= 0
  decreases max(buckets.size - from, 0)

  if 0 <= from < buckets.size { buckets[from].weight + weight_from(buckets, from + 1) } else { 0 }
}

// The least cost of `buckets[from..]`.
pub spec fn least_cost(buckets: [Bucket], costs: Costs, from: Int) -> Int {
  decreases (max(buckets.size - from, 0), 2)

  if from < 0 or from >= buckets.size { return 0 }
  best_step_cost(buckets, costs, from, costs.wasted * weight_from(buckets, from))
}

// The least that any first step from `step` up costs, at a given load.
pub spec fn best_step_cost(buckets: [Bucket], costs: Costs, step: Int, load: Int) -> Int {
  decreases (max(buckets.size - step, 0), 1)

  if step < 0 or step >= buckets.size { return 0 }
  cost = step_intercept(buckets, costs, step) + buckets[step].class * load
  if step + 1 == buckets.size {
    cost
  } else {
    min(cost, best_step_cost(buckets, costs, step + 1, load))
  }
}

pub spec fn step_intercept(buckets: [Bucket], costs: Costs, step: Int) -> Int {
  decreases (max(buckets.size - step, 0), 0)

  if step < 0 or step >= buckets.size { return 0 }
  least_cost(buckets, costs, step + 1)
    + (costs.copied - costs.wasted) * weight_from(buckets, step + 1) * buckets[step].class
    + costs.allocation * weight_from(buckets, step + 1)
}

pub spec fn step_cost(buckets: [Bucket], costs: Costs, step: Int, load: Int) -> Int {
  require 0 <= step < buckets.size

  step_intercept(buckets, costs, step) + buckets[step].class * load
}

// The last of the cheapest first steps from `step` up, at a given load.
pub spec fn best_step(buckets: [Bucket], costs: Costs, step: Int, load: Int) -> Int {
  require 0 <= step < buckets.size
  claim step <= result < buckets.size
  decreases buckets.size - step

  if step + 1 == buckets.size { return step }
  later = best_step(buckets, costs, step + 1, load)
  is_cheaper = step_cost(buckets, costs, step, load) < step_cost(buckets, costs, later, load)
  if is_cheaper { step } else { later }
}

// The step for the buffers that get as far as `buckets[from]`.
pub spec fn choice(buckets: [Bucket], costs: Costs, from: Int) -> Int {
  require 0 <= from < buckets.size

  if costs.favor_waiting(buckets[from].class) { return from }
  best_step(buckets, costs, from, costs.wasted * weight_from(buckets, from))
}

// What they cost if they start there. That's their least cost, unless the step is a wait at 0.
pub spec fn choice_cost(buckets: [Bucket], costs: Costs, from: Int) -> Int {
  require 0 <= from < buckets.size

  step_cost(buckets, costs, choice(buckets, costs, from), costs.wasted * weight_from(buckets, from))
}

// The steps that the choices lead through.
pub spec fn steps_from(buckets: [Bucket], costs: Costs, from: Int) -> [Length] {
  decreases max(buckets.size - from, 0)

  if from < 0 or from >= buckets.size { return [] }
  step = choice(buckets, costs, from)
  [buckets[step].class] + steps_from(buckets, costs, step + 1)
}

pub proof fn best_step_wins(buckets: [Bucket], costs: Costs, from: Int, other: Int, load: Int) {
  require 0 <= from <= other < buckets.size

  best = best_step(buckets, costs, from, load)
  least = best_step_cost(buckets, costs, from, load)
  claim least == step_cost(buckets, costs, best, load)
  claim least <= step_cost(buckets, costs, other, load)
  claim if other > best { least < step_cost(buckets, costs, other, load) }

  decreases buckets.size - from

  if from + 1 < buckets.size {
    best_step_wins(buckets, costs, from + 1, max(other, from + 1), load)
  }
}

pub proof fn weight_is_total(buckets: [Bucket], from: Int) {
  require 0 <= from <= buckets.size
  claim weight_from(buckets, from) == total_weight(buckets[from..])
  claim weight_from(buckets, from) <= total_weight(buckets)
  decreases buckets.size - from

  if from < buckets.size { weight_is_total(buckets, from + 1) }
}

pub proof fn weight_falls(buckets: [Bucket], from: Int, to: Int) {
  require 0 <= from <= to
  claim weight_from(buckets, to) <= weight_from(buckets, from)
  decreases to - from

  if from < to { weight_falls(buckets, from + 1, to) }
}

// Each buffer ends in at least the first class, and could start in the last.
pub proof fn least_cost_is_bounded(buckets: [Bucket], costs: Costs, from: Int) {
  require in_order(buckets), 0 <= from < buckets.size

  load = costs.wasted * weight_from(buckets, from)
  claim buckets[from].class * load <= least_cost(buckets, costs, from)
  claim least_cost(buckets, costs, from) <= buckets[buckets.size - 1].class * load

  decreases buckets.size - from

  best_step_wins(buckets, costs, from, buckets.size - 1, load)
  step = best_step(buckets, costs, from, load)
  class = buckets[step].class
  above = weight_from(buckets, step + 1)
  if step + 1 < buckets.size {
    least_cost_is_bounded(buckets, costs, step + 1)
    prove class * (costs.wasted * above) <= buckets[step + 1].class * (costs.wasted * above)
  }

  prove step_intercept(buckets, costs, step) >= 0
}
