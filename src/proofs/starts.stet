// What a ladder's buffers cost if they start with some other capacity than its first step, and join
// its plan when they outgrow that.

import ../costs { total_cost, used_cost }
import ../plans { Plan }
import ../search {
  choices_cost_the_least, plan_cost, some_fit, the_rest_grow, used_space_is_constant,
}
import ../size_classes { Length }
import ./recurrence { choice, steps_from }
import ./rungs { Rungs, cost_is_of_bucket }

// The first step from `at` on that holds a capacity, or else the last step.
pub spec fn joining_step(rungs: Rungs, at: Int, capacity: Int) -> Int {
  claim result >= at
  decreases max(rungs.count() - at, 0)

  next = rungs.choice(at + 1)
  is_outgrown = rungs.class(at) < capacity and at < next < rungs.count()
  if is_outgrown { joining_step(rungs, next, capacity) } else { at }
}

// `above` is the first rung that the capacity doesn't hold.
pub spec fn cost_of_start(rungs: Rungs, capacity: Int, above: Int) -> Int {
  (costs, at) = (rungs.costs, joining_step(rungs, rungs.choice(0), capacity))
  if rungs.class(at) == capacity { return rungs.cost(at, rungs.total()) }
  if rungs.class(at) < capacity { return capacity * (costs.wasted * rungs.total()) }
  outgrown = rungs.weight_from(above)
  capacity * (costs.wasted * (rungs.total() - outgrown) + costs.copied * outgrown)
    + costs.allocation * outgrown
    + rungs.cost(at, outgrown)
}

pub proof fn start_costs_that(rungs: Rungs, plan: Plan, capacity: Length, above: Int) {
  (buckets, costs) = (rungs.buckets, rungs.costs)

  require rungs.fit(), plan.steps == rungs.steps(), 0 <= above <= buckets.size
  require every i in 0..buckets.size { (buckets[i].class <= capacity) == (i < above) }

  claim cost_of_start(rungs, capacity, above)
    == total_cost(buckets, capacity, plan, costs) + used_cost(buckets, costs)

  at = joining_step(rungs, rungs.choice(0), capacity)
  (class, end) = (rungs.class(at), min(at + 1, buckets.size))
  plan_is_joined(rungs, plan, [], 0, capacity)
  used_space_is_constant(buckets, plan, costs, 0, capacity)
  if class == capacity {
    some_fit(buckets, plan, costs, 0, end, class)
  } else if class < capacity {
    some_fit(buckets, plan, costs, 0, buckets.size, capacity)
  } else {
    some_fit(buckets, plan, costs, 0, above, capacity)
    the_rest_grow(buckets, plan, costs, above, capacity)
    some_fit(buckets, plan, costs, above, end, class)
  }

  prove cost_of_start(rungs, capacity, above) == plan_cost(buckets, plan, costs, 0, capacity)
}

proof fn plan_is_joined(rungs: Rungs, plan: Plan, passed: [Length], from: Int, capacity: Length) {
  (buckets, costs) = (rungs.buckets, rungs.costs)

  require rungs.fit(), 0 <= from < buckets.size
  require plan.steps == passed + steps_from(buckets, costs, from)
  require every step in passed { step < buckets[from].class and step < capacity }

  at = joining_step(rungs, rungs.choice(from), capacity)
  (class, end) = (rungs.class(at), min(at + 1, buckets.size))
  claim 0 <= at < rungs.count() and (class >= capacity or end == buckets.size)
  claim if class > capacity { plan.holding(capacity + 1) == class }
  claim plan_cost(buckets, plan, costs, end, class) == rungs.cost(at, rungs.weight_from(end))

  decreases buckets.size - from

  (step, rung) = (choice(buckets, costs, from), rungs.choice(from))
  if buckets[step].class < capacity and step + 1 < buckets.size {
    plan_is_joined(rungs, plan, passed + [buckets[step].class], step + 1, capacity)
  } else {
    cost_is_of_bucket(rungs, rung, rungs.weight_from(from))
    choices_cost_the_least(buckets, plan, costs, passed, from)
    some_fit(buckets, plan, costs, from, step + 1, class)
  }
}
