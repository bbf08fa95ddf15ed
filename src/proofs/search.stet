// Why the search's plan is the cheapest. `least_cost` is the recurrence that the search solves. No
// plan costs less than it (`no_plan_is_cheaper`), and the search's plan costs exactly that
// (`choices_cost_the_least`). The costs here charge for all of a buffer's final capacity.

part of search

spec fn weight_from(buckets: [Bucket], from: Int) -> Int {
  claim result >= 0
  decreases max(buckets.size - from, 0)

  if 0 <= from < buckets.size { buckets[from].weight + weight_from(buckets, from + 1) } else { 0 }
}

// The least cost of `buckets[from..]`.
spec fn least_cost(buckets: [Bucket], costs: Costs, from: Int) -> Int {
  decreases (max(buckets.size - from, 0), 2)

  if from < 0 or from >= buckets.size { return 0 }
  best_step_cost(buckets, costs, from, costs.wasted * weight_from(buckets, from))
}

// The least that any first step from `step` up costs, at a given load.
spec fn best_step_cost(buckets: [Bucket], costs: Costs, step: Int, load: Int) -> Int {
  decreases (max(buckets.size - step, 0), 1)

  if step < 0 or step >= buckets.size { return 0 }
  cost = step_intercept(buckets, costs, step) + buckets[step].class * load
  if step + 1 == buckets.size {
    cost
  } else {
    min(cost, best_step_cost(buckets, costs, step + 1, load))
  }
}

spec fn step_intercept(buckets: [Bucket], costs: Costs, step: Int) -> Int {
  decreases (max(buckets.size - step, 0), 0)

  if step < 0 or step >= buckets.size { return 0 }
  least_cost(buckets, costs, step + 1)
    + (costs.copied - costs.wasted) * weight_from(buckets, step + 1) * buckets[step].class
}

spec fn is_step_line(line: Line, buckets: [Bucket], costs: Costs) -> Bool {
  0 <= line.id < buckets.size
    and line.slope == buckets[line.id].class
    and line.intercept == step_intercept(buckets, costs, line.id)
}

spec fn is_best(buckets: [Bucket], costs: Costs, from: Int, step: Int) -> Bool {
  0 <= from <= step < buckets.size
    and least_cost(buckets, costs, from)
      == step_intercept(buckets, costs, step)
        + buckets[step].class * (costs.wasted * weight_from(buckets, from))
}

spec fn are_best(buckets: [Bucket], choices: [Int], costs: Costs, first: Int) -> Bool {
  choices.size == buckets.size
    and first >= 0
    and every from in first..buckets.size { is_best(buckets, costs, from, choices[from]) }
}

// The steps that the choices lead through.
spec fn steps_from(buckets: [Bucket], choices: [Int], from: Int) -> [Length] {
  decreases max(buckets.size - from, 0)

  if not (0 <= from < choices.size and from <= choices[from] < buckets.size) { return [] }
  [buckets[choices[from]].class] + steps_from(buckets, choices, choices[from] + 1)
}

// What a plan costs for `buckets[from..]`, if the buffers start with `capacity`.
spec fn plan_cost(buckets: [Bucket], plan: Plan, costs: Costs, from: Int, capacity: Length) -> Int {
  decreases max(buckets.size - from, 0)

  if from < 0 or from >= buckets.size { return 0 }
  class = buckets[from].class
  buckets[from].weight * (
    costs.copied * plan.copies(capacity, class)
      + costs.wasted * plan.final_capacity(capacity, class)
  ) + plan_cost(buckets, plan, costs, from + 1, capacity)
}

proof fn used_space_is_constant(
  buckets: [Bucket],
  plan: Plan,
  costs: Costs,
  from: Int,
  capacity: Length,
) {
  require 0 <= from <= buckets.size
  claim plan_cost(buckets, plan, costs, from, capacity)
    == total_cost(buckets[from..], capacity, plan, costs)
      + buckets[from..].sum(bucket => costs.wasted * bucket.weight * bucket.class)
  decreases buckets.size - from

  if from < buckets.size {
    used_space_is_constant(buckets, plan, costs, from + 1, capacity)
  }
}

// The buffers that fit in a capacity pay for that capacity.
proof fn some_fit(
  buckets: [Bucket],
  plan: Plan,
  costs: Costs,
  from: Int,
  to: Int,
  capacity: Length,
) {
  require 0 <= from <= to <= buckets.size
  require every i in from..to { buckets[i].class <= capacity }
  claim plan_cost(buckets, plan, costs, from, capacity)
    == plan_cost(buckets, plan, costs, to, capacity)
      + costs.wasted * capacity * (weight_from(buckets, from) - weight_from(buckets, to))
  decreases to - from

  if from < to { some_fit(buckets, plan, costs, from + 1, to, capacity) }
}

// The others copy it, and go on to the plan's next capacity.
proof fn the_rest_grow(buckets: [Bucket], plan: Plan, costs: Costs, from: Int, capacity: Length) {
  require 0 <= from <= buckets.size, capacity < Int.max_value()
  require every i in from..buckets.size { buckets[i].class > capacity }
  claim plan_cost(buckets, plan, costs, from, capacity)
    == plan_cost(buckets, plan, costs, from, plan.holding(capacity + 1))
      + costs.copied * capacity * weight_from(buckets, from)
  decreases buckets.size - from

  if from < buckets.size { the_rest_grow(buckets, plan, costs, from + 1, capacity) }
}

proof fn best_step_is_least(buckets: [Bucket], costs: Costs, from: Int, step: Int, load: Int) {
  require 0 <= from <= step < buckets.size
  claim best_step_cost(buckets, costs, from, load)
    <= step_intercept(buckets, costs, step) + buckets[step].class * load
  decreases step - from

  if from < step { best_step_is_least(buckets, costs, from + 1, step, load) }
}

// The first bucket from `from` on that doesn't fit in a capacity.
spec fn first_above(buckets: [Bucket], from: Int, capacity: Int) -> Int {
  require 0 <= from <= buckets.size
  claim from <= result <= buckets.size
  claim every i in from..result { buckets[i].class <= capacity }
  claim result == buckets.size or buckets[result].class > capacity
  claim weight_from(buckets, result) <= weight_from(buckets, from)
  decreases buckets.size - from

  if from < buckets.size and buckets[from].class <= capacity {
    first_above(buckets, from + 1, capacity)
  } else {
    from
  }
}

proof fn no_plan_is_cheaper(
  buckets: [Bucket],
  plan: Plan,
  costs: Costs,
  from: Int,
  capacity: Length,
) {
  require in_order(buckets), 0 <= from <= buckets.size
  claim plan_cost(buckets, plan, costs, from, capacity) >= least_cost(buckets, costs, from)
  decreases Int.max_value() - capacity

  above = first_above(buckets, from, capacity)
  weight = weight_from(buckets, from)
  weight_above = weight_from(buckets, above)
  some_fit(buckets, plan, costs, from, above, capacity)
  if above < buckets.size {
    the_rest_grow(buckets, plan, costs, above, capacity)
    no_plan_is_cheaper(buckets, plan, costs, above, plan.holding(capacity + 1))
  }

  if above > from {
    class = buckets[above - 1].class

    // Lowering the capacity to the largest class that it holds copies less, and wastes less.
    prove costs.copied * class * weight_above <= costs.copied * capacity * weight_above
    prove costs.wasted * class * (weight - weight_above)
      <= costs.wasted * capacity * (weight - weight_above)
    best_step_is_least(buckets, costs, from, above - 1, costs.wasted * weight)
  }
}

proof fn choices_cost_the_least(
  buckets: [Bucket],
  choices: [Int],
  plan: Plan,
  costs: Costs,
  passed: [Length],
  from: Int,
) {
  require in_order(buckets), are_best(buckets, choices, costs, 0), 0 <= from < buckets.size
  require plan.steps == passed + steps_from(buckets, choices, from)
  require every step in passed { step < buckets[from].class }
  claim plan_cost(buckets, plan, costs, from, buckets[choices[from]].class)
    == least_cost(buckets, costs, from)
  decreases buckets.size - from

  prove is_best(buckets, costs, from, choices[from])

  class = buckets[choices[from]].class
  above = choices[from] + 1
  some_fit(buckets, plan, costs, from, above, class)
  if above < buckets.size {
    the_rest_grow(buckets, plan, costs, above, class)
    choices_cost_the_least(buckets, choices, plan, costs, passed + [class], above)
  }
}

proof fn choices_are_cheapest(buckets: [Bucket], choices: [Int], plan: Plan, costs: Costs) {
  require in_order(buckets), are_best(buckets, choices, costs, 0), buckets.size > 0
  require plan.steps == steps_from(buckets, choices, 0)
  claim is_cheapest(plan, buckets, costs)

  choices_cost_the_least(buckets, choices, plan, costs, [], 0)
  used_space_is_constant(buckets, plan, costs, 0, plan.steps[0])
  prove every other: Plan {
    every start: Length {
      total_cost(buckets, plan.steps[0], plan, costs) <= total_cost(buckets, start, other, costs)
    }
  } by {
    no_plan_is_cheaper(buckets, other, costs, 0, start)
    used_space_is_constant(buckets, other, costs, 0, start)
  }
}
