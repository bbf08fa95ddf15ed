// Why the search's plan is the cheapest. No plan costs less than the recurrence's `least_cost`
// (`no_plan_is_cheaper`), and its steps cost exactly that (`choices_cost_the_least`). The costs
// here charge for all of a buffer's final capacity.

part of search

spec fn is_step_line(line: Line, buckets: [Bucket], costs: Costs) -> Bool {
  0 <= line.id < buckets.size
    and line.slope == buckets[line.id].class
    and line.intercept == step_intercept(buckets, costs, line.id)
}

spec fn are_best(buckets: [Bucket], choices: [Int], costs: Costs, first: Int) -> Bool {
  choices.size == buckets.size
    and first >= 0
    and every from in first..buckets.size { choices[from] == choice(buckets, costs, from) }
}

// What a plan costs for `buckets[from..]`, if the buffers start with `capacity`.
pub spec fn plan_cost(
  buckets: [Bucket],
  plan: Plan,
  costs: Costs,
  from: Int,
  capacity: Length,
) -> Int {
  decreases max(buckets.size - from, 0)

  if from < 0 or from >= buckets.size { return 0 }
  class = buckets[from].class
  buckets[from].weight * (
    costs.copied * plan.copies(capacity, class)
      + costs.wasted * plan.final_capacity(capacity, class)
      + costs.allocation * plan.growths(capacity, class)
  ) + plan_cost(buckets, plan, costs, from + 1, capacity)
}

pub proof fn used_space_is_constant(
  buckets: [Bucket],
  plan: Plan,
  costs: Costs,
  from: Int,
  capacity: Length,
) {
  require 0 <= from <= buckets.size
  claim plan_cost(buckets, plan, costs, from, capacity)
    == total_cost(buckets[from..], capacity, plan, costs) + used_cost(buckets[from..], costs)
  decreases buckets.size - from

  if from < buckets.size {
    used_space_is_constant(buckets, plan, costs, from + 1, capacity)
  }
}

// The buffers that fit in a capacity pay for that capacity.
pub proof fn some_fit(
  buckets: [Bucket],
  plan: Plan,
  costs: Costs,
  from: Int,
  to: Int,
  capacity: Length,
) {
  require 0 <= from <= to <= buckets.size
  require every i in from..to { buckets[i].class <= capacity }
  claim plan_cost(buckets, plan, costs, from, capacity)
    == plan_cost(buckets, plan, costs, to, capacity)
      + costs.wasted * capacity * (weight_from(buckets, from) - weight_from(buckets, to))
  decreases to - from

  if from < to { some_fit(buckets, plan, costs, from + 1, to, capacity) }
}

// The others copy it, and allocate the plan's next capacity.
pub proof fn the_rest_grow(
  buckets: [Bucket],
  plan: Plan,
  costs: Costs,
  from: Int,
  capacity: Length,
) {
  require 0 <= from <= buckets.size, capacity < Int.max_value()
  require every i in from..buckets.size { buckets[i].class > capacity }
  claim plan_cost(buckets, plan, costs, from, capacity)
    == plan_cost(buckets, plan, costs, from, plan.holding(capacity + 1))
      + costs.copied * capacity * weight_from(buckets, from)
      + costs.allocation * weight_from(buckets, from)
  decreases buckets.size - from

  if from < buckets.size { the_rest_grow(buckets, plan, costs, from + 1, capacity) }
}

// The first bucket from `from` on that doesn't fit in a capacity.
pub spec fn first_above(buckets: [Bucket], from: Int, capacity: Int) -> Int {
  require 0 <= from <= buckets.size
  claim from <= result <= buckets.size
  claim every i in from..result { buckets[i].class <= capacity }
  claim result == buckets.size or buckets[result].class > capacity
  claim weight_from(buckets, result) <= weight_from(buckets, from)
  decreases buckets.size - from

  if from < buckets.size and buckets[from].class <= capacity {
    first_above(buckets, from + 1, capacity)
  } else {
    from
  }
}

proof fn no_plan_is_cheaper(
  buckets: [Bucket],
  plan: Plan,
  costs: Costs,
  from: Int,
  capacity: Length,
) {
  require in_order(buckets), 0 <= from <= buckets.size
  claim plan_cost(buckets, plan, costs, from, capacity) >= least_cost(buckets, costs, from)
  decreases Int.max_value() - capacity

  above = first_above(buckets, from, capacity)
  weight = weight_from(buckets, from)
  weight_above = weight_from(buckets, above)
  some_fit(buckets, plan, costs, from, above, capacity)
  if above < buckets.size {
    the_rest_grow(buckets, plan, costs, above, capacity)
    no_plan_is_cheaper(buckets, plan, costs, above, plan.holding(capacity + 1))
  }

  if above > from {
    class = buckets[above - 1].class

    // Lowering the capacity to the largest class that it holds copies less, and wastes less.
    prove costs.copied * class * weight_above <= costs.copied * capacity * weight_above
    prove costs.wasted * class * (weight - weight_above)
      <= costs.wasted * capacity * (weight - weight_above)
    best_step_wins(buckets, costs, from, above - 1, costs.wasted * weight)
  }
}

// What new buffers cost by the recurrence's steps.
spec fn cost_of_choices(buckets: [Bucket], costs: Costs) -> Int {
  require buckets.size > 0

  first = buckets[choice(buckets, costs, 0)].class
  choice_cost(buckets, costs, 0) + start_cost(first, costs, weight_from(buckets, 0))
}

// Any start but 0 costs the same. A start of 0 only puts that off, except for empty buffers.
proof fn no_start_is_cheaper(buckets: [Bucket], plan: Plan, costs: Costs, start: Length) {
  require are_buckets(buckets), buckets.size > 0

  (weight, is_waiting) = (weight_from(buckets, 0), costs.favor_waiting(buckets[0].class))
  claim plan_cost(buckets, plan, costs, 0, start) + start_cost(start, costs, weight)
    >= cost_of_choices(buckets, costs) + Int(is_waiting and start > 0)

  best_step_wins(buckets, costs, 0, 0, costs.wasted * weight)
  if is_waiting {
    some_fit(buckets, plan, costs, 0, 1, start)
    if start == 0 { the_rest_grow(buckets, plan, costs, 1, 0) }
    no_plan_is_cheaper(
      buckets,
      plan,
      costs,
      1,
      if start == 0 { first_allocation_of(plan.steps) } else { start },
    )
  } else if start == 0 and buckets[0].class > 0 {
    the_rest_grow(buckets, plan, costs, 0, 0)
    no_plan_is_cheaper(buckets, plan, costs, 0, first_allocation_of(plan.steps))
  } else {
    no_plan_is_cheaper(buckets, plan, costs, 0, start)
  }
}

pub proof fn choices_cost_the_least(
  buckets: [Bucket],
  plan: Plan,
  costs: Costs,
  passed: [Length],
  from: Int,
) {
  require in_order(buckets), 0 <= from < buckets.size
  require plan.steps == passed + steps_from(buckets, costs, from)
  require every step in passed { step < buckets[from].class }
  claim plan_cost(buckets, plan, costs, from, buckets[choice(buckets, costs, from)].class)
    == choice_cost(buckets, costs, from)
  decreases buckets.size - from

  step = choice(buckets, costs, from)
  class = buckets[step].class
  some_fit(buckets, plan, costs, from, step + 1, class)
  if step + 1 < buckets.size {
    choice_is_least(buckets, costs, step + 1)
    the_rest_grow(buckets, plan, costs, step + 1, class)
    choices_cost_the_least(buckets, plan, costs, passed + [class], step + 1)
  }
}

proof fn choice_is_least(buckets: [Bucket], costs: Costs, from: Int) {
  require 0 <= from < buckets.size, not costs.favor_waiting(buckets[from].class)
  claim choice_cost(buckets, costs, from) == least_cost(buckets, costs, from)

  best_step_wins(buckets, costs, from, from, costs.wasted * weight_from(buckets, from))
}

// What a plan costs once its buffers are at its step `at`, if that's the class of bucket `step`.
proof fn step_is_taken(buckets: [Bucket], plan: Plan, costs: Costs, at: Int, from: Int, step: Int) {
  require in_order(buckets), 0 <= from <= step < buckets.size, 0 <= at < plan.steps.size
  require plan.steps[at] == buckets[step].class

  class = buckets[step].class
  onward = if step + 1 < buckets.size {
    plan_cost(buckets, plan, costs, step + 1, plan.holding(class + 1))
  } else {
    0
  }

  claim plan_cost(buckets, plan, costs, from, class) - onward
    == step_cost(buckets, costs, step, costs.wasted * weight_from(buckets, from))
      - least_cost(buckets, costs, step + 1)

  some_fit(buckets, plan, costs, from, step + 1, class)
  if step + 1 < buckets.size { the_rest_grow(buckets, plan, costs, step + 1, class) }
}

// A capacity that's above the best step costs more, whether or not any buffer ended at it.
proof fn larger_capacity_is_dearer(
  buckets: [Bucket],
  plan: Plan,
  costs: Costs,
  from: Int,
  capacity: Length,
) {
  require are_buckets(buckets), 0 <= from < buckets.size, is_in_range(capacity, buckets)
  require capacity > buckets[choice(buckets, costs, from)].class
  require not costs.favor_waiting(buckets[from].class)
  claim plan_cost(buckets, plan, costs, from, capacity) > least_cost(buckets, costs, from)

  above = first_above(buckets, from, capacity)
  (weight, weight_above) = (weight_from(buckets, from), weight_from(buckets, above))
  class = buckets[above - 1].class
  some_fit(buckets, plan, costs, from, above, capacity)
  best_step_wins(buckets, costs, from, above - 1, costs.wasted * weight)
  if above < buckets.size {
    the_rest_grow(buckets, plan, costs, above, capacity)
    no_plan_is_cheaper(buckets, plan, costs, above, plan.holding(capacity + 1))

    // If copies and waste are free, the best step is the last. Otherwise any spare capacity has a
    // cost.
    best_step_wins(buckets, costs, from, buckets.size - 1, costs.wasted * weight)
    least_cost_is_bounded(buckets, costs, from)
    prove 0 < weight_above < weight
    rate = costs.copied * weight_above + costs.wasted * (weight - weight_above)
    prove rate > 0 and class * rate + Int(class < capacity) <= capacity * rate
  }
}

// A plan makes the same choices from its step `at` until its step `turn`, which is larger.
proof fn larger_step_is_dearer(
  buckets: [Bucket],
  plan: Plan,
  costs: Costs,
  from: Int,
  at: Int,
  turn: Int,
) {
  require are_buckets(buckets), 0 <= from < buckets.size
  require 0 <= at <= turn < plan.steps.size, turn - at < steps_from(buckets, costs, from).size
  require every i in 0..at { plan.steps[i] < buckets[from].class }
  require every i in at..turn { plan.steps[i] == steps_from(buckets, costs, from)[i - at] }
  require is_in_range(plan.steps[turn], buckets)
  require plan.steps[turn] > steps_from(buckets, costs, from)[turn - at]
  require at < turn or not costs.favor_waiting(buckets[from].class)
  claim plan.steps[at] >= buckets[from].class
  claim plan_cost(buckets, plan, costs, from, plan.steps[at]) > choice_cost(buckets, costs, from)
  decreases turn - at

  if at < turn {
    step = choice(buckets, costs, from)
    choice_is_least(buckets, costs, step + 1)
    step_is_taken(buckets, plan, costs, at, from, step)
    larger_step_is_dearer(buckets, plan, costs, step + 1, at + 1, turn)
  } else {
    larger_capacity_is_dearer(buckets, plan, costs, from, plan.steps[turn])
  }
}

proof fn choices_are_cheapest(buckets: [Bucket], plan: Plan, costs: Costs) {
  require are_buckets(buckets), buckets.size > 0, plan.steps == steps_from(buckets, costs, 0)
  claim is_cheapest(plan, buckets, costs)

  weight_is_total(buckets, 0)
  choices_cost_the_least(buckets, plan, costs, [], 0)
  used_space_is_constant(buckets, plan, costs, 0, plan.steps[0])
  prove every other: Plan {
    every start: Length {
      total_cost_if_new(buckets, plan.steps[0], plan, costs)
        <= total_cost_if_new(buckets, start, other, costs)
    }
  } by {
    no_start_is_cheaper(buckets, other, costs, start)
    used_space_is_constant(buckets, other, costs, 0, start)
  }
}

proof fn choices_win_ties(buckets: [Bucket], plan: Plan, costs: Costs) {
  require are_buckets(buckets), buckets.size > 0, plan.steps == steps_from(buckets, costs, 0)
  claim wins_ties(plan, buckets, costs)

  weight_is_total(buckets, 0)
  choices_cost_the_least(buckets, plan, costs, [], 0)
  used_space_is_constant(buckets, plan, costs, 0, plan.steps[0])
  prove every other: Plan {
    every turn in 0..min(plan.steps.size, other.steps.size) {
      if turns_larger(other, plan, turn, buckets) {
        total_cost_if_new(buckets, plan.steps[0], plan, costs)
          < total_cost_if_new(buckets, other.steps[0], other, costs)
      }
    }
  } by {
    if turn == 0 and costs.favor_waiting(buckets[0].class) {
      no_start_is_cheaper(buckets, other, costs, other.steps[0])
    } else {
      larger_step_is_dearer(buckets, other, costs, 0, 0, turn)
    }

    used_space_is_constant(buckets, other, costs, 0, other.steps[0])
  }
}

pub proof fn choices_are_classes(buckets: [Bucket], costs: Costs, from: Int) {
  require are_buckets(buckets), 0 <= from < buckets.size

  steps = steps_from(buckets, costs, from)
  claim are_rising_classes(steps) and steps.last() == buckets[buckets.size - 1].class
  claim every step in steps { step >= buckets[from].class }

  decreases buckets.size - from

  next = choice(buckets, costs, from) + 1
  if next < buckets.size { choices_are_classes(buckets, costs, next) }
}
