// Why the search finds the recurrence's steps, and why those are the best. No sequence costs less
// than the recurrence says (`no_sequence_is_cheaper`), and its own costs exactly that
// (`steps_cost_that`).

part of limited_search

// Whether these are all the classes from the first to the last.
spec fn are_consecutive(classes: [Length]) -> Bool {
  classes.size > 0
    and are_rising_classes(classes)
    and every at in 1..classes.size { classes[at] == class_after(classes[at - 1]) }
}

spec fn are_classes_of(classes: [Length], problem: Problem) -> Bool {
  problem.is_valid()
    and total_weight(problem.buckets) <= most_weight
    and are_consecutive(classes)
    and classes[0] == problem.smallest()
    and classes[classes.size - 1] == problem.largest()
}

// The best step for the buffers that get as far as `classes[from]`.
spec fn choice(classes: [Length], problem: Problem, from: Int) -> Length {
  require 0 <= from < classes.size

  if from == 0 { problem.first() } else { problem.next(classes[from - 1]) }
}

// The largest step that they may take.
spec fn reach(classes: [Length], problem: Problem, from: Int) -> Int {
  require 0 <= from < classes.size

  if from > 0 { return problem.reach(classes[from - 1]) }
  if problem.costs.favor_waiting(problem.smallest()) { 0 } else { problem.largest() }
}

// The number of buckets that don't get that far.
spec fn buckets_below(classes: [Length], problem: Problem, from: Int) -> Int {
  require 0 <= from <= classes.size

  if from == 0 { 0 } else { first_above(problem.buckets, 0, classes[from - 1]) }
}

spec fn are_best(choices: [Int], classes: [Length], problem: Problem, first: Int) -> Bool {
  choices.size == classes.size and first >= 0 and every from in first..classes.size {
    from <= choices[from] < classes.size
      and classes[choices[from]] == choice(classes, problem, from)
  }
}

spec fn is_modest(intercept: Int) -> Bool { -(1 << 123) <= intercept <= 1 << 126 }

spec fn are_intercepts(intercepts: [i128], classes: [Length], problem: Problem, from: Int) -> Bool {
  intercepts.size == classes.size and from >= 0 and every at in from..classes.size {
    intercepts[at] == problem.intercept(classes[at]) and is_modest(intercepts[at])
  }
}

proof fn class_is_listed(classes: [Length], class: Length, from: Int) {
  require are_consecutive(classes), is_class(class), 0 <= from < classes.size
  require classes[from] <= class <= classes[classes.size - 1]
  claim classes.has(class)
  decreases classes.size - from

  if classes[from] < class { class_is_listed(classes, class, from + 1) }
}

proof fn bucket_is_counted(classes: [Length], problem: Problem, from: Int) {
  require are_classes_of(classes, problem), 0 <= from < classes.size

  (buckets, uncounted) = (problem.buckets, buckets_below(classes, problem, from + 1))
  claim 0 < uncounted <= buckets.size
  claim buckets_below(classes, problem, from)
    == uncounted - Int(buckets[uncounted - 1].class == classes[from])
}

proof fn choice_wins(classes: [Length], problem: Problem, from: Int, other: Length) {
  require are_classes_of(classes, problem), 0 <= from < classes.size
  require is_class(other), classes[from] <= other <= problem.largest()

  (step, high) = (choice(classes, problem, from), reach(classes, problem, from))
  weight = weight_from(problem.buckets, buckets_below(classes, problem, from))
  claim is_class(step) and classes[from] <= step <= high <= problem.largest()
  claim if other <= high { problem.beats(step, other, weight) }

  if from == 0 { first_wins(problem, other) } else { next_wins(problem, classes[from - 1], other) }
}

// The best of the classes up to `furthest` is the recurrence's choice, if that's one of them.
proof fn choice_is_found(classes: [Length], problem: Problem, from: Int, furthest: Int, best: Int) {
  require are_classes_of(classes, problem), 0 <= from <= best <= furthest < classes.size
  require choice(classes, problem, from) <= classes[furthest] <= reach(classes, problem, from)

  weight = weight_from(problem.buckets, buckets_below(classes, problem, from))

  require every at in from..=furthest { problem.beats(classes[best], classes[at], weight) }

  claim classes[best] == choice(classes, problem, from)

  choice_wins(classes, problem, from, classes[best])
  class_is_listed(classes, choice(classes, problem, from), from)
}

// What a plan costs once its buffers have a capacity, given what it costs when they've outgrown it.
proof fn step_is_taken(problem: Problem, plan: Plan, from: Int, capacity: Length) {
  (buckets, costs) = (problem.buckets, problem.costs)
  above = first_above(buckets, 0, capacity)

  require problem.is_valid(), 0 <= from <= above

  extra = if capacity < problem.largest() {
    plan_cost(buckets, plan, costs, above, plan.holding(capacity + 1)) - problem.onward(capacity)
  } else {
    0
  }

  claim plan_cost(buckets, plan, costs, from, capacity)
    == problem.cost(capacity, weight_from(buckets, from)) + extra

  some_fit(buckets, plan, costs, from, above, capacity)
  if capacity < problem.largest() {
    the_rest_grow(buckets, plan, costs, above, capacity)
    next_wins(problem, capacity, capacity)
  }
}

proof fn no_sequence_is_cheaper(problem: Problem, plan: Plan, from: Int, capacity: Length) {
  (buckets, largest) = (problem.buckets, problem.largest())

  require problem.is_valid(), is_sequence(plan.steps, problem.limit)
  require is_class(capacity), capacity == 0 or capacity >= first_allocation_of(plan.steps)
  require 0 <= from <= first_above(buckets, 0, capacity)

  weight = weight_from(buckets, from)
  claim plan_cost(buckets, plan, problem.costs, from, capacity)
    >= problem.cost(min(capacity, largest), weight)

  decreases Int.max_value() - capacity

  step_is_taken(problem, plan, from, capacity)
  if capacity < largest {
    next = plan.holding(capacity + 1)
    growth_is_limited(plan.steps, problem.limit, capacity + 1)
    next_wins(problem, capacity, min(next, largest))
    no_sequence_is_cheaper(problem, plan, first_above(buckets, 0, capacity), next)
  }
}

proof fn steps_cost_that(problem: Problem, plan: Plan, at: Int) {
  require problem.is_valid(), are_rising_classes(plan.steps), problem.leads_through(plan.steps)
  require 0 <= at < plan.steps.size

  (buckets, from) = (problem.buckets, buckets_below(plan.steps, problem, at))
  claim plan_cost(buckets, plan, problem.costs, from, plan.steps[at])
    == problem.cost(plan.steps[at], weight_from(buckets, from))

  decreases plan.steps.size - at

  step_is_taken(problem, plan, from, plan.steps[at])
  if at + 1 < plan.steps.size { steps_cost_that(problem, plan, at + 1) }
}

// A plan takes the best steps from its step `at` until its step `turn`, which is larger.
proof fn larger_step_is_dearer(problem: Problem, best: [Length], plan: Plan, at: Int, turn: Int) {
  require problem.is_valid(), problem.leads_through(best), best[0] == problem.first()
  require is_sequence(plan.steps, problem.limit), 0 <= at <= turn < min(best.size, plan.steps.size)
  require every i in 0..turn { plan.steps[i] == best[i] }
  require best[turn] < plan.steps[turn] <= problem.largest()

  (buckets, from) = (problem.buckets, buckets_below(plan.steps, problem, at))
  cost = plan_cost(buckets, plan, problem.costs, from, plan.steps[at])
  claim if at == 0 {
    cost + start_cost(plan.steps[0], problem.costs, problem.total()) > problem.cost_if_new(best[0])
  } else {
    cost > problem.cost(best[at], weight_from(buckets, from))
  }

  decreases turn - at

  step = plan.steps[at]
  if at < turn {
    step_is_taken(problem, plan, from, step)
    next_step_holds(plan.steps, at)
    larger_step_is_dearer(problem, best, plan, at + 1, turn)
  } else {
    no_sequence_is_cheaper(problem, plan, from, step)
    if at == 0 { first_wins(problem, step) } else { next_wins(problem, best[at - 1], step) }
  }
}

// The recurrence's steps keep the rules.
pub proof fn limited_steps_are_best(plan: Plan, problem: Problem) {
  require problem.is_valid(), plan.steps == problem.steps()

  (buckets, costs, limit) = (problem.buckets, problem.costs, problem.limit)
  claim is_sequence(plan.steps, limit) and plan.steps.last() == problem.largest()
  claim is_cheapest_within(plan, buckets, costs, limit)
  claim wins_ties_within(plan, buckets, costs, limit)

  weight_is_total(buckets, 0)
  first_wins(problem, problem.largest())
  steps_are_a_sequence(problem, problem.first())
  steps_cost_that(problem, plan, 0)
  used_space_is_constant(buckets, plan, costs, 0, plan.steps[0])
  prove every other: Plan {
    if is_sequence(other.steps, limit) {
      total_cost_if_new(buckets, plan.steps[0], plan, costs)
        <= total_cost_if_new(buckets, other.steps[0], other, costs)
    }
  } by {
    no_sequence_is_cheaper(problem, other, 0, other.steps[0])
    first_wins(problem, min(other.steps[0], problem.largest()))
    used_space_is_constant(buckets, other, costs, 0, other.steps[0])
  }

  prove every other: Plan {
    every turn in 0..min(plan.steps.size, other.steps.size) {
      if is_sequence(other.steps, limit) and turns_larger(other, plan, turn, buckets) {
        total_cost_if_new(buckets, plan.steps[0], plan, costs)
          < total_cost_if_new(buckets, other.steps[0], other, costs)
      }
    }
  } by {
    larger_step_is_dearer(problem, plan.steps, other, 0, turn)
  }
}
