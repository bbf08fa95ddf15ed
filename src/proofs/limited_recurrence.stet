// The recurrence that limited_search.stet solves, and the steps that it leads to. The costs here
// charge for all of a buffer's final capacity, and for growing out of a step, but not for starting.
//
// The definitions are opaque, so that other proofs work from the lemmas here.

import ../costs { Costs, start_cost }
import ../histograms { Bucket, are_buckets, most_weight, total_weight }
import ../plans { GrowthLimit, is_sequence }
import ../search { first_above }
import ../size_classes {
  Length, class_after, class_number, classes_are_few, classes_are_spread, is_class,
  numbers_are_in_order,
}
import ./recurrence { weight_from }

pub spec data Problem { buckets: List<Bucket>, costs: Costs, limit: GrowthLimit }

pub spec fn Problem.is_valid(self) -> Bool { @buckets.size > 0 and are_buckets(@buckets) }

pub spec fn Problem.smallest(self) -> Length {
  if @buckets.is_empty() { 0 } else { @buckets[0].class }
}

pub spec fn Problem.largest(self) -> Length {
  if @buckets.is_empty() { 0 } else { @buckets[@buckets.size - 1].class }
}

pub spec fn Problem.total(self) -> Int { weight_from(@buckets, 0) }

// The weight of the buffers that outgrow a step.
pub spec fn Problem.weight_above(self, step: Length) -> Int {
  weight_from(@buckets, first_above(@buckets, 0, step))
}

// The most that can come after a step.
pub spec fn Problem.reach(self, step: Length) -> Int {
  if step == 0 { @largest() } else { min(@largest(), @limit * step) }
}

// What some buffers cost if they start at a step, given their weight.
pub spec fn Problem.cost(self, step: Length, weight: Int) -> Int {
  @intercept(step) + step * (@costs.wasted * weight)
}

// What all the buffers cost if they start at a step, and have to allocate it.
pub spec fn Problem.cost_if_new(self, step: Length) -> Int {
  @cost(step, @total()) + start_cost(step, @costs, @total())
}

pub spec fn Problem.intercept(self, step: Length) -> Int {
  opaque

  claim if step >= @largest() { result == 0 }
  decreases (max(@largest() - step, 0), 0)

  if step >= @largest() { return 0 }
  above = @weight_above(step)
  @least(class_after(step), @reach(step), above)
    + (@costs.copied - @costs.wasted) * above * step
    + @costs.allocation * above
}

// The least that any class from `low` to `high` costs.
spec fn Problem.least(self, low: Length, high: Int, weight: Int) -> Int {
  decreases (max(@largest() - low, 0), 1)

  cost = @intercept(low) + low * (@costs.wasted * weight)
  if low >= @largest() or class_after(low) > high { return cost }
  min(cost, @least(class_after(low), high, weight))
}

// The last of the classes that cost that.
spec fn Problem.best(self, low: Length, high: Int, weight: Int) -> Length {
  claim result >= low
  decreases max(@largest() - low, 0)

  if low >= @largest() or class_after(low) > high { return low }
  later = @best(class_after(low), high, weight)
  if @cost(low, weight) < @cost(later, weight) { low } else { later }
}

// Whether one step is better than another, or is that one. A tie goes to the larger.
pub spec fn Problem.beats(self, step: Length, other: Length, weight: Int) -> Bool {
  @cost(step, weight) + Int(step < other) <= @cost(other, weight)
}

pub spec fn Problem.first(self) -> Length {
  opaque

  if @costs.favor_waiting(@smallest()) { 0 } else { @best(@smallest(), @largest(), @total()) }
}

pub spec fn Problem.next(self, step: Length) -> Length {
  opaque

  claim step >= @largest() or result > step

  if step >= @largest() {
    step
  } else {
    @best(class_after(step), @reach(step), @weight_above(step))
  }
}

// The least cost of the buffers that outgrow a step, once they've copied it.
pub spec fn Problem.onward(self, step: Length) -> Int { @cost(@next(step), @weight_above(step)) }

pub spec fn Problem.steps(self) -> [Length] { @steps_at(@first()) }

pub spec fn Problem.steps_at(self, step: Length) -> [Length] {
  claim result.size > 0 and result[0] == step
  decreases max(@largest() - step, 0)

  if step >= @largest() { [step] } else { [step] + @steps_at(@next(step)) }
}

// Whether each of some steps is the best after the one before, up to the largest class.
pub spec fn Problem.leads_through(self, steps: [Length]) -> Bool {
  steps.last() == @largest() and every at in 1..steps.size {
    steps[at - 1] < @largest() and steps[at] == @next(steps[at - 1])
  }
}

proof fn best_wins(problem: Problem, low: Length, high: Int, weight: Int, other: Length) {
  require is_class(low), low <= high <= problem.largest()

  best = problem.best(low, high, weight)
  claim is_class(best) and best <= high
  claim problem.least(low, high, weight) == problem.cost(best, weight)
  claim if is_class(other) and low <= other <= high { problem.beats(best, other, weight) }

  decreases problem.largest() - low

  if low < problem.largest() and class_after(low) <= high {
    best_wins(problem, class_after(low), high, weight, other)
  }
}

pub proof fn next_wins(problem: Problem, step: Length, other: Length) {
  require problem.is_valid(), step < problem.largest()

  (next, above, costs) = (problem.next(step), problem.weight_above(step), problem.costs)
  claim is_class(next) and next <= problem.reach(step) and class_after(step) <= problem.reach(step)
  claim problem.intercept(step)
    == problem.onward(step)
      + (costs.copied - costs.wasted) * above * step
      + costs.allocation * above
  claim if is_class(other) and step < other <= problem.reach(step) {
    problem.beats(next, other, above)
  }

  best_wins(problem, class_after(step), problem.reach(step), above, other)
}

// A step that's below the smallest bucket only adds a copy and an allocation.
pub proof fn first_wins(problem: Problem, other: Length) {
  require problem.is_valid(), is_class(other), other <= problem.largest()
  claim is_class(problem.first()) and problem.smallest() <= problem.first() <= problem.largest()
  claim problem.cost_if_new(problem.first()) + Int(problem.first() < other)
    <= problem.cost_if_new(other)
  claim if problem.costs.favor_waiting(problem.smallest()) { problem.first() == 0 }
  decreases problem.largest() - other

  best_wins(problem, problem.smallest(), problem.largest(), problem.total(), other)
  if problem.costs.favor_waiting(problem.smallest()) {
    if other > 0 {
      (costs, above) = (problem.costs, problem.weight_above(0))
      next_wins(problem, 0, other)
      prove costs.allocation * above < costs.allocation * problem.total()
      prove other * (costs.wasted * above) <= other * (costs.wasted * problem.total())
    }
  } else if other < problem.smallest() {
    next_wins(problem, other, other)
    first_wins(problem, problem.next(other))
  }
}

proof fn less_is_above(problem: Problem, low: Length, high: Length) {
  require problem.is_valid(), low <= high
  claim problem.weight_above(high) <= problem.weight_above(low) <= total_weight(problem.buckets)
}

// The lower a step is, the lower the one after it, unless it's 0.
pub proof fn nexts_rise(problem: Problem, low: Length, high: Length) {
  require problem.is_valid(), 0 < low <= high < problem.largest()
  claim problem.next(low) <= problem.next(high)

  (upper, lower, wasted) = (problem.next(low), problem.next(high), problem.costs.wasted)
  if lower < upper {
    next_wins(problem, low, lower)
    next_wins(problem, high, upper)
    less_is_above(problem, low, high)
    prove (upper - lower) * (wasted * problem.weight_above(high))
      <= (upper - lower) * (wasted * problem.weight_above(low))
  }
}

pub proof fn steps_are_a_sequence(problem: Problem, step: Length) {
  require problem.is_valid(), is_class(step), step <= problem.largest()
  claim is_sequence(problem.steps_at(step), problem.limit)
  claim problem.leads_through(problem.steps_at(step))
  decreases problem.largest() - step

  if step < problem.largest() {
    next_wins(problem, step, step)
    steps_are_a_sequence(problem, problem.next(step))
  }
}

// No weight times an element's price is more than this.
pub const most_load = 1 << 59

// The same for an allocation's price.
const most_for_allocating: i128 = 1 << 69

// Going through every class is allowed, and the classes add up to at most 9 times their span.
pub proof fn onward_is_bounded(problem: Problem, step: Length) {
  require problem.is_valid(), total_weight(problem.buckets) <= most_weight
  require is_class(step), step < problem.largest()
  claim 0
    <= problem.onward(step)
    <= 9 * most_load * (problem.largest() - step) + most_for_allocating * (248 - class_number(step))
  decreases problem.largest() - step

  (next, nearest) = (problem.next(step), class_after(step))
  next_wins(problem, step, nearest)
  classes_are_spread(step, nearest)
  numbers_are_in_order(nearest, step)
  classes_are_few(nearest)

  // The best step costs at least nothing, and at most what the nearest class does.
  step_adds_little(problem, step, next)
  step_adds_little(problem, step, nearest)
  if next < problem.largest() { onward_is_bounded(problem, next) }
  if nearest < problem.largest() { onward_is_bounded(problem, nearest) }
}

// Each buffer that gets to a step either ends in it, or copies it and allocates again.
proof fn step_adds_little(problem: Problem, earlier: Length, step: Length) {
  require problem.is_valid(), total_weight(problem.buckets) <= most_weight, earlier <= step

  weight = problem.weight_above(earlier)
  onward = if step < problem.largest() { problem.onward(step) } else { 0 }
  claim 0 <= problem.cost(step, weight) - onward <= most_load * step + most_for_allocating

  (costs, above) =
    (problem.costs, if step < problem.largest() { problem.weight_above(step) } else { 0 })
  less_is_above(problem, earlier, step)
  if step < problem.largest() { next_wins(problem, step, step) }
  load = costs.wasted * (weight - above) + costs.copied * above
  prove 0 <= load <= 1_000_000 * weight <= most_load
  prove 0 <= costs.allocation * above <= most_for_allocating
  prove problem.cost(step, weight) - onward == load * step + costs.allocation * above
}
