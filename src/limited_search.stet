// Finds the cheapest plan that keeps to a growth limit.
//
// A class that no buffer ended in can be worth making a step here, since a larger one is in reach
// from there. So this dynamic program goes over every class from the largest bucket's down to the
// smallest's, and tries each step that's in reach. That's much slower than search.stet, so it's
// only for a histogram whose cheapest plan breaks the limit. As there, a cost here charges for all
// of a buffer's final capacity.

part proofs/limited_search

import ./costs { Costs, start_cost, total_cost_if_new }
import ./histograms { Bucket, Weight, are_buckets, most_weight, total_weight }
import ./plans {
  GrowthLimit, Plan, are_rising_classes, first_allocation_of, growth_is_limited, is_sequence,
  may_follow, next_step_holds,
}
import ./proofs/limited_recurrence {
  Problem, first_wins, most_load, next_wins, nexts_rise, onward_is_bounded, steps_are_a_sequence,
}
import ./proofs/recurrence { weight_from, weight_is_total }
import ./search {
  first_above, plan_cost, some_fit, the_rest_grow, turns_larger, used_space_is_constant,
}
import ./size_classes { Length, class_after, class_of, is_class }

// Of equally cheap plans, this returns the one that has the larger step where they first differ.
pub fn cheapest_plan_within(buckets: [Bucket], costs: Costs, limit: GrowthLimit) -> Plan {
  spec problem = Problem { buckets, costs, limit }

  require buckets.size > 0
  proved require are_buckets(buckets), total_weight(buckets) <= most_weight
  claim result.steps == problem.steps()
  claim never panics

  classes = classes_between(buckets[0].class, buckets[buckets.size - 1].class)
  choices = first_steps(classes, buckets, costs, limit)
  var steps = List<Length>(), at = 0
  while at < classes.size {
    invariant problem.steps()
      == if at < classes.size { steps + problem.steps_at(classes[choices[at]]) } else { steps }

    steps.push(classes[choices[at]])
    at = choices[at] + 1
  }

  Plan { steps }
}

// No sequence of size classes that keeps to the limit costs less on these buckets.
pub spec fn is_cheapest_within(
  plan: Plan,
  buckets: [Bucket],
  costs: Costs,
  limit: GrowthLimit,
) -> Bool {
  every other: Plan {
    if is_sequence(other.steps, limit) {
      total_cost_if_new(buckets, plan.steps[0], plan, costs)
        <= total_cost_if_new(buckets, other.steps[0], other, costs)
    }
  }
}

// One that starts the same way, and then takes a larger step up to the largest class, costs more.
pub spec fn wins_ties_within(
  plan: Plan,
  buckets: [Bucket],
  costs: Costs,
  limit: GrowthLimit,
) -> Bool {
  every other: Plan {
    every turn in 0..min(plan.steps.size, other.steps.size) {
      if is_sequence(other.steps, limit) and turns_larger(other, plan, turn, buckets) {
        total_cost_if_new(buckets, plan.steps[0], plan, costs)
          < total_cost_if_new(buckets, other.steps[0], other, costs)
      }
    }
  }
}

fn classes_between(smallest: Length, largest: Length) -> List<Length> {
  proved require is_class(smallest), is_class(largest), smallest <= largest
  claim are_consecutive(result) and result[0] == smallest and result[result.size - 1] == largest
  claim never panics

  var classes: List<Length> = [smallest], class = smallest
  while class < largest {
    invariant classes[classes.size - 1] == class <= largest

    prove class_of(class + 1) == class_after(class)
    class = class_of(class + 1)
    classes.push(class)
  }

  classes
}

// For each `from`, returns where the best step is for the buffers that outgrow the class before it.
fn first_steps(
  classes: [Length],
  buckets: [Bucket],
  costs: Costs,
  limit: GrowthLimit,
) -> List<Int> {
  spec problem = Problem { buckets, costs, limit }

  proved require are_classes_of(classes, problem)
  claim are_best(result, classes, problem, 0)
  claim never panics

  var choices = List.filled(classes.size, 0), intercepts = List.filled(classes.size, i128(0))
  var least: i128 = 0, weight: Weight = 0, uncounted = buckets.size, furthest = classes.size - 1
  for from, class in reverse classes {
    invariant are_best(choices, classes, problem, from)
    invariant are_intercepts(intercepts, classes, problem, from)
    invariant uncounted == buckets_below(classes, problem, from)
    invariant weight == weight_from(buckets, uncounted)
    invariant if from == classes.size {
      furthest == from - 1 and least == 0 and weight == 0
    } else {
      furthest == choices[from] and least == problem.cost(classes[furthest], weight)
    }

    proof if class < problem.largest() {
      next_wins(problem, class, class)
      onward_is_bounded(problem, class)
    }

    prove 0 <= least <= 10 << 122
    prove -most_load <= (costs.copied - costs.wasted) * weight <= most_load

    // The buffers that outgrow this step copy it, allocate again, and don't end in it.
    copying = i128((costs.copied - costs.wasted) * weight) * class
    intercepts[from] = least + copying + i128(costs.allocation) * weight
    prove are_intercepts(intercepts, classes, problem, from)
    proof bucket_is_counted(classes, problem, from)
    if buckets[uncounted - 1].class == class {
      uncounted -= 1
      proof weight_is_total(buckets, uncounted)
      weight += buckets[uncounted].weight
    }

    spec step = choice(classes, problem, from)
    proof choice_wins(classes, problem, from, class)

    if costs.favor_waiting(class) {
      furthest = from
    } else if from == 0 or classes[from - 1] == 0 {
      // A first allocation can be of any size.
      furthest = classes.size - 1
    } else {
      proof if class < problem.largest() { nexts_rise(problem, classes[from - 1], class) }
      while not may_follow(classes[from - 1], classes[furthest], limit) {
        invariant from <= furthest < classes.size and step <= classes[furthest]

        furthest -= 1
      }
    }

    spec end = furthest

    // The more buffers a step is for, the lower it is, so no lower class goes beyond this step.
    (furthest, least) = best_step(classes, intercepts, from, furthest, costs.wasted * weight)
    proof choice_is_found(classes, problem, from, end, furthest)
    choices[from] = furthest
  }

  choices
}

// Returns the last of the cheapest steps from `from` to `furthest`, and its cost. That's its
// intercept plus its class times the load, which is the buffers' weight times the price of waste.
fn best_step(
  classes: [Length],
  intercepts: [i128],
  from: Int,
  furthest: Int,
  load: Length,
) -> (Int, i128) {
  proved require 0 <= from <= furthest < classes.size == intercepts.size, load <= most_load
  proved require every at in from..=furthest { is_modest(intercepts[at]) }
  claim from <= result.0 <= furthest and result.1 == intercepts[result.0] + load * classes[result.0]
  claim every at in from..=furthest {
    result.1 + Int(result.0 < at) <= intercepts[at] + load * classes[at]
  }

  claim never panics

  var best = furthest, least = intercepts[furthest] + i128(load) * classes[furthest]
  for at in reverse from..furthest {
    cost = intercepts[at] + i128(load) * classes[at]

    // Testing an i128's sign is much quicker than comparing two.
    if cost - least < 0 { (best, least) = (at, cost) }
  }

  (best, least)
}
