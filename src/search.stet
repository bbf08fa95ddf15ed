// Finds the cheapest plan for a histogram.
//
// Only a bucket's class is worth making a step, since any other capacity can be lowered to the
// bucket below it, which wastes less and copies less. So the search is a dynamic program over the
// buckets, from the largest down. For each one, it picks the best first step for the buffers that
// get at least that far.

part proofs/search

import ./costs { Costs, start_cost, total_cost, total_cost_if_new, used_cost }
import ./envelopes { Envelope, Line }
import ./histograms {
  Bucket, Weight, are_buckets, in_order, is_in_range, most_weight, total_weight,
}
import ./plans { Plan, are_rising_classes, first_allocation_of }
import ./proofs/recurrence {
  best_step, best_step_wins, choice, choice_cost, least_cost, least_cost_is_bounded, step_cost,
  step_intercept, steps_from, weight_from, weight_is_total,
}
import ./size_classes { Length }

// Of equally cheap plans, this returns the one whose steps come latest, which allocates least
// often.
pub fn cheapest_plan(buckets: [Bucket], costs: Costs) -> Plan {
  require buckets.size > 0
  proved require in_order(buckets), total_weight(buckets) <= most_weight
  claim result.steps == steps_from(buckets, costs, 0)
  claim never panics

  choices = first_steps(buckets, costs)
  var steps = List<Length>(), at = 0
  while at < buckets.size {
    steps.push(buckets[choices[at]].class)
    at = choices[at] + 1
  }

  Plan { steps }
}

// The recurrence's steps keep the rules, however they're found.
pub proof fn steps_are_best(plan: Plan, buckets: [Bucket], costs: Costs) {
  require are_buckets(buckets), buckets.size > 0, plan.steps == steps_from(buckets, costs, 0)
  claim is_cheapest(plan, buckets, costs) and wins_ties(plan, buckets, costs)

  choices_are_cheapest(buckets, plan, costs)
  choices_win_ties(buckets, plan, costs)
}

// No other plan costs less on these buckets, whatever capacity its buffers start with.
pub spec fn is_cheapest(plan: Plan, buckets: [Bucket], costs: Costs) -> Bool {
  every other: Plan {
    every start: Length {
      total_cost_if_new(buckets, plan.steps[0], plan, costs)
        <= total_cost_if_new(buckets, start, other, costs)
    }
  }
}

// A plan that starts the same way, and then takes a larger step up to the largest class, costs
// more.
pub spec fn wins_ties(plan: Plan, buckets: [Bucket], costs: Costs) -> Bool {
  every other: Plan {
    every turn in 0..min(plan.steps.size, other.steps.size) {
      if turns_larger(other, plan, turn, buckets) {
        total_cost_if_new(buckets, plan.steps[0], plan, costs)
          < total_cost_if_new(buckets, other.steps[0], other, costs)
      }
    }
  }
}

pub spec fn turns_larger(other: Plan, plan: Plan, turn: Int, buckets: [Bucket]) -> Bool {
  require 0 <= turn < min(plan.steps.size, other.steps.size)

  other.steps[..turn] == plan.steps[..turn]
    and other.steps[turn] > plan.steps[turn]
    and is_in_range(other.steps[turn], buckets)
}

// For each `from`, returns the bucket whose class is the best first step for `buckets[from..]`.
//
// The costs here charge for all of a buffer's final capacity, and not just for what's unused, which
// adds the same amount to every plan. The cost of a first step is then a straight line in the load,
// which is the weight of `buckets[from..]` times the price of waste, so an envelope finds the best.
fn first_steps(buckets: [Bucket], costs: Costs) -> List<Int> {
  proved require in_order(buckets), total_weight(buckets) <= most_weight
  claim are_best(buckets, result, costs, 0)
  claim never panics

  var choices = List.filled(buckets.size, 0), candidates = Envelope.new(buckets.size)
  var least: i128 = 0, weight: Weight = 0
  for from, bucket in reverse buckets {
    invariant weight == weight_from(buckets, from) and least == least_cost(buckets, costs, from)
    invariant are_best(buckets, choices, costs, from)
    invariant candidates.is_empty() == (from == buckets.size)
    invariant candidates.x <= costs.wasted * weight
    invariant 0 <= least <= 1 << 123
    invariant every line: Line {
      if candidates.has(line) {
        from <= line.id < buckets.size and is_step_line(line, buckets, costs)
      }
    }

    invariant from == buckets.size or every x: Length {
      candidates.lowest(x).id == best_step(buckets, costs, from, x)
        and is_step_line(candidates.lowest(x), buckets, costs)
    }

    // The buffers that outgrow this step copy it, allocate again, and don't end in it.
    copying = i128((costs.copied - costs.wasted) * weight) * bucket.class
    intercept = least + copying + i128(costs.allocation) * weight
    candidates.add(Line { id: from, slope: bucket.class, intercept })

    proof weight_is_total(buckets, from)
    weight += bucket.weight
    load = costs.wasted * weight
    best = candidates.lowest_at(load)
    proof best_step_wins(buckets, costs, from, from, load)
    proof least_cost_is_bounded(buckets, costs, from)
    least = best.intercept + i128(load) * best.slope
    prove least == least_cost(buckets, costs, from)
    choices[from] = if costs.favor_waiting(bucket.class) { from } else { best.id }
  }

  choices
}
