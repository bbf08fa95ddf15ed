// Finds the cheapest plan for a histogram.
//
// Only a bucket's class is worth making a step, since any other capacity can be lowered to the
// bucket below it, which wastes less and copies less. So the search is a dynamic program over the
// buckets, from the largest down. For each one, it picks the best first step for the buffers that
// get at least that far.

part proofs/search

import ./costs { Costs, total_cost }
import ./envelopes { Envelope, Line }
import ./histograms { Bucket, Weight, in_order }
import ./plans { Plan }
import ./size_classes { Length }

// Of equally cheap plans, this returns the one whose steps come latest, which allocates least
// often.
pub fn cheapest_plan(buckets: [Bucket], costs: Costs) -> Plan {
  require buckets.size > 0
  proved require in_order(buckets)
  claim is_cheapest(result, buckets, costs)
  claim every step in result.steps {
    any bucket in buckets { bucket.class == step }
  }

  choices = first_steps(buckets, costs)
  var steps = List<Length>(), at = 0
  while at < buckets.size {
    // The plan follows the choices, which is what `choices_are_cheapest` needs.
    invariant steps + steps_from(buckets, choices, at) == steps_from(buckets, choices, 0)

    steps.push(buckets[choices[at]].class)
    at = choices[at] + 1
  }

  plan = Plan { steps }
  proof choices_are_cheapest(buckets, choices, plan, costs)
  plan
}

// No other plan costs less on these buckets, whatever capacity its buffers start with.
pub spec fn is_cheapest(plan: Plan, buckets: [Bucket], costs: Costs) -> Bool {
  every other: Plan {
    every start: Length {
      total_cost(buckets, plan.steps[0], plan, costs) <= total_cost(buckets, start, other, costs)
    }
  }
}

// For each `from`, returns the bucket whose class is the best first step for `buckets[from..]`.
//
// The costs here charge for all of a buffer's final capacity, and not just for what's unused, which
// adds the same amount to every plan. The cost of a first step is then a straight line in the load,
// which is the weight of `buckets[from..]` times the price of waste, so an envelope finds the best.
fn first_steps(buckets: [Bucket], costs: Costs) -> List<Int> {
  claim are_best(buckets, result, costs, 0)

  var choices = List.filled(buckets.size, 0), candidates = Envelope.new(buckets.size)
  var least: i128 = 0, weight: Weight = 0
  for from, bucket in reverse buckets {
    invariant weight == weight_from(buckets, from) and least == least_cost(buckets, costs, from)
    invariant are_best(buckets, choices, costs, from)
    invariant candidates.is_empty() == (from == buckets.size)
    invariant every line: Line {
      if candidates.has(line) {
        from <= line.id < buckets.size and is_step_line(line, buckets, costs)
      }
    }

    invariant from == buckets.size or every x: Length {
      candidates.height(x) == best_step_cost(buckets, costs, from, x)
    }

    // The buffers that outgrow this step copy it, and don't end in it.
    intercept = least + i128((costs.copied - costs.wasted) * weight) * bucket.class
    candidates.add(Line { id: from, slope: bucket.class, intercept })

    weight += bucket.weight
    load = costs.wasted * weight
    best = candidates.lowest_at(load)
    least = best.intercept + i128(load) * best.slope
    prove least == least_cost(buckets, costs, from)
    choices[from] = best.id
  }

  choices
}
