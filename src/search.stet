// Finds the cheapest plan for a histogram.
//
// Only a bucket's class is worth making a step, since any other capacity can be lowered to the
// bucket below it, which wastes less and copies less. So the search is a dynamic program over the
// buckets, from the largest down. For each one, it picks the best first step for the buffers that
// get at least that far.

import ./costs { Costs }
import ./envelopes { Envelope, Line }
import ./histograms { Bucket, Weight }
import ./plans { Plan }
import ./size_classes { Length }

// Of equally cheap plans, this returns the one whose steps come latest, which allocates least
// often.
pub fn cheapest_plan(buckets: [Bucket], costs: Costs) -> Plan {
  require buckets.size > 0

  choices = first_steps(buckets, costs)
  var steps = List<Length>(), at = 0
  while at < buckets.size {
    steps.push(buckets[choices[at]].class)
    at = choices[at] + 1
  }

  Plan { steps }
}

// For each `from`, returns the bucket whose class is the best first step for `buckets[from..]`.
//
// The costs here charge for all of a buffer's final capacity, and not just for what's unused, which
// adds the same amount to every plan. The cost of a first step is then a straight line in the load,
// which is the weight of `buckets[from..]` times the price of waste, so an envelope finds the best.
fn first_steps(buckets: [Bucket], costs: Costs) -> List<Int> {
  var choices = List.filled(buckets.size, 0), candidates = Envelope.new(buckets.size)
  var least: i128 = 0, weight: Weight = 0
  for from, bucket in reverse buckets {
    // The buffers that outgrow this step copy it, and don't end in it.
    intercept = least + i128((costs.copied - costs.wasted) * weight) * bucket.class
    candidates.add(Line { id: from, slope: bucket.class, intercept })

    weight += bucket.weight
    load = costs.wasted * weight
    best = candidates.lowest_at(load)
    least = best.intercept + i128(load) * best.slope
    choices[from] = best.id
  }

  choices
}
