// Finds the cheapest plan for a histogram.
//
// Only a bucket's class is worth making a step, since any other capacity can be lowered to the
// bucket below it, which wastes less and copies less. So the search is a dynamic program over the
// buckets, from the largest down. For each one, it picks the best first step for the buffers that
// get at least that far.

import ./costs { Costs }
import ./histograms { Bucket, Weight }
import ./plans { Plan }
import ./size_classes { Length }

// Of equally cheap plans, this returns the one whose steps come latest, which allocates least
// often.
pub fn cheapest_plan(buckets: [Bucket], costs: Costs) -> Plan {
  require buckets.size > 0

  choices = first_steps(buckets, costs)
  var steps = List<Length>(), at = 0
  while at < buckets.size {
    steps.push(buckets[choices[at]].class)
    at = choices[at] + 1
  }

  Plan { steps }
}

// For each `from`, returns the bucket whose class is the best first step for `buckets[from..]`.
fn first_steps(buckets: [Bucket], costs: Costs) -> List<Int> {
  var choices = List.filled(buckets.size, 0)

  // Each total is the least cost of `buckets[from..]` if the first step is that bucket's class.
  var totals = List.filled(buckets.size, i128(0))
  var best = buckets.size - 1, least: i128 = 0, weight_above: Weight = 0
  for from, bucket in reverse buckets {
    // A step at this bucket wastes nothing, and is copied by all the buffers above it.
    least += i128(costs.copied * weight_above) * bucket.class
    totals[from] = least

    // This bucket wastes more under a larger step, so one that's above the last best can't win.
    waste_price = costs.wasted * bucket.weight
    last_candidate = best
    best = from
    for step in from + 1..last_candidate + 1 {
      totals[step] += i128(waste_price) * (buckets[step].class - bucket.class)
      if totals[step] <= least {
        least = totals[step]
        best = step
      }
    }

    choices[from] = best
    weight_above += bucket.weight
  }

  choices
}
