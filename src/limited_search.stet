// Finds the cheapest plan that keeps to a growth limit.
//
// A class that no buffer ended in can now be worth making a step, since a larger one is in reach
// from there. So this dynamic program goes over every class from the largest bucket's down to the
// smallest's, and tries each step that's in reach. That's much slower than search.stet, so it's
// only for a histogram whose cheapest plan breaks the limit. As there, a cost here charges for all
// of a buffer's final capacity.

import ./costs { Costs }
import ./histograms { Bucket, Weight }
import ./plans { GrowthLimit, Plan, may_follow }
import ./size_classes { Length, class_of }

// Of equally cheap plans, this returns the one that has the larger step where they first differ.
pub fn cheapest_plan_within(buckets: [Bucket], costs: Costs, limit: GrowthLimit) -> Plan {
  require buckets.size > 0

  classes = classes_between(buckets[0].class, buckets[buckets.size - 1].class)
  choices = first_steps(classes, buckets, costs, limit)
  var steps = List<Length>(), at = 0
  while at < classes.size {
    steps.push(classes[choices[at]])
    at = choices[at] + 1
  }

  Plan { steps }
}

fn classes_between(smallest: Length, largest: Length) -> List<Length> {
  var classes: List<Length> = [smallest], class = smallest
  while class < largest {
    class = class_of(class + 1)
    classes.push(class)
  }

  classes
}

// For each `from`, returns where the best step is for the buffers that outgrow the class before it.
fn first_steps(
  classes: [Length],
  buckets: [Bucket],
  costs: Costs,
  limit: GrowthLimit,
) -> List<Int> {
  var choices = List.filled(classes.size, 0), intercepts = List.filled(classes.size, i128(0))
  var least: i128 = 0, weight: Weight = 0, uncounted = buckets.size, furthest = classes.size - 1
  for from, class in reverse classes {
    // The buffers that outgrow this step copy it, and don't end in it.
    intercepts[from] = least + i128((costs.copied - costs.wasted) * weight) * class
    if buckets[uncounted - 1].class == class {
      uncounted -= 1
      weight += buckets[uncounted].weight
    }

    // A first allocation can be of any size.
    if from == 0 or classes[from - 1] == 0 {
      furthest = classes.size - 1
    } else {
      while not may_follow(classes[from - 1], classes[furthest], limit) { furthest -= 1 }
    }

    // The more buffers a step is for, the lower it is, so no lower class goes beyond this step.
    (furthest, least) = best_step(classes, intercepts, from, furthest, costs.wasted * weight)
    choices[from] = furthest
  }

  choices
}

// Returns the last of the cheapest steps from `from` to `furthest`, and its cost. That's its
// intercept plus its class times the load, which is the buffers' weight times the price of waste.
fn best_step(
  classes: [Length],
  intercepts: [i128],
  from: Int,
  furthest: Int,
  load: Length,
) -> (Int, i128) {
  var best = furthest, least = intercepts[furthest] + i128(load) * classes[furthest]
  for at in reverse from..furthest {
    cost = intercepts[at] + i128(load) * classes[at]

    // Testing an i128's sign is much quicker than comparing two.
    if cost - least < 0 { (best, least) = (at, cost) }
  }

  (best, least)
}
