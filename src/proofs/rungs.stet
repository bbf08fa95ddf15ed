// The recurrence as a ladder sees it. Its rungs are a histogram's buckets, and then weightless
// copies of the last one until there's a multiple of four.
//
// The definitions are opaque, so that the ladder's proofs work from the lemmas here.

import ../costs { Costs }
import ../histograms { Bucket, are_buckets, total_weight }
import ../size_classes { Length, class_number, is_class, numbers_are_in_order }
import ./recurrence

// The longest buffer that a ladder can count.
pub const longest = 1 << 31

// There are this many size classes from 0 to `longest`, and a ladder has at most a bucket for each.
pub const most_buckets = 121

// That's rounded up to fill the last block. It leaves a rung's position small enough for a byte.
pub const most_rungs = (most_buckets + 3) / 4 * 4

// The most that a ladder's weight, its largest capacity and the sum of its prices can multiply to.
// An allocation's price only counts once, and not for each element.
pub const cost_limit = 1 << 51

pub spec data Rungs { buckets: List<Bucket>, costs: Costs }

pub spec fn is_small(weight: Int, largest: Int, costs: Costs) -> Bool {
  largest <= longest
    and weight * (max(largest, 1) * max(costs.copied + costs.wasted, 1) + costs.allocation)
      <= cost_limit
}

// Whether a ladder can hold them.
pub spec fn Rungs.fit(self) -> Bool {
  opaque

  @buckets.size > 0 and are_buckets(@buckets) and is_small(@weight_from(0), @largest(), @costs)
}

pub spec fn Rungs.count(self) -> Int { (@buckets.size + 3) / 4 * 4 }

pub spec fn Rungs.class(self, at: Int) -> Length {
  opaque

  if @buckets.is_empty() { 0 } else { @buckets[max(min(at, @buckets.size - 1), 0)].class }
}

pub spec fn Rungs.largest(self) -> Length { @class(@count() - 1) }

// Whether the first step is 0 to spare the empty buffers an allocation, whatever the costs here
// say.
pub spec fn Rungs.waits(self) -> Bool { @costs.favor_waiting(@class(0)) and @class(1) > 0 }

pub spec fn Rungs.weight(self, at: Int) -> Int {
  opaque

  claim result >= 0

  if 0 <= at < @buckets.size { @buckets[at].weight } else { 0 }
}

pub spec fn Rungs.weight_from(self, from: Int) -> Int {
  opaque

  claim result >= 0

  recurrence.weight_from(@buckets, from)
}

pub spec fn Rungs.total(self) -> Int { @weight_from(0) }

// The least cost of the buffers that get as far as a rung.
pub spec fn Rungs.least(self, from: Int) -> Int {
  opaque

  recurrence.least_cost(@buckets, @costs, from)
}

// The step that has that cost, unless it's the first and the rungs wait.
pub spec fn Rungs.choice(self, from: Int) -> Int {
  opaque

  if from < 0 or from >= @buckets.size { return @count() - 1 }
  step = recurrence.choice(@buckets, @costs, from)
  if step + 1 < @buckets.size { step } else { @count() - 1 }
}

pub spec fn Rungs.intercept(self, at: Int) -> Int {
  opaque

  recurrence.step_intercept(@buckets, @costs, at)
}

// What some buffers cost if they start at a rung, given their weight.
pub spec fn Rungs.cost(self, at: Int, weight: Int) -> Int {
  @intercept(at) + @class(at) * (@costs.wasted * weight)
}

// Whether one step is better than another, or is that one. A tie goes to the larger.
pub spec fn Rungs.beats(self, step: Int, other: Int, weight: Int) -> Bool {
  @cost(step, weight) + Int(step < other) <= @cost(other, weight)
}

pub spec fn Rungs.steps(self) -> [Length] { recurrence.steps_from(@buckets, @costs, 0) }

// The steps that start at a rung.
pub spec fn Rungs.steps_at(self, at: Int) -> [Length] {
  claim result.size > 0 and result[0] == @class(at)
  decreases max(@count() - at, 0)

  next = @choice(at + 1)
  if at < next < @count() { [@class(at)] + @steps_at(next) } else { [@class(at)] }
}

pub proof fn rungs_are_few(rungs: Rungs) {
  require rungs.fit()
  claim 0 < rungs.buckets.size <= most_buckets and 0 < rungs.total() <= cost_limit
  claim rungs.largest() <= longest and rungs.weight(0) > 0
  claim rungs.total() == total_weight(rungs.buckets)

  numbers_count_buckets(rungs.buckets, rungs.buckets.size - 1)
}

proof fn numbers_count_buckets(buckets: [Bucket], at: Int) {
  require are_buckets(buckets), 0 <= at < buckets.size
  claim class_number(buckets[at].class) >= at

  if at > 0 {
    numbers_count_buckets(buckets, at - 1)
    numbers_are_in_order(buckets[at].class, buckets[at - 1].class)
  }
}

pub proof fn products_are_small(total: Int, largest: Int, costs: Costs, weight: Int, class: Int) {
  require is_small(total, largest, costs), 0 <= weight <= total, 0 <= class <= max(largest, 1)
  claim 0 <= weight * class <= cost_limit
  claim 0 <= costs.copied * weight * class and 0 <= costs.wasted * weight * class
  claim costs.copied * weight * class + costs.wasted * weight * class + costs.allocation * weight
    <= cost_limit
  claim costs.allocation * weight >= 0
  claim is_small(weight, min(class, largest), costs)

  prove 0 <= weight * class <= total * max(largest, 1)
}

// The same for a rung's class, and for a class of 1.
pub proof fn rung_is_small(rungs: Rungs, at: Int, weight: Int) {
  require rungs.fit(), 0 <= at < rungs.count(), 0 <= weight <= rungs.total()

  (costs, class) = (rungs.costs, rungs.class(at))
  claim class <= longest and 0 <= weight * class <= cost_limit
  claim 0 <= costs.copied * weight <= cost_limit and 0 <= costs.wasted * weight <= cost_limit
  claim 0 <= costs.copied * weight * class <= cost_limit
  claim 0 <= costs.wasted * weight * class <= cost_limit
  claim 0 <= costs.allocation * weight <= cost_limit - costs.copied * weight * class

  products_are_small(rungs.total(), rungs.largest(), costs, weight, class)
}

pub proof fn rungs_rise(rungs: Rungs, low: Int, high: Int) {
  require rungs.fit(), 0 <= low <= high
  claim rungs.class(low) <= rungs.class(high) <= rungs.largest() and is_class(rungs.class(low))
  claim if low < high and low + 1 < rungs.buckets.size { rungs.class(low) < rungs.class(high) }
  claim rungs.weight_from(high) <= rungs.weight_from(low) <= rungs.total()
}

pub proof fn weights_add_up(rungs: Rungs, at: Int) {
  require at >= 0
  claim rungs.weight_from(at) == rungs.weight(at) + rungs.weight_from(at + 1)
  claim if at >= rungs.buckets.size { rungs.weight_from(at) == 0 and rungs.least(at) == 0 }
}

// The buffers that outgrow a rung copy it, allocate again, and don't end in it.
pub proof fn intercept_is(rungs: Rungs, at: Int) {
  require rungs.fit(), 0 <= at < rungs.count()

  (costs, above) = (rungs.costs, rungs.weight_from(at + 1))
  claim rungs.intercept(at)
    == rungs.least(at + 1)
      + (costs.copied - costs.wasted) * above * rungs.class(at)
      + costs.allocation * above
  claim 0 <= rungs.least(at + 1) <= cost_limit and 0 <= rungs.intercept(at) <= 2 * cost_limit

  rung_is_small(rungs, at, above)
  if at + 1 < rungs.buckets.size {
    recurrence.least_cost_is_bounded(rungs.buckets, costs, at + 1)
    rung_is_small(rungs, rungs.count() - 1, above)
  }
}

pub proof fn cost_is_small(rungs: Rungs, at: Int, weight: Int) {
  require rungs.fit(), 0 <= at < rungs.count(), 0 <= weight <= rungs.total()
  claim 0 <= rungs.intercept(at) <= rungs.cost(at, weight) <= 3 * cost_limit

  intercept_is(rungs, at)
  rung_is_small(rungs, at, weight)
}

pub proof fn choice_is_a_rung(rungs: Rungs, from: Int) {
  require rungs.fit(), from >= 0
  claim min(from, rungs.count() - 1) <= rungs.choice(from) < rungs.count()
  claim rungs.choice(from) + 1 < rungs.buckets.size or rungs.choice(from) + 1 == rungs.count()
}

pub proof fn waiting_comes_first(rungs: Rungs) {
  require rungs.fit(), rungs.waits()
  claim rungs.choice(0) == 0
}

pub proof fn choice_wins(rungs: Rungs, from: Int, other: Int) {
  require rungs.fit(), 0 <= from <= other < rungs.count(), from > 0 or not rungs.waits()

  (step, weight) = (rungs.choice(from), rungs.weight_from(from))
  claim from <= step < rungs.count() and rungs.cost(step, weight) == rungs.least(from)
  claim rungs.beats(step, other, weight)

  (buckets, costs, last) = (rungs.buckets, rungs.costs, rungs.buckets.size - 1)
  choice_is_a_rung(rungs, from)
  cost_is_of_bucket(rungs, step, weight)
  cost_is_of_bucket(rungs, other, weight)
  if from <= last {
    recurrence.best_step_wins(buckets, costs, from, min(other, last), costs.wasted * weight)
  }
}

pub proof fn cost_is_of_bucket(rungs: Rungs, at: Int, weight: Int) {
  require 0 <= at, rungs.buckets.size > 0

  (buckets, costs) = (rungs.buckets, rungs.costs)
  claim rungs.cost(at, weight)
    == recurrence.step_cost(buckets, costs, min(at, buckets.size - 1), costs.wasted * weight)
  claim if at + 1 >= buckets.size { rungs.intercept(at) == 0 }
}

// More weight only favors the lower of two steps, and less the higher.
pub proof fn weight_favors_lower(rungs: Rungs, low: Int, high: Int, light: Int, heavy: Int) {
  require rungs.fit(), 0 <= low <= high, light <= heavy
  claim rungs.cost(high, light) - rungs.cost(low, light)
    <= rungs.cost(high, heavy) - rungs.cost(low, heavy)
}

// The more buffers a step is for, the lower it is.
pub proof fn choices_rise(rungs: Rungs, low: Int, high: Int) {
  require rungs.fit(), 0 <= low <= high
  claim rungs.choice(low) <= rungs.choice(high)

  (first, later) = (rungs.choice(low), rungs.choice(high))
  if low == 0 and rungs.waits() {
    // A wait is the lowest step of all.
    waiting_comes_first(rungs)
  } else if later < first {
    choice_wins(rungs, low, later)
    choice_wins(rungs, high, first)
    weight_favors_lower(rungs, later, first, rungs.weight_from(high), rungs.weight_from(low))
  }
}

// The rungs' choices lead through the same steps as the buckets' do.
pub proof fn steps_are_the_same(rungs: Rungs, from: Int) {
  require rungs.fit(), 0 <= from < rungs.buckets.size
  claim rungs.steps_at(rungs.choice(from))
    == recurrence.steps_from(rungs.buckets, rungs.costs, from)
  decreases rungs.buckets.size - from

  step = recurrence.choice(rungs.buckets, rungs.costs, from)
  if step + 1 < rungs.buckets.size { steps_are_the_same(rungs, step + 1) }
}
