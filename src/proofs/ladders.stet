// The states that a ladder goes through, and why each change keeps it valid.

part of ladders

// Whether the blocks and the set of classes stand for the rungs.
pub spec fn Ladder.is_laid_out(self) -> Bool {
  @rungs.buckets.size > 0
    and are_laid_out(@blocks, @rungs)
    and @classes.classes == classes_of(@rungs.buckets)
}

spec fn Ladder.is_topped(self) -> Bool {
  @blocks.size > 0 and @blocks[@blocks.size - 1].weight_above == 0
}

spec fn Ladder.is_solved_from(self, from: Int) -> Bool {
  @rungs.fit()
    and @is_laid_out()
    and @weight == @rungs.total()
    and 0 <= from < @rungs.count()
    and are_solved(@blocks, @rungs, from)
}

spec fn Ladder.can_plan_from(self, top: Int) -> Bool {
  @rungs.fit()
    and @is_laid_out()
    and @weight == @rungs.total()
    and @floor <= top < @blocks.size
    and are_solved(@blocks, @rungs, top * lanes + lanes)
    and @blocks[top].weight_above == @rungs.weight_from(top * lanes + lanes)
}

// Whether the first step is the best from the floor up.
spec fn Ladder.is_steady(self) -> Bool {
  @floor * lanes <= @first < @rungs.count()
    and @first_step == @rungs.class(@first)
    and is_steady(@rungs, @floor * lanes, @first, @steady_until)
}

spec fn Ladder.is_planned(self) -> Bool { @is_solved_from(@floor * lanes) and @is_steady() }

spec fn Ladder.has_floor(self) -> Bool {
  0 <= @rate_limit <= 2 * @rungs.costs.wasted * @rungs.largest()
    and (@floor == 0 or @rungs.class(0) > 0)
    and @margin <= @rungs.costs.copied * @weight
    and is_margin(@margin, @rungs, @floor * lanes, @rate_limit)
    and have_credits(@blocks, @rungs, @floor * lanes, @rate_limit)
}

spec fn Ladder.has_rate(self) -> Bool {
  @floor == 0 or is_rate(@rate_limit, @rungs, @floor * lanes, @first)
}

spec fn Ladder.can_be_floor(self, floor: Int, rate: Int) -> Bool {
  @floor <= floor <= @first / lanes and is_floor(@rungs, floor * lanes, @first, rate)
}

spec fn is_floor(rungs: Rungs, floor: Int, first: Int, rate: Int) -> Bool {
  0 <= rate <= 2 * rungs.costs.wasted * rungs.largest()
    and (floor == 0
      or rungs.class(0) > 0
        and rate <= rungs.class(0) << credit_rate_bits
        and is_rate(rate, rungs, floor, first)
        and is_margin(0, rungs, floor, rate))
}

// Whether a rate gives each rung below the floor a burden that's in range.
spec fn can_rate(rate: Int, rungs: Rungs, floor: Int) -> Bool {
  0 <= rate <= 2 * rungs.costs.wasted * rungs.largest()
    and (floor == 0 or rungs.class(0) > 0 and rate <= rungs.class(0) << credit_rate_bits)
    and every at in 0..floor { rungs.costs.wasted * rungs.class(at) <= rate }
}

spec fn has_credits(credits: [i32; lanes], at: Int, rungs: Rungs, floor: Int, rate: Int) -> Bool {
  every k in 0..lanes { is_credit(credits[k], rungs, at * lanes + k, floor, rate) }
}

spec fn have_credits(blocks: [Block], rungs: Rungs, floor: Int, rate: Int) -> Bool {
  every at in 0..blocks.size { has_credits(blocks[at].credits, at, rungs, floor, rate) }
}

spec fn is_burden(burden: Int, class: Int, rate: Int, costs: Costs) -> Bool {
  share = burden - report_weight * (costs.copied - costs.wasted)
  report_weight * costs.wasted <= share <= min(1 << 30, report_weight * rate)
    and class * share >= report_weight * rate
}

// Whether no rung below `end` has burdens that add up to more than `most`.
spec fn is_heaviest(most: Int, rungs: Rungs, end: Int, rate: Int) -> Bool {
  margin = rungs.costs.copied * rungs.total() - most.ceil_div(report_weight)
  0 <= most <= 1 << 61 and is_margin(margin, rungs, end, rate)
}

spec fn differ_only_in_weights(blocks: [Block], earlier: [Block]) -> Bool {
  blocks.size == earlier.size and every at in 0..blocks.size {
    blocks[at] == Block { ..earlier[at], weights: blocks[at].weights }
  }
}

spec fn differ_only_in_credits(blocks: [Block], earlier: [Block]) -> Bool {
  blocks.size == earlier.size and every at in 0..blocks.size {
    blocks[at] == Block { ..earlier[at], credits: blocks[at].credits }
  }
}

spec fn is_halved(weights: Row, earlier: Row, has_lost: Bool) -> Bool {
  every k in 0..lanes {
    weights[k] == earlier[k] >> 1 and (has_lost or earlier[k] != 1)
  }
}

pub spec fn none_above(buckets: [Bucket], largest: Int) -> Bool {
  every bucket in buckets { bucket.class <= largest }
}

spec fn buckets_before(rungs: Rungs, end: Int) -> [Bucket] {
  rungs.buckets[..max(min(end, rungs.buckets.size), 0)]
}

spec fn weighty_before(rungs: Rungs, end: Int) -> [Bucket] {
  with_weight(buckets_before(rungs, end))
}

proof fn one_more_doubles(rungs: Rungs, at: Int, start: Length, costs: Costs) {
  require at >= 0, rungs.buckets.size > 0
  claim total_by_doubling(buckets_before(rungs, at + 1), start, costs)
    == total_by_doubling(buckets_before(rungs, at), start, costs)
      + rungs.weight(at) * doubling_cost(rungs.class(at), start, costs)
}

proof fn one_more_is_weighed(rungs: Rungs, at: Int) {
  require at >= 0
  claim weighty_before(rungs, at + 1)
    == if at < rungs.buckets.size and rungs.buckets[at].weight > 0 {
      weighty_before(rungs, at) + [rungs.buckets[at]]
    } else {
      weighty_before(rungs, at)
    }
}

proof fn rung_is_bucket(rungs: Rungs, at: Int) {
  require rungs.buckets.size > 0, at >= 0
  claim rungs.class(at) == rungs.buckets[min(at, rungs.buckets.size - 1)].class
  claim rungs.weight(at) == if at < rungs.buckets.size { rungs.buckets[at].weight } else { 0 }
}

pub proof fn buckets_are_rungs(rungs: Rungs) {
  require rungs.fit()
  claim are_buckets(rungs.buckets) and none_above(rungs.buckets, rungs.largest())
  claim with_weight(rungs.buckets) == rungs.buckets
}

pub proof fn less_is_small(weight: Int, largest: Int, costs: Costs, lighter: Int, smaller: Int) {
  require is_small(weight, largest, costs), 0 <= lighter <= weight, 0 <= smaller <= largest
  claim is_small(lighter, smaller, costs)
}

pub proof fn buckets_fit(rungs: Rungs, weight: Int, largest: Int) {
  require rungs.buckets.size > 0, are_buckets(rungs.buckets), none_above(rungs.buckets, largest)
  require total_weight(rungs.buckets) <= weight, is_small(weight, largest, rungs.costs)
  claim rungs.fit() and rungs.largest() <= largest

  recurrence.weight_is_total(rungs.buckets, 0)
  prove rungs.total() == total_weight(rungs.buckets) and rungs.largest() <= largest
}

// The classes that are too small for a length come first.
proof fn rank_is_position(rungs: Rungs, length: Length) {
  require rungs.fit()

  buckets = rungs.buckets
  rank = classes_of(buckets).count(class => class < length)
  claim 0 <= rank <= buckets.size
  claim every at in 0..buckets.size { (buckets[at].class < length) == (at < rank) }
  claim if classes_of(buckets).has(class_of(length)) {
    rank < buckets.size and buckets[rank].class == class_of(length)
  }

  smaller_come_first(buckets, length)
  if rank < buckets.size { class_is_smallest(length, buckets[rank].class) }
}

proof fn smaller_come_first(buckets: [Bucket], length: Int) {
  require are_buckets(buckets)

  rank = classes_of(buckets).count(class => class < length)
  claim every at in 0..buckets.size { (buckets[at].class < length) == (at < rank) }

  if buckets.last() is some(last) {
    rest = buckets[..buckets.size - 1]
    smaller_come_first(rest, length)
  }
}

proof fn blocks_are_halved(
  blocks: [Block],
  earlier: [Block],
  rungs: Rungs,
  before: Rungs,
  has_lost: Bool,
) {
  require before.fit(), are_laid_out(earlier, before), differ_only_in_weights(blocks, earlier)
  require every at in 0..blocks.size {
    is_halved(blocks[at].weights, earlier[at].weights, has_lost)
  }

  require rungs.buckets == halved(before.buckets)
  claim are_laid_out(blocks, rungs) and classes_of(rungs.buckets) == classes_of(before.buckets)
  claim has_lost or with_weight(rungs.buckets) == rungs.buckets

  prove every at in 0..rungs.count() {
    rungs.class(at) == before.class(at) and rungs.weight(at) == before.weight(at) >> 1
  }

  prove every at in 0..rungs.buckets.size { has_lost or rungs.buckets[at].weight > 0 } by {
    prove earlier[at / lanes].weights[at % lanes] == before.weight(at)
  }
}

// Whether a ladder has counted a report at a rung, and hasn't yet looked at its plan.
spec fn has_counted(ladder: Ladder, earlier: Ladder, at: Int) -> Bool {
  earlier.is_valid()
    and ladder.is_laid_out()
    and have_report_at(ladder.rungs, earlier.rungs, at)
    and differ_only_in_weights(ladder.blocks, earlier.blocks)
    and ladder.weight == earlier.weight + report_weight
    and ladder.margin == earlier.margin + earlier.blocks[at / lanes].credits[at % lanes]
    and (ladder.first, ladder.first_step) == (earlier.first, earlier.first_step)
    and (ladder.floor, ladder.rate_limit) == (earlier.floor, earlier.rate_limit)
    and ladder.steady_until == earlier.steady_until
}

proof fn report_is_noted(ladder: Ladder, earlier: Ladder, at: Int) {
  require has_counted(ladder, earlier, at)
  claim ladder.is_solved_from(max(at, ladder.first)) and ladder.has_floor()
  claim ladder.rungs.largest() == earlier.rungs.largest()

  (rungs, floor, rate) = (ladder.rungs, ladder.floor * lanes, ladder.rate_limit)
  credit = earlier.blocks[at / lanes].credits[at % lanes]
  weight_gains(rungs, earlier.rungs, at, 0)
  solution_stays(ladder.blocks, earlier.blocks, rungs, earlier.rungs, at, max(at, ladder.first))
  margin_gains(earlier.margin, credit, rungs, earlier.rungs, at, floor, rate)
  prove have_credits(ladder.blocks, rungs, floor, rate)
}

proof fn solution_stays(
  blocks: [Block],
  earlier: [Block],
  rungs: Rungs,
  before: Rungs,
  at: Int,
  from: Int,
) {
  require have_report_at(rungs, before, at), differ_only_in_weights(blocks, earlier)
  require from >= at, are_solved(earlier, before, from), blocks.size * lanes == rungs.count()
  claim are_solved(blocks, rungs, from)

  prove every rung in from..rungs.count() {
    rungs.intercept(rung) == before.intercept(rung)
      and rungs.choice(rung + 1) == before.choice(rung + 1)
  } by {
    solution_gains(rungs, before, at, rung)
  }

  prove every block in from / lanes..blocks.size {
    blocks[block].is_solved(block, rungs, from)
  } by {
    weight_gains(rungs, before, at, block * lanes + lanes)
  }
}

proof fn plan_still_stands(ladder: Ladder, earlier: Ladder, at: Int) {
  require has_counted(ladder, earlier, at)
  require at <= ladder.first, ladder.weight <= ladder.steady_until, ladder.margin >= 0
  claim ladder.is_valid() and ladder.rungs.steps() == earlier.rungs.steps()

  (rungs, floor, rate) = (ladder.rungs, ladder.floor * lanes, ladder.rate_limit)
  report_is_noted(ladder, earlier, at)
  first_stays(rungs, earlier.rungs, at, floor, ladder.first, ladder.steady_until)
  if floor > 0 {
    rate_stays(rate, rungs, earlier.rungs, at, floor, ladder.first)
  }

  first_is_best(rungs, floor, ladder.first, ladder.steady_until, rate)
  steps_stay(rungs, earlier.rungs, at, ladder.first)
  steps_are_the_same(rungs, 0)
}

proof fn first_is_best(rungs: Rungs, floor: Int, first: Int, until: Int, rate: Int) {
  require rungs.fit(), is_steady(rungs, floor, first, until)
  require floor == 0 or is_rate(rate, rungs, floor, first) and is_margin(0, rungs, floor, rate)
  require floor == 0 or rungs.class(0) > 0
  claim first == rungs.choice(0)

  if rungs.waits() { waiting_comes_first(rungs) } else { floor_is_safe(rungs, floor, first, rate) }
}

proof fn floor_is_rated(rungs: Rungs, floor: Int, first: Int, rate: Int) {
  require rungs.fit(), 0 <= floor <= first < rungs.count(), is_floor(rungs, floor, first, rate)
  claim can_rate(rate, rungs, floor)

  prove every at in 0..floor { rungs.costs.wasted * rungs.class(at) <= rate } by {
    rate_covers_first(rate, rungs, floor, first)
    rungs_rise(rungs, at, first)
    prove rungs.costs.wasted * rungs.class(at) <= rungs.costs.wasted * rungs.class(first)
  }
}

proof fn limit_is_small(rungs: Rungs, rate: Int, weight: Int) {
  require rungs.fit(), 0 <= rate <= 2 * rungs.costs.wasted * rungs.largest()
  require 0 <= weight <= rungs.total()
  claim 0 <= rate * weight <= 2 * cost_limit

  rung_is_small(rungs, rungs.count() - 1, weight)
}

proof fn burden_is_borne(most: Int, burden: Int, rungs: Rungs, at: Int, rate: Int) {
  require rungs.fit(), 0 <= at < rungs.count(), is_heaviest(most, rungs, at, rate)
  require 0 <= rate <= 2 * rungs.costs.wasted * rungs.largest()
  require is_burden(burden, rungs.class(at), rate, rungs.costs)

  (costs, held) = (rungs.costs, held_by(rungs, at))
  claim 0 < held <= cost_limit and 0 <= held * burden <= 1 << 61
  claim is_heaviest(max(most, held * burden), rungs, at + 1, rate)

  some_is_held(rungs, at)
  limit_is_small(rungs, rate, held)
  rung_is_small(rungs, at, held)
  margin = costs.copied * rungs.total() - max(most, held * burden).ceil_div(report_weight)
  prove every rung in 0..at { rungs.class(rung) * margin <= slack(rungs, rung, rate) }
}

proof fn lower_rate_has_slack(rungs: Rungs, floor: Int, rate: Int, lower: Int) {
  require rungs.fit(), is_margin(0, rungs, floor, rate), lower <= rate
  claim is_margin(0, rungs, floor, lower)

  prove every at in 0..floor { slack(rungs, at, lower) >= 0 } by { some_is_held(rungs, at) }
}

proof fn slack_reaches_further(rungs: Rungs, at: Int, rate: Int, own: Int) {
  require rungs.fit(), at >= 0, is_margin(0, rungs, at, rate)
  require slack(rungs, at, own) >= 0
  claim is_margin(0, rungs, at + 1, min(rate, own))

  lower_rate_has_slack(rungs, at, rate, min(rate, own))
  prove held_by(rungs, at) * min(rate, own) <= held_by(rungs, at) * own
}

// Whether the plan could have a step at a rung. Of the last bucket's rungs, it only uses the last.
spec fn Ladder.is_step(self, at: Int) -> Bool {
  @first <= at < @rungs.count() and (at + 1 < @rungs.buckets.size or at + 1 == @rungs.count())
}

proof fn plan_starts_at_first(ladder: Ladder) {
  require ladder.is_valid()
  claim ladder.is_step(ladder.first) and ladder.rungs.steps_at(ladder.first) == ladder.rungs.steps()
  claim ladder.rungs.count() <= most_rungs and ladder.rungs.largest() <= longest

  rungs_are_few(ladder.rungs)
  steps_are_the_same(ladder.rungs, 0)
}

// Whether the step after a rung would keep to a growth limit.
spec fn is_clear(rungs: Rungs, at: Int, limit: GrowthLimit) -> Bool {
  rungs.class(rungs.choice(at + 1)) <= limit * rungs.class(at)
}

spec fn are_clear(rungs: Rungs, from: Int, limit: GrowthLimit) -> Bool {
  every at in from..rungs.count() { is_clear(rungs, at, limit) }
}

proof fn block_is_clear(rungs: Rungs, from: Int, limit: GrowthLimit) {
  require rungs.fit(), from >= 0

  furthest = rungs.choice(from + lanes)
  claim every at in from..from + lanes {
    if rungs.class(furthest) <= limit * rungs.class(from) { is_clear(rungs, at, limit) }
  } by {
    choices_rise(rungs, at + 1, from + lanes)
    rungs_rise(rungs, rungs.choice(at + 1), furthest)
  }
}

proof fn clear_steps_keep_to(rungs: Rungs, from: Int, at: Int, limit: GrowthLimit) {
  require are_clear(rungs, from, limit), from <= at
  claim keep_to(rungs.steps_at(at), limit)
  decreases max(rungs.count() - at, 0)

  next = rungs.choice(at + 1)
  if at < next < rungs.count() { clear_steps_keep_to(rungs, from, next, limit) }
}

// What a valid ladder's readers can rely on.
pub proof fn ladder_is_sound(ladder: Ladder) {
  require ladder.is_valid()

  rungs = ladder.rungs
  claim rungs.fit() and ladder.is_laid_out() and rungs.largest() <= longest
  claim 0 < rungs.buckets.size <= most_buckets and are_buckets(rungs.buckets)
  claim none_above(rungs.buckets, rungs.largest())
  claim with_weight(rungs.buckets) == rungs.buckets
  claim ladder.weight == total_weight(rungs.buckets) and 0 < ladder.weight <= cost_limit
  claim rungs.steps().size > 0 and ladder.first_step == rungs.steps()[0]

  rungs_are_few(rungs)
}

proof fn empties_come_first(rungs: Rungs) {
  require rungs.fit()
  claim weight_of(rungs.buckets, 0) == if rungs.class(0) == 0 { rungs.weight(0) } else { 0 }

  histograms.empties_come_first(rungs.buckets)
}

proof fn rank_is_between(rungs: Rungs, length: Length, low: Int, high: Int) {
  require rungs.fit(), low >= 0, high >= 0, rungs.class(low) < length <= rungs.class(high)

  rank = classes_of(rungs.buckets).count(class => class < length)
  claim low < rank < rungs.buckets.size

  rank_is_position(rungs, length)
}

pub spec fn gross_cost_from(rungs: Rungs, capacity: Length) -> Int {
  cost_of_start(rungs, capacity, classes_of(rungs.buckets).count(class => class < capacity + 1))
}

// That's what the plain form works out, a buffer at a time.
pub proof fn cost_from_is_plain(rungs: Rungs, plan: Plan, capacity: Length) {
  (buckets, costs) = (rungs.buckets, rungs.costs)

  require rungs.fit(), plan.steps == rungs.steps()

  claim gross_cost_from(rungs, capacity)
    == total_cost(buckets, capacity, plan, costs) + used_cost(buckets, costs)

  smaller_come_first(buckets, capacity + 1)
  start_costs_that(rungs, plan, capacity, classes_of(buckets).count(class => class < capacity + 1))
}
