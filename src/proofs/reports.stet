// What one more report at a rung does to the recurrence, and why a ladder can often just count it.

import ../blocks { is_steady }
import ../histograms { Bucket, most_weight, report_weight }
import ./floors { held_by, is_margin, is_rate, rate_covers_first, slack }
import ./recurrence
import ./rungs {
  Rungs, choice_wins, intercept_is, is_small, rungs_rise, weight_favors_lower, weights_add_up,
}

pub spec fn with_report(buckets: [Bucket], at: Int) -> [Bucket] {
  require 0 <= at < buckets.size, buckets[at].weight + report_weight <= most_weight

  buckets.with_item_at(at, Bucket { ..buckets[at], weight: buckets[at].weight + report_weight })
}

pub spec fn has_gained(buckets: [Bucket], earlier: [Bucket], at: Int) -> Bool {
  0 <= at < earlier.size
    and earlier[at].weight + report_weight <= most_weight
    and buckets == with_report(earlier, at)
}

// Whether the rungs are the earlier ones, with one more report at one of them.
pub spec fn have_report_at(rungs: Rungs, earlier: Rungs, at: Int) -> Bool {
  rungs.fit()
    and earlier.fit()
    and 0 <= at < earlier.buckets.size
    and rungs.costs == earlier.costs
    and rungs.buckets.size == earlier.buckets.size
    and (every i in 0..rungs.count() { rungs.class(i) == earlier.class(i) })
    and (every i in 0..rungs.count() {
      rungs.weight(i) == earlier.weight(i) + if i == at { report_weight } else { 0 }
    })
}

pub proof fn report_fits(rungs: Rungs, earlier: Rungs, at: Int) {
  require earlier.fit(), 0 <= at < earlier.buckets.size
  require earlier.buckets[at].weight + report_weight <= most_weight
  require rungs == Rungs { ..earlier, buckets: with_report(earlier.buckets, at) }
  require is_small(earlier.total() + report_weight, earlier.largest(), earlier.costs)
  claim have_report_at(rungs, earlier, at) and rungs.total() == earlier.total() + report_weight

  recurrence.weight_is_total(earlier.buckets, 0)
  recurrence.weight_is_total(rungs.buckets, 0)
  prove every i in 0..rungs.count() { rungs.class(i) == earlier.class(i) }
  prove rungs.total() == earlier.total() + report_weight
}

pub proof fn weight_gains(rungs: Rungs, earlier: Rungs, at: Int, from: Int) {
  require have_report_at(rungs, earlier, at), from >= 0
  claim rungs.weight_from(from)
    == earlier.weight_from(from) + if from <= at { report_weight } else { 0 }
  decreases max(rungs.buckets.size - from, 0)

  weights_add_up(rungs, from)
  if from < rungs.buckets.size { weight_gains(rungs, earlier, at, from + 1) }
}

// A rung's part of the solution depends only on the rungs above it, and no report makes it cheaper.
pub proof fn solution_gains(rungs: Rungs, earlier: Rungs, at: Int, rung: Int) {
  require have_report_at(rungs, earlier, at), 0 <= rung < rungs.count()
  claim rungs.intercept(rung) >= earlier.intercept(rung)
  claim if rung >= at {
    rungs.intercept(rung) == earlier.intercept(rung)
      and rungs.choice(rung + 1) == earlier.choice(rung + 1)
  }

  decreases rungs.count() - rung

  (costs, from) = (rungs.costs, rung + 1)
  intercept_is(rungs, rung)
  intercept_is(earlier, rung)
  weight_gains(rungs, earlier, at, from)
  if from < rungs.count() {
    (step, earlier_step) = (rungs.choice(from), earlier.choice(from))
    choice_wins(earlier, from, step)
    choice_wins(rungs, from, earlier_step)
    solution_gains(rungs, earlier, at, step)
    solution_gains(rungs, earlier, at, earlier_step)
    rungs_rise(rungs, rung, step)
    prove costs.wasted * rungs.class(rung) <= costs.wasted * rungs.class(step)
  }
}

pub proof fn steps_stay(rungs: Rungs, earlier: Rungs, at: Int, rung: Int) {
  require have_report_at(rungs, earlier, at), at <= rung < rungs.count()
  claim rungs.steps_at(rung) == earlier.steps_at(rung)
  decreases rungs.count() - rung

  solution_gains(rungs, earlier, at, rung)
  next = rungs.choice(rung + 1)
  if rung < next < rungs.count() { steps_stay(rungs, earlier, at, next) }
}

pub proof fn first_stays(
  rungs: Rungs,
  earlier: Rungs,
  at: Int,
  floor: Int,
  first: Int,
  until: Int,
) {
  require have_report_at(rungs, earlier, at), is_steady(earlier, floor, first, until)
  require at <= first, rungs.total() <= until
  claim is_steady(rungs, floor, first, until)

  if floor == 0 and rungs.waits() { return }
  weight_gains(rungs, earlier, at, 0)
  solution_gains(rungs, earlier, at, first)
  prove every other in floor..first { rungs.beats(first, other, until) } by {
    prove earlier.beats(first, other, until)
    solution_gains(rungs, earlier, at, other)
  }

  prove every other in floor..rungs.count() { rungs.beats(first, other, rungs.total()) } by {
    if other < first {
      weight_favors_lower(rungs, other, first, rungs.total(), until)
    } else {
      solution_gains(rungs, earlier, at, other)
      weight_favors_lower(earlier, first, other, earlier.total(), rungs.total())
    }
  }
}

pub proof fn rate_stays(rate: Int, rungs: Rungs, earlier: Rungs, at: Int, floor: Int, first: Int) {
  require have_report_at(rungs, earlier, at), is_rate(rate, earlier, floor, first)
  require at <= first, 0 <= floor <= first < rungs.count()
  claim is_rate(rate, rungs, floor, first)

  rate_covers_first(rate, earlier, floor, first)
  weight_gains(rungs, earlier, at, floor + 1)
  solution_gains(rungs, earlier, at, first)
  prove every other in first..rungs.count() {
    rungs.cost(first, rungs.total())
      <= rungs.cost(other, rungs.weight_from(floor + 1)) + rate * held_by(rungs, floor)
  } by {
    prove earlier.cost(first, earlier.total())
      <= earlier.cost(other, earlier.weight_from(floor + 1)) + rate * held_by(earlier, floor)
    solution_gains(rungs, earlier, at, other)
    rungs_rise(rungs, first, other)
    prove rungs.costs.wasted * rungs.class(first) <= rungs.costs.wasted * rungs.class(other)
  }
}

// Whether a report at a rung leaves each rung below the floor at least this much more margin.
pub spec fn is_credit(credit: Int, rungs: Rungs, at: Int, floor: Int, rate: Int) -> Bool {
  share = report_weight * rungs.costs.wasted - credit
  credit <= report_weight * rungs.costs.copied
    and (at >= floor or share >= 0 and rungs.class(at) * share >= report_weight * rate)
}

pub proof fn margin_gains(
  margin: Int,
  credit: Int,
  rungs: Rungs,
  earlier: Rungs,
  at: Int,
  floor: Int,
  rate: Int,
) {
  require have_report_at(rungs, earlier, at), floor < rungs.count()
  require is_margin(margin, earlier, floor, rate), is_credit(credit, earlier, at, floor, rate)
  claim is_margin(margin + credit, rungs, floor, rate)

  weight_gains(rungs, earlier, at, 0)
  share = report_weight * rungs.costs.wasted - credit
  prove every rung in 0..floor {
    rungs.class(rung) * (margin + credit) <= slack(rungs, rung, rate)
  } by {
    prove earlier.class(rung) * margin <= slack(earlier, rung, rate)
    if at <= rung {
      rungs_rise(rungs, at, rung)
      prove rungs.class(at) * share <= rungs.class(rung) * share
    } else {
      prove rungs.class(rung) * credit <= rungs.class(rung) * (report_weight * rungs.costs.copied)
    }
  }
}
