// Why a ladder needn't plan for the rungs below its floor. ladders/floor.stet explains the terms.
//
// Say that a plan starts at a rung below the floor, which holds a weight `held`. Dropping that step
// saves what all the buffers paid for it. But those that ended there now join the rest of the plan.
// A least cost is concave in the weight, so that adds at most `held` times the floor's rate. The
// step is useless if the saving is at least as large, and the difference is the rung's `slack`.
// Dropping the step also saves some allocations, which only makes the case stronger.

import ./rungs { Rungs, choice_wins, intercept_is, rungs_are_few, rungs_rise }

// The weight of a rung and all those below it.
pub spec fn held_by(rungs: Rungs, at: Int) -> Int { rungs.total() - rungs.weight_from(at + 1) }

pub spec fn slack(rungs: Rungs, at: Int, rate: Int) -> Int {
  (costs, held) = (rungs.costs, held_by(rungs, at))
  rungs.class(at) * (costs.copied * rungs.total() - held * (costs.copied - costs.wasted))
    - held * rate
}

// Whether the buffers that the floor holds add at most `rate` each to the cost of any later step.
pub spec fn is_rate(rate: Int, rungs: Rungs, floor: Int, first: Int) -> Bool {
  opaque

  every other in first..rungs.count() {
    rungs.cost(first, rungs.total())
      <= rungs.cost(other, rungs.weight_from(floor + 1)) + rate * held_by(rungs, floor)
  }
}

// Whether each rung below the floor has at least `margin` of slack, for each element of its class.
pub spec fn is_margin(margin: Int, rungs: Rungs, floor: Int, rate: Int) -> Bool {
  opaque

  every at in 0..floor { rungs.class(at) * margin <= slack(rungs, at, rate) }
}

pub proof fn rate_is_found(rate: Int, rungs: Rungs, floor: Int, first: Int) {
  require rungs.fit(), 0 <= floor <= first < rungs.count()
  require rungs.cost(first, rungs.total()) - rungs.least(floor + 1) <= rate * held_by(rungs, floor)
  claim is_rate(rate, rungs, floor, first)

  above = rungs.weight_from(floor + 1)
  prove every other in first..rungs.count() {
    rungs.least(floor + 1) <= rungs.cost(other, above)
  } by {
    onward_is_least(rungs, floor, other)
  }
}

proof fn onward_is_least(rungs: Rungs, floor: Int, other: Int) {
  require rungs.fit(), 0 <= floor <= other < rungs.count()

  above = rungs.weight_from(floor + 1)
  claim rungs.least(floor + 1) <= rungs.cost(other, above)

  if other > floor {
    choice_wins(rungs, floor + 1, other)
  } else {
    // Starting at the floor, which holds none of these buffers, only adds a copy and an allocation.
    intercept_is(rungs, floor)
  }
}

// A buffer that starts at the first step pays for all of it.
pub proof fn rate_covers_first(rate: Int, rungs: Rungs, floor: Int, first: Int) {
  require rungs.fit(), 0 <= floor <= first < rungs.count(), is_rate(rate, rungs, floor, first)
  claim rate >= rungs.costs.wasted * rungs.class(first) >= 0

  some_is_held(rungs, floor)
}

pub proof fn some_is_held(rungs: Rungs, at: Int) {
  require rungs.fit(), at >= 0
  claim 0 < held_by(rungs, at) <= rungs.total()

  rungs_are_few(rungs)
}

// The best step from the floor up is the best of all, if no rung below the floor is short of slack.
pub proof fn floor_is_safe(rungs: Rungs, floor: Int, first: Int, rate: Int) {
  require rungs.fit(), 0 <= floor <= first < rungs.count(), not rungs.waits()
  require every other in floor..rungs.count() { rungs.beats(first, other, rungs.total()) }
  require floor == 0 or is_rate(rate, rungs, floor, first) and is_margin(0, rungs, floor, rate)
  claim first == rungs.choice(0)

  nothing_is_better_from(rungs, floor, first, rate, 0)
  choice_wins(rungs, 0, first)
}

proof fn nothing_is_better_from(rungs: Rungs, floor: Int, first: Int, rate: Int, at: Int) {
  require rungs.fit(), 0 <= at <= floor <= first < rungs.count()
  require every other in floor..rungs.count() { rungs.beats(first, other, rungs.total()) }
  require floor == 0 or is_rate(rate, rungs, floor, first) and is_margin(0, rungs, floor, rate)
  claim every other in at..rungs.count() { rungs.beats(first, other, rungs.total()) }
  decreases floor - at

  if at < floor {
    nothing_is_better_from(rungs, floor, first, rate, at + 1)
    next = rungs.choice(at + 1)
    choice_wins(rungs, at + 1, at + 1)
    joining_adds_little(rungs, floor, first, rate, at, next)
    intercept_is(rungs, at)
    prove slack(rungs, at, rate) >= 0
  }
}

proof fn joining_adds_little(rungs: Rungs, floor: Int, first: Int, rate: Int, at: Int, next: Int) {
  require rungs.fit(), 0 <= at < floor <= first < rungs.count(), 0 <= next < rungs.count()
  require is_rate(rate, rungs, floor, first), rungs.beats(first, next, rungs.total())
  claim rungs.cost(first, rungs.total())
    <= rungs.cost(next, rungs.weight_from(at + 1)) + rate * held_by(rungs, at)

  excess = rungs.costs.wasted * rungs.class(next) - rate
  some_is_held(rungs, at)
  if next < first {
    rate_covers_first(rate, rungs, floor, first)
    rungs_rise(rungs, next, first)
  }

  if excess <= 0 {
    prove excess * held_by(rungs, at) <= 0
  } else {
    prove rungs.cost(first, rungs.total())
      <= rungs.cost(next, rungs.weight_from(floor + 1)) + rate * held_by(rungs, floor)

    // That's true of all that the floor holds, and a lower rung holds less.
    rungs_rise(rungs, at + 1, floor + 1)
    prove excess * held_by(rungs, at) <= excess * held_by(rungs, floor)
  }
}
