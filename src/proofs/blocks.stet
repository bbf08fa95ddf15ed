// Why the least bid that a block finds is the recurrence's choice.

part of blocks

pub spec fn bid_of(cost: Int, position: Int) -> Int { cost * bid_unit + last_byte - position }

spec fn position_of(bid: Int) -> Int { last_byte - bid % bid_unit }

spec fn are_above(above: Row, at: Int, rungs: Rungs) -> Bool {
  every k in 0..lanes { above[k] == rungs.weight_from(at * lanes + k + 1) }
}

// Whether a bid is the least that the rungs in `from..to` make for buffers of some weight.
spec fn is_least_bid(bid: Int, rungs: Rungs, from: Int, to: Int, weight: Int) -> Bool {
  step = position_of(bid)
  bid >= 0
    and from <= step < to
    and bid == bid_of(rungs.cost(step, weight), step)
    and every other in from..to { bid <= bid_of(rungs.cost(other, weight), other) }
}

// The bid of the step that's right for the buffers that get as far as a rung.
spec fn winning_bid(rungs: Rungs, from: Int) -> Int {
  bid_of(rungs.least(from), rungs.choice(from))
}

// No bid is below the winning one, which is in once its rung has been heard. The rungs are heard
// from the top down, and `heard` is the lowest so far.
spec fn is_best_so_far(bid: Int, rungs: Rungs, from: Int, heard: Int) -> Bool {
  bid == winning_bid(rungs, from)
    or bid > winning_bid(rungs, from) and from <= rungs.choice(from) < heard
}

// Where that starts. The buffers that outgrow the last rung weigh nothing, and get no bids.
spec fn is_unanswered(rungs: Rungs, from: Int, heard: Int) -> Bool {
  if from == rungs.count() {
    winning_bid(rungs, from) == bid_of(0, from - 1)
  } else {
    is_best_so_far(no_bid, rungs, from, heard)
  }
}

proof fn nothing_is_further(rungs: Rungs, from: Int, later: Int) {
  require rungs.fit(), 0 < from <= rungs.count(), from <= later
  claim is_unanswered(rungs, from, rungs.choice(later) + 1)

  choices_rise(rungs, from, later)
  intercept_is(rungs, from - 1)
}

proof fn rung_offers(rungs: Rungs, from: Int, rung: Int, best: Int) {
  require rungs.fit(), 0 < from <= rung < rungs.count(), is_best_so_far(best, rungs, from, rung + 1)

  bid = bid_of(rungs.cost(rung, rungs.weight_from(from)), rung)
  claim is_best_so_far(min(best, bid), rungs, from, rung)

  rungs_are_few(rungs)
  choice_wins(rungs, from, rung)
}

proof fn block_offers(rungs: Rungs, from: Int, at: Int, best: Int, bid: Int) {
  require rungs.fit(), 0 < from <= at * lanes < rungs.count()
  require is_best_so_far(best, rungs, from, at * lanes + lanes)
  require is_least_bid(bid, rungs, at * lanes, at * lanes + lanes, rungs.weight_from(from))
  claim is_best_so_far(min(best, bid), rungs, from, at * lanes)

  choice_wins(rungs, from, position_of(bid))
}

// The rungs that are beyond the choice for some of the buffers can't win for all of them.
proof fn no_first_is_further(rungs: Rungs, floor: Int, end: Int, best: Int) {
  require rungs.fit(), 0 <= floor <= rungs.choice(floor + 1) < end <= rungs.count()
  require is_least_bid(best, rungs, floor, end, rungs.total())
  claim is_least_bid(best, rungs, floor, rungs.count(), rungs.total())

  step = rungs.choice(floor + 1)
  rungs_are_few(rungs)
  prove every other in end..rungs.count() {
    best <= bid_of(rungs.cost(other, rungs.total()), other)
  } by {
    choice_wins(rungs, floor + 1, other)
    weight_favors_lower(rungs, step, other, rungs.weight_from(floor + 1), rungs.total())
  }
}

proof fn lead_lasts(rungs: Rungs, lower: Int, first: Int, weight: Int, spare: Int) {
  lead = rungs.cost(lower, weight) - rungs.cost(first, weight)
  gain = rungs.costs.wasted * (rungs.class(first) - rungs.class(lower))

  require lower < first, lead >= 0, spare >= 0, gain <= 0 or spare <= lead / gain

  claim rungs.beats(first, lower, weight + spare)
}

pub proof fn block_adds_up(rungs: Rungs, at: Int) {
  require rungs.fit(), at >= 0
  claim every k in 0..lanes {
    rung = at * lanes + k
    rungs.weight_from(rung) == rungs.weight(rung) + rungs.weight_from(rung + 1)
  }

  claim rungs.weight_from(at * lanes) <= rungs.total() <= cost_limit
}
