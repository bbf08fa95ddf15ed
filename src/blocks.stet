// The search's dynamic program, four buckets at a time, so that their work can go on at once. Each
// bucket is a rung of a ladder, and a rung's position counts across the blocks.
//
// As in ladders.stet, a cost here is gross, so it charges for all of a buffer's final capacity.
//
// A rung competes to be a step by a bid, which is its cost with its position in the lowest byte.
// That counts down, so the least bid names the cheapest rung, and a tie goes to the larger step.
// The operators that wrap are only there to save guards, since the claims show that none does wrap.

part proofs/blocks

import ./costs { Costs }
import ./proofs/rungs {
  Rungs, choice_is_a_rung, choice_wins, choices_rise, cost_is_small, cost_limit, intercept_is,
  rung_is_small, rungs_are_few, rungs_rise, weight_favors_lower,
}

pub const lanes = 4

// A bid's lowest byte is its position, so a cost of 1 adds `bid_unit` to it.
const position_bits = 8
const bid_unit = 1 << position_bits
const last_byte = bid_unit - 1

const no_bid = Int.max_value()

pub type Row = [Int; lanes]

pub data Block {
  classes: [u32; lanes],

  // Where each rung's next step is, if it's a step. For the last rung, that's the rung itself.
  next: [u8; lanes] = [0; lanes],

  // What a report at each rung adds to the ladder's margin, as ladders/floor.stet explains.
  credits: [i32; lanes] = [0; lanes],
  weights: Row,

  // The weight of all the later blocks.
  weight_above: Int = 0,

  // A rung's bid for some buffers is its intercept, plus its class times their load.
  intercepts: Row = [0; lanes],
}

// The best first step, and how much more weight it can hold before a lower rung might be better.
pub data Choice { first: u8, spare_weight: Int }

// Whether the blocks have these rungs' classes and weights.
pub spec fn are_laid_out(blocks: [Block], rungs: Rungs) -> Bool {
  blocks.size * lanes == rungs.count()
    and every at in 0..blocks.size { blocks[at].holds(at, rungs) }
}

pub spec fn Block.holds(self, at: Int, rungs: Rungs) -> Bool {
  every k in 0..lanes {
    @classes[k] == rungs.class(at * lanes + k) and @weights[k] == rungs.weight(at * lanes + k)
  }
}

// Whether the blocks have the recurrence's solution for each rung from `from` up.
pub spec fn are_solved(blocks: [Block], rungs: Rungs, from: Int) -> Bool {
  every at in 0..blocks.size { at < from / lanes or blocks[at].is_solved(at, rungs, from) }
}

pub spec fn Block.is_solved(self, at: Int, rungs: Rungs, from: Int) -> Bool {
  @weight_above == rungs.weight_from(at * lanes + lanes) and every k in 0..lanes {
    rung = at * lanes + k
    if rung >= from {
      @next[k] == rungs.choice(rung + 1) and @intercepts[k] == bid_of(rungs.intercept(rung), rung)
    }
  }
}

pub spec fn have_credits_of(blocks: [Block], earlier: [Block]) -> Bool {
  blocks.size == earlier.size
    and every at in 0..blocks.size { blocks[at].credits == earlier[at].credits }
}

// Whether a step beats the other rungs from `floor` up, and would until the weight was `until`. A
// wait at 0 beats them at any weight.
pub spec fn is_steady(rungs: Rungs, floor: Int, first: Int, until: Int) -> Bool {
  opaque

  if floor == 0 and rungs.waits() { return first == 0 }
  0 <= floor <= first < rungs.count()
    and (every other in floor..rungs.count() { rungs.beats(first, other, rungs.total()) })
    and every other in floor..first { rungs.beats(first, other, until) }
}

// Plans for the blocks from `floor` to `top`, given that those above them are up to date.
pub inline fn plan_blocks(
  edit blocks: [Block],
  floor: Int,
  top: Int,
  weight: Int,
  costs: Costs,
  rungs: ProofOnly<Rungs>,
) -> Choice {
  proved require rungs.fit(), are_laid_out(blocks, rungs), costs == rungs.costs
  proved require 0 <= floor <= top < blocks.size, weight == rungs.total()
  proved require are_solved(blocks, rungs, top * lanes + lanes)
  proved require blocks[top].weight_above == rungs.weight_from(top * lanes + lanes)
  claim are_laid_out(blocks, rungs) and have_credits_of(blocks, old blocks)
  claim are_solved(blocks, rungs, floor * lanes)
  claim is_steady(rungs, floor * lanes, result.first, weight + result.spare_weight)
  claim floor * lanes <= result.first < rungs.count() and 0 <= result.spare_weight <= cost_limit
  claim never panics

  // The more buffers a step is for, the lower it is, so each block's steps limit those of the next.
  var furthest = if top + 1 < blocks.size { Int(blocks[top + 1].next[0] / lanes) } else { top }
  var weight_above = blocks[top].weight_above
  for at in reverse floor..top + 1 {
    // The blocks from here up are solved, and no lower rung's next step is beyond `furthest`.
    invariant are_solved(blocks, rungs, at * lanes)
    invariant rungs.choice(at * lanes + 1) / lanes <= furthest < blocks.size

    earlier = blocks[at].next[0] / lanes
    above = blocks[at].weights_above(weight_above, proof_only(at), rungs)
    best = bids_from_above(blocks, at, furthest, above, costs, rungs)
    weight_above = blocks[at].solve(at, above, best, costs, rungs)
    proof choice_is_a_rung(rungs, at * lanes + 1)

    // The earlier limit nearly always still holds, and using it saves waiting for the new one.
    furthest = min(furthest, earlier)
    while furthest < blocks[at].next[0] / lanes { furthest += 1 }
  }

  // The bids leave out the price of starting. A ladder whose only class is 0 has nothing to choose.
  lowest = blocks[floor].classes
  proof rungs_rise(rungs, 0, floor * lanes)
  if costs.favor_waiting(lowest[0]) and lowest[1] > 0 {
    return Choice { first: 0, spare_weight: cost_limit }
  }

  best = first_bid(blocks, floor, furthest, weight, costs, rungs)
  Choice {
    first: position(best),
    spare_weight: spare_weight(blocks, floor, best, weight, costs, rungs),
  }
}

// Returns the weight that's above each of a block's rungs.
inline fn Block.weights_above(
  self,
  weight_above: Int,
  at: ProofOnly<Int>,
  rungs: ProofOnly<Rungs>,
) -> Row {
  proved require rungs.fit(), at >= 0, @holds(at, rungs)
  proved require weight_above == rungs.weight_from(at * lanes + lanes)
  claim are_above(result, at, rungs)

  var above = [weight_above; lanes]
  above[2] = above[3] +% @weights[3]
  above[1] = above[2] +% @weights[2]
  above[0] = above[1] +% @weights[1]
  above
}

// Returns the least bid of the later blocks, for the buffers that outgrow each of a block's rungs.
inline fn bids_from_above(
  blocks: [Block],
  at: Int,
  furthest: Int,
  above: Row,
  costs: Costs,
  rungs: ProofOnly<Rungs>,
) -> Row {
  proved require rungs.fit(), are_laid_out(blocks, rungs), costs == rungs.costs
  proved require 0 <= at < blocks.size, are_above(above, at, rungs)
  proved require are_solved(blocks, rungs, at * lanes + lanes)
  proved require rungs.choice(at * lanes + lanes + 1) / lanes <= furthest < blocks.size
  claim every k in 0..lanes {
    is_best_so_far(result[k], rungs, at * lanes + k + 1, at * lanes + lanes)
  }

  claim never panics

  prove every k in 0..lanes {
    is_unanswered(rungs, at * lanes + k + 1, furthest * lanes + lanes)
  } by {
    nothing_is_further(rungs, at * lanes + k + 1, at * lanes + lanes + 1)
  }

  var best = [no_bid; lanes]
  if at + 1 == blocks.size { best[3] = last_byte - (at * lanes + 3) }
  for other in reverse at + 1..furthest + 1 {
    for k in 0..lanes {
      invariant every j in 0..lanes {
        is_best_so_far(
          best[j],
          rungs,
          at * lanes + j + 1,
          other * lanes + if j < k { 0 } else { lanes },
        )
      }

      proof rungs_rise(rungs, at * lanes + k + 1, at * lanes + k + 1)
      bid = blocks[other].least_bid(above[k], costs, proof_only(other), rungs)
      proof block_offers(rungs, at * lanes + k + 1, other, best[k], bid)
      best[k] = min(best[k], bid)
    }
  }

  best
}

// Finishes each of a block's rungs in turn, once the ones above it have bid too. Returns the weight
// from that block up.
inline fn Block.solve(
  edit self,
  at: Int,
  above: Row,
  from_above: Row,
  costs: Costs,
  rungs: ProofOnly<Rungs>,
) -> Int {
  proved require rungs.fit(), costs == rungs.costs, 0 <= at * lanes < rungs.count()
  proved require @holds(at, rungs), are_above(above, at, rungs)
  proved require every k in 0..lanes {
    is_best_so_far(from_above[k], rungs, at * lanes + k + 1, at * lanes + lanes)
  }

  claim @holds(at, rungs) and @is_solved(at, rungs, at * lanes) and @credits == old @credits
  claim result == rungs.weight_from(at * lanes)
  claim never panics

  proof rungs_are_few(rungs)
  @weight_above = above[3]
  for done in 0..lanes {
    invariant @is_solved(at, rungs, at * lanes + lanes - done)

    step = lanes - 1 - done
    rung = at *% lanes +% step
    var best = from_above[step]
    for heard in 0..done {
      invariant is_best_so_far(best, rungs, rung + 1, at * lanes + lanes - heard)

      lane = lanes - 1 - heard
      proof rung_offers(rungs, rung + 1, at * lanes + lane, best)
      best = min(best, @bid(lane, above[step], costs, proof_only(at * lanes + lane), rungs))
    }

    @next[step] = position(best)
    @intercepts[step] = intercept(best, rung, @classes[step], above[step], costs, rungs)
  }

  proof block_adds_up(rungs, at)
  above[0] +% @weights[0]
}

// Returns the least bid for all of the buffers, of the rungs from the floor up.
inline fn first_bid(
  blocks: [Block],
  floor: Int,
  furthest: Int,
  weight: Int,
  costs: Costs,
  rungs: ProofOnly<Rungs>,
) -> Int {
  proved require rungs.fit(), are_laid_out(blocks, rungs), costs == rungs.costs
  proved require are_solved(blocks, rungs, floor * lanes), weight == rungs.total()
  proved require 0 <= floor <= rungs.choice(floor * lanes + 1) / lanes <= furthest < blocks.size
  claim is_least_bid(result, rungs, floor * lanes, rungs.count(), weight)
  claim never panics

  var best = no_bid
  for at in reverse floor..furthest + 1 {
    invariant if at > furthest {
      best == no_bid
    } else {
      is_least_bid(best, rungs, at * lanes, furthest * lanes + lanes, weight)
    }

    best = min(best, blocks[at].least_bid(weight, costs, proof_only(at), rungs))
  }

  proof no_first_is_further(rungs, floor * lanes, furthest * lanes + lanes, best)
  best
}

// For each unit of weight that the first step holds, a lower rung gains on it by at most the price
// of wasting the difference in their classes. Returns how much it takes for one to catch up.
inline fn spare_weight(
  blocks: [Block],
  floor: Int,
  best: Int,
  weight: Int,
  costs: Costs,
  rungs: ProofOnly<Rungs>,
) -> Int {
  proved require rungs.fit(), are_laid_out(blocks, rungs), costs == rungs.costs
  proved require floor >= 0, are_solved(blocks, rungs, floor * lanes), weight == rungs.total()
  proved require is_least_bid(best, rungs, floor * lanes, rungs.count(), weight)
  proved require floor > 0 or not rungs.waits()
  claim 0 <= result <= cost_limit
  claim is_steady(rungs, floor * lanes, position_of(best), weight + result)
  claim never panics

  first = position(best)
  first_class = blocks[first / lanes].classes[first % lanes]
  var spare = cost_limit
  for at in floor * lanes..first {
    invariant 0 <= spare <= cost_limit
    invariant every other in floor * lanes..at { rungs.beats(first, other, weight + spare) }

    block = blocks[at / lanes]
    bid = block.bid(at % lanes, weight, costs, proof_only(at), rungs)
    proof cost_is_small(rungs, first, weight)
    lead = cost_of_bid(bid -% best)
    gain = costs.wasted * (Int(first_class) - block.classes[at % lanes])
    spec earlier = spare
    if gain > 0 { spare = min(spare, lead / gain) }
    proof lead_lasts(rungs, at, first, weight, spare)
    prove every other in floor * lanes..at { rungs.beats(first, other, weight + spare) } by {
      weight_favors_lower(rungs, other, first, weight + spare, weight + earlier)
    }
  }

  spare
}

pub inline fn cost_of_bid(bid: Int) -> Int { bid >> position_bits }

inline fn position(bid: Int) -> u8 {
  claim if bid >= 0 { result == position_of(bid) }

  ~u8.wrap(bid)
}

// Returns a rung's intercept, given the least bid for the buffers that outgrow it, and their
// weight. Those copy it, allocate again, and don't end in it.
inline fn intercept(
  onward: Int,
  at: Int,
  class: u32,
  above: Int,
  costs: Costs,
  rungs: ProofOnly<Rungs>,
) -> Int {
  proved require rungs.fit(), costs == rungs.costs, 0 <= at < rungs.count()
  proved require class == rungs.class(at), above == rungs.weight_from(at + 1)
  proved require onward == bid_of(rungs.least(at + 1), rungs.choice(at + 1))
  claim result == bid_of(rungs.intercept(at), at)

  proof {
    rungs_are_few(rungs)
    rung_is_small(rungs, at, above)
    intercept_is(rungs, at)
  }

  price = (bid_unit * (costs.copied - costs.wasted)) *% Int(class) +% bid_unit * costs.allocation
  growing = price *% above
  (onward | last_byte) +% (growing -% at)
}

// What one of a block's rungs bids for some buffers, given their weight.
inline fn Block.bid(
  self,
  lane: Int,
  weight: Int,
  costs: Costs,
  at: ProofOnly<Int>,
  rungs: ProofOnly<Rungs>,
) -> Int {
  proved require rungs.fit(), costs == rungs.costs, 0 <= weight <= rungs.total()
  proved require 0 <= lane < lanes, 0 <= at < rungs.count(), @classes[lane] == rungs.class(at)
  proved require @intercepts[lane] == bid_of(rungs.intercept(at), at)
  claim result == bid_of(rungs.cost(at, weight), at) and 0 <= result < no_bid

  proof {
    rungs_are_few(rungs)
    cost_is_small(rungs, at, weight)
  }

  load = (bid_unit * costs.wasted) *% weight
  holding = Int(@classes[lane]) *% load
  @intercepts[lane] +% holding
}

// The rungs are compared in pairs, which can go on at once.
inline fn Block.least_bid(
  self,
  weight: Int,
  costs: Costs,
  at: ProofOnly<Int>,
  rungs: ProofOnly<Rungs>,
) -> Int {
  proved require rungs.fit(), costs == rungs.costs, 0 <= weight <= rungs.total()
  proved require 0 <= at * lanes < rungs.count(),
    @holds(at, rungs),
    @is_solved(at, rungs, at * lanes)
  claim is_least_bid(result, rungs, at * lanes, at * lanes + lanes, weight) and result < no_bid

  proof rungs_are_few(rungs)
  a = @bid(0, weight, costs, proof_only(at * lanes), rungs)
  b = @bid(1, weight, costs, proof_only(at * lanes + 1), rungs)
  c = @bid(2, weight, costs, proof_only(at * lanes + 2), rungs)
  d = @bid(3, weight, costs, proof_only(at * lanes + 3), rungs)
  min(min(a, b), min(c, d))
}

// The weight of one of a block's rungs, and of all the rungs above it.
pub fn Block.weight_from(self, lane: Int, at: ProofOnly<Int>, rungs: ProofOnly<Rungs>) -> Int {
  proved require rungs.fit(), at >= 0, @holds(at, rungs), 0 <= lane < lanes
  proved require @weight_above == rungs.weight_from(at * lanes + lanes)
  claim result == rungs.weight_from(at * lanes + lane)
  claim never panics

  proof block_adds_up(rungs, at)
  var weight = @weight_above
  for k in reverse lane..lanes {
    invariant weight == rungs.weight_from(at * lanes + k)

    weight += @weights[k]
  }

  weight
}
