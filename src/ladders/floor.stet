// The floor lets a ladder skip planning for its lowest rungs, while none of them can be a step.
//
// A plan could only use such a rung by starting there, or lower. Dropping that step saves every
// buffer from paying for it, but the buffers that it held then have to end in a larger one. The
// ladder keeps track of which is more, in these terms:
//
// - The floor is the lowest block that's planned for.
// - A rung holds the buffers of its class and of all smaller ones.
// - A block's rate is what the buffers that its first rung holds add to the plan's cost, for each
//   unit of their weight. Those that a lower rung holds add no more.
// - The rate limit is a bound on the floor's rate, with some room to spare. What follows is worked
//   out from the limit, so it stays true while the rate moves.
// - A rung's slack is what dropping it as a step would save, less what the buffers that it holds
//   would add at that limit. A rung whose slack isn't negative is of no use as a step.
// - The margin is at most the slack of any rung below the floor, for each element of its class. So
//   this one number stands for all of those rungs.
// - A rung's burden is what one report there takes from the margin, since that rung and those above
//   it then hold more. Only the rungs below the floor have one.
// - A rung's credit is what one report there adds to the margin in all. Each buffer would have to
//   copy a lower step, so that's the price of a copy times a report's weight, less the burden.
//
// So a report only has to add its rung's credit to the margin. The floor is placed again when the
// margin turns negative, when the rate passes its limit, and when the ladder is planned afresh.
// proofs/floors.stet proves that this is enough.

part of ladders

// A rate of more than 2^22 for each element of the smallest class would give that class a credit
// that doesn't fit in an i32, since a report weighs 2^8.
const credit_rate_bits = 22

// Puts the floor as high as is likely to last. The margin is then the least slack of any rung below
// it, for each element of that rung's class.
fn Ladder.place_floor(edit self, costs: Costs) {
  proved require @is_planned(), costs == @rungs.costs
  claim @is_valid()
  claim never panics

  (floor, rate_limit) = @lower_floor_until_found(costs)
  proof first_is_best(@rungs, floor * lanes, @first, @steady_until, rate_limit)
  proof floor_is_rated(@rungs, floor * lanes, @first, rate_limit)
  (@floor, @rate_limit) = (floor, rate_limit)
  @margin = give_credits(edit @blocks, floor, rate_limit, @weight, costs, @rungs)
}

// Plans for more and more blocks, until one of them can be the floor. The first block always can.
fn Ladder.lower_floor_until_found(edit self, costs: Costs) -> (u8, Int) {
  proved require @is_planned(), costs == @rungs.costs
  claim @is_planned() and @can_be_floor(result.0, result.1)
  claim never panics

  loop {
    decreases @floor

    if @best_floor(costs) is some(found) { return found }
    @floor -= 1
    @plan_from(@floor + 1, costs)
  }
}

// Returns the highest floor that has some room to spare, of the blocks that are planned for, and a
// limit for its rate. The limit shares that room between the rate and the margin.
fn Ladder.best_floor(self, costs: Costs) -> (u8, Int)? {
  proved require @is_planned(), costs == @rungs.costs
  claim if result is some((floor, limit)) { @can_be_floor(floor, limit) } else { @floor > 0 }
  claim never panics

  // No rate comes near this, so it leaves room for any.
  var highest = 2 * costs.wasted * @largest(), held = 0
  var found: (u8, Int)? = if @floor == 0 { (0, highest) } else { none }

  // A step of 0 costs nothing to outgrow, so it's never ruled out.
  if @class(0) == 0 { return found }

  highest = min(highest, Int(@class(0)) << credit_rate_bits)

  spec cap = highest
  for below, block in @blocks[..@first / lanes] {
    invariant if found is some((floor, limit)) { @can_be_floor(floor, limit) } else { @floor > 0 }
    invariant held == @weight - @rungs.weight_from(below * lanes)
    invariant -(1 << 52) <= highest <= cap and is_margin(0, @rungs, below * lanes, highest)

    for k in 0..lanes {
      invariant held == @weight - @rungs.weight_from(below * lanes + k)
      invariant -(1 << 52) <= highest <= cap and is_margin(0, @rungs, below * lanes + k, highest)

      spec rung = below * lanes + k
      proof weights_add_up(@rungs, rung)
      held += block.weights[k]
      own = highest_rate(block.classes[k], held, @weight, costs, proof_only(rung), @rungs)
      proof slack_reaches_further(@rungs, rung, highest, own)
      highest = min(highest, own)
    }

    floor = u8(below + 1)
    if floor < @floor { continue }
    (added, weight) = @rate(floor, costs)
    rate = added.ceil_div(weight)
    proof {
      rate_is_found(rate, @rungs, floor * lanes, @first)
      rate_covers_first(rate, @rungs, floor * lanes, @first)
    }

    if rate + rate / 16 > highest { break }
    limit = rate + (highest - rate) / 2
    prove added <= rate * weight <= limit * weight
    proof lower_rate_has_slack(@rungs, floor * lanes, highest, limit)
    found = (floor, limit)
  }

  found
}

// Returns what the buffers that a block's first rung holds add to the cost of those that it
// doesn't, and their weight. The block's rate is the one over the other.
inline fn Ladder.rate(self, block: u8, costs: Costs) -> (Int, Int) {
  proved require @is_planned(), @floor <= block <= @first / lanes, costs == @rungs.costs
  claim result.0 == @rungs.cost(@first, @weight) - @rungs.least(block * lanes + 1)
  claim result.1 == held_by(@rungs, block * lanes) and 0 < result.1 <= @weight
  claim -cost_limit <= result.0 <= 3 * cost_limit
  claim never panics

  at = block * lanes
  above = @blocks[block].weight_from(1, proof_only(Int(block)), @rungs)
  proof {
    some_is_held(@rungs, at)
    intercept_is(@rungs, at)
  }

  onward =
    @gross_cost_at(at, above, costs) - costs.copied * above * @class(at) - costs.allocation * above
  (@gross_cost_at(@first, @weight, costs) - onward, @weight - above)
}

// Returns the highest rate at which a rung isn't short of slack.
inline fn highest_rate(
  class: u32,
  held: Int,
  weight: Int,
  costs: Costs,
  at: ProofOnly<Int>,
  rungs: ProofOnly<Rungs>,
) -> Int {
  proved require rungs.fit(), costs == rungs.costs, weight == rungs.total(), 0 <= at < rungs.count()
  proved require class == rungs.class(at), held == held_by(rungs, at)
  claim slack(rungs, at, result) >= 0 and result >= -(1 << 52)
  claim never panics

  proof some_is_held(rungs, at)
  proof rung_is_small(rungs, at, weight)
  copying = costs.copied * weight * class
  share = copying / held
  share - Int(class) * (costs.copied - costs.wasted)
}

// Works out each rung's credit, and returns the margin.
inline fn give_credits(
  edit blocks: [Block],
  floor: Int,
  rate: Int,
  weight: Int,
  costs: Costs,
  rungs: ProofOnly<Rungs>,
) -> Int {
  proved require rungs.fit(), are_laid_out(blocks, rungs), costs == rungs.costs
  proved require weight == rungs.total(),
    0 <= floor < blocks.size,
    can_rate(rate, rungs, floor * lanes)
  claim differ_only_in_credits(blocks, old blocks)
    and have_credits(blocks, rungs, floor * lanes, rate)
  claim is_margin(result, rungs, floor * lanes, rate)
    and -(1 << 60) <= result <= costs.copied * weight
  claim never panics

  proof rung_is_small(rungs, 0, weight)
  var held = 0, most = 0
  for at in 0..blocks.size {
    invariant held == weight - rungs.weight_from(min(at, floor) * lanes)
    invariant is_heaviest(most, rungs, min(at, floor) * lanes, rate)

    (classes, weights) = (blocks[at].classes, blocks[at].weights)
    var credits = [i32(report_weight * costs.copied); lanes]
    if at < floor {
      for k in 0..lanes {
        invariant every j in 0..k {
          is_credit(credits[j], rungs, at * lanes + j, floor * lanes, rate)
        }

        invariant held == weight - rungs.weight_from(at * lanes + k)

        spec rung = at * lanes + k
        prove classes[k] == rungs.class(rung) and weights[k] == rungs.weight(rung)
        proof rungs_rise(rungs, 0, rung)
        proof weights_add_up(rungs, rung)
        burden = burden_of(classes[k], rate, costs)
        proof burden_is_borne(most, burden, rungs, rung, rate)
        credits[k] = i32(report_weight * costs.copied - burden)
        held += weights[k]
        most = max(most, held * burden)
      }
    }

    blocks[at].credits = credits
  }

  costs.copied * weight - most.ceil_div(report_weight)
}

// Returns what a report takes from the margin of a rung that holds it. That's no more for the rungs
// above it.
inline fn burden_of(class: u32, rate: Int, costs: Costs) -> Int {
  proved require class > 0, costs.wasted * class <= rate <= class << credit_rate_bits
  claim is_burden(result, class, rate, costs)
  claim never panics

  share = (report_weight * rate).ceil_div(class)
  share + report_weight * (costs.copied - costs.wasted)
}
