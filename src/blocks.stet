// The search's dynamic program, four buckets at a time, so that each line becomes a vector
// instruction. Each bucket is a rung of a ladder, and a rung's position counts across the blocks.
//
// As in search.stet, a cost here charges for all of a buffer's final capacity, and a load is a
// weight times the price of waste. Costs are F64s for speed, but they're whole numbers below 2^53,
// so nothing is rounded.

import ./costs { Costs }

pub const lanes = 4

// The most that a ladder's weight, its largest capacity and the sum of its prices can multiply to.
// No cost is more than twice that product.
pub const cost_limit = 1 << 51

const no_cost = 1.0e30

pub type Row = [F64; lanes]

pub data Block {
  classes: [u32; lanes],

  // Where each rung's next step is, if it's a step. For the last rung, that's the rung itself.
  next: [u8; lanes] = [0; lanes],

  // What a report at each rung adds to the ladder's margin.
  credits: [i32; lanes] = [0; lanes],
  weights: Row,

  // The weight of all the later blocks.
  weight_above: F64 = 0.0,

  // The buffers that start at a rung cost its intercept, plus its slope times their load. The slope
  // is its class.
  slopes: Row,
  intercepts: Row = [0.0; lanes],
}

// The best first step, and how much more weight it can hold before a lower rung might be better.
pub data Choice { first: u8, spare_weight: Int }

// The least cost that's been found for each lane, and the position that has it. Positions are
// offered from the top down, so a tie goes to the larger step.
data Best { costs: Row = [no_cost; lanes], positions: [Int; lanes] = [0; lanes] }

// Plans for the blocks from `floor` to `top`, given that those above them are up to date.
pub inline fn plan_blocks(
  edit blocks: [Block],
  floor: Int,
  top: Int,
  weight: Int,
  costs: Costs,
) -> Choice {
  // The more buffers a step is for, the lower it is, so each block's steps limit those of the next.
  var furthest = if top + 1 < blocks.size { Int(blocks[top + 1].next[0] / lanes) } else { top }
  var weight_above = blocks[top].weight_above
  for at in reverse floor..top + 1 {
    earlier = blocks[at].next[0] / lanes
    weight_above = plan_block(edit blocks, at, furthest, weight_above, costs)

    // The earlier limit nearly always still holds, and using it saves waiting for the new one.
    furthest = min(furthest, earlier)
    while furthest < blocks[at].next[0] / lanes { furthest += 1 }
  }

  choose_first(blocks, floor, furthest, weight, costs)
}

// Finds the next step for each rung of a block, and returns the weight from that block up.
inline fn plan_block(
  edit blocks: [Block],
  at: Int,
  furthest: Int,
  weight_above: F64,
  costs: Costs,
) -> F64 {
  (weights, slopes) = (blocks[at].weights, blocks[at].slopes)
  var above = [weight_above; lanes]
  above[2] = above[3] + weights[3]
  above[1] = above[2] + weights[2]
  above[0] = above[1] + weights[1]

  // The buffers that outgrow a rung copy it, and don't end in it.
  var loads = [0.0; lanes], copying = [0.0; lanes], best = Best {}
  for k in 0..lanes { loads[k] = F64(costs.wasted) * above[k] }
  for k in 0..lanes {
    copying[k] = F64(costs.copied - costs.wasted) * above[k] * slopes[k]
  }

  if at + 1 == blocks.size {
    best = Best { costs: [no_cost, no_cost, no_cost, 0.0], positions: [at * lanes + 3; lanes] }
  }

  for other in reverse at + 1..furthest + 1 { best.offer_block(blocks[other], other, loads) }

  // Each of this block's rungs is then finished in turn, and is offered to the ones below it.
  for done in 0..lanes - 1 {
    step = lanes - 1 - done
    (onward, slope, copies) = (best.costs[step], slopes[step], copying[step])
    var own = [0.0; lanes]
    for k in 0..lanes {
      own[k] = if k < step { slope * loads[k] + copies } else { no_cost }
    }

    for k in 0..lanes { best.offer(k, onward + own[k], at * lanes + step) }
  }

  var intercepts = [0.0; lanes], next = [u8(0); lanes]
  for k in 0..lanes { intercepts[k] = best.costs[k] + copying[k] }
  for k in 0..lanes { next[k] = u8(best.positions[k]) }
  edit block = blocks[at]
  block.weight_above = weight_above
  block.intercepts = intercepts
  block.next = next
  above[0] + weights[0]
}

inline fn Best.offer(edit self, lane: Int, cost: F64, position: Int) {
  @positions[lane] = if cost < @costs[lane] { position } else { @positions[lane] }
  @costs[lane] = lesser(cost, @costs[lane])
}

// Offers each lane the best of a block's rungs. They're compared in pairs, which can go on at once.
inline fn Best.offer_block(edit self, block: Block, at: Int, loads: Row) {
  (slopes, intercepts) = (block.slopes, block.intercepts)
  for k in 0..lanes {
    a = intercepts[0] + slopes[0] * loads[k]
    b = intercepts[1] + slopes[1] * loads[k]
    c = intercepts[2] + slopes[2] * loads[k]
    d = intercepts[3] + slopes[3] * loads[k]
    (low, high) = (lesser(a, b), lesser(c, d))
    (low_lane, high_lane) = (if a < b { 0 } else { 1 }, if c < d { 2 } else { 3 })
    lane = if low < high { low_lane } else { high_lane }
    @offer(k, lesser(low, high), at * lanes + lane)
  }
}

inline fn choose_first(
  blocks: [Block],
  floor: Int,
  furthest: Int,
  weight: Int,
  costs: Costs,
) -> Choice {
  load = F64(costs.wasted) * F64(weight)
  var best = Best {}, at = furthest + 1
  while at > floor {
    at -= 1
    (slopes, intercepts) = (blocks[at].slopes, blocks[at].intercepts)
    for k in 0..lanes {
      best.offer(k, intercepts[k] + slopes[k] * load, at * lanes + k)
    }
  }

  cost = least(best.costs)
  var first = 0
  for k in 0..lanes {
    first = max(first, if best.costs[k] == cost { best.positions[k] } else { 0 })
  }

  // For each unit of load that the first step holds, a lower rung gains on it by at most the
  // difference in their classes.
  first_slope = blocks[first / lanes].slopes[first % lanes]
  var spare = [F64(cost_limit); lanes]
  at = first / lanes + 1
  while at > floor {
    at -= 1
    (slopes, intercepts) = (blocks[at].slopes, blocks[at].intercepts)
    for k in 0..lanes {
      gain = F64(costs.wasted) * (first_slope - slopes[k])
      lead = (intercepts[k] + slopes[k] * load - cost) / gain
      spare[k] = if (gain > 0.0) & (lead < spare[k]) { lead } else { spare[k] }
    }
  }

  Choice { first: u8(first), spare_weight: whole(least(spare)) }
}

inline fn lesser(a: F64, b: F64) -> F64 {
  if a < b { a } else { b }
}

inline fn least(row: Row) -> F64 { lesser(lesser(row[0], row[2]), lesser(row[1], row[3])) }

// Drops a number's fraction.
pub inline fn whole(number: F64) -> Int {
  number.to_int() else panic("a ladder's numbers are small")
}

// The weight of one of a block's rungs, and of all the rungs above it.
pub fn Block.weight_from(self, lane: Int) -> Int {
  var weight = @weight_above
  for k in lane..lanes { weight += @weights[k] }
  whole(weight)
}
