// The search's dynamic program, four buckets at a time, so that their work can go on at once. Each
// bucket is a rung of a ladder, and a rung's position counts across the blocks.
//
// As in search.stet, a cost here charges for all of a buffer's final capacity.
//
// A rung competes to be a step by a bid, which is its cost with its position in the lowest byte.
// That counts down, so the least bid names the cheapest rung, and a tie goes to the larger step.

import ./costs { Costs }

pub const lanes = 4

// The most that a ladder's weight, its largest capacity and the sum of its prices can multiply to.
// No cost is more than that product.
pub const cost_limit = 1 << 51

// What a cost of 1 adds to a bid.
const bid_unit = 256
const last_byte = bid_unit - 1

const no_bid = Int.max_value()

pub type Row = [Int; lanes]

pub data Block {
  classes: [u32; lanes],

  // Where each rung's next step is, if it's a step. For the last rung, that's the rung itself.
  next: [u8; lanes] = [0; lanes],

  // What a report at each rung adds to the ladder's margin.
  credits: [i32; lanes] = [0; lanes],
  weights: Row,

  // The weight of all the later blocks.
  weight_above: Int = 0,

  // A rung's bid for some buffers is its intercept, plus its class times their load.
  intercepts: Row = [0; lanes],
}

// The best first step, and how much more weight it can hold before a lower rung might be better.
pub data Choice { first: u8, spare_weight: Int }

// Plans for the blocks from `floor` to `top`, given that those above them are up to date.
pub inline fn plan_blocks(
  edit blocks: [Block],
  floor: Int,
  top: Int,
  weight: Int,
  costs: Costs,
) -> Choice {
  // The more buffers a step is for, the lower it is, so each block's steps limit those of the next.
  var furthest = if top + 1 < blocks.size { Int(blocks[top + 1].next[0] / lanes) } else { top }
  var weight_above = blocks[top].weight_above
  for at in reverse floor..top + 1 {
    earlier = blocks[at].next[0] / lanes
    weight_above = plan_block(edit blocks, at, furthest, weight_above, costs)

    // The earlier limit nearly always still holds, and using it saves waiting for the new one.
    furthest = min(furthest, earlier)
    while furthest < blocks[at].next[0] / lanes { furthest += 1 }
  }

  choose_first(blocks, floor, furthest, weight, costs)
}

// Finds the next step for each rung of a block, and returns the weight from that block up.
inline fn plan_block(
  edit blocks: [Block],
  at: Int,
  furthest: Int,
  weight_above: Int,
  costs: Costs,
) -> Int {
  (weights, classes) = (blocks[at].weights, blocks[at].classes)
  var above = [weight_above; lanes]
  above[2] = above[3] +% weights[3]
  above[1] = above[2] +% weights[2]
  above[0] = above[1] +% weights[1]

  var best = [no_bid; lanes]
  if at + 1 == blocks.size { best[3] = last_byte - (at * lanes + 3) }
  for other in reverse at + 1..furthest + 1 {
    for k in 0..lanes {
      best[k] = min(best[k], blocks[other].least_bid(load_of(above[k], costs)))
    }
  }

  // Each of this block's rungs is then finished in turn, and bids for the ones below it.
  edit block = blocks[at]
  block.weight_above = weight_above
  for done in 0..lanes {
    step = lanes - 1 - done
    block.next[step] = position(best[step])
    block.intercepts[step] =
      intercept(best[step], at *% lanes +% step, classes[step], above[step], costs)
    for k in 0..step {
      best[k] = min(best[k], block.bid(step, load_of(above[k], costs)))
    }
  }

  above[0] +% weights[0]
}

inline fn choose_first(
  blocks: [Block],
  floor: Int,
  furthest: Int,
  weight: Int,
  costs: Costs,
) -> Choice {
  var best = no_bid
  for at in reverse floor..furthest + 1 {
    best = min(best, blocks[at].least_bid(load_of(weight, costs)))
  }

  // For each unit of weight that the first step holds, a lower rung gains on it by at most the
  // price of wasting the difference in their classes.
  first = position(best)
  first_class = blocks[first / lanes].classes[first % lanes]
  var spare_weight = cost_limit
  for at in floor * lanes..first {
    block = blocks[at / lanes]
    lead = (block.bid(at % lanes, load_of(weight, costs)) -% best) >> 8
    gain = costs.wasted * (Int(first_class) - block.classes[at % lanes])
    if gain > 0 { spare_weight = min(spare_weight, lead / gain) }
  }

  Choice { first, spare_weight }
}

// What some buffers bid for each element of their capacity.
inline fn load_of(weight: Int, costs: Costs) -> Int { (bid_unit * costs.wasted) *% weight }

inline fn position(bid: Int) -> u8 { ~u8.wrap(bid) }

// Returns a rung's intercept, given the least bid for the buffers that outgrow it, and their
// weight. Those copy it, and don't end in it.
inline fn intercept(onward: Int, at: Int, class: u32, above: Int, costs: Costs) -> Int {
  copying = (bid_unit * (costs.copied - costs.wasted)) *% above *% Int(class)
  (onward | last_byte) +% (copying -% at)
}

inline fn Block.bid(self, lane: Int, load: Int) -> Int {
  @intercepts[lane] +% Int(@classes[lane]) *% load
}

// The rungs are compared in pairs, which can go on at once.
inline fn Block.least_bid(self, load: Int) -> Int {
  min(min(@bid(0, load), @bid(1, load)), min(@bid(2, load), @bid(3, load)))
}

// The weight of one of a block's rungs, and of all the rungs above it.
pub fn Block.weight_from(self, lane: Int) -> Int {
  var weight = @weight_above
  for k in lane..lanes { weight += @weights[k] }
  weight
}
