// A histogram that keeps its cheapest plan up to date, with as little work as it can.
//
// It solves the same dynamic program as search.stet, but keeps each bucket's part of the solution.
// That depends only on the buckets above it, so a report leaves most of them as they were. As in
// the search, a cost here charges for all of a buffer's final capacity.
//
// Most reports fit in the plan's first step, and can only make a lower first step more attractive.
// The ladder knows how many of those it can take before that happens, and just counts them.

import ./blocks { Block, are_laid_out, are_solved, lanes, plan_blocks }
import ./class_sets { ClassSet }
import ./costs { Costs }
import ./histograms { Bucket, add_report, report_weight }
import ./proofs/rungs { Rungs, cost_limit, longest }
import ./size_classes { Length, class_of, doubled }

pub type Ladder {
  // The histogram and the prices that the ladder stands for.
  pub readonly rungs: ProofOnly<Rungs>,

  // There's a rung for each bucket, and then weightless copies of the last one fill its block. The
  // solution is exact from the first step up. Below that it may have missed some reports, so a cost
  // may be too low.
  blocks: List<Block> = [],
  pub readonly weight: Int = 0,

  // The plan's first step, and where it is.
  pub readonly first_step: u32 = 0,
  first: u8 = 0,

  // Until the ladder weighs more than this, reports that fit in the first step can't make a rung
  // between it and the floor a better one.
  steady_until: Int = 0,

  // The blocks below the floor aren't planned for. They can't have steps as long as the margin
  // isn't negative, and the floor's rate is within its limit. `place_floor` says why.
  floor: u8 = 0,
  margin: Int = 0,
  rate_limit: Int = 0,

  classes: ClassSet = ClassSet.new(),
}

// Returns how much a ladder can weigh before its costs might not be exact.
pub fn weight_limit(largest: Length, costs: Costs) -> Int {
  if largest > longest { return 0 }
  cost_limit / (max(largest, 1) * max(costs.copied + costs.wasted, 1))
}

pub fn Ladder.of(buckets: [Bucket], costs: Costs) -> Ladder {
  var ladder = Ladder { rungs: proof_only(Rungs { buckets, costs }) }
  ladder.lay_out(buckets)
  ladder.plan_afresh(0, costs)
  ladder
}

fn Ladder.lay_out(edit self, buckets: [Bucket]) {
  @blocks = List.filled_by(buckets.size.ceil_div(lanes), at => {
    var classes = [u32(0); lanes], weights = [0; lanes]
    for k in 0..lanes {
      bucket = buckets.get(at * lanes + k) else Bucket { ..buckets[buckets.size - 1], weight: 0 }
      classes[k] = u32(bucket.class)
      weights[k] = bucket.weight
    }

    Block { classes, weights }
  })

  @classes = ClassSet.of(buckets)
}

pub fn Ladder.buckets(self) -> List<Bucket> {
  var buckets = List<Bucket>()
  buckets.reserve(@blocks.size * lanes + 1)
  for block in @blocks {
    for k in 0..lanes {
      weight = block.weights[k]
      if weight > 0 { buckets.push(Bucket { class: block.classes[k], weight }) }
    }
  }

  buckets
}

// Adds up `each_cost` of each rung's class, by weight.
pub fn Ladder.total(self, each_cost: fn(u32) -> Int) -> Int {
  var total = 0
  for block in @blocks {
    for k in 0..lanes { total += block.weights[k] * each_cost(block.classes[k]) }
  }

  total
}

pub fn Ladder.largest(self) -> Length { @blocks[@blocks.size - 1].classes[lanes - 1] }

inline fn Ladder.class(self, at: u8) -> u32 { @blocks[at / lanes].classes[at % lanes] }

inline fn Ladder.next(self, at: u8) -> u8 { @blocks[at / lanes].next[at % lanes] }

pub fn Ladder.steps(self) -> List<Length> {
  var at = @first, steps: List<Length> = [@first_step]
  while @next(at) > at {
    at = @next(at)
    steps.push(@class(at))
  }

  steps
}

// Returns the plan's first capacity that holds `needed` elements, and the sum of those before it.
pub inline fn Ladder.climb(self, needed: Length) -> (Length, Int) {
  var at = @first, capacity: Length = @first_step, copied = 0
  while capacity < needed {
    decreases (255 - Int(at), max(needed - capacity, 0))

    copied += capacity
    next = @next(at)
    capacity = if next > at { @class(next) } else { doubled(capacity) }
    at = max(at, next)
  }

  (capacity, copied)
}

pub inline fn Ladder.capacity_for(self, needed: Length) -> Length {
  var at = @first, capacity: Length = @first_step
  while capacity < needed {
    decreases (255 - Int(at), max(needed - capacity, 0))

    next = @next(at)
    capacity = if next > at { @class(next) } else { doubled(capacity) }
    at = max(at, next)
  }

  capacity
}

// The histogram's cost if its buffers start with `capacity`, which is at least the first step.
pub inline fn Ladder.cost_from(self, capacity: Length, costs: Costs) -> i128 {
  var at = @first
  while @class(at) < capacity and @next(at) > at {
    decreases 255 - Int(at)

    at = @next(at)
  }

  if @class(at) == capacity { return @cost_at(at, @weight, costs) }
  if @class(at) < capacity { return i128(capacity) * costs.wasted * @weight }

  // The buffers that outgrow the capacity join the plan at this step.
  above = @classes.rank(capacity + 1)
  outgrown = @blocks[above / lanes].weight_from(above % lanes)
  capacity * (costs.wasted * (@weight - outgrown) + costs.copied * outgrown)
    + @cost_at(at, outgrown, costs)
}

// The cost of the buffers that start at a rung, given their weight.
inline fn Ladder.cost_at(self, at: u8, weight: Int, costs: Costs) -> Int {
  (@blocks[at / lanes].intercepts[at % lanes] >> 8) + costs.wasted * weight * @class(at)
}

// Returns the rung that counts a length, if it has one.
pub inline fn Ladder.find(self, length: Length) -> u8? {
  require length <= longest

  if @classes.has_class_of(length) { @classes.rank(length) } else { none }
}

// Adds a report to a rung.
pub inline fn Ladder.add(edit self, at: u8, costs: Costs) {
  edit block = @blocks[at / lanes]
  block.weights[at % lanes] += report_weight
  @weight += report_weight
  @margin += block.credits[at % lanes]
  if at > @first or @weight > @steady_until or @margin < 0 {
    @plan_again(max(at, @first) / lanes, costs)
  }
}

// Adds a report that may be the first of its class, after halving the weights if they're due to.
pub fn Ladder.fade_and_add(edit self, is_fading: Bool, length: Length, costs: Costs) {
  var floor = Int(@floor)
  has_lost_bucket = is_fading and @fade()
  if not has_lost_bucket and @find(length) is some(at) {
    @blocks[at / lanes].weights[at % lanes] += report_weight
  } else {
    floor_class = @blocks[@floor].classes[0]
    var buckets = @buckets()
    add_report(edit buckets, class_of(length))
    @lay_out(buckets)
    floor = min(Int(@classes.rank(floor_class)) / lanes, @blocks.size - 1)
  }

  @plan_afresh(floor, costs)
}

// Halves the weights, and returns whether that left a bucket with none.
fn Ladder.fade(edit self) -> Bool {
  var lost = 0
  for edit block in @blocks {
    for edit weight in block.weights {
      lost += Int(weight == 1)
      weight >>= 1
    }
  }

  lost > 0
}

// Plans from the last block down. `floor` is a guess at where the floor will be.
fn Ladder.plan_afresh(edit self, floor: Int, costs: Costs) {
  @weight = @total(_ => 1)
  @floor = u8(floor)
  @plan_from(@blocks.size - 1, costs)
  @place_floor(costs)
}

fn Ladder.plan_again(edit self, top: Int, costs: Costs) {
  @plan_from(top, costs)
  (added, held) = @rate(@floor, costs)
  if @margin < 0 or added > @rate_limit * held { @place_floor(costs) }
}

simd fn Ladder.plan_from(edit self, top: Int, costs: Costs) {
  proved require @rungs.fit(), are_laid_out(@blocks, @rungs), costs == @rungs.costs
  proved require @floor <= top < @blocks.size, @weight == @rungs.total()
  proved require are_solved(@blocks, @rungs, top * lanes + lanes)
  proved require @blocks[top].weight_above == @rungs.weight_from(top * lanes + lanes)

  choice = plan_blocks(edit @blocks, @floor, top, @weight, costs, @rungs)
  @first = choice.first
  @first_step = @class(choice.first)
  @steady_until = @weight + choice.spare_weight
}

// Returns what the buffers that a block's first rung holds add to the cost of those that it
// doesn't, and their weight. The block's rate is the one over the other.
inline fn Ladder.rate(self, block: u8, costs: Costs) -> (Int, Int) {
  at = block * lanes
  above = @blocks[block].weight_from(1)
  onward = @cost_at(at, above, costs) - costs.copied * above * @class(at)
  (@cost_at(@first, @weight, costs) - onward, @weight - above)
}

// Puts the floor as high as is likely to last.
//
// Say that a plan starts at a rung below the floor, which holds a weight `held`. Dropping that step
// saves what all the buffers paid for it. But those that ended there now join the rest of the plan.
// A least cost is concave in the weight, so that adds at most `held` times the floor's rate. The
// step is useless if the saving is at least as large, which comes to
//
//   held * (rate / class + copied - wasted) <= copied * weight
//
// The margin is the least by which that's true of any of those rungs.
fn Ladder.place_floor(edit self, costs: Costs) {
  (@floor, @rate_limit) = @lower_floor_until_found(costs)
  var held = 0, most = 0
  for at, edit block in @blocks {
    block.credits = [i32(report_weight * costs.copied); lanes]
    if at >= @floor { continue }
    for k in 0..lanes {
      // One report here adds this to the left side for this rung, and no more for those above it.
      burden = (report_weight * @rate_limit).ceil_div(block.classes[k])
        + report_weight * (costs.copied - costs.wasted)
      block.credits[k] -= i32(burden)
      held += block.weights[k]
      most = max(most, held * burden)
    }
  }

  @margin = costs.copied * @weight - most.ceil_div(report_weight)
}

// Plans for more and more blocks, until one of them can be the floor. The first block always can.
fn Ladder.lower_floor_until_found(edit self, costs: Costs) -> (u8, Int) {
  loop {
    decreases @floor

    if @best_floor(costs) is some(found) { return found }
    @floor -= 1
    @plan_from(@floor + 1, costs)
  }
}

// Returns the highest floor that has some room to spare, of the blocks that are planned for, and a
// limit for its rate. The limit shares that room between the rate and the margin.
fn Ladder.best_floor(self, costs: Costs) -> (u8, Int)? {
  // No rate comes near this, so it leaves room for any.
  var highest = 2 * costs.wasted * @largest(), held = 0
  var found: (u8, Int)? = if @floor == 0 { (0, highest) } else { none }

  // A step of 0 costs nothing to outgrow, so it's never ruled out.
  if @class(0) == 0 { return found }

  // A higher rate than this would give the smallest class a credit that doesn't fit in an i32.
  highest = min(highest, Int(@class(0)) << 22)

  for below, block in @blocks[..@first / lanes] {
    for k, class in block.classes {
      held += block.weights[k]
      highest =
        min(highest, class * costs.copied * @weight / held - class * (costs.copied - costs.wasted))
    }

    floor = u8(below + 1)
    if floor < @floor { continue }
    (added, weight) = @rate(floor, costs)
    rate = added.ceil_div(weight)
    if rate + rate / 16 > highest { break }
    found = (floor, rate + (highest - rate) / 2)
  }

  found
}
