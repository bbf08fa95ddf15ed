// A histogram that keeps its cheapest plan up to date, with as little work as it can.
//
// It solves the same dynamic program as search.stet, but keeps each bucket's part of the solution.
// That depends only on the buckets above it, so a report leaves most of them as they were. As in
// the search, a cost here charges for all of a buffer's final capacity.
//
// Most reports fit in the plan's first step, and can only make a lower first step more attractive.
// The ladder knows how many of those it can take before that happens, and just counts them.

import hint
import ./costs { Costs }
import ./histograms { Bucket, report_weight }
import ./size_classes { Length, class_number, class_of, doubled }

// The longest buffer that a ladder can count, and the number of size classes up to that.
pub const longest = 1 << 31
const class_count = 121

// A score is a cost times this, plus a tag that says which step it's the cost of. So one `min`
// picks the cheapest step, and of those the largest.
const tags = 128

// The most that a ladder's weight, its largest capacity and the sum of its prices can multiply to.
// That leaves room for a tag, and for a score that adds up several such products.
const cost_limit = Int.max_value() / tags / 8

// One of the histogram's buckets, with the best way on for the buffers that outgrow it.
data Rung {
  class: u32,
  weight: Int,

  // What a report here adds to the ladder's margin.
  credit: Int = 0,

  // The rest is exact from the plan's first step up. Below that it may have missed some reports, so
  // a score may be too low.
  weight_above: Int = 0,

  // Where the next step is, if this is a step. For the last rung, that's the rung itself.
  next: u8 = 0,

  // This plus `class * load` is the score of making this the next step, for some buffers whose
  // weight times the price of waste is `load`.
  intercept: Int = 0,
}

pub type Ladder {
  rungs: List<Rung>,
  pub readonly weight: Int = 0,

  // The plan's first step, and where it is.
  pub readonly first_step: u32 = 0,
  first: u8 = 0,

  // Until the ladder weighs more than this, reports that fit in the first step can't make a rung
  // between it and the floor a better one.
  steady_until: Int = 0,

  // The rungs below the floor aren't planned for. They can't be steps as long as the margin isn't
  // negative, and the floor's slope is within its limit. `place_floor` says why.
  floor: u8 = 0,
  margin: Int = 0,
  slope_limit: Int = 0,

  // For each class's number, how many rungs are below that class.
  ranks: [u8; class_count + 1] = [0; class_count + 1],
}

// Returns how much a ladder can weigh before its scores might overflow.
pub fn weight_limit(largest: Length, costs: Costs) -> Int {
  if largest > longest { return 0 }
  cost_limit / (max(largest, 1) * max(costs.copied + costs.wasted, 1))
}

pub fn Ladder.of(buckets: [Bucket], costs: Costs) -> Ladder {
  var ladder = Ladder {
    rungs: buckets.map(bucket => Rung { class: u32(bucket.class), weight: bucket.weight }),
  }

  ladder.rank()
  ladder.plan_afresh(0, costs)
  ladder
}

pub fn Ladder.buckets(self) -> List<Bucket> {
  @rungs.map(rung => Bucket { class: rung.class, weight: rung.weight })
}

// Adds up `each_cost` of each rung's class, by weight.
pub fn Ladder.total(self, each_cost: fn(Length) -> Int) -> Int {
  @rungs.sum(rung => rung.weight * each_cost(rung.class))
}

pub fn Ladder.largest(self) -> Length { @rungs[@rungs.size - 1].class }

pub fn Ladder.steps(self) -> List<Length> {
  var at = @first, steps: List<Length> = [@first_step]
  while @rungs[at].next > at {
    at = @rungs[at].next
    steps.push(@rungs[at].class)
  }

  steps
}

// Returns the plan's first capacity that holds `needed` elements, and the sum of those before it.
pub inline fn Ladder.climb(self, needed: Length) -> (Length, Int) {
  var at = @first, capacity: Length = @first_step, copied = 0
  while capacity < needed {
    copied += capacity
    next = @rungs[at].next
    capacity = if next > at { @rungs[next].class } else { doubled(capacity) }
    at = next
  }

  (capacity, copied)
}

pub inline fn Ladder.capacity_for(self, needed: Length) -> Length {
  var at = @first, capacity: Length = @first_step
  while capacity < needed {
    next = @rungs[at].next
    capacity = if next > at { @rungs[next].class } else { doubled(capacity) }
    at = next
  }

  capacity
}

// The histogram's cost if its buffers start with `capacity`, which is at least the first step.
pub inline fn Ladder.cost_from(self, capacity: Length, costs: Costs) -> i128 {
  var at = @first
  while @rungs[at].class < capacity and @rungs[at].next > at { at = @rungs[at].next }
  step = @rungs[at]
  if step.class == capacity { return step.cost(@weight, costs) }
  if step.class < capacity { return i128(capacity) * costs.wasted * @weight }

  // The buffers that outgrow the capacity join the plan at this step.
  outgrown = @rungs[@ranks[class_number(capacity + 1)] - 1].weight_above
  capacity * (costs.wasted * (@weight - outgrown) + costs.copied * outgrown)
    + step.cost(outgrown, costs)
}

// The cost of the buffers that start at this rung, given their weight.
fn Rung.cost(self, weight: Int, costs: Costs) -> Int {
  @intercept.floor_div(tags) + costs.wasted * weight * @class
}

// Returns the rung that counts a length, if it has one.
pub inline fn Ladder.find(self, length: Length) -> u8? {
  require length <= longest

  number = class_number(length)
  if @ranks[number] < @ranks[number + 1] { @ranks[number] } else { none }
}

// Adds a report to a rung.
pub inline fn Ladder.add(edit self, at: u8, costs: Costs) {
  edit rung = @rungs[at]
  rung.weight += report_weight
  @weight += report_weight
  @margin += rung.credit
  if at > @first or @weight > @steady_until or @margin < 0 { @plan_again(max(at, @first), costs) }
}

// Adds a report that may be the first of its class, after halving the weights if they're due to.
pub fn Ladder.fade_and_add(edit self, is_fading: Bool, length: Length, costs: Costs) {
  (floor_class, size) = (@rungs[@floor].class, @rungs.size)
  if is_fading {
    for edit rung in @rungs { rung.weight /= 2 }
    @rungs.retain(rung => rung.weight > 0)
    if @rungs.size < size { @rank() }
  }

  if @find(length) is some(at) {
    @rungs[at].weight += report_weight
  } else {
    @rungs.insert(@ranks[class_number(length)], Rung {
      class: u32(class_of(length)),
      weight: report_weight,
    })

    @rank()
  }

  @plan_afresh(min(Int(@ranks[class_number(floor_class)]), @rungs.size - 1), costs)
}

fn Ladder.rank(edit self) {
  var from = 0
  for at, rung in @rungs {
    to = class_number(rung.class) + 1
    for number in from..to { @ranks[number] = u8(at) }
    from = to
  }

  @ranks[from..].fill(u8(@rungs.size))
}

// Plans from the last rung down. `floor` is a guess at where the floor will be.
fn Ladder.plan_afresh(edit self, floor: Int, costs: Costs) {
  @weight = @rungs.sum(rung => rung.weight)
  @floor = u8(floor)
  last = @rungs.size - 1
  @rungs[last] = Rung { ..@rungs[last], weight_above: 0, next: u8(last), intercept: tag_of(last) }
  @plan_below(last, costs)
  @place_floor(costs)
}

fn Ladder.plan_again(edit self, exact: Int, costs: Costs) {
  hint.no_inline()
  @plan_below(exact, costs)
  (added, held) = @slope(@floor, costs)
  if @margin < 0 or added > @slope_limit * held { @place_floor(costs) }
}

// Plans for the rungs from the floor up to `exact`, which is the lowest that's up to date.
fn Ladder.plan_below(edit self, exact: Int, costs: Costs) {
  // The more buffers a step is for, the lower it is, so each one limits the search for the next.
  var next = Int(@rungs[exact].next), weight = @rungs[exact].weight_above
  for at in reverse @floor..exact {
    weight += @rungs[at + 1].weight
    score = best_score(@rungs[at + 1..next + 1], tags * costs.wasted * weight)
    next = step_of(score)

    // The buffers that outgrow this rung copy it, and don't end in it.
    edit rung = @rungs[at]
    copying = tags * (costs.copied - costs.wasted) * weight * rung.class
    rung.intercept = score - tag_of(next) + copying + tag_of(at)
    rung.weight_above = weight
    rung.next = u8(next)
  }

  load = tags * costs.wasted * @weight
  best = best_score(@rungs[@floor..next + 1], load)
  @first = u8(step_of(best))
  @first_step = @rungs[@first].class

  // A lower rung gains on the first step by at most the difference in their classes, for each unit
  // of load that the first step holds.
  var spare = cost_limit
  for rung in @rungs[@floor..@first] {
    gain = tags * costs.wasted * (@first_step - rung.class)
    spare = min(spare, (rung.intercept + rung.class * load - best) / max(gain, 1))
  }

  @steady_until = @weight + spare
}

inline fn best_score(candidates: [Rung], load: Int) -> Int {
  var best = Int.max_value()
  for rung in candidates { best = min(best, rung.intercept + rung.class * load) }
  best
}

fn tag_of(step: Int) -> Int { tags - 1 - step }

fn step_of(score: Int) -> Int { tags - 1 - score.floor_mod(tags) }

// Returns what the buffers that a rung holds add to the cost of those that it doesn't, and their
// weight. The rung's slope is the one over the other.
inline fn Ladder.slope(self, at: Int, costs: Costs) -> (Int, Int) {
  rung = @rungs[at]
  onward = rung.cost(rung.weight_above, costs) - costs.copied * rung.weight_above * rung.class
  (@rungs[@first].cost(@weight, costs) - onward, @weight - rung.weight_above)
}

// Puts the floor as high as is likely to last.
//
// Say that a plan starts at a rung below the floor, which holds a weight `held`. Dropping that step
// saves what all the buffers paid for it. But those that ended there now join the rest of the plan.
// A least cost is concave in the weight, so that adds at most `held` times the floor's slope. The
// step is useless if the saving is at least as large, which comes to
//
//   held * (slope / class + copied - wasted) <= copied * weight
//
// The margin is the least by which that's true of any of those rungs.
fn Ladder.place_floor(edit self, costs: Costs) {
  hint.no_inline()
  var found = @best_floor(costs)
  while found is none {
    exact = Int(@floor)
    @floor = u8(max(exact - 3, 0))
    @plan_below(exact, costs)
    found = @best_floor(costs)
  }

  (@floor, @slope_limit) = found else panic("the loop found one")
  var held = 0, most = 0
  for at, edit rung in @rungs {
    rung.credit = report_weight * costs.copied
    if at >= @floor { continue }

    // This is what one report here adds to the left side, for this rung and at most for the others.
    burden = (report_weight * @slope_limit).ceil_div(rung.class)
      + report_weight * (costs.copied - costs.wasted)
    rung.credit -= burden
    held += rung.weight
    most = max(most, held * burden)
  }

  @margin = costs.copied * @weight - most.ceil_div(report_weight)
}

// Returns the highest floor that has some room to spare, of the rungs that are planned for, and a
// limit for its slope. The limit shares that room between the slope and the margin.
fn Ladder.best_floor(self, costs: Costs) -> (u8, Int)? {
  // No slope comes near this, so it leaves room for any.
  var steepest = 2 * costs.wasted * @largest(), held = 0
  var found: (u8, Int)? = if @floor == 0 { (0, steepest) } else { none }

  // A step of 0 costs nothing to outgrow, so it's never ruled out.
  if @rungs[0].class == 0 { return found }

  for below, rung in @rungs[..@first] {
    held += rung.weight
    allowed =
      rung.class * costs.copied * @weight / held - rung.class * (costs.copied - costs.wasted)
    steepest = min(steepest, allowed)
    if below + 1 < @floor { continue }

    (added, weight) = @slope(below + 1, costs)
    slope = added.ceil_div(weight)
    if slope + slope / 8 > steepest { break }
    found = (u8(below + 1), slope + (steepest - slope) / 2)
  }

  found
}
