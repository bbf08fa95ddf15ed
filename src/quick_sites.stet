// A site in a form that's quick to update. It gives exactly the answers of a plain Site, for as
// long as its costs fit in an Int.
//
// It solves the same dynamic program as search.stet, but keeps each bucket's part of the solution.
// That depends only on the buckets above it, so a report leaves most of them as they were. As in
// the search, a cost here charges for all of a buffer's final capacity.

import ./costs { Costs }
import ./histograms { Bucket, Histogram, report_weight }
import ./savings { Savings, Tally, Usage }
import ./sites { Settings, Site }
import ./size_classes { Length, class_number, class_of, doubled }

// A site with a longer buffer has to take the plain form.
const longest = 1 << 31

// The number of size classes up to that.
const class_count = 121

// A score is a cost times this, plus a tag that says which step it's the cost of. So one `min`
// picks the cheapest step, and of those the largest.
const tags = 128

// The most that a site's weight, its largest capacity and the sum of its prices can multiply to.
// That leaves room for a tag, and for a score that adds up several such products.
const cost_limit = Int.max_value() / tags / 8

// One of the histogram's buckets, with the best way on for the buffers that outgrow it.
data Rung {
  class: u32,
  weight: Int,
  weight_above: Int = 0,

  // Where the next step is, if this is a step. For the last rung, that's the rung itself.
  next: u8 = 0,

  // This plus `class * load` is the score of making this the next step, for some buffers whose
  // weight times the price of waste is `load`.
  intercept: Int = 0,
}

pub type QuickSite {
  rungs: List<Rung>,
  weight: Int = 0,

  // Where the plan's first step is.
  first: u8 = 0,

  // The rungs below the floor can't be steps, so only their weights are kept up to date.
  floor: u8 = 0,

  // For each of them, this is at least the weight up to it, times the floor's class over its own.
  crowding: Int = 0,

  // For each class's number, how many rungs are below that class.
  ranks: [u8; class_count] = [0; class_count],

  doubling_start: u32,
  doubling_cost: Int = 0,

  // When there have been `review_at` reports, the weights are due to fade or might get too large.
  reports: Int,
  fade_at: Int,
  review_at: Int = 0,

  // The usage since the last review is kept apart, since it fits in Ints.
  recent_recommended: Tally = Tally {},
  recent_doubling: Tally = Tally {},
  recommended: Usage,
  doubling: Usage,
}

// Returns none if the site has no reports, or its numbers are too large.
pub fn QuickSite.of(site: Site) -> QuickSite? {
  buckets = site.histogram.buckets
  largest = max((try buckets.last()).class, site.doubling.first())
  if spare_reports(buckets.sum(bucket => bucket.weight), largest, site.settings.costs) < 0 {
    return none
  }

  var quick = QuickSite {
    rungs: buckets.map(bucket => Rung { class: u32(bucket.class), weight: bucket.weight }),
    doubling_start: u32(site.doubling.first()),
    reports: site.reports,
    fade_at: site.reports + site.settings.half_life - site.histogram.reports_since_fading,
    recommended: site.recommended_usage,
    doubling: site.doubling_usage,
  }

  quick.rank()
  quick.plan_afresh(site.settings.costs)
  quick
}

pub fn QuickSite.plain(self, settings: Settings) -> Site {
  histogram = Histogram.of(
    @rungs.map(rung => Bucket { class: rung.class, weight: rung.weight }),
    settings.half_life - (@fade_at - @reports),
  )

  Site.of(settings, histogram, @savings(settings.costs))
}

// Returns how many more reports a site can take before its scores might overflow. That's negative
// if they might already.
fn spare_reports(weight: Int, largest: Length, costs: Costs) -> Int {
  if largest > longest { return -1 }
  heaviest = cost_limit / (max(largest, 1) * max(costs.copied + costs.wasted, 1))
  (heaviest - weight).floor_div(report_weight)
}

pub fn QuickSite.initial_capacity(self) -> Length { @rungs[@first].class }

pub fn QuickSite.next_capacity(self, needed: Length) -> Length {
  var at = @first
  while @rungs[at].class < needed and @rungs[at].next > at { at = @rungs[at].next }

  var capacity: Length = @rungs[at].class
  while capacity < needed { capacity = doubled(capacity) }
  capacity
}

pub fn QuickSite.steps(self) -> List<Length> {
  var at = @first, steps: List<Length> = [@rungs[at].class]
  while @rungs[at].next > at {
    at = @rungs[at].next
    steps.push(@rungs[at].class)
  }

  steps
}

// Returns false, and changes nothing, if the report would make the site's numbers too large.
pub fn QuickSite.record(edit self, length: Length, settings: Settings) -> Bool {
  if length > longest or @reports >= @review_at { return @review(length, settings) }
  at = @ranks[class_number(length)]
  if at >= @rungs.size or @rungs[at].class != class_of(length) { return @review(length, settings) }

  @charge(length)
  @rungs[at].weight += report_weight
  @weight += report_weight
  @doubling_cost += report_weight * @doubling_cost_of(length, settings.costs)
  if at < @floor {
    @crowding += (report_weight * Int(@rungs[@floor].class)).ceil_div(@rungs[at].class)
  }

  cost = @plan_below(max(at, @floor), settings.costs)
  if not @floor_holds(@floor, @crowding, cost, settings.costs) { @plan_all(settings.costs) }
  true
}

// Records a report that may add a rung or fade the weights, and so works everything out again.
fn QuickSite.review(edit self, length: Length, settings: Settings) -> Bool {
  class = class_of(length)
  if spare_reports(@weight, max(@largest(), class), settings.costs) < 1 { return false }

  is_fading = @reports >= @fade_at
  if is_fading { @fade_at = @reports + settings.half_life }
  @charge(length)
  @recommended.add(replace(edit @recent_recommended, Tally {}), settings.costs)
  @doubling.add(replace(edit @recent_doubling, Tally {}), settings.costs)

  if is_fading {
    for edit rung in @rungs { rung.weight /= 2 }
    @rungs.retain(rung => rung.weight > 0)
  }

  at = @rungs.partition_point(rung => rung.class < class)
  if at < @rungs.size and @rungs[at].class == class {
    @rungs[at].weight += report_weight
  } else {
    @rungs.insert(at, Rung { class: u32(class), weight: report_weight })
  }

  @rank()
  @plan_afresh(settings.costs)
  true
}

fn QuickSite.largest(self) -> Length { max(@rungs[@rungs.size - 1].class, @doubling_start) }

fn QuickSite.rank(edit self) {
  var from = 0
  for at, rung in @rungs {
    to = class_number(rung.class) + 1
    @ranks[from..to].fill(u8(at))
    from = to
  }

  @ranks[from..].fill(u8(@rungs.size))
}

// Counts a buffer, with what it would have copied and wasted by today's plan and by doubling.
inline fn QuickSite.charge(edit self, length: Length) {
  var at = @first, capacity: Length = @rungs[at].class, copied = 0
  while capacity < length {
    copied += capacity
    next = @rungs[at].next
    capacity = if next > at { @rungs[next].class } else { doubled(capacity) }
    at = next
  }

  @reports += 1
  @recent_recommended.add(Tally { copied, wasted: capacity - length })
  @recent_doubling.add(by_doubling(@doubling_start, length))
}

// What a buffer copies and wastes, if it doubles from `start` until it holds `length`.
inline fn by_doubling(start: u32, length: Length) -> Tally {
  if length <= start { return Tally { wasted: start - length } }
  from = max(Int(start), 1)
  close = from << (length.bit_width() - from.bit_width())
  capacity = if close < length { 2 * close } else { close }
  Tally { copied: capacity - from, wasted: capacity - length }
}

inline fn QuickSite.doubling_cost_of(self, length: Length, costs: Costs) -> Int {
  usage = by_doubling(@doubling_start, length)
  costs.copied * usage.copied + costs.wasted * (usage.wasted + length)
}

fn QuickSite.plan_afresh(edit self, costs: Costs) {
  @weight = @rungs.sum(rung => rung.weight)
  @doubling_cost = @rungs.sum(rung => rung.weight * @doubling_cost_of(rung.class, costs))
  @review_at = min(@fade_at, @reports + spare_reports(@weight, @largest(), costs))
  @plan_all(costs)
}

// Plans for every rung, and then raises the floor as far as is likely to last.
fn QuickSite.plan_all(edit self, costs: Costs) {
  (@floor, @crowding) = (0, 0)
  last = @rungs.size - 1
  @rungs[last] = Rung { ..@rungs[last], weight_above: 0, next: u8(last), intercept: tag_of(last) }
  cost = @plan_below(last, costs)

  // A step of 0 costs nothing to outgrow, so it's never ruled out.
  if @rungs[0].class == 0 { return }

  var below = 0, densest = (0, 1)
  for floor in 1..@first + 1 {
    rung = @rungs[floor - 1]
    below += rung.weight
    if below * densest.1 > densest.0 * rung.class { densest = (below, Int(rung.class)) }
    crowding = (densest.0 * @rungs[floor].class).ceil_div(densest.1)
    if not @floor_holds(floor, crowding + crowding / 8, cost, costs) { break }
    (@floor, @crowding) = (u8(floor), crowding)
  }
}

// Whether it's certain that no plan gains by starting below `floor`, given the cost of the best one
// that doesn't.
//
// Say that a plan starts at a lower class. Dropping that step saves what the buffers paid for it.
// Those that ended there now join the rest of the plan, which costs more. But a best cost is
// concave in the weight, so each unit of theirs adds no more than the average for all that the
// floor holds.
inline fn QuickSite.floor_holds(self, floor: Int, crowding: Int, cost: Int, costs: Costs) -> Bool {
  rung = @rungs[floor]
  held = @weight - rung.weight_above
  onward =
    rung.intercept.floor_div(tags) - (costs.copied - costs.wasted) * rung.weight_above * rung.class
  price = costs.copied * @weight - max(costs.copied - costs.wasted, 0) * (held - rung.weight)
  i128(crowding) * (cost - onward) <= i128(held * rung.class) * price
}

// Plans again for the rungs below `changed`, which are the ones that its weight affects, and
// returns the plan's cost.
inline fn QuickSite.plan_below(edit self, changed: Int, costs: Costs) -> Int {
  // The more buffers a step is for, the lower it is, so each one limits the search for the next.
  var next = Int(@rungs[changed].next), weight = @rungs[changed].weight_above
  for at in reverse @floor..changed {
    weight += @rungs[at + 1].weight
    score = best_score(@rungs[at + 1..next + 1], tags * costs.wasted * weight)
    next = step_of(score)

    // The buffers that outgrow this rung copy it, and don't end in it.
    edit rung = @rungs[at]
    copying = tags * (costs.copied - costs.wasted) * weight * rung.class
    rung.intercept = score - tag_of(next) + copying + tag_of(at)
    rung.weight_above = weight
    rung.next = u8(next)
  }

  score = best_score(@rungs[@floor..next + 1], tags * costs.wasted * @weight)
  @first = u8(step_of(score))
  score.floor_div(tags)
}

inline fn best_score(candidates: [Rung], load: Int) -> Int {
  var best = Int.max_value()
  for rung in candidates { best = min(best, rung.intercept + rung.class * load) }
  best
}

fn tag_of(step: Int) -> Int { tags - 1 - step }

fn step_of(score: Int) -> Int { tags - 1 - score.floor_mod(tags) }

pub fn QuickSite.should_keep(self, capacity: Length, settings: Settings) -> Bool {
  if capacity > settings.retention_limit or capacity < @next_capacity(1) { return false }
  @cost_from(capacity, settings.costs) <= @doubling_cost
}

// The histogram's cost if its buffers start with `capacity`, which is at least the first step.
inline fn QuickSite.cost_from(self, capacity: Length, costs: Costs) -> i128 {
  var at = @first
  while @rungs[at].class < capacity and @rungs[at].next > at { at = @rungs[at].next }
  step = @rungs[at]
  if step.class == capacity { return step.cost(@weight, costs) }
  if step.class < capacity { return i128(capacity) * costs.wasted * @weight }

  // The buffers that outgrow the capacity join the plan at this step.
  outgrown = @rungs[@ranks[class_number(capacity + 1)] - 1].weight_above
  capacity * (costs.wasted * (@weight - outgrown) + costs.copied * outgrown)
    + step.cost(outgrown, costs)
}

// The cost of the buffers that start at this rung, given their weight.
fn Rung.cost(self, weight: Int, costs: Costs) -> Int {
  @intercept.floor_div(tags) + costs.wasted * weight * @class
}

pub fn QuickSite.savings(self, costs: Costs) -> Savings {
  var recommended = @recommended, doubling = @doubling
  recommended.add(@recent_recommended, costs)
  doubling.add(@recent_doubling, costs)
  saving = @doubling_cost - @rungs[@first].cost(@weight, costs)
  Savings {
    buffers: @reports,
    recommended,
    doubling,
    expected_per_buffer: F64(saving) / F64(@weight),
  }
}
