// A site in a form that's quick to update. It gives exactly the answers of a plain Site, for as
// long as its numbers are small enough for a Ladder, and the ladder's plan keeps to the growth
// limit.

part proofs/quick_sites

import ./costs { Costs }
import ./doubling {
  by_doubling, class_doubles_the_same, doubling_cost, doubling_is_plain, total_by_doubling,
  most_doublings,
}
import ./histograms {
  Bucket, Counts, Histogram, are_buckets, fading_halves, no_counts, report_weight, total_weight,
  weight_of,
}
import ./ladders {
  Ladder, gross_cost_from, cost_from_is_plain, ladder_is_sound, less_is_small, weight_limit,
}
import ./plans { Plan, first_allocation_of }
import ./proofs/reports { has_gained }
import ./proofs/rungs { Rungs, cost_limit, is_small, longest, products_are_small }
import ./savings { Savings, Tally, Usage }
import ./sites {
  Settings, Site, breaks_limit, is_cheaper_trimmed, is_right_to_keep, is_right_to_trim,
  is_worth_keeping, plan_keeps_the_rules, steps_for,
}
import ./size_classes { Length, class_of, is_class }

// A site whose lifetime totals are beyond these is left to the plain form, so they can't overflow
// here.
const most_reports = 1 << 61
const most_elements: i128 = 1 << 100
const most_cost: i128 = 1 << 121
const most_allocations = 1 << 61

// The reports since a site's last review, their total length, and what their buffers used. That's
// small enough for Ints, as long as the ladder's costs are.
data Recent {
  buffers: Int = 0,
  length: Int = 0,
  recommended: Tally = Tally {},
  doubling: Tally = Tally {},
}

// A site is reviewed when it gets a new class, when its weights fade, and before they get too
// large.
pub type QuickSite {
  // Every call reads this, and a busy service is about 2% quicker if it comes first.
  pub readonly ladder: Ladder,
  doubling_start: u32,
  recent: Recent = Recent {},

  // How many recent reports there can be before the next review.
  review_after: Int = 0,
  kept_reports: Int = 0,

  // These leave out what's in `recent`, until a review adds it.
  gross_doubling_cost: Int = 0,
  reports_since_fading: Int,
  reports: Int,
  recommended: Usage,
  doubling: Usage,
}

pub spec fn QuickSite.counts(self) -> Counts {
  Counts {
    buckets: @ladder.rungs.buckets,
    reports_since_fading: @reports_since_fading + @recent.buffers,
  }
}

// Returns a site that has had one new buffer, or none if its numbers would be too large.
pub fn QuickSite.new(length: Length, settings: Settings) -> QuickSite? {
  claim if result is some(quick) {
    quick.can_advise(settings) and quick.counts().follow(no_counts(), length, settings.half_life)
  }

  claim never panics

  (class, start) = (class_of(length), class_of(settings.doubling_start))
  if report_weight > weight_limit(max(class, start), settings.costs) { return none }
  buckets = [Bucket { class, weight: report_weight }]
  proof buckets_are_light(buckets, max(class, start), settings.costs)

  // The advice for a site with no reports is to double.
  var tally = Tally {}
  tally.add(by_doubling(u32(start), length), length)
  usage = tally.priced(settings.costs)
  var quick = QuickSite {
    doubling_start: u32(start),
    ladder: Ladder.of(buckets, settings.costs),
    reports_since_fading: 1,
    reports: 1,
    recommended: usage,
    doubling: usage,
  }

  proof ladder_is_sound(quick.ladder)
  quick.finish_review(settings)
  quick
}

// Returns none if the site has no reports, its numbers are too large, or its plan is limited.
pub fn QuickSite.of(site: Site) -> QuickSite? {
  claim if result is some(quick) {
    quick.can_advise(site.settings) and quick.counts() == site.histogram.counts()
  }

  claim never panics

  if site.is_limited { return none }
  (buckets, costs) = (site.histogram.buckets, site.settings.costs)
  (recommended, doubling) = (site.recommended_usage, site.doubling_usage)
  largest = max((try buckets.last()).class, site.doubling.first_step())
  if site.histogram.weight() > weight_limit(largest, costs) { return none }
  if not has_room(site.reports, site.kept_reports, recommended, doubling) { return none }

  proof buckets_are_light(buckets, largest, costs)
  var quick = QuickSite {
    doubling_start: u32(site.doubling.first_step()),
    ladder: Ladder.of(buckets, costs),
    reports_since_fading: site.histogram.reports_since_fading,
    reports: site.reports,
    kept_reports: site.kept_reports,
    recommended,
    doubling,
  }

  proof ladder_is_sound(quick.ladder)
  quick.finish_review(site.settings)
  quick
}

fn has_room(reports: Int, kept_reports: Int, recommended: Usage, doubling: Usage) -> Bool {
  0 <= kept_reports <= reports <= most_reports and is_modest(recommended) and is_modest(doubling)
}

fn is_modest(usage: Usage) -> Bool {
  0 <= usage.copied <= most_elements
    and 0 <= usage.wasted <= most_elements
    and 0 <= usage.cost <= most_cost
    and 0 <= usage.allocations <= most_allocations
}

pub fn QuickSite.plain(self, settings: Settings) -> Site {
  proved require @is_valid(settings)
  claim result.settings == settings and result.histogram.counts() == @counts()
  claim never panics

  proof ladder_is_sound(@ladder)
  histogram = Histogram.of(@ladder.buckets(), @reports_since_fading + @recent.buffers)
  Site.of(settings, histogram, @savings(settings))
}

// A report that would make the site's numbers too large changes nothing. One that takes the plan
// over the growth limit is counted, but the site can't give advice after that.
pub type Outcome = recorded | too_large | over_limit

pub inline fn QuickSite.record(
  edit self,
  length: Length,
  kept: Length?,
  settings: Settings,
) -> Outcome {
  proved require @can_advise(settings)
  claim @is_valid(settings) and (result != :recorded or @can_advise(settings))
  claim if result != :too_large {
    @counts().follow((old self).counts(), length, settings.half_life)
  } else {
    identical(self, old self)
  }

  claim never panics

  proof site_is_sound(self, settings)
  if length > longest or @recent.buffers >= @review_after { return @review(length, kept, settings) }
  at = @ladder.find(length) else return @review(length, kept, settings)
  @charge(length, kept, settings.costs)
  proof less_is_small(
    (old self).final_weight(),
    @largest(),
    settings.costs,
    @ladder.weight + report_weight,
    @ladder.rungs.largest(),
  )

  has_new_plan = @ladder.add(at, settings.costs)
  proof report_doubles(
    @counts().buckets,
    (old self).counts().buckets,
    at,
    length,
    @doubling_start,
    settings.costs,
  )
  if has_new_plan { @check_plan(settings) } else { :recorded }
}

fn QuickSite.check_plan(self, settings: Settings) -> Outcome {
  proved require @is_valid(settings)
  claim result == :over_limit or result == :recorded and @can_advise(settings)
  claim never panics

  if @ladder.keeps_to(settings.growth_limit) { :recorded } else { :over_limit }
}

fn QuickSite.review(edit self, length: Length, kept: Length?, settings: Settings) -> Outcome {
  proved require @is_valid(settings)
  claim @is_valid(settings) and (result != :recorded or @can_advise(settings))
  claim if result != :too_large {
    @counts().follow((old self).counts(), length, settings.half_life)
  } else {
    identical(self, old self)
  }

  claim never panics

  if not has_room(@reports + @recent.buffers, @kept_reports, @recommended, @doubling) {
    return :too_large
  }

  spare = @spare_reports(class_of(length), settings.costs)
  if spare < 1 { return :too_large }

  spec weight = @ladder.weight + spare * report_weight
  spec largest = max(@largest(), class_of(length))
  proof less_is_small(
    weight,
    largest,
    settings.costs,
    @ladder.weight + report_weight,
    max(@ladder.rungs.largest(), class_of(length)),
  )

  is_fading = @reports_since_fading + @recent.buffers >= settings.half_life
  @charge(length, kept, settings.costs)
  @reports_since_fading = if is_fading { 1 } else { @reports_since_fading + @recent.buffers }
  @reports += @recent.buffers
  @recommended.add(@recent.recommended.priced(settings.costs))
  @doubling.add(@recent.doubling.priced(settings.costs))
  @recent = Recent {}

  proof fading_halves(@ladder.rungs.buckets)
  @ladder.fade_and_add(is_fading, length, settings.costs)
  @finish_review(settings)
  @check_plan(settings)
}

fn QuickSite.finish_review(edit self, settings: Settings) {
  proved require @has_settings(settings), @has_totals(), @recent == Recent {}
  proved require is_small(@ladder.weight, @largest(), settings.costs)
  claim @is_valid(settings)
  claim never panics

  @review_after = min(settings.half_life - @reports_since_fading, @spare_reports(0, settings.costs))
  proof less_is_small(
    @ladder.weight + @spare_reports(0, settings.costs) * report_weight,
    @largest(),
    settings.costs,
    @final_weight(),
    @largest(),
  )

  @gross_doubling_cost = @ladder.gross_cost_by_doubling(@doubling_start, settings.costs)
}

// Returns how many more reports the ladder can take, if one of them is of this class.
fn QuickSite.spare_reports(self, class: Length, costs: Costs) -> Int {
  spec size = max(@largest(), class)

  proved require @ladder.is_valid()
  claim if result > 0 or is_small(@ladder.weight, size, costs) {
    result >= 0 and is_small(@ladder.weight + result * report_weight, size, costs)
  }

  claim never panics

  limit = weight_limit(max(max(@ladder.largest(), class), @doubling_start), costs)
  spare = (limit - @ladder.weight) / report_weight

  spare
}

// Counts a buffer, with what it would have used by today's plan and by doubling.
inline fn QuickSite.charge(edit self, length: Length, kept: Length?, costs: Costs) {
  proved require @ladder.is_valid(), length <= longest, @recent.is_within(1 << 45)
  proved require has_grown_little(@recommended, 1 << 32), 0 <= @kept_reports <= 2 * most_reports
  claim @recent.is_within(1 << 46)
  claim @recent.has_one_more(old @recent, 2 * max(@largest(), length))
  claim @recent.gross_cost_by_doubling(costs)
    == (old @recent).gross_cost_by_doubling(costs) + doubling_cost(length, @doubling_start, costs)
  claim old @kept_reports <= @kept_reports <= old @kept_reports + 1
  claim @recommended.copied == old @recommended.copied
    and @recommended.allocations == old @recommended.allocations
  claim 0 <= @recommended.wasted - old @recommended.wasted <= 1 << 63
  claim 0 <= @recommended.cost - old @recommended.cost <= 1 << 83
  claim never panics

  if kept is some(capacity) and capacity >= length {
    // A kept buffer can be of any size, so a few of them could overflow the recent tally.
    @recommended.add(Tally { wasted: capacity - length }.priced(costs))
  } else {
    @recent.recommended.add(@ladder.climb(kept else 0, length), length)
  }

  @recent.doubling.add(by_doubling(@doubling_start, length), length)
  @recent.buffers += 1
  @recent.length += length
  if kept is not none { @kept_reports += 1 }
}

// The rule under "Keeping" in README.md.
pub inline fn QuickSite.should_keep(self, capacity: Length, settings: Settings) -> Bool {
  proved require @can_advise(settings)
  claim if capacity > settings.retention_limit { not result }
  claim is_right_to_keep(result, capacity, @counts().buckets, settings)
  claim never panics

  proof keeping_is_plain(self, capacity, settings)
  if capacity > settings.retention_limit or capacity < max(@ladder.first_step, 1) { return false }

  // Starting from the first step is following the plan, which is never dearer than a new buffer.
  capacity == @ladder.first_step or @is_cheap_to_keep(capacity, settings)
}

// The rest of that rule, which is kept out of line since few calls get this far.
fn QuickSite.is_cheap_to_keep(self, capacity: Length, settings: Settings) -> Bool {
  proved require @is_valid(settings), capacity >= @ladder.first_step
  claim result == @starts_cheaply(capacity, settings)
  claim never panics

  proof ladder_is_sound(@ladder)
  (first_allocation, costs) = (@ladder.first_allocation(), settings.costs)
  if capacity < first_allocation { return false }

  gross_cost_if_kept = @ladder.gross_cost_from(capacity, costs)
  if costs.allocation == 0 {
    gross_cost_if_kept <= @gross_cost_by_doubling(settings)
  } else if capacity == first_allocation {
    gross_cost_if_kept <= @ladder.gross_cost_if_new(costs)
  } else {
    gross_cost_if_kept <= @gross_cost_at_quarter_price(costs)
  }
}

inline fn QuickSite.gross_cost_at_quarter_price(self, costs: Costs) -> i128 {
  proved require @ladder.is_valid(), costs == @ladder.rungs.costs

  proof ladder_is_sound(@ladder)
  unallocated = if @ladder.first_step == 0 { @ladder.weight_of_empties() } else { 0 }
  costs.at_quarter_price(@ladder.gross_cost_if_new(costs), @ladder.weight - unallocated)
}

// The rule under "Trimming" in README.md.
pub inline fn QuickSite.capacity_to_keep(self, capacity: Length, settings: Settings) -> Length {
  proved require @can_advise(settings)
  claim is_right_to_trim(result, capacity, @counts().buckets, settings)
  claim never panics

  if not @is_cheaper_trimmed(capacity, settings) and @should_keep(capacity, settings) {
    return capacity
  }

  first_allocation = @ladder.first_allocation()
  can_trim = first_allocation < capacity and @should_keep(first_allocation, settings)
  if can_trim { first_allocation } else { 0 }
}

pub inline fn QuickSite.is_cheaper_trimmed(self, capacity: Length, settings: Settings) -> Bool {
  proved require @can_advise(settings)
  claim every plan: Plan {
    if plan.steps == @ladder.rungs.steps() {
      result == is_cheaper_trimmed(capacity, @counts().buckets, plan, settings.costs)
    }
  }

  claim never panics

  proof trimming_is_plain(self, capacity, settings)
  (first_allocation, costs) = (@ladder.first_allocation(), settings.costs)
  first_allocation < capacity
    and @ladder.gross_cost_from(first_allocation, costs) < @ladder.gross_cost_from(capacity, costs)
}

inline fn QuickSite.gross_cost_by_doubling(self, settings: Settings) -> Int {
  proved require @is_valid(settings)
  claim result == total_by_doubling(@counts().buckets, @doubling_start, settings.costs)
  claim result >= 0
  claim never panics

  proof site_is_sound(self, settings)
  costs = settings.costs
  recent_cost = costs.copied * @recent.doubling.copied
    + costs.wasted * (@recent.doubling.wasted + @recent.length)
    + costs.allocation * @recent.doubling.allocations
  @gross_doubling_cost + report_weight * recent_cost
}

pub fn QuickSite.savings(self, settings: Settings) -> Savings {
  proved require @is_valid(settings)
  claim never panics

  var recommended = @recommended, doubling = @doubling
  recommended.add(@recent.recommended.priced(settings.costs))
  doubling.add(@recent.doubling.priced(settings.costs))
  saving = @gross_cost_by_doubling(settings) - @ladder.gross_cost_if_new(settings.costs)
  Savings {
    buffers: @reports + @recent.buffers,
    kept: @kept_reports,
    recommended,
    doubling,
    expected_per_buffer: F64(saving) / F64(@ladder.weight),
  }
}
