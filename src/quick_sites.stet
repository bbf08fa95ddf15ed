// A site in a form that's quick to update. It gives exactly the answers of a plain Site, for as
// long as its numbers are small enough for a Ladder.

import ./costs { Costs }
import ./histograms { Bucket, Histogram, report_weight }
import ./ladders { Ladder, by_doubling, weight_limit }
import ./proofs/rungs { longest }
import ./savings { Elements, Savings }
import ./sites { Settings, Site }
import ./size_classes { Length, class_of }

// Some buffers' totals. They're small enough for Ints, as long as the ladder's costs are.
data Tally {
  buffers: Int = 0,
  length: Int = 0,
  copied: Int = 0,
  capacity: Int = 0,
  doubling_copied: Int = 0,
  doubling_capacity: Int = 0,
}

// A site is reviewed when it gets a new class, when its weights fade, and before they get too
// large.
pub type QuickSite {
  doubling_start: u32,

  // The reports since the last review, and how many there can be before the next.
  recent: Tally = Tally {},
  review_after: Int = 0,
  pub readonly ladder: Ladder,

  // These are as of the last review.
  doubling_cost: Int = 0,
  reports_since_fading: Int,
  reports: Int,
  recommended: Elements,
  doubling: Elements,
}

// Returns a site that has had one report, or none if its numbers would be too large.
pub fn QuickSite.new(length: Length, settings: Settings) -> QuickSite? {
  (class, start) = (class_of(length), class_of(settings.doubling_start))
  if report_weight > weight_limit(max(class, start), settings.costs) { return none }

  // The advice for a site with no reports is to double.
  (capacity, copied) = by_doubling(u32(start), length)
  usage = Elements {}.plus(copied, capacity - length)
  var quick = QuickSite {
    doubling_start: u32(start),
    ladder: Ladder.of([Bucket { class, weight: report_weight }], settings.costs),
    reports_since_fading: 1,
    reports: 1,
    recommended: usage,
    doubling: usage,
  }

  quick.finish_review(settings)
  quick
}

// Returns none if the site has no reports, or its numbers are too large.
pub fn QuickSite.of(site: Site) -> QuickSite? {
  (buckets, costs) = (site.histogram.buckets, site.settings.costs)
  limit = weight_limit(max((try buckets.last()).class, site.doubling.first()), costs)
  if limit == 0 or buckets.sum(bucket => bucket.weight) > limit { return none }

  var quick = QuickSite {
    doubling_start: u32(site.doubling.first()),
    ladder: Ladder.of(buckets, costs),
    reports_since_fading: site.histogram.reports_since_fading,
    reports: site.reports,
    recommended: site.recommended_usage.elements(),
    doubling: site.doubling_usage.elements(),
  }

  quick.finish_review(site.settings)
  quick
}

pub fn QuickSite.plain(self, settings: Settings) -> Site {
  histogram = Histogram.of(@ladder.buckets(), @reports_since_fading + @recent.buffers)
  Site.of(settings, histogram, @savings(settings.costs))
}

// Returns false, and changes nothing, if the report would make the site's numbers too large.
pub inline fn QuickSite.record(edit self, length: Length, settings: Settings) -> Bool {
  if length > longest or @recent.buffers >= @review_after { return @review(length, settings) }
  at = @ladder.find(length) else return @review(length, settings)
  @charge(length)
  @ladder.add(at, settings.costs)
  true
}

fn QuickSite.review(edit self, length: Length, settings: Settings) -> Bool {
  if @spare_reports(class_of(length), settings.costs) < 1 { return false }

  is_fading = @reports_since_fading + @recent.buffers >= settings.half_life
  @charge(length)
  @reports_since_fading = if is_fading { 1 } else { @reports_since_fading + @recent.buffers }
  @reports += @recent.buffers
  (@recommended, @doubling) = @usage()
  @recent = Tally {}

  @ladder.fade_and_add(is_fading, length, settings.costs)
  @finish_review(settings)
  true
}

fn QuickSite.finish_review(edit self, settings: Settings) {
  @review_after = min(settings.half_life - @reports_since_fading, @spare_reports(0, settings.costs))
  @doubling_cost = @ladder.cost_by_doubling(@doubling_start, settings.costs)
}

// Returns how many more reports the ladder can take, if one of them is of this class.
fn QuickSite.spare_reports(self, class: Length, costs: Costs) -> Int {
  largest = max(max(@ladder.largest(), class), @doubling_start)
  (weight_limit(largest, costs) - @ladder.weight) / report_weight
}

// Counts a buffer, with what it would have copied and ended with by today's plan and by doubling.
inline fn QuickSite.charge(edit self, length: Length) {
  (capacity, copied) = @ladder.climb(length)
  (doubling_capacity, doubling_copied) = by_doubling(@doubling_start, length)
  @recent.buffers += 1
  @recent.length += length
  @recent.copied += copied
  @recent.capacity += capacity
  @recent.doubling_copied += doubling_copied
  @recent.doubling_capacity += doubling_capacity
}

pub inline fn QuickSite.should_keep(self, capacity: Length, settings: Settings) -> Bool {
  if capacity > settings.retention_limit or capacity < max(@ladder.first_step, 1) { return false }

  // Starting from the first step is following the plan, which is never dearer than doubling.
  capacity == @ladder.first_step or @is_cheap_start(capacity, settings.costs)
}

fn QuickSite.is_cheap_start(self, capacity: Length, costs: Costs) -> Bool {
  capacity >= @ladder.capacity_for(1)
    and @ladder.cost_from(capacity, costs) <= @cost_by_doubling(costs)
}

inline fn QuickSite.cost_by_doubling(self, costs: Costs) -> Int {
  recent_cost = costs.copied * @recent.doubling_copied + costs.wasted * @recent.doubling_capacity
  @doubling_cost + report_weight * recent_cost
}

pub fn QuickSite.savings(self, costs: Costs) -> Savings {
  (recommended, doubling) = @usage()
  saving = @cost_by_doubling(costs) - @ladder.cost_from(@ladder.first_step, costs)
  Savings {
    buffers: @reports + @recent.buffers,
    recommended: recommended.priced(costs),
    doubling: doubling.priced(costs),
    expected_per_buffer: F64(saving) / F64(@ladder.weight),
  }
}

// Returns the usage of every report, by the advice and by doubling.
fn QuickSite.usage(self) -> (Elements, Elements) {
  (
    @recommended.plus(@recent.copied, @recent.capacity - @recent.length),
    @doubling.plus(@recent.doubling_copied, @recent.doubling_capacity - @recent.length),
  )
}
