// What's known about one call site, and the advice that follows from it.
//
// This is the plain form, which defines the answers. It serves a site whose numbers are too large
// for quick_sites.stet, and the tests compare that with it.

import ./costs { Costs, histogram_cost }
import ./histograms { HalfLife, Histogram }
import ./plans { Plan, plain_doubling }
import ./savings { Savings, Usage }
import ./search { cheapest_plan, is_cheapest }
import ./size_classes { Length, class_of }

pub data Settings {
  costs: Costs,

  // After this many reports at a site, the ones before them count half as much.
  half_life: HalfLife = 256,

  // Where plain doubling starts, rounded up to a size class. A new site doubles from here.
  doubling_start: Length = 8,

  // A buffer whose capacity is above this is never worth keeping.
  retention_limit: Length = 65_536,
}

pub type Site {
  pub readonly settings: Settings,
  pub readonly histogram: Histogram,
  pub readonly plan: Plan,
  pub readonly doubling: Plan,
  pub readonly reports: Int = 0,
  pub readonly recommended_usage: Usage = Usage {},
  pub readonly doubling_usage: Usage = Usage {},
}
  claim is_cheapest(@plan, @histogram.buckets, @settings.costs)
  claim every step in @plan.steps { @is_known_size(step) }
  claim @histogram.counts().fit(@settings.half_life)

// Whether a capacity is a class in the histogram or, while that's empty, where doubling starts.
pub spec fn Site.is_known_size(self, capacity: Int) -> Bool {
  if @histogram.buckets.is_empty() { return capacity == class_of(@settings.doubling_start) }
  any bucket in @histogram.buckets { bucket.class == capacity }
}

pub fn Site.new(settings: Settings) -> Site {
  claim result.settings == settings and result.histogram.buckets.is_empty()

  doubling = plain_doubling(class_of(settings.doubling_start))
  Site { settings, histogram: Histogram.new(), plan: doubling, doubling }
}

// Returns the site that has this histogram, and these savings so far.
pub fn Site.of(settings: Settings, take histogram: Histogram, savings: Savings) -> Site {
  require histogram.buckets.size > 0
  proved require histogram.counts().fit(settings.half_life)
  claim result.settings == settings

  Site {
    settings,
    plan: cheapest_plan(histogram.buckets, settings.costs),
    histogram,
    doubling: plain_doubling(class_of(settings.doubling_start)),
    reports: savings.buffers,
    recommended_usage: savings.recommended,
    doubling_usage: savings.doubling,
  }
}

// Each report makes a new plan, so that advice is cheap to ask for and never out of date.
pub fn Site.record(edit self, length: Length) {
  claim @settings == old @settings
  claim @histogram.counts().follow((old @histogram).counts(), length, @settings.half_life)

  @reports += 1
  @recommended_usage.add_buffer(length, @plan, @settings.costs)
  @doubling_usage.add_buffer(length, @doubling, @settings.costs)

  @histogram.record(length, @settings.half_life)
  @plan = cheapest_plan(@histogram.buckets, @settings.costs)
}

pub fn Site.should_keep(self, capacity: Length) -> Bool {
  claim if capacity > @settings.retention_limit { not result }

  if capacity > @settings.retention_limit { return false }

  // A buffer that's smaller than a new one's first allocation would only add a copy.
  if capacity < @plan.capacity_for(1) { return false }
  @cost_from(capacity, @plan) <= @cost_from(@doubling.first(), @doubling)
}

pub fn Site.savings(self) -> Savings {
  weight = @histogram.buckets.sum(bucket => bucket.weight)
  Savings {
    buffers: @reports,
    recommended: @recommended_usage,
    doubling: @doubling_usage,
    expected_per_buffer: if weight == 0 { 0.0 } else { F64(@histogram_saving()) / F64(weight) },
  }
}

fn Site.histogram_saving(self) -> i128 {
  claim result >= 0

  @cost_from(@doubling.first(), @doubling) - @cost_from(@plan.first(), @plan)
}

fn Site.cost_from(self, start: Length, plan: Plan) -> i128 {
  histogram_cost(@histogram.buckets, start, plan, @settings.costs)
}
