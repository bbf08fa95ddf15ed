// What's known about one call site, and the advice that follows from it.

import ./costs { Costs }
import ./histograms { HalfLife, Histogram }
import ./plans { Plan, plain_doubling }
import ./search { cheapest_plan }
import ./size_classes { Length, class_of }

pub data Settings {
  costs: Costs,

  // After this many reports at a site, the ones before them count half as much.
  half_life: HalfLife = 256,

  // Where plain doubling starts, rounded up to a size class. A new site doubles from here.
  doubling_start: Length = 8,
}

pub type Site { settings: Settings, histogram: Histogram, pub readonly plan: Plan }

pub fn Site.new(settings: Settings) -> Site {
  Site {
    settings,
    histogram: Histogram.new(),
    plan: plain_doubling(class_of(settings.doubling_start)),
  }
}

// Each report makes a new plan, so that advice is cheap to ask for and never out of date.
pub fn Site.record(edit self, length: Length) {
  @histogram.record(length, @settings.half_life)
  @plan = cheapest_plan(@histogram.buckets, @settings.costs)
}
