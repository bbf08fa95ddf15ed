// A site that has reports. It's in the quick form whenever its numbers are small enough.

import ./quick_sites { QuickSite }
import ./savings { Savings }
import ./sites { Settings, Site }
import ./size_classes { Length }

pub type TrackedSite = quick(QuickSite) | plain(Box<Site>)

// Returns a site that has had one report.
pub fn TrackedSite.new(length: Length, settings: Settings) -> TrackedSite {
  if QuickSite.new(length, settings) is some(quick) { return :quick(quick) }
  var site = Site.new(settings)
  site.record(length)
  :plain(Box.of(site))
}

pub fn TrackedSite.plain_form(self, settings: Settings) -> Site {
  match self {
    :quick(site) => site.plain(settings)
    :plain(site) => site.value
  }
}

pub inline fn TrackedSite.record(edit self, length: Length, settings: Settings) {
  if edit self is :quick(site) {
    if site.record(length, settings) { return }
  }

  @record_plainly(length, settings)
}

fn TrackedSite.record_plainly(edit self, length: Length, settings: Settings) {
  if self is :quick(site) { self = :plain(Box.of(site.plain(settings))) }
  if edit self is :plain(site) {
    site.value.record(length)
    self = :quick(QuickSite.of(site.value) else return)
  }
}

pub inline fn TrackedSite.initial_capacity(self) -> Length {
  match self {
    :quick(site) => site.ladder.first_step
    :plain(site) => site.plan.first()
  }
}

pub inline fn TrackedSite.next_capacity(self, needed: Length) -> Length {
  match self {
    :quick(site) => site.ladder.capacity_for(needed)
    :plain(site) => site.plan.capacity_for(needed)
  }
}

pub inline fn TrackedSite.should_keep(self, capacity: Length, settings: Settings) -> Bool {
  match self {
    :quick(site) => site.should_keep(capacity, settings)
    :plain(site) => site.should_keep(capacity)
  }
}

pub fn TrackedSite.savings(self, settings: Settings) -> Savings {
  match self {
    :quick(site) => site.savings(settings.costs)
    :plain(site) => site.savings()
  }
}

pub fn TrackedSite.steps(self) -> List<Length> {
  match self {
    :quick(site) => site.ladder.steps()
    :plain(site) => site.plan.steps
  }
}
