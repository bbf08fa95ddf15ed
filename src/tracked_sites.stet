// A site that has reports. It's in the quick form whenever its numbers are small enough, and
// the growth limit doesn't change its plan.

import ./histograms { Counts, no_counts }
import ./ladders { ladder_is_sound }
import ./plans { holding }
import ./quick_sites { QuickSite }
import ./savings { Savings, Usage }
import ./sites { Settings, Site, is_right_to_keep, is_right_to_trim, one_more, steps_for }
import ./size_classes { Length }

pub type TrackedSite = quick(QuickSite) | plain(Box<Site>)

pub spec fn TrackedSite.is_valid(self, settings: Settings) -> Bool {
  match self {
    :quick(site) => site.can_advise(settings)
    :plain(site) => site.settings == settings
  }
}

pub spec fn TrackedSite.counts(self) -> Counts {
  match self {
    :quick(site) => site.counts()
    :plain(site) => site.histogram.counts()
  }
}

// Returns a site that has had one report. If the buffer wasn't new, `kept` is the capacity that it
// started with.
pub fn TrackedSite.new(length: Length, kept: Length?, settings: Settings) -> TrackedSite {
  claim result.is_valid(settings)
    and result.counts().follow(no_counts(), length, settings.half_life)
  claim never panics except [one_more, Usage.add]

  if kept is none and QuickSite.new(length, settings) is some(quick) { return :quick(quick) }
  var site = TrackedSite.plain(Box.of(Site.new(settings)))
  site.record_plainly(length, kept, settings)
  site
}

pub inline fn TrackedSite.record(edit self, length: Length, kept: Length?, settings: Settings) {
  proved require @is_valid(settings)
  claim @is_valid(settings) and @counts().follow((old self).counts(), length, settings.half_life)
  claim never panics except [one_more, Usage.add]

  if edit self is :quick(site) {
    match site.record(length, kept, settings) {
      :recorded => return
      :over_limit => return @make_plain(settings)
      :too_large => @make_plain(settings)
    }
  }

  @record_plainly(length, kept, settings)
}

fn TrackedSite.make_plain(edit self, settings: Settings) {
  proved require self is :quick(quick) and quick.is_valid(settings)
  claim self is :plain(_) and @is_valid(settings) and @counts() == (old self).counts()
  claim never panics

  if self is :quick(site) { self = :plain(Box.of(site.plain(settings))) }
}

fn TrackedSite.record_plainly(edit self, length: Length, kept: Length?, settings: Settings) {
  proved require self is :plain(_), @is_valid(settings)
  claim @is_valid(settings) and @counts().follow((old self).counts(), length, settings.half_life)
  claim never panics except [one_more, Usage.add]

  if edit self is :plain(site) {
    site.value.record(length, kept)
    self = :quick(QuickSite.of(site.value) else return)
  }
}

pub inline fn TrackedSite.initial_capacity(self, settings: ProofOnly<Settings>) -> Length {
  proved require @is_valid(settings)
  claim result == steps_for(@counts().buckets, settings)[0]

  proof if self is :quick(site) { ladder_is_sound(site.ladder) }
  match self {
    :quick(site) => site.ladder.first_step
    :plain(site) => site.plan.first_step()
  }
}

pub inline fn TrackedSite.next_capacity(
  self,
  needed: Length,
  settings: ProofOnly<Settings>,
) -> Length {
  proved require @is_valid(settings)
  claim result == holding(steps_for(@counts().buckets, settings), needed)
  claim never panics

  match self {
    :quick(site) => site.ladder.capacity_for(needed)
    :plain(site) => site.plan.capacity_for(needed)
  }
}

pub inline fn TrackedSite.should_keep(self, capacity: Length, settings: Settings) -> Bool {
  proved require @is_valid(settings)
  claim if capacity > settings.retention_limit { not result }
  claim is_right_to_keep(result, capacity, @counts().buckets, settings)
  claim never panics

  match self {
    :quick(site) => site.should_keep(capacity, settings)
    :plain(site) => site.should_keep(capacity)
  }
}

pub inline fn TrackedSite.capacity_to_keep(self, capacity: Length, settings: Settings) -> Length {
  proved require @is_valid(settings)
  claim is_right_to_trim(result, capacity, @counts().buckets, settings)
  claim never panics

  match self {
    :quick(site) => site.capacity_to_keep(capacity, settings)
    :plain(site) => site.capacity_to_keep(capacity)
  }
}

pub fn TrackedSite.savings(self, settings: Settings) -> Savings {
  proved require @is_valid(settings)
  claim never panics

  match self {
    :quick(site) => site.savings(settings)
    :plain(site) => site.savings()
  }
}

pub fn TrackedSite.steps(self, settings: ProofOnly<Settings>) -> List<Length> {
  proved require @is_valid(settings)
  claim result == steps_for(@counts().buckets, settings)
  claim never panics

  match self {
    :quick(site) => site.ladder.steps()
    :plain(site) => site.plan.steps
  }
}
