// Learns how large each call site's buffers end up, and recommends starting sizes and growth steps
// that balance copying against unused space.

pub module

import ./src/costs
import ./src/histograms
import ./src/ladders
import ./src/name_tables { NameTable }
import ./src/savings
import ./src/sites { Site, is_known_size }
import ./src/size_classes
import ./src/tracked_sites { TrackedSite }

// A number of reports, from 1 to a billion.
pub type HalfLife = histograms.HalfLife

// The relative cost of one element, from 0 to a million.
pub type Price = costs.Price

// A number of elements, from 0 to the largest Int.
pub type Length = size_classes.Length

// What a copied element and a wasted one cost, as in `Costs { copied: 2, wasted: 1 }`.
pub type Costs = costs.Costs

// The costs, and some options that have defaults.
pub type Settings = sites.Settings

// How a site's advice compares with plain doubling.
pub type Savings = savings.Savings

// The elements that some buffers copied and wasted, and what that cost.
pub type Usage = savings.Usage

// A site that has no reports gets the advice of `blank`.
pub type Predictor { sites: NameTable<TrackedSite>, blank: Site }
  claim every _, entry in @sites.entries {
    if entry.value is :plain(plain) { plain.settings == @blank.settings }
  }

pub fn Predictor.new(settings: Settings) -> Predictor {
  claim result.settings() == settings

  Predictor { sites: NameTable.new(), blank: Site.new(settings) }
}

pub fn Predictor.settings(self) -> Settings { @blank.settings }

// Reports the length that a site's buffer had when it was finished.
pub fn Predictor.record(edit self, site: Str, length: Length) {
  tested claim @site(site).histogram.buckets
    .any(bucket => bucket.class == size_classes.class_of(length))
  tested claim @differs_only_at(site, old self)
  claim terminates

  if edit @sites.get_to_edit(site) is some(tracked) {
    tracked.record(length, @blank.settings)
  } else {
    @add_site(site, length)
  }
}

fn Predictor.add_site(edit self, site: Str, length: Length) {
  proved require @sites.value(site) is none

  @sites.add(site, TrackedSite.new(length, @blank.settings))
}

// Returns the capacity to give a new buffer. It's 0 if it's best to wait for the first element.
pub fn Predictor.initial_capacity(self, site: Str) -> Length {
  tested claim result == @site(site).plan.steps[0]
  tested claim is_known_size(result, @site(site).histogram.buckets, @settings())
  claim never panics

  tracked = @sites.get(site) else return @blank.plan.first()
  tracked.initial_capacity()
}

// Returns the capacity to grow to, when a buffer is too small to hold `needed` elements in all.
pub fn Predictor.next_capacity(self, site: Str, needed: Length) -> Length {
  claim result >= needed
  tested claim result == @site(site).plan.holding(needed)
  tested claim result < 2 * needed
    or is_known_size(result, @site(site).histogram.buckets, @settings())
  claim never panics except [ladders.Ladder.class, ladders.Ladder.next]
  tested claim never panics
  claim terminates

  tracked = @sites.get(site) else return @blank.plan.capacity_for(needed)
  tracked.next_capacity(needed)
}

// Says whether to clear a used buffer and keep it for the site's next job. It's worth keeping if
// it's within the retention limit, is at least as large as a new one's first allocation, and costs
// no more to start from than plain doubling does.
pub fn Predictor.should_keep(self, site: Str, capacity: Length) -> Bool {
  claim if capacity > @settings().retention_limit { not result }
  claim terminates

  tracked = @sites.get_latest(site) else return @blank.should_keep(capacity)
  tracked.should_keep(capacity, @blank.settings)
}

// Compares the site's advice with plain doubling, as if each buffer were new and filled one element
// at a time.
pub fn Predictor.savings(self, site: Str) -> Savings {
  tracked = @sites.get(site) else return @blank.savings()
  tracked.savings(@blank.settings)
}

// Returns the capacities that a buffer goes through, smallest first. After the last, it doubles.
pub fn Predictor.steps(self, site: Str) -> List<Length> {
  tracked = @sites.get(site) else return @blank.plan.steps
  tracked.steps()
}

// Returns the sites that have reports, in order of name.
pub fn Predictor.site_names(self) -> List<Text> { @sites.entries.keys().sorted() }

// Drops all that's known about a site.
pub fn Predictor.forget(edit self, site: Str) {
  tested claim identical(@site(site), @blank)
  tested claim @differs_only_at(site, old self)

  @sites.remove(site)
}

// Returns a site in the plain form, which is what the claims are about.
fn Predictor.site(self, name: Str) -> Site {
  tracked = @sites.get(name) else return @blank
  tracked.plain_form(@blank.settings)
}

spec fn Predictor.differs_only_at(self, name: Str, earlier: Predictor) -> Bool {
  identical(@blank, earlier.blank) and every other: Text {
    other == name or identical(@site(other), earlier.site(other))
  }
}
