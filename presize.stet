// Learns how large each call site's buffers end up, and recommends starting sizes and growth steps
// that balance copying against unused space.

pub module

import ./src/costs
import ./src/histograms { Counts, has_class, no_counts }
import ./src/name_tables { NameTable }
import ./src/plans { Plan, holding }
import ./src/savings
import ./src/sites { Site, is_known_size, steps_are_known, steps_for }
import ./src/size_classes
import ./src/tracked_sites { TrackedSite, site_has_buckets }

// A number of reports, from 1 to a billion.
pub type HalfLife = histograms.HalfLife

// The relative cost of one element, from 0 to a million.
pub type Price = costs.Price

// A number of elements, from 0 to the largest Int.
pub type Length = size_classes.Length

// What a copied element and a wasted one cost, as in `Costs { copied: 2, wasted: 1 }`.
pub type Costs = costs.Costs

// The costs, and some options that have defaults.
pub type Settings = sites.Settings

// How a site's advice compares with plain doubling.
pub type Savings = savings.Savings

// The elements that some buffers copied and wasted, and what that cost.
pub type Usage = savings.Usage

// A site that has no reports gets the advice of `blank`.
pub type Predictor { sites: NameTable<TrackedSite>, blank: Site }
  claim every _, entry in @sites.entries { entry.value.is_valid(@blank.settings) }
  claim @blank.histogram.counts() == no_counts()

pub fn Predictor.new(settings: Settings) -> Predictor {
  claim result.settings() == settings
  claim every site: Text { result.counts(site) == no_counts() }
  claim never panics

  Predictor { sites: NameTable.new(), blank: Site.new(settings) }
}

pub fn Predictor.settings(self) -> Settings { @blank.settings }

// Reports the length that a site's buffer had when it was finished.
pub fn Predictor.record(edit self, site: Str, length: Length) {
  claim @counts(site).follow((old self).counts(site), length, @settings().half_life)
  claim has_class(@counts(site).buckets, size_classes.class_of(length))
  claim @differs_only_at(site, old self)

  // Those only panic if one of the site's lifetime totals overflows.
  claim never panics except [sites.one_more, savings.Usage.add]
  claim terminates

  if edit @sites.get_to_edit(site) is some(tracked) {
    tracked.record(length, @blank.settings)
  } else {
    @add_site(site, length)
  }

  proof histograms.report_has_a_bucket(
    @counts(site),
    (old self).counts(site),
    length,
    @settings().half_life,
  )
}

fn Predictor.add_site(edit self, site: Str, length: Length) {
  proved require @sites.value(site) is none
  claim @counts(site).follow(no_counts(), length, @settings().half_life)
  claim @differs_only_at(site, old self)

  @sites.add(site, TrackedSite.new(length, @blank.settings))
}

// Returns the capacity to give a new buffer. It's 0 if it's best to wait for the first element.
pub fn Predictor.initial_capacity(self, site: Str) -> Length {
  claim result == @sequence(site)[0]
  claim is_known_size(result, @counts(site).buckets, @settings())
  claim never panics

  proof sequence_keeps_the_rules(self, site)
  tracked = @sites.get(site) else return @blank.plan.first()
  tracked.initial_capacity(proof_only(@blank.settings))
}

// Returns the capacity to grow to, when a buffer is too small to hold `needed` elements in all.
pub fn Predictor.next_capacity(self, site: Str, needed: Length) -> Length {
  claim result >= needed
  claim result == holding(@sequence(site), needed)
  claim result < 2 * needed or is_known_size(result, @counts(site).buckets, @settings())
  claim never panics
  claim terminates

  proof sequence_keeps_the_rules(self, site)
  tracked = @sites.get(site) else return @blank.plan.capacity_for(needed)
  tracked.next_capacity(needed, proof_only(@blank.settings))
}

// Says whether to clear a used buffer and keep it for the site's next job. It's worth keeping if
// it's within the retention limit, is at least as large as a new one's first allocation, and costs
// no more to start from than plain doubling does.
pub fn Predictor.should_keep(self, site: Str, capacity: Length) -> Bool {
  claim if capacity > @settings().retention_limit { not result }
  claim never panics
  claim terminates

  tracked = @sites.get_latest(site) else return @blank.should_keep(capacity)
  tracked.should_keep(capacity, @blank.settings)
}

// Compares the site's advice with plain doubling, as if each buffer were new and filled one element
// at a time.
pub fn Predictor.savings(self, site: Str) -> Savings {
  claim never panics
  claim terminates

  tracked = @sites.get(site) else return @blank.savings()
  tracked.savings(@blank.settings)
}

// Returns the capacities that a buffer goes through, smallest first. After the last, it doubles.
pub fn Predictor.steps(self, site: Str) -> List<Length> {
  claim result == @sequence(site)
  claim never panics
  claim terminates

  tracked = @sites.get(site) else return @blank.plan.steps
  tracked.steps(proof_only(@blank.settings))
}

// Returns the sites that have reports, in order of name.
pub fn Predictor.site_names(self) -> List<Text> { @sites.entries.keys().sorted() }

// Drops all that's known about a site.
pub fn Predictor.forget(edit self, site: Str) {
  claim @sites.value(site) is none and @counts(site) == no_counts()
  claim @differs_only_at(site, old self)
  claim never panics

  @sites.remove(site)
}

// A site's histogram. `new`, `record` and `forget` say exactly what's in it.
spec fn Predictor.counts(self, name: Str) -> Counts {
  if @sites.value(name) is some(tracked) { tracked.counts() } else { no_counts() }
}

// The steps that follow from that histogram.
spec fn Predictor.sequence(self, name: Str) -> [Length] {
  steps_for(@counts(name).buckets, @blank.settings)
}

spec fn Predictor.differs_only_at(self, name: Str, earlier: Predictor) -> Bool {
  identical(@blank, earlier.blank) and @sites.differs_only_at(name, earlier.sites)
}

proof fn sequence_keeps_the_rules(predictor: Predictor, name: Str) {
  buckets = predictor.counts(name).buckets
  claim histograms.are_buckets(buckets)
  claim every step in predictor.sequence(name) {
    is_known_size(step, buckets, predictor.settings())
  }

  if predictor.sites.value(name) is some(tracked) {
    site_has_buckets(tracked, predictor.settings())
  }

  steps_are_known(buckets, predictor.settings())
}
