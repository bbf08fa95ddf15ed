// Learns how large each call site's buffers end up, and recommends starting sizes and growth steps
// that balance copying against unused space.

pub module

part proofs/presize

import ./src/costs { buffer_cost, total_cost, total_cost_if_new }
import ./src/histograms { Counts, are_buckets, has_class, no_counts, total_weight, weight_of }
import ./src/limited_search { is_cheapest_within, wins_ties_within }
import ./src/name_tables { NameTable }
import ./src/plans { Plan, first_allocation_of, growth_is_limited, holding, is_sequence }
import ./src/proofs/recurrence { steps_from }
import ./src/savings
import ./src/search { is_cheapest, wins_ties }
import ./src/sites {
  Site, breaks_limit, is_known_size, is_right_to_keep, is_right_to_trim, is_worth_keeping,
  plan_keeps_the_rules, steps_are_known, steps_for,
}
import ./src/size_classes { class_below, doubling_keeps_the_class, is_class, is_class_below }
import ./src/tracked_sites { TrackedSite }

// A number of reports, from 1 to a billion.
pub type HalfLife = histograms.HalfLife

// How many times larger a step can be than the one before it, from 2 to the largest Int.
pub type GrowthLimit = plans.GrowthLimit

// The relative cost of one element, from 0 to a million.
pub type Price = costs.Price

// The relative cost of one allocation, from 0 to a billion.
pub type AllocationPrice = costs.AllocationPrice

// A number of elements, from 0 to the largest Int.
pub type Length = size_classes.Length

// What a copied element, a wasted one and an allocation cost, as in
// `Costs { copied: 2, wasted: 1, allocation: 500 }`. An allocation is free if it's left out.
pub type Costs = costs.Costs

// The costs, and some options that have defaults.
pub type Settings = sites.Settings

// How a site's advice compares with plain doubling.
pub type Savings = savings.Savings

// The elements that some buffers copied and wasted, their allocations, and what all that cost.
pub type Usage = savings.Usage

// A site that has no reports gets the advice of `blank`.
pub type Predictor { sites: NameTable<TrackedSite>, blank: Site }
  claim every _, entry in @sites.entries { entry.value.is_valid(@blank.settings) }
  claim @blank.histogram.counts() == no_counts() and @blank == Site.new(@blank.settings)

pub fn Predictor.new(settings: Settings) -> Predictor {
  claim result.settings() == settings
  claim every site: Text { result.counts(site) == no_counts() }
  claim never panics

  Predictor { sites: NameTable.new(), blank: Site.new(settings) }
}

pub fn Predictor.settings(self) -> Settings { @blank.settings }

// Reports the length that a site's new buffer had when it was finished.
pub fn Predictor.record(edit self, site: Str, length: Length) {
  // Each weight is what the reports and the fading make it, and a class with none has no bucket.
  claim @counts(site).follow((old self).counts(site), length, @settings().half_life)
  claim are_buckets(@counts(site).buckets)
  claim has_class(@counts(site).buckets, size_classes.class_of(length))
  claim @differs_only_at(site, old self)
  claim every other: Text { other == site or @answers_as(old self, other) }

  // Those only panic if one of the site's lifetime totals overflows.
  claim never panics except [sites.one_more, savings.Usage.add]
  claim terminates

  @report(site, length, none)
}

// Reports a job that used a kept buffer, which had a capacity of `started_with` before the job.
// That only changes the savings, so all later advice is as it would be after `record`.
pub fn Predictor.record_kept(edit self, site: Str, length: Length, started_with: Length) {
  claim @counts(site).follow((old self).counts(site), length, @settings().half_life)
  claim are_buckets(@counts(site).buckets)
  claim has_class(@counts(site).buckets, size_classes.class_of(length))
  claim @differs_only_at(site, old self)
  claim every other: Text { other == site or @answers_as(old self, other) }
  claim never panics except [sites.one_more, savings.Usage.add]
  claim terminates

  // A predictor that had `record` in place of this call has the same histogram and advice.
  claim every other: Predictor {
    if other.settings() == @settings()
        and other.counts(site).follow((old self).counts(site), length, @settings().half_life) {
      @advises_as(other, site)
    }
  }

  @report(site, length, started_with)
  proof one_report_one_answer(self, (old self).counts(site), site, length)
}

// If the buffer wasn't new, `kept` is the capacity that it started with.
inline fn Predictor.report(edit self, site: Str, length: Length, kept: Length?) {
  claim @counts(site).follow((old self).counts(site), length, @settings().half_life)
  claim are_buckets(@counts(site).buckets)
  claim has_class(@counts(site).buckets, size_classes.class_of(length))
  claim @differs_only_at(site, old self)
  claim every other: Text { other == site or @answers_as(old self, other) }
  claim never panics except [sites.one_more, savings.Usage.add]
  claim terminates

  if edit @sites.get_to_edit(site) is some(tracked) {
    tracked.record(length, kept, @blank.settings)
  } else {
    @add_site(site, length, kept)
  }

  proof sequence_keeps_the_rules(self, site)
  proof others_answer_the_same(self, old self, site)
  proof histograms.report_has_a_bucket(
    @counts(site),
    (old self).counts(site),
    length,
    @settings().half_life,
  )
}

fn Predictor.add_site(edit self, site: Str, length: Length, kept: Length?) {
  proved require @sites.value(site) is none
  claim @counts(site).follow(no_counts(), length, @settings().half_life)
  claim @differs_only_at(site, old self)

  @sites.add(site, TrackedSite.new(length, kept, @blank.settings))
}

// Returns the capacity to give a new buffer. It's 0 if it's best to wait for the first element.
pub fn Predictor.initial_capacity(self, site: Str) -> Length {
  claim result == @sequence(site)[0]
  claim is_known_size(result, @counts(site).buckets, @settings())
  claim never panics

  proof sequence_keeps_the_rules(self, site)
  tracked = @sites.get(site) else return @blank.plan.first_step()
  tracked.initial_capacity(proof_only(@blank.settings))
}

// Returns the capacity to grow to, when a buffer is too small to hold `needed` elements in all.
pub fn Predictor.next_capacity(self, site: Str, needed: Length) -> Length {
  claim result >= needed
  claim result == holding(@sequence(site), needed)
  claim result < 2 * needed or is_known_size(result, @counts(site).buckets, @settings())

  // Only a buffer's first allocation can be more than the growth limit times what it needs.
  claim result <= @settings().growth_limit * needed
    or result == first_allocation_of(@sequence(site))
  claim never panics
  claim terminates

  proof sequence_keeps_the_rules(self, site)
  proof if needed > 0 {
    growth_is_limited(@sequence(site), @settings().growth_limit, needed)
  }

  tracked = @sites.get(site) else return @blank.plan.capacity_for(needed)
  tracked.next_capacity(needed, proof_only(@blank.settings))
}

// Says whether to clear a used buffer and keep it for the site's next job. It's worth keeping if
// it's within the retention limit, is at least as large as a new one's first allocation, and costs
// no more to start from than a new one does. If allocations have a price, that new buffer follows
// the advice, and pays a quarter of the price for its first allocation, or all of it if the used
// buffer is exactly that size. If they don't, it doubles.
pub fn Predictor.should_keep(self, site: Str, capacity: Length) -> Bool {
  claim if capacity > @settings().retention_limit { not result }
  claim result == @is_worth_keeping(site, capacity)

  // If allocations have a price, keeping never costs more on the histogram than a new buffer does.
  claim if result and @settings().costs.allocation > 0 {
    @cost_by_advice(site, capacity) <= @cost_if_new(site)
  }

  claim never panics
  claim terminates

  proof keeping_is_by_cost(self, site, capacity)
  tracked = @sites.get_latest(site) else return @blank.should_keep(capacity)
  tracked.should_keep(capacity, @blank.settings)
}

// Returns the capacity to keep a used buffer at, or 0 if it should be freed. A buffer gets its own
// capacity if it's worth keeping as it is, and the site's first allocation wouldn't be cheaper on
// the histogram. Any other that's larger is trimmed to that size, if that's worth keeping. Report
// its next job with `record_kept`.
pub fn Predictor.capacity_to_keep(self, site: Str, capacity: Length) -> Length {
  spec first_allocation = @first_allocation(site)

  claim result <= capacity
  claim result
    == if @is_worth_keeping(site, capacity)
        and @cost_by_advice(site, capacity) <= @cost_by_advice(site, first_allocation) {
          capacity
        } else if capacity > first_allocation and @is_worth_keeping(site, first_allocation) {
          first_allocation
        } else {
          0
        }

  // Trimming is no way around the retention limit, or the price of keeping.
  claim result <= @settings().retention_limit
  claim result == 0 or @should_keep(site, result)
  claim if result > 0 and @settings().costs.allocation > 0 {
    @cost_by_advice(site, result) <= @cost_if_new(site)
  }

  // No buffer is hoarded. Trimming it wouldn't be cheaper and, even if allocations are free, nor
  // would a new one that starts with some room.
  claim if result > 0 {
    @cost_by_advice(site, result) <= @cost_by_advice(site, first_allocation)
  }

  claim if result > 0 and @initial_capacity(site) > 0 {
    @cost_by_advice(site, result) <= @cost_if_new(site)
  }

  // A buffer isn't freed if it's worth keeping, or just for a new one to start no larger, and
  // within the retention limit.
  claim if @should_keep(site, capacity) { result > 0 }
  claim if 0 < @initial_capacity(site) <= min(capacity, @settings().retention_limit) { result > 0 }

  // If allocations have a price, a buffer that's large enough is only freed if the first allocation
  // is above the retention limit, or dearer to keep than a new buffer.
  claim if result == 0 and capacity >= first_allocation and @settings().costs.allocation > 0 {
    first_allocation > @settings().retention_limit
      or @cost_by_advice(site, first_allocation) > @cost_if_new(site)
  }

  claim never panics
  claim terminates

  proof trimming_is_by_cost(self, site, capacity)
  tracked = @sites.get_latest(site) else return @blank.capacity_to_keep(capacity)
  tracked.capacity_to_keep(capacity, @blank.settings)
}

// Compares the site's advice with plain doubling, as if each buffer were filled one element at a
// time. Doubling's buffers are all new, and so are the advice's unless they were reported as kept.
// Each is priced by the advice just before its report, so the savings can be too high if jobs
// overlap.
pub fn Predictor.savings(self, site: Str) -> Savings {
  claim never panics
  claim terminates

  tracked = @sites.get(site) else return @blank.savings()
  tracked.savings(@blank.settings)
}

// Returns the capacities that a buffer goes through, smallest first. After the last, it doubles.
pub fn Predictor.steps(self, site: Str) -> List<Length> {
  spec buckets = @counts(site).buckets
  spec prices = @settings().costs
  spec limit = @settings().growth_limit

  // The steps are size classes that keep to the limit, and end at the histogram's largest.
  claim is_sequence(result, limit)
  claim buckets.is_empty() or result.last() == buckets.last()?.class

  // On the site's histogram no such sequence costs less, and a tie goes to the larger step.
  claim is_cheapest_within(Plan { steps: result }, buckets, prices, limit)
  claim wins_ties_within(Plan { steps: result }, buckets, prices, limit)

  // If the steps that would be best with no limit keep to it, they're the answer. They always keep
  // to a limit of the largest Int.
  claim if limit == Int.max_value() or not breaks_limit(buckets, @settings()) {
    (buckets.is_empty() or result == steps_from(buckets, prices, 0))
      and is_cheapest(Plan { steps: result }, buckets, prices)
      and wins_ties(Plan { steps: result }, buckets, prices)
  }

  // New buffers that follow the advice, and are filled one element at a time, never cost more than
  // by doubling, wherever that starts.
  claim every start: Length { @cost_if_new(site) <= @cost_by_doubling(site, start) }

  claim result == @sequence(site)
  claim never panics
  claim terminates

  steps = if @sites.get(site) is some(tracked) {
    tracked.steps(proof_only(@blank.settings))
  } else {
    @blank.plan.steps
  }

  proof sequence_keeps_the_rules(self, site)
  proof advice_is_best(self, site, Plan { steps })
  steps
}

// Returns the sites that have reports, in order of name.
pub fn Predictor.site_names(self) -> List<Text> { @sites.entries.keys().sorted() }

// Drops all that's known about a site.
pub fn Predictor.forget(edit self, site: Str) {
  claim @counts(site) == no_counts() and @answers_as(Predictor.new(@settings()), site)
  claim @differs_only_at(site, old self)
  claim every other: Text { other == site or @answers_as(old self, other) }
  claim never panics

  @sites.remove(site)
  proof same_entry_same_answers(self, Predictor.new(@settings()), site)
}

// A site's histogram. `new`, `record`, `record_kept` and `forget` say exactly what's in it.
spec fn Predictor.counts(self, name: Str) -> Counts {
  if @sites.value(name) is some(tracked) { tracked.counts() } else { no_counts() }
}

// The steps that follow from that histogram.
spec fn Predictor.sequence(self, name: Str) -> [Length] {
  steps_for(@counts(name).buckets, @blank.settings)
}

spec fn Predictor.differs_only_at(self, name: Str, earlier: Predictor) -> Bool {
  identical(@blank, earlier.blank) and @sites.differs_only_at(name, earlier.sites)
}

// Whether every call gives the same answers for a site as another predictor's does.
spec fn Predictor.answers_as(self, other: Predictor, site: Str) -> Bool {
  @advises_as(other, site) and identical(@savings(site), other.savings(site))
}

// The same, but for the savings.
spec fn Predictor.advises_as(self, other: Predictor, site: Str) -> Bool {
  @counts(site) == other.counts(site)
    and @steps(site) == other.steps(site)
    and @initial_capacity(site) == other.initial_capacity(site)
    and every size: Length {
      @next_capacity(site, size) == other.next_capacity(site, size)
        and @should_keep(site, size) == other.should_keep(site, size)
        and @capacity_to_keep(site, size) == other.capacity_to_keep(site, size)
    }
}

spec fn Predictor.is_worth_keeping(self, site: Str, capacity: Length) -> Bool {
  (price, kept) = (@settings().costs.allocation, @cost_by_advice(site, capacity))
  is_cheap = if price == 0 {
    kept <= @cost_by_doubling(site, size_classes.class_of(@settings().doubling_start))
  } else if capacity == @first_allocation(site) {
    kept <= @cost_if_new(site)
  } else {
    // A new buffer is let off three quarters of its first allocation.
    4 * kept <= 4 * @cost_if_new(site) - 3 * price * @weight_that_allocates(site)
  }

  @first_allocation(site) <= capacity <= @settings().retention_limit and is_cheap
}

// The first step, or the second if the first is 0. If 0 is the only step, doubling goes on to 1.
spec fn Predictor.first_allocation(self, site: Str) -> Length {
  // It's what a buffer with no room is told for its first element.
  claim result == @next_capacity(site, 1)

  steps = @steps(site)
  if steps[0] > 0 { steps[0] } else { steps.get(1) else 1 }
}

// The weight of the new buffers that make a first allocation.
spec fn Predictor.weight_that_allocates(self, site: Str) -> Int {
  buckets = @counts(site).buckets
  total_weight(buckets) - if @initial_capacity(site) == 0 { weight_of(buckets, 0) } else { 0 }
}

// What a site's histogram costs, if its buffers are new and follow the advice.
spec fn Predictor.cost_if_new(self, site: Str) -> Int {
  first_step = @initial_capacity(site)
  @cost_of_starting(site, first_step) + @cost_by_advice(site, first_step)
}

// The same, if they already have a capacity.
spec fn Predictor.cost_by_advice(self, site: Str, start: Length) -> Int {
  @counts(site).buckets.sum(bucket => bucket.weight * @fill_by_advice(site, start, bucket.class))
}

// The same, if they're new and double.
spec fn Predictor.cost_by_doubling(self, site: Str, start: Length) -> Int {
  prices = @settings().costs
  @cost_of_starting(site, start) + @counts(site).buckets
    .sum(bucket => bucket.weight * fill_by_doubling(prices, start, bucket.class))
}

// What they pay for their initial capacity.
spec fn Predictor.cost_of_starting(self, site: Str, start: Length) -> Int {
  if start == 0 {
    0
  } else {
    @settings().costs.allocation * total_weight(@counts(site).buckets)
  }
}

// What it costs to fill a buffer to a length, if it asks `next_capacity` whenever it's full.
spec fn Predictor.fill_by_advice(self, site: Str, capacity: Length, length: Length) -> Int {
  decreases max(length - capacity, 0)

  prices = @settings().costs
  if capacity >= length { return prices.wasted * (capacity - length) }
  prices.copied * capacity
    + prices.allocation
    + @fill_by_advice(site, @next_capacity(site, capacity + 1), length)
}

spec fn fill_by_doubling(prices: Costs, capacity: Length, length: Length) -> Int {
  decreases max(length - capacity, 0)

  if capacity >= length { return prices.wasted * (capacity - length) }
  prices.copied * capacity
    + prices.allocation
    + fill_by_doubling(prices, min(max(2 * capacity, 1), Int.max_value()), length)
}
