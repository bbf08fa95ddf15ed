// What's known about one call site, and the advice that follows from it.
//
// This is the plain form, which defines the answers. It serves a site whose numbers are too large
// for quick_sites.stet, or whose plan the growth limit changes. The tests compare the two forms.

import ./costs { Costs, histogram_cost, total_cost, total_cost_if_new }
import ./histograms {
  Bucket, HalfLife, Histogram, are_buckets, is_in_range, most_weight, no_counts, total_weight,
  weight_of,
}
import ./limited_search {
  cheapest_plan_within, is_cheapest_within, limited_steps_are_best, wins_ties_within,
}
import ./plans { GrowthLimit, Plan, first_allocation_of, is_sequence, keep_to, plain_doubling }
import ./proofs/limited_recurrence { Problem, first_wins, steps_are_a_sequence }
import ./proofs/recurrence { steps_from }
import ./savings { Savings, Usage }
import ./search { cheapest_plan, choices_are_classes, is_cheapest, steps_are_best, wins_ties }
import ./size_classes { Length, class_of, is_class }

pub data Settings {
  costs: Costs,

  // After this many reports at a site, the ones before them count half as much.
  half_life: HalfLife = 256,

  // Where plain doubling starts, rounded up to a size class. A new site doubles from here.
  doubling_start: Length = 8,

  // A buffer whose capacity is above this is never worth keeping. Choose a size class, such as a
  // power of two, since jobs just under any other limit are given a capacity above it.
  retention_limit: Length = 65_536,

  // Each step is at most this many times the one before. A buffer's first allocation isn't limited.
  growth_limit: GrowthLimit = 64,
}

pub type Site {
  pub readonly settings: Settings,
  pub readonly histogram: Histogram,
  pub readonly plan: Plan,

  // Whether the plan would be another one if there were no growth limit.
  pub readonly is_limited: Bool = false,
  pub readonly doubling: Plan,
  pub readonly reports: Int = 0,
  pub readonly kept_reports: Int = 0,
  pub readonly recommended_usage: Usage = Usage {},
  pub readonly doubling_usage: Usage = Usage {},
}
  claim @plan.steps == steps_for(@histogram.buckets, @settings)
  claim is_cheapest_within(@plan, @histogram.buckets, @settings.costs, @settings.growth_limit)
  claim @plan.is_of_classes()
  claim @is_limited == breaks_limit(@histogram.buckets, @settings)
  claim @doubling.steps == [class_of(@settings.doubling_start)]
  claim @histogram.counts().fit(@settings.half_life)

// The steps that a site has, in either form. While its histogram is empty, it doubles.
pub spec fn steps_for(buckets: [Bucket], settings: Settings) -> [Length] {
  claim result.size > 0

  if buckets.is_empty() {
    [class_of(settings.doubling_start)]
  } else if breaks_limit(buckets, settings) {
    Problem { buckets, costs: settings.costs, limit: settings.growth_limit }.steps()
  } else {
    steps_from(buckets, settings.costs, 0)
  }
}

// Whether the steps that are cheapest of all break the growth limit.
pub spec fn breaks_limit(buckets: [Bucket], settings: Settings) -> Bool {
  not keep_to(steps_from(buckets, settings.costs, 0), settings.growth_limit)
}

// Whether a capacity is a class up to the histogram's largest or, while that's empty, where
// doubling starts.
pub spec fn is_known_size(capacity: Length, buckets: [Bucket], settings: Settings) -> Bool {
  if buckets.is_empty() {
    capacity == class_of(settings.doubling_start)
  } else {
    is_class(capacity) and is_in_range(capacity, buckets)
  }
}

// Whether an answer about keeping a buffer is the right one for a histogram.
pub spec fn is_right_to_keep(
  answer: Bool,
  capacity: Length,
  buckets: [Bucket],
  settings: Settings,
) -> Bool {
  every plan: Plan {
    if plan.steps == steps_for(buckets, settings) {
      answer == is_worth_keeping(capacity, buckets, plan, settings)
    }
  }
}

pub spec fn is_worth_keeping(
  capacity: Length,
  buckets: [Bucket],
  plan: Plan,
  settings: Settings,
) -> Bool {
  first_allocation = first_allocation_of(plan.steps)
  if not (first_allocation <= capacity <= settings.retention_limit) { return false }

  (costs, start, first_step) = (settings.costs, class_of(settings.doubling_start), plan.steps[0])
  kept = total_cost(buckets, capacity, plan, costs)
  if costs.allocation == 0 {
    return kept <= total_cost(buckets, start, Plan { steps: [start] }, costs)
  }

  if_new = total_cost_if_new(buckets, first_step, plan, costs)
  if capacity == first_allocation { return kept <= if_new }
  allocating = total_weight(buckets) - if first_step == 0 { weight_of(buckets, 0) } else { 0 }
  4 * kept <= 4 * if_new - 3 * costs.allocation * allocating
}

// Whether an answer is the right capacity to keep a buffer at, for a histogram.
pub spec fn is_right_to_trim(
  answer: Length,
  capacity: Length,
  buckets: [Bucket],
  settings: Settings,
) -> Bool {
  every plan: Plan {
    if plan.steps == steps_for(buckets, settings) {
      first_allocation = first_allocation_of(plan.steps)
      if is_worth_keeping(capacity, buckets, plan, settings)
          and not is_cheaper_trimmed(capacity, buckets, plan, settings.costs) {
        answer == capacity
      } else if first_allocation < capacity
          and is_worth_keeping(first_allocation, buckets, plan, settings) {
        answer == first_allocation
      } else {
        answer == 0
      }
    }
  }
}

pub spec fn is_cheaper_trimmed(
  capacity: Length,
  buckets: [Bucket],
  plan: Plan,
  costs: Costs,
) -> Bool {
  first_allocation = first_allocation_of(plan.steps)
  first_allocation < capacity
    and total_cost(buckets, first_allocation, plan, costs)
      < total_cost(buckets, capacity, plan, costs)
}

pub proof fn steps_are_known(buckets: [Bucket], settings: Settings) {
  require are_buckets(buckets)

  (steps, limit) = (steps_for(buckets, settings), settings.growth_limit)
  claim is_sequence(steps, limit) and (buckets.is_empty() or steps.last() == buckets.last()?.class)
  claim every step in steps { is_known_size(step, buckets, settings) }

  if breaks_limit(buckets, settings) {
    problem = Problem { buckets, costs: settings.costs, limit }
    first_wins(problem, problem.largest())
    steps_are_a_sequence(problem, problem.first())
  } else if buckets.size > 0 {
    choices_are_classes(buckets, settings.costs, 0)
  }
}

// What follows from having those steps.
pub proof fn plan_keeps_the_rules(plan: Plan, buckets: [Bucket], settings: Settings) {
  require are_buckets(buckets), plan.steps == steps_for(buckets, settings)

  (costs, limit) = (settings.costs, settings.growth_limit)
  claim is_cheapest_within(plan, buckets, costs, limit)
    and wins_ties_within(plan, buckets, costs, limit)
  claim breaks_limit(buckets, settings)
    or is_cheapest(plan, buckets, costs) and wins_ties(plan, buckets, costs)
  claim plan.is_of_classes()

  steps_are_known(buckets, settings)
  if breaks_limit(buckets, settings) {
    limited_steps_are_best(plan, Problem { buckets, costs, limit })
  } else if buckets.size > 0 {
    steps_are_best(plan, buckets, costs)
  }
}

pub fn Site.new(settings: Settings) -> Site {
  claim result.settings == settings and result.histogram.counts() == no_counts()

  doubling = plain_doubling(class_of(settings.doubling_start))
  Site { settings, histogram: Histogram.new(), plan: doubling, doubling }
}

// Returns the site that has this histogram, and these savings so far.
pub fn Site.of(settings: Settings, take histogram: Histogram, savings: Savings) -> Site {
  require histogram.buckets.size > 0
  proved require histogram.counts().fit(settings.half_life)
  claim result.settings == settings and result.histogram.counts() == histogram.counts()
  claim never panics

  (plan, is_limited) = plan_for(histogram.buckets, settings)
  proof plan_keeps_the_rules(plan, histogram.buckets, settings)
  Site {
    settings,
    plan,
    is_limited,
    histogram,
    doubling: plain_doubling(class_of(settings.doubling_start)),
    reports: savings.buffers,
    kept_reports: savings.kept,
    recommended_usage: savings.recommended,
    doubling_usage: savings.doubling,
  }
}

// Each report makes a new plan, so that advice is cheap to ask for and never out of date. If
// the buffer wasn't new, `kept` is the capacity that it started with.
pub fn Site.record(edit self, length: Length, kept: Length? = none) {
  claim @settings == old @settings
  claim @histogram.counts().follow((old @histogram).counts(), length, @settings.half_life)
  claim never panics except [one_more, Usage.add]

  @reports = one_more(@reports)
  if kept is not none { @kept_reports = one_more(@kept_reports) }
  @recommended_usage.add(Usage.of(length, kept, @plan, @settings.costs))
  @doubling_usage.add(Usage.of(length, none, @doubling, @settings.costs))

  @histogram.record(length, @settings.half_life)
  (@plan, @is_limited) = plan_for(@histogram.buckets, @settings)
  proof plan_keeps_the_rules(@plan, @histogram.buckets, @settings)
}

// Returns a histogram's plan, and whether the growth limit changed it.
fn plan_for(buckets: [Bucket], settings: Settings) -> (Plan, Bool) {
  require buckets.size > 0
  proved require are_buckets(buckets), total_weight(buckets) <= most_weight
  claim result.0.steps == steps_for(buckets, settings)
    and result.1 == breaks_limit(buckets, settings)
  claim never panics

  plan = cheapest_plan(buckets, settings.costs)
  if plan.keeps_to(settings.growth_limit) { return (plan, false) }
  (cheapest_plan_within(buckets, settings.costs, settings.growth_limit), true)
}

// Panics at a site's 2^63rd report.
pub fn one_more(reports: Int) -> Int { reports + 1 }

// The rule under "Keeping" in README.md.
pub fn Site.should_keep(self, capacity: Length) -> Bool {
  claim if capacity > @settings.retention_limit { not result }
  claim is_right_to_keep(result, capacity, @histogram.buckets, @settings)
  claim never panics

  if capacity > @settings.retention_limit { return false }

  // A buffer that's smaller than a new one's first allocation would only add a copy.
  first_allocation = @plan.first_allocation()
  if capacity < first_allocation { return false }

  // Starting from the first step is following the plan, which is never dearer than a new buffer.
  // With no reports, every capacity ties.
  if capacity == @plan.first_step() or @histogram.buckets.is_empty() { return true }

  cost_if_kept = @cost_from(capacity, @plan)
  if @settings.costs.allocation == 0 {
    cost_if_kept <= @cost_if_new(@doubling)
  } else if capacity == first_allocation {
    cost_if_kept <= @cost_if_new(@plan)
  } else {
    cost_if_kept <= @cost_if_new_at_quarter_price()
  }
}

// A new buffer would be kept in its turn, so this charges it a quarter of its first allocation.
fn Site.cost_if_new_at_quarter_price(self) -> i128 {
  unallocated = if @plan.first_step() == 0 { @histogram.weight_of_empties() } else { 0 }
  @settings.costs.at_quarter_price(@cost_if_new(@plan), @histogram.weight() - unallocated)
}

// The rule under "Trimming" in README.md.
pub inline fn Site.capacity_to_keep(self, capacity: Length) -> Length {
  claim is_right_to_trim(result, capacity, @histogram.buckets, @settings)
  claim never panics

  if not @is_cheaper_trimmed(capacity) and @should_keep(capacity) { return capacity }

  // A first allocation can be above the retention limit, or be wasted on buffers that stay empty.
  first_allocation = @plan.first_allocation()
  if first_allocation < capacity and @should_keep(first_allocation) { first_allocation } else { 0 }
}

pub inline fn Site.is_cheaper_trimmed(self, capacity: Length) -> Bool {
  claim result == is_cheaper_trimmed(capacity, @histogram.buckets, @plan, @settings.costs)
  claim never panics

  if @histogram.buckets.is_empty() { return false }
  first_allocation = @plan.first_allocation()
  first_allocation < capacity and @cost_from(first_allocation, @plan) < @cost_from(capacity, @plan)
}

pub fn Site.savings(self) -> Savings {
  claim never panics

  weight = @histogram.weight()
  Savings {
    buffers: @reports,
    kept: @kept_reports,
    recommended: @recommended_usage,
    doubling: @doubling_usage,
    expected_per_buffer: if weight == 0 { 0.0 } else { F64(@histogram_saving()) / F64(weight) },
  }
}

fn Site.histogram_saving(self) -> i128 {
  claim result >= 0

  @cost_if_new(@doubling) - @cost_if_new(@plan)
}

fn Site.cost_if_new(self, plan: Plan) -> i128 {
  proved require plan.is_of_classes()

  @cost_from(plan.first_step(), plan)
    + i128(@settings.costs.to_start(plan.first_step())) * @histogram.weight()
}

fn Site.cost_from(self, start: Length, plan: Plan) -> i128 {
  proved require plan.is_of_classes()

  histogram_cost(@histogram.buckets, start, plan, @settings.costs)
}
