// What's true of a quick site between calls, and why its numbers fit in Ints.

part of quick_sites

pub spec fn QuickSite.is_valid(self, settings: Settings) -> Bool {
  @has_settings(settings)
    and @has_totals()
    and 0 <= @gross_doubling_cost <= most_doublings * cost_limit
    and @gross_doubling_cost + report_weight * @recent.gross_cost_by_doubling(settings.costs)
      == total_by_doubling(@ladder.rungs.buckets, @doubling_start, settings.costs)
    and @recent.buffers <= @review_after <= settings.half_life - @reports_since_fading
    and is_small(@final_weight(), @largest(), settings.costs)
    and @recent.buffers * report_weight <= @ladder.weight
    and @recent.is_within(@recent.buffers * 2 * max(@largest(), 1))
}

// A ladder's plan is only the site's if it keeps to the growth limit.
pub spec fn QuickSite.can_advise(self, settings: Settings) -> Bool {
  @is_valid(settings) and not breaks_limit(@ladder.rungs.buckets, settings)
}

spec fn QuickSite.has_settings(self, settings: Settings) -> Bool {
  @ladder.is_valid()
    and @ladder.rungs.costs == settings.costs
    and @doubling_start == class_of(settings.doubling_start)
    and @reports_since_fading >= 0
    and @counts().fit(settings.half_life)
}

// A review only goes ahead if the totals have room, and adds far less than that again.
spec fn QuickSite.has_totals(self) -> Bool {
  0 <= @reports <= most_reports + 1
    and 0 <= @kept_reports <= @reports + @recent.buffers
    and has_grown_little(@recommended, 1 + @recent.buffers)
    and has_grown_little(@doubling, 1)
}

// Whether a modest usage has had only a few additions. Each is a tally, or a kept buffer's waste.
spec fn has_grown_little(usage: Usage, additions: Int) -> Bool {
  0 <= usage.copied <= 2 * most_elements
    and 0 <= usage.wasted <= most_elements + additions * (1 << 64)
    and 0 <= usage.cost <= most_cost + additions * (1 << 85)
    and 0 <= usage.allocations <= 2 * most_allocations
}

// The largest capacity that the ladder has, or that doubling starts with.
spec fn QuickSite.largest(self) -> Int { max(@ladder.rungs.largest(), @doubling_start) }

// What the ladder will weigh when its next review is due.
spec fn QuickSite.final_weight(self) -> Int {
  @ladder.weight + (@review_after - @recent.buffers) * report_weight
}

spec fn Recent.is_within(self, most: Int) -> Bool {
  0 <= @buffers <= most
    and 0 <= @length <= @doubled_capacity() <= most
    and 0 <= @doubling.copied <= @doubled_capacity()
    and 0 <= @doubling.allocations <= most_doublings * @buffers
    and 0 <= @recommended.copied <= 9 * most
    and 0 <= @recommended.wasted <= most
    and 0 <= @recommended.allocations <= most
}

// Whether these are the earlier reports and one more, whose buffers grew to at most `capacity`.
spec fn Recent.has_one_more(self, earlier: Recent, capacity: Int) -> Bool {
  @buffers == earlier.buffers + 1
    and @doubled_capacity() <= earlier.doubled_capacity() + capacity
    and @recommended.copied <= earlier.recommended.copied + 9 * capacity
    and @recommended.wasted <= earlier.recommended.wasted + capacity
    and @recommended.allocations <= earlier.recommended.allocations + capacity
}

// The sum of the capacities that the buffers ended with, by doubling.
spec fn Recent.doubled_capacity(self) -> Int { @doubling.wasted + @length }

spec fn Recent.gross_cost_by_doubling(self, costs: Costs) -> Int {
  costs.copied * @doubling.copied
    + costs.wasted * @doubled_capacity()
    + costs.allocation * @doubling.allocations
}

proof fn report_doubles(
  buckets: [Bucket],
  earlier: [Bucket],
  at: Int,
  length: Length,
  start: Length,
  costs: Costs,
) {
  require has_gained(buckets, earlier, at), earlier[at].class == class_of(length), is_class(start)
  claim total_by_doubling(buckets, start, costs)
    == total_by_doubling(earlier, start, costs)
      + report_weight * doubling_cost(length, start, costs)

  class_doubles_the_same(start, length)
}

proof fn site_is_sound(site: QuickSite, settings: Settings) {
  require site.is_valid(settings)

  (costs, recent, ladder) = (settings.costs, site.recent, site.ladder)
  claim ladder.rungs.fit() and ladder.is_laid_out() and are_buckets(ladder.rungs.buckets)
  claim ladder.weight == total_weight(ladder.rungs.buckets)
  claim recent.is_within(1 << 45)
  claim 0 <= costs.copied * recent.doubling.copied <= 1 << 45
  claim 0 <= costs.wasted * recent.doubled_capacity() <= 1 << 45
  claim 0 <= costs.allocation * recent.doubling.allocations <= 1 << 49

  (weight, largest) = (recent.buffers * report_weight, max(site.largest(), 1))
  products_are_small(site.final_weight(), site.largest(), costs, weight, largest)
}

// Buckets that are within the limit for their largest class fit in a ladder.
proof fn buckets_are_light(buckets: [Bucket], largest: Length, costs: Costs) {
  require are_buckets(buckets), buckets.size > 0, buckets[buckets.size - 1].class <= largest
  require total_weight(buckets) <= weight_limit(largest, costs)

  rungs = Rungs { buckets, costs }
  claim rungs.fit() and rungs.largest() <= largest
  claim is_small(total_weight(buckets), largest, costs)

  less_is_small(weight_limit(largest, costs), largest, costs, total_weight(buckets), largest)
}

// Whether a buffer is large enough and cheap enough to keep, in terms of the ladder's costs.
spec fn QuickSite.starts_cheaply(self, capacity: Length, settings: Settings) -> Bool {
  (buckets, costs, first_step) = (@counts().buckets, settings.costs, @ladder.first_step)
  first_allocation = first_allocation_of(@ladder.rungs.steps())
  if capacity < first_allocation { return false }

  kept = gross_cost_from(@ladder.rungs, capacity)
  if costs.allocation == 0 {
    return kept <= total_by_doubling(buckets, @doubling_start, costs)
  }

  if_new = gross_cost_from(@ladder.rungs, first_step) + costs.to_start(first_step) * @ladder.weight
  if capacity == first_allocation { return kept <= if_new }
  allocating = @ladder.weight - if first_step == 0 { weight_of(buckets, 0) } else { 0 }
  4 * kept <= 4 * if_new - 3 * costs.allocation * allocating
}

// The shortcuts that `should_keep` takes give the plain form's answer.
proof fn keeping_is_plain(site: QuickSite, capacity: Length, settings: Settings) {
  require site.can_advise(settings)

  (buckets, costs, first_step) = (site.counts().buckets, settings.costs, site.ladder.first_step)
  is_allowed = max(first_step, 1) <= capacity <= settings.retention_limit
  answer = is_allowed and (capacity == first_step or site.starts_cheaply(capacity, settings))
  claim is_right_to_keep(answer, capacity, buckets, settings)

  start = class_of(settings.doubling_start)
  ladder_is_sound(site.ladder)
  doubling_is_plain(buckets, start, costs)
  prove every plan: Plan {
    if plan.steps == steps_for(buckets, settings) {
      answer == is_worth_keeping(capacity, buckets, plan, settings)
    }
  } by {
    cost_from_is_plain(site.ladder.rungs, plan, capacity)
    cost_from_is_plain(site.ladder.rungs, plan, first_step)
    plan_keeps_the_rules(plan, buckets, settings)
  }
}

// Gross costs include the space that's used, which is the same from any capacity.
proof fn trimming_is_plain(site: QuickSite, capacity: Length, settings: Settings) {
  require site.can_advise(settings)

  (buckets, rungs) = (site.counts().buckets, site.ladder.rungs)
  first_allocation = first_allocation_of(rungs.steps())
  answer = first_allocation < capacity
    and gross_cost_from(rungs, first_allocation) < gross_cost_from(rungs, capacity)
  claim first_allocation >= site.ladder.first_step
  claim every plan: Plan {
    if plan.steps == rungs.steps() {
      answer == is_cheaper_trimmed(capacity, buckets, plan, settings.costs)
    }
  } by {
    cost_from_is_plain(rungs, plan, capacity)
    cost_from_is_plain(rungs, plan, first_allocation)
  }

  ladder_is_sound(site.ladder)
}
