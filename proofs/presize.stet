// Why the calls keep the package's rules, given what's proved of a site.

part of presize

proof fn sequence_keeps_the_rules(predictor: Predictor, name: Str) {
  buckets = predictor.counts(name).buckets
  claim are_buckets(buckets)
  claim is_sequence(predictor.sequence(name), predictor.settings().growth_limit)
  claim buckets.is_empty() or predictor.sequence(name).last() == buckets.last()?.class
  claim every step in predictor.sequence(name) {
    is_known_size(step, buckets, predictor.settings())
  }

  steps_are_known(buckets, predictor.settings())
}

proof fn advice_is_best(predictor: Predictor, site: Str, plan: Plan) {
  require plan.steps == predictor.sequence(site)

  (buckets, prices) = (predictor.counts(site).buckets, predictor.settings().costs)
  first_step = predictor.initial_capacity(site)
  limit = predictor.settings().growth_limit
  claim is_cheapest_within(plan, buckets, prices, limit)
  claim wins_ties_within(plan, buckets, prices, limit)
  claim if breaks_limit(buckets, predictor.settings()) {
    limit < Int.max_value()
  } else {
    is_cheapest(plan, buckets, prices) and wins_ties(plan, buckets, prices)
  }

  claim every start: Length {
    predictor.cost_if_new(site) <= predictor.cost_by_doubling(site, start)
  }

  plan_keeps_the_rules(plan, buckets, predictor.settings())
  prove every start: Length {
    predictor.cost_if_new(site) <= predictor.cost_by_doubling(site, start)
  } by {
    // Doubling keeps to any limit, but only stays on the size classes if it starts at one.
    class = class_below(start)
    prove total_cost_if_new(buckets, first_step, plan, prices)
      <= total_cost_if_new(buckets, class, Plan { steps: [class] }, prices)
    costs_are_of_plans(predictor, site, plan, first_step, class)
    prove predictor.cost_if_new(site) <= predictor.cost_by_doubling(site, class)
    prove every bucket in buckets {
      bucket.weight * fill_by_doubling(prices, class, bucket.class)
        <= bucket.weight * fill_by_doubling(prices, start, bucket.class)
    } by {
      class_doubles_for_less(prices, class, start, bucket.class)
    }
  }
}

// The class below a capacity holds the same classes as it does, however often both are doubled.
proof fn class_doubles_for_less(prices: Costs, class: Length, capacity: Length, length: Length) {
  require is_class_below(class, capacity), is_class(length)
  claim fill_by_doubling(prices, class, length) <= fill_by_doubling(prices, capacity, length)
  decreases max(length - capacity, 0)

  if capacity < length {
    doubling_keeps_the_class(class, capacity)
    class_doubles_for_less(
      prices,
      size_classes.doubled(class),
      size_classes.doubled(capacity),
      length,
    )
  }
}

proof fn keeping_is_by_cost(predictor: Predictor, site: Str, capacity: Length) {
  (buckets, settings) = (predictor.counts(site).buckets, predictor.settings())
  claim not is_right_to_keep(
    not predictor.is_worth_keeping(site, capacity),
    capacity,
    buckets,
    settings,
  )

  claim predictor.weight_that_allocates(site) >= 0

  keeping_is_by_plan(predictor, site, Plan { steps: predictor.steps(site) }, capacity)
}

proof fn keeping_is_by_plan(predictor: Predictor, site: Str, plan: Plan, capacity: Length) {
  require plan.steps == predictor.sequence(site)

  (buckets, settings) = (predictor.counts(site).buckets, predictor.settings())
  claim predictor.is_worth_keeping(site, capacity)
    == is_worth_keeping(capacity, buckets, plan, settings)

  start = size_classes.class_of(settings.doubling_start)
  costs_are_of_plans(predictor, site, plan, capacity, start)
  costs_are_of_plans(predictor, site, plan, predictor.initial_capacity(site), start)
}

proof fn trimming_is_by_cost(predictor: Predictor, site: Str, capacity: Length) {
  first_allocation = predictor.first_allocation(site)
  stays = predictor.is_worth_keeping(site, capacity)
    and predictor.cost_by_advice(site, capacity) <= predictor.cost_by_advice(site, first_allocation)
  is_trimmed = capacity > first_allocation and predictor.is_worth_keeping(site, first_allocation)
  claim every answer: Length {
    if is_right_to_trim(answer, capacity, predictor.counts(site).buckets, predictor.settings()) {
      answer == if stays { capacity } else if is_trimmed { first_allocation } else { 0 }
    }
  }

  plan = Plan { steps: predictor.steps(site) }
  keeping_is_by_plan(predictor, site, plan, capacity)
  keeping_is_by_plan(predictor, site, plan, first_allocation)
  costs_are_of_plans(predictor, site, plan, capacity, 0)
  costs_are_of_plans(predictor, site, plan, first_allocation, 0)
}

// A report leads to just one histogram, and the advice depends on nothing else.
proof fn one_report_one_answer(predictor: Predictor, earlier: Counts, site: Str, length: Length) {
  settings = predictor.settings()

  require predictor.counts(site).follow(earlier, length, settings.half_life)

  claim every other: Predictor {
    if other.settings() == settings
        and other.counts(site).follow(earlier, length, settings.half_life) {
      predictor.advises_as(other, site)
    }
  } by {
    sequence_keeps_the_rules(predictor, site)
    histograms.same_weights_same_buckets(predictor.counts(site).buckets, other.counts(site).buckets)
    same_counts_same_advice(predictor, other, site)
  }
}

proof fn same_counts_same_advice(predictor: Predictor, other: Predictor, site: Str) {
  require predictor.settings() == other.settings(), predictor.counts(site) == other.counts(site)
  claim predictor.advises_as(other, site)

  plan = Plan { steps: predictor.steps(site) }
  prove every size: Length {
    predictor.is_worth_keeping(site, size) == other.is_worth_keeping(site, size)
      and predictor.cost_by_advice(site, size) == other.cost_by_advice(site, size)
  } by {
    costs_are_of_plans(predictor, site, plan, size, 0)
    costs_are_of_plans(other, site, plan, size, 0)
    keeping_is_by_plan(predictor, site, plan, size)
    keeping_is_by_plan(other, site, plan, size)
  }
}

proof fn costs_are_of_plans(
  predictor: Predictor,
  site: Str,
  plan: Plan,
  capacity: Length,
  start: Length,
) {
  require plan.steps == predictor.sequence(site)

  (buckets, prices) = (predictor.counts(site).buckets, predictor.settings().costs)
  doubling = Plan { steps: [start] }
  claim predictor.cost_by_advice(site, capacity) == total_cost(buckets, capacity, plan, prices)
  claim predictor.cost_by_doubling(site, start)
    == total_cost_if_new(buckets, start, doubling, prices)

  prove every bucket in buckets {
    predictor.fill_by_advice(site, capacity, bucket.class)
        == buffer_cost(bucket.class, capacity, plan, prices)
      and fill_by_doubling(prices, start, bucket.class)
        == buffer_cost(bucket.class, start, doubling, prices)
  } by {
    advice_follows_plan(predictor, site, plan, capacity, bucket.class)
    doubling_follows_plan(prices, doubling, start, bucket.class)
  }
}

proof fn advice_follows_plan(
  predictor: Predictor,
  site: Str,
  plan: Plan,
  capacity: Length,
  length: Length,
) {
  require plan.steps == predictor.sequence(site)
  claim predictor.fill_by_advice(site, capacity, length)
    == buffer_cost(length, capacity, plan, predictor.settings().costs)
  decreases max(length - capacity, 0)

  if capacity < length {
    advice_follows_plan(predictor, site, plan, plan.holding(capacity + 1), length)
  }
}

proof fn doubling_follows_plan(prices: Costs, plan: Plan, capacity: Length, length: Length) {
  require plan.doubles_from(capacity)
  claim fill_by_doubling(prices, capacity, length) == buffer_cost(length, capacity, plan, prices)
  decreases max(length - capacity, 0)

  if capacity < length {
    doubling_follows_plan(prices, plan, plan.holding(capacity + 1), length)
  }
}

proof fn others_answer_the_same(predictor: Predictor, earlier: Predictor, site: Str) {
  require predictor.differs_only_at(site, earlier)
  claim every other: Text { other == site or predictor.answers_as(earlier, other) }
}

proof fn same_entry_same_answers(predictor: Predictor, other: Predictor, site: Str) {
  require identical(predictor.blank, other.blank)
  require identical(predictor.sites.value(site), other.sites.value(site))
  claim predictor.answers_as(other, site)
}
