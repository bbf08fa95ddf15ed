// Compares the package, as a user sees it, with a slow model that's written from README.md.

import presize { Costs, Length, Predictor, Settings, Usage }
import random

// The model keeps every report, and works all else out when it's asked.
data Model { settings: Settings, lengths: List<Int> = [] }

fn size_class(length: Int) -> Int {
  var spacing = 1
  while length.ceil_div(spacing) > 8 { spacing *= 2 }
  length.ceil_div(spacing).checked_mul(spacing) else Int.max_value()
}

fn Model.weights(self) -> Map<Int, Int> {
  var weights = Map<Int, Int>()
  for at, length in @lengths {
    if at % @settings.half_life == 0 {
      for class in weights.keys() { weights[class] = weights[class] / 2 }
    }

    weights.get_or_insert(size_class(length), 0) += 256
  }

  weights.retain((_, weight) => weight > 0)
  weights
}

type Start = new(Int) | kept(Int)

// Prices one buffer. `grow` is given the length that doesn't fit, and returns the new capacity.
fn Model.usage(self, length: Int, start: Start, grow: fn(Int) -> Int) -> Usage {
  var capacity = match start {
    :new(n) | :kept(n) => n
  }

  var copied: i128 = 0
  var allocations = if start is :new(_) and capacity > 0 { 1 } else { 0 }
  while capacity < length {
    copied += capacity
    allocations += 1
    capacity = grow(capacity + 1)
  }

  wasted: i128 = capacity - length
  costs = @settings.costs
  cost = copied * costs.copied + wasted * costs.wasted + allocations * costs.allocation
  Usage { copied, wasted, allocations, cost }
}

fn sum(a: Usage, b: Usage) -> Usage {
  Usage {
    copied: a.copied + b.copied,
    wasted: a.wasted + b.wasted,
    allocations: a.allocations + b.allocations,
    cost: a.cost + b.cost,
  }
}

fn Model.cost(self, start: Start, grow: fn(Int) -> Int) -> i128 {
  var total: i128 = 0
  for class, weight in @weights() { total += @usage(class, start, grow).cost * weight }
  total
}

fn double(needed: Int) -> Int { max(1, (needed - 1).checked_mul(2) else Int.max_value()) }

data Sequence { cost: i128 = 0, steps: List<Length> = [] }

fn classes_up_to(largest: Int) -> List<Int> {
  var classes: List<Int> = [0]
  while classes[classes.size - 1] < largest {
    classes.push(size_class(classes[classes.size - 1] + 1))
  }

  classes
}

// A first allocation comes after nothing, or after 0.
fn is_allowed_step(previous: Int, step: Int, limit: Int) -> Bool {
  previous == 0 or step.ceil_div(previous) <= limit
}

// Tries each of `classes` as the next step from every point, with none of the real search's
// shortcuts. A tie goes to the larger step.
fn Model.cheapest(self, classes: [Int], limit: Int) -> Sequence {
  weights = @weights().entry_list()
  var best = List.filled(classes.size + 1, Sequence {})
  for from in reverse 0..classes.size {
    waiting = weights.filter(entry => entry.key >= classes[from])
    var least = i128.max_value(), choice = from
    for step in from..classes.size {
      if from > 0 and not is_allowed_step(classes[from - 1], classes[step], limit) { break }
      var cost = best[step + 1].cost
      for entry in waiting {
        if classes[step] > 0 { cost += i128(entry.value) * @settings.costs.allocation }
        cost += i128(entry.value)
          * if entry.key <= classes[step] {
            i128(classes[step] - entry.key) * @settings.costs.wasted
          } else {
            i128(classes[step]) * @settings.costs.copied
          }
      }

      if cost <= least { (least, choice) = (cost, step) }
    }

    best[from] = Sequence { cost: least, steps: [Length(classes[choice])] + best[choice + 1].steps }
  }

  best[0]
}

// `kept` has the capacity that each of the first few buffers started with, if it wasn't new.
fn expect_agreement(settings: Settings, lengths: [Length], probes: [Length], kept: [Length?] = []) {
  var predictor = Predictor.new(settings), model = Model { settings }
  var recommended = Usage {}, doubling = Usage {}
  start = size_class(settings.doubling_start)
  for at, length in lengths {
    started_with = kept.get(at) else none
    initial: Start = if started_with is some(capacity) {
      :kept(capacity)
    } else {
      :new(predictor.initial_capacity("site"))
    }

    recommended =
      sum(recommended, model.usage(length, initial, n => predictor.next_capacity("site", n)))
    doubling = sum(doubling, model.usage(length, :new(start), double))
    if started_with is some(capacity) {
      predictor.record_kept("site", length, capacity)
    } else {
      predictor.record("site", length)
    }

    predictor.record("another site", length / 3)
    model.lengths.push(length)
  }

  cost =
    model.cost(:new(predictor.initial_capacity("site")), n => predictor.next_capacity("site", n))
  doubling_cost = model.cost(:new(start), double)
  (largest, limit) = (model.weights().keys().max() else 0, settings.growth_limit)
  cheapest = model.cheapest(classes_up_to(largest), limit)
  expect cost == cheapest.cost and cost <= doubling_cost
  expect predictor.steps("site")
    == if lengths.is_empty() { [Length(start)] } else { cheapest.steps }

  // The limit leaves the cheapest sequence of the histogram's own classes alone, if it can.
  free = model.cheapest(model.weights().keys().sorted(), Int.max_value()).steps
  if every at in 1..free.size { is_allowed_step(free[at - 1], free[at], limit) } {
    expect lengths.is_empty() or predictor.steps("site") == free
  }

  report = predictor.savings("site")
  expect report.buffers == lengths.size
  expect report.kept == kept.first_items(lengths.size).count(capacity => capacity is not none)
  expect report.recommended == recommended and report.doubling == doubling
  if not lengths.is_empty() {
    expect report.expected_per_buffer
      == F64(doubling_cost - cost) / F64(model.weights().values().sum())
  }

  // A new buffer's cost in quarters, with only one of those for its first allocation.
  price = settings.costs.allocation
  var quarters = 4 * cost
  for class, weight in model.weights() {
    if class > 0 or predictor.initial_capacity("site") > 0 { quarters -= 3 * price * weight }
  }

  steps = predictor.steps("site")
  first_allocation = if steps[0] > 0 { steps[0] } else { steps.get(1) else 1 }
  first_cost = model.cost(:kept(first_allocation), n => predictor.next_capacity("site", n))
  keeps_first = first_allocation <= settings.retention_limit
    and if price == 0 { first_cost <= doubling_cost } else { first_cost <= cost }

  // Few probes would hit the first allocation, where the rules for keeping change.
  for probe in probes + [first_allocation] {
    capacity = predictor.next_capacity("site", probe)
    expect capacity >= probe and capacity == size_class(capacity)
    expect capacity / 2 < probe or capacity <= if lengths.is_empty() { start } else { largest }
    expect capacity <= i128(limit) * probe or capacity == predictor.next_capacity("site", 1)
    expect cost <= model.cost(:new(probe), double)

    is_allowed = predictor.next_capacity("site", 1) <= probe <= settings.retention_limit
    kept_cost = model.cost(:kept(probe), n => predictor.next_capacity("site", n))
    is_cheap = if price == 0 {
      kept_cost <= doubling_cost
    } else if probe == first_allocation {
      kept_cost <= cost
    } else {
      4 * kept_cost <= quarters
    }

    expect predictor.should_keep("site", probe) == (is_allowed and is_cheap)
    expect price == 0 or kept_cost <= cost or not predictor.should_keep("site", probe)

    trimmed = if probe > first_allocation and keeps_first { first_allocation } else { 0 }
    expect predictor.capacity_to_keep("site", probe)
      == if is_allowed and is_cheap and kept_cost <= first_cost { probe } else { trimmed }
  }
}

test "the model agrees for any settings and lengths" (
  settings: Settings,
  lengths: [Length],
  probes: [Length],
) {
  expect_agreement(settings, lengths, probes)
}

test "the model agrees for any kept buffers" (
  settings: Settings,
  jobs: [(Length, Length?)],
  probes: [Length],
) {
  expect_agreement(settings, jobs.map(job => job.0), probes, jobs.map(job => job.1))
}

test "the model agrees on every small histogram, where many sequences tie" {
  costs = Costs { copied: each(0..3), wasted: each(0..3), allocation: each(0, 2) }

  // One huge report puts the site in its plain form.
  var lengths: List<Length> = each([], [1 << 40])
  for class in [0, 1, 2, 4, 6] { lengths += List.filled(each(0..3), Length(class)) }
  expect_agreement(Settings { costs, growth_limit: Int.max_value() }, lengths, [])
}

test "the model agrees on every small histogram, with a tight growth limit" {
  costs = Costs { copied: each(0..3), wasted: each(0..3), allocation: each(0, 3) }
  var lengths = List<Length>()
  for class in [0, 1, 3, 7, 20] { lengths += List.filled(each(0..3), Length(class)) }
  expect_agreement(Settings { costs, growth_limit: each(2, 3) }, lengths, [3, 9])
}

test "the model agrees on long runs of lengths that are spread over many classes" {
  var rng = random.new(each(0..40))
  settings = Settings {
    costs: Costs { copied: rng.below(20), wasted: rng.below(20) },
    half_life: 1 + rng.below(30),
    doubling_start: rng.below(40),
    retention_limit: rng.below(5000),
    growth_limit: 2 + rng.below(2 << rng.below(8)),
  }

  lengths = List.filled_by(300, _ => Length(rng.below(2 << rng.below(13))))
  kept: List<Length?> =
    lengths.reversed().map(length => if length % 4 == 0 { none } else { some(length) })
  for allocation in [0, 1 + rng.below(2 << rng.below(16))] {
    costs = Costs { ..settings.costs, allocation }
    expect_agreement(Settings { ..settings, costs }, lengths, lengths[..30])
    expect_agreement(Settings { ..settings, costs }, lengths, lengths[..30], kept)
  }
}
