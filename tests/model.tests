// Compares the package, as a user sees it, with a slow model that's written from README.md.

import presize { Costs, Length, Predictor, Settings, Usage }
import random

// The model keeps every report and the weight of each class, and works all else out when it's
// asked.
data Model { settings: Settings, lengths: List<Length>, weights: Map<Int, Int> }

fn size_class(length: Int) -> Int {
  var spacing = 1
  while length.ceil_div(spacing) > 8 { spacing *= 2 }
  length.ceil_div(spacing).checked_mul(spacing) else Int.max_value()
}

fn Model.new(settings: Settings, lengths: [Length]) -> Model {
  var weights = Map<Int, Int>()
  for at, length in lengths {
    if at % settings.half_life == 0 {
      for class in weights.keys() { weights[class] = weights[class] / 2 }
    }

    weights.get_or_insert(size_class(length), 0) += 256
  }

  weights.retain((_, weight) => weight > 0)
  Model { settings, lengths, weights }
}

fn Model.largest_class(self) -> Int { @weights.keys().max() else 0 }

type Start = new(Int) | kept(Int)

// Prices one buffer. `grow` is given the length that doesn't fit, and returns the new capacity.
fn Model.usage(self, length: Int, start: Start, grow: fn(Int) -> Int) -> Usage {
  var capacity = match start {
    :new(n) | :kept(n) => n
  }

  var copied: i128 = 0
  var allocations = if start is :new(_) and capacity > 0 { 1 } else { 0 }
  while capacity < length {
    copied += capacity
    allocations += 1
    capacity = grow(capacity + 1)
  }

  wasted: i128 = capacity - length
  costs = @settings.costs
  cost = copied * costs.copied + wasted * costs.wasted + allocations * costs.allocation
  Usage { copied, wasted, allocations, cost }
}

fn sum(a: Usage, b: Usage) -> Usage {
  Usage {
    copied: a.copied + b.copied,
    wasted: a.wasted + b.wasted,
    allocations: a.allocations + b.allocations,
    cost: a.cost + b.cost,
  }
}

fn Model.cost(self, start: Start, grow: fn(Int) -> Int) -> i128 {
  var total: i128 = 0
  for class, weight in @weights { total += @usage(class, start, grow).cost * weight }
  total
}

fn double(needed: Int) -> Int { max(1, (needed - 1).checked_mul(2) else Int.max_value()) }

fn Model.doubling_start(self) -> Int { size_class(@settings.doubling_start) }

fn Model.cost_by_doubling(self) -> i128 { @cost(:new(@doubling_start()), double) }

data Sequence { cost: i128 = 0, steps: List<Length> = [] }

fn classes_up_to(largest: Int) -> List<Int> {
  var classes: List<Int> = [0]
  while classes[classes.size - 1] < largest {
    classes.push(size_class(classes[classes.size - 1] + 1))
  }

  classes
}

// A first allocation comes after nothing, or after 0.
fn is_allowed_step(previous: Int, step: Int, limit: Int) -> Bool {
  previous == 0 or step.ceil_div(previous) <= limit
}

// Tries each of `classes` as the next step from every point, with none of the real search's
// shortcuts. A tie goes to the larger step.
fn Model.cheapest(self, classes: [Int], limit: Int) -> Sequence {
  entries = @weights.entry_list()
  var best = List.filled(classes.size + 1, Sequence {})
  for from in reverse 0..classes.size {
    waiting = entries.filter(entry => entry.key >= classes[from])
    var least = i128.max_value(), choice = from
    for step in from..classes.size {
      if from > 0 and not is_allowed_step(classes[from - 1], classes[step], limit) { break }
      var cost = best[step + 1].cost
      for entry in waiting {
        if classes[step] > 0 { cost += i128(entry.value) * @settings.costs.allocation }
        cost += i128(entry.value)
          * if entry.key <= classes[step] {
            i128(classes[step] - entry.key) * @settings.costs.wasted
          } else {
            i128(classes[step]) * @settings.costs.copied
          }
      }

      if cost <= least { (least, choice) = (cost, step) }
    }

    best[from] = Sequence { cost: least, steps: [Length(classes[choice])] + best[choice + 1].steps }
  }

  best[0]
}

// A predictor that's given the model's reports, one at a time.
data Run {
  predictor: Predictor,
  model: Model,

  // What the model says that those buffers used, and how many of them were kept.
  recommended: Usage = Usage {},
  doubling: Usage = Usage {},
  kept: Int = 0,
}

// If the buffer wasn't new, `kept` is the capacity that it started with.
fn Run.report(edit self, length: Length, kept: Length?) {
  start: Start = if kept is some(capacity) { :kept(capacity) } else { :new(@initial_capacity()) }
  @recommended = sum(@recommended, @model.usage(length, start, n => @next_capacity(n)))
  @doubling = sum(@doubling, @model.usage(length, :new(@model.doubling_start()), double))
  if kept is some(capacity) {
    @predictor.record_kept("site", length, capacity)
    @kept += 1
  } else {
    @predictor.record("site", length)
  }

  @predictor.record("another site", length / 3)
}

fn Run.initial_capacity(self) -> Length { @predictor.initial_capacity("site") }

fn Run.next_capacity(self, needed: Length) -> Length { @predictor.next_capacity("site", needed) }

fn Run.first_allocation(self) -> Length {
  steps = @predictor.steps("site")
  if steps[0] > 0 { steps[0] } else { steps.get(1) else 1 }
}

// What the histogram costs, if its buffers follow the advice.
fn Run.cost_if_new(self) -> i128 {
  @model.cost(:new(@initial_capacity()), n => @next_capacity(n))
}

fn Run.cost_if_kept(self, capacity: Length) -> i128 {
  @model.cost(:kept(capacity), n => @next_capacity(n))
}

fn Run.is_worth_keeping(self, capacity: Length) -> Bool {
  (settings, first_allocation) = (@model.settings, @first_allocation())
  if capacity < first_allocation or capacity > settings.retention_limit { return false }

  (price, kept_cost) = (settings.costs.allocation, @cost_if_kept(capacity))
  if price == 0 { return kept_cost <= @model.cost_by_doubling() }
  if capacity == first_allocation { return kept_cost <= @cost_if_new() }

  // A new buffer's cost in quarters, with only one of those for its first allocation.
  var quarters = 4 * @cost_if_new()
  for class, weight in @model.weights {
    if class > 0 or @initial_capacity() > 0 { quarters -= 3 * price * weight }
  }

  4 * kept_cost <= quarters
}

fn Run.expect_cheapest_steps(self) {
  (steps, cost, limit) = (@predictor.steps("site"), @cost_if_new(), @model.settings.growth_limit)
  cheapest = @model.cheapest(classes_up_to(@model.largest_class()), limit)
  expect cost == cheapest.cost and cost <= @model.cost_by_doubling()
  expect steps
    == if @model.lengths.is_empty() { [Length(@model.doubling_start())] } else { cheapest.steps }

  // The limit leaves the cheapest sequence of the histogram's own classes alone, if it can.
  free = @model.cheapest(@model.weights.keys().sorted(), Int.max_value()).steps
  if every at in 1..free.size { is_allowed_step(free[at - 1], free[at], limit) } {
    expect @model.lengths.is_empty() or steps == free
  }
}

fn Run.expect_no_dearer_than_doubling(self, start: Length) {
  expect @cost_if_new() <= @model.cost(:new(start), double)
}

fn Run.expect_savings(self) {
  report = @predictor.savings("site")
  expect report.buffers == @model.lengths.size and report.kept == @kept
  expect report.recommended == @recommended and report.doubling == @doubling
  if not @model.lengths.is_empty() {
    expect report.expected_per_buffer
      == F64(@model.cost_by_doubling() - @cost_if_new()) / F64(@model.weights.values().sum())
  }
}

fn Run.expect_growth(self, needed: Length) {
  capacity = @next_capacity(needed)
  largest = if @model.lengths.is_empty() { @model.doubling_start() } else { @model.largest_class() }
  expect capacity >= needed and capacity == size_class(capacity)
  expect capacity / 2 < needed or capacity <= largest
  expect capacity <= i128(@model.settings.growth_limit) * needed or capacity == @first_allocation()
}

fn Run.expect_keeping(self, capacity: Length) {
  is_kept = @predictor.should_keep("site", capacity)
  expect is_kept == @is_worth_keeping(capacity)
  if is_kept and @model.settings.costs.allocation > 0 {
    expect @cost_if_kept(capacity) <= @cost_if_new()
  }
}

fn Run.expect_trimming(self, capacity: Length) {
  first_allocation = @first_allocation()
  stays = @is_worth_keeping(capacity) and @cost_if_kept(capacity) <= @cost_if_kept(first_allocation)
  is_trimmed = capacity > first_allocation and @is_worth_keeping(first_allocation)
  expect @predictor.capacity_to_keep("site", capacity)
    == if stays { capacity } else if is_trimmed { first_allocation } else { 0 }
}

// `kept` has the capacity that each of the first few buffers started with, if it wasn't new.
fn expect_agreement(settings: Settings, lengths: [Length], probes: [Length], kept: [Length?] = []) {
  var run = Run { predictor: Predictor.new(settings), model: Model.new(settings, lengths) }
  for at, length in lengths { run.report(length, kept.get(at) else none) }
  run.expect_cheapest_steps()
  run.expect_savings()
  expect run.next_capacity(1) == run.first_allocation()

  // Few probes would hit the first allocation, where the rules for keeping change.
  for probe in probes + [run.first_allocation()] {
    run.expect_no_dearer_than_doubling(probe)
    run.expect_growth(probe)
    run.expect_keeping(probe)
    run.expect_trimming(probe)
  }
}

test "the model agrees for any settings and lengths" (
  settings: Settings,
  lengths: [Length],
  probes: [Length],
) {
  expect_agreement(settings, lengths, probes)
}

test "the model agrees for any kept buffers" (
  settings: Settings,
  jobs: [(Length, Length?)],
  probes: [Length],
) {
  expect_agreement(settings, jobs.map(job => job.0), probes, jobs.map(job => job.1))
}

test "the model agrees on every small histogram, where many sequences tie" {
  costs = Costs { copied: each(0..3), wasted: each(0..3), allocation: each(0, 2) }

  // One huge report puts the site in its plain form.
  var lengths: List<Length> = each([], [1 << 40])
  for class in [0, 1, 2, 4, 6] { lengths += List.filled(each(0..3), Length(class)) }
  expect_agreement(Settings { costs, growth_limit: Int.max_value() }, lengths, [])
}

test "the model agrees on every small histogram, with a tight growth limit" {
  costs = Costs { copied: each(0..3), wasted: each(0..3), allocation: each(0, 3) }
  var lengths = List<Length>()
  for class in [0, 1, 3, 7, 20] { lengths += List.filled(each(0..3), Length(class)) }
  expect_agreement(Settings { costs, growth_limit: each(2, 3) }, lengths, [3, 9])
}

test "the model agrees on long runs of lengths that are spread over many classes" {
  var rng = random.new(each(0..40))
  settings = Settings {
    costs: Costs { copied: rng.below(20), wasted: rng.below(20) },
    half_life: 1 + rng.below(30),
    doubling_start: rng.below(40),
    retention_limit: rng.below(5000),
    growth_limit: 2 + rng.below(2 << rng.below(8)),
  }

  lengths = List.filled_by(300, _ => Length(rng.below(2 << rng.below(13))))
  kept: List<Length?> =
    lengths.reversed().map(length => if length % 4 == 0 { none } else { some(length) })
  for allocation in [0, 1 + rng.below(2 << rng.below(16))] {
    costs = Costs { ..settings.costs, allocation }
    expect_agreement(Settings { ..settings, costs }, lengths, lengths[..30])
    expect_agreement(Settings { ..settings, costs }, lengths, lengths[..30], kept)
  }
}
