import random
import sim
import tasks
import ./tests/helpers {
  after_an_empty_buffer, after_two_empty_buffers, after_two_sizes, capacities_to_keep, even,
  kept_range, record_many, usual, with_price,
}

test "the costs of the advice and of doubling both include their allocations" {
  predictor = after_two_sizes(with_price(500))
  report = predictor.savings("reply")
  expect predictor.steps("reply") == [112, 5120]
  expect report.recommended.allocations == 119 and report.recommended.cost == 80_212
  expect report.doubling.allocations == 560 and report.doubling.cost == 499_720
  expect report.expected_per_buffer == 4402.0
}

test "the largest length can be reported at the highest prices" {
  dear = Settings { costs: Costs { copied: 1_000_000, wasted: 1_000_000 } }
  var predictor = with_price(1_000_000_000, dear)
  predictor.record("huge", Int.max_value())
  report = predictor.savings("huge")
  expect report.recommended == report.doubling and report.doubling.allocations == 61
  expect report.doubling.cost == 9_223_372_036_854_836_800_000_000
}

test "a buffer is kept from the size of a new one, until it wastes more than doubling costs" {
  var predictor = Predictor.new(even)
  predictor.record("page", 1024)

  // Doubling copies 8 + 16 + ... + 512 = 1016 elements.
  kept = [0, 1023, 1024, 2040, 2041].filter(capacity => predictor.should_keep("page", capacity))
  expect kept == [1024, 2040]
}

test "dearer copies make larger buffers worth keeping" {
  var predictor = Predictor.new(Settings { costs: Costs { copied: 10, wasted: 1 } })
  predictor.record("page", 1024)
  expect predictor.should_keep("page", 11_184) and not predictor.should_keep("page", 11_185)
}

test "a buffer that grew for one large job isn't kept" {
  var predictor = Predictor.new(even)
  record_many(edit predictor, "reply", 100, 99)
  predictor.record("reply", 50_000)
  expect not predictor.should_keep("reply", predictor.next_capacity("reply", 50_000))
}

test "a buffer above the retention limit isn't kept, even if it's the ideal size" {
  limit = each(1023, 1024)
  var predictor = Predictor.new(Settings { ..even, retention_limit: limit })
  predictor.record("page", 1024)
  expect predictor.should_keep("page", 1024) == (limit == 1024)
}

test "a site with no reports keeps anything from its starting size to the limit" {
  predictor = Predictor.new(even)
  kept = [7, 8, 65_536, 65_537].filter(capacity => predictor.should_keep("new", capacity))
  expect kept == [8, 65_536]
}

test "a buffer with no capacity isn't kept, even where buffers stay empty" {
  var predictor = Predictor.new(even)
  predictor.record("errors", 0)
  expect predictor.initial_capacity("errors") == 0
  expect not predictor.should_keep("errors", 0)
}

test "a buffer is kept until it wastes more than a quarter of an allocation's price" {
  (price, retention_limit, most) =
    each((500, 65_536, 1149), (500, 1100, 1100), (1, 65_536, 1024), (0, 65_536, 3056))
  var predictor = with_price(price, Settings { ..usual, retention_limit })
  record_many(edit predictor, "page", 1024, 10)
  expect kept_range(predictor, "page") == (1024, most)
}

test "a kept buffer pays for growing, as a new one does" {
  expect kept_range(after_two_sizes(with_price(500)), "reply") == (112, 225)
  expect kept_range(after_two_sizes(Predictor.new(usual)), "reply") == (112, 2068)
}

test "keeping spares an empty buffer nothing, if a new one would wait for its first element" {
  expect kept_range(after_an_empty_buffer(with_price(500)), "errors") == (112, 177)
}

test "the quarter of an allocation's price that a kept buffer may waste isn't rounded" {
  // The site ends up with a weight of 511, and a capacity of 4 wastes 1 for each.
  (price, is_kept) = each((3, false), (4, true), (7, true))
  var predictor = with_price(price, Settings { ..usual, half_life: 1 })
  record_many(edit predictor, "row", 3, 20)
  expect predictor.should_keep("row", 4) == is_kept and not predictor.should_keep("row", 5)
}

test "a site with no reports keeps the same buffers at any allocation price" {
  expect kept_range(with_price(each(0, 1, 500, 1_000_000_000)), "new") == (8, 65_536)
}

test "a buffer is trimmed to the first allocation, even if it's worth keeping as it is" {
  predictor = after_two_sizes(with_price(500))
  expect capacities_to_keep(predictor, "reply", [0, 111, 112, 113, 225]) == [0, 0, 112, 112, 112]
  expect predictor.should_keep("reply", 113) and predictor.should_keep("reply", 225)
  expect capacities_to_keep(predictor, "reply", [226, 5120, Int.max_value()]) == [112, 112, 112]
  expect not predictor.should_keep("reply", 226) and not predictor.should_keep("reply", 5120)
}

test "a buffer is trimmed even when allocations are free" {
  predictor = after_two_sizes(Predictor.new(usual))
  expect capacities_to_keep(predictor, "reply", [111, 226, 2068, 2069]) == [0, 112, 112, 112]
}

test "a buffer that ties with the first allocation keeps its own capacity, within the limit" {
  var predictor = with_price(each(0, 500), Settings { costs: Costs { copied: 2, wasted: 0 } })
  record_many(edit predictor, "row", 100, 10)
  expect capacities_to_keep(predictor, "row", [111, 5000, 65_536, 65_537]) == [0, 5000, 65_536, 112]
}

test "a buffer is trimmed to the second step, if the first is 0" {
  predictor = after_an_empty_buffer(with_price(500))
  expect capacities_to_keep(predictor, "errors", [0, 1, 111, 112, 177, 178])
    == [0, 0, 0, 112, 112, 112]
}

test "a site with no reports only trims above the retention limit, and isn't created" {
  predictor = with_price(500)
  expect capacities_to_keep(predictor, "new", [7, 8, 5000, 65_536, 65_537])
    == [0, 8, 5000, 65_536, 8]
  expect predictor.site_names() == []
}

test "a negative capacity can't be trimmed" {
  capacity = each(-1, Int.min_value())
  sim.allow_panics(1)
  expect tasks.isolated(
    () => with_price(500).capacity_to_keep("new", capacity)
  ) fails tasks.StopReport { .. }
}

test "trimming follows the latest advice" {
  var predictor = with_price(500)
  record_many(edit predictor, "reply", 100, 10)
  expect predictor.capacity_to_keep("reply", 5120) == 112
  record_many(edit predictor, "reply", 1000, 90)
  expect capacities_to_keep(predictor, "reply", [5120, 112]) == [1024, 0]
}

test "a buffer is freed, if the first allocation is above the retention limit" {
  (retention_limit, expected) = each((1024, 1024), (1023, 0), (0, 0))
  var predictor = with_price(each(0, 500), Settings { ..usual, retention_limit })
  predictor.record("page", 1024)
  expect predictor.capacity_to_keep("page", each(1024, 1025, Int.max_value())) == expected
}

test "a buffer is freed, if it would cost more than a new one even when trimmed" {
  // Keeping 1,024 would waste 9 * 1,024 to spare one allocation.
  var predictor = with_price(each(0, 500))
  record_many(edit predictor, "errors", 0, 9)
  predictor.record("errors", 1000)
  expect predictor.steps("errors") == [0, 1024]
  expect capacities_to_keep(predictor, "errors", [1024, 1025, 5120]) == [0, 0, 0]
}

test "a buffer of the first allocation's size is compared with a new one at the full price" {
  // Keeping 112 wastes 2 * 112 on the empty buffers, to spare the other one an allocation.
  (price, retention_limit, is_kept) = each(
    (500, 65_536, true),
    (224, 65_536, true),
    (223, 65_536, false),
    (500, 112, true),
    (500, 111, false),
  )
  predictor = after_two_empty_buffers(with_price(price, Settings { ..usual, retention_limit }))
  expect predictor.steps("errors") == [0, 112]
  for capacity in [Length(111), 112, 113, 5120] {
    expect predictor.should_keep("errors", capacity) == (is_kept and capacity == 112)
    expect predictor.capacity_to_keep("errors", capacity)
      == if is_kept and capacity >= 112 { 112 } else { 0 }
  }
}

test "a buffer above the first allocation is compared with a new one at a quarter of the price" {
  // Keeping 113 wastes 2 * 113 + 1, which is a quarter of 908.
  (price, most) = each((895, 112), (896, 112), (907, 112), (908, 113))
  predictor = after_two_empty_buffers(with_price(price))
  expect kept_range(predictor, "errors") == (112, most)
  expect capacities_to_keep(predictor, "errors", [112, 113, 5120]) == [112, 112, 112]
}

test "where every buffer stays empty, the first allocation is 1" {
  (price, expected) = each((0, 1), (500, 0))
  var predictor = with_price(price)
  predictor.record("errors", 0)
  expect predictor.capacity_to_keep("errors", 5120) == expected
}

test "a site with no reports has saved nothing" {
  report = Predictor.new(even).savings("new")
  expect report.buffers == 0 and report.saved() == 0 and report.expected_per_buffer == 0.0
  expect report.fraction() is none
}

test "savings count exact lengths, and the first buffer had to double" {
  var predictor = Predictor.new(Settings { costs: Costs { copied: 2, wasted: 5 } })
  record_many(edit predictor, "row", 100, 3)
  report = predictor.savings("row")
  expect report.buffers == 3
  expect report.doubling
    == Usage { copied: 3 * 120, wasted: 3 * 28, cost: 3 * 380, allocations: 3 * 5 }
  expect report.recommended
    == Usage { copied: 120, wasted: 28 + 2 * 12, cost: 380 + 2 * 60, allocations: 5 + 2 }
  expect report.saved() == 640 and report.fraction() == 640.0 / 1140.0
  expect report.expected_per_buffer == 320.0
}

test "allocations are counted even when they're free" {
  predictor = after_two_sizes(Predictor.new(usual))
  report = predictor.savings("reply")
  expect report.recommended.allocations == 119 and report.doubling.allocations == 560
  expect report.saved() == 199_008
}

test "a kept buffer only allocates when it grows, and doubling's is always new" {
  var predictor = with_price(500)
  predictor.record("page", 1000)
  for _ in 0..2 { predictor.record_kept("page", 1000, started_with: 1024) }
  early = predictor.savings("page")
  expect early.recommended.allocations == 8 and early.doubling.allocations == 24
  expect early.saved() == 12_064

  predictor.record_kept("page", 1500, started_with: 1024)
  report = predictor.savings("page")
  expect report.buffers == 4 and report.kept == 3
  expect report.recommended == Usage { copied: 2040, wasted: 620, allocations: 9, cost: 9200 }
  expect report.doubling == Usage { copied: 5088, wasted: 620, allocations: 33, cost: 27_296 }

  for length in [Length(1000), 1000, 1000, 1500] { predictor.record("all new", length) }
  expect predictor.steps("page") == [1536] and predictor.steps("all new") == [1536]
}

test "a site's first report can be of a kept buffer" {
  var predictor = with_price(500)
  predictor.record_kept("row", 100, started_with: 40)
  report = predictor.savings("row")
  expect predictor.site_names() == ["row"] and predictor.steps("row") == [112]
  expect report.recommended == Usage { copied: 104, wasted: 28, allocations: 2, cost: 1236 }
  expect report.saved() == 1532 and report.kept == 1
}

test "a kept buffer can have the largest capacity" {
  var predictor = with_price(500)
  predictor.record("row", 100)
  for _ in 0..2 {
    predictor.record_kept("row", 100, started_with: Int.max_value())
  }

  usage = predictor.savings("row").recommended
  expect usage.wasted == 18_446_744_073_709_551_442 and usage.allocations == 5
  expect predictor.steps("row") == [112]
}

test "a kept buffer with no capacity allocates nothing until its first element" {
  var predictor = with_price(500)
  predictor.record_kept("row", 0, started_with: 0)
  expect predictor.savings("row").recommended == Usage {}
  predictor.record_kept("row", 1, started_with: 0)
  expect predictor.savings("row").recommended == Usage { allocations: 1, cost: 500 }
}

// Runs some jobs through one pooled buffer, and returns the capacity that it ends at. After each,
// `keep` is given the job's length and the buffer's capacity, and returns the capacity to keep it
// at.
fn run_pooled(
  edit predictor: Predictor,
  lengths: [Length],
  keep: fn(Predictor, Length, Length) -> Length,
) -> Length {
  var spare: Length = 0
  for length in lengths {
    var capacity = if spare > 0 { spare } else { predictor.initial_capacity("site") }
    while capacity < length { capacity = predictor.next_capacity("site", capacity + 1) }
    if spare > 0 {
      predictor.record_kept("site", length, spare)
    } else {
      predictor.record("site", length)
    }

    spare = keep(predictor, length, capacity)
  }

  spare
}

// Returns what they really use at a price of 500, if `adviser` says which buffers to keep and none
// is trimmed.
fn usage_of_keeping(lengths: [Length], take adviser: Predictor) -> Usage {
  var predictor = with_price(500)
  _ = run_pooled(edit predictor, lengths, (_, length, capacity) => {
    adviser.record("site", length)
    if adviser.should_keep("site", capacity) { capacity } else { 0 }
  })

  predictor.savings("site").recommended
}

// Runs them as README.md's example does, and returns the buffer's last capacity and the savings.
fn after_trimming(take predictor: Predictor, lengths: [Length]) -> (Length, Savings) {
  spare = run_pooled(
    edit predictor,
    lengths,
    (latest, _, capacity) => latest.capacity_to_keep("site", capacity),
  )
  (spare, predictor.savings("site"))
}

fn lengths_around_1100() -> List<Length> {
  var rng = random.new(1)
  List.filled_by(
    5000,
    _ => Length((1100.0 * (0.3 * rng.normal()).exp()).to_int_clamped(0, 100_000)),
  )
}

test "keeping pays once allocations have a price, and the savings show when it doesn't" {
  lengths = lengths_around_1100()
  never_keeping = usage_of_keeping(lengths, Predictor.new(Settings { ..usual, retention_limit: 0 }))
  expect usage_of_keeping(lengths, with_price(500)).cost < never_keeping.cost
  expect usage_of_keeping(lengths, Predictor.new(usual)).cost > never_keeping.cost
}

test "one pooled buffer serves every job, if it's trimmed after the large ones" {
  lengths = List.filled_by(100, n => Length(if n % 10 == 9 { 5000 } else { 100 }))
  (_, report) = after_trimming(with_price(500), lengths)
  expect report.buffers == 100 and report.kept == 99
  expect report.recommended.allocations == 20 and report.recommended.cost == 30_712
  expect report.saved() == 469_008
}

test "a buffer that grew for one large job doesn't stay large" {
  (spare, report) = after_trimming(with_price(500), [Length(128)] + List.filled(5000, Length(16)))
  expect spare == 16 and report.kept == 5000
  expect report.recommended.allocations == 5 and report.recommended.cost == 3300
}

test "a buffer that grew for one large job doesn't stay large, even when allocations are free" {
  lengths = [Length(2000)] + List.filled(5000, Length(1024))
  (spare, report) = after_trimming(Predictor.new(usual), lengths)
  expect spare == 1024
  expect report.recommended.allocations == 9 and report.recommended.cost == 7200
}

test "a pooled buffer is kept, though a third of its jobs are empty" {
  lengths = List.filled_by(3000, n => Length(if n % 3 == 0 { 0 } else { 300 }))
  (spare, report) = after_trimming(with_price(500), lengths)
  expect spare == 320 and report.kept == 2998
  expect report.recommended.allocations == 11 and report.recommended.cost == 366_402
}

test "one empty job in 200 doesn't stop a large buffer from being kept" {
  lengths = List.filled_by(5000, n => Length(if n % 200 == 0 { 0 } else { 60_000 }))
  (_, report) = after_trimming(with_price(500), lengths)
  expect report.kept == 4788 and report.recommended.allocations == 228
}

test "a retention limit that isn't a size class keeps nothing for jobs just under it" {
  (retention_limit, kept, allocations, cost) =
    each((1000, 0, 1007, 629_532), (1024, 999, 8, 130_032))
  predictor = with_price(500, Settings { ..usual, retention_limit })
  (_, report) = after_trimming(predictor, List.filled(1000, Length(900)))
  expect report.kept == kept
  expect report.recommended.allocations == allocations and report.recommended.cost == cost
}

test "trimming nearly halves the allocations, for lengths around 1,100" {
  lengths = lengths_around_1100()
  trimming = after_trimming(with_price(500), lengths).1.recommended
  freeing = usage_of_keeping(lengths, with_price(500))
  expect 100 * trimming.allocations < 60 * freeing.allocations and trimming.cost < freeing.cost
}

test "trimming can cost more than keeping, where lengths keep rising" {
  lengths = List.filled_by(100, n => Length(100 + 10 * n))
  trimming = after_trimming(with_price(500), lengths).1.recommended
  expect trimming.cost > usage_of_keeping(lengths, with_price(500)).cost
}

test "advice that turned out badly is reported as a loss" {
  // With a limit of 64, buffers have to start at 16 to reach 1,024 in one step.
  (growth_limit, expected) = each((128, 504.0), (64, 496.0))
  var predictor = Predictor.new(Settings { ..even, growth_limit })
  predictor.record("row", 1024)
  predictor.record("row", 8)
  expect predictor.savings("row").saved() == -1016
  expect predictor.savings("row").expected_per_buffer == expected
}

test "jobs that overlap are priced by advice that they weren't given" {
  var predictor = with_price(500), allocations = 0
  for _ in 0..8 {
    var capacity = predictor.initial_capacity("site")
    allocations += 1
    while capacity < 1000 {
      capacity = predictor.next_capacity("site", capacity + 1)
      allocations += 1
    }
  }

  record_many(edit predictor, "site", 1000, 8)
  report = predictor.savings("site")
  expect allocations == 64 and report.doubling.allocations == 64
  expect report.recommended.allocations == 15 and report.fraction()?.to_fixed(2) == "0.80"
}

test "savings are exact beyond the range of an Int" {
  var predictor = Predictor.new(Settings { costs: Costs { copied: 1_000_000, wasted: 1 } })
  record_many(edit predictor, "huge", Int.max_value(), 4)
  expect predictor.savings("huge").saved() == (i128(Int.max_value()) - 7) * 3_000_000
}

test "a predictor answers as a Map of plain sites does" (steps: [(u8, u16)]) {
  // The names are short, long and in between, and some differ in only one byte.
  names = List.filled_by(12, n => "{"x".repeat(n / 2 * 5)}{n % 2}{"y".repeat(n / 2 * 5)}")
  var predictor = Predictor.new(even), sites = Map<Text, Site>()
  for (choice, length) in steps {
    (name, asked) = (names[choice % 12], names[length % 12])
    if choice >= 240 {
      predictor.forget(name)
      _ = sites.swap_remove(name)
    } else {
      predictor.record(name, length)
      sites.get_or_insert(name, Site.new(even)).record(length)
    }

    for site in [name, asked] {
      plain = copy sites.get(site) else Site.new(even)
      expect predictor.steps(site) == plain.plan.steps
        and predictor.savings(site) == plain.savings()
      expect predictor.should_keep(site, length) == plain.should_keep(length)
    }
  }

  expect predictor.site_names() == sites.keys().sorted()
}

test "if doubling starts above the retention limit, nothing is kept until there's a report" {
  var predictor = with_price(500, Settings { ..usual, doubling_start: 100_000 })
  expect predictor.initial_capacity("new") == 114_688
  expect capacities_to_keep(predictor, "new", [8, 65_536, 114_688, Int.max_value()]) == [0, 0, 0, 0]
  predictor.record("new", 100)
  expect predictor.capacity_to_keep("new", 114_688) == 112
}

test "a pooled buffer and its savings outlast a huge job that fades" {
  lengths = List.filled_by(30, n => Length(if n == 4 { 1 << 40 } else { 100 }))
  var predictor = with_price(500, Settings { ..usual, half_life: 2 })
  spare = run_pooled(
    edit predictor,
    lengths,
    (latest, _, capacity) => latest.capacity_to_keep("site", capacity),
  )

  report = predictor.savings("site")
  expect predictor.steps("site") == [112] and spare == 112
  expect report.buffers == 30 and report.kept == 29
  expect report.recommended.allocations == 39 and report.recommended.cost == 4_672_924_437_928
  expect report.doubling.allocations == 183 and report.doubling.cost == 2_199_023_354_808
}
