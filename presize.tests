import random
import ./tests/helpers { after_two_sizes, even, record_many, usual, with_price }

test "the costs of the advice and of doubling both include their allocations" {
  predictor = after_two_sizes(with_price(500))
  report = predictor.savings("reply")
  expect predictor.steps("reply") == [112, 5120]
  expect report.recommended.allocations == 119 and report.recommended.cost == 80_212
  expect report.doubling.allocations == 560 and report.doubling.cost == 499_720
  expect report.expected_per_buffer == 4402.0
}

test "the largest length can be reported at the highest prices" {
  dear = Settings { costs: Costs { copied: 1_000_000, wasted: 1_000_000 } }
  var predictor = with_price(1_000_000_000, dear)
  predictor.record("huge", Int.max_value())
  report = predictor.savings("huge")
  expect report.recommended == report.doubling and report.doubling.allocations == 61
  expect report.doubling.cost == 9_223_372_036_854_836_800_000_000
}

test "a site with no reports has saved nothing" {
  report = Predictor.new(even).savings("new")
  expect report.buffers == 0 and report.saved() == 0 and report.expected_per_buffer == 0.0
  expect report.fraction() is none
}

test "savings count exact lengths, and the first buffer had to double" {
  var predictor = Predictor.new(Settings { costs: Costs { copied: 2, wasted: 5 } })
  record_many(edit predictor, "row", 100, 3)
  report = predictor.savings("row")
  expect report.buffers == 3
  expect report.doubling
    == Usage { copied: 3 * 120, wasted: 3 * 28, cost: 3 * 380, allocations: 3 * 5 }
  expect report.recommended
    == Usage { copied: 120, wasted: 28 + 2 * 12, cost: 380 + 2 * 60, allocations: 5 + 2 }
  expect report.saved() == 640 and report.fraction() == 640.0 / 1140.0
  expect report.expected_per_buffer == 320.0
}

test "allocations are counted even when they're free" {
  predictor = after_two_sizes(Predictor.new(usual))
  report = predictor.savings("reply")
  expect report.recommended.allocations == 119 and report.doubling.allocations == 560
  expect report.saved() == 199_008
}

test "a kept buffer only allocates when it grows, and doubling's is always new" {
  var predictor = with_price(500)
  predictor.record("page", 1000)
  for _ in 0..2 { predictor.record_kept("page", 1000, started_with: 1024) }
  early = predictor.savings("page")
  expect early.recommended.allocations == 8 and early.doubling.allocations == 24
  expect early.saved() == 12_064

  predictor.record_kept("page", 1500, started_with: 1024)
  report = predictor.savings("page")
  expect report.buffers == 4 and report.kept == 3
  expect report.recommended == Usage { copied: 2040, wasted: 620, allocations: 9, cost: 9200 }
  expect report.doubling == Usage { copied: 5088, wasted: 620, allocations: 33, cost: 27_296 }

  for length in [Length(1000), 1000, 1000, 1500] { predictor.record("all new", length) }
  expect predictor.steps("page") == [1536] and predictor.steps("all new") == [1536]
}

test "a site's first report can be of a kept buffer" {
  var predictor = with_price(500)
  predictor.record_kept("row", 100, started_with: 40)
  report = predictor.savings("row")
  expect predictor.site_names() == ["row"] and predictor.steps("row") == [112]
  expect report.recommended == Usage { copied: 104, wasted: 28, allocations: 2, cost: 1236 }
  expect report.saved() == 1532 and report.kept == 1
}

test "a kept buffer can have the largest capacity" {
  var predictor = with_price(500)
  predictor.record("row", 100)
  for _ in 0..2 {
    predictor.record_kept("row", 100, started_with: Int.max_value())
  }

  usage = predictor.savings("row").recommended
  expect usage.wasted == 18_446_744_073_709_551_442 and usage.allocations == 5
  expect predictor.steps("row") == [112]
}

test "a kept buffer with no capacity allocates nothing until its first element" {
  var predictor = with_price(500)
  predictor.record_kept("row", 0, started_with: 0)
  expect predictor.savings("row").recommended == Usage {}
  predictor.record_kept("row", 1, started_with: 0)
  expect predictor.savings("row").recommended == Usage { allocations: 1, cost: 500 }
}

// Runs some jobs through one pooled buffer, and returns the capacity that it ends at. After each,
// `keep` is given the job's length and the buffer's capacity, and returns the capacity to keep it
// at.
fn run_pooled(
  edit predictor: Predictor,
  lengths: [Length],
  keep: fn(Predictor, Length, Length) -> Length,
) -> Length {
  var spare: Length = 0
  for length in lengths {
    var capacity = if spare > 0 { spare } else { predictor.initial_capacity("site") }
    while capacity < length { capacity = predictor.next_capacity("site", capacity + 1) }
    if spare > 0 {
      predictor.record_kept("site", length, spare)
    } else {
      predictor.record("site", length)
    }

    spare = keep(predictor, length, capacity)
  }

  spare
}

// Returns what they really use at a price of 500, if `adviser` says which buffers to keep and none
// is trimmed.
fn usage_of_keeping(lengths: [Length], take adviser: Predictor) -> Usage {
  var predictor = with_price(500)
  _ = run_pooled(edit predictor, lengths, (_, length, capacity) => {
    adviser.record("site", length)
    if adviser.should_keep("site", capacity) { capacity } else { 0 }
  })

  predictor.savings("site").recommended
}

// Runs them as README.md's example does, and returns the buffer's last capacity and the savings.
fn after_trimming(take predictor: Predictor, lengths: [Length]) -> (Length, Savings) {
  spare = run_pooled(
    edit predictor,
    lengths,
    (latest, _, capacity) => latest.capacity_to_keep("site", capacity),
  )
  (spare, predictor.savings("site"))
}

fn lengths_around_1100() -> List<Length> {
  var rng = random.new(1)
  List.filled_by(
    5000,
    _ => Length((1100.0 * (0.3 * rng.normal()).exp()).to_int_clamped(0, 100_000)),
  )
}

test "keeping pays once allocations have a price, and the savings show when it doesn't" {
  lengths = lengths_around_1100()
  never_keeping = usage_of_keeping(lengths, Predictor.new(Settings { ..usual, retention_limit: 0 }))
  expect usage_of_keeping(lengths, with_price(500)).cost < never_keeping.cost
  expect usage_of_keeping(lengths, Predictor.new(usual)).cost > never_keeping.cost
}

test "one pooled buffer serves every job, if it's trimmed after the large ones" {
  lengths = List.filled_by(100, n => Length(if n % 10 == 9 { 5000 } else { 100 }))
  (_, report) = after_trimming(with_price(500), lengths)
  expect report.buffers == 100 and report.kept == 99
  expect report.recommended.allocations == 20 and report.recommended.cost == 30_712
  expect report.saved() == 469_008
}

test "a buffer that grew for one large job doesn't stay large" {
  (spare, report) = after_trimming(with_price(500), [Length(128)] + List.filled(5000, Length(16)))
  expect spare == 16 and report.kept == 5000
  expect report.recommended.allocations == 5 and report.recommended.cost == 3300
}

test "a buffer that grew for one large job doesn't stay large, even when allocations are free" {
  lengths = [Length(2000)] + List.filled(5000, Length(1024))
  (spare, report) = after_trimming(Predictor.new(usual), lengths)
  expect spare == 1024
  expect report.recommended.allocations == 9 and report.recommended.cost == 7200
}

test "a pooled buffer is kept, though a third of its jobs are empty" {
  lengths = List.filled_by(3000, n => Length(if n % 3 == 0 { 0 } else { 300 }))
  (spare, report) = after_trimming(with_price(500), lengths)
  expect spare == 320 and report.kept == 2998
  expect report.recommended.allocations == 11 and report.recommended.cost == 366_402
}

test "one empty job in 200 doesn't stop a large buffer from being kept" {
  lengths = List.filled_by(5000, n => Length(if n % 200 == 0 { 0 } else { 60_000 }))
  (_, report) = after_trimming(with_price(500), lengths)
  expect report.kept == 4788 and report.recommended.allocations == 228
}

test "a retention limit that isn't a size class keeps nothing for jobs just under it" {
  (retention_limit, kept, allocations, cost) =
    each((1000, 0, 1007, 629_532), (1024, 999, 8, 130_032))
  predictor = with_price(500, Settings { ..usual, retention_limit })
  (_, report) = after_trimming(predictor, List.filled(1000, Length(900)))
  expect report.kept == kept
  expect report.recommended.allocations == allocations and report.recommended.cost == cost
}

test "trimming nearly halves the allocations, for lengths around 1,100" {
  lengths = lengths_around_1100()
  trimming = after_trimming(with_price(500), lengths).1.recommended
  freeing = usage_of_keeping(lengths, with_price(500))
  expect 100 * trimming.allocations < 60 * freeing.allocations and trimming.cost < freeing.cost
}

test "trimming can cost more than keeping, where lengths keep rising" {
  lengths = List.filled_by(100, n => Length(100 + 10 * n))
  trimming = after_trimming(with_price(500), lengths).1.recommended
  expect trimming.cost > usage_of_keeping(lengths, with_price(500)).cost
}

test "advice that turned out badly is reported as a loss" {
  // With a limit of 64, buffers have to start at 16 to reach 1,024 in one step.
  (growth_limit, expected) = each((128, 504.0), (64, 496.0))
  var predictor = Predictor.new(Settings { ..even, growth_limit })
  predictor.record("row", 1024)
  predictor.record("row", 8)
  expect predictor.savings("row").saved() == -1016
  expect predictor.savings("row").expected_per_buffer == expected
}

test "jobs that overlap are priced by advice that they weren't given" {
  var predictor = with_price(500), allocations = 0
  for _ in 0..8 {
    var capacity = predictor.initial_capacity("site")
    allocations += 1
    while capacity < 1000 {
      capacity = predictor.next_capacity("site", capacity + 1)
      allocations += 1
    }
  }

  record_many(edit predictor, "site", 1000, 8)
  report = predictor.savings("site")
  expect allocations == 64 and report.doubling.allocations == 64
  expect report.recommended.allocations == 15 and report.fraction()?.to_fixed(2) == "0.80"
}

test "savings are exact beyond the range of an Int" {
  var predictor = Predictor.new(Settings { costs: Costs { copied: 1_000_000, wasted: 1 } })
  record_many(edit predictor, "huge", Int.max_value(), 4)
  expect predictor.savings("huge").saved() == (i128(Int.max_value()) - 7) * 3_000_000
}

test "a predictor answers as a Map of plain sites does" (steps: [(u8, u16)]) {
  // The names are short, long and in between, and some differ in only one byte.
  names = List.filled_by(12, n => "{"x".repeat(n / 2 * 5)}{n % 2}{"y".repeat(n / 2 * 5)}")
  var predictor = Predictor.new(even), sites = Map<Text, Site>()
  for (choice, length) in steps {
    (name, asked) = (names[choice % 12], names[length % 12])
    if choice >= 240 {
      predictor.forget(name)
      _ = sites.swap_remove(name)
    } else {
      predictor.record(name, length)
      sites.get_or_insert(name, Site.new(even)).record(length)
    }

    for site in [name, asked] {
      plain = copy sites.get(site) else Site.new(even)
      expect predictor.steps(site) == plain.plan.steps
        and predictor.savings(site) == plain.savings()
      expect predictor.should_keep(site, length) == plain.should_keep(length)
    }
  }

  expect predictor.site_names() == sites.keys().sorted()
}

test "a pooled buffer and its savings outlast a huge job that fades" {
  lengths = List.filled_by(30, n => Length(if n == 4 { 1 << 40 } else { 100 }))
  var predictor = with_price(500, Settings { ..usual, half_life: 2 })
  spare = run_pooled(
    edit predictor,
    lengths,
    (latest, _, capacity) => latest.capacity_to_keep("site", capacity),
  )

  report = predictor.savings("site")
  expect predictor.steps("site") == [112] and spare == 112
  expect report.buffers == 30 and report.kept == 29
  expect report.recommended.allocations == 39 and report.recommended.cost == 4_672_924_437_928
  expect report.doubling.allocations == 183 and report.doubling.cost == 2_199_023_354_808
}
