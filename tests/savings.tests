// What `savings` counts and charges.

import presize { Costs, Length, Predictor, Settings, Usage }
import ./helpers { after_two_sizes, even, record_many, usual, with_price }

test "a site with no reports has saved nothing" {
  report = Predictor.new(even).savings("new")
  expect report.buffers == 0 and report.saved() == 0 and report.expected_per_buffer == 0.0
  expect report.fraction() is none
}

test "savings count exact lengths, and the first buffer had to double" {
  var predictor = Predictor.new(Settings { costs: Costs { copied: 2, wasted: 5 } })
  record_many(edit predictor, "row", 100, 3)
  report = predictor.savings("row")
  expect report.buffers == 3
  expect report.doubling
    == Usage { copied: 3 * 120, wasted: 3 * 28, cost: 3 * 380, allocations: 3 * 5 }
  expect report.recommended
    == Usage { copied: 120, wasted: 28 + 2 * 12, cost: 380 + 2 * 60, allocations: 5 + 2 }
  expect report.saved() == 640 and report.fraction() == 640.0 / 1140.0
  expect report.expected_per_buffer == 320.0
}

test "allocations are counted even when they're free" {
  predictor = after_two_sizes(Predictor.new(usual))
  report = predictor.savings("reply")
  expect report.recommended.allocations == 119 and report.doubling.allocations == 560
  expect report.saved() == 199_008
}

test "a kept buffer only allocates when it grows, and doubling's is always new" {
  var predictor = with_price(500)
  predictor.record("page", 1000)
  for _ in 0..2 { predictor.record_kept("page", 1000, started_with: 1024) }
  early = predictor.savings("page")
  expect early.recommended.allocations == 8 and early.doubling.allocations == 24
  expect early.saved() == 12_064

  predictor.record_kept("page", 1500, started_with: 1024)
  report = predictor.savings("page")
  expect report.buffers == 4 and report.kept == 3
  expect report.recommended == Usage { copied: 2040, wasted: 620, allocations: 9, cost: 9200 }
  expect report.doubling == Usage { copied: 5088, wasted: 620, allocations: 33, cost: 27_296 }

  for length in [Length(1000), 1000, 1000, 1500] { predictor.record("all new", length) }
  expect predictor.steps("page") == [1536] and predictor.steps("all new") == [1536]
}

test "a site's first report can be of a kept buffer" {
  var predictor = with_price(500)
  predictor.record_kept("row", 100, started_with: 40)
  report = predictor.savings("row")
  expect predictor.site_names() == ["row"] and predictor.steps("row") == [112]
  expect report.recommended == Usage { copied: 104, wasted: 28, allocations: 2, cost: 1236 }
  expect report.saved() == 1532 and report.kept == 1
}

test "a kept buffer can have the largest capacity" {
  var predictor = with_price(500)
  predictor.record("row", 100)
  for _ in 0..2 {
    predictor.record_kept("row", 100, started_with: Int.max_value())
  }

  usage = predictor.savings("row").recommended
  expect usage.wasted == 18_446_744_073_709_551_442 and usage.allocations == 5
  expect predictor.steps("row") == [112]
}

test "a kept buffer with no capacity allocates nothing until its first element" {
  var predictor = with_price(500)
  predictor.record_kept("row", 0, started_with: 0)
  expect predictor.savings("row").recommended == Usage {}
  predictor.record_kept("row", 1, started_with: 0)
  expect predictor.savings("row").recommended == Usage { allocations: 1, cost: 500 }
}

test "advice that turned out badly is reported as a loss" {
  // With a limit of 64, buffers have to start at 16 to reach 1,024 in one step.
  (growth_limit, expected) = each((128, 504.0), (64, 496.0))
  var predictor = Predictor.new(Settings { ..even, growth_limit })
  predictor.record("row", 1024)
  predictor.record("row", 8)
  expect predictor.savings("row").saved() == -1016
  expect predictor.savings("row").expected_per_buffer == expected
}

test "jobs that overlap are priced by advice that they weren't given" {
  var predictor = with_price(500), allocations = 0
  for _ in 0..8 {
    var capacity = predictor.initial_capacity("site")
    allocations += 1
    while capacity < 1000 {
      capacity = predictor.next_capacity("site", capacity + 1)
      allocations += 1
    }
  }

  record_many(edit predictor, "site", 1000, 8)
  report = predictor.savings("site")
  expect allocations == 64 and report.doubling.allocations == 64
  expect report.recommended.allocations == 15 and report.fraction()?.to_fixed(2) == "0.80"
}

test "savings are exact beyond the range of an Int" {
  var predictor = Predictor.new(Settings { costs: Costs { copied: 1_000_000, wasted: 1 } })
  record_many(edit predictor, "huge", Int.max_value(), 4)
  expect predictor.savings("huge").saved() == (i128(Int.max_value()) - 7) * 3_000_000
}

test "the costs of the advice and of doubling both include their allocations" {
  predictor = after_two_sizes(with_price(500))
  report = predictor.savings("reply")
  expect predictor.steps("reply") == [112, 5120]
  expect report.recommended.allocations == 119 and report.recommended.cost == 80_212
  expect report.doubling.allocations == 560 and report.doubling.cost == 499_720
  expect report.expected_per_buffer == 4402.0
}

test "the largest length can be reported at the highest prices" {
  dear = Settings { costs: Costs { copied: 1_000_000, wasted: 1_000_000 } }
  var predictor = with_price(1_000_000_000, dear)
  predictor.record("huge", Int.max_value())
  report = predictor.savings("huge")
  expect report.recommended == report.doubling and report.doubling.allocations == 61
  expect report.doubling.cost == 9_223_372_036_854_836_800_000_000
}
