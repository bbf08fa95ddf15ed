// The steps that a site is advised to grow through, and what the prices do to them.

import presize { AllocationPrice, Costs, Length, Predictor, Settings }
import sim
import tasks
import ./helpers {
  after_an_empty_buffer, capacities_to_keep, even, record_many, steps_after, usual, with_price,
}

test "a site with no reports doubles" {
  predictor = Predictor.new(even)
  expect predictor.initial_capacity("new") == 8
  expect predictor.next_capacity("new", 9) == 16
  expect predictor.next_capacity("new", 1000) == 1024
  expect predictor.site_names() == []
}

test "doubling starts at a size class" {
  expect Predictor.new(Settings { ..even, doubling_start: 100 }).steps("new") == [112]
}

test "one report is enough to change the advice" {
  var predictor = Predictor.new(even)
  predictor.record("row", 100)
  expect predictor.initial_capacity("row") == 112
  expect predictor.next_capacity("row", 113) == 224
}

test "a site with two sizes starts small, and then jumps" {
  var predictor = Predictor.new(even)
  record_many(edit predictor, "reply", 100, 90)
  record_many(edit predictor, "reply", 5000, 10)
  expect predictor.steps("reply") == [112, 5120]
  expect predictor.next_capacity("reply", 113) == 5120
  expect predictor.next_capacity("reply", 5121) == 10_240
}

test "the advice follows a site whose sizes change" {
  (before, after) = each((5120, 112), (112, 5120))
  var predictor = Predictor.new(even)
  record_many(edit predictor, "reply", before, 1000)
  expect predictor.steps("reply") == [before]
  record_many(edit predictor, "reply", after, 18 * 256)
  expect predictor.steps("reply") == [after]
}

test "the largest length can be reported and asked for" {
  costs = Costs { copied: 1_000_000, wasted: 1_000_000 }
  var predictor = Predictor.new(Settings { costs, growth_limit: Int.max_value() })
  record_many(edit predictor, "huge", 1, 2)
  expect predictor.next_capacity("huge", Int.max_value()) == Int.max_value()
  predictor.record("huge", Int.max_value())
  expect predictor.steps("huge") == [1, Int.max_value()]
}

test "a step is dropped once its allocations cost as much as it saves" {
  expect steps_after(with_price(735), 64, 160) == [64, 160]
  expect steps_after(with_price(736), 64, 160) == [160]
}

test "a first step of 0 isn't an allocation" {
  predictor = after_an_empty_buffer(with_price(500))
  report = predictor.savings("errors")
  expect predictor.steps("errors") == [0, 112]
  expect report.recommended.allocations == 11 and report.doubling.allocations == 16
}

test "an empty buffer is spared its allocation, even if waste is free" {
  free_waste = Settings { costs: Costs { copied: 2, wasted: 0 } }
  expect after_an_empty_buffer(with_price(1, free_waste)).steps("errors") == [0, 112]
  expect after_an_empty_buffer(with_price(0, free_waste)).steps("errors") == [112]
}

test "an allocation's price is refused below 0 and above a billion" {
  price = each(-1, 1_000_000_001)
  expect AllocationPrice.of(price) is none
  sim.allow_panics(1)
  expect tasks.isolated(() => Costs { ..usual.costs, allocation: price }) fails tasks.StopReport {
    ..,
  }
}

test "if doubling starts at 0, a new site's first allocation is 1" {
  var predictor = with_price(500, Settings { ..usual, doubling_start: 0 })
  expect predictor.initial_capacity("new") == 0
  expect [Length(0), 1, 5].map(needed => predictor.next_capacity("new", needed)) == [0, 1, 8]
  expect capacities_to_keep(predictor, "new", [0, 1, 65_536, 65_537]) == [0, 1, 65_536, 1]

  predictor.record("new", 5)
  report = predictor.savings("new")
  expect report.recommended.allocations == 4 and report.recommended.cost == 2017
  expect report.doubling.allocations == 4 and report.doubling.cost == 2017
}

test "if every price is 0, there's one step, nothing is saved, and every capacity ties" {
  var predictor = Predictor.new(Settings { costs: Costs { copied: 0, wasted: 0 } })
  predictor.record("row", 100)
  predictor.record("row", 5000)
  report = predictor.savings("row")
  expect predictor.steps("row") == [5120]
  expect report.recommended.allocations == 12 and report.doubling.allocations == 16
  expect report.saved() == 0 and report.fraction() is none
  expect capacities_to_keep(predictor, "row", [112, 5120, 65_536, 65_537])
    == [0, 5120, 65_536, 5120]
}
