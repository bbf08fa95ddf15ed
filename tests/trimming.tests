// The capacity that a used buffer is kept at: its own, the first allocation, or none.

import presize { Costs, Predictor, Settings }
import sim
import tasks
import ./helpers {
  after_an_empty_buffer, after_two_sizes, capacities_to_keep, record_many, usual, with_price,
}

test "a buffer is trimmed to the first allocation, even if it's worth keeping as it is" {
  predictor = after_two_sizes(with_price(500))
  expect capacities_to_keep(predictor, "reply", [0, 111, 112, 113, 225]) == [0, 0, 112, 112, 112]
  expect predictor.should_keep("reply", 113) and predictor.should_keep("reply", 225)
  expect capacities_to_keep(predictor, "reply", [226, 5120, Int.max_value()]) == [112, 112, 112]
  expect not predictor.should_keep("reply", 226) and not predictor.should_keep("reply", 5120)
}

test "a buffer is trimmed even when allocations are free" {
  predictor = after_two_sizes(Predictor.new(usual))
  expect capacities_to_keep(predictor, "reply", [111, 226, 2068, 2069]) == [0, 112, 112, 112]
}

test "a buffer that ties with the first allocation keeps its own capacity, within the limit" {
  var predictor = with_price(each(0, 500), Settings { costs: Costs { copied: 2, wasted: 0 } })
  record_many(edit predictor, "row", 100, 10)
  expect capacities_to_keep(predictor, "row", [111, 5000, 65_536, 65_537]) == [0, 5000, 65_536, 112]
}

test "a buffer is trimmed to the second step, if the first is 0" {
  predictor = after_an_empty_buffer(with_price(500))
  expect capacities_to_keep(predictor, "errors", [0, 1, 111, 112, 177, 178])
    == [0, 0, 0, 112, 112, 112]
}

test "a site with no reports only trims above the retention limit, and isn't created" {
  predictor = with_price(500)
  expect capacities_to_keep(predictor, "new", [7, 8, 5000, 65_536, 65_537])
    == [0, 8, 5000, 65_536, 8]
  expect predictor.site_names() == []
}

test "a negative capacity can't be trimmed" {
  capacity = each(-1, Int.min_value())
  sim.allow_panics(1)
  expect tasks.isolated(
    () => with_price(500).capacity_to_keep("new", capacity)
  ) fails tasks.StopReport { .. }
}

test "trimming follows the latest advice" {
  var predictor = with_price(500)
  record_many(edit predictor, "reply", 100, 10)
  expect predictor.capacity_to_keep("reply", 5120) == 112
  record_many(edit predictor, "reply", 1000, 90)
  expect capacities_to_keep(predictor, "reply", [5120, 112]) == [1024, 0]
}

test "a buffer is freed, if the first allocation is above the retention limit" {
  (retention_limit, expected) = each((1024, 1024), (1023, 0), (0, 0))
  var predictor = with_price(each(0, 500), Settings { ..usual, retention_limit })
  predictor.record("page", 1024)
  expect predictor.capacity_to_keep("page", each(1024, 1025, Int.max_value())) == expected
}

test "a buffer is freed, if it would cost more than a new one even when trimmed" {
  // Keeping 1,024 would waste 9 * 1,024 to spare one allocation.
  var predictor = with_price(each(0, 500))
  record_many(edit predictor, "errors", 0, 9)
  predictor.record("errors", 1000)
  expect predictor.steps("errors") == [0, 1024]
  expect capacities_to_keep(predictor, "errors", [1024, 1025, 5120]) == [0, 0, 0]
}

test "where every buffer stays empty, the first allocation is 1" {
  (price, expected) = each((0, 1), (500, 0))
  var predictor = with_price(price)
  predictor.record("errors", 0)
  expect predictor.capacity_to_keep("errors", 5120) == expected
}

test "if doubling starts above the retention limit, nothing is kept until there's a report" {
  var predictor = with_price(500, Settings { ..usual, doubling_start: 100_000 })
  expect predictor.initial_capacity("new") == 114_688
  expect capacities_to_keep(predictor, "new", [8, 65_536, 114_688, Int.max_value()]) == [0, 0, 0, 0]
  predictor.record("new", 100)
  expect predictor.capacity_to_keep("new", 114_688) == 112
}
