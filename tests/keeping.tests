// Which buffers are worth keeping as they are.

import presize { Costs, Length, Predictor, Settings }
import ./helpers {
  after_an_empty_buffer, after_two_empty_buffers, after_two_sizes, capacities_to_keep, even,
  kept_range, record_many, usual, with_price,
}

test "a buffer is kept from the size of a new one, until it wastes more than doubling costs" {
  var predictor = Predictor.new(even)
  predictor.record("page", 1024)

  // Doubling copies 8 + 16 + ... + 512 = 1016 elements.
  kept = [0, 1023, 1024, 2040, 2041].filter(capacity => predictor.should_keep("page", capacity))
  expect kept == [1024, 2040]
}

test "dearer copies make larger buffers worth keeping" {
  var predictor = Predictor.new(Settings { costs: Costs { copied: 10, wasted: 1 } })
  predictor.record("page", 1024)
  expect predictor.should_keep("page", 11_184) and not predictor.should_keep("page", 11_185)
}

test "a buffer that grew for one large job isn't kept" {
  var predictor = Predictor.new(even)
  record_many(edit predictor, "reply", 100, 99)
  predictor.record("reply", 50_000)
  expect not predictor.should_keep("reply", predictor.next_capacity("reply", 50_000))
}

test "a buffer above the retention limit isn't kept, even if it's the ideal size" {
  limit = each(1023, 1024)
  var predictor = Predictor.new(Settings { ..even, retention_limit: limit })
  predictor.record("page", 1024)
  expect predictor.should_keep("page", 1024) == (limit == 1024)
}

test "a site with no reports keeps anything from its starting size to the limit" {
  predictor = Predictor.new(even)
  kept = [7, 8, 65_536, 65_537].filter(capacity => predictor.should_keep("new", capacity))
  expect kept == [8, 65_536]
}

test "a buffer with no capacity isn't kept, even where buffers stay empty" {
  var predictor = Predictor.new(even)
  predictor.record("errors", 0)
  expect predictor.initial_capacity("errors") == 0
  expect not predictor.should_keep("errors", 0)
}

test "a buffer is kept until it wastes more than a quarter of an allocation's price" {
  (price, retention_limit, most) =
    each((500, 65_536, 1149), (500, 1100, 1100), (1, 65_536, 1024), (0, 65_536, 3056))
  var predictor = with_price(price, Settings { ..usual, retention_limit })
  record_many(edit predictor, "page", 1024, 10)
  expect kept_range(predictor, "page") == (1024, most)
}

test "a kept buffer pays for growing, as a new one does" {
  expect kept_range(after_two_sizes(with_price(500)), "reply") == (112, 225)
  expect kept_range(after_two_sizes(Predictor.new(usual)), "reply") == (112, 2068)
}

test "keeping spares an empty buffer nothing, if a new one would wait for its first element" {
  expect kept_range(after_an_empty_buffer(with_price(500)), "errors") == (112, 177)
}

test "the quarter of an allocation's price that a kept buffer may waste isn't rounded" {
  // The site ends up with a weight of 511, and a capacity of 4 wastes 1 for each.
  (price, is_kept) = each((3, false), (4, true), (7, true))
  var predictor = with_price(price, Settings { ..usual, half_life: 1 })
  record_many(edit predictor, "row", 3, 20)
  expect predictor.should_keep("row", 4) == is_kept and not predictor.should_keep("row", 5)
}

test "a site with no reports keeps the same buffers at any allocation price" {
  expect kept_range(with_price(each(0, 1, 500, 1_000_000_000)), "new") == (8, 65_536)
}

test "a buffer of the first allocation's size is compared with a new one at the full price" {
  // Keeping 112 wastes 2 * 112 on the empty buffers, to spare the other one an allocation.
  (price, retention_limit, is_kept) = each(
    (500, 65_536, true),
    (224, 65_536, true),
    (223, 65_536, false),
    (500, 112, true),
    (500, 111, false),
  )
  predictor = after_two_empty_buffers(with_price(price, Settings { ..usual, retention_limit }))
  expect predictor.steps("errors") == [0, 112]
  for capacity in [Length(111), 112, 113, 5120] {
    expect predictor.should_keep("errors", capacity) == (is_kept and capacity == 112)
    expect predictor.capacity_to_keep("errors", capacity)
      == if is_kept and capacity >= 112 { 112 } else { 0 }
  }
}

test "a buffer above the first allocation is compared with a new one at a quarter of the price" {
  // Keeping 113 wastes 2 * 113 + 1, which is a quarter of 908.
  (price, most) = each((895, 112), (896, 112), (907, 112), (908, 113))
  predictor = after_two_empty_buffers(with_price(price))
  expect kept_range(predictor, "errors") == (112, most)
  expect capacities_to_keep(predictor, "errors", [112, 113, 5120]) == [112, 112, 112]
}
