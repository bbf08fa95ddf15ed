// How sites are listed, copied, forgotten and kept apart.

import presize { Predictor, Settings }
import ./helpers { even, record_many, with_price }

test "each site learns by itself, and can be forgotten" {
  var predictor = Predictor.new(Settings { ..even, half_life: 1 })
  predictor.record("rows", 100)
  record_many(edit predictor, "pages", 5000, 100)
  expect predictor.site_names() == ["pages", "rows"]
  expect predictor.steps("rows") == [112]
  predictor.forget("rows")
  expect predictor.site_names() == ["pages"]
  expect predictor.steps("rows") == [8] and predictor.steps("pages") == [5120]
}

test "sites are listed in the order of their names' bytes, and any name will do" {
  var predictor = with_price(500)
  predictor.record("row", 100)
  predictor.record("", 300)
  predictor.record("é", 1000)
  predictor.record("Row", 5000)
  names = predictor.site_names()
  expect names == ["", "Row", "row", "é"]
  expect names.map(name => predictor.initial_capacity(name)) == [320, 5120, 112, 1024]
}

test "a copy of a predictor learns and forgets by itself" {
  var original = with_price(500)
  original.record("row", 100)
  var duplicate = copy original
  duplicate.record("row", 5000)
  expect original.steps("row") == [112] and original.savings("row").buffers == 1
  expect duplicate.steps("row") == [112, 5120] and duplicate.savings("row").buffers == 2
  original.forget("row")
  expect duplicate.steps("row") == [112, 5120]
}

test "a forgotten site starts afresh, and forgetting an unknown one changes nothing" {
  var predictor = with_price(500)
  predictor.record("row", 100)
  predictor.record_kept("row", 100, started_with: 112)
  predictor.forget("unknown")
  before = predictor.savings("row")
  expect predictor.site_names() == ["row"]
  expect before.buffers == 2 and before.kept == 1 and before.saved() == 2756

  predictor.forget("row")
  predictor.record("row", 1000)
  after = predictor.savings("row")
  expect predictor.steps("row") == [1024]
  expect after.buffers == 1 and after.kept == 0
  expect after.recommended.allocations == 8 and after.saved() == 0
}
