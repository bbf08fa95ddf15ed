// How the growth limit changes the steps.

import presize { Costs, GrowthLimit, Length, Predictor, Settings }
import sim
import tasks
import ./helpers {
  after_two_sizes, capacities_to_keep, record_many, steps_after, usual, with_price,
}

fn with_limit(growth_limit: GrowthLimit) -> Predictor {
  Predictor.new(Settings { ..usual, growth_limit })
}

test "one huge buffer doesn't make an ordinary one huge" {
  var predictor = Predictor.new(usual)
  record_many(edit predictor, "export", 100, 1000)
  predictor.record("export", 1_000_000_000)
  expect predictor.steps("export") == [112, 4096, 262_144, 16_777_216, 1_073_741_824]
  expect predictor.next_capacity("export", 113) == 4096
  expect predictor.next_capacity("export", 5000) == 262_144
  for length in 100..1100 { predictor.record("export", length) }
  expect predictor.savings("export").recommended.cost == 4_637_662_180
  expect predictor.savings("export").doubling.cost == 2_223_414_276
}

test "a growth limit of the largest Int allows any jump" {
  var predictor = with_limit(Int.max_value())
  record_many(edit predictor, "export", 100, 1000)
  predictor.record("export", 1_000_000_000)
  expect predictor.steps("export") == [112, 1_073_741_824]
  for length in 100..1100 { predictor.record("export", length) }
  expect predictor.savings("export").recommended.cost == 19_669_990_372
}

test "a tighter growth limit takes more steps, and saves less" {
  loose = after_two_sizes(Predictor.new(usual))
  expect loose.steps("reply") == [112, 5120] and loose.savings("reply").saved() == 199_008

  tight = after_two_sizes(with_limit(8))
  expect tight.steps("reply") == [112, 640, 5120] and tight.savings("reply").saved() == 187_488
  expect tight.savings("reply").expected_per_buffer == 2024.0
  expect tight.should_keep("reply", 640) and not tight.should_keep("reply", 5120)

  tightest = after_two_sizes(with_limit(2))
  expect tightest.steps("reply") == [112, 160, 320, 640, 1280, 2560, 5120]
  expect tightest.savings("reply").saved() == 109_728
}

test "a step can be exactly the growth limit times the one before" {
  expect steps_after(with_limit(8), 128, 1024) == [128, 1024]
  expect steps_after(with_limit(7), 128, 1024) == [128, 160, 1024]
}

test "the initial capacity can be a class that no buffer ended in" {
  var predictor = with_limit(8)
  predictor.record("site", 112)
  predictor.record("site", 1024)
  expect predictor.steps("site") == [128, 1024] and predictor.initial_capacity("site") == 128
}

test "the steps that the growth limit adds are as small as they can be, unless copies are free" {
  (copied, wasted) = each((2, 1), (0, 1), (0, 0))
  expected: List<Length> = match (copied, wasted) {
    (2, 1) => [112, 256, 16_384, 1_048_576]
    (0, 1) => [112, 7168, 458_752, 1_048_576]
    else => [1_048_576]
  }

  predictor = Predictor.new(Settings { costs: Costs { copied, wasted } })
  expect steps_after(predictor, 100, 1_000_000) == expected
}

test "a first allocation isn't limited, even after a step of 0" {
  var predictor = with_limit(2)
  record_many(edit predictor, "errors", 0, 9)
  predictor.record("errors", 1000)
  expect predictor.steps("errors") == [0, 1024] and predictor.next_capacity("errors", 1) == 1024
}

test "limited steps go all the way to the largest Int" {
  var predictor = Predictor.new(usual)
  record_many(edit predictor, "huge", 100, 9)
  predictor.record("huge", Int.max_value())
  powers = List.filled_by(9, n => Length(1 << (9 + 6 * n)))
  expect predictor.steps("huge") == [Length(112)] + powers + [Length(Int.max_value())]
  expect predictor.next_capacity("huge", (1 << 57) + 1) == Int.max_value()
  expect steps_after(with_limit(1 << 62), 100, Int.max_value()) == [112, Int.max_value()]
}

test "dearer allocations make for fewer steps, within the growth limit" {
  tight = Settings { ..usual, growth_limit: 8 }
  expect steps_after(with_price(500), 100, 1_000_000) == [112, 256, 16_384, 1_048_576]
  expect steps_after(with_price(1_000_000), 100, 1_000_000) == [16_384, 1_048_576]
  expect steps_after(with_price(1_000_000, tight), 100, 1_000_000) == [131_072, 1_048_576]
  expect steps_after(with_price(1_000_000_000), 100, 1_000_000) == [1_048_576]
}

test "buffers are kept and trimmed by the steps that the growth limit leaves" {
  var predictor = with_price(500)
  record_many(edit predictor, "export", 100, 1000)
  predictor.record("export", 1_000_000_000)
  expect predictor.steps("export") == [112, 4096, 262_144, 16_777_216, 1_073_741_824]

  capacities: List<Length> = [111, 112, 113, 4096, 1_073_741_824]
  expect capacities.filter(capacity => predictor.should_keep("export", capacity)) == [112, 113]
  expect capacities_to_keep(predictor, "export", capacities) == [0, 112, 112, 112, 112]
}

test "a growth limit below 2 is refused" {
  limit = each(1, 0, -1)
  expect GrowthLimit.of(limit) is none
  sim.allow_panics(1)
  expect tasks.isolated(() => Settings { ..usual, growth_limit: limit }) fails tasks.StopReport {
    ..,
  }
}
