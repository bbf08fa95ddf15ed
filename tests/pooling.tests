// What happens when many jobs in a row share one buffer, by the advice.

import presize { Length, Predictor, Savings, Settings, Usage }
import random
import ./helpers { usual, with_price }

// Runs some jobs through one pooled buffer, and returns the capacity that it ends at. After each,
// `keep` is given the job's length and the buffer's capacity, and returns the capacity to keep it
// at.
fn run_pooled(
  edit predictor: Predictor,
  lengths: [Length],
  keep: fn(Predictor, Length, Length) -> Length,
) -> Length {
  var spare: Length = 0
  for length in lengths {
    var capacity = if spare > 0 { spare } else { predictor.initial_capacity("site") }
    while capacity < length { capacity = predictor.next_capacity("site", capacity + 1) }
    if spare > 0 {
      predictor.record_kept("site", length, spare)
    } else {
      predictor.record("site", length)
    }

    spare = keep(predictor, length, capacity)
  }

  spare
}

// Returns what they really use at a price of 500, if `adviser` says which buffers to keep and none
// is trimmed.
fn usage_of_keeping(lengths: [Length], take adviser: Predictor) -> Usage {
  var predictor = with_price(500)
  _ = run_pooled(edit predictor, lengths, (_, length, capacity) => {
    adviser.record("site", length)
    if adviser.should_keep("site", capacity) { capacity } else { 0 }
  })

  predictor.savings("site").recommended
}

// Runs them as README.md's example does, and returns the buffer's last capacity and the savings.
fn after_trimming(take predictor: Predictor, lengths: [Length]) -> (Length, Savings) {
  spare = run_pooled(
    edit predictor,
    lengths,
    (latest, _, capacity) => latest.capacity_to_keep("site", capacity),
  )
  (spare, predictor.savings("site"))
}

fn lengths_around_1100() -> List<Length> {
  var rng = random.new(1)
  List.filled_by(
    5000,
    _ => Length((1100.0 * (0.3 * rng.normal()).exp()).to_int_clamped(0, 100_000)),
  )
}

test "keeping pays once allocations have a price, and the savings show when it doesn't" {
  lengths = lengths_around_1100()
  never_keeping = usage_of_keeping(lengths, Predictor.new(Settings { ..usual, retention_limit: 0 }))
  expect usage_of_keeping(lengths, with_price(500)).cost < never_keeping.cost
  expect usage_of_keeping(lengths, Predictor.new(usual)).cost > never_keeping.cost
}

test "one pooled buffer serves every job, if it's trimmed after the large ones" {
  lengths = List.filled_by(100, n => Length(if n % 10 == 9 { 5000 } else { 100 }))
  (_, report) = after_trimming(with_price(500), lengths)
  expect report.buffers == 100 and report.kept == 99
  expect report.recommended.allocations == 20 and report.recommended.cost == 30_712
  expect report.saved() == 469_008
}

test "a buffer that grew for one large job doesn't stay large" {
  (spare, report) = after_trimming(with_price(500), [Length(128)] + List.filled(5000, Length(16)))
  expect spare == 16 and report.kept == 5000
  expect report.recommended.allocations == 5 and report.recommended.cost == 3300
}

test "a buffer that grew for one large job doesn't stay large, even when allocations are free" {
  lengths = [Length(2000)] + List.filled(5000, Length(1024))
  (spare, report) = after_trimming(Predictor.new(usual), lengths)
  expect spare == 1024
  expect report.recommended.allocations == 9 and report.recommended.cost == 7200
}

test "a pooled buffer is kept, though a third of its jobs are empty" {
  lengths = List.filled_by(3000, n => Length(if n % 3 == 0 { 0 } else { 300 }))
  (spare, report) = after_trimming(with_price(500), lengths)
  expect spare == 320 and report.kept == 2998
  expect report.recommended.allocations == 11 and report.recommended.cost == 366_402
}

test "one empty job in 200 doesn't stop a large buffer from being kept" {
  lengths = List.filled_by(5000, n => Length(if n % 200 == 0 { 0 } else { 60_000 }))
  (_, report) = after_trimming(with_price(500), lengths)
  expect report.kept == 4788 and report.recommended.allocations == 228
}

test "a retention limit that isn't a size class keeps nothing for jobs just under it" {
  (retention_limit, kept, allocations, cost) =
    each((1000, 0, 1007, 629_532), (1024, 999, 8, 130_032))
  predictor = with_price(500, Settings { ..usual, retention_limit })
  (_, report) = after_trimming(predictor, List.filled(1000, Length(900)))
  expect report.kept == kept
  expect report.recommended.allocations == allocations and report.recommended.cost == cost
}

test "trimming nearly halves the allocations, for lengths around 1,100" {
  lengths = lengths_around_1100()
  trimming = after_trimming(with_price(500), lengths).1.recommended
  freeing = usage_of_keeping(lengths, with_price(500))
  expect 100 * trimming.allocations < 60 * freeing.allocations and trimming.cost < freeing.cost
}

test "trimming can cost more than keeping, where lengths keep rising" {
  lengths = List.filled_by(100, n => Length(100 + 10 * n))
  trimming = after_trimming(with_price(500), lengths).1.recommended
  expect trimming.cost > usage_of_keeping(lengths, with_price(500)).cost
}

test "a pooled buffer and its savings outlast a huge job that fades" {
  lengths = List.filled_by(30, n => Length(if n == 4 { 1 << 40 } else { 100 }))
  var predictor = with_price(500, Settings { ..usual, half_life: 2 })
  spare = run_pooled(
    edit predictor,
    lengths,
    (latest, _, capacity) => latest.capacity_to_keep("site", capacity),
  )

  report = predictor.savings("site")
  expect predictor.steps("site") == [112] and spare == 112
  expect report.buffers == 30 and report.kept == 29
  expect report.recommended.allocations == 39 and report.recommended.cost == 4_672_924_437_928
  expect report.doubling.allocations == 183 and report.doubling.cost == 2_199_023_354_808
}
