// The settings, histories and questions that several files of tests share.

import presize { AllocationPrice, Costs, Length, Predictor, Settings }

pub const even = Settings { costs: Costs { copied: 1, wasted: 1 } }

pub const usual = Settings { costs: Costs { copied: 2, wasted: 1 } }

// Returns a new predictor whose allocations have this price.
pub fn with_price(allocation: AllocationPrice, settings: Settings = usual) -> Predictor {
  Predictor.new(Settings { ..settings, costs: Costs { ..settings.costs, allocation } })
}

pub fn record_many(edit predictor: Predictor, site: Str, length: Length, times: Int) {
  for _ in 0..times { predictor.record(site, length) }
}

// Returns the steps after nine reports of one length, and one of another.
pub fn steps_after(take predictor: Predictor, common: Length, rare: Length) -> List<Length> {
  record_many(edit predictor, "site", common, 9)
  predictor.record("site", rare)
  predictor.steps("site")
}

// Reports a hundred new buffers at "reply". Every tenth is 5,000 long, and the rest are 100.
pub fn after_two_sizes(take predictor: Predictor) -> Predictor {
  for n in 0..100 {
    predictor.record("reply", if n % 10 == 9 { 5000 } else { 100 })
  }

  predictor
}

// Reports one buffer at "errors" that stays empty, and three of 100.
pub fn after_an_empty_buffer(take predictor: Predictor) -> Predictor {
  predictor.record("errors", 0)
  record_many(edit predictor, "errors", 100, 3)
  predictor
}

// Reports two buffers at "errors" that stay empty, and one of 100.
pub fn after_two_empty_buffers(take predictor: Predictor) -> Predictor {
  record_many(edit predictor, "errors", 0, 2)
  predictor.record("errors", 100)
  predictor
}

// Returns the smallest and largest capacities that are worth keeping, if all between them are too.
pub fn kept_range(predictor: Predictor, site: Str) -> (Int, Int)? {
  kept = List.filled_by(70_000, n => n).filter(capacity => predictor.should_keep(site, capacity))
  (low, high) = (try kept.first(), try kept.last())
  if kept.size == high - low + 1 { (low, high) } else { none }
}

pub fn capacities_to_keep(predictor: Predictor, site: Str, capacities: [Length]) -> List<Length> {
  capacities.map(capacity => predictor.capacity_to_keep(site, capacity))
}
