// Times each call, on lengths that are spread over more and more size classes, and at sites
// whose plans the growth limit changes.

import presize { Costs, GrowthLimit, Length, Predictor, Settings }
import random

const calls = 200_000

fn time_calls(name: Str, lengths: [Length], call: fn(Length) -> Int) -> Text {
  start = Clock.monotonic()
  var checksum = 0
  for length in lengths { checksum ^= call(length) }
  nanos = (Clock.monotonic() - start).micros() * 1000 / lengths.size

  // The checksum is used, so that the calls can't be optimized away.
  "{name} {nanos} ns{if checksum == -1 { "!" } else { "" }}"
}

fn time_site(title: Str, settings: Settings, lengths: [Length]) {
  var predictor = Predictor.new(Settings { ..settings, retention_limit: Int.max_value() })
  record = time_calls("record", lengths, length => {
    predictor.record("site", length)
    0
  })

  // Each buffer starts with the length that the one before it reached.
  var spare: Length = 0
  kept = time_calls("record_kept", lengths, length => {
    predictor.record_kept("site", length, replace(edit spare, length))
    0
  })

  next = time_calls("next_capacity", lengths, length => predictor.next_capacity("site", length))
  keep = time_calls("should_keep", lengths, length => Int(predictor.should_keep("site", length)))
  trim =
    time_calls("capacity_to_keep", lengths, length => predictor.capacity_to_keep("site", length))
  Console.print("{title}: {record}, {kept}, {next}, {keep}, {trim}")
}

fn time_spread(doublings: Int, costs: Costs, growth_limit: GrowthLimit) {
  var rng = random.new(1)
  lengths = List.filled_by(calls, _ => {
    low = 1 << ((62 - doublings) / 8 + rng.below(doublings))
    Length(low + rng.below(low))
  })

  prices = "{costs.copied}:{costs.wasted}:{costs.allocation}"
  title = "{doublings} doublings, costs {prices}, limit {growth_limit}"
  time_site(title, Settings { costs, growth_limit }, lengths)
}

// One buffer in a hundred is so large that the growth limit always changes the plan.
fn time_outlier(common: Length, rare: Length, growth_limit: GrowthLimit) {
  lengths = List.filled_by(calls, n => if n % 100 == 99 { rare } else { common })
  settings = Settings { costs: Costs { copied: 2, wasted: 1 }, growth_limit }
  time_site("{common} and {rare}, limit {growth_limit}", settings, lengths)
}

fn main() {
  for limit in [Int.max_value(), 64] {
    for doublings in [1, 10, 20, 62] {
      for copied in [1, 10, 1_000_000] {
        time_spread(doublings, Costs { copied, wasted: 1 }, limit)
      }

      for allocation in [500, 1_000_000] {
        time_spread(doublings, Costs { copied: 1, wasted: 1, allocation }, limit)
      }

      time_spread(doublings, Costs { copied: 1, wasted: 0 }, limit)

      // Free copies make every class a step, which gives the longest plans.
      time_spread(doublings, Costs { copied: 0, wasted: 1 }, limit)
    }
  }

  for limit in [2, 64] {
    for rare in [10_000, 1_000_000, 1_000_000_000] { time_outlier(100, rare, limit) }
  }

  for limit in [2, 64, 1 << 32, 1 << 62] { time_outlier(1, Int.max_value(), limit) }
}
