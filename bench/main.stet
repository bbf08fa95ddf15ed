// Times each call, on lengths that are spread over more and more size classes.

import presize { Costs, Length, Predictor, Settings }
import random

const calls = 200_000

fn time_calls(name: Str, lengths: [Length], call: fn(Length) -> Int) -> Text {
  start = Clock.monotonic()
  var checksum = 0
  for length in lengths { checksum ^= call(length) }
  nanos = (Clock.monotonic() - start).micros() * 1000 / lengths.size

  // The checksum is used, so that the calls can't be optimized away.
  "{name} {nanos} ns{if checksum == -1 { "!" } else { "" }}"
}

fn time_site(doublings: Int, costs: Costs) {
  var rng = random.new(1)
  var predictor = Predictor.new(Settings { costs, retention_limit: Int.max_value() })
  lengths = List.filled_by(calls, _ => {
    low = 1 << ((62 - doublings) / 8 + rng.below(doublings))
    Length(low + rng.below(low))
  })

  record = time_calls("record", lengths, length => {
    predictor.record("site", length)
    0
  })

  next = time_calls("next_capacity", lengths, length => predictor.next_capacity("site", length))
  keep = time_calls("should_keep", lengths, length => Int(predictor.should_keep("site", length)))
  Console.print(
    "{doublings} doublings, costs {costs.copied}:{costs.wasted}: {record}, {next}, {keep}"
  )
}

fn main() {
  for doublings in [1, 10, 20, 62] {
    for copied in [1, 10, 1_000_000] { time_site(doublings, Costs { copied, wasted: 1 }) }
    time_site(doublings, Costs { copied: 1, wasted: 0 })

    // Free copies make every class a step, which gives the longest plans.
    time_site(doublings, Costs { copied: 0, wasted: 1 })
  }
}
