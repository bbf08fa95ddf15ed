// Times some uses that are far from a busy serializer's, to show that they haven't been left slow.

import presize { Costs, Length, Predictor, Settings }
import random

const usual = Settings { costs: Costs { copied: 2, wasted: 1 } }
const buffers = 200_000

fn build(edit predictor: Predictor, site: Str, length: Length) -> Int {
  var capacity = predictor.initial_capacity(site)
  while capacity < length { capacity = predictor.next_capacity(site, capacity + 1) }
  predictor.record(site, length)
  capacity ^ Int(predictor.should_keep(site, capacity))
}

fn time(title: Str, each_buffer: fn(Int) -> Int) {
  start = Clock.monotonic()
  var checksum = 0
  for at in 0..buffers { checksum = checksum *% 31 +% each_buffer(at) }
  nanos = (Clock.monotonic() - start).micros() * 1000 / buffers
  Console.print("{title}: {nanos} ns a buffer, with checksum {checksum}")
}

fn time_site(title: Str, site: Str, settings: Settings, lengths: [Length]) {
  var predictor = Predictor.new(settings)
  time(title, at => build(edit predictor, site, lengths[at]))
}

fn main() {
  var rng = random.new(1)
  fixed = List.filled(buffers, Length(100))
  spread = List.filled_by(buffers, _ => Length(rng.below(32 << rng.below(10))))
  no_empties = spread.map(length => Length(length + 1))
  huge = spread.map(length => Length(length << 40))

  time("a new predictor each time", _ => {
    var predictor = Predictor.new(usual)
    build(edit predictor, "only buffer", 100)
  })

  names = List.filled_by(buffers, n => "serializer {n}")
  var predictor = Predictor.new(usual)
  time("a new site each time", at => build(edit predictor, names[at], 100))
  time("each of those again", at => build(edit predictor, names[at], 100))

  time_site("a short name", "row", usual, fixed)
  time_site("a long name", "row".repeat(40), usual, fixed)
  time_site("a half-life of 1", "serializer", Settings { ..usual, half_life: 1 }, fixed)
  time_site("the same, spread out", "serializer", Settings { ..usual, half_life: 1 }, no_empties)
  time_site("no fading", "serializer", Settings { ..usual, half_life: 1_000_000_000 }, no_empties)
  time_site("some empty buffers", "serializer", usual, spread)
  time_site("dear waste", "serializer", Settings { costs: Costs { copied: 1, wasted: 50 } }, spread)
  time_site("huge lengths", "serializer", usual, huge)
}
