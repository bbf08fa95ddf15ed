// Compares the quick form with the plain one, after every report.

import random { Rng }
import ./costs { Costs }

fn TrackedSite.plain_form(self, settings: Settings) -> Site {
  match self {
    :quick(site) => site.plain(settings)
    :plain(site) => site.value
  }
}

fn TrackedSite.is_cheaper_trimmed(self, capacity: Length, settings: Settings) -> Bool {
  match self {
    :quick(site) => site.is_cheaper_trimmed(capacity, settings)
    :plain(site) => site.is_cheaper_trimmed(capacity)
  }
}

// Returns the number of reports after which the site was in the quick form. Each probe is asked
// about in turn, and about half of them are also the capacity of a kept buffer.
fn expect_same_answers(settings: Settings, lengths: [Length], probes: [Length]) -> Int {
  first = lengths.first() else return 0
  var rng = random.new(lengths.size), kept = if rng.chance(0.5) { probes.first() } else { none }
  var plain = Site.new(settings), tracked = TrackedSite.new(first, kept, settings), quick_count = 0
  for at, length in lengths {
    plain.record(length, kept)
    if at > 0 { tracked.record(length, kept, settings) }
    quick_count += Int(tracked is :quick(_))
    expect tracked.steps(proof_only(settings)) == plain.plan.steps
    expect tracked.initial_capacity(proof_only(settings)) == plain.plan.first_step()
    expect tracked.savings(settings) == plain.savings()

    probe = probes.get(at % max(probes.size, 1)) else 0
    for size in [length, plain.plan.capacity_for(length), plain.plan.first_allocation(), probe] {
      expect tracked.next_capacity(size, proof_only(settings)) == plain.plan.capacity_for(size)
      expect tracked.should_keep(size, settings) == plain.should_keep(size)
      expect tracked.is_cheaper_trimmed(size, settings) == plain.is_cheaper_trimmed(size)
      expect tracked.capacity_to_keep(size, settings) == plain.capacity_to_keep(size)
    }

    kept = if rng.chance(0.5) { probe } else { none }
  }

  expect tracked.plain_form(settings) == plain
  quick_count
}

// For numbers that fit in the quick form. Only the growth limit can then make a site plain.
fn expect_quick_unless_limited(settings: Settings, lengths: [Length], probes: [Length]) {
  unlimited = Settings { ..settings, growth_limit: Int.max_value() }
  expect expect_same_answers(unlimited, lengths, probes) == lengths.size

  var site = Site.new(unlimited), within_limit = 0
  for length in lengths {
    site.record(length)
    within_limit += Int(site.plan.keeps_to(settings.growth_limit))
  }

  expect expect_same_answers(settings, lengths, probes) == within_limit
}

fn log_normal(edit rng: Rng, count: Size, middle: F64, spread: F64) -> List<Length> {
  List.filled_by(count, _ => {
    Length((middle * (spread * rng.normal()).exp()).to_int_clamped(0, Int.max_value()))
  })
}

test "the two forms agree for any settings and lengths" (
  settings: Settings,
  lengths: [Length],
  probes: [Length],
) {
  _ = expect_same_answers(settings, lengths, probes)
}

test "the two forms agree on small numbers, which often tie" (
  choices: [u8; 6],
  lengths: [u8],
  probes: [u8],
) {
  settings = Settings {
    costs: Costs {
      copied: choices[0] % 4,
      wasted: choices[1] % 4,
      allocation: choices[5] % 16 / 2,
    },
    half_life: 1 + choices[2] % 40,
    doubling_start: choices[3] % 12,
    growth_limit: 2 + choices[4] % 8,
  }

  small = lengths.map(n => Length(n % 24))
  expect_quick_unless_limited(settings, small, probes.map(n => Length(n % 50)))
}

test "the two forms agree on a serializer's lengths, which shift tenfold and back" {
  var rng = random.new(1)
  spread = each(0.01, 0.3, 0.6, 1.2, 1.8)
  lengths = [2000.0, 20_000.0, 2000.0].flat_map(middle => log_normal(edit rng, 900, middle, spread))
  settings = Settings { costs: Costs { copied: 2, wasted: 1, allocation: each(0, 500) } }
  probes = log_normal(edit rng, 500, 8000.0, spread + 0.5)
  expect_quick_unless_limited(settings, lengths, probes)
}

test "the two forms agree on generated runs of a few clusters, at any prices" (seed: u64) {
  var rng = random.new(seed), lengths = List<Length>()
  settings = Settings {
    costs: Costs { copied: rng.below(2 << rng.below(12)), wasted: rng.below(2 << rng.below(8)) },
    half_life: 1 + rng.below(2 << rng.below(9)),
    doubling_start: rng.below(2 << rng.below(12)),
    retention_limit: Int.max_value(),
    growth_limit: 2 + rng.below(2 << rng.below(24)),
  }

  for _ in 0..1 + rng.below(4) {
    lengths += log_normal(edit rng, rng.below(150), 2.0.pow(24.0 * rng.float()), 3.0 * rng.float())
    if rng.chance(0.5) { rng.shuffle(edit lengths) }
  }

  for allocation in [0, min(rng.below(2 << rng.below(30)), 1_000_000_000)] {
    costs = Costs { ..settings.costs, allocation }
    _ = expect_same_answers(Settings { ..settings, costs }, lengths, lengths.reversed())
  }
}

test "the two forms agree on every class that the quick form holds" {
  var lengths: List<Length> = [0]
  while lengths[lengths.size - 1] < 1 << 31 {
    lengths.push(size_classes.class_of(lengths[lengths.size - 1] + 1))
  }

  costs = Costs { copied: each(0, 1, 5), wasted: each(0, 1, 5), allocation: each(0, 500) }
  settings = Settings { costs, doubling_start: 0, retention_limit: Int.max_value() }
  all = lengths + lengths.reversed()
  expect_quick_unless_limited(settings, all, [Int.max_value(), 1 << 31, 1 << 32])
}

test "a site is plain until a huge length has faded" {
  settings = Settings { costs: Costs { copied: 2, wasted: 1 }, half_life: 2 }
  var lengths = List.filled(30, Length(100))
  lengths[4] = each((1 << 31) + 1, Int.max_value())
  expect expect_same_answers(settings, lengths, [5000]) == 30 - 9 * 2
}

test "a site is plain for as long as the growth limit changes its plan" {
  settings = Settings { costs: Costs { copied: 2, wasted: 1 }, half_life: 2 }
  var lengths = List.filled(30, Length(100))
  lengths[4] = 1_000_000
  expect expect_same_answers(settings, lengths, [5000]) == 30 - 9 * 2
}

test "a site turns plain before its weight makes a cost too large" {
  var rng = random.new(1)
  (copied, wasted) = each((1_000_000, 0), (0, 1_000_000), (500_000, 500_000), (999_999, 1))
  settings = Settings {
    costs: Costs { copied, wasted },
    half_life: each(100, 1_000_000_000),
    retention_limit: Int.max_value(),
  }

  lengths = [Length(1 << 16)] + List.filled_by(400, _ => Length(rng.below(1 << 16)))
  expect 100 < expect_same_answers(settings, lengths, lengths) < 400
}

test "a site turns plain before its allocations make a cost too large" {
  costs = Costs { copied: 2, wasted: 1, allocation: 1_000_000_000 }
  settings = Settings { costs, half_life: 1_000_000_000, doubling_start: 0 }
  lengths = List.filled_by(9000, n => Length(n % 3 * 30_000))
  expect 8700 < expect_same_answers(settings, lengths, [70_000]) < 8800
}

test "the two forms agree while a class that was too rare to start at takes over" {
  small = each(1, 7, 100, 700)
  settings = Settings {
    costs: Costs { copied: each(1, 2, 9), wasted: each(1, 4) },
    half_life: 1000,
  }

  lengths = [Length(small)] + List.filled(40, Length(1000)) + List.filled(900, Length(small))
  expect_quick_unless_limited(settings, lengths, [small, 1000])
}

test "the two forms agree on a few tiny buffers among very large ones" {
  costs = Costs { copied: each(3, 1000), wasted: 1 }
  settings = Settings { costs, half_life: 1000, retention_limit: Int.max_value() }
  tiny: List<Length> = [1, 2, 3, 4]
  lengths = tiny + List.filled(1000, Length(1 << 23)) + tiny
  expect_quick_unless_limited(settings, lengths, tiny)
}

test "a site stays plain if its totals are too large for the quick form" {
  settings = Settings { costs: Costs { copied: 1_000_000, wasted: 1_000_000 } }
  (reports, elements) = each((1 << 61, i128(0)), (1, i128(1) << 100))
  var plain = Site.new(settings)
  plain.record(100)
  usage = Usage { copied: elements, wasted: elements, cost: 2_000_000 * elements }
  totals = Savings {
    buffers: reports,
    recommended: usage,
    doubling: usage,
    expected_per_buffer: 0.0,
  }

  plain = Site.of(settings, plain.histogram, totals)

  // Each of these lengths is in a new class, and so brings a review.
  var tracked = TrackedSite.quick(QuickSite.of(plain) else panic("it has room"))
  for length in [Length(200), 300, 400] {
    expect (tracked is :quick(_)) == (length < 400)
    tracked.record(length, none, settings)
    plain.record(length)
    expect tracked.plain_form(settings) == plain
  }
}
