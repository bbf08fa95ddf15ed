import ./plans { plain_doubling }
import ./search { cheapest_plan }
import ./search_helpers { Small, cost_if_new, plain_cost }

const usual = Costs { copied: 2, wasted: 1 }

fn steps_for(pairs: [(Int, Int)], limit: Int) -> List<Int> {
  buckets = pairs.map(((class, weight)) => Bucket { class, weight })
  cheapest_plan_within(buckets, usual, limit).steps.map(step => Int(step))
}

test "one size of buffer gets one step, even at the tightest limit" {
  expect steps_for([(112, 5)], 2) == [112]
}

test "a jump that's too large is broken up, by the smallest steps that reach" {
  expect steps_for([(112, 99), (1024, 1)], 4) == [112, 256, 1024]
}

test "a first allocation isn't limited" { expect steps_for([(0, 99), (1024, 1)], 2) == [0, 1024] }

const small_classes: List<Length> = [0, 1, 2, 3, 4, 5, 6, 7, 8, 10, 12]

// Where a class is that has some buffers, and how many it has.
type Choice { at: Small, weight: Small }

test "the limited search finds the best of all sequences that keep to the limit" (
  choices: [Choice; 3],
  prices: [Small; 3],
  extra: Small,
) {
  costs = Costs { copied: prices[0] % 4, wasted: prices[1], allocation: prices[2] }
  limit = 2 + extra % 3
  all = List.filled_by(small_classes.size, at => Bucket {
    class: small_classes[at],
    weight: choices.sum(choice => if choice.at == at { Int(choice.weight) } else { 0 })
      + Int(at == small_classes.size - 1),
  })

  buckets = all.filter(bucket => bucket.weight > 0)
  var best: List<Length> = [12]
  for mask in 0..1 << 10 {
    var steps = List<Length>()
    for at, class in small_classes {
      if class == 12 or (mask >> at) % 2 == 1 { steps.push(class) }
    }

    if any at in 1..steps.size { 0 < limit * steps[at - 1] < steps[at] } { continue }
    (cost, least) = (plain_cost(buckets, steps, costs), plain_cost(buckets, best, costs))
    if cost < least or cost == least and steps > best { best = steps }
  }

  expect cheapest_plan_within(buckets, costs, limit).steps == best
}

test "the limited search agrees with the unlimited one, wherever that keeps to the limit" (
  reports: [(u16, Small)],
  prices: [Small; 3],
  extra: u8,
) {
  var histogram = histograms.Histogram.new()
  histogram.record(100, 4)
  for (length, shift) in reports { histogram.record(length >> shift, 4) }
  costs = Costs { copied: prices[0], wasted: prices[1], allocation: prices[2] * prices[2] }
  unlimited = cheapest_plan(histogram.buckets, costs)
  for limit in [2 + Int(extra), Int.max_value()] {
    plan = cheapest_plan_within(histogram.buckets, costs, limit)
    expect plan.keeps_to(limit) and (plan == unlimited) == unlimited.keeps_to(limit)
  }
}

test "the heaviest histogram at the highest prices doesn't overflow the limited search" {
  // Nearly all the weight that there can be is in one bucket, and the others have a little.
  classes: List<Length> = [1, 1 << 30, 7 << 60, Int.max_value()]
  heavy = each(0..4)
  buckets = List.filled_by(4, at => Bucket {
    class: classes[at],
    weight: if at == heavy { 512_000_000_000 - 3 } else { 1 },
  })

  costs = Costs {
    copied: each(0, 1, 1_000_000),
    wasted: each(0, 1, 1_000_000),
    allocation: each(0, 1_000_000_000),
  }

  limit = each(2, 64, 1 << 32)
  plan = cheapest_plan_within(buckets, costs, limit)
  cost = cost_if_new(buckets, plan.first_step(), plan, costs)
  expect plan.keeps_to(limit) and plan.steps.last() == Int.max_value()
  expect cost <= cost_if_new(buckets, 1, plain_doubling(1), costs)
  expect cost <= cost_if_new(buckets, Int.max_value(), plan, costs)
}
