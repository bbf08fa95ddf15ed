import ./plans { plain_doubling }
import ./search_helpers { Small, cost_if_new, plain_cost }
import ./size_classes { class_of }

fn buckets_of(pairs: [(Int, Int)]) -> List<Bucket> {
  pairs.map(((class, weight)) => Bucket { class, weight })
}

fn steps_for(pairs: [(Int, Int)], copied: Int, wasted: Int) -> List<Int> {
  cheapest_plan(buckets_of(pairs), Costs { copied, wasted }).steps.map(step => Int(step))
}

test "one size of buffer gets one step" { expect steps_for([(112, 5)], 1, 1) == [112] }

test "a rare large buffer gets a step of its own, and a common one is the start" {
  expect steps_for([(112, 99), (1024, 1)], 1, 1) == [112, 1024]
  expect steps_for([(112, 1), (1024, 99)], 1, 1) == [1024]
}

test "dear copies make for fewer steps, and dear waste for more" {
  pairs = [(16, 1), (32, 1), (256, 1)]
  expect steps_for(pairs, 100, 1) == [256]
  expect steps_for(pairs, 1, 1) == [32, 256]
  expect steps_for(pairs, 1, 100) == [16, 32, 256]
}

test "a tie goes to the larger step" {
  expect steps_for([(16, 1), (32, 1)], 1, 1) == [32]
  expect steps_for([(16, 1), (32, 1), (256, 1)], 0, 0) == [256]
}

test "if some buffers stay empty, nothing is allocated until it's needed" {
  expect steps_for([(0, 1), (1024, 99)], 1, 1) == [0, 1024]
}

test "no sequence of capacities is cheaper than the search's" (
  weights: [Small; 8],
  prices: [Small; 3],
) {
  costs = Costs { copied: prices[0], wasted: prices[1], allocation: prices[2] }
  all = List.filled_by(8, class => Bucket { class, weight: weights[class] })
  buckets = all.filter(bucket => bucket.weight > 0)
  top = buckets.last()?.class else return

  sequences = List.filled_by(
    1 << 9,
    mask => List.filled_by(9, n => Length(n)).filter(n => (mask >> n) % 2 == 1),
  )
  large_enough = sequences.filter(sequence => sequence.any(capacity => capacity >= top))
  least = large_enough.map(sequence => plain_cost(buckets, sequence, costs)).min()
  expect plain_cost(buckets, cheapest_plan(buckets, costs).steps, costs) == least
}

test "the heaviest histogram at the highest prices doesn't overflow" {
  var classes: List<Length> = [0]
  while classes[classes.size - 1] < Int.max_value() {
    classes.push(class_of(classes[classes.size - 1] + 1))
  }

  // Nearly all the weight that there can be is in one bucket, and the others have a little.
  heavy = each(0, 100, classes.size - 2, classes.size - 1)
  buckets = List.filled_by(classes.size, at => Bucket {
    class: classes[at],
    weight: if at == heavy { 512_000_000_000 - classes.size } else { 1 },
  })

  costs = Costs {
    copied: each(0, 1, 1_000_000),
    wasted: each(0, 1, 1_000_000),
    allocation: each(0, 1_000_000_000),
  }

  plan = cheapest_plan(buckets, costs)
  cost = cost_if_new(buckets, plan.first_step(), plan, costs)
  expect cost <= cost_if_new(buckets, 1, plain_doubling(1), costs)
  expect cost <= cost_if_new(buckets, 0, Plan { steps: classes }, costs)
  expect cost <= cost_if_new(buckets, Int.max_value(), plan, costs)
}
