import ./plans { plain_doubling }

const buckets: List<Bucket> = [Bucket { class: 10, weight: 3 }, Bucket { class: 112, weight: 1 }]

test "doubling pays for each copy, and for what's left over" {
  costs = Costs { copied: 2, wasted: 5 }
  small = 2 * 8 + 5 * (16 - 10)
  large = 2 * (8 + 16 + 32 + 64) + 5 * (128 - 112)
  expect histogram_cost(buckets, 8, plain_doubling(8), costs) == 3 * small + large
}

test "a step that every buffer fits in costs only its waste" {
  expect histogram_cost(buckets, 112, plain_doubling(112), Costs { copied: 2, wasted: 5 }) == 1530
}

test "a buffer can start between a plan's steps" {
  plan = Plan { steps: [10, 112] }
  expect histogram_cost(buckets, 50, plan, Costs { copied: 1, wasted: 1 }) == 3 * 40 + 50
}

test "an empty histogram costs nothing" {
  expect histogram_cost([], 8, plain_doubling(8), Costs { copied: 1, wasted: 1 }) == 0
}
