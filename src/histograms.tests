fn histogram_of(lengths: [Length], half_life: HalfLife) -> Histogram {
  var histogram = Histogram.new()
  for length in lengths { histogram.record(length, half_life) }
  histogram
}

fn Histogram.pairs(self) -> List<(Int, Int)> {
  @buckets.map(bucket => (Int(bucket.class), Int(bucket.weight)))
}

test "lengths of one class share a bucket, and buckets are in order" {
  histogram = histogram_of([100, 0, 112, Int.max_value(), 9], 100)
  expect histogram.pairs() == [(0, 256), (10, 256), (112, 512), (Int.max_value(), 256)]
}

test "weights halve after each half-life" {
  expect histogram_of([1, 2], 2).pairs() == [(1, 256), (2, 256)]
  expect histogram_of([1, 2, 3], 2).pairs() == [(1, 128), (2, 128), (3, 256)]
  expect histogram_of([1, 2, 3, 3, 3], 2).pairs() == [(1, 64), (2, 64), (3, 512)]
}

test "a report on its own is gone after nine half-lives" {
  var histogram = histogram_of([1000, 5, 5, 5, 5, 5, 5, 5, 5], 1)
  expect histogram.pairs() == [(5, 510), (1024, 1)]
  histogram.record(5, 1)
  expect histogram.pairs() == [(5, 511)]
}

test "the weights stay below two half-lives of new reports" (lengths: [u8], extra: u8) {
  half_life = 1 + Int(extra) % 4
  var histogram = Histogram.new()
  for length in lengths {
    histogram.record(length, half_life)
    expect histogram.buckets.sum(bucket => bucket.weight) < 2 * half_life * report_weight
  }
}

test "the longest half-life fits in a Weight" {
  half_life = 1_000_000_000
  heaviest = 2 * half_life * report_weight - 1
  var histogram = Histogram {
    buckets: [Bucket { class: 5, weight: heaviest - report_weight }],
    reports_since_fading: half_life - 1,
  }

  histogram.record(5, half_life)
  expect histogram.pairs() == [(5, heaviest)]
  histogram.record(5, half_life)
  expect histogram.pairs() == [(5, heaviest / 2 + report_weight)]
}
