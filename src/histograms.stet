// A histogram of the lengths that buffers reached, in which old reports count for less.

import ./size_classes { Length, class_of }

// What a new report weighs. Halving rounds down, so a report on its own is gone after nine
// half-lives.
pub const report_weight = 256

// The number of reports after which all weights are halved. Its limit keeps costs within an i128.
pub type HalfLife = Int where 1 <= it <= 1_000_000_000

// All the buckets together weigh less than two half-lives of new reports.
pub type Weight = Int where 0 <= it <= 2 * 1_000_000_000 * report_weight

pub data Bucket { class: Length, weight: Weight }

// There's a bucket only for each class that has some weight, and they're in order of size.
pub type Histogram {
  pub readonly buckets: List<Bucket> = [],
  pub readonly reports_since_fading: Int = 0,
}
  claim in_order(@buckets)

pub spec fn in_order(buckets: [Bucket]) -> Bool {
  every j in 0..buckets.size {
    every i in 0..j { buckets[i].class < buckets[j].class }
  }
}

pub fn Histogram.new() -> Histogram {
  claim result.buckets.is_empty()

  Histogram {}
}

pub fn Histogram.of(buckets: [Bucket], reports_since_fading: Int) -> Histogram {
  var histogram = Histogram { reports_since_fading }
  for bucket in buckets {
    add_weight(edit histogram.buckets, bucket.class, bucket.weight)
  }

  histogram
}

pub fn Histogram.record(edit self, length: Length, half_life: HalfLife) {
  claim @buckets.any(bucket => bucket.class == class_of(length) and bucket.weight >= report_weight)

  if @reports_since_fading >= half_life {
    fade(edit @buckets)
    @reports_since_fading = 0
  }

  add_weight(edit @buckets, class_of(length), report_weight)
  @reports_since_fading += 1
}

fn fade(edit buckets: List<Bucket>) {
  for edit bucket in buckets { bucket.weight /= 2 }
  buckets.retain(bucket => bucket.weight > 0)
}

pub fn add_weight(edit buckets: List<Bucket>, class: Length, weight: Weight) {
  at = buckets.partition_point(bucket => bucket.class < class)
  if at < buckets.size and buckets[at].class == class {
    buckets[at].weight += weight
  } else {
    buckets.insert(at, Bucket { class, weight })
  }
}
