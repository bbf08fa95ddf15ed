// A histogram of the lengths that buffers reached, in which old reports count for less.

import ./size_classes { Length, class_of, is_class }

// What a new report weighs. Halving rounds down, so a report on its own is gone after nine
// half-lives.
pub const report_weight = 256

// The number of reports after which all weights are halved. Its limit keeps costs within an i128.
pub type HalfLife = Int where 1 <= it <= 1_000_000_000

// All the buckets together weigh less than two half-lives of new reports.
pub const most_weight = 2 * 1_000_000_000 * report_weight

pub type Weight = Int where 0 <= it <= most_weight

pub data Bucket { class: Length, weight: Weight }

// There's a bucket only for each class that has some weight, and they're in order of size.
pub type Histogram {
  pub readonly buckets: List<Bucket> = [],
  pub readonly reports_since_fading: Int = 0,
}
  claim are_buckets(@buckets)

pub spec fn in_order(buckets: [Bucket]) -> Bool {
  every j in 0..buckets.size {
    every i in 0..j { buckets[i].class < buckets[j].class }
  }
}

pub fn Histogram.new() -> Histogram {
  claim result.counts() == no_counts()

  Histogram {}
}

pub fn Histogram.of(take buckets: List<Bucket>, reports_since_fading: Int) -> Histogram {
  proved require are_buckets(buckets)
  claim result.counts() == Counts { buckets, reports_since_fading }

  Histogram { buckets, reports_since_fading }
}

pub fn Histogram.record(edit self, length: Length, half_life: HalfLife) {
  proved require @counts().fit(half_life)
  claim @counts().follow((old self).counts(), length, half_life) and @counts().fit(half_life)
  claim @buckets.any(bucket => bucket.class == class_of(length) and bucket.weight >= report_weight)
  claim never panics

  if @reports_since_fading >= half_life {
    fade(edit @buckets)
    @reports_since_fading = 0
  }

  add_report(edit @buckets, class_of(length))
  @reports_since_fading += 1
}

pub fn Histogram.weight(self) -> Int {
  proved require total_weight(@buckets) <= most_weight
  claim result == total_weight(@buckets)
  claim never panics

  var weight = 0
  for at, bucket in @buckets {
    invariant weight == total_weight(@buckets[..at])

    weight += bucket.weight
  }

  weight
}

pub fn Histogram.weight_of_empties(self) -> Int {
  claim result == weight_of(@buckets, 0)
  claim never panics

  if @buckets.first() is some(smallest) and smallest.class == 0 { smallest.weight } else { 0 }
}

fn fade(edit buckets: List<Bucket>) {
  proved require are_buckets(buckets)
  claim are_faded(buckets, old buckets)

  for edit bucket in buckets { bucket.weight /= 2 }
  prove buckets == halved(old buckets)
  buckets.retain(bucket => bucket.weight > 0)
  proof fading_halves(old buckets)
}

pub fn add_report(edit buckets: List<Bucket>, class: Length) {
  proved require are_buckets(buckets), is_class(class)
  proved require total_weight(buckets) + report_weight <= most_weight
  claim have_one_more(buckets, old buckets, class)
  claim buckets.any(bucket => bucket.class == class and bucket.weight >= report_weight)
  claim every bucket in buckets {
    bucket.class == class or has_class(old buckets, bucket.class)
  }

  claim never panics

  at = buckets.partition_point(bucket => bucket.class < class)
  if at < buckets.size and buckets[at].class == class {
    buckets[at].weight += report_weight
  } else {
    buckets.insert(at, Bucket { class, weight: report_weight })
  }
}

// A histogram as claims see it, whichever form its site is in.
pub spec data Counts { buckets: List<Bucket>, reports_since_fading: Int }

pub spec fn no_counts() -> Counts { Counts { buckets: [], reports_since_fading: 0 } }

pub spec fn Histogram.counts(self) -> Counts {
  Counts { buckets: @buckets, reports_since_fading: @reports_since_fading }
}

// Whether these are the earlier counts and one more report. If a half-life of reports has gone by,
// all the weights are halved first.
pub spec fn Counts.follow(self, earlier: Counts, length: Length, half_life: HalfLife) -> Bool {
  is_fading = earlier.reports_since_fading == half_life
  @reports_since_fading == (if is_fading { 0 } else { earlier.reports_since_fading }) + 1
    and every class: Length {
      before = weight_of(earlier.buckets, class)
      weight_of(@buckets, class)
        == (if is_fading { before / 2 } else { before })
          + (if class == class_of(length) { report_weight } else { 0 })
    }
}

// Whether the reports from before the last fading weigh no more than one half-life of new ones.
pub spec fn Counts.fit(self, half_life: HalfLife) -> Bool {
  0 <= @reports_since_fading <= half_life
    and total_weight(@buckets) <= (half_life + @reports_since_fading) * report_weight
}

pub spec fn are_buckets(buckets: [Bucket]) -> Bool {
  in_order(buckets) and every bucket in buckets { is_class(bucket.class) and bucket.weight > 0 }
}

pub spec fn has_class(buckets: [Bucket], class: Int) -> Bool {
  any bucket in buckets { bucket.class == class }
}

// Whether a capacity is at most the largest bucket's class.
pub spec fn is_in_range(capacity: Int, buckets: [Bucket]) -> Bool {
  buckets.last() is some(largest) and capacity <= largest.class
}

pub spec fn total_weight(buckets: [Bucket]) -> Int { buckets.sum(bucket => bucket.weight) }

pub spec fn weight_of(buckets: [Bucket], class: Int) -> Int {
  buckets.sum(bucket => if bucket.class == class { bucket.weight } else { 0 })
}

pub spec fn have_one_more(buckets: [Bucket], earlier: [Bucket], added: Length) -> Bool {
  are_buckets(buckets)
    and total_weight(buckets) == total_weight(earlier) + report_weight
    and every class: Length {
      weight_of(buckets, class)
        == weight_of(earlier, class) + if class == added { report_weight } else { 0 }
    }
}

pub spec fn are_faded(buckets: [Bucket], earlier: [Bucket]) -> Bool {
  are_buckets(buckets)
    and 2 * total_weight(buckets) <= total_weight(earlier)
    and every class: Length { weight_of(buckets, class) == weight_of(earlier, class) / 2 }
}

pub spec fn halved(buckets: [Bucket]) -> [Bucket] {
  buckets.map(bucket => Bucket { ..bucket, weight: bucket.weight / 2 })
}

pub spec fn with_weight(buckets: [Bucket]) -> [Bucket] {
  buckets.filter(bucket => bucket.weight > 0)
}

pub proof fn report_has_a_bucket(
  counts: Counts,
  earlier: Counts,
  length: Length,
  half_life: HalfLife,
) {
  require counts.follow(earlier, length, half_life)
  claim has_class(counts.buckets, class_of(length))
}

pub proof fn empties_come_first(buckets: [Bucket]) {
  require are_buckets(buckets)
  claim weight_of(buckets, 0)
    == if buckets.size > 0 and buckets[0].class == 0 { buckets[0].weight } else { 0 }
  claim 0 <= weight_of(buckets, 0) <= total_weight(buckets)
}

// The weights say all that there is to say about some buckets.
pub proof fn same_weights_same_buckets(buckets: [Bucket], others: [Bucket]) {
  require are_buckets(buckets), are_buckets(others)
  require every class: Length { weight_of(buckets, class) == weight_of(others, class) }
  claim buckets == others
  decreases buckets.size

  if buckets.last() is some(last) { largest_is_last(buckets, last.class) }

  if others.last() is some(last) {
    largest_is_last(buckets, last.class)
    (rest, other_rest) = (buckets[..buckets.size - 1], others[..others.size - 1])

    same_weights_same_buckets(rest, other_rest)
  }
}

proof fn largest_is_last(buckets: [Bucket], class: Length) {
  require are_buckets(buckets)
  claim if not is_in_range(class, buckets) { weight_of(buckets, class) == 0 }
  claim if buckets.last() is some(last) and last.class == class {
    weight_of(buckets, class) == last.weight
  }
}

pub proof fn fading_halves(buckets: [Bucket]) {
  require are_buckets(buckets)
  claim are_faded(with_weight(halved(buckets)), buckets)

  prove every class: Length {
    weight_of(halved(buckets), class) == weight_of(buckets, class) / 2
  }
}
