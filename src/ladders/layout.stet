// How a ladder lays out a histogram's buckets in blocks, and reads them back.

part of ladders

fn Ladder.lay_out(edit self, buckets: [Bucket]) {
  proved require @rungs.fit(), buckets == @rungs.buckets
  claim @is_laid_out() and @is_topped()
  claim never panics

  proof rungs_are_few(@rungs)
  @blocks = List.filled_by(buckets.size.ceil_div(lanes), at => block_of(buckets, at, @rungs))
  @classes = ClassSet.of(buckets)
}

inline fn block_of(buckets: [Bucket], at: Int, rungs: ProofOnly<Rungs>) -> Block {
  proved require rungs.fit(), buckets == rungs.buckets, 0 <= at * lanes < buckets.size
  claim result.holds(at, rungs) and result.weight_above == 0
  claim never panics

  proof rungs_are_few(rungs)
  var classes = [u32(0); lanes], weights = [0; lanes]
  for k in 0..lanes {
    bucket = buckets.get(at * lanes + k) else Bucket { ..buckets[buckets.size - 1], weight: 0 }
    classes[k] = u32(bucket.class)
    weights[k] = bucket.weight
  }

  Block { classes, weights }
}

// Returns the buckets that have some weight.
pub fn Ladder.buckets(self) -> List<Bucket> {
  proved require @is_laid_out(), @rungs.buckets.size <= most_buckets
  claim result == with_weight(@rungs.buckets)
  claim never panics

  var buckets = List<Bucket>()
  buckets.reserve(@blocks.size * lanes + 1)
  for at, block in @blocks {
    invariant buckets == weighty_before(@rungs, at * lanes) and buckets.size <= at * lanes

    for k in 0..lanes {
      invariant buckets == weighty_before(@rungs, at * lanes + k) and buckets.size <= at * lanes + k

      proof rung_is_bucket(@rungs, at * lanes + k)
      proof one_more_is_weighed(@rungs, at * lanes + k)
      weight = block.weights[k]
      if weight > 0 { buckets.push(Bucket { class: block.classes[k], weight }) }
    }
  }

  buckets
}

// Returns the rung that counts a length, if it has one.
pub inline fn Ladder.find(self, length: Length) -> u8? {
  require length <= longest
  proved require @rungs.fit(), @is_laid_out()
  claim if result is some(at) {
    at < @rungs.buckets.size and @rungs.buckets[at].class == class_of(length)
  }

  claim if result is not none { class_of(length) <= @rungs.largest() }
  claim never panics

  proof rank_is_position(@rungs, length)
  proof buckets_are_rungs(@rungs)
  if @classes.has_class_of(length) { @classes.rank(length) } else { none }
}

inline fn Ladder.class(self, at: u8) -> u32 {
  proved require @is_laid_out(), at < @rungs.count()
  claim result == @rungs.class(at)
  claim never panics

  @blocks[at / lanes].classes[at % lanes]
}

pub fn Ladder.largest(self) -> Length {
  proved require @is_laid_out()
  claim result == @rungs.largest()
  claim never panics

  @blocks[@blocks.size - 1].classes[lanes - 1]
}

pub inline fn Ladder.weight_of_empties(self) -> Int {
  proved require @is_valid()
  claim result == weight_of(@rungs.buckets, 0)
  claim never panics

  proof empties_come_first(@rungs)
  if @class(0) == 0 { @blocks[0].weights[0] } else { 0 }
}

fn Ladder.weigh(self) -> Int {
  proved require @rungs.fit(), @is_laid_out()
  claim result == @rungs.total()
  claim never panics

  var weight = 0
  for at, block in @blocks {
    invariant weight == @rungs.total() - @rungs.weight_from(at * lanes)

    proof block_adds_up(@rungs, at)
    weight += block.weights[0] + block.weights[1] + block.weights[2] + block.weights[3]
  }

  weight
}
