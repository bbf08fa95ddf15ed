// The reports that change more than one rung, since they fade the weights or bring a new class.

part of ladders

// Adds a report that may be the first of its class, after halving the weights if they're due to.
pub fn Ladder.fade_and_add(edit self, is_fading: Bool, length: Length, costs: Costs) {
  spec largest = max((old @rungs).largest(), class_of(length))
  spec kept = if is_fading { with_weight(halved(old @rungs.buckets)) } else { old @rungs.buckets }

  proved require @is_valid(), costs == @rungs.costs
  proved require is_small(@weight + report_weight, largest, costs)
  proved require total_weight(kept) + report_weight <= most_weight
  claim @is_valid() and @rungs.costs == costs
  claim have_one_more(@rungs.buckets, kept, class_of(length))
  claim @weight <= old @weight + report_weight and @rungs.largest() <= largest
  claim never panics

  proof {
    rungs_are_few(@rungs)
    buckets_are_rungs(@rungs)
    fading_halves(@rungs.buckets)
    weights_add_up(@rungs, @rungs.count())
  }

  prove @is_topped()
  var floor = Int(@floor)
  has_lost_bucket = is_fading and @fade()
  prove with_weight(@rungs.buckets) == kept and (has_lost_bucket or @rungs.buckets == kept)
  prove are_buckets(kept) and total_weight(kept) <= old @weight and none_above(kept, largest)
  proof if not has_lost_bucket { buckets_fit(@rungs, old @weight + report_weight, largest) }
  if not has_lost_bucket and @find(length) is some(at) {
    proof rungs_are_few(@rungs)
    @count(at)
  } else {
    floor_class = @blocks[@floor].classes[0]
    proof rung_is_small(old @rungs, @floor * lanes, 0)
    var buckets = @buckets()
    add_report(edit buckets, class_of(length))
    @rungs = proof_only(Rungs { buckets, costs })
    proof buckets_fit(@rungs, old @weight + report_weight, largest)
    @lay_out(buckets)
    floor = min(Int(@classes.rank(floor_class)) / lanes, @blocks.size - 1)
  }

  proof rungs_are_few(@rungs)
  @plan_afresh(floor, costs)
}

// Halves the weights, and returns whether that left a bucket with none.
fn Ladder.fade(edit self) -> Bool {
  proved require @rungs.fit(), @is_laid_out()
  claim @rungs == Rungs { ..old @rungs, buckets: halved(old @rungs.buckets) }
  claim @is_laid_out() and differ_only_in_weights(@blocks, old @blocks)
  claim result or with_weight(@rungs.buckets) == @rungs.buckets
  claim never panics

  var has_lost = false
  for at in 0..@blocks.size { has_lost |= halve(edit @blocks[at].weights) }

  @rungs = proof_only(Rungs { ..@rungs, buckets: halved(@rungs.buckets) })
  proof blocks_are_halved(@blocks, old @blocks, @rungs, old @rungs, has_lost)
  has_lost
}

inline fn halve(edit weights: Row) -> Bool {
  claim is_halved(weights, old weights, result)

  var lost = 0
  for k in 0..lanes {
    lost += Int(weights[k] == 1)
    weights[k] >>= 1
  }

  lost > 0
}
