// A ladder doesn't plan for the growth limit. It only checks whether its plan keeps to one.

part of ladders

pub inline fn Ladder.keeps_to(self, limit: GrowthLimit) -> Bool {
  proved require @is_valid()
  claim if result { keep_to(@rungs.steps(), limit) }
  claim never panics

  proof plan_starts_at_first(self)

  // Following a long plan is slow, so this first clears as many whole blocks as it can.
  var cleared = @blocks.size
  while cleared > @first / lanes and @is_clear(cleared - 1, limit) { cleared -= 1 }

  var at = @first
  while at < cleared * lanes and @next(at) > at {
    invariant if keep_to(@rungs.steps_at(at), limit) { keep_to(@rungs.steps(), limit) }
    decreases most_rungs - Int(at)

    if not may_follow(@class(at), @class(@next(at)), limit) { return false }
    at = @next(at)
  }

  proof if at >= cleared * lanes { clear_steps_keep_to(@rungs, cleared * lanes, at, limit) }
  true
}

// Whether a block's furthest next step is in reach of its smallest class, and so of all of them.
inline fn Ladder.is_clear(self, at: Int, limit: GrowthLimit) -> Bool {
  proved require @is_valid(), @first / lanes <= at < @blocks.size
  claim if result {
    every rung in at * lanes..at * lanes + lanes { is_clear(@rungs, rung, limit) }
  }

  claim never panics

  proof choice_is_a_rung(@rungs, at * lanes + lanes)
  proof block_is_clear(@rungs, at * lanes, limit)
  block = @blocks[at]
  @class(block.next[lanes - 1]) <= i128(limit) * block.classes[0]
}
