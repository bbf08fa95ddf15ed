// What a ladder's histogram costs. These costs include the space that's used.

part of ladders

// The histogram's gross cost if its buffers already have `capacity`, which is at least the first
// step.
pub inline fn Ladder.gross_cost_from(self, capacity: Length, costs: Costs) -> i128 {
  proved require @is_valid(), costs == @rungs.costs, capacity >= @first_step
  claim result == gross_cost_from(@rungs, capacity) and 0 <= result <= 1 << 115
  claim never panics

  proof plan_starts_at_first(self)
  var at = @first
  while @class(at) < capacity and @next(at) > at {
    invariant @is_step(at)
    invariant joining_step(@rungs, at, capacity) == joining_step(@rungs, @first, capacity)
    decreases most_rungs - Int(at)

    at = @next(at)
  }

  prove at == joining_step(@rungs, @first, capacity)
  proof rung_is_small(@rungs, at, @weight)
  if @class(at) == capacity { return @gross_cost_at(at, @weight, costs) }
  if @class(at) < capacity { return i128(capacity) * (costs.wasted * @weight) }

  // The buffers that outgrow the capacity join the plan at this step.
  above = @classes.rank(capacity + 1)
  proof rank_is_between(@rungs, capacity + 1, @first, at)
  outgrown =
    @blocks[above / lanes].weight_from(above % lanes, proof_only(Int(above) / lanes), @rungs)
  proof {
    rungs_rise(@rungs, above, above)
    rung_is_small(@rungs, at, outgrown)
    rung_is_small(@rungs, at, @weight - outgrown)
  }

  i128(capacity) * (costs.wasted * (@weight - outgrown) + costs.copied * outgrown)
    + costs.allocation * outgrown
    + @gross_cost_at(at, outgrown, costs)
}

// The histogram's gross cost by the plan, in new buffers.
pub inline fn Ladder.gross_cost_if_new(self, costs: Costs) -> Int {
  proved require @is_valid(), costs == @rungs.costs
  claim result == gross_cost_from(@rungs, @first_step) + costs.to_start(@first_step) * @weight
  claim 0 <= result <= 4 * cost_limit
  claim never panics

  proof rung_is_small(@rungs, @first, @weight)
  @gross_cost_at(@first, @weight, costs) + costs.to_start(@first_step) * @weight
}

// The histogram's gross cost by plain doubling, in new buffers.
pub fn Ladder.gross_cost_by_doubling(self, start: u32, costs: Costs) -> Int {
  spec largest = max(@rungs.largest(), start)

  proved require @is_valid(), is_small(@weight, largest, costs)
  claim result == total_by_doubling(@rungs.buckets, start, costs)
  claim 0 <= result <= most_doublings * cost_limit
  claim never panics

  spec dearest =
    most_doublings * (max(largest, 1) * max(costs.copied + costs.wasted, 1) + costs.allocation)
  var total = 0
  for at, block in @blocks {
    invariant total == total_by_doubling(buckets_before(@rungs, at * lanes), start, costs)
    invariant 0 <= total <= (@weight - @rungs.weight_from(at * lanes)) * dearest

    for k in 0..lanes {
      invariant total == total_by_doubling(buckets_before(@rungs, at * lanes + k), start, costs)
      invariant 0 <= total <= (@weight - @rungs.weight_from(at * lanes + k)) * dearest

      spec rung = at * lanes + k
      proof rungs_rise(@rungs, rung, rung)
      proof weights_add_up(@rungs, rung)
      prove block.classes[k] == @rungs.class(rung) and block.weights[k] == @rungs.weight(rung)
      buffer = by_doubling(start, block.classes[k])
      (capacity, copied, allocations) = (buffer.capacity, Int(buffer.copied), buffer.allocations)
      cost = costs.copied * copied + costs.wasted * capacity + costs.allocation * allocations

      // Bounding each part by itself keeps the next step quick to prove.
      prove 0 <= costs.copied * copied <= costs.copied * (2 * largest)
      prove 0 <= costs.wasted * capacity <= costs.wasted * (2 * largest)
      prove 0 <= costs.allocation * allocations <= costs.allocation * most_doublings
      prove 0
        <= cost
        <= (costs.copied + costs.wasted) * (2 * largest) + costs.allocation * most_doublings
        <= dearest
      prove 0 <= block.weights[k] * cost <= block.weights[k] * dearest
      prove @rungs.weight_from(rung + 1) * dearest >= 0
      proof one_more_doubles(@rungs, rung, start, costs)
      total += block.weights[k] * cost
    }
  }

  total
}

// The gross cost of the buffers that start at a rung, given their weight.
inline fn Ladder.gross_cost_at(self, at: u8, weight: Int, costs: Costs) -> Int {
  proved require @is_solved_from(at), costs == @rungs.costs, 0 <= weight <= @weight
  claim result == @rungs.cost(at, weight) and 0 <= result <= 3 * cost_limit
  claim never panics

  proof {
    rung_is_small(@rungs, at, weight)
    cost_is_small(@rungs, at, weight)
  }

  intercept = cost_of_bid(@blocks[at / lanes].intercepts[at % lanes])
  prove intercept == @rungs.intercept(at) and @class(at) == @rungs.class(at)
  intercept + costs.wasted * weight * @class(at)
}
