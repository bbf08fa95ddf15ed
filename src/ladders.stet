// A histogram that keeps its cheapest plan up to date, with as little work as it can.
//
// It solves the same dynamic program as search.stet, but keeps each bucket's part of the solution.
// That depends only on the buckets above it, so a report leaves most of them as they were.
//
// As in the search, costs here are gross. They charge for all of a buffer's final capacity, where a
// Site's only charge for the part that's unused. That adds the same amount to any plan and any
// start, so two gross costs compare as the real ones do, but one can't be compared with a Site's.
//
// Most reports fit in the plan's first step, and can only make a lower first step more attractive.
// The ladder knows how many of those it can take before that happens, and just counts them.
//
// This file counts reports and plans. Each of the ladder's other jobs has a part in ladders/.

part ladders/layout, ladders/steps, ladders/gross_costs, ladders/growth_limit
part ladders/fading, ladders/floor, proofs/ladders

import ./blocks {
  Block, Row, are_laid_out, are_solved, block_adds_up, cost_of_bid, have_credits_of, is_steady,
  lanes, plan_blocks,
}
import ./class_sets { ClassSet, classes_of }
import ./costs { Costs, total_cost, used_cost }
import ./doubling { by_doubling, doubling_cost, most_doublings, total_by_doubling }
import ./histograms {
  Bucket, add_report, are_buckets, fading_halves, halved, have_one_more, most_weight, report_weight,
  total_weight, weight_of, with_weight,
}
import ./plans { Buffer, GrowthLimit, Plan, first_allocation_of, holding, keep_to, may_follow }
import ./proofs/floors {
  floor_is_safe, held_by, is_margin, is_rate, rate_covers_first, rate_is_found, slack, some_is_held,
}
import ./proofs/recurrence
import ./proofs/reports {
  first_stays, has_gained, have_report_at, is_credit, margin_gains, rate_stays, report_fits,
  solution_gains, steps_stay, weight_gains, with_report,
}
import ./proofs/rungs {
  Rungs, choice_is_a_rung, choices_rise, cost_is_small, cost_limit, intercept_is, is_small, longest,
  most_buckets, most_rungs, rung_is_small, rungs_are_few, rungs_rise, steps_are_the_same,
  waiting_comes_first, weights_add_up,
}
import ./proofs/starts { cost_of_start, joining_step, start_costs_that }
import ./size_classes { Length, class_is_smallest, class_of, classes_are_spread, doubled }

pub type Ladder {
  // The histogram and the prices that the ladder stands for.
  pub readonly rungs: ProofOnly<Rungs>,

  // There's a rung for each bucket, and then weightless copies of the last one fill its block. The
  // solution is exact from the first step up. Below that it may have missed some reports, so a cost
  // may be too low.
  blocks: List<Block> = [],
  pub readonly weight: Int = 0,

  // The plan's first step, and where it is.
  pub readonly first_step: u32 = 0,
  first: u8 = 0,

  // Until the ladder weighs more than this, reports that fit in the first step can't make a rung
  // between it and the floor a better one.
  steady_until: Int = 0,

  // The blocks below the floor aren't planned for. ladders/floor.stet explains these three.
  floor: u8 = 0,
  margin: Int = 0,
  rate_limit: Int = 0,

  classes: ClassSet = ClassSet.new(),
}

// What's true between calls. The ladder stands for its rungs, and has the recurrence's solution
// from their best first step up.
pub spec fn Ladder.is_valid(self) -> Bool {
  @is_solved_from(@first)
    and @first == @rungs.choice(0)
    and @is_steady()
    and @has_floor()
    and @has_rate()
    and @margin >= -(1 << 60)
}

// Returns how much a ladder can weigh before its costs might not fit in a bid.
pub fn weight_limit(largest: Length, costs: Costs) -> Int {
  claim 0 <= result <= cost_limit
  claim result == 0 or is_small(result, largest, costs)
  claim not is_small(result + 1, largest, costs)
  claim never panics

  if largest > longest { return 0 }
  cost_limit / (max(largest, 1) * max(costs.copied + costs.wasted, 1) + costs.allocation)
}

pub fn Ladder.of(buckets: [Bucket], costs: Costs) -> Ladder {
  proved require Rungs { buckets, costs }.fit()
  claim result.is_valid() and result.rungs == Rungs { buckets, costs }
  claim never panics

  var ladder = Ladder { rungs: proof_only(Rungs { buckets, costs }) }
  ladder.lay_out(buckets)
  ladder.plan_afresh(0, costs)
  ladder
}

// Adds a report to a rung, and returns whether that may have changed the plan.
pub inline fn Ladder.add(edit self, at: u8, costs: Costs) -> Bool {
  proved require @is_valid(), costs == @rungs.costs, at < @rungs.buckets.size
  proved require is_small(@weight + report_weight, @rungs.largest(), costs)
  proved require @weight + report_weight <= most_weight
  claim @is_valid() and @rungs.costs == costs
  claim have_one_more(@rungs.buckets, old @rungs.buckets, (old @rungs).buckets[at].class)
  claim has_gained(@rungs.buckets, old @rungs.buckets, at)
  claim result or @rungs.steps() == (old @rungs).steps()
  claim @weight == old @weight + report_weight and @rungs.largest() == (old @rungs).largest()
  claim never panics

  spec earlier = self
  credit = @blocks[at / lanes].credits[at % lanes]
  @count(at)
  @weight += report_weight
  @margin += credit
  proof report_is_noted(self, earlier, at)
  if at > @first or @weight > @steady_until or @margin < 0 {
    @plan_again(max(at, @first) / lanes, costs)
    return true
  }

  proof plan_still_stands(self, earlier, at)
  false
}

// Adds a report to a rung's weight, and to nothing else.
inline fn Ladder.count(edit self, at: u8) {
  proved require @rungs.fit(), @is_laid_out(), at < @rungs.buckets.size
  proved require is_small(@rungs.total() + report_weight, @rungs.largest(), @rungs.costs)
  proved require @rungs.total() + report_weight <= most_weight
  claim @is_laid_out() and have_report_at(@rungs, old @rungs, at)
  claim differ_only_in_weights(@blocks, old @blocks)
  claim have_one_more(@rungs.buckets, old @rungs.buckets, (old @rungs).buckets[at].class)
  claim has_gained(@rungs.buckets, old @rungs.buckets, at)
  claim @rungs.total() == (old @rungs).total() + report_weight
  claim never panics

  proof rungs_are_few(@rungs)

  @blocks[at / lanes].weights[at % lanes] += report_weight
  @rungs = proof_only(Rungs { ..@rungs, buckets: with_report(@rungs.buckets, at) })
  proof report_fits(@rungs, old @rungs, at)
}

// Plans from the last block down. `floor` is a guess at where the floor will be.
fn Ladder.plan_afresh(edit self, floor: Int, costs: Costs) {
  proved require @rungs.fit(), @is_laid_out(), @is_topped(), costs == @rungs.costs
  proved require 0 <= floor < @blocks.size
  claim @is_valid()
  claim never panics

  proof rungs_are_few(@rungs)
  @weight = @weigh()
  @floor = u8(floor)
  @plan_from(@blocks.size - 1, costs)
  @place_floor(costs)
}

fn Ladder.plan_again(edit self, top: Int, costs: Costs) {
  proved require @can_plan_from(top), @has_floor(), costs == @rungs.costs
  claim @is_valid()
  claim never panics

  @plan_from(top, costs)
  (added, held) = @rate(@floor, costs)
  proof limit_is_small(@rungs, @rate_limit, held)
  if @margin < 0 or @floor > 0 and added > @rate_limit * held {
    @place_floor(costs)
  } else {
    proof {
      if @floor > 0 { rate_is_found(@rate_limit, @rungs, @floor * lanes, @first) }
      first_is_best(@rungs, @floor * lanes, @first, @steady_until, @rate_limit)
    }
  }
}

simd fn Ladder.plan_from(edit self, top: Int, costs: Costs) {
  proved require @can_plan_from(top), costs == @rungs.costs
  claim @is_planned() and have_credits_of(@blocks, old @blocks)
  claim never panics

  choice = plan_blocks(edit @blocks, @floor, top, @weight, costs, @rungs)
  @first = choice.first
  @first_step = @class(choice.first)
  @steady_until = @weight + choice.spare_weight
}
