// What a ladder says about its plan: the steps, and how a buffer grows through them.

part of ladders

// Returns the step that comes after one, or that one if it's the last.
inline fn Ladder.next(self, at: u8) -> u8 {
  proved require @is_solved_from(@first), @is_step(at)
  claim result == @rungs.choice(at + 1) and result >= at and @is_step(result)
  claim if result > at { @rungs.class(result) > @rungs.class(at) } else { at + 1 == @rungs.count() }
  claim never panics

  proof choice_is_a_rung(@rungs, at + 1)
  @blocks[at / lanes].next[at % lanes]
}

pub fn Ladder.steps(self) -> List<Length> {
  proved require @is_valid()
  claim result == @rungs.steps()
  claim never panics

  proof plan_starts_at_first(self)
  var at = @first, steps: List<Length> = [@first_step]
  while @next(at) > at {
    invariant steps + @rungs.steps_at(at)[1..] == @rungs.steps()

    at = @next(at)
    steps.push(@class(at))
  }

  steps
}

pub inline fn Ladder.capacity_for(self, needed: Length) -> Length {
  proved require @is_valid()
  claim result == holding(@rungs.steps(), needed)
  claim never panics

  proof plan_starts_at_first(self)
  var at = @first, capacity: Length = @first_step
  while capacity < needed {
    invariant holding([capacity] + @rungs.steps_at(at)[1..], needed)
      == holding(@rungs.steps(), needed)
    decreases (most_rungs - Int(at), max(needed - capacity, 0))

    next = @next(at)
    capacity = if next > at { @class(next) } else { doubled(capacity) }
    at = max(at, next)
  }

  capacity
}

pub inline fn Ladder.first_allocation(self) -> Length {
  proved require @is_valid()
  claim result == first_allocation_of(@rungs.steps())
  claim never panics

  @capacity_for(1)
}

// Returns a buffer that has grown from `start` by the plan, until it holds `needed` elements. It
// skips the steps up to `start`, and a start of 0 gives a new buffer.
pub inline fn Ladder.climb(self, start: Length, needed: Length) -> Buffer {
  proved require @is_valid(), needed <= longest, start == 0 or start < needed
  claim needed <= result.capacity <= max(@rungs.largest(), 2 * needed)
  claim start <= result.copied <= start + 8 * result.capacity
  claim 0 <= result.allocations <= result.capacity
  claim never panics

  proof plan_starts_at_first(self)
  proof rungs_rise(@rungs, @first, @first)
  var at = @first
  var capacity: Length = @first_step
  var copied = 0
  var allocations = Int(@first_step > start)
  while capacity < needed {
    invariant 0 <= copied <= 8 * capacity and 0 <= allocations <= capacity
    decreases (most_rungs - Int(at), max(needed - capacity, 0))

    spec outgrown = capacity
    if capacity > start { copied += capacity }
    next = @next(at)
    proof rungs_rise(@rungs, next, next)
    capacity = if next > at { @class(next) } else { doubled(capacity) }
    proof classes_are_spread(outgrown, capacity)
    allocations += Int(capacity > start)
    at = max(at, next)
  }

  Buffer { capacity, copied: start + copied, allocations }
}
