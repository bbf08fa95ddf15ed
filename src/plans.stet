// A plan is the sequence of capacities that a buffer grows through.

import ./size_classes {
  Length, class_number, classes_are_few, classes_are_spread, doubled, is_class,
  numbers_are_in_order,
}

// The sequence is these steps, smallest first, and then doubling from the last of them.
pub data Plan { steps: List<Length> } where steps.size > 0

pub fn plain_doubling(start: Length) -> Plan { Plan { steps: [start] } }

// A new buffer's initial capacity, which can be 0.
pub fn Plan.first_step(self) -> Length { @steps[0] }

// Returns the first room that a new buffer is given. That's the first step, unless that's 0.
pub inline fn Plan.first_allocation(self) -> Length {
  claim result == first_allocation_of(@steps)
  claim never panics

  @capacity_for(1)
}

pub spec fn first_allocation_of(steps: [Length]) -> Length { holding(steps, 1) }

// How many times larger a step can be than the one before it. Doubling keeps to any such limit.
pub type GrowthLimit = Int where it >= 2

// Whether one step can come after another. A buffer's first allocation isn't limited.
pub inline fn may_follow(step: Length, next: Length, limit: GrowthLimit) -> Bool {
  step == 0 or next <= i128(limit) * step
}

pub fn Plan.keeps_to(self, limit: GrowthLimit) -> Bool {
  claim result == keep_to(@steps, limit)
  claim never panics

  every at in 1..@steps.size { may_follow(@steps[at - 1], @steps[at], limit) }
}

pub spec fn keep_to(steps: [Length], limit: GrowthLimit) -> Bool {
  every at in 1..steps.size { steps[at - 1] == 0 or steps[at] <= limit * steps[at - 1] }
}

pub spec fn are_rising_classes(steps: [Length]) -> Bool {
  every j in 0..steps.size {
    is_class(steps[j]) and every i in 0..j { steps[i] < steps[j] }
  }
}

// Whether some steps are a sequence of size classes that keeps to a limit.
pub spec fn is_sequence(steps: [Length], limit: GrowthLimit) -> Bool {
  steps.size > 0 and are_rising_classes(steps) and keep_to(steps, limit)
}

// Returns the first capacity in the sequence that holds `needed` elements.
pub fn Plan.capacity_for(self, needed: Length) -> Length {
  claim result >= needed
  claim @steps.has(result) or result < 2 * needed
  claim result == @holding(needed)
  claim if @is_of_classes() { is_class(result) }
  claim never panics
  claim terminates

  for step in @steps {
    if step >= needed { return step }
  }

  var capacity = @steps[@steps.size - 1]
  while capacity < needed { capacity = doubled(capacity) }

  capacity
}

pub spec fn Plan.is_of_classes(self) -> Bool {
  every step in @steps { is_class(step) }
}

// A buffer that's filled one element at a time, and all that it has copied so far. That's an i128,
// since the capacities that lead up to the largest Int add up to more than it.
pub data Buffer { capacity: Length, copied: i128 = 0, allocations: Int = 0 }

// A new buffer has to allocate its capacity, unless that's 0.
pub fn Buffer.new(capacity: Length) -> Buffer {
  Buffer { capacity, allocations: Int(capacity > 0) }
}

// Fills a buffer to a length. Each time it's full, all of it is copied to the plan's next capacity.
pub fn Buffer.fill_to(edit self, length: Length, plan: Plan) {
  proved require plan.is_of_classes(), @has_grown_little()
  claim @capacity >= length and @continues(old self, plan, length)
  claim @has_grown_little()
  claim never panics

  while @capacity < length {
    invariant @has_grown_little()

    spec outgrown = @capacity
    @copied += @capacity
    @allocations += 1
    @capacity = plan.capacity_for(@capacity + 1)
    proof classes_are_few(@capacity)
    proof if is_class(outgrown) {
      classes_are_spread(outgrown, @capacity)
      numbers_are_in_order(@capacity, outgrown)
    }
  }
}

// A buffer may start with any capacity, but the classes below its own add up to at most 8 times it.
// It allocates each of them at most once.
pub spec fn Buffer.has_grown_little(self) -> Bool {
  (@copied == 0 and 0 <= @allocations <= 1)
    or is_class(@capacity)
      and 0 <= @copied <= Int.max_value() + 8 * @capacity
      and 0 <= @allocations <= class_number(@capacity) + 2 <= 250
}

// What `capacity_for` returns.
pub spec fn Plan.holding(self, needed: Length) -> Length { holding(@steps, needed) }

pub spec fn holding(steps: [Length], needed: Length) -> Length {
  claim result >= needed
  claim steps.is_empty() or steps.has(result) or result < 2 * needed

  steps.first_where(step => step >= needed) else doubled_to(steps.last() else 0, needed)
}

pub proof fn next_step_holds(steps: [Length], at: Int) {
  require are_rising_classes(steps), 0 <= at < steps.size - 1
  claim holding(steps, steps[at] + 1) == steps[at + 1]
}

// Apart from its first allocation, a buffer grows to at most the limit times what it has outgrown.
pub proof fn growth_is_limited(steps: [Length], limit: GrowthLimit, needed: Length) {
  require is_sequence(steps, limit), needed > 0

  capacity = holding(steps, needed)
  claim is_class(capacity)
  claim capacity <= limit * (needed - 1) or capacity == first_allocation_of(steps)

  last = steps[steps.size - 1]
  if last < needed { doubling_is_limited(last, needed) }
}

proof fn doubling_is_limited(capacity: Length, needed: Length) {
  require is_class(capacity), capacity < needed
  claim is_class(doubled_to(capacity, needed))
  claim doubled_to(capacity, needed) <= max(2 * (needed - 1), 1)
  decreases needed - capacity

  if doubled(capacity) < needed { doubling_is_limited(doubled(capacity), needed) }
}

// Whether a buffer that has this capacity only doubles from then on.
pub spec fn Plan.doubles_from(self, capacity: Length) -> Bool {
  every needed: Length {
    needed <= capacity or @holding(needed) == doubled_to(capacity, needed)
  }
}

pub spec fn doubled_to(capacity: Length, needed: Length) -> Length {
  claim result >= needed
  claim capacity >= needed or result < 2 * needed
  decreases max(needed - capacity, 0)

  if capacity >= needed {
    capacity
  } else {
    doubled_to(min(max(2 * capacity, 1), Int.max_value()), needed)
  }
}

// The capacity that a buffer ends with, if it has `capacity` now and is filled to `length`.
pub spec fn Plan.final_capacity(self, capacity: Length, length: Length) -> Int {
  decreases max(length - capacity, 0)

  if capacity >= length { capacity } else { @final_capacity(@holding(capacity + 1), length) }
}

// The number of elements that it copies on the way.
pub spec fn Plan.copies(self, capacity: Length, length: Length) -> Int {
  decreases max(length - capacity, 0)

  if capacity >= length { 0 } else { capacity + @copies(@holding(capacity + 1), length) }
}

// The number of times that it grows.
pub spec fn Plan.growths(self, capacity: Length, length: Length) -> Int {
  decreases max(length - capacity, 0)

  if capacity >= length { 0 } else { 1 + @growths(@holding(capacity + 1), length) }
}

// Whether a buffer is one that `earlier` turns into, on its way to `length` or beyond.
pub spec fn Buffer.continues(self, earlier: Buffer, plan: Plan, length: Length) -> Bool {
  every goal: Length {
    if goal >= length {
      plan.final_capacity(@capacity, goal) == plan.final_capacity(earlier.capacity, goal)
        and @copied + plan.copies(@capacity, goal)
          == earlier.copied + plan.copies(earlier.capacity, goal)
        and @allocations + plan.growths(@capacity, goal)
          == earlier.allocations + plan.growths(earlier.capacity, goal)
    }
  }
}
