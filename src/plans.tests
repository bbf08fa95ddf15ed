test "a plan goes through its steps, and then doubles" {
  plan = Plan { steps: [16, 112] }
  expect plan.first_step() == 16
  expect [0, 16, 17, 112, 113, 225].map(n => plan.capacity_for(n)) == [16, 16, 112, 112, 224, 448]
}

test "a plan that ends at zero still grows" {
  expect plain_doubling(0).capacity_for(0) == 0
  expect plain_doubling(0).capacity_for(3) == 4
}

test "growth stops at the largest Int" {
  expect plain_doubling(8).capacity_for(1 << 62) == 1 << 62
  expect plain_doubling(8).capacity_for((1 << 62) + 1) == Int.max_value()
  expect plain_doubling(7).capacity_for(Int.max_value()) == Int.max_value()
}

test "a buffer copies each capacity that it outgrows" {
  plan = Plan { steps: [16, 112] }
  var buffer = Buffer { capacity: 16 }
  buffer.fill_to(16, plan)
  expect buffer == Buffer { capacity: 16, copied: 0 }
  buffer.fill_to(113, plan)
  expect buffer == Buffer { capacity: 224, copied: 16 + 112, allocations: 2 }
}

test "a new buffer has made one allocation, unless it has no capacity" {
  expect Buffer.new(16).allocations == 1 and Buffer.new(0).allocations == 0
}

test "a buffer of another size joins the plan at its next step" {
  var buffer = Buffer { capacity: 50 }
  buffer.fill_to(51, Plan { steps: [16, 112] })
  expect buffer == Buffer { capacity: 112, copied: 50, allocations: 1 }
}

test "a buffer can copy more elements than an Int can count" {
  var buffer = Buffer { capacity: 7 << 59 }
  buffer.fill_to(Int.max_value(), plain_doubling(7))
  expect buffer
    == Buffer { capacity: Int.max_value(), copied: i128(21) * (1 << 59), allocations: 2 }
}

test "a step can be the limit times the one before, and anything can come after 0" {
  expect Plan { steps: [0, 128, 1024] }.keeps_to(8)
  expect not Plan { steps: [0, 128, 1024] }.keeps_to(7)
  expect not Plan { steps: [1, 3, 4] }.keeps_to(2)
  expect Plan { steps: [1, Int.max_value()] }.keeps_to(Int.max_value())
  expect Plan { steps: [1 << 62, Int.max_value()] }.keeps_to(Int.max_value())
}
