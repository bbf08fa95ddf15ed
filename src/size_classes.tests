// Lists the classes without any bit tricks.
fn all_classes() -> List<Int> {
  var classes: List<Int> = [0, 1, 2, 3, 4]
  for power in 0..=60 {
    for multiple in 5..=8 {
      classes.push(2.pow(power).checked_mul(multiple) else Int.max_value())
    }
  }

  classes
}

expect [0, 1, 8, 9, 17, 100, 1024, 1025].map(n => class_of(n)) == [0, 1, 8, 10, 20, 112, 1024, 1280]

test "each class takes the lengths above the class before it" {
  classes = all_classes()
  for at in 1..classes.size {
    expect class_of(classes[at - 1] + 1) == classes[at]
    expect class_of(classes[at]) == classes[at]
    expect class_number(classes[at - 1] + 1) == at and class_number(classes[at]) == at
  }
}

test "a length goes to the smallest class that holds it" (length: Length) {
  expect class_of(length) == all_classes().filter(class => class >= length).min()
}

test "doubling stays on the size classes" {
  classes = all_classes()
  for class in classes { expect classes.has(doubled(class)) }
}

test "doubling leaves zero, and stops at the largest Int" {
  expect doubled(0) == 1
  expect doubled((1 << 62) - 1) == Int.max_value() - 1
  expect doubled(1 << 62) == Int.max_value()
  expect doubled(Int.max_value()) == Int.max_value()
}
