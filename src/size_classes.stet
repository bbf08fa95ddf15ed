// Size classes are the capacities that the package recommends, and the buckets of its histograms.
//
// Each length up to 8 is a class. After that there are four classes to each doubling (10, 12, 14,
// 16, 20, 24 and so on), which is as fine as common allocators go. The last class is the largest
// Int, since 2^63 doesn't fit.

// A number of elements.
pub type Length = Int where it >= 0

// A class is a power of two times a number up to 8, so it has three bits and then only zeros.
pub spec fn is_class(length: Length) -> Bool {
  opaque

  length <= 8 or length == Int.max_value() or (length >> length.trailing_zeros()) < 8
}

// Returns the smallest size class that holds a length.
pub fn class_of(length: Length) -> Length {
  claim result >= length
  claim result - length <= length / 4
  claim is_class(result)

  if length <= 8 { return length }
  spacing = 1 << ((length - 1).bit_width() - 3)
  last_in_class = (length - 1) | (spacing - 1)
  if last_in_class == Int.max_value() { last_in_class } else { last_in_class + 1 }
}

// Returns how many size classes are too small for a length.
pub fn class_number(length: Length) -> Int {
  claim result >= 0
  claim if length <= 1 << 31 { result <= 120 }
  claim never panics

  if length <= 8 { return length }
  shift = (length - 1).bit_width() - 3
  4 * shift + ((length - 1) >> shift) + 1
}

// Returns the capacity that plain doubling goes to next. Twice a size class is a size class.
pub fn doubled(capacity: Length) -> Length {
  claim result == min(max(2 * capacity, 1), Int.max_value())
  claim if is_class(capacity) { is_class(result) }

  if capacity > Int.max_value() / 2 { Int.max_value() } else { max(2 * capacity, 1) }
}

// The smallest class that's larger than a length.
pub spec fn class_after(length: Length) -> Length {
  opaque

  claim is_class(result) and result <= max(2 * length, 1)
  claim result > length or length == Int.max_value()
  claim every class: Length {
    if is_class(class) and class > length { class >= result }
  }

  if length == Int.max_value() { return length }
  prove every class: Length {
    if is_class(class) and class > length { class >= class_of(length + 1) }
  } by {
    class_is_smallest(length + 1, class)
  }

  class_of(length + 1)
}

// The largest class that's no larger than a length.
pub spec fn class_below(length: Length) -> Length {
  claim is_class_below(result, length)

  if is_class(length) { length } else { class_below(length - 1) }
}

pub spec fn is_class_below(class: Length, length: Length) -> Bool {
  is_class(class) and class <= length and every other: Length {
    if is_class(other) and other <= length { other <= class }
  }
}

pub proof fn doubling_keeps_the_class(class: Length, length: Length) {
  require is_class_below(class, length)
  claim is_class_below(doubled(class), doubled(length))

  prove every other: Length {
    if is_class(other) and other <= doubled(length) { other <= doubled(class) }
  } by {
    half_is_a_class(other)
  }
}

proof fn half_is_a_class(class: Length) {
  require is_class(class)
  claim is_class(class - class / 2) by bits
}

// A length's class is the smallest that holds it.
pub proof fn class_is_smallest(length: Length, class: Length) {
  require is_class(class), length <= class
  claim class_of(length) <= class by bits
}

// Each class is at least an eighth larger than the one before.
pub proof fn classes_are_spread(small: Length, large: Length) {
  require is_class(small), is_class(large), small < large
  claim 9 * small <= 8 * large by bits
}

pub proof fn classes_are_few(length: Length) { claim class_number(length) <= 248 }

// Numbers put lengths in the order of their classes.
pub proof fn numbers_are_in_order(length: Length, class: Length) {
  require is_class(class)
  claim (class_number(class) < class_number(length)) == (class < length)
  claim (class_number(class) == class_number(length)) == (class == class_of(length))

  number_is_of_class(length)
  if class < length {
    numbers_rise(class + 1, length)
  } else {
    class_is_smallest(length, class)
    if class_of(length) < class {
      class_ends_its_number(class_of(length))
      numbers_rise(class_of(length) + 1, class)
    }
  }
}

proof fn number_is_of_class(length: Length) {
  claim class_number(class_of(length)) == class_number(length)
  decreases Int.max_value() - length

  if is_class(length) {
    class_is_smallest(length, length)
  } else {
    number_goes_on(length)
    class_is_smallest(length + 1, class_of(length))
    class_is_smallest(length, class_of(length + 1))
    number_is_of_class(length + 1)
  }
}

proof fn class_ends_its_number(class: Length) {
  require is_class(class), class < Int.max_value()
  claim class_number(class + 1) > class_number(class) by bits
}

proof fn number_goes_on(length: Length) {
  require not is_class(length), length < Int.max_value()
  claim class_number(length + 1) == class_number(length)

  prove length > 8 and (length - 1).bit_width() == length.bit_width() by bits
  prove (length - 1) >> (length.bit_width() - 3) == length >> (length.bit_width() - 3) by bits
}

proof fn numbers_rise(small: Length, large: Length) {
  require small <= large
  claim class_number(small) <= class_number(large)
  decreases large - small

  if small < large {
    if is_class(large - 1) { class_ends_its_number(large - 1) } else { number_goes_on(large - 1) }
    numbers_rise(small, large - 1)
  }
}
