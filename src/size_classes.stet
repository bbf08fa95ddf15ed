// Size classes are the capacities that the package recommends, and the buckets of its histograms.
//
// Each length up to 8 is a class. After that there are four classes to each doubling (10, 12, 14,
// 16, 20, 24 and so on), which is as fine as common allocators go. The last class is the largest
// Int, since 2^63 doesn't fit.

// A number of elements.
pub type Length = Int where it >= 0

// Returns the smallest size class that holds a length.
pub fn class_of(length: Length) -> Length {
  claim result >= length
  claim result - length <= length / 4

  if length <= 8 { return length }
  spacing = 1 << ((length - 1).bit_width() - 3)
  last_in_class = (length - 1) | (spacing - 1)
  if last_in_class == Int.max_value() { last_in_class } else { last_in_class + 1 }
}

// Returns how many size classes are too small for a length.
pub fn class_number(length: Length) -> Int {
  if length <= 8 { return length }
  shift = (length - 1).bit_width() - 3
  4 * shift + ((length - 1) >> shift) + 1
}

// Returns the capacity that plain doubling goes to next. Twice a size class is a size class.
pub fn doubled(capacity: Length) -> Length {
  claim result == min(max(2 * capacity, 1), Int.max_value())

  if capacity > Int.max_value() / 2 { Int.max_value() } else { max(2 * capacity, 1) }
}
