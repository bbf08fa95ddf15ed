test "a set of classes finds where each length goes among them" (shifts: [(u8, u8)]) {
  lengths = shifts.map(((bits, shift)) => Length(Int(bits) << (shift % 24)))
  var classes = lengths.map(length => class_of(length)).sorted()
  classes.dedup()
  set = ClassSet.of(classes.map(class => Bucket { class, weight: 1 }))
  for length in lengths.flat_map(length => [length, Length(length + 1), longest]) {
    expect set.rank(length) == classes.count(class => class < length)
    expect set.has_class_of(length) == classes.has(class_of(length))
  }
}
