fn increase(edit table: NameTable<Int>, name: Str, amount: Int) {
  if edit table.get_to_edit(name) is some(value) {
    value += amount
  } else {
    table.add(name, amount)
  }
}

test "a name table agrees with a Map" (names: [Text], steps: [(u8, Bool)]) {
  if names.is_empty() { return }
  var table = NameTable<Int>.new(), model = Map<Text, Int>()
  for (choice, is_removal) in steps {
    name = names[choice % names.size]
    if is_removal {
      table.remove(name)
      _ = model.swap_remove(name)
    } else {
      increase(edit table, name, 1)
      model.increment(name)
    }

    expect table.entries.keys() == model.keys()
    expect names.all(other => table.get(other) == model.get(other))
    expect names.all(other => table.get_latest(other) == model.get(other))
  }
}

test "a name isn't taken for one that differs in any one byte, or only in size" {
  for size in 0..50 {
    name = "a".repeat(size)
    var table = NameTable<Int>.new()
    increase(edit table, name, 2)
    expect table.get(name) == 2 and table.get_latest(name) == 2

    // With one entry, every guess is that entry.
    others = List.filled_by(size, at => "{name[..at]}b{name[at + 1..]}") + [name + "a"]
    expect others.all(other => table.get(other) is none and table.get_latest(other) is none)
  }
}

test "a removal moves another name away from its guess" {
  var table = NameTable<Int>.new()
  for n in 0..3 { increase(edit table, "serializer {n}", n) }
  table.remove("serializer 0")
  expect table.get_latest("serializer 2") == 2
  expect table.get("serializer 0") is none and table.get("serializer 2") == 2
}

test "there can be more names than a guess can count" {
  var table = NameTable<Int>.new()
  for n in 0..66_000 { increase(edit table, "serializer {n}", n) }
  for n in 65_000..66_000 { expect table.get("serializer {n}") == n }
}
