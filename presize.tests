// This test needs the package's private modules. Those that use it as a caller does are in tests/.

import ./tests/helpers { even }

test "a predictor answers as a Map of plain sites does" (steps: [(u8, u16)]) {
  // The names are short, long and in between, and some differ in only one byte.
  names = List.filled_by(12, n => "{"x".repeat(n / 2 * 5)}{n % 2}{"y".repeat(n / 2 * 5)}")
  var predictor = Predictor.new(even), sites = Map<Text, Site>()
  for (choice, length) in steps {
    (name, asked) = (names[choice % 12], names[length % 12])
    if choice >= 240 {
      predictor.forget(name)
      _ = sites.swap_remove(name)
    } else {
      predictor.record(name, length)
      sites.get_or_insert(name, Site.new(even)).record(length)
    }

    for site in [name, asked] {
      plain = copy sites.get(site) else Site.new(even)
      expect predictor.steps(site) == plain.plan.steps
        and predictor.savings(site) == plain.savings()
      expect predictor.should_keep(site, length) == plain.should_keep(length)
    }
  }

  expect predictor.site_names() == sites.keys().sorted()
}
