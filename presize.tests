const even = Settings { costs: Costs { copied: 1, wasted: 1 } }

fn Predictor.record_many(edit self, site: Str, length: Length, times: Int) {
  for _ in 0..times { @record(site, length) }
}

test "a site with no reports doubles" {
  predictor = Predictor.new(even)
  expect predictor.initial_capacity("new") == 8
  expect predictor.next_capacity("new", 9) == 16
  expect predictor.next_capacity("new", 1000) == 1024
  expect predictor.site_names() == []
}

test "doubling starts at a size class" {
  expect Predictor.new(Settings { ..even, doubling_start: 100 }).steps("new") == [112]
}

test "one report is enough to change the advice" {
  var predictor = Predictor.new(even)
  predictor.record("row", 100)
  expect predictor.initial_capacity("row") == 112
  expect predictor.next_capacity("row", 113) == 224
}

test "a site with two sizes starts small, and then jumps" {
  var predictor = Predictor.new(even)
  predictor.record_many("reply", 100, 90)
  predictor.record_many("reply", 5000, 10)
  expect predictor.steps("reply") == [112, 5120]
  expect predictor.next_capacity("reply", 113) == 5120
  expect predictor.next_capacity("reply", 5121) == 10_240
}

test "the advice follows a site whose sizes change" {
  (before, after) = each((5120, 112), (112, 5120))
  var predictor = Predictor.new(even)
  predictor.record_many("reply", before, 1000)
  expect predictor.steps("reply") == [before]
  predictor.record_many("reply", after, 18 * 256)
  expect predictor.steps("reply") == [after]
}

test "the largest length can be reported and asked for" {
  var predictor = Predictor.new(Settings { costs: Costs { copied: 1_000_000, wasted: 1_000_000 } })
  predictor.record_many("huge", 1, 2)
  expect predictor.next_capacity("huge", Int.max_value()) == Int.max_value()
  predictor.record("huge", Int.max_value())
  expect predictor.steps("huge") == [1, Int.max_value()]
}

test "each site learns by itself, and can be forgotten" {
  var predictor = Predictor.new(Settings { ..even, half_life: 1 })
  predictor.record("rows", 100)
  predictor.record_many("pages", 5000, 100)
  expect predictor.site_names() == ["pages", "rows"]
  expect predictor.steps("rows") == [112]
  predictor.forget("rows")
  expect predictor.site_names() == ["pages"]
  expect predictor.steps("rows") == [8] and predictor.steps("pages") == [5120]
}

test "a buffer is kept from the size of a new one, until it wastes more than doubling costs" {
  var predictor = Predictor.new(even)
  predictor.record("page", 1024)

  // Doubling copies 8 + 16 + ... + 512 = 1016 elements.
  kept = [0, 1023, 1024, 2040, 2041].filter(capacity => predictor.should_keep("page", capacity))
  expect kept == [1024, 2040]
}

test "dearer copies make larger buffers worth keeping" {
  var predictor = Predictor.new(Settings { costs: Costs { copied: 10, wasted: 1 } })
  predictor.record("page", 1024)
  expect predictor.should_keep("page", 11_184) and not predictor.should_keep("page", 11_185)
}

test "a buffer that grew for one large job isn't kept" {
  var predictor = Predictor.new(even)
  predictor.record_many("reply", 100, 99)
  predictor.record("reply", 50_000)
  expect not predictor.should_keep("reply", predictor.next_capacity("reply", 50_000))
}

test "a buffer above the retention limit isn't kept, even if it's the ideal size" {
  limit = each(1023, 1024)
  var predictor = Predictor.new(Settings { ..even, retention_limit: limit })
  predictor.record("page", 1024)
  expect predictor.should_keep("page", 1024) == (limit == 1024)
}

test "a site with no reports keeps anything from its starting size to the limit" {
  predictor = Predictor.new(even)
  kept = [7, 8, 65_536, 65_537].filter(capacity => predictor.should_keep("new", capacity))
  expect kept == [8, 65_536]
}

test "a buffer with no capacity isn't kept, even where buffers stay empty" {
  var predictor = Predictor.new(even)
  predictor.record("errors", 0)
  expect predictor.initial_capacity("errors") == 0
  expect not predictor.should_keep("errors", 0)
}

test "a site with no reports has saved nothing" {
  report = Predictor.new(even).savings("new")
  expect report.buffers == 0 and report.saved() == 0 and report.expected_per_buffer == 0.0
  expect report.fraction() is none
}

test "savings count exact lengths, and the first buffer had to double" {
  var predictor = Predictor.new(Settings { costs: Costs { copied: 2, wasted: 5 } })
  predictor.record_many("row", 100, 3)
  report = predictor.savings("row")
  expect report.buffers == 3
  expect report.doubling == Usage { copied: 3 * 120, wasted: 3 * 28, cost: 3 * 380 }
  expect report.recommended == Usage { copied: 120, wasted: 28 + 2 * 12, cost: 380 + 2 * 60 }
  expect report.saved() == 640 and report.fraction() == 640.0 / 1140.0
  expect report.expected_per_buffer == 320.0
}

test "advice that turned out badly is reported as a loss" {
  var predictor = Predictor.new(even)
  predictor.record("row", 1024)
  predictor.record("row", 8)
  expect predictor.savings("row").saved() == -1016
  expect predictor.savings("row").expected_per_buffer == 504.0
}

test "savings are exact beyond the range of an Int" {
  var predictor = Predictor.new(Settings { costs: Costs { copied: 1_000_000, wasted: 1 } })
  predictor.record_many("huge", Int.max_value(), 4)
  expect predictor.savings("huge").saved() == (i128(Int.max_value()) - 7) * 3_000_000
}

test "it answers as a Map of plain sites does" (steps: [(u8, u16)]) {
  // The names are short, long and in between, and some differ in only one byte.
  names = List.filled_by(12, n => "{"x".repeat(n / 2 * 5)}{n % 2}{"y".repeat(n / 2 * 5)}")
  var predictor = Predictor.new(even), sites = Map<Text, Site>()
  for (choice, length) in steps {
    (name, asked) = (names[choice % 12], names[length % 12])
    if choice >= 240 {
      predictor.forget(name)
      _ = sites.swap_remove(name)
    } else {
      predictor.record(name, length)
      sites.get_or_insert(name, Site.new(even)).record(length)
    }

    for site in [name, asked] {
      plain = copy sites.get(site) else Site.new(even)
      expect predictor.steps(site) == plain.plan.steps
        and predictor.savings(site) == plain.savings()
      expect predictor.should_keep(site, length) == plain.should_keep(length)
    }
  }

  expect predictor.site_names() == sites.keys().sorted()
}
