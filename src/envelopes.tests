test "an envelope finds the lowest line, and the first of any that tie" (steps: [(i8, u8)]) {
  var envelope = Envelope.new(0), lines = List<Line>(), x = 0
  for id, (intercept, advance) in steps {
    line = Line { id, slope: 3 * (steps.size - id), intercept }
    envelope.add(line)
    lines.push(line)
    x += Int(advance) % 3
    expect envelope.lowest_at(x) == lines.min_by(each => Int(each.intercept) + each.slope * x)
  }
}
