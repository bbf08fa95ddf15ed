// The lower envelope of some straight lines, which finds the lowest of them at a given x. Slopes
// have to fall as lines are added, and x can't fall between queries. Both then take amortized
// constant time.

import ./size_classes { Length }

// The limit leaves room to subtract one from another.
pub type Intercept = i128 where -(1 << 125) <= it <= 1 << 125

pub data Line { id: Int, slope: Length, intercept: Intercept }

// `starts` is the least x at which the line is below that of the piece before it.
type Piece { line: Line, starts: i128 }

// `current` is where the search for the next x resumes.
pub type Envelope { pieces: List<Piece>, current: Size = 0, pub readonly x: Length = 0 }
  claim is_convex(@pieces)
  claim @current == 0 or (@current < @pieces.size and @pieces[@current].starts <= @x)

pub fn Envelope.new(room: Size) -> Envelope {
  claim result.is_empty() and result.x == 0

  var pieces = List<Piece>()
  pieces.reserve(room)
  Envelope { pieces }
}

pub fn Envelope.add(edit self, line: Line) {
  proved require @is_steeper_than(line)
  claim not @is_empty() and @x == old @x
  claim every other: Line {
    if @has(other) { other == line or (old self).has(other) }
  }

  claim every x: Length {
    @lowest(x) == if (old self).is_empty() { line } else { lower((old self).lowest(x), line, x) }
  }

  claim never panics

  var starts: i128 = 0
  while @pieces.last() is some(last) {
    // Dropping a piece never changes what is lowest, once the new line is counted.
    invariant is_convex(@pieces)
    invariant @pieces.is_empty() or every x: Length {
      lower(lowest(@pieces, x), line, x) == lower(lowest(old @pieces, x), line, x)
    }

    starts = crossing(last.line, line)
    if @pieces.size == 1 or starts > last.starts { break }

    // The new line takes over before the last one would, so that one is never the lowest.
    _ = @pieces.pop()
    @current = min(@current, @pieces.size - 1)
  }

  @pieces.push(Piece { line, starts })
}

// Returns the line that's lowest at x. A tie goes to the one that was added first.
pub fn Envelope.lowest_at(edit self, x: Length) -> Line {
  require @pieces.size > 0 and x >= @x
  claim (old self).has(result) and result == @lowest(x)
  claim @pieces == old @pieces and @x == x

  @x = x
  while @current + 1 < @pieces.size and @pieces[@current + 1].starts <= x { @current += 1 }
  proof lowest_is(@pieces, @current, x)
  @pieces[@current].line
}

// Returns the least x at which `flatter` is below `steeper`. This divides, since comparing
// crossings by their cross products would overflow an i128.
fn crossing(steeper: Line, flatter: Line) -> i128 {
  require flatter.slope < steeper.slope
  claim crosses_at(steeper, flatter, result)

  (flatter.intercept - steeper.intercept).floor_div(steeper.slope - flatter.slope) + 1
}

pub spec fn Line.at(self, x: Int) -> Int { @intercept + @slope * x }

pub spec fn Envelope.is_empty(self) -> Bool { @pieces.size == 0 }

pub spec fn Envelope.has(self, line: Line) -> Bool {
  any piece in @pieces { piece.line == line }
}

pub spec fn Envelope.is_steeper_than(self, line: Line) -> Bool {
  every piece in @pieces { piece.line.slope > line.slope }
}

// The first of the lines that are lowest at x.
pub spec fn Envelope.lowest(self, x: Int) -> Line { lowest(@pieces, x) }

pub spec fn lower(earlier: Line, later: Line, x: Int) -> Line {
  if later.at(x) < earlier.at(x) { later } else { earlier }
}

spec fn lowest(pieces: [Piece], x: Int) -> Line {
  claim every piece in pieces { result.at(x) <= piece.line.at(x) }

  last = pieces.last() else return Line { id: 0, slope: 0, intercept: 0 }
  if pieces.size == 1 {
    last.line
  } else {
    lower(lowest(pieces[..pieces.size - 1], x), last.line, x)
  }
}

spec fn crosses_at(steeper: Line, flatter: Line, start: Int) -> Bool {
  every x: Length { (flatter.at(x) < steeper.at(x)) == (x >= start) }
}

spec fn is_convex(pieces: [Piece]) -> Bool {
  every i in 1..pieces.size {
    crosses_at(pieces[i - 1].line, pieces[i].line, pieces[i].starts)
      and every j in 1..i { pieces[j].starts < pieces[i].starts }
  }
}

// The last piece that has started by x is the lowest there.
proof fn lowest_is(pieces: [Piece], at: Int, x: Length) {
  require is_convex(pieces), 0 <= at < pieces.size
  require at == 0 or pieces[at].starts <= x
  require at + 1 == pieces.size or pieces[at + 1].starts > x
  claim lowest(pieces, x) == pieces[at].line

  if pieces.size > 1 {
    lowest_is(pieces[..pieces.size - 1], min(at, pieces.size - 2), x)
  }
}
