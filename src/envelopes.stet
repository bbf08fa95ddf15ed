// The lower envelope of some straight lines, which finds the lowest of them at a given x. Slopes
// have to fall as lines are added, and x can't fall between queries. Both then take amortized
// constant time.

import ./size_classes { Length }

pub data Line { id: Int, slope: Length, intercept: i128 }

// `starts` is the least x at which the line is below that of the piece before it.
type Piece { line: Line, starts: i128 }

// `current` is where the search for the next x resumes.
pub type Envelope { pieces: List<Piece>, current: Size = 0, x: Length = 0 }

pub fn Envelope.new(room: Size) -> Envelope {
  var pieces = List<Piece>()
  pieces.reserve(room)
  Envelope { pieces }
}

pub fn Envelope.add(edit self, line: Line) {
  var starts: i128 = 0
  while @pieces.last() is some(last) {
    starts = crossing(last.line, line)
    if @pieces.size == 1 or starts > last.starts { break }

    // The new line takes over before the last one would, so that one is never the lowest.
    _ = @pieces.pop()
    @current = min(@current, @pieces.size - 1)
  }

  @pieces.push(Piece { line, starts })
}

// Returns the line that's lowest at x. A tie goes to the one that was added first.
pub fn Envelope.lowest_at(edit self, x: Length) -> Line {
  require @pieces.size > 0 and x >= @x

  @x = x
  while @current + 1 < @pieces.size and @pieces[@current + 1].starts <= x { @current += 1 }
  @pieces[@current].line
}

// Returns the least x at which `flatter` is below `steeper`. This divides, since comparing
// crossings by their cross products would overflow an i128.
fn crossing(steeper: Line, flatter: Line) -> i128 {
  require flatter.slope < steeper.slope

  (flatter.intercept - steeper.intercept).floor_div(steeper.slope - flatter.slope) + 1
}
