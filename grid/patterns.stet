// The patterns that a shape is grown or shrunk by.

part of bitgrid

// Some positions around an origin, also called a structuring element.
pub type Pattern {
  runs: List<Run>,
  // The radius, if this is a square with the origin in its middle.
  square_radius: Size?,
}
  // `spread_by_runs` can only lengthen its reach, so the runs are shortest first.
  claim are_shortest_first(@runs)
  claim if @square_radius is some(radius) { make_a_square(@runs, radius) }

// How far one of a grid's columns or rows is from another.
type Offset = Int where -max_side <= it <= max_side

// Positions that are side by side in a row. (x, y) is the leftmost, counted from the origin.
data Run { x: Offset, y: Offset, length: Size } where length > 0

spec fn Pattern.has(self, x: Int, y: Int) -> Bool {
  any run in @runs { run.has(x, y) }
}

spec fn Run.has(self, x: Int, y: Int) -> Bool { y == @y and @x <= x < @x + @length }

spec fn are_shortest_first(runs: [Run]) -> Bool {
  every j in 0..runs.size, i in 0..j { runs[i].length <= runs[j].length }
}

// Makes a pattern of a grid's set bits. The origin is one of its positions, and needn't be set.
pub fn Pattern.new(shape: Grid, origin: Point) -> Pattern {
  require shape.contains(origin.x, origin.y)
  claim every x: Int, y: Int { result.has(x - origin.x, y - origin.y) == shape.is_set(x, y) }

  var runs = List<Run>()
  for y in 0..shape.height {
    invariant are_runs_before(runs, shape, origin, Point { x: 0, y })

    var start = 0
    for x in 0..shape.width + 1 {
      invariant 0 <= start <= x and every column in start..x { shape.is_set(column, y) }
      invariant are_runs_before(runs, shape, origin, Point { x: start, y })

      if shape.is_set(x, y) { continue }
      if x > start {
        runs.push(Run { x: start - origin.x, y: y - origin.y, length: x - start })
      }

      start = x + 1
    }
  }

  Pattern.of_runs(runs)
}

// Whether the runs have just those of the shape's set bits that come before `end` in reading order.
spec fn are_runs_before(runs: [Run], shape: Grid, origin: Point, end: Point) -> Bool {
  every x: Int, y: Int {
    is_in_a_run = any run in runs { run.has(x - origin.x, y - origin.y) }
    is_in_a_run == (shape.is_set(x, y) and end.is_after(x, y))
  }
}

// The positions within `radius` steps of the origin, where a step may be diagonal.
pub fn Pattern.square(radius: Size) -> Pattern {
  claim every x: Int, y: Int { result.has(x, y) == (max(x.abs(), y.abs()) <= radius) }

  Pattern.around(radius, _ => radius)
}

// The positions within `radius` steps of the origin, where no step is diagonal.
pub fn Pattern.diamond(radius: Size) -> Pattern {
  claim every x: Int, y: Int { result.has(x, y) == (x.abs() + y.abs() <= radius) }

  Pattern.around(radius, y => radius - y.abs())
}

// The positions within `radius` of the origin, in a straight line.
pub fn Pattern.disc(radius: Size) -> Pattern {
  claim every x: Int, y: Int { result.has(x, y) == (x * x + y * y <= radius * radius) }

  Pattern.around(radius, y => (radius * radius - y * y).isqrt())
}

// Each row within `radius` of the origin goes `reach_of(y)` positions to either side.
fn Pattern.around(radius: Size, reach_of: pure fn(Int) -> Size) -> Pattern {
  claim every x: Int, y: Int {
    result.has(x, y) == (y.abs() <= radius and x.abs() <= reach_of(y))
  }

  runs = List.filled_by(2 * radius + 1, row => {
    reach = reach_of(row - radius)
    Run { x: -reach, y: row - radius, length: 2 * reach + 1 }
  })

  prove every x: Int, y: Int {
    if y.abs() <= radius { runs[y + radius].has(x, y) == (x.abs() <= reach_of(y)) }
  }

  Pattern.of_runs(runs)
}

// The runs come in reading order.
fn Pattern.of_runs(take runs: List<Run>) -> Pattern {
  claim every x: Int, y: Int {
    result.has(x, y) == any run in old runs { run.has(x, y) }
  }

  if radius_of_square(runs) is some(radius) { return Pattern { runs, square_radius: radius } }
  runs.sort_by(run => run.length)
  Pattern { runs, square_radius: none }
}

// Returns a square's radius, if these are its rows from the top down, around the origin.
fn radius_of_square(runs: [Run]) -> Size? {
  claim if result is some(radius) { make_a_square(runs, radius) }

  radius = runs.size / 2
  if runs.size != 2 * radius + 1 { return none }
  for i, run in runs {
    if run != (Run { x: -radius, y: i - radius, length: runs.size }) { return none }
  }

  radius
}

// Whether these are the rows of a square around the origin, from the top down or the bottom up.
spec fn make_a_square(runs: [Run], radius: Size) -> Bool {
  runs.size == 2 * radius + 1 and every i, run in runs {
    y = if runs[0].y < 0 { i - radius } else { radius - i }
    run.x == -radius and run.y == y and run.length == 2 * radius + 1
  }
}

// Returns the pattern after half a turn around its origin.
fn Pattern.reflected(self) -> Pattern {
  claim every x: Int, y: Int { result.has(x, y) == @has(-x, -y) }
  claim every x: Int, y: Int { @has(x, y) == result.has(-x, -y) }

  Pattern { ..self, runs: @runs.map(run => Run { ..run, x: 1 - run.x - run.length, y: -run.y }) }
}

// Returns the pattern's rows if they suit `spread_by_smears`, as those of most squares, diamonds
// and discs do.
fn Pattern.centered_lines(self) -> List<Line>? {
  claim if result is some(lines) {
    lines.size == @runs.size and every i, run in @runs {
      run.y == lines[i].y and run.x == -lines[i].reach and run.length == 2 * lines[i].reach + 1
    }
  }

  is_suited =
    @runs.all(run => run.length == 1 - 2 * run.x and max(-run.x, run.y.abs()) <= max_reach)
  if @runs.is_empty() or not is_suited { return none }
  @runs.map(run => Line { y: run.y, reach: -run.x })
}

// Returns where the origin can be in `area` with none of the pattern sticking out.
fn Pattern.room_in(self, area: Rect) -> Rect {
  claim every x: Int, y: Int {
    result.has(x, y) == (area.has(x, y) and every run in @runs { run.fits(area, x, y) })
  }

  var left = area.x, right = area.x + area.width, top = area.y, bottom = area.y + area.height
  for run in @runs {
    left = max(left, area.x - run.x)
    right = min(right, area.x + area.width - (run.x + run.length - 1))
    top = max(top, area.y - run.y)
    bottom = min(bottom, area.y + area.height - run.y)
  }

  Rect { x: left, y: top, width: max(right - left, 0), height: max(bottom - top, 0) }
}

// Whether all of the run is in the area when the origin is at (x, y).
spec fn Run.fits(self, area: Rect, x: Int, y: Int) -> Bool {
  area.has(x + @x, y + @y) and area.has(x + @x + @length - 1, y + @y)
}

// Returns a part of the run that does the same to a grid of this width. Its length doesn't depend
// on where the run is, so a pattern's runs are still shortest first.
inline fn Run.shortened(self, width: Size) -> Run {
  require width > 0
  claim result.length == min(@length, 2 * width - 1)
  claim result.is_like(self, width)

  length = min(@length, 2 * width - 1)
  Run { x: (1 - width).clamp(@x, @x + @length - length), y: @y, length }
}

// Whether the two runs have the same positions less than `width` columns from the origin.
spec fn Run.is_like(self, other: Run, width: Size) -> Bool {
  @y == other.y
    and max(@x, 1 - width) == max(other.x, 1 - width)
    and min(@x + @length, width) == min(other.x + other.length, width)
}
