// Growing and shrinking a shape by a pattern, which are also called dilation and erosion.

part of bitgrid

// Some positions around an origin, also called a structuring element.
pub type Pattern { runs: List<Run> }
  // `gathered` can only lengthen its reach, so the runs are shortest first.
  claim every i in 1..@runs.size { @runs[i - 1].length <= @runs[i].length }

// Positions that are side by side in a row. (x, y) is the leftmost, counted from the origin.
data Run { x: Int, y: Int, length: Size }

spec fn Pattern.has(self, x: Int, y: Int) -> Bool {
  any run in @runs { run.has(x, y) }
}

spec fn Run.has(self, x: Int, y: Int) -> Bool { y == @y and @x <= x < @x + @length }

// Makes a pattern of a grid's set bits. The origin is one of its positions, and needn't be set.
pub fn Pattern.new(shape: Grid, origin: Point) -> Pattern {
  require shape.contains(origin.x, origin.y)
  claim every x: Int, y: Int { result.has(x - origin.x, y - origin.y) == shape.is_set(x, y) }

  var runs = List<Run>()
  for y in 0..shape.height {
    invariant are_runs_before(runs, shape, origin, Point { x: 0, y })

    var start = 0
    for x in 0..shape.width + 1 {
      invariant 0 <= start <= x and every column in start..x { shape.is_set(column, y) }
      invariant are_runs_before(runs, shape, origin, Point { x: start, y })

      if shape.is_set(x, y) { continue }
      if x > start {
        runs.push(Run { x: start - origin.x, y: y - origin.y, length: x - start })
      }

      start = x + 1
    }
  }

  Pattern.of_runs(runs)
}

// Whether the runs have just those of the shape's set bits that come before `end` in reading order.
spec fn are_runs_before(runs: [Run], shape: Grid, origin: Point, end: Point) -> Bool {
  every x: Int, y: Int {
    is_in_a_run = any run in runs { run.has(x - origin.x, y - origin.y) }
    is_in_a_run == (shape.is_set(x, y) and end.is_after(x, y))
  }
}

// The positions within `radius` steps of the origin, where a step may be diagonal.
pub fn Pattern.square(radius: Size) -> Pattern {
  claim every x: Int, y: Int { result.has(x, y) == (max(x.abs(), y.abs()) <= radius) }

  Pattern.around(radius, _ => radius)
}

// The positions within `radius` steps of the origin, where no step is diagonal.
pub fn Pattern.diamond(radius: Size) -> Pattern {
  claim every x: Int, y: Int { result.has(x, y) == (x.abs() + y.abs() <= radius) }

  Pattern.around(radius, y => radius - y.abs())
}

// The positions within `radius` of the origin, in a straight line.
pub fn Pattern.disc(radius: Size) -> Pattern {
  claim every x: Int, y: Int { result.has(x, y) == (x * x + y * y <= radius * radius) }

  Pattern.around(radius, y => (radius * radius - y * y).isqrt())
}

// Each row within `radius` of the origin goes `reach_of(y)` positions to either side.
fn Pattern.around(radius: Size, reach_of: pure fn(Int) -> Size) -> Pattern {
  claim every x: Int, y: Int {
    result.has(x, y) == (y.abs() <= radius and x.abs() <= reach_of(y))
  }

  runs = List.filled_by(2 * radius + 1, row => {
    reach = reach_of(row - radius)
    Run { x: -reach, y: row - radius, length: 2 * reach + 1 }
  })

  prove every x: Int, y: Int {
    if y.abs() <= radius { runs[y + radius].has(x, y) == (x.abs() <= reach_of(y)) }
  }

  Pattern.of_runs(runs)
}

fn Pattern.of_runs(take runs: List<Run>) -> Pattern {
  claim every x: Int, y: Int {
    result.has(x, y) == any run in old runs { run.has(x, y) }
  }

  runs.sort_by(run => run.length)
  Pattern { runs }
}

// Returns the pattern after half a turn around its origin.
fn Pattern.reflected(self) -> Pattern {
  Pattern { runs: @runs.map(run => Run { ..run, x: 1 - run.x - run.length, y: -run.y }) }
}

// Returns the pattern's rows if they suit `smeared`, as those of most squares, diamonds and discs
// do.
fn Pattern.centered_lines(self) -> List<Line>? {
  is_suited =
    @runs.all(run => run.length == 1 - 2 * run.x and max(-run.x, run.y.abs()) <= max_reach)
  if @runs.is_empty() or not is_suited { return none }
  @runs.map(run => Line { y: run.y, reach: -run.x })
}

// Returns where the origin can be in `area` with none of the pattern sticking out.
fn Pattern.room_in(self, area: Rect) -> Rect {
  var left = area.x, right = area.x + area.width, top = area.y, bottom = area.y + area.height
  for run in @runs {
    left = max(left, area.x - run.x)
    right = min(right, area.x + area.width - (run.x + run.length - 1))
    top = max(top, area.y - run.y)
    bottom = min(bottom, area.y + area.height - run.y)
  }

  Rect { x: left, y: top, width: max(right - left, 0), height: max(bottom - top, 0) }
}

// Returns a grid of the same size, with the pattern stamped wherever this one has a set bit. The
// bits beyond the edge are taken to be `outside`.
pub fn Grid.grown(self, pattern: Pattern, outside: Bool = false) -> Grid {
  claim result.bounds() == @bounds()

  reflected = pattern.reflected()
  if reflected.centered_lines() is some(lines) { return @smeared(lines, outside, (a, b) => a | b) }
  var grown = @gathered(reflected, :union, neutral: false)
  if outside { grown.fill_outside(reflected.room_in(@bounds()), true) }
  grown
}

// Returns a grid of the same size, which is set wherever the pattern would cover only set bits of
// this one. The bits beyond the edge are taken to be `outside`.
pub fn Grid.shrunk(self, pattern: Pattern, outside: Bool = false) -> Grid {
  claim result.bounds() == @bounds()

  if pattern.centered_lines() is some(lines) { return @smeared(lines, outside, (a, b) => a & b) }
  var shrunk = @gathered(pattern, :intersect, neutral: true)
  if not outside { shrunk.fill_outside(pattern.room_in(@bounds()), false) }
  shrunk
}

// Combines, for each position, the bits that a pattern of centered lines covers from there.
fn Grid.smeared(self, lines: [Line], outside: Bool, combine: fn(u64, u64) -> u64) -> Grid {
  var smears = Smears.new(lines)
  var draft = Draft.new(@width, @height)
  for strip in 0..draft.strips() {
    invariant draft.words.size == strip * @height
    invariant every x in @width..strip * word_bits, y in 0..@height { not draft.is_set(x, y) }

    source = Neighborhood {
      left: @strip_or_outside(strip - 1),
      middle: @strip_or_outside(strip),
      right: @strip_or_outside(strip + 1),
      height: @height,
      outside: repeated(outside),
    }

    smears.apply(source, edit draft.words, combine)
    draft.end_strip(strip)
  }

  draft.finish()
}

// A band of rows has about this many words, so that it stays in the processor's nearest cache. But
// it needs enough rows to be worth setting up each strip for.
const band_words = 1024
const least_band_rows = 128

// Combines, for each position, the bits of this grid that the pattern covers from there. `neutral`
// is the bit that `op` ignores.
//
// This takes about one copy for each run and each length of run, and not one for each bit. Every
// bit of `band` sums up the `reach` bits that start at it, so one copy of the band applies a whole
// run, and one copy within it can double its reach.
fn Grid.gathered(self, pattern: Pattern, op: Op, neutral: Bool) -> Grid {
  var gathered = Grid.new(@width, @height)
  if neutral { gathered.fill(@bounds()) }
  if @has_no_bits() { return gathered }
  longest = pattern.runs.last() else return gathered

  // The margin is for runs that start to the left of the grid.
  margin = longest.shortened(@width).length - 1
  band_rows = max(band_words.ceil_div(@strips), least_band_rows)
  var band = Grid.new(margin + @width, min(band_rows, @height))

  // The grid's size limits the band's, however large the pattern is.
  prove band.width < 3 * @width and band.height <= @height

  for top in 0..@height by band.height {
    band.draw(self, Point { x: margin, y: -top }, :replace)
    band.fill_outside(Rect { ..@bounds(), x: margin, y: -top }, neutral)
    var reach = 1
    for whole_run in pattern.runs {
      run = whole_run.shortened(@width)
      while reach < run.length {
        step = min(reach, run.length - reach)
        band.copy_within(band.bounds(), Point { x: -step, y: 0 }, op)
        reach += step
      }

      gathered.draw(band, Point { x: -margin - run.x, y: top - run.y }, op)
    }
  }

  gathered
}

// Returns a part of the run that does the same to a grid of this width. Its length doesn't depend
// on where the run is, so a pattern's runs are still shortest first.
inline fn Run.shortened(self, width: Size) -> Run {
  require width > 0
  claim result.length == min(@length, 2 * width - 1)
  claim every x: Int, y: Int { x.abs() >= width or result.has(x, y) == @has(x, y) }

  length = min(@length, 2 * width - 1)
  Run { x: (1 - width).clamp(@x, @x + @length - length), y: @y, length }
}
