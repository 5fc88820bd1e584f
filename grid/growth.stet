// Growing and shrinking a shape by a pattern, which are also called dilation and erosion.

part of bitgrid

spec fn Grid.bit_or(self, x: Int, y: Int, outside: Bool) -> Bool {
  if 0 <= x < @width and 0 <= y < @height { @is_set(x, y) } else { outside }
}

// Returns a grid of the same size, with the pattern stamped wherever this one has a set bit. The
// bits beyond the edge are taken to be `outside`.
pub fn Grid.grown(self, pattern: Pattern, outside: Bool = false) -> Grid {
  claim result.bounds() == @bounds()
  claim every x in 0..@width, y in 0..@height {
    result.is_set(x, y)
      == any dx: Int, dy: Int { pattern.has(dx, dy) and @bit_or(x - dx, y - dy, outside) }
  }

  @spread(pattern.reflected(), true, outside)
}

// Returns a grid of the same size, which is set wherever the pattern would cover only set bits of
// this one. The bits beyond the edge are taken to be `outside`.
pub fn Grid.shrunk(self, pattern: Pattern, outside: Bool = false) -> Grid {
  claim result.bounds() == @bounds()
  claim every x in 0..@width, y in 0..@height {
    result.is_set(x, y) == every dx: Int, dy: Int {
      if pattern.has(dx, dy) { @bit_or(x + dx, y + dy, outside) }
    }
  }

  @spread(pattern, false, outside)
}

// Growing spreads the set bits, and shrinking spreads the clear ones. This returns a grid that has
// `value` just where the pattern covers a bit that has it, by the fastest method that suits.
inline fn Grid.spread(self, pattern: Pattern, value: Bool, outside: Bool) -> Grid {
  claim result.bounds() == @bounds()
  claim every x in 0..@width, y in 0..@height {
    (result.is_set(x, y) == value) == pattern.covers(self, x, y, value, outside)
  } by {
    runs_cover_the_positions(pattern, self, x, y, value, outside)
  }

  if pattern.centered_lines() is some(lines) { return @spread_by_smears(lines, value, outside) }
  var spread = if pattern.square_radius is some(radius) {
    proof square_covers_its_rows(pattern, radius, self, value)
    @spread_by_square(radius, value)
  } else {
    @spread_by_runs(pattern.runs, value)
  }

  // Those two methods spread only the grid's own bits.
  if outside == value { spread.fill_outside(pattern.room_in(@bounds()), value) }
  spread
}

// Spreads by a small pattern of centered lines, in one pass over the grid. Inlining makes `value` a
// constant, which a small grid gains from.
inline fn Grid.spread_by_smears(self, lines: [Line], value: Bool, outside: Bool) -> Grid {
  claim result.bounds() == @bounds()
  claim every x in 0..@width, y in 0..@height {
    (result.is_set(x, y) == value) == @lines_find(lines, x, y, value, outside)
  }

  var smears = Smears.new(lines)
  var draft = Draft.new(@width, @height)
  for strip in 0..draft.strips() {
    invariant draft.words.size == strip * @height
    invariant every x in @width..strip * word_bits, y in 0..@height { not draft.is_set(x, y) }
    invariant every x in 0..min(strip * word_bits, @width), y in 0..@height {
      (draft.is_set(x, y) == value) == @lines_find(lines, x, y, value, outside)
    }

    source = Neighborhood {
      left: @strip_or_outside(strip - 1),
      middle: @strip_or_outside(strip),
      right: @strip_or_outside(strip + 1),
      height: @height,
      outside: repeated(outside),
    }

    smears.apply(source, edit draft.words, value)
    prove every x in strip * word_bits..min((strip + 1) * word_bits, @width), y in 0..@height {
      (draft.is_set(x, y) == value) == @lines_find(lines, x, y, value, outside)
    } by {
      word = draft.words[strip * @height + y]
      result_has_lines(smears, lines, source, word, y, x % word_bits, value)
      prove every line in lines {
        (bit_at(source.smear(y + line.y, line.reach, value), x % word_bits) == value)
          == @finds(x - line.reach, y + line.y, 2 * line.reach + 1, value, outside)
      } by {
        smear_finds(self, source, x, y + line.y, line.reach, value, outside)
      }
    }

    draft.end_strip(strip)
  }

  draft.finish()
}

// Returns the operation that copies just the source's bits that have `value`.
inline fn spreading_op(value: Bool) -> Op {
  if value { :union } else { :intersect }
}

// A square's rows are all alike, so this spreads by just one of them, and then up and down. Each
// pair of copies doubles how far that reaches.
fn Grid.spread_by_square(self, radius: Size, value: Bool) -> Grid {
  claim result.bounds() == @bounds()
  claim every x in 0..@width, y in 0..@height {
    (result.is_set(x, y) == value) == @square_finds(radius, x, y, value)
  }

  op = spreading_op(value)
  row = Run { x: -radius, y: 0, length: 2 * radius + 1 }
  var spread = @spread_by_runs([row], value)
  spec rows = spread
  var reach = 0
  while reach < radius {
    invariant 0 <= reach <= radius and spread.sums_up_rows(rows, reach, value)

    step = min(reach + 1, radius - reach)
    spec before = spread
    spread.copy_within(@bounds(), Point { x: 0, y: -step }, op)
    spec between = spread
    spread.copy_within(@bounds(), Point { x: 0, y: step }, op)
    proof reach_grows_up_and_down(rows, before, between, spread, reach, step, value)
    reach += step
  }

  proof rows_sum_up_to_a_square(self, rows, spread, radius, value)
  spread
}

// A band of rows has about this many words, so that it stays in the processor's nearest cache. But
// it needs enough rows to be worth setting up each strip for.
const band_words = 1024
const least_band_rows = 128

// Spreads by any pattern, in about one copy for each run and each length of run. Every bit of
// `band` sums up the `reach` bits that start at it, so one copy of the band applies a whole run,
// and one copy within it can double its reach.
fn Grid.spread_by_runs(self, runs: [Run], value: Bool) -> Grid {
  proved require are_shortest_first(runs)
  claim result.bounds() == @bounds()
  claim every x in 0..@width, y in 0..@height {
    (result.is_set(x, y) == value) == any run in runs { run.covers(self, x, y, value, not value) }
  }

  op = spreading_op(value)
  var gathered = Grid.new(@width, @height)
  if not value { gathered.fill(@bounds()) }
  if @has_no_bits() { return gathered }
  longest = runs.last() else return gathered

  // The margin is for runs that start to the left of the grid.
  margin = longest.shortened(@width).length - 1
  band_rows = max(band_words.ceil_div(@strips), least_band_rows)
  var band = Grid.new(margin + @width, min(band_rows, @height))

  // The grid's size limits the band's, however large the pattern is.
  prove band.width < 3 * @width and band.height <= @height

  for top in 0..@height by band.height {
    invariant gathered.bounds() == @bounds()
      and band.width == margin + @width
      and band.height == min(band_rows, @height)

    // The bands above this one are finished.
    invariant gathered.has_gathered(self, runs, value, top, top, 0)

    band.draw(self, Point { x: margin, y: -top }, :replace)
    band.fill_outside(Rect { ..@bounds(), x: margin, y: -top }, not value)
    prove every x in 0..band.width, y in 0..band.height {
      band.is_set(x, y) == @bit_or(x - margin, top + y, not value)
    }

    var reach = 1
    for i, whole_run in runs {
      invariant gathered.bounds() == @bounds()
        and band.width == margin + @width
        and band.height == min(band_rows, @height)
      invariant reach == if i == 0 { 1 } else { min(runs[i - 1].length, 2 * @width - 1) }

      // Each bit of the band stands for `reach` of the grid's.
      invariant band.sums_up(self, top, reach, value)
      invariant gathered.has_gathered(self, runs, value, top, top + band.height, i)

      run = whole_run.shortened(@width)
      while reach < run.length {
        invariant band.width == margin + @width and band.height == min(band_rows, @height)
        invariant 0 < reach <= run.length and band.sums_up(self, top, reach, value)

        step = min(reach, run.length - reach)
        spec before = band
        band.copy_within(band.bounds(), Point { x: -step, y: 0 }, op)
        proof reach_grows(self, before, band, top, reach, step, value)
        reach += step
      }

      spec before = gathered
      gathered.draw(band, Point { x: -margin - run.x, y: top - run.y }, op)
      proof run_is_gathered(self, band, before, gathered, runs, i, run, top, value)
    }
  }

  gathered
}
