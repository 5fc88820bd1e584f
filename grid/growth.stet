// Growing and shrinking a shape by a pattern, which are also called dilation and erosion.

part of bitgrid

spec fn Grid.bit_or(self, x: Int, y: Int, outside: Bool) -> Bool {
  if 0 <= x < @width and 0 <= y < @height { @is_set(x, y) } else { outside }
}

// Returns a grid of the same size, with the pattern stamped wherever this one has a set bit. The
// bits beyond the edge are taken to be `outside`.
pub fn Grid.grown(self, pattern: Pattern, outside: Bool = false) -> Grid {
  claim result.bounds() == @bounds()
  claim every x in 0..@width, y in 0..@height {
    result.is_set(x, y)
      == any dx: Int, dy: Int { pattern.has(dx, dy) and @bit_or(x - dx, y - dy, outside) }
  } by {
    runs_cover_the_positions(pattern.reflected(), self, x, y, true, outside)
    reflection_covers(pattern, pattern.reflected(), self, x, y, outside)
  }

  reflected = pattern.reflected()
  if reflected.centered_lines() is some(lines) { return @smeared(lines, outside, (a, b) => a | b) }
  var grown = @combined(reflected, :union, neutral: false)
  if outside { grown.fill_outside(reflected.room_in(@bounds()), true) }
  grown
}

// Returns a grid of the same size, which is set wherever the pattern would cover only set bits of
// this one. The bits beyond the edge are taken to be `outside`.
pub fn Grid.shrunk(self, pattern: Pattern, outside: Bool = false) -> Grid {
  claim result.bounds() == @bounds()
  claim every x in 0..@width, y in 0..@height {
    result.is_set(x, y) == every dx: Int, dy: Int {
      if pattern.has(dx, dy) { @bit_or(x + dx, y + dy, outside) }
    }
  } by {
    runs_cover_the_positions(pattern, self, x, y, false, outside)
  }

  if pattern.centered_lines() is some(lines) { return @smeared(lines, outside, (a, b) => a & b) }
  var shrunk = @combined(pattern, :intersect, neutral: true)
  if not outside { shrunk.fill_outside(pattern.room_in(@bounds()), false) }
  shrunk
}

// Combines, for each position, the bits that a pattern of centered lines covers from there.
fn Grid.smeared(self, lines: [Line], outside: Bool, combine: pure fn(u64, u64) -> u64) -> Grid {
  spec value = combine(0, 1) == 1

  claim result.bounds() == @bounds()
  claim every x in 0..@width, y in 0..@height {
    (result.is_set(x, y) == value) == @lines_find(lines, x, y, value, outside)
  }

  var smears = Smears.new(lines)
  var draft = Draft.new(@width, @height)
  for strip in 0..draft.strips() {
    invariant draft.words.size == strip * @height
    invariant every x in @width..strip * word_bits, y in 0..@height { not draft.is_set(x, y) }
    invariant every x in 0..min(strip * word_bits, @width), y in 0..@height {
      (draft.is_set(x, y) == value) == @lines_find(lines, x, y, value, outside)
    }

    source = Neighborhood {
      left: @strip_or_outside(strip - 1),
      middle: @strip_or_outside(strip),
      right: @strip_or_outside(strip + 1),
      height: @height,
      outside: repeated(outside),
    }

    smears.apply(source, edit draft.words, combine)
    prove every x in strip * word_bits..min((strip + 1) * word_bits, @width), y in 0..@height {
      (draft.is_set(x, y) == value) == @lines_find(lines, x, y, value, outside)
    } by {
      word = draft.words[strip * @height + y]
      result_has_lines(smears, lines, source, word, y, x % word_bits, value)
      prove every line in lines {
        (bit_at(source.smear(y + line.y, line.reach, value), x % word_bits) == value)
          == @finds(x - line.reach, y + line.y, 2 * line.reach + 1, value, outside)
      } by {
        smear_finds(self, source, x, y + line.y, line.reach, value, outside)
      }
    }

    draft.end_strip(strip)
  }

  draft.finish()
}

// Gives the same answer as `gathered`. But a square's rows are all alike, so this gathers just one
// of them, and then spreads it up and down.
fn Grid.combined(self, pattern: Pattern, op: Op, neutral: Bool) -> Grid {
  proved require op == if neutral { Op.intersect } else { Op.union }
  claim result.bounds() == @bounds()
  claim every x in 0..@width, y in 0..@height {
    (result.is_set(x, y) != neutral)
      == any run in pattern.runs { run.covers(self, x, y, not neutral, neutral) }
  }

  radius = pattern.square_radius else return @gathered(pattern, op, neutral)
  row = Run { x: -radius, y: 0, length: 2 * radius + 1 }
  var combined = @gathered(Pattern { runs: [row] }, op, neutral)
  spec rows = combined
  var reach = 0
  while reach < radius {
    invariant 0 <= reach <= radius and combined.is_spread_of(rows, reach, neutral)

    step = min(reach + 1, radius - reach)
    spec before = combined
    combined.copy_within(@bounds(), Point { x: 0, y: -step }, op)
    spec between = combined
    combined.copy_within(@bounds(), Point { x: 0, y: step }, op)
    proof spread_grows(rows, before, between, combined, reach, step, neutral)
    reach += step
  }

  proof spread_rows_make_a_square(self, pattern, rows, combined, radius, neutral)
  combined
}

// A band of rows has about this many words, so that it stays in the processor's nearest cache. But
// it needs enough rows to be worth setting up each strip for.
const band_words = 1024
const least_band_rows = 128

// Combines, for each position, the bits of this grid that the pattern covers from there. `neutral`
// is the bit that `op` ignores.
//
// This takes about one copy for each run and each length of run, and not one for each bit. Every
// bit of `band` sums up the `reach` bits that start at it, so one copy of the band applies a whole
// run, and one copy within it can double its reach.
fn Grid.gathered(self, pattern: Pattern, op: Op, neutral: Bool) -> Grid {
  proved require op == if neutral { Op.intersect } else { Op.union }
  claim result.bounds() == @bounds()
  claim every x in 0..@width, y in 0..@height {
    (result.is_set(x, y) != neutral)
      == any run in pattern.runs { run.covers(self, x, y, not neutral, neutral) }
  }

  var gathered = Grid.new(@width, @height)
  if neutral { gathered.fill(@bounds()) }
  if @has_no_bits() { return gathered }
  longest = pattern.runs.last() else return gathered

  // The margin is for runs that start to the left of the grid.
  margin = longest.shortened(@width).length - 1
  band_rows = max(band_words.ceil_div(@strips), least_band_rows)
  var band = Grid.new(margin + @width, min(band_rows, @height))

  // The grid's size limits the band's, however large the pattern is.
  prove band.width < 3 * @width and band.height <= @height

  for top in 0..@height by band.height {
    invariant gathered.bounds() == @bounds()
      and band.width == margin + @width
      and band.height == min(band_rows, @height)

    // The bands above this one are finished.
    invariant gathered.has_gathered(self, pattern.runs, neutral, top, top, 0)

    band.draw(self, Point { x: margin, y: -top }, :replace)
    band.fill_outside(Rect { ..@bounds(), x: margin, y: -top }, neutral)
    prove every x in 0..band.width, y in 0..band.height {
      band.is_set(x, y) == @bit_or(x - margin, top + y, neutral)
    }

    var reach = 1
    for i, whole_run in pattern.runs {
      invariant gathered.bounds() == @bounds()
        and band.width == margin + @width
        and band.height == min(band_rows, @height)
      invariant reach == if i == 0 { 1 } else { min(pattern.runs[i - 1].length, 2 * @width - 1) }

      // Each bit of the band stands for `reach` of the grid's.
      invariant band.sums_up(self, top, reach, neutral)
      invariant gathered.has_gathered(self, pattern.runs, neutral, top, top + band.height, i)

      run = whole_run.shortened(@width)
      while reach < run.length {
        invariant band.width == margin + @width and band.height == min(band_rows, @height)
        invariant 0 < reach <= run.length and band.sums_up(self, top, reach, neutral)

        step = min(reach, run.length - reach)
        spec before = band
        band.copy_within(band.bounds(), Point { x: -step, y: 0 }, op)
        proof reach_grows(self, before, band, top, reach, step, neutral)
        reach += step
      }

      spec before = gathered
      gathered.draw(band, Point { x: -margin - run.x, y: top - run.y }, op)
      proof run_is_gathered(self, band, before, gathered, pattern.runs, i, run, top, neutral)
    }
  }

  gathered
}
