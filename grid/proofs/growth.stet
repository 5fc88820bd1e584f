// Why growing and shrinking find each bit that a pattern covers, and no other. `value` is the bit
// that spreads, which is true when a shape grows and false when it shrinks.

part of bitgrid

// Whether any of the `length` bits from (x, y) rightward is `value`.
spec fn Grid.finds(self, x: Int, y: Int, length: Int, value: Bool, outside: Bool) -> Bool {
  any column in x..x + length { @bit_or(column, y, outside) == value }
}

// Whether the run covers a bit that is `value` when the origin is at (x, y).
spec fn Run.covers(self, grid: Grid, x: Int, y: Int, value: Bool, outside: Bool) -> Bool {
  grid.finds(x + @x, y + @y, @length, value, outside)
}

spec fn Pattern.covers(self, grid: Grid, x: Int, y: Int, value: Bool, outside: Bool) -> Bool {
  any dx: Int, dy: Int {
    @has(dx, dy) and grid.bit_or(x + dx, y + dy, outside) == value
  }
}

// Whether each bit of this band stands for the grid's `reach` bits that start at it.
spec fn Grid.sums_up(self, grid: Grid, top: Int, reach: Int, value: Bool) -> Bool {
  every x in 0..@width, y in 0..@height {
    (@is_set(x, y) == value)
      == grid.finds(x - (@width - grid.width), top + y, reach, value, not value)
  }
}

// Whether this has what every run finds in the grid's rows above `top`, and what the first `done`
// runs find in those above `end`.
spec fn Grid.has_gathered(
  self,
  grid: Grid,
  runs: [Run],
  value: Bool,
  top: Int,
  end: Int,
  done: Int,
) -> Bool {
  every x in 0..@width, y in 0..@height {
    (@is_set(x, y) == value) == any i in 0..runs.size {
      y + runs[i].y < (if i < done { end } else { top })
        and runs[i].covers(grid, x, y, value, not value)
    }
  }
}

// Whether this is `before`, combined with the source's bits that are dx to the right and dy down.
spec fn Grid.is_merger(self, before: Grid, source: Grid, dx: Int, dy: Int, value: Bool) -> Bool {
  @bounds() == before.bounds() and every x in 0..@width, y in 0..@height {
    (@is_set(x, y) == value)
      == (before.is_set(x, y) == value or source.bit_or(x + dx, y + dy, not value) == value)
  }
}

proof fn reach_grows(
  grid: Grid,
  before: Grid,
  after: Grid,
  top: Int,
  reach: Int,
  step: Int,
  value: Bool,
) {
  require 0 < step <= reach, before.sums_up(grid, top, reach, value)
  require after.is_merger(before, before, step, 0, value)
  claim after.sums_up(grid, top, reach + step, value)
}

proof fn run_is_gathered(
  grid: Grid,
  band: Grid,
  before: Grid,
  after: Grid,
  runs: [Run],
  i: Size,
  run: Run,
  top: Int,
  value: Bool,
) {
  spec margin = band.width - grid.width

  require i < runs.size, run.length <= margin + 1, before.bounds() == grid.bounds(), grid.width > 0
  require run.is_like(runs[i], grid.width)
  require band.sums_up(grid, top, run.length, value)
  require before.has_gathered(grid, runs, value, top, top + band.height, i)
  require after.is_merger(before, band, margin + run.x, run.y - top, value)

  claim after.has_gathered(grid, runs, value, top, top + band.height, i + 1)

  prove every x in 0..grid.width, y in 0..grid.height {
    (band.bit_or(x + margin + run.x, y + run.y - top, not value) == value)
      == (top <= y + run.y < top + band.height and run.covers(grid, x, y, value, not value))
  }
}

// Whether each bit of this grid stands for those of `rows` that are up to `reach` above or below
// it.
spec fn Grid.sums_up_rows(self, rows: Grid, reach: Int, value: Bool) -> Bool {
  @bounds() == rows.bounds() and every x in 0..@width, y in 0..@height {
    (@is_set(x, y) == value)
      == any row in y - reach..y + reach + 1 { rows.bit_or(x, row, not value) == value }
  }
}

proof fn reach_grows_up_and_down(
  rows: Grid,
  before: Grid,
  between: Grid,
  after: Grid,
  reach: Int,
  step: Int,
  value: Bool,
) {
  require 0 < step <= reach + 1, before.sums_up_rows(rows, reach, value)
  require between.is_merger(before, before, 0, step, value)
  require after.is_merger(between, between, 0, -step, value)
  claim after.sums_up_rows(rows, reach + step, value)
}

// Whether the grid has a bit that is `value` in the square around (x, y).
spec fn Grid.square_finds(self, radius: Int, x: Int, y: Int, value: Bool) -> Bool {
  any row in y - radius..y + radius + 1 {
    @finds(x - radius, row, 2 * radius + 1, value, not value)
  }
}

proof fn rows_sum_up_to_a_square(grid: Grid, rows: Grid, spread: Grid, radius: Size, value: Bool) {
  require spread.sums_up_rows(rows, radius, value), rows.bounds() == grid.bounds()
  require every x in 0..grid.width, y in 0..grid.height {
    (rows.is_set(x, y) == value) == grid.finds(x - radius, y, 2 * radius + 1, value, not value)
  }

  claim every x in 0..grid.width, y in 0..grid.height {
    (spread.is_set(x, y) == value) == grid.square_finds(radius, x, y, value)
  }
}

proof fn square_covers_its_rows(square: Pattern, radius: Size, grid: Grid, value: Bool) {
  require make_a_square(square.runs, radius)
  claim every x in 0..grid.width, y in 0..grid.height {
    grid.square_finds(radius, x, y, value)
      == any run in square.runs { run.covers(grid, x, y, value, not value) }
  } by {
    prove every row in y - radius..y + radius + 1 {
      i = if square.runs[0].y < 0 { radius + row - y } else { radius - row + y }
      square.runs[i].covers(grid, x, y, value, not value)
        == grid.finds(x - radius, row, 2 * radius + 1, value, not value)
    }
  }
}

// Whether a pattern of centered lines covers a bit that is `value` when its origin is at (x, y).
spec fn Grid.lines_find(self, lines: [Line], x: Int, y: Int, value: Bool, outside: Bool) -> Bool {
  any line in lines {
    @finds(x - line.reach, y + line.y, 2 * line.reach + 1, value, outside)
  }
}

// Whether this is the grid's strip at an index, which may be beyond its edge.
spec fn Grid.has_strip(self, strip: Strip, index: Int) -> Bool {
  every bit in 0..word_bits, y in 0..@height {
    x = index * word_bits + bit
    bit_at(strip.mask, bit) == (0 <= x < @width)
      and (not (0 <= x < @width) or bit_at(strip.words.get(y) else 0, bit) == @is_set(x, y))
  }
}

proof fn smear_finds(
  grid: Grid,
  source: Neighborhood,
  x: Size,
  y: Int,
  reach: Int,
  value: Bool,
  outside: Bool,
) {
  spec strip = x / word_bits

  require 0 <= reach <= max_reach, source.height == grid.height, source.outside == repeated(outside)
  require grid.has_strip(source.left, strip - 1), grid.has_strip(source.middle, strip)
  require grid.has_strip(source.right, strip + 1)

  claim (bit_at(source.smear(y, reach, value), x % word_bits) == value)
    == grid.finds(x - reach, y, 2 * reach + 1, value, outside)

  if 0 <= y < grid.height {
    row_is_smeared(source, y, reach, value, x % word_bits)
    prove every at in -64..128 {
      source.bit(at, y) == grid.bit_or(strip * word_bits + at, y, outside)
    }
  }
}

// A pattern covers a bit that is `value` just if one of its runs does, in the grid or beyond it.
proof fn runs_cover_the_positions(
  pattern: Pattern,
  grid: Grid,
  x: Size,
  y: Size,
  value: Bool,
  outside: Bool,
) {
  spec is_covered = any run in pattern.runs { run.covers(grid, x, y, value, outside) }

  claim is_covered == pattern.covers(grid, x, y, value, outside)
  claim every run in pattern.runs {
    run.covers(grid, x, y, value, outside)
      == (run.covers(grid, x, y, value, not value)
        or (outside == value and not run.fits(grid.bounds(), x, y)))
  } by {
    // A run that doesn't fit has one of its ends outside the grid.
    (first, last, row) = (x + run.x, x + run.x + run.length - 1, y + run.y)
    prove grid.bounds().has(first, row) or grid.bit_or(first, row, outside) == outside
    prove grid.bounds().has(last, row) or grid.bit_or(last, row, outside) == outside
  }
}
