// Why growing and shrinking find each bit that a pattern covers, and no other.

part of bitgrid

// Whether any of the `length` bits from (x, y) rightward is `value`.
spec fn Grid.finds(self, x: Int, y: Int, length: Int, value: Bool, outside: Bool) -> Bool {
  any column in x..x + length { @bit_or(column, y, outside) == value }
}

// Whether the run covers a bit that is `value` when the origin is at (x, y).
spec fn Run.covers(self, grid: Grid, x: Int, y: Int, value: Bool, outside: Bool) -> Bool {
  grid.finds(x + @x, y + @y, @length, value, outside)
}

// Whether each bit of this band stands for the grid's `reach` bits that start at it.
spec fn Grid.sums_up(self, grid: Grid, top: Int, reach: Int, neutral: Bool) -> Bool {
  every x in 0..@width, y in 0..@height {
    (@is_set(x, y) != neutral)
      == grid.finds(x - (@width - grid.width), top + y, reach, not neutral, neutral)
  }
}

// Whether this has what every run finds in the grid's rows above `top`, and what the first `done`
// runs find in those above `end`.
spec fn Grid.has_gathered(
  self,
  grid: Grid,
  runs: [Run],
  neutral: Bool,
  top: Int,
  end: Int,
  done: Int,
) -> Bool {
  every x in 0..@width, y in 0..@height {
    (@is_set(x, y) != neutral) == any i in 0..runs.size {
      y + runs[i].y < (if i < done { end } else { top })
        and runs[i].covers(grid, x, y, not neutral, neutral)
    }
  }
}

// Whether this is `before`, combined with the source's bits that are dx to the right and dy down.
spec fn Grid.is_merger(self, before: Grid, source: Grid, dx: Int, dy: Int, neutral: Bool) -> Bool {
  @bounds() == before.bounds() and every x in 0..@width, y in 0..@height {
    (@is_set(x, y) != neutral)
      == (before.is_set(x, y) != neutral or source.bit_or(x + dx, y + dy, neutral) != neutral)
  }
}

proof fn reach_grows(
  grid: Grid,
  before: Grid,
  after: Grid,
  top: Int,
  reach: Int,
  step: Int,
  neutral: Bool,
) {
  require 0 < step <= reach, before.sums_up(grid, top, reach, neutral)
  require after.is_merger(before, before, step, 0, neutral)
  claim after.sums_up(grid, top, reach + step, neutral)
}

proof fn run_is_gathered(
  grid: Grid,
  band: Grid,
  before: Grid,
  after: Grid,
  runs: [Run],
  i: Size,
  run: Run,
  top: Int,
  neutral: Bool,
) {
  spec margin = band.width - grid.width

  require i < runs.size, run.length <= margin + 1, before.bounds() == grid.bounds(), grid.width > 0
  require run.is_like(runs[i], grid.width)
  require band.sums_up(grid, top, run.length, neutral)
  require before.has_gathered(grid, runs, neutral, top, top + band.height, i)
  require after.is_merger(before, band, margin + run.x, run.y - top, neutral)

  claim after.has_gathered(grid, runs, neutral, top, top + band.height, i + 1)

  prove every x in 0..grid.width, y in 0..grid.height {
    run.covers(grid, x, y, not neutral, neutral) == runs[i].covers(grid, x, y, not neutral, neutral)
  }

  prove every x in 0..grid.width, y in 0..grid.height {
    (band.bit_or(x + margin + run.x, y + run.y - top, neutral) != neutral)
      == (top <= y + run.y < top + band.height and run.covers(grid, x, y, not neutral, neutral))
  }
}
