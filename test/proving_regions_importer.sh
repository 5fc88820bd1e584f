#!/bin/sh
# Like test/proving_importer.sh, for the calls on regions. One program for both would take minutes.
set -eu

. test/support/new_importer.sh

cat > src/main.stet <<'END'
import local/bitgrid { Grid, Point, Rect }

// These two have rules of the program's own, which follow from the package's claims.
fn pour(edit grid: Grid, at: Point, basin: Rect) {
  claim every x: Int, y: Int { basin.has(x, y) or grid.is_set(x, y) == (old grid).is_set(x, y) }

  grid.flood(at, within: basin)
}

fn cleaned(grid: Grid, min_count: Int) -> Grid {
  claim every x: Int, y: Int { grid.is_set(x, y) or not result.is_set(x, y) }

  grid.without_specks(min_count)
}

fn main() {
  claim never panics

  size = Env.args().size
  at = Point { x: size, y: -size }
  area = Rect { x: -size, y: size, width: size, height: size }
  var grid = Grid.new(size, size)
  pour(edit grid, at, area)
  Console.print("{grid.regions(within: area)} {grid.region_at(at, :sides_and_corners) is none}")
  Console.print("{cleaned(grid.reached_by(grid, at), size).with_holes_filled() == grid}")
}
END

stet prove --thorough
