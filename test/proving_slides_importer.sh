#!/bin/sh
# Like test/proving_importer.sh, for slides. That script already takes about a minute.
set -eu

. test/support/new_importer.sh

cat > src/main.stet <<'END'
import local/bitgrid { Grid, Point }

// This has rules of the program's own, which follow from the package's claims.
fn dropped(well: Grid, piece: Grid, from: Point) -> Point {
  claim result.x == from.x and result.y >= from.y
  claim well.touches(piece, from) or not well.touches(piece, result)
  claim result.y - from.y == 20 or result.y == Int.max_value()
    or well.touches(piece, Point { ..result, y: result.y + 1 })

  well.slide(piece, from, Point { x: 0, y: 1 }, 20).end
}

fn main() {
  claim never panics

  size = Env.args().size
  at = Point { x: size, y: -size }
  grid = Grid.new(size, size)
  Console.print("{grid.slide(grid, dropped(grid, grid, at), at, Int.max_value())}")
}
END

stet prove --thorough
