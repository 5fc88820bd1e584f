#!/bin/sh
# A program whose own claims rely on the package's has to prove those again, without the searches
# that are saved in proofs/. A proof that only just passes here may fail there.
set -eu

. test/support/new_importer.sh

cat > src/main.stet <<'END'
import local/bitgrid { Grid, Op, Pattern, Point, Rect }

// These two have rules of the program's own, which follow from the package's claims.
fn stamp(edit grid: Grid, shape: Grid, at: Point) {
  claim every x: Int, y: Int { grid.is_set(x, y) or not (old grid).is_set(x, y) }

  grid.draw(shape, at)
}

pub fn thickened(grid: Grid) -> Grid {
  claim result.bounds() == grid.bounds()

  grid.grown(Pattern.disc(2)).shrunk(Pattern.square(1))
}

// Makes every call that the README says can't panic.
fn main() {
  claim never panics

  size = Env.args().size
  at = Point { x: size, y: -size }
  area = Rect { x: -size, y: size, width: size, height: size }
  shape = Grid.new(size, size)
  var grid = shape.cropped(area).transposed().trimmed()
  stamp(edit grid, shape, at)
  grid.copy_rect(shape, area, at, Op.of((source, destination) => source != destination))
  grid.copy_within(area, at)
  grid.fill(area)
  grid.invert(grid.bounding_box() else grid.bounds())
  grid.shift(at.x, at.y)
  grid.flip_horizontal()
  grid.flip_vertical()
  if grid.contains(size, size) { grid.set(size, size, not grid.is_set(at.x, at.y)) }
  Console.print("{grid.count()} {grid.count_in(area)} {grid == shape}")
  Console.print("{grid.touches(shape, at)} {grid.first_contact(shape, at) is none}")
  Console.print("{Grid.parse(grid.text())} {Grid.from_bytes(size, size, grid.to_bytes())}")
}
END

stet prove --thorough
