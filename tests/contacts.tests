import bitgrid { Grid, Point }
import random
import ./samples { any_grid, any_point, far_away, set_points }

fn expect_plain_contact(grid: Grid, other: Grid, at: Point) {
  expected = set_points(grid).first_where(point => other.is_set(point.x - at.x, point.y - at.y))
  expect grid.first_contact(other, at) == expected
  expect grid.touches(other, at) == (expected is not none)
  expect other.touches(grid, Point { x: -at.x, y: -at.y }) == (expected is not none)
}

test "a contact, worked by hand" {
  cup = Grid.parse("#..#\n#..#\n####")
  block = Grid.parse("##\n##")
  expect not cup.touches(block, Point { x: 1, y: 0 })
  expect cup.first_contact(block, Point { x: 1, y: 1 }) == Point { x: 1, y: 2 }

  // The higher contact comes first, though the lower one is further left.
  expect cup.first_contact(block, Point { x: 2, y: 1 }) == Point { x: 3, y: 1 }
}

test "the first contact agrees with a plain search" (seed: u64) {
  var rng = random.new(seed)
  for density in [0.02, 0.1, 0.5] {
    grid = any_grid(edit rng, density)
    other = any_grid(edit rng, density)
    for _ in 0..4 { expect_plain_contact(grid, other, any_point(edit rng, grid)) }
  }
}

test "a lone bit is found in any column, and only under the other grid" {
  bar = Grid.filled_by(1280, 1, (_, _) => true)
  left = each(-64, -1, 0, 1, 63, 64, 100)
  for x in 0..1400 {
    var grid = Grid.new(1400, 1)
    grid.set(x, 0)
    expected: Point? = if left <= x < left + 1280 { Point { x, y: 0 } } else { none }
    expect grid.first_contact(bar, Point { x: left, y: 0 }) == expected
  }
}

test "grids that are far apart don't touch" {
  full = Grid.filled_by(70, 3, (_, _) => true)
  for distance in far_away {
    expect not full.touches(full, Point { x: distance, y: 0 })
    expect not full.touches(full, Point { x: 0, y: distance })
  }
}
