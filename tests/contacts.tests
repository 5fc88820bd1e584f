import bitgrid { Grid, Point }
import random
import ./samples { any_grid, any_point, far_away, set_points }

fn expect_plain_contact(grid: Grid, other: Grid, at: Point) {
  expected = set_points(grid).first_where(point => other.is_set(point.x - at.x, point.y - at.y))
  expect grid.first_contact(other, at) == expected
  expect grid.touches(other, at) == (expected is not none)
  expect other.touches(grid, Point { x: -at.x, y: -at.y }) == (expected is not none)
}

test "a contact, worked by hand" {
  cup = Grid.parse("#..#\n#..#\n####")
  block = Grid.parse("##\n##")
  expect not cup.touches(block, Point { x: 1, y: 0 })
  expect cup.first_contact(block, Point { x: 1, y: 1 }) == Point { x: 1, y: 2 }

  // The higher contact comes first, though the lower one is further left.
  expect cup.first_contact(block, Point { x: 2, y: 1 }) == Point { x: 3, y: 1 }
}

test "the first contact agrees with a plain search" (seed: u64) {
  var rng = random.new(seed)
  for density in [0.02, 0.1, 0.5] {
    grid = any_grid(edit rng, density)
    other = any_grid(edit rng, density)
    for _ in 0..4 { expect_plain_contact(grid, other, any_point(edit rng, grid)) }
  }
}

test "a lone bit is found in any column, and only under the other grid" {
  bar = Grid.filled_by(1280, 1, (_, _) => true)
  left = each(-64, -1, 0, 1, 63, 64, 100)
  for x in 0..1400 {
    var grid = Grid.new(1400, 1)
    grid.set(x, 0)
    expected: Point? = if left <= x < left + 1280 { Point { x, y: 0 } } else { none }
    expect grid.first_contact(bar, Point { x: left, y: 0 }) == expected
  }
}

test "of two bits in any rows, the higher is found, or the left one if they're level" {
  width = each(60, 120, 150)
  block = Grid.filled_by(width, 70, (_, _) => true)
  at = each(Point { x: 3, y: 2 }, Point { x: -3, y: -2 })
  for left_y in 0..75 {
    for right_y in 0..75 {
      points = [Point { x: 10, y: left_y }, Point { x: width - 10, y: right_y }]
      var grid = Grid.new(160, 75)
      for point in points { grid.set(point.x, point.y) }
      covered = points.filter(point => at.y <= point.y < at.y + 70)
      expect grid.first_contact(block, at) == covered.min_by(point => (point.y, point.x))
      expect grid.touches(block, at) == (covered.size > 0)
    }
  }
}

test "grids that are far apart don't touch" {
  full = Grid.filled_by(70, 3, (_, _) => true)
  for distance in far_away {
    expect not full.touches(full, Point { x: distance, y: 0 })
    expect not full.touches(full, Point { x: 0, y: distance })
  }
}
