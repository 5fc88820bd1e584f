import bitgrid { Grid, Point, Rect }
import random
import ./samples { any_grid, any_length, any_rect, far_away, plain_bounding_box, set_points }

test "cropping to the set bits, worked by hand" {
  grid = Grid.parse(".....\n...#.\n.#...\n.....")
  expect grid.bounding_box() == Rect { x: 1, y: 1, width: 3, height: 2 }
  expect "{grid.trimmed()}" == "..#\n#.."
}

test "a grid with no set bits is trimmed to nothing" {
  grid = Grid.new(each(0, 70), each(0, 3))
  expect grid.bounding_box() is none
  expect grid.trimmed() == Grid.new(0, 0)
}

test "trimming keeps every set bit, and leaves no margin" (seed: u64) {
  var rng = random.new(seed)
  for density in [0.002, 0.02, 0.5] {
    grid = any_grid(edit rng, density)
    points = set_points(grid)
    expect grid.bounding_box() == plain_bounding_box(points)
    box = plain_bounding_box(points) else continue
    trimmed = grid.trimmed()
    expect trimmed.bounds() == Rect { ..box, x: 0, y: 0 }
    expect set_points(trimmed)
      == points.map(point => Point { x: point.x - box.x, y: point.y - box.y })
  }
}

test "a crop has its rectangle's size, and is clear where that's outside the grid" (seed: u64) {
  var rng = random.new(seed)
  grid = any_grid(edit rng)
  area = any_rect(edit rng, grid)
  expect grid.cropped(area)
    == Grid.filled_by(area.width, area.height, (x, y) => grid.is_set(area.x + x, area.y + y))

  for at in far_away {
    expect grid.cropped(Rect { x: at, y: at, width: 3, height: 2 }) == Grid.new(3, 2)
  }
}

test "a crop may start and end anywhere inside the grid" (seed: u64) {
  var rng = random.new(seed)
  grid = any_grid(edit rng)
  (x, y) = (any_length(edit rng, grid.width), rng.below(grid.height + 1))
  (width, height) = (any_length(edit rng, grid.width - x), rng.below(grid.height - y + 1))
  expect grid.cropped(Rect { x, y, width, height })
    == Grid.filled_by(width, height, (column, row) => grid.is_set(x + column, y + row))
}
