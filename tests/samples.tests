// Grids, rectangles and helpers for the other tests, which work out what they expect one bit at a
// time. They compare whole grids with `==`, so a stray bit in a row's padding fails them too.
import bitgrid { Grid, Point, Rect }
import random { Rng }

// The positions at which careless arithmetic overflows.
pub const far_away = [
  Int.min_value(),
  Int.min_value() + 1,
  -longest_side,
  longest_side,
  Int.max_value(),
]

pub const longest_side = Size.largest()

// Reads a picture that has a slash between its rows.
pub fn picture(rows: Str) -> Grid { Grid.parse(rows.replace("/", "\n")) }

// Returns a grid in which each bit has the same chance of being set.
pub fn noise(edit rng: Rng, width: Size, height: Size, density: F64 = 0.5) -> Grid {
  Grid.filled_by(width, height, (_, _) => rng.chance(density))
}

// Returns a number up to `most`, which is often at a word's edge or next to one.
pub fn any_length(edit rng: Rng, most: Size) -> Size {
  if rng.chance(0.5) { return rng.below(most + 1) }
  (64 * rng.below(most / 64 + 1) + rng.below(3) - 1).clamp(0, most)
}

// Returns a grid that may be wide enough, or tall enough, for several passes of a vector loop.
pub fn any_grid(edit rng: Rng, density: F64 = 0.5) -> Grid {
  is_wide = rng.chance(0.3)
  width = any_length(edit rng, if is_wide { 1500 } else { 200 })
  height = rng.below(if is_wide or rng.chance(0.4) { 7 } else { 80 })
  noise(edit rng, width, height, density)
}

// Returns a point in the grid or a little outside it.
pub fn any_point(edit rng: Rng, grid: Grid) -> Point {
  x = if rng.chance(0.2) {
    -any_length(edit rng, 130)
  } else {
    any_length(edit rng, grid.width + 2)
  }

  Point { x, y: rng.below(grid.height + 3) - 2 }
}

// Returns a rectangle that may hang over any edge of the grid, or miss it.
pub fn any_rect(edit rng: Rng, grid: Grid) -> Rect {
  Point { x, y } = any_point(edit rng, grid)
  Rect { x, y, width: any_length(edit rng, grid.width + 130), height: rng.below(grid.height + 4) }
}

pub fn is_inside(area: Rect, x: i128, y: i128) -> Bool {
  0 <= x - area.x < area.width and 0 <= y - area.y < area.height
}

// Lists the set bits in reading order.
pub fn set_points(grid: Grid) -> List<Point> {
  var points = List<Point>()
  for y in 0..grid.height {
    for x in 0..grid.width {
      if grid.is_set(x, y) { points.push(Point { x, y }) }
    }
  }

  points
}

pub fn plain_bounding_box(points: [Point]) -> Rect? {
  xs = points.map(point => point.x)
  ys = points.map(point => point.y)
  (x, y) = (try xs.min(), try ys.min())
  Rect { x, y, width: (try xs.max()) - x + 1, height: (try ys.max()) - y + 1 }
}
