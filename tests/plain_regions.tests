// A plain version of regions, which walks one bit at a time, and grids to try it on.
import bitgrid { Grid, Neighbors, Point, Rect }
import random { Rng }
import ./samples { any_grid, any_point, any_rect, is_inside }

// Reads a picture that has a slash between its rows.
pub fn picture(rows: Str) -> Grid { Grid.parse(rows.replace("/", "\n")) }

// Returns the points that a chain of neighbors of one value joins to `start`, in reading order.
pub fn joined_points(grid: Grid, start: Point, neighbors: Neighbors, within: Rect) -> List<Point> {
  if not is_in_both(grid, within, start.x, start.y) { return [] }
  value = grid.is_set(start.x, start.y)
  var seen = Set.of([(start.y, start.x)]), pending: List<Point> = [start]
  while pending.pop() is some(point) {
    for dy in -1..=1 {
      for dx in -1..=1 {
        if neighbors == :sides and dx != 0 and dy != 0 { continue }
        (x, y) = (point.x + dx, point.y + dy)
        if is_in_both(grid, within, x, y) and grid.is_set(x, y) == value and not seen.has((y, x)) {
          seen.add((y, x))
          pending.push(Point { x, y })
        }
      }
    }
  }

  seen.keys().sorted().map(((y, x)) => Point { x, y })
}

fn is_in_both(grid: Grid, within: Rect, x: Int, y: Int) -> Bool {
  grid.contains(x, y) and is_inside(within, x, y)
}

pub fn with_points(take grid: Grid, points: [Point], value: Bool) -> Grid {
  for point in points { grid.set(point.x, point.y, value) }
  grid
}

// Returns noise, whose regions may be specks, mazes or nearly everything, under a few boxes.
pub fn any_map(edit rng: Rng) -> Grid {
  density = [0.0, 0.05, 0.4, 0.5, 0.6, 0.95][rng.below(6)]
  var grid = any_grid(edit rng, density)
  for _ in 0..rng.below(6) { grid.invert(any_rect(edit rng, grid)) }
  grid
}

// Returns the grid's bounds, and rectangles that may cut it anywhere or miss it.
pub fn any_limits(edit rng: Rng, grid: Grid) -> [Rect; 3] {
  [grid.bounds(), any_rect(edit rng, grid), any_rect(edit rng, grid)]
}

// Returns a point that's usually in both the grid and the rectangle.
pub fn any_start(edit rng: Rng, grid: Grid, within: Rect) -> Point {
  for _ in 0..20 {
    point = any_point(edit rng, grid)
    if is_in_both(grid, within, point.x, point.y) { return point }
  }

  any_point(edit rng, grid)
}
