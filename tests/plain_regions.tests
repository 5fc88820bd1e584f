// A plain version of regions, which walks one bit at a time, and grids to try it on.
import bitgrid { Grid, Neighbors, Point, Rect, Region }
import random { Rng }
import ./samples { any_grid, any_point, any_rect, is_inside, picture, plain_bounding_box }

// A ring, a block and three specks, of which two meet at a corner.
pub fn ring_and_specks() -> Grid { picture("###...#/#.#..#./###..../....##./#...##.") }

// Returns the points that a chain of neighbors of one value joins to `start`, in reading order.
pub fn joined_points(grid: Grid, start: Point, neighbors: Neighbors, within: Rect) -> List<Point> {
  if not is_in_both(grid, within, start.x, start.y) { return [] }
  value = grid.is_set(start.x, start.y)
  var seen = Set.of([(start.y, start.x)]), pending: List<Point> = [start]
  while pending.pop() is some(point) {
    for dy in -1..=1 {
      for dx in -1..=1 {
        if neighbors == :sides and dx != 0 and dy != 0 { continue }
        (x, y) = (point.x + dx, point.y + dy)
        if is_in_both(grid, within, x, y) and grid.is_set(x, y) == value and not seen.has((y, x)) {
          seen.add((y, x))
          pending.push(Point { x, y })
        }
      }
    }
  }

  seen.keys().sorted().map(((y, x)) => Point { x, y })
}

fn is_in_both(grid: Grid, within: Rect, x: Int, y: Int) -> Bool {
  grid.contains(x, y) and is_inside(within, x, y)
}

// Returns the points of each region, in reading order.
pub fn plain_regions(
  grid: Grid,
  value: Bool,
  neighbors: Neighbors,
  within: Rect,
) -> List<List<Point>> {
  var regions = List<List<Point>>(), seen = Grid.new(grid.width, grid.height)
  for y in 0..grid.height {
    for x in 0..grid.width {
      if not is_inside(within, x, y) or grid.is_set(x, y) != value or seen.is_set(x, y) { continue }
      points = joined_points(grid, Point { x, y }, neighbors, within)
      seen = with_points(seen, points, true)
      regions.push(points)
    }
  }

  regions
}

// Describes a region, given its points in reading order.
pub fn summary(points: [Point]) -> Region? {
  Region { first: try points.first(), count: points.size, box: try plain_bounding_box(points) }
}

// A short way to write a region. The box is (x, y, width, height).
pub fn region(first: (Int, Int), count: Int, box: (Int, Int, Int, Int)) -> Region {
  (x, y, width, height) = box
  Region { first: Point { x: first.0, y: first.1 }, count, box: Rect { x, y, width, height } }
}

pub fn with_points(take grid: Grid, points: [Point], value: Bool) -> Grid {
  for point in points { grid.set(point.x, point.y, value) }
  grid
}

// Returns noise, whose regions may be specks, mazes or nearly everything, under a few boxes.
pub fn any_map(edit rng: Rng) -> Grid {
  density = [0.0, 0.05, 0.4, 0.5, 0.6, 0.95][rng.below(6)]
  var grid = any_grid(edit rng, density)
  for _ in 0..rng.below(6) { grid.invert(any_rect(edit rng, grid)) }
  grid
}

// Returns the grid's bounds, and rectangles that may cut it anywhere or miss it.
pub fn any_limits(edit rng: Rng, grid: Grid) -> [Rect; 3] {
  [grid.bounds(), any_rect(edit rng, grid), any_rect(edit rng, grid)]
}

// Returns a point that's usually in both the grid and the rectangle.
pub fn any_start(edit rng: Rng, grid: Grid, within: Rect) -> Point {
  for _ in 0..20 {
    point = any_point(edit rng, grid)
    if is_in_both(grid, within, point.x, point.y) { return point }
  }

  any_point(edit rng, grid)
}
