// Runs the calls on regions on large grids of awkward shapes. One whose time grew much faster than
// the area wouldn't finish.
import bitgrid { Grid, Neighbors, Point, Rect, Region }
import random
import ./support/checks { check }
import ./support/shapes

const side = 4000
const corner = Point { x: 0, y: 0 }

// Checks that every call takes the set bits for one region, which starts in the corner.
fn check_one_region(grid: Grid, neighbors: Neighbors, shape: Str) {
  count = grid.count()
  whole = Region { first: corner, count, box: grid.trimmed().bounds() }
  clear = Grid.new(grid.width, grid.height)
  check(grid.regions(true, neighbors) == [whole], "listing {shape}")

  picked = grid.region_at(corner, neighbors)
  check(picked?.region == whole and picked?.mask == grid.trimmed(), "picking {shape}")
  check(grid.reached_by(Grid.parse("#"), corner, true, neighbors) == grid, "reaching {shape}")
  check(grid.without_specks(count, neighbors) == grid, "keeping {shape}")
  check(grid.without_specks(count + 1, neighbors) == clear, "removing {shape}")

  var flooded = copy grid
  check(flooded.flood(corner, false, neighbors) == count, "counting a flood of {shape}")
  check(flooded == clear, "flooding {shape}")
}

fn check_snake() {
  snake = shapes.snake(side)
  check(snake.count() == 8_002_000 and snake.bounding_box() == snake.bounds(), "the snake")
  check_one_region(snake, :sides, "a snake")
  check_one_region(snake.transposed(), :sides, "a snake on its side")
  gaps = snake.regions(false)
  check(gaps.size == 2000 and gaps.all(gap => gap.count == 3999), "listing a snake's gaps")
  check(snake.with_holes_filled() == snake, "filling a snake")
}

fn check_spiral() {
  var spiral = Grid.new(side, side)
  for near in 0..side / 2 by 2 {
    (far, length) = (side - 1 - near, side - 2 * near)
    spiral.fill(Rect { x: near - 2, y: near, width: length + 2, height: 1 })
    spiral.fill(Rect { x: far, y: near, width: 1, height: length })
    spiral.fill(Rect { x: near, y: far, width: length, height: 1 })
    spiral.fill(Rect { x: near, y: near + 2, width: 1, height: length - 2 })
  }

  check_one_region(spiral, :sides, "a spiral")
  check(spiral.with_holes_filled() == spiral, "filling a spiral")
}

// Each cell has a passage to the one above it or the one on its left.
fn check_maze() {
  var rng = random.new(1), maze = Grid.filled_by(side, side, (x, y) => x % 2 == 0 and y % 2 == 0)
  for y in 0..side by 2 {
    for x in 0..side by 2 {
      if x > 0 and (y == 0 or rng.chance(0.5)) {
        maze.set(x - 1, y)
      } else if y > 0 {
        maze.set(x, y - 1)
      }
    }
  }

  check_one_region(maze, :sides, "a maze")
  check(maze.with_holes_filled() == maze, "filling a maze")
}

fn check_rings() {
  rings = shapes.rings(side)
  counts = List.filled_by(side / 4, ring => 4 * (side - 4 * ring - 1))
  check(rings.regions().map(ring => ring.count) == counts, "listing rings")
  check(rings.reached_by(rings, corner) == rings, "reaching rings")
  check(rings.without_specks(counts[0]) == rings.region_at(corner)?.mask, "removing rings")
  check(rings.with_holes_filled().count() == side * side, "filling rings")
}

fn check_checkerboard() {
  board = shapes.checkerboard(side)
  check_one_region(board, :sides_and_corners, "a checkerboard")
  band = Rect { ..board.bounds(), height: 500 }
  check(board.regions(within: band).size == board.count_in(band), "listing squares")
  check(board.reached_by(board, corner) == board, "reaching squares")
  check(board.without_specks(2).count() == 0, "removing squares")
  check(board.with_holes_filled() == board, "filling a checkerboard")
}

// If each call went over the whole grid of a billion bits, these would take most of an hour.
fn check_small_regions() {
  var grid = Grid.new(40_003, 25_001)
  for i in 0..100_000 {
    at = Point { x: i * 61 % 40_000, y: i % 25_000 }
    box = Rect { x: at.x, y: at.y, width: 4, height: 2 }
    grid.fill(box)
    check(grid.region_at(at)?.region == Region { first: at, count: 8, box }, "a small pick")
    check(grid.flood(at, false) == 8, "a small flood")
  }

  check(grid.flood(corner) == 40_003 * 25_001, "flooding everything")
}

fn main() {
  check_snake()
  check_spiral()
  check_maze()
  check_rings()
  check_checkerboard()
  check_small_regions()
}
