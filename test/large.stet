// Runs every operation on a grid of a billion bits, and checks spots of each result bit by bit.
import bitgrid { Grid, Pattern, Point, Rect, Slide }
import random
import ./support/checks { check }
import ./support/shapes

const width = 40_003
const height = 25_001

// Compares many positions, inside the grid and on each edge, with what they should be.
fn check_spots(grid: Grid, what: Str, expected: fn(Int, Int) -> Bool) {
  var rng = random.new(2)
  for _ in 0..20_000 {
    x = rng.below(grid.width)
    y = rng.below(grid.height)
    for (column, row) in [(x, y), (0, y), (grid.width - 1, y), (x, 0), (x, grid.height - 1)] {
      check(grid.is_set(column, row) == expected(column, row), what)
    }
  }
}

fn check_copies(noise: Grid) {
  var grid = copy noise
  grid.draw(noise, Point { x: -77, y: 5 }, :xor)
  check_spots(grid, "draw", (x, y) => noise.is_set(x, y) != noise.is_set(x + 77, y - 5))

  for (dx, dy) in [(3, 0), (-3, 0), (-1000, 1), (129, -2)] {
    grid = noise
    grid.shift(dx, dy)
    check_spots(grid, "shift", (x, y) => noise.is_set(x - dx, y - dy))
  }
}

fn check_mirrors(noise: Grid) {
  var grid = copy noise
  grid.flip_horizontal()
  grid.flip_vertical()
  check_spots(grid, "a flip", (x, y) => noise.is_set(width - 1 - x, height - 1 - y))

  turned = noise.transposed()
  check_spots(turned, "transposed", (x, y) => noise.is_set(y, x))
  check(turned.transposed() == noise, "transposing twice")
  check(grid.count() == noise.count() and turned.count() == noise.count(), "count")
}

fn check_patterns(noise: Grid) {
  cross = [(0, 0), (-1, 0), (1, 0), (0, -1), (0, 1)]
  check_spots(noise.grown(Pattern.diamond(1)), "grown", (x, y) => {
    cross.any(((dx, dy)) => noise.is_set(x + dx, y + dy))
  })

  check_spots(noise.shrunk(Pattern.diamond(1)), "shrunk", (x, y) => {
    cross.all(((dx, dy)) => noise.is_set(x + dx, y + dy))
  })
}

// About one bit in 500 is set, so that the discs cover a third of the grid.
fn check_discs(noise: Grid) {
  dots = noise.shrunk(Pattern.square(1))
  check_spots(dots.grown(Pattern.disc(8)), "grown by a disc", (x, y) => {
    any dy in -8..=8, dx in -8..=8 { dx * dx + dy * dy <= 64 and dots.is_set(x + dx, y + dy) }
  })
}

// The only contact is in the last position that a search reaches.
fn check_searches(noise: Grid) {
  var opposite = copy noise
  opposite.invert(opposite.bounds())
  check(opposite.count() + noise.count_in(noise.bounds()) == width * height, "count_in")
  origin = Point { x: 0, y: 0 }
  check(not opposite.touches(noise, origin), "touches")

  corner = Rect { x: width - 1, y: height - 1, width: 1, height: 1 }
  var dot = Grid.new(width, height)
  dot.fill(corner)
  opposite.fill(corner)
  check(opposite.first_contact(dot, origin) == Point { x: corner.x, y: corner.y }, "first_contact")
  check(dot.bounding_box() == corner, "bounding_box")
}

// A block comes from far away, and crosses the whole grid to its only set bit.
fn check_slide() {
  contact = Point { x: width - 1, y: height - 1 }
  var dot = Grid.new(width, height)
  dot.set(contact.x, contact.y)
  block = Grid.filled_by(300, 300, (_, _) => true)
  end = Point { x: width - 301, y: height - 300 }
  steps = 1 << 62
  slide = dot.slide(block, Point { ..end, x: end.x - steps }, Point { x: 1, y: 0 }, Int.max_value())
  check(slide == Slide { steps, end, contact }, "slide")
}

fn main() {
  noise = shapes.noise(width, height, seed: 1)
  check(Grid.from_bytes(width, height, noise.to_bytes()) == noise, "to_bytes")
  check_copies(noise)
  check_mirrors(noise)
  check_patterns(noise)
  check_discs(noise)
  check_searches(noise)
  check_slide()
}
