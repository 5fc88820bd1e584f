import bitgrid { Grid, Pattern, Point }
import random { Rng }
import ./samples { any_grid, any_length, noise, set_points }

fn expect_plain_results(grid: Grid, shape: Grid, origin: Point) {
  pattern = Pattern.new(shape, origin)
  offsets = set_points(shape).map(point => (point.x - origin.x, point.y - origin.y))
  for outside in [false, true] {
    expect grid.grown(pattern, outside) == Grid.filled_by(grid.width, grid.height, (x, y) => {
      offsets.any(((dx, dy)) => bit_or(grid, x - dx, y - dy, outside))
    })

    expect grid.shrunk(pattern, outside) == Grid.filled_by(grid.width, grid.height, (x, y) => {
      offsets.all(((dx, dy)) => bit_or(grid, x + dx, y + dy, outside))
    })
  }
}

fn bit_or(grid: Grid, x: Int, y: Int, outside: Bool) -> Bool {
  if grid.contains(x, y) { grid.is_set(x, y) } else { outside }
}

test "growing stamps the pattern as it's drawn, and shrinking finds it" {
  corner = Pattern.new(Grid.parse("##\n#."), Point { x: 0, y: 0 })
  dot = Grid.parse("....\n.#..\n....")
  expect "{dot.grown(corner)}" == "....\n.##.\n.#.."
  expect dot.grown(corner).shrunk(corner) == dot
}

test "a shape shrinks from the grid's edge, unless the outside is set" {
  full = Grid.parse("###\n###\n###")
  expect "{full.shrunk(Pattern.square(1))}" == "...\n.#.\n..."
  expect full.shrunk(Pattern.square(1), outside: true) == full
}

test "the ready-made patterns" {
  dot = Grid.filled_by(9, 9, (x, y) => x == 4 and y == 4)
  expect dot.grown(Pattern.square(0)) == dot
  expect "{dot.grown(Pattern.square(1)).trimmed()}" == "###\n###\n###"
  expect "{dot.grown(Pattern.diamond(2)).trimmed()}" == "..#..\n.###.\n#####\n.###.\n..#.."
  expect "{dot.grown(Pattern.disc(3)).trimmed()}"
    == "...#...\n.#####.\n.#####.\n#######\n.#####.\n.#####.\n...#..."
}

test "growing and shrinking agree with plain versions" (seed: u64) {
  var rng = random.new(seed)
  width = rng.between(1, 9)
  height = rng.between(1, 5)
  density = rng.float()
  shape = noise(edit rng, width, height, density)
  origin = Point { x: rng.below(width), y: rng.below(height) }

  // A sparse grid shows mistakes in growing, and a dense one in shrinking.
  expect_plain_results(any_grid(edit rng, 0.05), shape, origin)
  expect_plain_results(any_grid(edit rng, 0.95), shape, origin)
}

test "a pattern may be empty, wider than a word, or larger than the grid" {
  var rng = random.new(1)
  grid = noise(edit rng, each(5, 300), 3, each(0.005, 0.995))
  expect_plain_results(grid, Grid.new(3, 3), Point { x: 1, y: 1 })
  expect_plain_results(grid, Grid.filled_by(131, 1, (_, _) => true), Point { x: 70, y: 0 })
  expect_plain_results(grid, Grid.filled_by(2, 9, (_, y) => y > 4), Point { x: 0, y: 0 })
}

test "no seam shows on a grid of several bands" {
  var rng = random.new(2)
  (width, height) = each((10, 2500), (700, 250), (70_000, 4))
  grid = noise(edit rng, width, height, each(0.1, 0.9))
  expect_plain_results(grid, Grid.parse("#.##\n.#..\n####"), Point { x: 2, y: 1 })
}

// Returns a shape whose rows reach this far on each side of its middle. A row of -1 is empty.
fn centered_shape(reaches: [Int]) -> Grid {
  middle = max(reaches.max() else 0, 0)
  Grid.filled_by(2 * middle + 1, reaches.size, (x, y) => (x - middle).abs() <= reaches[y])
}

// About half of each result is set, so that mistakes show.
fn expect_plain_on_noise(edit rng: Rng, width: Size, height: Size, shape: Grid, origin_y: Size) {
  origin = Point { x: shape.width / 2, y: origin_y }
  density = 0.7 / F64(shape.count() + 1)
  expect_plain_results(noise(edit rng, width, height, density), shape, origin)
  expect_plain_results(noise(edit rng, width, height, 1.0 - density), shape, origin)
}

test "patterns whose rows are centered agree with plain versions" (seed: u64) {
  var rng = random.new(seed)
  shape = centered_shape(List.filled_by(rng.between(1, 11), _ => rng.between(-1, 3)))
  (width, height, origin_y) = (any_length(edit rng, 200), rng.below(20), rng.below(shape.height))
  expect_plain_on_noise(edit rng, width, height, shape, origin_y)
}

test "a centered pattern may have any reach" {
  var rng = random.new(3)
  reach = each(0..=34)
  expect_plain_on_noise(edit rng, 150, 11, centered_shape([reach / 2, reach, 0]), 1)
}

test "no seam shows when a centered pattern takes several bands" {
  var rng = random.new(4)
  shape = centered_shape([1, -1, -1, 0, -1, -1, -1, -1, -1, 2])
  expect_plain_on_noise(edit rng, 66, each(64, 256, 257, 587), shape, each(0, 4, 9))
}
