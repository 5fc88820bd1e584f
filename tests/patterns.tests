import bitgrid { Grid, Pattern, Point, Rect }
import random { Rng }
import ./samples { any_grid, any_length, noise, picture, set_points }

fn expect_plain_results(grid: Grid, shape: Grid, origin: Point) {
  pattern = Pattern.new(shape, origin)
  offsets = set_points(shape).map(point => (point.x - origin.x, point.y - origin.y))
  for outside in [false, true] {
    expect grid.grown(pattern, outside) == Grid.filled_by(grid.width, grid.height, (x, y) => {
      offsets.any(((dx, dy)) => bit_or(grid, x - dx, y - dy, outside))
    })

    expect grid.shrunk(pattern, outside) == Grid.filled_by(grid.width, grid.height, (x, y) => {
      offsets.all(((dx, dy)) => bit_or(grid, x + dx, y + dy, outside))
    })
  }
}

fn bit_or(grid: Grid, x: Int, y: Int, outside: Bool) -> Bool {
  if grid.contains(x, y) { grid.is_set(x, y) } else { outside }
}

test "growing stamps the pattern as it's drawn, and shrinking finds it" {
  corner = Pattern.new(Grid.parse("##\n#."), Point { x: 0, y: 0 })
  dot = Grid.parse("....\n.#..\n....")
  expect "{dot.grown(corner)}" == "....\n.##.\n.#.."
  expect dot.grown(corner).shrunk(corner) == dot
}

test "a shape shrinks from the grid's edge, unless the outside is set" {
  full = Grid.parse("###\n###\n###")
  expect "{full.shrunk(Pattern.square(1))}" == "...\n.#.\n..."
  expect full.shrunk(Pattern.square(1), outside: true) == full
}

test "a large square grows and shrinks from the grid's edge too" {
  (clear, full) = (Grid.new(100, 100), Grid.filled_by(100, 100, (_, _) => true))
  middle = Rect { x: 40, y: 40, width: 20, height: 20 }
  grown = clear.grown(Pattern.square(40), outside: true)
  expect grown.count() == 9600 and grown.count_in(middle) == 0
  expect clear.grown(Pattern.square(50), outside: true) == full

  shrunk = full.shrunk(Pattern.square(40))
  expect shrunk.count() == 400 and shrunk.bounding_box() == middle
}

test "a pattern's origin needn't be set" {
  (pattern, dot) = (Pattern.new(picture("#.."), Point { x: 2, y: 0 }), picture("..#.."))
  expect dot.grown(pattern) == picture("#....")
  expect dot.shrunk(pattern) == picture("....#")
  expect dot.grown(pattern, outside: true) == picture("#..##")
  expect dot.shrunk(pattern, outside: true) == picture("##..#")
}

test "the ready-made patterns" {
  dot = Grid.filled_by(9, 9, (x, y) => x == 4 and y == 4)
  expect dot.grown(Pattern.square(0)) == dot
  expect "{dot.grown(Pattern.square(1)).trimmed()}" == "###\n###\n###"
  expect "{dot.grown(Pattern.diamond(2)).trimmed()}" == "..#..\n.###.\n#####\n.###.\n..#.."
  expect "{dot.grown(Pattern.disc(3)).trimmed()}"
    == "...#...\n.#####.\n.#####.\n#######\n.#####.\n.#####.\n...#..."
}

test "growing and shrinking agree with plain versions" (seed: u64) {
  var rng = random.new(seed)
  width = rng.between(1, 9)
  height = rng.between(1, 5)
  density = rng.float()
  shape = noise(edit rng, width, height, density)
  origin = Point { x: rng.below(width), y: rng.below(height) }

  // A sparse grid shows mistakes in growing, and a dense one in shrinking.
  expect_plain_results(any_grid(edit rng, 0.05), shape, origin)
  expect_plain_results(any_grid(edit rng, 0.95), shape, origin)
}

test "a pattern may be empty, wider than a word, or larger than the grid" {
  var rng = random.new(1)
  grid = noise(edit rng, each(5, 300), 3, each(0.005, 0.995))
  expect_plain_results(grid, Grid.new(3, 3), Point { x: 1, y: 1 })
  expect_plain_results(grid, Grid.filled_by(131, 1, (_, _) => true), Point { x: 70, y: 0 })
  expect_plain_results(grid, Grid.filled_by(2, 9, (_, y) => y > 4), Point { x: 0, y: 0 })
}

test "no seam shows on a grid of several bands" {
  var rng = random.new(2)
  (width, height) = each((10, 2500), (700, 250), (70_000, 4))
  grid = noise(edit rng, width, height, each(0.1, 0.9))
  expect_plain_results(grid, Grid.parse("#.##\n.#..\n####"), Point { x: 2, y: 1 })
}

// Returns a shape whose rows reach this far on each side of its middle. A row of -1 is empty.
fn centered_shape(reaches: [Int]) -> Grid {
  middle = max(reaches.max() else 0, 0)
  Grid.filled_by(2 * middle + 1, reaches.size, (x, y) => (x - middle).abs() <= reaches[y])
}

// About half of each result is set, so that mistakes show.
fn expect_plain_on_noise(edit rng: Rng, width: Size, height: Size, shape: Grid, origin_y: Size) {
  origin = Point { x: shape.width / 2, y: origin_y }
  density = 0.7 / F64(shape.count() + 1)
  expect_plain_results(noise(edit rng, width, height, density), shape, origin)
  expect_plain_results(noise(edit rng, width, height, 1.0 - density), shape, origin)
}

test "patterns whose rows are centered agree with plain versions" (seed: u64) {
  var rng = random.new(seed)
  shape = centered_shape(List.filled_by(rng.between(1, 11), _ => rng.between(-1, 3)))
  (width, height, origin_y) = (any_length(edit rng, 200), rng.below(20), rng.below(shape.height))
  expect_plain_on_noise(edit rng, width, height, shape, origin_y)
}

test "a centered pattern may have any reach" {
  var rng = random.new(3)
  reach = each(0..=34)
  expect_plain_on_noise(edit rng, 150, 11, centered_shape([reach / 2, reach, 0]), 1)
}

test "no seam shows when a centered pattern takes several bands" {
  var rng = random.new(4)
  shape = centered_shape([1, -1, -1, 0, -1, -1, -1, -1, -1, 2])
  expect_plain_on_noise(edit rng, 66, each(64, 256, 257, 587), shape, each(0, 4, 9))
}

// 32 rows on each side is the most that the one-pass path takes.
test "a centered pattern may go any distance above and below its origin" {
  var rng = random.new(5)
  above = each(0..=34)
  for below in [above, 34 - above] {
    reaches = List.filled_by(above + 1 + below, y => {
      if y == 0 { 1 } else if y == above or y == above + below { 0 } else { -1 }
    })

    // The grid, or its second band, may be shorter than the pattern.
    for height in [20, 270, 300] {
      expect_plain_on_noise(edit rng, 5, height, centered_shape(reaches), above)
    }
  }
}

type Figure = square | diamond | disc

fn Figure.pattern(self, radius: Size) -> Pattern {
  match self {
    :square => Pattern.square(radius)
    :diamond => Pattern.diamond(radius)
    :disc => Pattern.disc(radius)
  }
}

fn Figure.covers(self, radius: Size, dx: Int, dy: Int) -> Bool {
  match self {
    :square => max(dx.abs(), dy.abs()) <= radius
    :diamond => dx.abs() + dy.abs() <= radius
    :disc => dx * dx + dy * dy <= radius * radius
  }
}

// Stamps the figure around each bit that is `value`, which grows the set bits or shrinks them. If
// there are few of those, that's quick enough for a figure of thousands of bits.
fn Figure.stamped(self, radius: Size, grid: Grid, value: Bool) -> Grid {
  var stamped = copy grid
  for y in 0..grid.height {
    for x in 0..grid.width {
      if grid.is_set(x, y) != value { continue }
      for row in max(y - radius, 0)..min(y + radius + 1, grid.height) {
        for column in max(x - radius, 0)..min(x + radius + 1, grid.width) {
          if @covers(radius, column - x, row - y) { stamped.set(column, row, value) }
        }
      }
    }
  }

  stamped
}

// Gives `value` to the bits that a figure reaches from beyond the grid's edge.
fn with_border(grid: Grid, radius: Size, value: Bool) -> Grid {
  Grid.filled_by(grid.width, grid.height, (x, y) => {
    is_inner = radius <= x < grid.width - radius and radius <= y < grid.height - radius
    if is_inner { grid.is_set(x, y) } else { value }
  })
}

fn expect_stamped_results(dots: Grid, figure: Figure, radius: Size) {
  pattern = figure.pattern(radius)
  grown = figure.stamped(radius, dots, true)
  expect dots.grown(pattern) == grown
  expect dots.grown(pattern, outside: true) == with_border(grown, radius, true)

  holes = Grid.filled_by(dots.width, dots.height, (x, y) => not dots.is_set(x, y))
  shrunk = figure.stamped(radius, holes, false)
  expect holes.shrunk(pattern, outside: true) == shrunk
  expect holes.shrunk(pattern) == with_border(shrunk, radius, false)
}

test "a square, a diamond or a disc of any radius is stamped whole, across strips" {
  (figure, radius) = (each(Figure.all), each(0..=34))
  var dots = Grid.new(170, 2 * radius + 12)
  for (x, y) in [(63, radius + 2), (128, radius + 9), (0, 0)] { dots.set(x, y) }
  expect_stamped_results(dots, figure, radius)
}

test "no seam shows when a large square, diamond or disc takes several bands" {
  var rng = random.new(6)
  (figure, radius) = (each(Figure.all), each(8, 17, 32, 33))
  var dots = noise(edit rng, 140, 587, 0.2 / F64(radius * radius))
  for (x, y) in [(35, 255), (104, 256), (104, 511), (35, 512)] { dots.set(x, y) }
  expect_stamped_results(dots, figure, radius)
}

test "a large square that's drawn, or nearly one, is stamped as it's drawn" {
  var shape = Grid.filled_by(each(67, 68), each(67, 68), (_, _) => true)
  shape.set(0, each(0, 33), each(true, false))
  origin = Point { x: each(33, 34), y: each(33, 34) }
  var dot = Grid.new(80, 80), stamp = Grid.new(80, 80)
  dot.set(40, 40)
  stamp.draw(shape, Point { x: 40 - origin.x, y: 40 - origin.y })
  pattern = Pattern.new(shape, origin)
  expect dot.grown(pattern) == stamp
  expect stamp.shrunk(pattern) == dot
}

test "a disc of a great radius is made without drawing it" {
  expect Grid.parse("#.").grown(Pattern.disc(300_000)) == Grid.parse("##")
}

// Work that grows with the square of the radius would run out of time here.
test "a square, a diamond or a disc may be far larger than the grid" (seed: u64) {
  var rng = random.new(seed)
  figure = Figure.all[rng.below(Figure.all.size)]
  most = 1 << if rng.chance(0.1) { 17 } else { 8 }
  radius = rng.below(most)
  dots = any_grid(edit rng, 0.001)
  expect_stamped_results(dots, figure, radius)
}

test "a long run costs a narrow grid no more than a short one does" {
  bar = Pattern.new(Grid.filled_by(1_000_000, 1, (_, _) => true), Point { x: 500_000, y: 0 })
  column = Grid.filled_by(1, 100_000, (_, y) => y % 3 == 0)
  expect column.grown(bar) == column
  expect column.shrunk(bar, outside: true) == column
}

test "patterns with runs longer than the grid is wide agree with plain versions" (seed: u64) {
  var rng = random.new(seed)
  (width, height) = (rng.between(1, 40), rng.between(1, 3))
  shape = noise(edit rng, width, height, 0.9)
  origin = Point { x: rng.below(width), y: rng.below(height) }
  grid_width = rng.between(1, 8)
  expect_plain_results(noise(edit rng, grid_width, 30, 0.05), shape, origin)
  expect_plain_results(noise(edit rng, grid_width, 30, 0.95), shape, origin)
}
