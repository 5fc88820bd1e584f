import bitgrid { Grid, Op, Point, Rect }
import random
import ./samples { any_grid, any_point, any_rect, far_away, is_inside, longest_side, noise }

// What a copy should leave, worked out for each bit of the destination.
fn plain_copy(before: Grid, source: Grid, from: Rect, to: Point, op: Op) -> Grid {
  Grid.filled_by(before.width, before.height, (x, y) => {
    source_x = i128(x) - to.x + from.x
    source_y = i128(y) - to.y + from.y
    if is_inside(from, source_x, source_y) and is_inside(source.bounds(), source_x, source_y) {
      op.apply(source.is_set(Int(source_x), Int(source_y)), before.is_set(x, y))
    } else {
      before.is_set(x, y)
    }
  })
}

fn expect_plain_copy(before: Grid, source: Grid, from: Rect, to: Point, op: Op) {
  var grid = copy before
  grid.copy_rect(source, from, to, op)
  expect grid == plain_copy(before, source, from, to, op)
}

test "a copy, worked by hand" {
  var screen = Grid.parse("#####\n.....\n#####")
  screen.copy_rect(
    Grid.parse("###\n#.#\n##."),
    Rect { x: 1, y: 1, width: 2, height: 2 },
    Point { x: 2, y: 0 },
  )
  expect "{screen}" == "##.##\n..#..\n#####"
  screen.draw(Grid.parse("##\n.#"), Point { x: -1, y: 1 }, :xor)
  expect "{screen}" == "##.##\n#.#..\n.####"
  screen.draw(Grid.parse("#.#"), Point { x: 2, y: 0 })
  expect "{screen}" == "#####\n#.#..\n.####"
}

test "a copy under any operation agrees with a plain one" (seed: u64) {
  var rng = random.new(seed)
  before = any_grid(edit rng)
  source = any_grid(edit rng)
  for op in Op.all {
    expect_plain_copy(before, source, any_rect(edit rng, source), any_point(edit rng, before), op)
  }
}

test "a copy works at every pair of alignments" {
  var rng = random.new(1)
  before = noise(edit rng, 256, 1)
  source = noise(edit rng, 192, 1)
  width = each(1, 64, 129)
  for from in 0..64 {
    for to in 0..64 {
      area = Rect { x: from, y: 0, width, height: 1 }
      expect_plain_copy(before, source, area, Point { x: to, y: 0 }, :xor)
    }
  }
}

test "a copy works at every height" {
  var rng = random.new(6)
  before = noise(edit rng, 140, 35)
  source = noise(edit rng, 130, 35)
  (width, x) = (each(10, 64, 70), each(0, 60, 130))
  for height in 0..=35 {
    area = Rect { x: 59, y: 35 - height, width, height }
    expect_plain_copy(before, source, area, Point { x, y: height % 3 }, Op.all[height % 16])
  }
}

test "a copy may be huge, or far away" {
  var rng = random.new(2)
  before = noise(edit rng, 70, 3)
  source = noise(edit rng, 67, 4)
  positions = far_away.list() + [2 - longest_side, 3 - longest_side, 0]
  for from in positions {
    for to in positions {
      wide = Rect { x: from, y: 0, width: longest_side, height: 2 }
      expect_plain_copy(before, source, wide, Point { x: to, y: 1 }, :xnor)
      tall = Rect { x: 0, y: from, width: 66, height: longest_side }
      expect_plain_copy(before, source, tall, Point { x: 1, y: to }, :xnor)
    }
  }
}

fn expect_copy_from_snapshot(snapshot: Grid, from: Rect, to: Point, op: Op) {
  var grid = copy snapshot
  grid.copy_within(from, to, op)
  expect grid == plain_copy(snapshot, snapshot, from, to, op)
}

test "a copy within a grid matches one from a snapshot" (seed: u64) {
  var rng = random.new(seed)
  grid = any_grid(edit rng)
  for op in Op.all {
    from = any_rect(edit rng, grid)
    to = any_point(edit rng, grid)
    expect_copy_from_snapshot(grid, from, to, op)
    expect_copy_from_snapshot(grid, from, Point { ..to, y: from.y }, op)
  }
}

// The rectangle has room for two vectors, some single words and two partial ones.
test "an overlapping copy works in every direction, by every distance up to five words" {
  var rng = random.new(3)
  grid = noise(edit rng, 1500, 4)
  from = Rect { x: 330, y: 1, width: 790, height: 2 }
  dy = each(-1, 0, 1)
  op = each(Op.replace, Op.xor)
  for dx in -321..=321 {
    expect_copy_from_snapshot(grid, from, Point { x: from.x + dx, y: from.y + dy }, op)
  }
}

test "an overlapping copy of a tall rectangle works by every distance up or down" {
  var rng = random.new(5)
  grid = noise(edit rng, 330, 27)
  from = each(Rect { x: 66, y: 3, width: 190, height: 21 }, grid.bounds())
  for dx in [-65, -64, -1, 0, 1, 64, 65] {
    for dy in -18..=18 {
      for op in [Op.replace, Op.xor] {
        expect_copy_from_snapshot(grid, from, Point { x: from.x + dx, y: from.y + dy }, op)
      }
    }
  }
}

fn expect_plain_shift(before: Grid, dx: Int, dy: Int) {
  for vacated in [false, true] {
    var grid = copy before
    grid.shift(dx, dy, vacated)
    expect grid == Grid.filled_by(before.width, before.height, (x, y) => {
      came_from_inside = is_inside(before.bounds(), i128(x) - dx, i128(y) - dy)
      if came_from_inside { before.is_set(x - dx, y - dy) } else { vacated }
    })
  }
}

test "a shift, worked by hand" {
  var grid = Grid.parse("#..#\n.##.\n####")
  grid.shift(1, -1)
  expect "{grid}" == "..##\n.###\n...."
}

test "a shift agrees with a plain one" (seed: u64) {
  var rng = random.new(seed)
  grid = any_grid(edit rng)
  distance = any_point(edit rng, grid)
  expect_plain_shift(grid, distance.x, distance.y)
  expect_plain_shift(grid, -distance.x, -distance.y)
  expect_plain_shift(grid, distance.x, 0)
}

test "a shift may go any distance" {
  var rng = random.new(4)
  grid = noise(edit rng, 70, 3)
  for distance in far_away {
    expect_plain_shift(grid, distance, 0)
    expect_plain_shift(grid, 1, distance)
  }
}
