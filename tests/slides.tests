import bitgrid { Grid, Point, Slide }
import random
import ./samples {
  any_grid, any_length, any_point, far_away, longest_side, noise, picture, set_points,
}

fn yard() -> Grid { picture("......#./......#./......#./...#..#./########") }

fn tee() -> Grid { picture("###/.#.") }

fn dot() -> Grid { picture("#") }

fn xy(x: Int, y: Int) -> Point { Point { x, y } }

fn blocked(steps: Int, end: Point, contact: Point) -> Slide { Slide { steps, end, contact } }

fn unblocked(steps: Int, end: Point) -> Slide { Slide { steps, end, contact: none } }

test "a piece drops until it lands" {
  expect yard().slide(tee(), xy(0, 0), xy(0, 1), 10) == blocked(2, xy(0, 2), xy(1, 4))
  expect yard().slide(tee(), xy(2, 0), xy(0, 1), 10) == blocked(1, xy(2, 1), xy(3, 3))
}

test "a piece that's dropped into a full well still touches it where it ends" {
  (piece, full) = (picture("##"), picture(".#./###"))
  expect full.slide(piece, xy(0, 0), xy(0, 1), 20) == blocked(0, xy(0, 0), xy(0, 1))
  expect full.touches(piece, xy(0, 0))

  var well = picture(".../.../.#./###")
  expect well.slide(piece, xy(0, 0), xy(0, 1), 20) == blocked(1, xy(0, 1), xy(1, 2))
  well.draw(piece, xy(0, 1))
  expect well == picture(".../##./.#./###")
}

test "a slide doesn't test a step beyond its limit" {
  expect yard().slide(tee(), xy(0, 0), xy(0, 1), 2) == unblocked(2, xy(0, 2))
  expect yard().slide(tee(), xy(0, 0), xy(0, 1), 3) == blocked(2, xy(0, 2), xy(1, 4))
}

test "a limit of zero or less takes no step, and gives no contact" {
  from = each(xy(0, 0), xy(0, 2), xy(0, 3))
  expect yard().slide(tee(), from, xy(0, 1), each(0, -3, Int.min_value())) == unblocked(0, from)
}

test "a piece on the floor can slide along it, and off the edge" {
  expect yard().slide(tee(), xy(0, 2), xy(0, 1), 5) == blocked(0, xy(0, 2), xy(1, 4))
  expect yard().slide(tee(), xy(0, 2), xy(1, 0), 5) == blocked(1, xy(1, 2), xy(3, 3))
  expect yard().slide(tee(), xy(0, 2), xy(-1, 0), 5) == unblocked(5, xy(-5, 2))
}

test "a mask can slide in from outside" {
  expect yard().slide(tee(), xy(0, -20), xy(0, 1), 100) == blocked(22, xy(0, 2), xy(1, 4))
  expect yard().slide(tee(), xy(12, 0), xy(-1, 0), 100) == blocked(5, xy(7, 0), xy(6, 0))
  expect yard().slide(tee(), xy(-2, -2), xy(1, 1), 100) == blocked(3, xy(1, 1), xy(3, 3))
}

test "a long step can jump a thin wall" {
  expect yard().slide(dot(), xy(1, 0), xy(2, 0), 4) == unblocked(4, xy(9, 0))
  expect yard().slide(dot(), xy(0, 0), xy(2, 0), 4) == blocked(2, xy(4, 0), xy(6, 0))
}

test "a mask that starts in contact can step free" {
  expect yard().slide(dot(), xy(3, 3), xy(0, -1), 2) == unblocked(2, xy(3, 1))
  expect yard().slide(dot(), xy(3, 3), xy(0, 1), 2) == blocked(0, xy(3, 3), xy(3, 4))
}

test "a mask that stands still takes all of its steps or none" {
  expect yard().slide(dot(), xy(0, 0), xy(0, 0), 5) == unblocked(5, xy(0, 0))
  expect yard().slide(dot(), xy(3, 3), xy(0, 0), 5) == blocked(0, xy(3, 3), xy(3, 3))
}

test "a wide mask slides across the edges of words" {
  var grid = Grid.new(200, 2)
  grid.set(130, 0)
  grid.set(128, 1)
  thick = Grid.filled_by(70, 2, (_, _) => true)
  thin = Grid.filled_by(70, 1, (_, _) => true)
  expect grid.slide(thick, xy(0, 0), xy(1, 0), 100) == blocked(58, xy(58, 0), xy(128, 1))
  expect grid.slide(thin, xy(0, 0), xy(1, 0), 100) == blocked(60, xy(60, 0), xy(130, 0))
}

const lowest = Int.min_value()
const highest = Int.max_value()

test "a slide stops at the last offset that fits in an Int" {
  expect yard().slide(dot(), xy(highest - 5, 0), xy(2, 1), 9) == unblocked(2, xy(highest - 1, 2))
  expect yard().slide(dot(), xy(0, lowest + 4), xy(1, -2), 9) == unblocked(2, xy(2, lowest))

  // A second step that wrapped around would land on the wall.
  expect yard().slide(dot(), xy(6, 0), xy(lowest, 0), 9) == unblocked(1, xy(lowest + 6, 0))
}

test "a slide with the highest limit ends at once" {
  expect yard().slide(tee(), xy(0, 0), xy(0, 1), highest) == blocked(2, xy(0, 2), xy(1, 4))
  expect yard().slide(tee(), xy(0, 2), xy(-1, 0), highest) == unblocked(highest, xy(-highest, 2))
  expect yard().slide(dot(), xy(1, 0), xy(2, 0), highest) == unblocked(highest / 2, xy(highest, 0))
  for from in [xy(0, 0), xy(-9, 0), xy(0, 9)] {
    expect yard().slide(dot(), from, xy(0, 0), highest) == unblocked(highest, from)
  }
}

test "a mask can come in from any distance, or pass by" {
  far = 1 << 62
  expect yard().slide(tee(), xy(0, -far), xy(0, 1), highest) == blocked(far + 2, xy(0, 2), xy(1, 4))
  expect yard().slide(tee(), xy(far, 0), xy(-1, 0), highest) == blocked(far - 7, xy(7, 0), xy(6, 0))
  expect yard().slide(tee(), xy(-3, -far), xy(0, 1), highest) == unblocked(highest, xy(-3, far - 1))

  // The distance that this one covers doesn't fit in an Int.
  expect yard().slide(dot(), xy(lowest, 0), xy(2, 0), highest)
    == blocked(far + 2, xy(4, 0), xy(6, 0))
}

test "a grid or a mask with no bits blocks nothing, however long it is" {
  line = Grid.new(0, longest_side)
  expect line.slide(tee(), xy(-1, 0), xy(0, 1), highest) == unblocked(highest, xy(-1, highest))
  expect yard().slide(line, xy(1, 0), xy(0, -1), highest) == unblocked(highest, xy(1, -highest))
}

// Takes every step, and looks for each contact one bit at a time.
fn plain_slide(grid: Grid, mask: Grid, from: Point, step: Point, max_steps: Int) -> Slide {
  bits = set_points(mask)
  var steps = 0, end = from
  while steps < max_steps {
    next = sum(end, step) else break
    for bit in bits {
      if sum(next, bit) is some(under) and grid.is_set(under.x, under.y) {
        return blocked(steps, end, under)
      }
    }

    steps += 1
    end = next
  }

  unblocked(steps, end)
}

fn sum(a: Point, b: Point) -> Point? { xy(try a.x.checked_add(b.x), try a.y.checked_add(b.y)) }

fn expect_plain_slide(grid: Grid, mask: Grid, from: Point, step: Point, max_steps: Int) {
  expect grid.slide(mask, from, step, max_steps) == plain_slide(grid, mask, from, step, max_steps)
}

test "a slide agrees with a plain loop" (seed: u64) {
  var rng = random.new(seed)
  for density in [0.002, 0.02, 0.3] {
    grid = any_grid(edit rng, density)
    (width, height) = (any_length(edit rng, 140), rng.below(6))
    mask = noise(edit rng, width, height, 0.2)
    for _ in 0..8 {
      // It heads for a point near the grid.
      target = any_point(edit rng, grid)
      step = xy(rng.below(9) - 4, rng.below(5) - 2)
      lead = rng.below(60)
      from = xy(target.x - lead * step.x, target.y - lead * step.y)
      expect_plain_slide(grid, mask, from, step, rng.below(120) - 2)
    }
  }
}

test "a slide agrees with a plain loop from all around a solid block" {
  (grid, mask) = (picture("###/###"), picture("##/##/##"))
  step = xy(each(-3..=3), each(-3..=3))
  for x in -8..=8 {
    for y in -8..=8 {
      for max_steps in [1, 2, 3, 12] { expect_plain_slide(grid, mask, xy(x, y), step, max_steps) }
    }
  }
}

test "a slide agrees with a plain loop on the furthest starts and the longest steps" {
  (grid, mask) = (yard(), tee())
  distances = far_away[..] + [-1, 0, 1]
  for start in distances {
    for stride in distances {
      expect_plain_slide(grid, mask, xy(start, 3), xy(stride, 0), 300)
      expect_plain_slide(grid, mask, xy(5, start), xy(0, stride), 300)
      expect_plain_slide(grid, mask, xy(start, stride), xy(stride, start), 300)
    }
  }
}
