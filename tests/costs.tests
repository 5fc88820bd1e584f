// What calls cost, going by the bytes that they allocate. Unlike a time, that's the same on every
// run. It counts memory that was freed again, so it's never less than a call's peak.
import bitgrid { Grid, Neighbors, PickedRegion, Point, Rect }
import random { Rng }
import sim
import ./plain_regions { region }

// Returns about how much memory a grid's words take.
fn bytes_of(grid: Grid) -> Int { grid.width.ceil_div(64) * 8 * grid.height }

// Returns a clear grid that's far taller than it's wide, or the other way up.
fn any_long_grid(edit rng: Rng) -> Grid {
  (short, long) = (rng.between(1, 330), rng.between(10_000, 12_000))
  if rng.chance(0.5) { Grid.new(short, long) } else { Grid.new(long, short) }
}

// Returns one of the grid's points, which is often on an edge.
fn any_point_in(edit rng: Rng, grid: Grid) -> Point {
  xs = [0, rng.below(grid.width), grid.width - 1]
  ys = [0, rng.below(grid.height), grid.height - 1]
  Point { x: xs[rng.below(3)], y: ys[rng.below(3)] }
}

test "flooding open space adds less than the grid's memory, either way up" (seed: u64) {
  var rng = random.new(seed)
  var grid = any_long_grid(edit rng)
  for neighbors in Neighbors.all {
    for value in [true, false] {
      from = any_point_in(edit rng, grid)
      expect sim.bytes_allocated(() => { _ = grid.flood(from, value, neighbors) }) < bytes_of(grid)
      expect grid.count() == Int(value) * grid.width * grid.height
    }
  }
}

test "the other calls on open space add less than that to their three copies" (seed: u64) {
  var rng = random.new(seed)
  var grid = any_long_grid(edit rng)
  (at, dot, most) = (any_point_in(edit rng, grid), Grid.parse("#"), 4 * bytes_of(grid))
  neighbors = Neighbors.all[rng.below(2)]

  // This frees one of its copies, and then makes another.
  filling = sim.bytes_allocated(() => { _ = grid.with_holes_filled(neighbors) })
  expect filling - bytes_of(grid) < most

  grid.fill(grid.bounds())
  expect sim.bytes_allocated(() => { _ = grid.regions(true, neighbors) }) < most
  expect sim.bytes_allocated(() => { _ = grid.region_at(at, neighbors) }) < most
  expect sim.bytes_allocated(() => { _ = grid.reached_by(dot, at, true, neighbors) }) < most
  expect sim.bytes_allocated(() => { _ = grid.without_specks(Int.max_value(), neighbors) }) < most
}

// Returns a square grid with a level or upright line from each of the points to the next.
fn with_path(side: Size, points: [Point]) -> Grid {
  var grid = Grid.new(side, side)
  for i in 1..points.size {
    (a, b) = (points[i - 1], points[i])
    (width, height) = ((a.x - b.x).abs() + 1, (a.y - b.y).abs() + 1)
    grid.fill(Rect { x: min(a.x, b.x), y: min(a.y, b.y), width, height })
  }

  grid
}

test "picking a hooked line on a huge grid adds under 30 MB" {
  corners = [
    (32_000, 32_000),
    (29_700, 32_000),
    (29_700, 29_700),
    (32_020, 29_700),
    (32_020, 32_020),
  ].map(((x, y)) => Point { x, y })
  grid = with_path(64_000, corners)
  hook = region((29_700, 29_700), 9241, (29_700, 29_700, 2321, 2321))
  expected = PickedRegion { region: hook, mask: grid.cropped(hook.box) }
  for at in corners {
    expect sim.bytes_allocated(() => { expect grid.region_at(at) == expected }) < 30_000_000
  }
}

// Returns the corners of a path that starts anywhere in a square, goes nearly to each of its edges
// in turn, and may then wander inside it.
fn any_winding_path(edit rng: Rng, side: Size) -> List<Point> {
  var at = Point { x: rng.below(side), y: rng.below(side) }
  var points: List<Point> = [at]
  first = rng.below(4)
  for turn in first..first + rng.between(4, 9) {
    gap = rng.below(if turn < first + 4 { 20 } else { side })
    to = if turn % 4 < 2 { gap } else { side - 1 - gap }
    if turn % 2 == 0 { at.x = to } else { at.y = to }
    points.push(at)
  }

  points
}

// Returns the most that a pick from one of the path's corners allocates, with a margin around its
// square. A solid region fills the whole square.
fn cost_of_picking(path: [Point], side: Size, margin: Size, is_solid: Bool) -> Int {
  corners = path.map(point => Point { x: margin + point.x, y: margin + point.y })
  var grid = with_path(side + 2 * margin, corners), most = 0
  if is_solid {
    grid.fill(Rect { x: margin, y: margin, width: side, height: side })
  }

  for at in corners {
    most = max(most, sim.bytes_allocated(() => { _ = grid.region_at(at) }))
  }

  most
}

test "a pick costs a large grid at most a few times what it costs a small one" (seed: u64) {
  var rng = random.new(seed)
  (side, is_solid) = (rng.between(100, 500), rng.chance(0.3))
  path = any_winding_path(edit rng, side)
  on_small = cost_of_picking(path, side, margin: side / 2, is_solid: is_solid)
  expect cost_of_picking(path, side, margin: 8 * side, is_solid: is_solid) <= 3 * on_small
}
