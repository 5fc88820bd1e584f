import bitgrid { Grid, Neighbors, PickedRegion, Point, Rect }
import random
import ./plain_regions {
  any_limits, any_map, any_start, joined_points, region, summary, with_points,
}
import ./samples { far_away, picture }

fn plain_pick(grid: Grid, at: Point, neighbors: Neighbors, within: Rect) -> PickedRegion? {
  points = joined_points(grid, at, neighbors, within)
  found = try summary(points)
  Rect { x, y, width, height } = found.box
  in_box = points.map(point => Point { x: point.x - x, y: point.y - y })
  PickedRegion { region: found, mask: with_points(Grid.new(width, height), in_box, true) }
}

test "a picked region's mask leaves out the others in its box" {
  grid = picture("#####/#...#/#.#.#/#...#/#####")
  expect grid.region_at(Point { x: 4, y: 4 }) == PickedRegion {
    region: region((0, 0), 16, (0, 0, 5, 5)),
    mask: picture("#####/#...#/#...#/#...#/#####"),
  }

  expect grid.region_at(Point { x: 3, y: 2 })
    == PickedRegion { region: region((1, 1), 8, (1, 1, 3, 3)), mask: picture("###/#.#/###") }
  expect grid.region_at(Point { x: 5, y: 0 }) is none
}

test "a pick joins by sides unless it's told otherwise" {
  expect picture("#./.#").region_at(Point { x: 0, y: 0 })
    == PickedRegion { region: region((0, 0), 1, (0, 0, 1, 1)), mask: picture("#") }
}

test "a point that's far away, or outside the rectangle, has no region" {
  grid = Grid.new(70, 3)
  at = each(far_away)
  expect grid.region_at(Point { x: at, y: 0 }) is none
  expect grid.region_at(Point { x: 0, y: at }) is none
  expect grid.region_at(Point { x: 0, y: 0 }, within: Rect { ..grid.bounds(), x: 1 }) is none
}

test "a pick's rectangle may cut its region on every side" {
  full = Grid.filled_by(200, 200, (_, _) => true)
  within = Rect { x: 60, y: 10, width: 70, height: 5 }
  expect full.region_at(Point { x: 129, y: 14 }, within: within) == PickedRegion {
    region: region((60, 10), 350, (60, 10, 70, 5)),
    mask: Grid.filled_by(70, 5, (_, _) => true),
  }

  expect full.region_at(Point { x: 130, y: 14 }, within: within) is none
}

test "a pick follows a region that goes far in any direction, and comes back beside its start" {
  var hairpin = Grid.filled_by(700, 3, (x, y) => y != 1 or x == 699), at = Point { x: 0, y: 0 }
  if each(false, true) {
    hairpin.flip_horizontal()
    at.x = 699
  }

  if each(false, true) {
    (hairpin, at) = (hairpin.transposed(), Point { x: at.y, y: at.x })
  }

  expect hairpin.region_at(at)?.mask == hairpin
}

test "a pick follows a diagonal by its corners" {
  diagonal = Grid.filled_by(200, 200, (x, y) => x + y == 199)
  x = each(0, 63, 64, 199)
  expect diagonal.region_at(Point { x, y: 199 - x }, :sides_and_corners)?.mask == diagonal
}

test "a picked region is the one that a walk finds, a bit at a time" (seed: u64) {
  var rng = random.new(seed)
  map = any_map(edit rng)
  grid = if rng.chance(0.5) { map.transposed() } else { map }
  for within in any_limits(edit rng, grid) {
    at = any_start(edit rng, grid, within)
    for neighbors in Neighbors.all {
      expect grid.region_at(at, neighbors, within) == plain_pick(grid, at, neighbors, within)
    }
  }
}
