import bitgrid { Grid, Neighbors, Point, Rect }
import random
import ./plain_regions { any_limits, any_map, plain_regions, ring_and_specks, with_points }
import ./samples { any_grid, any_point, far_away, longest_side, picture }

test "a mask reaches the regions that are under its set bits" {
  expect ring_and_specks().reached_by(picture("#../..#"), Point { x: 2, y: 2 })
    == picture("###..../#.#..../###..../....##./....##.")
}

test "a mask reaches by sides unless it's told otherwise" {
  expect picture("#./.#").reached_by(picture("#"), Point { x: 0, y: 0 }) == picture("#./..")
}

test "a mask may hang over the edge" {
  expect ring_and_specks().reached_by(picture("##"), Point { x: -1, y: 4 })
    == picture("......./......./......./......./#......")
}

test "a mask can reach clear regions" {
  expect ring_and_specks().reached_by(picture("##"), Point { x: 0, y: 1 }, false)
    == picture("......./.#...../......./......./.......")
}

test "a mask reaches nothing through or from the outside of its rectangle" {
  (hook, dot) = (picture("###/..#/###"), picture("#"))
  within = Rect { x: 0, y: 0, width: 2, height: 3 }
  expect hook.reached_by(dot, Point { x: 0, y: 0 }) == hook
  expect hook.reached_by(dot, Point { x: 0, y: 0 }, within: within) == picture("##./.../...")
  expect hook.reached_by(dot, Point { x: 2, y: 0 }, within: within) == picture(".../.../...")
}

test "a mask that's far away reaches nothing" {
  far = each(far_away)
  at = each(Point { x: far, y: 0 }, Point { x: 0, y: far })
  expect ring_and_specks().reached_by(picture("##"), at, each(false, true)) == Grid.new(7, 5)
}

test "a grid with no bits neither reaches nor is reached" {
  (width, height) = each((0, 0), (0, longest_side), (longest_side, 0))
  (empty, at) = (Grid.new(width, height), Point { x: each(-1, 1), y: 1 })
  expect empty.reached_by(picture("##"), at, false) == empty
  expect ring_and_specks().reached_by(empty, at, false) == Grid.new(7, 5)
}

test "a mask reaches the regions that a walk finds under it, at any offset" (seed: u64) {
  var rng = random.new(seed)
  grid = any_map(edit rng)
  for within in any_limits(edit rng, grid) {
    density = if rng.chance(0.5) { 0.01 } else { 0.5 }
    mask = any_grid(edit rng, density)
    at = any_point(edit rng, grid)
    value = rng.chance(0.5)
    for neighbors in Neighbors.all {
      var expected = Grid.new(grid.width, grid.height)
      for points in plain_regions(grid, value, neighbors, within) {
        is_reached = points.any(point => mask.is_set(point.x - at.x, point.y - at.y))
        expected = with_points(expected, points, is_reached)
      }

      expect grid.reached_by(mask, at, value, neighbors, within) == expected
    }
  }
}
