import bitgrid { Grid, Neighbors, Rect }
import random
import ./plain_regions { any_limits, any_map, plain_regions, region, ring_and_specks, summary }
import ./samples { far_away, longest_side }

test "regions are listed in reading order" {
  expect ring_and_specks().regions() == [
    region((0, 0), 8, (0, 0, 3, 3)),
    region((6, 0), 1, (6, 0, 1, 1)),
    region((5, 1), 1, (5, 1, 1, 1)),
    region((4, 3), 4, (4, 3, 2, 2)),
    region((0, 4), 1, (0, 4, 1, 1)),
  ]
}

test "corners join regions if they're asked to" {
  expect ring_and_specks().regions(neighbors: :sides_and_corners) == [
    region((0, 0), 8, (0, 0, 3, 3)),
    region((6, 0), 2, (5, 0, 2, 2)),
    region((4, 3), 4, (4, 3, 2, 2)),
    region((0, 4), 1, (0, 4, 1, 1)),
  ]
}

test "clear bits have regions too" {
  expect ring_and_specks().regions(false)
    == [region((3, 0), 19, (0, 0, 7, 5)), region((1, 1), 1, (1, 1, 1, 1))]
}

test "a rectangle cuts regions short, and they keep the grid's coordinates" {
  expect ring_and_specks().regions(within: Rect { x: 1, y: 1, width: 4, height: 3 })
    == [region((2, 1), 3, (1, 1, 2, 2)), region((4, 3), 1, (4, 3, 1, 1))]
}

test "padding neither joins nor enlarges clear regions" {
  grid = Grid.filled_by(70, 3, (_, y) => y == 1)
  expect grid.regions(false, each(Neighbors.all))
    == [region((0, 0), 70, (0, 0, 70, 1)), region((0, 2), 70, (0, 2, 70, 1))]
}

test "corners join across the edge of a word, but not around the end of a row" {
  grid = Grid.filled_by(130, 2, (x, y) => [(63, 0), (129, 0), (0, 1), (64, 1)].has((x, y)))
  expect grid.regions().size == 4
  expect grid.regions(neighbors: :sides_and_corners) == [
    region((63, 0), 2, (63, 0, 2, 2)),
    region((129, 0), 1, (129, 0, 1, 1)),
    region((0, 1), 1, (0, 1, 1, 1)),
  ]
}

test "a grid with no bits has no regions" {
  (width, height) = each((0, 0), (0, 3), (70, 0), (0, longest_side), (longest_side, 0))
  expect Grid.new(width, height).regions(each(false, true)).is_empty()
}

test "a rectangle that's far away has no regions" {
  within = Rect { x: each(far_away), y: 0, width: longest_side, height: longest_side }
  expect ring_and_specks().regions(each(false, true), within: within).is_empty()
}

test "the regions are those that a walk finds, a bit at a time" (seed: u64) {
  var rng = random.new(seed)
  grid = any_map(edit rng)
  for within in any_limits(edit rng, grid) {
    value = rng.chance(0.5)
    for neighbors in Neighbors.all {
      expect grid.regions(value, neighbors, within)
        == plain_regions(grid, value, neighbors, within).filter_map(points => summary(points))
    }
  }
}
