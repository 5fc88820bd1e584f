import bitgrid { Grid, Neighbors }
import random
import ./plain_regions { any_map, plain_regions, ring_and_specks, with_points }
import ./samples { longest_side, picture }

test "a speck has fewer bits than the given number" {
  grid = ring_and_specks()
  expect grid.without_specks(each(2, 4)) == picture("###..../#.#..../###..../....##./....##.")
  expect grid.without_specks(5) == picture("###..../#.#..../###..../......./.......")
}

// The bit at (0, 4) has no neighbor even by a corner, so it goes.
test "specks that meet at a corner can count as one region" {
  expect ring_and_specks().without_specks(2, :sides_and_corners)
    == picture("###...#/#.#..#./###..../....##./....##.")
}

test "the number of bits may be anything" {
  grid = ring_and_specks()
  expect grid.without_specks(each(Int.min_value(), 0, 1)) == grid
  expect grid.without_specks(each(9, Int.max_value())) == Grid.new(7, 5)
}

test "holes are filled, and open space isn't" {
  expect ring_and_specks().with_holes_filled() == picture("###...#/###..#./###..../....##./#...##.")
  expect picture("#####/#...#/#.#.#/#...#/#####").with_holes_filled().count() == 25
}

test "a wall that's joined by its corners encloses a hole only if corners join" {
  diamond = picture(".#./#.#/.#.")
  expect diamond.with_holes_filled() == diamond
  expect diamond.with_holes_filled(:sides_and_corners) == picture(".#./###/.#.")
}

test "a gap in any one edge keeps a region from being a hole" {
  var ring = picture("###/#.#/###")
  (x, y) = each((1, 0), (0, 1), (2, 1), (1, 2))
  ring.set(x, y, false)
  expect ring.with_holes_filled(each(Neighbors.all)) == ring
}

test "a grid with no bits has nothing to clean up" {
  (width, height) = each((0, 0), (0, longest_side), (longest_side, 0))
  empty = Grid.new(width, height)
  expect empty.without_specks(2) == empty and empty.with_holes_filled() == empty
}

test "the specks are the small regions that a walk finds" (seed: u64) {
  var rng = random.new(seed)
  grid = any_map(edit rng)
  for neighbors in Neighbors.all {
    min_count = rng.below(if rng.chance(0.5) { 8 } else { 500 })
    var expected = copy grid
    for points in plain_regions(grid, true, neighbors, grid.bounds()) {
      if points.size < min_count { expected = with_points(expected, points, false) }
    }

    expect grid.without_specks(min_count, neighbors) == expected
  }
}

test "the holes are the clear regions that a walk finds away from the edges" (seed: u64) {
  var rng = random.new(seed)
  grid = any_map(edit rng)
  for set_bits in Neighbors.all {
    clear_bits: Neighbors = if set_bits == :sides { :sides_and_corners } else { :sides }
    var expected = copy grid
    for points in plain_regions(grid, false, clear_bits, grid.bounds()) {
      is_hole = points.all(point => 0 < point.x < grid.width - 1 and 0 < point.y < grid.height - 1)
      if is_hole { expected = with_points(expected, points, true) }
    }

    expect grid.with_holes_filled(set_bits) == expected
  }
}
