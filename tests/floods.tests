import bitgrid { Grid, Neighbors, Point, Rect }
import random
import ./plain_regions { any_limits, any_map, any_start, joined_points, with_points }
import ./samples { far_away, longest_side, picture }

const corner = Point { x: 0, y: 0 }

test "a flood goes around a wall" {
  var grid = picture(".#./.#./...")
  expect grid.flood(corner) == 7
  expect grid == picture("###/###/###")
}

test "a flood joins by sides unless it's told otherwise" {
  var grid = picture("#./.#")
  expect grid.flood(corner, false) == 1
  expect grid == picture("../.#")
}

test "a flood can't go around a wall outside its rectangle" {
  var grid = picture(".#./.#./...")
  expect grid.flood(corner, within: Rect { x: -5, y: -5, width: 100, height: 7 }) == 2
  expect grid == picture("##./##./...")
}

test "a flood changes nothing from outside its rectangle, or with its region's own value" {
  var grid = picture(".#./.#./...")
  expect grid.flood(corner, within: Rect { x: 1, y: 0, width: 2, height: 3 }) == 0
  expect grid.flood(corner, false) == 0
  expect grid == picture(".#./.#./...")
}

test "a flood doesn't go around a wall by the padding" {
  width = each(1, 63, 64, 65, 70, 128)
  var grid = Grid.filled_by(width, 3, (_, y) => y == 1)
  expect grid.flood(corner, neighbors: each(Neighbors.all)) == width
  expect grid == Grid.filled_by(width, 3, (_, y) => y < 2)
}

test "a flood follows a zigzag along the edge of a word only by its corners" {
  zigzag = Grid.filled_by(130, 6, (x, y) => x == 63 + y % 2)
  (from, clear) = (Point { x: 64, y: 3 }, Grid.new(130, 6))
  var grid = copy zigzag
  expect grid.flood(from, false) == 1
  expect grid == with_points(zigzag, [from], false)

  grid = copy zigzag
  expect grid.flood(from, false, :sides_and_corners) == 6
  expect grid == clear

  grid = copy zigzag
  middle_rows = Rect { x: 0, y: 1, width: 130, height: 4 }
  expect grid.flood(from, false, :sides_and_corners, middle_rows) == 4
  expect grid == with_points(clear, [Point { x: 63, y: 0 }, Point { x: 64, y: 5 }], true)
}

test "a flood's point and rectangle may be far away" {
  at = each(far_away)
  var grid = Grid.new(70, 3)
  expect grid.flood(Point { x: at, y: 0 }) == 0 and grid.flood(Point { x: 0, y: at }) == 0
  within = Rect { x: at, y: at, width: longest_side, height: longest_side }
  expect grid.flood(corner, within: within) == 0
  expect grid == Grid.new(70, 3)
  expect grid.flood(corner, within: Rect { ..within, x: -9, y: -9 }) == 210
}

test "a flood changes its region, and no other bit" (seed: u64) {
  var rng = random.new(seed)
  before = any_map(edit rng)
  for within in any_limits(edit rng, before) {
    start = any_start(edit rng, before, within)
    for neighbors in Neighbors.all {
      points = joined_points(before, start, neighbors, within)
      for value in [false, true] {
        var grid = copy before
        changed = grid.flood(start, value, neighbors, within)
        expect grid == with_points(before, points, value)
        expect changed == points.count(point => before.is_set(point.x, point.y) != value)
      }
    }
  }
}
