import bitgrid { Grid, Pattern, Point }
import ./samples { longest_side }

test "setting a bit changes that bit alone, on either side of a word's edge" {
  x = each(0, 63, 64, 127, 128, 129)
  var grid = Grid.new(130, 3)
  grid.set(x, 1)
  for row in -1..4 {
    for column in -1..200 {
      expect grid.is_set(column, row) == (column == x and row == 1)
    }
  }

  expect grid != Grid.new(130, 3)
  grid.set(x, 1, false)
  expect grid == Grid.new(130, 3)
}

test "nothing outside a full grid is set" (x: Int, y: Int) {
  grid = Grid.filled_by(64, 2, (_, _) => true)
  expect grid.is_set(x, y) == (0 <= x < 64 and 0 <= y < 2)
}

test "a rule is asked once for each bit, in reading order" {
  (width, height) = (each(1, 63, 64, 65, 200), each(1, 9))
  var asked = 0
  grid = Grid.filled_by(width, height, (x, y) => {
    expect y * width + x == asked
    asked += 1
    asked % 7 < 3
  })

  expect asked == width * height
  var expected = Grid.new(width, height)
  for i in 0..asked { expected.set(i % width, i / width, (i + 1) % 7 < 3) }
  expect grid == expected
}

test "grids of different sizes differ, even if they take the same words" {
  expect Grid.new(3, 2) != Grid.new(4, 2)
  expect Grid.new(64, 2) != Grid.new(128, 1)
  expect Grid.new(0, 2) != Grid.new(0, 3)
}

// Such a grid takes no memory, so a loop over its long side would be all that a call spent time on.
test "a grid with no bits may be of any length, and every call on it is quick" {
  (width, height) = each((0, longest_side), (longest_side, 0))
  empty = Grid.filled_by(width, height, (_, _) => true)
  at = Point { x: 1, y: 1 }
  var grid = Grid.from_bytes(width, height, empty.to_bytes())
  grid.invert(grid.bounds())
  grid.draw(empty, at)
  grid.shift(1, 1, vacated: true)
  grid.flip_horizontal()
  grid.flip_vertical()
  expect grid == empty and grid.cropped(grid.bounds()) == empty
  expect grid.count_in(grid.bounds()) == 0 and grid.bounding_box() is none
  expect not grid.touches(empty, at)
  expect grid.transposed() == Grid.new(height, width)
  expect grid.grown(Pattern.disc(2), outside: true) == empty
  expect grid.shrunk(Pattern.disc(2)) == empty
}
