import bitgrid { Grid }

test "setting a bit changes that bit alone, on either side of a word's edge" {
  x = each(0, 63, 64, 127, 128, 129)
  var grid = Grid.new(130, 3)
  grid.set(x, 1)
  for row in -1..4 {
    for column in -1..200 {
      expect grid.is_set(column, row) == (column == x and row == 1)
    }
  }

  expect grid != Grid.new(130, 3)
  grid.set(x, 1, false)
  expect grid == Grid.new(130, 3)
}

test "nothing outside a full grid is set" (x: Int, y: Int) {
  grid = Grid.filled_by(64, 2, (_, _) => true)
  expect grid.is_set(x, y) == (0 <= x < 64 and 0 <= y < 2)
}

test "grids of different sizes differ, even if they take the same words" {
  expect Grid.new(3, 2) != Grid.new(4, 2)
  expect Grid.new(64, 2) != Grid.new(128, 1)
  expect Grid.new(0, 2) != Grid.new(0, 3)
}

test "a picture is read, and shown again" {
  grid = Grid.parse("#..\n.##\n")
  expect (grid.width, grid.height) == (3, 2)
  expect grid == Grid.filled_by(3, 2, (x, y) => (x == 0) == (y == 0))
  expect "{grid}" == "#..\n.##"
  expect Grid.parse("#..\r\n.##") == grid
  expect Grid.parse("") == Grid.new(0, 0)
}

test "a bad picture's failure says where the problem is" {
  expect Grid.parse("##\n#") fails :uneven_line(2)
  expect Grid.parse("##\n##\n###") fails :uneven_line(3)
  expect Grid.parse("###\n#.é") fails :unknown_character(2, 3)
}
