import bitgrid { Grid }
import random
import ./samples { any_grid, noise }

fn expect_plain_flips(grid: Grid) {
  var across = copy grid, down = copy grid
  across.flip_horizontal()
  down.flip_vertical()
  (width, height) = (grid.width, grid.height)
  expect across == Grid.filled_by(width, height, (x, y) => grid.is_set(width - 1 - x, y))
  expect down == Grid.filled_by(width, height, (x, y) => grid.is_set(x, height - 1 - y))
}

test "flips, worked by hand" {
  var grid = Grid.parse("##.\n#..\n..#")
  grid.flip_horizontal()
  expect "{grid}" == ".##\n..#\n#.."
  grid.flip_vertical()
  expect "{grid}" == "#..\n..#\n.##"
}

test "flips agree with plain ones" (seed: u64) {
  var rng = random.new(seed)
  expect_plain_flips(any_grid(edit rng))
}

test "flips work with every amount of padding" {
  var rng = random.new(1)
  for width in 0..=200 { expect_plain_flips(noise(edit rng, width, width % 5)) }
}

test "flips work at every height" {
  var rng = random.new(2)
  for height in 0..=70 { expect_plain_flips(noise(edit rng, 100 + height, height)) }
}
