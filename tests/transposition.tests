import bitgrid { Grid }
import random
import ./samples { any_length, noise, picture }

fn expect_plain_transposition(grid: Grid) {
  expect grid.transposed() == Grid.filled_by(grid.height, grid.width, (x, y) => grid.is_set(y, x))
}

test "a transposition, worked by hand" {
  expect "{Grid.parse("##.\n..#").transposed()}" == "#.\n#.\n.#"
}

test "flipping a transposition makes a quarter turn either way" {
  var clockwise = picture("##./..#").transposed(), counterclockwise = copy clockwise
  clockwise.flip_horizontal()
  counterclockwise.flip_vertical()
  expect clockwise == picture(".#/.#/#.")
  expect counterclockwise == picture(".#/#./#.")
}

test "a transposition agrees with a plain one" (seed: u64) {
  var rng = random.new(seed)
  width = any_length(edit rng, 330)
  height = any_length(edit rng, 200)
  expect_plain_transposition(noise(edit rng, width, height))
}

test "a transposition works at the edges of its blocks" {
  var rng = random.new(1)
  sides = [0, 1, 63, 64, 65, 255, 256, 257, 513, 1100]
  expect_plain_transposition(noise(edit rng, each(sides), each(sides)))
}
