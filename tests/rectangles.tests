import bitgrid { Grid, Rect }
import random
import ./samples { any_grid, any_rect, far_away, is_inside, longest_side, noise, set_points }

fn expect_plain_answers(grid: Grid, area: Rect) {
  expect grid.count_in(area) == set_points(grid).count(point => is_inside(area, point.x, point.y))

  for value in [false, true] {
    var filled = copy grid
    filled.fill(area, value)
    expect filled == Grid.filled_by(grid.width, grid.height, (x, y) => {
      if is_inside(area, x, y) { value } else { grid.is_set(x, y) }
    })
  }

  var inverted = copy grid
  inverted.invert(area)
  expect inverted == Grid.filled_by(grid.width, grid.height, (x, y) => {
    grid.is_set(x, y) != is_inside(area, x, y)
  })
}

test "counts, fills and inversions agree with plain ones" (seed: u64) {
  var rng = random.new(seed)
  grid = any_grid(edit rng)
  expect grid.count() == set_points(grid).size
  for _ in 0..4 { expect_plain_answers(grid, any_rect(edit rng, grid)) }
}

test "a rectangle may be huge, or far away" {
  var rng = random.new(1)
  grid = noise(edit rng, 70, 3)
  for at in far_away.list() + [5 - longest_side, 0] {
    expect_plain_answers(grid, Rect { x: at, y: 0, width: longest_side, height: 2 })
    expect_plain_answers(grid, Rect { x: 1, y: at, width: 65, height: longest_side })
  }
}

test "padding is never counted or compared" {
  width = each(1, 63, 64, 65, 191)
  beyond = Rect { x: -9, y: -9, width: 999, height: 999 }
  var inverted = Grid.new(width, 3), filled = Grid.new(width, 3)
  inverted.invert(beyond)
  filled.fill(filled.bounds())
  expect inverted == filled
  expect inverted.count() == 3 * width and inverted.count_in(beyond) == 3 * width
}
