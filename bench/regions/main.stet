// Times the calls on regions, on a map and on awkward shapes. Give a number to change the grids'
// side from 4,000.
import bitgrid { Grid, Neighbors, Point, Rect }
import random
import extra/timing
import /test/support/shapes { checkerboard, noise, rings, snake }

// The set bits are the free space around scattered boxes, of which a side of 4,000 has 3,000.
fn map(side: Size) -> Grid {
  var rng = random.new(1), grid = Grid.new(side, side)
  grid.fill(grid.bounds())
  for _ in 0..side * side * 3 / 16_000 {
    (x, y) = (1 + rng.below(side), 1 + rng.below(side))
    grid.fill(Rect { x, y, width: 1 + rng.below(60), height: 1 + rng.below(60) }, false)
  }

  grid
}

// The corner is filled in, so that the calls that start there start on a set bit.
fn noise_with_corner(side: Size) -> Grid {
  var grid = noise(side, side, seed: 1)
  grid.fill(Rect { x: 0, y: 0, width: 8, height: 8 })
  grid
}

// Clears a region of set bits as a caller would without `flood`, a bit at a time.
fn flood_by_hand(edit grid: Grid, from: Point) -> Int {
  var pending: List<Point> = [from], count = 0
  grid.set(from.x, from.y, false)
  while pending.pop() is some(Point { x, y }) {
    count += 1
    for (column, row) in [(x - 1, y), (x + 1, y), (x, y - 1), (x, y + 1)] {
      if not grid.is_set(column, row) { continue }
      grid.set(column, row, false)
      pending.push(Point { x: column, y: row })
    }
  }

  count
}

fn time_calls(name: Str, grid: Grid, neighbors: Neighbors) {
  top_row = Grid.filled_by(grid.width, 1, (_, _) => true)
  corners = timing.inputs([Point { x: 0, y: 0 }])
  report = timing.run(timing.Options { time_per_case: 200ms, rounds: 5 }, (edit bench) => {
    bench.time_with_setup(
      "flood",
      corners,
      at => (copy grid, at),
      (take pair) => { pair.0.flood(pair.1, false, neighbors) },
    )

    bench.time("regions", corners, _ => grid.regions(true, neighbors))
    bench.time("region_at", corners, at => grid.region_at(at, neighbors))
    bench.time("reached_by", corners, at => grid.reached_by(top_row, at, true, neighbors))
    bench.time("without_specks", corners, _ => grid.without_specks(10, neighbors))
    bench.time("with_holes_filled", corners, _ => grid.with_holes_filled(neighbors))
    if neighbors == :sides {
      bench.time_with_setup(
        "flood by hand",
        corners,
        at => (copy grid, at),
        (take pair) => { flood_by_hand(edit pair.0, pair.1) },
      )
    }
  })

  Console.print("{name}, by {neighbors.name}\n{report.text()}")
}

fn main() {
  side = (Env.args().first() else "4000").to_int() else panic("the side has to be a number")
  time_calls("A map", map(side), :sides)
  time_calls("A snake", snake(side), :sides)
  time_calls("Nested rings", rings(side), :sides)
  for neighbors in Neighbors.all {
    time_calls("Noise", noise_with_corner(side), neighbors)
    time_calls("A checkerboard", checkerboard(side), neighbors)
  }
}
