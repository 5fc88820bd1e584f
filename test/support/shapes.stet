// Grids that both the scripts and the benchmarks use.
import bitgrid { Grid }
import random

// About half of the bits are set. Drawing whole bytes is quick enough for a billion bits.
pub fn noise(width: Size, height: Size, seed: Int) -> Grid {
  var rng = random.new(seed)
  Grid.from_bytes(width, height, rng.bytes(height * width.ceil_div(8)))
}

// A line one bit wide, which goes down and up every other column.
pub fn snake(side: Size) -> Grid {
  Grid.filled_by(side, side, (x, y) => x % 2 == 0 or y == if x % 4 == 1 { side - 1 } else { 0 })
}

// Nested squares, one bit wide and one bit apart.
pub fn rings(side: Size) -> Grid {
  Grid.filled_by(side, side, (x, y) => min(min(x, y), side - 1 - max(x, y)) % 2 == 0)
}

pub fn checkerboard(side: Size) -> Grid { Grid.filled_by(side, side, (x, y) => (x + y) % 2 == 0) }
