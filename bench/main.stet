// Times each operation on square grids of three sizes. Give a word to time only the cases that have
// it in their names.
import bitgrid { Grid, Pattern, Point, Rect }
import random
import extra/timing

fn noise(side: Size, seed: Int) -> Grid {
  var rng = random.new(seed)
  Grid.from_bytes(side, side, rng.bytes(side * side.ceil_div(8)))
}

fn time_cases(side: Size, filter: Str) -> timing.Report {
  source = noise(side, 1)
  clear = Grid.new(side, side)
  var grid = noise(side, 2)
  square = Pattern.square(1)
  disc = Pattern.disc(7)
  bytes = source.to_bytes()
  offsets = timing.inputs_with_size([Point { x: 3, y: 1 }], "B", _ => bytes.size)
  timing.run(timing.Options { time_per_case: 200ms, rounds: 10, filter }, (edit bench) => {
    bench.time("draw", offsets, at => grid.draw(source, at, :xor))
    bench.time("shift down", offsets, at => grid.shift(at.x, at.y))
    bench.time("shift left", offsets, at => grid.shift(-at.x, 0))
    bench.time("fill", offsets, at => grid.fill(Rect { ..source.bounds(), x: at.x }))
    bench.time("count_in", offsets, at => source.count_in(Rect { ..source.bounds(), x: at.x }))
    bench.time("touches", offsets, at => source.touches(clear, at))
    bench.time("flip_horizontal", offsets, _ => grid.flip_horizontal())
    bench.time("flip_vertical", offsets, _ => grid.flip_vertical())
    bench.time("grown by 3x3", offsets, _ => source.grown(square))
    bench.time("shrunk by disc 7", offsets, _ => source.shrunk(disc))
    bench.time("transposed", offsets, _ => source.transposed())
    bench.time("bounding_box", offsets, _ => source.bounding_box())
    bench.time("to_bytes", offsets, _ => source.to_bytes())
    bench.time("from_bytes", offsets, _ => Grid.from_bytes(side, side, bytes))
  })
}

fn main() {
  filter = Env.args().first() else ""
  for side in [32, 1024, 16_384] {
    Console.print("{side} by {side}\n{time_cases(side, filter).text()}")
  }
}
