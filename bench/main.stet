// Times each operation on square grids of three sizes, and on a long, thin one either way up. Give
// a word to time only the cases that have it in their names.
import bitgrid { Grid, Pattern, Point, Rect }
import extra/timing
import /test/support/shapes { noise }

fn time_cases(width: Size, height: Size, filter: Str) -> timing.Report {
  source = noise(width, height, 1)
  clear = Grid.new(width, height)
  var grid = noise(width, height, 2)
  square = Pattern.square(1)
  disc = Pattern.disc(7)
  hook = Pattern.new(Grid.parse("#..\n#..\n###"), Point { x: 0, y: 0 })
  var corner = Grid.new(width, height)
  corner.fill(Rect { x: width - 16, y: 0, width: 16, height: 2 })
  bytes = source.to_bytes()
  offsets = timing.inputs_with_size([Point { x: min(3, width / 2), y: 1 }], "B", _ => bytes.size)
  timing.run(timing.Options { time_per_case: 200ms, rounds: 10, filter }, (edit bench) => {
    bench.time("draw", offsets, at => grid.draw(source, at, :xor))
    bench.time("shift down", offsets, at => grid.shift(at.x, at.y))
    bench.time("shift left", offsets, at => grid.shift(-at.x, 0))
    bench.time("fill", offsets, at => grid.fill(Rect { ..source.bounds(), x: at.x }))
    bench.time("count_in", offsets, at => source.count_in(Rect { ..source.bounds(), x: at.x }))
    bench.time("touches", offsets, at => source.touches(clear, at))
    bench.time("early contact", offsets, at => source.first_contact(corner, at))
    bench.time("flip_horizontal", offsets, _ => grid.flip_horizontal())
    bench.time("flip_vertical", offsets, _ => grid.flip_vertical())
    bench.time("grown by 3x3", offsets, _ => source.grown(square))
    bench.time("shrunk by disc 7", offsets, _ => source.shrunk(disc))
    bench.time("grown by a hook", offsets, _ => source.grown(hook))
    bench.time("transposed", offsets, _ => source.transposed())
    bench.time("bounding_box", offsets, _ => source.bounding_box())
    bench.time("to_bytes", offsets, _ => source.to_bytes())
    bench.time("from_bytes", offsets, _ => Grid.from_bytes(width, height, bytes))
  })
}

fn main() {
  filter = Env.args().first() else ""
  for (width, height) in [(32, 32), (1024, 1024), (16_384, 16_384), (100_000, 3), (3, 100_000)] {
    Console.print("{width} by {height}\n{time_cases(width, height, filter).text()}")
  }
}
