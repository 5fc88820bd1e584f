// Checks the time that growing and shrinking a long, thin grid by a large square take.
import bitgrid { Grid, Pattern, Rect }
import unix

const length = 1_000_000

// Unlike the clock, this leaves out the time that other programs take.
fn processor_micros() -> Int {
  :ok(user, system, _) = Process.resource_usage() else panic("can't read the processor's time")
  user + system
}

fn check_quick(what: Str, expected: Grid, call: fn() -> Grid) {
  start = processor_micros()
  answer = call()
  micros = processor_micros() - start
  Console.print("{what} took {micros / 1000} ms")
  if answer != expected { panic("its answer is wrong") }
  if micros >= 1_000_000 { panic("that's too slow") }
}

fn with_box(width: Size, height: Size, box: Rect) -> Grid {
  var grid = Grid.new(width, height)
  grid.fill(box)
  grid
}

fn check_middle_bit() {
  dot = with_box(3, length, Rect { x: 1, y: 500_000, width: 1, height: 1 })
  rows = with_box(3, length, Rect { x: 0, y: 400_000, width: 3, height: 200_001 })
  row = with_box(3, length, Rect { x: 0, y: 500_000, width: 3, height: 1 })
  square = Pattern.square(100_000)
  check_quick("Growing", rows, () => dot.grown(square))
  check_quick("Shrinking with the outside set", row, () => rows.shrunk(square, outside: true))
  check_quick("Shrinking", Grid.new(3, length), () => rows.shrunk(square))
  if dot.grown(Pattern.disc(1000)).count() != 5999 { panic("growing by a disc is wrong") }
}

fn main() { check_middle_bit() }
