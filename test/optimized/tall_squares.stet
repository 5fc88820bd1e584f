// Checks the time that growing and shrinking a long, thin grid by a large square take.
import bitgrid { Grid, Pattern, Rect }
import random
import unix

const length = 1_000_000

// Unlike the clock, this leaves out the time that other programs take.
fn processor_micros() -> Int {
  :ok(user, system, _) = Process.resource_usage() else panic("can't read the processor's time")
  user + system
}

fn check_quick(what: Str, expected: Grid, call: fn() -> Grid) {
  start = processor_micros()
  answer = call()
  micros = processor_micros() - start
  Console.print("{what} took {micros / 1000} ms")
  if answer != expected { panic("its answer is wrong") }
  if micros >= 1_000_000 { panic("that's too slow") }
}

fn with_box(width: Size, height: Size, box: Rect) -> Grid {
  var grid = Grid.new(width, height)
  grid.fill(box)
  grid
}

fn check_middle_bit() {
  dot = with_box(3, length, Rect { x: 1, y: 500_000, width: 1, height: 1 })
  rows = with_box(3, length, Rect { x: 0, y: 400_000, width: 3, height: 200_001 })
  row = with_box(3, length, Rect { x: 0, y: 500_000, width: 3, height: 1 })
  square = Pattern.square(100_000)
  check_quick("Growing", rows, () => dot.grown(square))
  check_quick("Shrinking with the outside set", row, () => rows.shrunk(square, outside: true))
  check_quick("Shrinking", Grid.new(3, length), () => rows.shrunk(square))
  if dot.grown(Pattern.disc(1000)).count() != 5999 { panic("growing by a disc is wrong") }
}

fn inverted(take grid: Grid) -> Grid {
  grid.invert(grid.bounds())
  grid
}

// A lone set bit grows to a square, and shrinking does the same to a lone clear one.
fn check_lone_bit(dot: Grid, radius: Size) {
  Rect { x, y, .. } = dot.bounding_box() else panic("the grid has no set bit")
  side = 2 * radius + 1
  box = Rect { x: x - radius, y: y - radius, width: side, height: side }
  (square, grown) = (Pattern.square(radius), with_box(dot.width, dot.height, box))
  sizes = "{dot.width} by {dot.height} with radius {radius}"
  check_quick("Growing {sizes}", grown, () => dot.grown(square))
  check_quick("Shrinking {sizes}", inverted(grown), () => inverted(dot).shrunk(square, true))
}

// Tries the largest radius, and one of about each smaller size.
fn check_any_radius() {
  var rng = random.new(1)
  for power in 0..=20 {
    radius = min(rng.between(1 << power, 2 << power), length)
    width = rng.between(1, 130)
    bit = Rect { x: rng.below(width), y: rng.below(length), width: 1, height: 1 }
    dot = with_box(width, length, bit)
    check_lone_bit(dot, radius)
    check_lone_bit(dot.transposed(), radius)
  }
}

fn main() {
  check_any_radius()
  check_middle_bit()
}
