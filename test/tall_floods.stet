// Checks the memory that the calls on regions take on a tall, clear grid of 64 MB.
import bitgrid { Grid, Neighbors, Point, Region }
import unix

const height = 4_000_000
const corner = Point { x: 0, y: 0 }

// The peak is the whole program's so far, so the checks with the lowest limit have to come first.
fn check(is_right: Bool, what: Str, megabytes: Int) {
  if not is_right { panic("{what} is wrong on a tall grid") }
  :ok(_, _, peak) = Process.resource_usage() else panic("can't read the peak memory")
  Console.print("After {what}, the peak is {peak / 1_000_000} MB")
  if peak >= megabytes * 1_000_000 { panic("that's too much memory") }
}

fn check_flood(width: Size, from: Point, neighbors: Neighbors) {
  var grid = Grid.new(width, height)
  changed = grid.flood(from, true, neighbors)
  check(changed == width * height and grid.count() == changed, "flooding", megabytes: 128)
}

fn check_other_calls() {
  grid = Grid.new(128, height)
  whole = Region { first: corner, count: 512_000_000, box: grid.bounds() }
  check(grid.regions(false, :sides_and_corners) == [whole], "listing", megabytes: 320)
  check(grid.with_holes_filled() == grid, "filling holes", megabytes: 320)
  check(grid.with_holes_filled(:sides_and_corners) == grid, "filling holes", megabytes: 320)

  picked = grid.region_at(corner, :sides_and_corners) else panic("the corner has no region")
  is_full = picked.mask.bounds() == whole.box and picked.mask.count() == whole.count
  check(picked.region == whole and is_full, "picking", megabytes: 320)
}

fn main() {
  for width in [128, 65] {
    for from in [corner, Point { x: 64, y: height / 2 }, Point { x: width - 1, y: height - 1 }] {
      for neighbors in Neighbors.all { check_flood(width, from, neighbors) }
    }
  }

  check_other_calls()
}
