// A robot's map of walls and obstacles, which follows the robot and takes in its scans.
import bitgrid { Grid, Pattern, Point, Rect }
import random { Rng }
import ./tally { Tally }

const side = 4000
const scan_side = 500
const updates = 200

fn any_rect(edit rng: Rng, within: Size, shortest: Size, longest: Size) -> Rect {
  (x, y) = (rng.below(within), rng.below(within))
  Rect { x, y, width: rng.between(shortest, longest), height: rng.between(shortest, longest) }
}

// About a seventh of the result is set.
fn surroundings(edit rng: Rng, length: Size) -> Grid {
  var grid = Grid.new(length, length)
  for at in 100..length by 250 {
    grid.fill(Rect { x: at, y: 0, width: 4, height: length })
    grid.fill(Rect { x: 0, y: at, width: length, height: 4 })
  }

  for _ in 0..length * length / 350 { grid.fill(any_rect(edit rng, length, 1, 12)) }
  grid
}

fn read_map(edit tally: Tally, edit rng: Rng) -> Grid {
  picture = surroundings(edit rng, side).text()
  tally.skip_lap()
  Grid.parse(picture)
}

pub fn run(edit tally: Tally, seed: Int) {
  var rng = random.new(seed)
  scans = List.filled_by(8, _ => surroundings(edit rng, scan_side).to_bytes())
  square = Pattern.square(1)
  disc = Pattern.disc(8)
  var map = read_map(edit tally, edit rng)
  tally.lap("read text")

  for update in 0..updates {
    map.shift(rng.between(-4, 4), rng.between(-4, 4))
    tally.lap("shift")

    scan = Grid.from_bytes(scan_side, scan_side, scans[update % scans.size])
    map.draw(scan, Point { x: rng.below(side), y: rng.below(side) }, :replace)
    tally.lap("take in a scan")

    cleaned = map.shrunk(square).grown(square)
    tally.lap("shrink and grow by a square")

    blocked = cleaned.grown(disc)
    tally.lap("grow by a disc")

    for _ in 0..10_000 {
      tally.record(blocked.count_in(any_rect(edit rng, side, 20, 200)))
    }

    tally.lap("count")

    trimmed = blocked.trimmed()
    tally.record(trimmed.width * trimmed.height + trimmed.count_in(any_rect(edit rng, side, 9, 99)))
    tally.lap("crop")
  }

  picture = "{map}"
  tally.lap("write text")
  tally.record(picture.count("#"))
}
