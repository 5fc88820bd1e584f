// A game, whose sprites fly over a level of ground and caves and blow craters in it.
import bitgrid { Grid, Point }
import random { Rng }
import ./tally { Tally }

const width = 4096
const height = 2048
const frames = 2000

// How far past the top and left edges a sprite may go.
const overhang = 64

data Sprite { mask: Grid, at: Point, velocity: Point }

// Goes from 0 up to half the period, and back.
fn wave(at: Int, period: Int) -> Int { (at % period - period / 2).abs() }

fn is_ground(x: Int, y: Int) -> Bool {
  y > 800 + wave(x, 1024) / 2 + wave(x, 150) and wave(x + y / 2, 512) + wave(y + x / 4, 256) > 150
}

fn oval(across: Size, down: Size) -> Grid {
  Grid.filled_by(across, down, (x, y) => {
    (dx, dy) = ((2 * x + 1 - across) * down, (2 * y + 1 - down) * across)
    10 * (dx * dx + dy * dy) <= 9 * (across * down).pow(2)
  })
}

fn Sprite.new(edit rng: Rng) -> Sprite {
  Sprite {
    mask: oval(rng.between(8, 96), rng.between(8, 96)),
    at: Point { x: rng.between(-overhang, width), y: rng.between(-overhang, height) },
    velocity: Point { x: rng.between(-9, 9), y: rng.between(-9, 9) },
  }
}

fn Sprite.move(edit self) {
  @at = Point { x: @at.x + @velocity.x, y: @at.y + @velocity.y }
  if not (-overhang <= @at.x <= width) { @velocity.x = -@velocity.x }
  if not (-overhang <= @at.y <= height) { @velocity.y = -@velocity.y }
}

fn collide(edit tally: Tally, grid: Grid, other: Grid, at: Point) {
  if grid.touches(other, at) and grid.first_contact(other, at) is some(contact) {
    tally.record(contact.y * width + contact.x)
  }
}

pub fn run(edit tally: Tally, seed: Int) {
  var rng = random.new(seed)
  var level = Grid.filled_by(width, height, is_ground)
  var sprites = List.filled_by(2000, _ => Sprite.new(edit rng))
  crater = oval(25, 25)
  tally.record(level.count())
  tally.lap("make the level and sprites")

  for _ in 0..frames {
    for edit sprite in sprites {
      sprite.move()
      collide(edit tally, level, sprite.mask, sprite.at)
    }

    tally.lap("test against the level")

    // Finding the neighbors is the caller's work, so any whose boxes overlap will do.
    for i, sprite in sprites {
      for step in 1..=3 {
        other = sprites[(i + 37 * step) % sprites.size].mask
        x = rng.between(1 - other.width, sprite.mask.width - 1)
        y = rng.between(1 - other.height, sprite.mask.height - 1)
        collide(edit tally, sprite.mask, other, Point { x, y })
      }
    }

    tally.lap("test against neighbors")

    for _ in 0..8 {
      edit mask = sprites[rng.below(sprites.size)].mask
      if rng.chance(0.5) { mask.flip_horizontal() } else { mask.flip_vertical() }
      tally.record(mask.trimmed().width)
    }

    for _ in 0..4 {
      level.draw(crater, Point { x: rng.below(width), y: rng.below(height) }, :erase)
    }

    tally.lap("flip, trim and erase")
  }

  tally.record(level.count())
}
