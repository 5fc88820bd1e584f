// A monochrome display full of text, on a panel that's mounted sideways.
import bitgrid { Grid, Op, Point, Rect }
import random { Rng }
import ./tally { Tally }

const width = 800
const height = 480
const frames = 5000
const glyph = Rect { x: 0, y: 0, width: 10, height: 16 }
const text_ops: [Op; 4] = [:replace, :union, :xor, :erase]

fn any_rect(edit rng: Rng) -> Rect {
  (x, y) = (rng.below(width), rng.below(height))
  Rect { x, y, width: rng.between(8, 300), height: rng.between(1, 120) }
}

pub fn run(edit tally: Tally, seed: Int) {
  var rng = random.new(seed)
  font = Grid.filled_by(16 * glyph.width, 16 * glyph.height, (_, _) => rng.chance(0.4))
  var screen = Grid.new(width, height)
  tally.skip_lap()

  for _ in 0..frames {
    screen.shift(0, -glyph.height)
    window = Rect { x: rng.between(20, 380), y: 90, width: 400, height: 300 }
    screen.copy_within(window, Point { x: window.x + rng.between(-12, 12), y: window.y })
    tally.lap("scroll, and move a window")

    for y in 0..height by glyph.height {
      for x in 0..width by glyph.width {
        choice = Int(rng.next() % 1024)
        from = Rect { ..glyph, x: choice % 16 * glyph.width, y: choice / 16 % 16 * glyph.height }
        screen.copy_rect(font, from, Point { x, y }, text_ops[choice / 256])
      }
    }

    tally.lap("copy glyphs")

    for _ in 0..8 {
      screen.fill(any_rect(edit rng), rng.chance(0.5))
      screen.invert(any_rect(edit rng))
    }

    tally.lap("fill and invert")

    var turned = screen.transposed()
    turned.flip_horizontal()
    tally.lap("turn")

    bytes = turned.to_bytes()
    for _ in 0..8 { tally.record(bytes[rng.below(bytes.size)]) }
    tally.lap("write bytes")
  }

  tally.record(screen.count())
}
