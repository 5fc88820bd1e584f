// A dense grid of bits, for collision masks, monochrome displays and occupancy maps.
//
// x counts columns from the left and y counts rows from the top, both from 0.

pub module

part grid/bytes
part grid/contacts
part grid/copies
part grid/crops
part grid/flips
part grid/patterns
part grid/pictures
part grid/rectangles
part grid/transposition

import ./geometry { clip, clip_transfer }
import ./operations { WordOp }
import ./rows/alignment { Alignment }
import ./rows/span { Span }
import ./rows/words {
  bit_at, first_column, last_column, mask_through, repeated, straddle, with_bit, word_bits,
  words_for,
}

pub type Op = operations.Op
pub type Point = geometry.Point
pub type Rect = geometry.Rect

// Each row takes `stride` words. The bits after a row's last column are its padding, and everything
// that writes to `words` leaves them clear. That's what lets `==` and counts take whole words.
pub type Grid {
  pub readonly width: Size,
  pub readonly height: Size,
  stride: Size,
  words: List<u64>,
} where stride == words_for(width) and words.size == stride * height

Grid is Equal

// Returns a grid whose bits are all clear. Either side may be 0.
pub fn Grid.new(width: Size, height: Size) -> Grid {
  claim result.width == width and result.height == height
  claim every x: Int, y: Int { not result.is_set(x, y) }

  stride = words_for(width)
  size = Size.of(i128(stride) * height) else out_of_memory()
  Grid { width, height, stride, words: List.filled(size, u64(0)) }
}

// Returns a grid whose bit at (x, y) is `is_set(x, y)`.
pub fn Grid.filled_by(width: Size, height: Size, is_set: fn(Int, Int) -> Bool) -> Grid {
  var grid = Grid.new(width, height)
  if width == 0 { return grid }
  for y in 0..height {
    for x in 0..width { grid.set(x, y, is_set(x, y)) }
  }

  grid
}

// Returns the rectangle that covers the whole grid.
pub fn Grid.bounds(self) -> Rect { Rect { x: 0, y: 0, width: @width, height: @height } }

// Whether (x, y) is one of the grid's positions.
pub fn Grid.contains(self, x: Int, y: Int) -> Bool { 0 <= x < @width and 0 <= y < @height }

// Whether the bit at (x, y) is set. No bit outside the grid is.
pub fn Grid.is_set(self, x: Int, y: Int) -> Bool {
  @contains(x, y) and bit_at(@words[y * @stride + x / word_bits], x % word_bits)
}

// Sets the bit at (x, y), or clears it if `value` is false.
pub fn Grid.set(edit self, x: Int, y: Int, value: Bool = true) {
  require @contains(x, y)
  claim @width == old @width and @height == old @height
  claim @is_set(x, y) == value
  claim every column: Int, row: Int {
    (column == x and row == y) or @is_set(column, row) == (old self).is_set(column, row)
  }

  edit word = @words[y * @stride + x / word_bits]
  word = with_bit(word, x % word_bits, value)
}

inline fn Grid.row(self, y: Size) -> edit [u64] { @words[y * @stride..(y + 1) * @stride] }
