// A dense grid of bits, for collision masks, monochrome displays and occupancy maps.
//
// x counts columns from the left and y counts rows from the top, both from 0.

pub module

must terminate

part grid/bit_orders
part grid/boxes
part grid/bytes
part grid/contacts
part grid/copies
part grid/counts
part grid/crops
part grid/drafts
part grid/flips
part grid/floods
part grid/growth
part grid/padding
part grid/patterns
part grid/pictures
part grid/pieces
part grid/proofs/chains
part grid/proofs/counts
part grid/proofs/floods
part grid/proofs/growth
part grid/proofs/sizes
part grid/proofs/surveys
part grid/rectangles
part grid/regions
part grid/slides
part grid/surveys
part grid/sweeps
part grid/tallies
part grid/terrains
part grid/tiles
part grid/transposition

import masks { bitmask_x64 }
import ./courses { Course, Steps, fits_in_int, never_turns_back }
import ./geometry { Interval, Window, clip, clip_transfer }
import ./limits { max_bits, max_side, max_strips }
import ./operations
import ./strips/blocks { Block, transpose_block }
import ./strips/layout {
  is_padded, padding_stays_clear, spare_words, stored_bit, stored_word, strips_are_apart,
}
import ./strips/mirror { mirror_columns, mirror_rows }
import ./strips/overlap { Overlap }
import ./strips/plan { Plan }
import ./strips/small { combine_rows, rotated_row_has_bit, rotated_rows }
import ./strips/smears {
  Line, Neighborhood, Smears, Strip, max_reach, result_has_lines, row_is_smeared,
}
import ./strips/span { Span }
import ./strips/updates { update_rectangle }
import ./strips/vectors {
  Vector, append, each_vector, first_lanes, first_set_word, lanes, last_set_word, load, load_bytes,
  load_first, prefetch_distance, row_of, store, store_bytes, store_masked, transpose_words,
  vector_bytes, vector_of,
}
import ./strips/words {
  bit_at, first_column, last_column, leading_zeros_are_clear, mask_from, mask_through, masked, ones,
  ones_below, repeated, rotation_moves_bit, runs_with, spreads_through_runs, straddle, thickened,
  same_bits_make_the_same_word, with_bit, without_first_bit, word_bits, words_for,
}

pub type Op = operations.Op
pub type Point = geometry.Point
pub type Rect = geometry.Rect

// Each row is packed into `strips` words. The words that hold the same 64 columns of every row are
// a strip, and `words` has one strip after another, each from top to bottom. All of a strip's words
// need the same shift and mask, so even a narrow shape can be handled many rows at a time.
//
// The bits after a row's last column are its padding.
pub type Grid {
  pub readonly width: Size,
  pub readonly height: Size,
  strips: Size,
  words: List<u64>,
} where strips == words_for(width) and words.size == strips * height + spare_words
  // The padding and the spare words are clear, which lets `==` and searches take whole words.
  claim is_padded(@words, @width, @height)
  claim every pub method { @width == old @width and @height == old @height }

Grid is Equal

// Returns a grid whose bits are all clear. Either side may be 0.
pub fn Grid.new(width: Size, height: Size) -> Grid {
  claim never panics
  claim result.width == width and result.height == height
  claim every x: Int, y: Int { not result.is_set(x, y) }

  strips = words_for(width)
  Grid { width, height, strips, words: List.filled(word_count(strips, height), u64(0)) }
}

// Returns a grid whose bit at (x, y) is `is_set(x, y)`, which is called in reading order.
pub simd fn Grid.filled_by(width: Size, height: Size, is_set: fn(Int, Int) -> Bool) -> Grid {
  var grid = Grid.new(width, height)
  if width == 0 { return grid }

  // A byte for each column would take more memory than such a grid does.
  if height < 8 {
    for y in 0..height {
      for x in 0..width { grid.set(x, y, is_set(x, y)) }
    }

    return grid
  }

  // Packing a row's answers after they're all in lets a simple rule be vectorized.
  var answers = List.filled(grid.strips * word_bits, u8(0))
  for y in 0..height {
    for x in 0..width { answers[x] = u8(is_set(x, y)) }
    grid.set_row(y, answers)
  }

  grid
}

// Replaces row y, given a byte for each bit of its words. This masks the padding itself, so that it
// stays clear whatever a caller's rule does.
inline fn Grid.set_row(edit self, y: Size, answers: [u8]) {
  require y < @height, answers.size == @strips * word_bits
  claim every x in 0..@width, row in 0..@height {
    @is_set(x, row) == if row == y { answers[x] != 0 } else { (old self).is_set(x, row) }
  }

  for strip in 0..@strips {
    invariant every x in 0..@width, row in 0..@height {
      is_done = row == y and x / word_bits < strip
      @is_set(x, row) == if is_done { answers[x] != 0 } else { (old self).is_set(x, row) }
    }

    bits = answers.chunk(strip, word_bits)
    @set_word(strip, y, masked(bitmask_x64(bit => bits[bit] != 0), @strip_mask(strip)))
  }
}

inline fn word_count(strips: Size, height: Size) -> Size {
  Size.of(i128(strips) * height + spare_words) else out_of_memory()
}

// Returns the rectangle that covers the whole grid.
pub fn Grid.bounds(self) -> Rect {
  claim result.x == 0 and result.y == 0 and result.width == @width and result.height == @height
  claim every x: Int, y: Int { result.has(x, y) == @contains(x, y) }

  Rect { x: 0, y: 0, width: @width, height: @height }
}

// Whether (x, y) is one of the grid's positions.
pub fn Grid.contains(self, x: Int, y: Int) -> Bool { 0 <= x < @width and 0 <= y < @height }

// Whether the bit at (x, y) is set. No bit outside the grid is.
pub fn Grid.is_set(self, x: Int, y: Int) -> Bool {
  claim never panics
  claim result == (@contains(x, y) and stored_bit(@words, @height, x, y))

  @contains(x, y) and bit_at(@words[x / word_bits * @height + y], x % word_bits)
}

// Sets the bit at (x, y), or clears it if `value` is false.
pub fn Grid.set(edit self, x: Int, y: Int, value: Bool = true) {
  require @contains(x, y)
  claim never panics
  claim @is_set(x, y) == value
  claim every column: Int, row: Int {
    (column == x and row == y) or @is_set(column, row) == (old self).is_set(column, row)
  }

  proof word_has_its_columns(self, x / word_bits, y)
  @set_word(x / word_bits, y, with_bit(@words[@index(x, y)], x % word_bits, value))
}

// Replaces row y of a strip.
inline fn Grid.set_word(edit self, index: Size, y: Size, word: u64) {
  require index < @strips, y < @height
  proved require every bit in 0..word_bits {
    index * word_bits + bit < @width or not bit_at(word, bit)
  }

  claim @words == (old @words).with_item_at(index * @height + y, word)
  claim every x in 0..@width, row in 0..@height {
    is_replaced = x / word_bits == index and row == y
    @is_set(x, row)
      == if is_replaced { bit_at(word, x % word_bits) } else { (old self).is_set(x, row) }
  }

  @words[index * @height + y] = word
}

fn Grid.has_no_bits(self) -> Bool { @width == 0 or @height == 0 }

inline fn Grid.encloses(self, area: Rect) -> Bool {
  0 <= area.x <= @width - area.width and 0 <= area.y <= @height - area.height
}

// Returns the part of a rectangle that's in the grid.
inline fn Grid.window(self, area: Rect) -> Window? {
  claim if result is some(window) { @encloses(window.rect()) }
  claim every x: Int, y: Int {
    (result is some(window) and window.contains(x, y)) == (area.has(x, y) and @contains(x, y))
  }

  columns = try clip(area.x, area.width, @width)
  rows = try clip(area.y, area.height, @height)
  Window { columns, rows }
}

// Returns the index of the word that holds a bit.
inline fn Grid.index(self, x: Size, y: Size) -> Size {
  require @contains(x, y)
  claim result == x / word_bits * @height + y
  claim result + @height - y + spare_words <= @words.size

  x / word_bits * @height + y
}

inline fn Grid.strip(self, index: Size) -> [u64] { @words.chunk(index, @height) }

// Returns `size` words from row y of a strip on, and those that their last vector may reach.
inline fn Grid.words_from(self, strip: Size, y: Size, size: Size) -> [u64] {
  start = strip * @height + y
  @words[start..start + size + spare_words]
}

// Returns the bits of a strip's words that aren't padding.
inline fn Grid.strip_mask(self, index: Size) -> u64 {
  mask_through(min(@width - index * word_bits, word_bits) - 1)
}

// Returns a strip. If the grid has none at this index, another stands in with all its bits masked.
inline fn Grid.strip_or_outside(self, index: Int) -> Strip {
  claim @has_strip(result, index)

  nearest = index.clamp(0, @strips - 1)
  Strip {
    words: @words_from(nearest, 0, @height),
    mask: @strip_mask(nearest) & repeated(index == nearest),
  }
}
