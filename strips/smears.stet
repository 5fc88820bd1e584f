// Growing and shrinking a strip by a pattern whose rows are each one run, centered on its origin.
//
// A word's smear of reach r combines each of its bits with the r bits on either side. A band of the
// strip is smeared to every reach, and each row of the pattern then picks one of those smears.

import ./vectors { Vector, append, lanes, load, prefetch_distance, store, vector_of }
import ./words { blend, is_within, masked, word_bits }

// How far such a pattern may go from its origin, in any direction.
pub const max_reach = 32

type Reach = Int where 0 <= it <= max_reach

// A band's smears stay in the processor's nearest cache, unless the pattern is large.
const band_rows = 256

// The words between one smear of a band and the next.
const pitch = max_reach + band_rows + max_reach + lanes

// The rows of the result that are kept in registers while the pattern's lines are applied.
const tile_rows = 64

// A row of a pattern, which is y rows below its origin.
pub data Line { y: Int where -max_reach <= it <= max_reach, reach: Reach }

// The words of a strip, with spare ones after them, and which of their bits are in the grid.
pub data Strip { words: [u64], mask: u64 }

// A strip and those on either side of it. `outside` has the bits that are beyond the grid's edge.
pub data Neighborhood { left: Strip, middle: Strip, right: Strip, height: Size, outside: u64 }

// `words` has a smear for each reach, which starts `above` rows over the band. `starts` has the
// index that each line of the pattern reads for the band's first row.
pub type Smears { words: List<u64>, starts: List<u32>, reach: Reach, above: Reach, below: Reach }

pub fn Smears.new(lines: [Line]) -> Smears {
  var reach = 1, above = 0, below = 0
  for line in lines {
    while reach < line.reach { reach *= 2 }
    (above, below) = (max(above, -line.y), max(below, line.y))
  }

  above = above.round_up(lanes)
  starts = lines.map(line => u32(line.reach * pitch + above + line.y))
  Smears { words: List.filled((reach + 1) * pitch, u64(0)), starts, reach, above, below }
}

// Appends the result for the middle strip, in whole vectors.
pub inline fn Smears.apply(
  edit self,
  source: Neighborhood,
  edit output: List<u64>,
  combine: fn(u64, u64) -> u64,
) {
  claim has_appended(old output, output, source.height, source.middle.mask)

  for top in 0..source.height by band_rows {
    rows = min(source.height - top, band_rows)
    match @reach {
      1 => @smear<1>(source, top, rows, combine)
      2 => @smear<2>(source, top, rows, combine)
      4 => @smear<4>(source, top, rows, combine)
      8 => @smear<8>(source, top, rows, combine)
      16 => @smear<16>(source, top, rows, combine)
      else => @smear<max_reach>(source, top, rows, combine)
    }

    @gather(edit output, rows, source.middle.mask, combine)
  }
}

// Whether at least `count` words were appended, and none has a bit that's outside the mask.
pub spec fn has_appended(before: [u64], after: [u64], count: Int, mask: u64) -> Bool {
  before.is_prefix_of(after)
    and after.size >= before.size + count
    and every i in before.size..after.size { is_within(after[i], mask) }
}

// The reach is a constant because a constant shift of two words is one instruction.
simd fn Smears.smear<reach>(
  edit self,
  source: Neighborhood,
  top: Size,
  rows: Size,
  combine: fn(u64, u64) -> u64,
) {
  require rows <= band_rows

  edit words = @words[..(reach + 1) * pitch]
  start = max(top - @above, 0)
  size = min(top + rows + @below, source.height) - start
  margin = start - (top - @above)
  left_rows = source.left.rows(start, size)
  middle_rows = source.middle.rows(start, size)
  right_rows = source.right.rows(start, size)
  for y in 0..size by lanes {
    right_rows.words.prefetch(y + prefetch_distance)
    left = left_rows.vector_at(y, source.outside)
    middle = middle_rows.vector_at(y, source.outside)
    right = right_rows.vector_at(y, source.outside)
    var smears = [middle; reach + 1]
    for r in 1..=reach {
      smears[r] = vector_of(lane => {
        from_left = (left[lane] >> (word_bits - r)) | (middle[lane] <<% r)
        from_right = (middle[lane] >> r) | (right[lane] <<% (word_bits - r))
        combine(smears[r - 1][lane], combine(from_left, from_right))
      })
    }

    for r in 0..=reach { store(edit words, r * pitch + margin + y, smears[r]) }
  }

  // These rows are beyond the grid's top or bottom.
  if size == @above + rows + @below { return }
  for r in 0..=reach {
    edit smear = words.chunk(r, pitch)
    smear[..margin].fill(source.outside)
    smear[margin + size..@above + rows + @below].fill(source.outside)
  }
}

inline fn Strip.rows(self, start: Size, size: Size) -> Strip {
  Strip { words: @words[start..start + size + lanes - 1], mask: @mask }
}

inline fn Strip.vector_at(self, y: Size, outside: u64) -> Vector {
  words = load(@words, y)
  vector_of(lane => blend(outside, words[lane], @mask))
}

simd fn Smears.gather(
  self,
  edit output: List<u64>,
  rows: Size,
  mask: u64,
  combine: fn(u64, u64) -> u64,
) {
  claim has_appended(old output, output, rows, mask)

  in_tiles = rows - rows % tile_rows
  for y in 0..in_tiles by tile_rows { append(edit output, @tile<tile_rows>(y, mask, combine)) }

  for y in in_tiles..rows by lanes { append(edit output, @tile<lanes>(y, mask, combine)) }
}

// Returns n rows of the band's result, from row y on.
inline fn Smears.tile<n>(self, y: Size, mask: u64, combine: fn(u64, u64) -> u64) -> [u64; n] {
  claim every word in result { is_within(word, mask) }

  var tile = [u64(0); n]
  first = @words[y + @starts[0]..y + @starts[0] + n]
  for i in 0..n { tile[i] = first[i] }
  for start in @starts[1..] {
    smear = @words[y + start..y + start + n]
    for i in 0..n { tile[i] = combine(tile[i], smear[i]) }
  }

  for i in 0..n { tile[i] = masked(tile[i], mask) }
  tile
}
