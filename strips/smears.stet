// Growing and shrinking a strip by a pattern whose rows are each one run, centered on its origin.
//
// A word's smear of reach r combines each of its bits with the r bits on either side. A band of the
// strip is smeared to every reach, and each row of the pattern then picks one of those smears.
//
// `value` is the bit that spreads, which is true to grow and false to shrink.

part proofs/smears

import ./vectors { Vector, append, lanes, load, prefetch_distance, store, vector_of }
import ./words { bit_at, blend, is_within, masked, word_bits }

// How far such a pattern may go from its origin, in any direction.
pub const max_reach = 32

type Reach = Int where 0 <= it <= max_reach

// A band's smears stay in the processor's nearest cache, unless the pattern is large.
const band_rows = 256

// The words between one smear of a band and the next.
const pitch = max_reach + band_rows + max_reach + lanes

// The rows of the result that are kept in registers while the pattern's lines are applied.
const tile_rows = 64

// A row of a pattern, which is y rows below its origin.
pub data Line { y: Int where -max_reach <= it <= max_reach, reach: Reach }

// The words of a strip, with spare ones after them, and which of their bits are in the grid.
pub data Strip { words: [u64], mask: u64 }

// A strip and those on either side of it. `outside` has the bits that are beyond the grid's edge.
pub data Neighborhood { left: Strip, middle: Strip, right: Strip, height: Size, outside: u64 }

// `words` has a smear for each reach, which starts `above` rows over the band. `starts` has the
// index that each line of the pattern reads for the band's first row.
pub type Smears { words: List<u64>, starts: List<u32>, reach: Reach, above: Reach, below: Reach }
  where starts.size > 0
  claim every start in @starts { start / pitch <= @reach and start % pitch <= @above + @below }

pub fn Smears.new(lines: [Line]) -> Smears {
  claim result.is_for(lines)

  var reach = 1, above = 0, below = 0
  for i, line in lines {
    invariant every done in lines[..i] { done.reach <= reach and -above <= done.y <= below }

    while reach < line.reach { reach *= 2 }
    (above, below) = (max(above, -line.y), max(below, line.y))
  }

  above = above.round_up(lanes)
  starts = lines.map(line => u32(line.reach * pitch + above + line.y))
  Smears { words: List.filled((reach + 1) * pitch, u64(0)), starts, reach, above, below }
}

// Appends the result for the middle strip, in whole vectors.
pub inline fn Smears.apply(edit self, source: Neighborhood, edit output: List<u64>, value: Bool) {
  claim has_appended(old output, output, source.height, source.middle.mask)
  claim @starts == old @starts and @above == old @above
  claim every y in 0..source.height { @is_result(output[old output.size + y], source, y, value) }

  // The loops are compiled once for each closure, so they never have to test `value`.
  if value {
    @apply_with(source, edit output, (a, b) => a | b)
  } else {
    @apply_with(source, edit output, (a, b) => a & b)
  }
}

inline fn Smears.apply_with(
  edit self,
  source: Neighborhood,
  edit output: List<u64>,
  combine: pure fn(u64, u64) -> u64,
) {
  spec value = combine(0, 1) == 1

  claim has_appended(old output, output, source.height, source.middle.mask)
  claim @starts == old @starts and @above == old @above
  claim every y in 0..source.height { @is_result(output[old output.size + y], source, y, value) }

  for top in 0..source.height by band_rows {
    invariant top % band_rows == 0
      and (top >= source.height or output.size == old output.size + top)

    // The bands above this one are finished.
    invariant every y in 0..min(top, source.height) {
      (old self).is_result(output[old output.size + y], source, y, value)
    }

    rows = min(source.height - top, band_rows)
    match @reach {
      1 => @smear<1>(source, top, rows, combine)
      2 => @smear<2>(source, top, rows, combine)
      4 => @smear<4>(source, top, rows, combine)
      8 => @smear<8>(source, top, rows, combine)
      16 => @smear<16>(source, top, rows, combine)
      else => @smear<max_reach>(source, top, rows, combine)
    }

    @gather(edit output, rows, source.middle.mask, combine)
    prove every y in top..top + rows {
      @is_result(output[old output.size + y], source, y, value)
    } by {
      picks_add_up(self, source, top, rows, y - top, @starts.size, value)
    }
  }
}

// Whether at least `count` words were appended, and none has a bit that's outside the mask.
pub spec fn has_appended(before: [u64], after: [u64], count: Int, mask: u64) -> Bool {
  before.is_prefix_of(after)
    and after.size >= before.size + count
    and every i in before.size..after.size { is_within(after[i], mask) }
}

// The reach is a constant because a constant shift of two words is one instruction.
simd fn Smears.smear<reach>(
  edit self,
  source: Neighborhood,
  top: Size,
  rows: Size,
  combine: pure fn(u64, u64) -> u64,
) {
  spec value = combine(0, 1) == 1

  require rows <= band_rows
  proved require top < source.height
  claim @words.size >= (reach + 1) * pitch
  claim source.has_smears(@words, reach, top - @above, 0, @above + rows + @below, value)

  edit words = @words[..(reach + 1) * pitch]
  start = max(top - @above, 0)
  size = min(top + rows + @below, source.height) - start
  margin = start - (top - @above)
  left_rows = source.left.rows(start, size)
  middle_rows = source.middle.rows(start, size)
  right_rows = source.right.rows(start, size)
  for y in 0..size by lanes {
    invariant source.has_smears(words, reach, start - margin, margin, margin + min(y, size), value)

    right_rows.words.prefetch(y + prefetch_distance)
    left = left_rows.vector_at(y, source.outside)
    middle = middle_rows.vector_at(y, source.outside)
    right = right_rows.vector_at(y, source.outside)
    store_smears(edit words, margin + y, smears_of<reach>(left, middle, right, combine))
  }

  // These rows are beyond the grid's top or bottom.
  end = @above + rows + @below
  if size == end { return }
  for r in 0..reach + 1 {
    invariant source.has_smears(words, reach, start - margin, margin, margin + size, value)
    invariant source.has_smears(words, r - 1, start - margin, 0, end, value)

    edit smear = words.chunk(r, pitch)
    smear[..margin].fill(source.outside)
    smear[margin + size..end].fill(source.outside)
  }
}

// Returns the middle vector's smear of each reach.
inline fn smears_of<reach>(
  left: Vector,
  middle: Vector,
  right: Vector,
  combine: pure fn(u64, u64) -> u64,
) -> [Vector; reach + 1] {
  spec value = combine(0, 1) == 1

  claim every r in 0..=reach, lane in 0..lanes {
    result[r][lane] == smeared_word(left[lane], middle[lane], right[lane], r, value)
  }

  var smears = [middle; reach + 1]
  for r in 1..=reach {
    smears[r] = vector_of(lane => {
      from_left = (left[lane] >> (word_bits - r)) | (middle[lane] <<% r)
      from_right = (middle[lane] >> r) | (right[lane] <<% (word_bits - r))
      combine(smears[r - 1][lane], combine(from_left, from_right))
    })
  }

  smears
}

// Writes eight rows of each smear, from index `at` in it.
inline fn store_smears<n>(edit words: [u64], at: Size, smears: [Vector; n]) {
  proved require at + lanes <= pitch, words.size == n * pitch
  claim every i in 0..words.size {
    words[i]
      == if at <= i % pitch < at + lanes {
        smears[i / pitch][i % pitch - at]
      } else {
        (old words)[i]
      }
  }

  for r in 0..n {
    invariant every i in 0..words.size {
      words[i]
        == if i / pitch < r and at <= i % pitch < at + lanes {
          smears[i / pitch][i % pitch - at]
        } else {
          (old words)[i]
        }
    }

    store(edit words, r * pitch + at, smears[r])
  }
}

inline fn Strip.rows(self, start: Size, size: Size) -> Strip {
  Strip { words: @words[start..start + size + lanes - 1], mask: @mask }
}

inline fn Strip.vector_at(self, y: Size, outside: u64) -> Vector {
  claim every lane in 0..lanes { result[lane] == @word(y + lane, outside) }

  words = load(@words, y)
  vector_of(lane => blend(outside, words[lane], @mask))
}

simd fn Smears.gather(
  self,
  edit output: List<u64>,
  rows: Size,
  mask: u64,
  combine: pure fn(u64, u64) -> u64,
) {
  spec value = combine(0, 1) == 1

  claim has_appended(old output, output, rows, mask)
  claim rows % lanes != 0 or output.size == old output.size + rows
  claim every y in 0..rows { @is_picked(output[old output.size + y], y, mask, value) }

  in_tiles = rows - rows % tile_rows
  for y in 0..in_tiles by tile_rows {
    invariant has_appended(old output, output, y, mask)
      and output.size == old output.size + y
      and y % tile_rows == 0
    invariant every row in 0..y { @is_picked(output[old output.size + row], row, mask, value) }

    append(edit output, @tile<tile_rows>(y, mask, combine))
  }

  for y in in_tiles..rows by lanes {
    invariant has_appended(old output, output, y, mask)
      and output.size == old output.size + y
      and y % lanes == 0
    invariant every row in 0..y { @is_picked(output[old output.size + row], row, mask, value) }

    append(edit output, @tile<lanes>(y, mask, combine))
  }
}

// Returns n rows of the band's result, from row y on.
inline fn Smears.tile<n>(self, y: Size, mask: u64, combine: pure fn(u64, u64) -> u64) -> [u64; n] {
  spec value = combine(0, 1) == 1

  claim every word in result { is_within(word, mask) }
  claim every i in 0..n {
    result[i] == masked(@picked(y + i, @starts.size, value), mask)
  }

  var tile = [u64(0); n]
  first = @words[y + @starts[0]..y + @starts[0] + n]
  for i in 0..n { tile[i] = first[i] }
  for done, start in @starts[1..] {
    invariant every i in 0..n { tile[i] == @picked(y + i, done + 1, value) }

    smear = @words[y + start..y + start + n]
    for i in 0..n { tile[i] = combine(tile[i], smear[i]) }
  }

  for i in 0..n { tile[i] = masked(tile[i], mask) }
  tile
}
