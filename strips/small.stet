// Copies of a rectangle of n vectors, such as a glyph, whose time would otherwise go mostly on
// setting up loops. Each row fits in a word, which is rotated to its place in one strip or two.

import ../geometry { Rect }
import ../operations { Op, WordOp }
import ./layout { has_strip, stored_bit, stored_word }
import ./stretch { combine_vector, combined, combines_bits }
import ./vectors { Vector, first_lanes, lanes, load, row_of, vector_of }
import ./words { Bit, bit_at, blend, mask_from, mask_through, rotation_moves_bit, word_bits }

// Reads rows that have the bits `in_left` of the words at `left`, and the rest of those at `right`.
// Each is rotated left by `distance`.
pub inline fn rotated_rows<n>(
  words: [u64],
  left: Size,
  right: Size,
  in_left: u64,
  distance: Int,
) -> [Vector; n] {
  require max(left, right) + n * lanes <= words.size
  claim every y in 0..n * lanes {
    row_of(result, y) == rotated_row(words[left + y], words[right + y], in_left, distance)
  }

  var rows = [[u64(0); lanes]; n]
  for i in 0..n {
    invariant every y in 0..i * lanes {
      row_of(rows, y) == rotated_row(words[left + y], words[right + y], in_left, distance)
    }

    (lefts, rights) = (load(words, left + i * lanes), load(words, right + i * lanes))
    rows[i] = vector_of(lane => rotated_row(lefts[lane], rights[lane], in_left, distance))
  }

  rows
}

pub inline fn rotated_row(left: u64, right: u64, in_left: u64, distance: Int) -> u64 {
  blend(right, left, in_left).rotate_left(distance)
}

pub proof fn rotated_row_has_bit(
  left: u64,
  right: u64,
  start: Bit,
  distance: Int,
  from: Bit,
  to: Bit,
) {
  require Int.min_value() <= distance <= Int.max_value()
  require (from + distance).floor_mod(word_bits) == to
  claim bit_at(rotated_row(left, right, mask_from(start), distance), to)
    == bit_at(if from >= start { left } else { right }, from)

  rotation_moves_bit(blend(right, left, mask_from(start)), distance, from, to)
}

// Combines rotated rows into a rectangle, whose first word is at index `at`.
pub inline fn combine_rows<n>(
  edit words: [u64],
  height: Size,
  at: Size,
  area: Rect,
  bits: [Vector; n],
  op: Op,
) {
  require 0 < area.width <= word_bits, (n - 1) * lanes < area.height <= n * lanes
  require area.x >= 0, has_strip(words, height, (area.x + area.width - 1) / word_bits)
  require 0 <= area.y <= height - area.height, at == area.x / word_bits * height + area.y
  claim never panics
  claim every x: Size, y: Size {
    if y < height {
      has_combined_bit(old words, words, height, area, bits, op, x, y)
    }
  }

  spec strip = area.x / word_bits

  start = area.x % word_bits
  row = mask_through(area.width - 1)
  combine_vectors(edit words, at, bits, area.height, row <<% start, op)
  spec between = words
  if start + area.width > word_bits {
    combine_vectors(edit words, at + height, bits, area.height, row >> (word_bits - start), op)
  }

  prove every x: Size, y: Size {
    if y < height {
      has_combined_bit(old words, words, height, area, bits, op, x, y)
    }
  } by {
    combines_one_strip(
      old words,
      between,
      height,
      strip,
      area.y,
      bits,
      area.height,
      row <<% start,
      op,
      x,
      y,
    )
    if start + area.width > word_bits {
      combines_one_strip(
        between,
        words,
        height,
        strip + 1,
        area.y,
        bits,
        area.height,
        row >> (word_bits - start),
        op,
        x,
        y,
      )
    }
  }
}

pub spec fn has_combined_bit(
  before: [u64],
  after: [u64],
  height: Int,
  area: Rect,
  bits: [Vector],
  op: Op,
  x: Size,
  y: Int,
) -> Bool {
  was_set = stored_bit(before, height, x, y)
  bit = bit_at(row_of(bits, y - area.y), x % word_bits)
  stored_bit(after, height, x, y) == if area.has(x, y) { op.apply(bit, was_set) } else { was_set }
}

// Combines the first `size` words of `bits` into those from `at` on, where the mask is set.
inline fn combine_vectors<n>(
  edit words: [u64],
  at: Int,
  bits: [Vector; n],
  size: Size,
  mask: u64,
  op: Op,
) {
  require (n - 1) * lanes < size <= n * lanes, 0 <= at <= words.size - n * lanes
  claim has_combined(old words, words, at, bits, size, mask, op)

  word_op = WordOp.of(op)
  for i in 0..n {
    invariant has_combined(old words, words, at, bits, min(size, i * lanes), mask, op)

    masks = if i < n - 1 { [mask; lanes] } else { first_lanes(size - i * lanes, mask) }
    combine_vector(edit words, at + i * lanes, bits[i], masks, word_op)
  }
}

spec fn has_combined(
  before: [u64],
  after: [u64],
  at: Int,
  bits: [Vector],
  size: Int,
  mask: u64,
  op: Op,
) -> Bool {
  after.size == before.size and every i in 0..after.size {
    after[i]
      == if at <= i < at + size {
        combined(before[i], row_of(bits, i - at), mask, WordOp.of(op))
      } else {
        before[i]
      }
  }
}

// What `combine_vectors` does to the bit at (x, y), if it starts at row `top` of a strip.
proof fn combines_one_strip(
  before: [u64],
  after: [u64],
  height: Size,
  strip: Size,
  top: Size,
  bits: [Vector],
  size: Size,
  mask: u64,
  op: Op,
  x: Size,
  y: Size,
) {
  spec was_set = stored_bit(before, height, x, y)
  spec is_written = x / word_bits == strip and top <= y < top + size and bit_at(mask, x % word_bits)

  require has_combined(before, after, strip * height + top, bits, size, mask, op)
  require y < height, top + size <= height, (strip + 1) * height <= before.size

  claim stored_bit(after, height, x, y)
    == if is_written {
      op.apply(bit_at(row_of(bits, y - top), x % word_bits), was_set)
    } else {
      was_set
    }

  word = stored_word(before, height, x / word_bits, y)
  combines_bits(word, row_of(bits, y - top), mask, op, x % word_bits)
}
