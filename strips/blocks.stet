// Transposing a square of 64 bits a side, in registers.

import ./vectors { Vector, lanes, row_of, vector_of }
import ./words { Bit, bit_at, blend, word_bits }

// 64 rows of a strip.
pub type Block = [Vector; word_bits / lanes]

pub inline fn transpose_block(edit block: Block) {
  claim every x in 0..64, y in 0..64 { bit_of(block, x, y) == bit_of(old block, y, x) }

  spec start = block
  swap_between_vectors<32>(edit block)
  spec after_32 = block
  swap_between_vectors<16>(edit block)
  spec after_16 = block
  swap_between_vectors<8>(edit block)
  spec after_8 = block
  swap_between_lanes<4>(edit block)
  spec after_4 = block
  swap_between_lanes<2>(edit block)
  spec after_2 = block
  swap_between_lanes<1>(edit block)

  // Each swap trades one more binary digit of x and y.
  proof {
    trades_add_up(start, after_32, after_16, 0b100000, 16)
    trades_add_up(start, after_16, after_8, 0b110000, 8)
    trades_add_up(start, after_8, after_4, 0b111000, 4)
    trades_add_up(start, after_4, after_2, 0b111100, 2)
    trades_add_up(start, after_2, block, 0b111110, 1)
  }
}

spec fn bit_of(block: Block, x: Int, y: Int) -> Bool { 0 <= x < 64 and bit_at(row_of(block, y), x) }

// Cuts the block into squares of 2n bits a side, and swaps the top right and bottom left quarters
// of each.
inline fn swap_between_vectors<n>(edit block: Block) {
  claim has_traded(old block, block, n)

  for i in 0..block.size {
    if (i * lanes) & n == 0 {
      below = i | (n / lanes)
      (upper, lower) = (block[i], block[below])
      block[i] = vector_of(lane => blend(lower[lane] <<% n, upper[lane], left_halves(n)))
      block[below] = vector_of(lane => blend(lower[lane], upper[lane] >> n, left_halves(n)))
    }
  }
}

// The same, for squares whose rows are all in one vector.
inline fn swap_between_lanes<n>(edit block: Block) {
  claim has_traded(old block, block, n)

  kept = vector_of(lane => if lane & n == 0 { left_halves(n) } else { ~left_halves(n) })
  for i in 0..block.size {
    rows = block[i]
    partners = vector_of(lane => rows[lane ^ n])
    block[i] = vector_of(lane => {
      moved = partners[lane].rotate_left(if lane & n == 0 { n } else { word_bits - n })
      blend(moved, rows[lane], kept[lane])
    })
  }
}

// Returns the columns of the left halves of squares that are 2n bits a side.
inline fn left_halves(n: Int) -> u64 {
  match n {
    32 => 0x0000_0000_ffff_ffff
    16 => 0x0000_ffff_0000_ffff
    8 => 0x00ff_00ff_00ff_00ff
    4 => 0x0f0f_0f0f_0f0f_0f0f
    2 => 0x3333_3333_3333_3333
    else => 0x5555_5555_5555_5555
  }
}

// Whether each bit has moved to where its x and y have traded these binary digits. A transposition
// trades all six.
spec fn has_traded(before: Block, after: Block, digits: Bit) -> Bool {
  every x in 0..64, y in 0..64 {
    bit_of(after, x, y) == bit_of(before, with_digits(x, y, digits), with_digits(y, x, digits))
  }
}

spec fn with_digits(number: Bit, other: Bit, digits: Bit) -> Bit {
  opaque

  claim if digits == 0 { result == number }
  claim if digits == 63 { result == other }

  number ^ ((number ^ other) & digits)
}

proof fn trades_add_up(start: Block, before: Block, after: Block, first: Bit, second: Bit) {
  require has_traded(start, before, first), has_traded(before, after, second)
  claim has_traded(start, after, first ^ second)

  prove every x in 0..64, y in 0..64 {
    with_digits(with_digits(x, y, second), with_digits(y, x, second), first)
      == with_digits(x, y, first ^ second)
  } by {
    digits_add_up(x, y, first, second)
  }
}

// This is a lemma of its own so that its search doesn't meet the facts about blocks.
proof fn digits_add_up(x: Bit, y: Bit, first: Bit, second: Bit) {
  claim with_digits(with_digits(x, y, second), with_digits(y, x, second), first)
    == with_digits(x, y, first ^ second) by bits
}
