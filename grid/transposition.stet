// Transposition, in square blocks of 64 words.

part of bitgrid

// 64 rows of a strip.
type Block = [Vector; word_bits / lanes]

// Returns a grid whose rows are this one's columns, so that the bit at (x, y) goes to (y, x).
pub simd fn Grid.transposed(self) -> Grid {
  var draft = Draft.new(@height, @width)
  for band in 0..draft.strips() {
    @append_columns(band * word_bits, edit draft.words)
    draft.end_strip(band)
  }

  draft.finish()
}

// Appends a word for each column of the 64 rows from `top` on, in whole vectors.
inline fn Grid.append_columns(self, top: Size, edit words: List<u64>) {
  require top < @height

  for strip in 0..@strips {
    var block = @block(strip, top)
    transpose_block(edit block)
    append_block(edit words, block, @width - strip * word_bits)
  }
}

// Appends the vectors that hold a block's first `count` rows.
inline fn append_block(edit words: List<u64>, block: Block, count: Int) {
  if count >= word_bits {
    var rows = [u64(0); word_bits]
    for i in 0..block.size { store(edit rows, i * lanes, block[i]) }
    append(edit words, rows)
  } else {
    for i in 0..block.size {
      if i * lanes < count { append(edit words, block[i]) }
    }
  }
}

// The rows past the grid's last are clear, and become the result's padding.
inline fn Grid.block(self, strip: Size, top: Size) -> Block {
  rows = min(@height - top, word_bits)
  words = @words_from(strip, top, rows)

  // Blocks are read a strip apart, which is too far for the processor to foresee.
  for y in 0..word_bits by lanes { words.prefetch(4 * @height + y) }

  var block: Block = [[0; lanes]; word_bits / lanes]
  if rows == word_bits {
    for i in 0..block.size { block[i] = load(words, i * lanes) }
  } else {
    for i in 0..block.size {
      if i * lanes < rows { block[i] = load_first(words, i * lanes, rows - i * lanes) }
    }
  }

  block
}

inline fn transpose_block(edit block: Block) {
  swap_between_vectors<32>(edit block, 0x0000_0000_ffff_ffff)
  swap_between_vectors<16>(edit block, 0x0000_ffff_0000_ffff)
  swap_between_vectors<8>(edit block, 0x00ff_00ff_00ff_00ff)
  swap_between_lanes<4>(edit block, 0x0f0f_0f0f_0f0f_0f0f)
  swap_between_lanes<2>(edit block, 0x3333_3333_3333_3333)
  swap_between_lanes<1>(edit block, 0x5555_5555_5555_5555)
}

// Cuts the block into squares of 2n bits a side, and swaps the top right and bottom left quarters
// of each. `left_halves` has the columns of the squares' left halves.
inline fn swap_between_vectors<n>(edit block: Block, left_halves: u64) {
  for i in 0..block.size {
    if (i * lanes) & n == 0 {
      below = i | (n / lanes)
      (upper, lower) = (block[i], block[below])
      block[i] = vector_of(lane => blend(lower[lane] <<% n, upper[lane], left_halves))
      block[below] = vector_of(lane => blend(lower[lane], upper[lane] >> n, left_halves))
    }
  }
}

// The same, for squares whose rows are all in one vector.
inline fn swap_between_lanes<n>(edit block: Block, left_halves: u64) {
  kept = vector_of(lane => if lane & n == 0 { left_halves } else { ~left_halves })
  for i in 0..block.size {
    rows = block[i]
    partners = vector_of(lane => rows[lane ^ n])
    block[i] = vector_of(lane => {
      moved = partners[lane].rotate_left(if lane & n == 0 { n } else { word_bits - n })
      blend(moved, rows[lane], kept[lane])
    })
  }
}
