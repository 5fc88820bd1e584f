// Transposition, in square blocks of 64 words.

part of bitgrid

// Returns a grid whose rows are this one's columns, so that the bit at (x, y) goes to (y, x).
pub simd fn Grid.transposed(self) -> Grid {
  claim never panics
  claim result.width == @height and result.height == @width
  claim every x in 0..@width, y in 0..@height { result.is_set(y, x) == @is_set(x, y) }

  var draft = Draft.new(@height, @width)
  for band in 0..draft.strips() {
    invariant draft.words.size == band * @width
    invariant every x in 0..@width, y in 0..band * word_bits { draft.is_set(y, x) == @is_set(x, y) }

    @append_columns(band * word_bits, edit draft.words)
    draft.end_strip(band)
  }

  draft.finish()
}

// Appends a word for each column of the 64 rows from `top` on, in whole vectors.
inline fn Grid.append_columns(self, top: Size, edit words: List<u64>) {
  require top < @height
  claim (old words).is_prefix_of(words) and words.size >= old words.size + @width
  claim every x in 0..@width, y in 0..word_bits {
    bit_at(words[old words.size + x], y) == @is_set(x, top + y)
  }

  for strip in 0..@strips {
    spec done = min(strip * word_bits, @width)

    invariant (old words).is_prefix_of(words)
      and done <= words.size - old words.size <= strip * word_bits
    invariant every x in 0..done, y in 0..word_bits {
      bit_at(words[old words.size + x], y) == @is_set(x, top + y)
    }

    var block = @block(strip, top)
    transpose_block(edit block)
    append_block(edit words, block, @width - strip * word_bits)
  }
}

// Appends the vectors that hold a block's first `count` rows.
inline fn append_block(edit words: List<u64>, block: Block, count: Int) {
  claim (old words).is_prefix_of(words)
    and min(count, word_bits) <= words.size - old words.size <= word_bits
  claim every i in old words.size..words.size { words[i] == row_of(block, i - old words.size) }

  if count >= word_bits {
    var rows = [u64(0); word_bits]
    for i in 0..block.size { store(edit rows, i * lanes, block[i]) }
    append(edit words, rows)
  } else {
    for i in 0..block.size {
      if i * lanes < count { append(edit words, block[i]) }
    }
  }
}

// The rows past the grid's last are clear, and become the result's padding.
inline fn Grid.block(self, strip: Size, top: Size) -> Block {
  proved require strip < @strips, top < @height
  claim every y in 0..word_bits {
    row_of(result, y)
      == if top + y < @height { stored_word(@words, @height, strip, top + y) } else { 0 }
  }

  rows = min(@height - top, word_bits)
  words = @words_from(strip, top, rows)

  // Blocks are read a strip apart, which is too far for the processor to foresee.
  for y in 0..word_bits by lanes { words.prefetch(4 * @height + y) }

  var block: Block = [[0; lanes]; word_bits / lanes]
  if rows == word_bits {
    for i in 0..block.size { block[i] = load(words, i * lanes) }
  } else {
    for i in 0..block.size {
      if i * lanes < rows { block[i] = load_first(words, i * lanes, rows - i * lanes) }
    }
  }

  block
}
