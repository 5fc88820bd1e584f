// Mirror images of a grid.

part of bitgrid

// Swaps left and right.
pub simd fn Grid.flip_horizontal(edit self) {
  if @has_no_bits() { return }

  for left in 0..@strips / 2 {
    @words.edit_split((@strips - 1 - left) * @height, (edit before, edit after) => {
      for y, edit word in before.chunk(left, @height) {
        (word, after[y]) = (after[y].reverse_bits(), word.reverse_bits())
      }
    })
  }

  if @strips % 2 == 1 {
    for edit word in @strip(@strips / 2) { word = word.reverse_bits() }
  }

  // That brought each row's padding to its front, so the rows now move left by as much.
  padding = (-@width).floor_mod(word_bits)
  for i in 0..(@strips - 1) * @height {
    @words[i] = straddle(@words[i], @words[i + @height], padding)
  }

  for edit word in @strip(@strips - 1) { word >>= padding }
}

// Swaps top and bottom.
pub simd fn Grid.flip_vertical(edit self) {
  if @height < 2 { return }
  for strip in 0..@strips { @strip(strip).reverse() }
}
