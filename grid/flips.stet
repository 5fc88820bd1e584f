// Mirror images of a grid.

part of bitgrid

// Swaps left and right.
pub simd fn Grid.flip_horizontal(edit self) {
  if @words.is_empty() { return }

  // Reversing a row's words brings its padding to the front, so the row then moves left by as much.
  // The spare word at the end of `reversed` stays clear, and supplies the new padding.
  padding = (-@width).floor_mod(word_bits)
  var reversed = List.filled(@stride + 1, u64(0))
  for y in 0..@height {
    edit row = @row(y)
    for i in 0..row.size { reversed[i] = row[row.size - 1 - i].reverse_bits() }
    for i in 0..row.size { row[i] = straddle(reversed[i], reversed[i + 1], padding) }
  }
}

// Swaps top and bottom.
pub simd fn Grid.flip_vertical(edit self) {
  if @words.is_empty() { return }
  for y in 0..@height / 2 {
    upper = y * @stride
    lower = (@height - 1 - y) * @stride
    @words.edit_split(lower, (edit before, edit after) => {
      for i, edit word in before[upper..upper + @stride] { swap(edit word, edit after[i]) }
    })
  }
}
