// Mirror images of a grid.

part of bitgrid

// Swaps left and right.
pub simd fn Grid.flip_horizontal(edit self) {
  claim never panics
  claim every x in 0..@width, y in 0..@height {
    @is_set(x, y) == (old self).is_set(@width - 1 - x, y)
  }

  if not @has_no_bits() { mirror_rows(edit @words, @width, @height) }
}

// Swaps top and bottom.
pub simd fn Grid.flip_vertical(edit self) {
  claim never panics
  claim every x in 0..@width, y in 0..@height {
    @is_set(x, y) == (old self).is_set(x, @height - 1 - y)
  }

  if @height > 1 { mirror_columns(edit @words, @strips, @height) }
}
