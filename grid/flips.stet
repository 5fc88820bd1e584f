// Mirror images of a grid.

part of bitgrid

// Swaps left and right.
pub simd fn Grid.flip_horizontal(edit self) {
  if @has_no_bits() { return }

  for left in 0..@strips.ceil_div(2) { @swap_reversed(left, @strips - 1 - left) }

  // That brought each row's padding to its front, so the rows now move left by as much.
  padding = (-@width).floor_mod(word_bits)
  if padding == 0 { return }
  (height, last) = (@height, (@strips - 1) * @height)
  edit words = @words[..last + height + spare_words]
  if last > 0 {
    each_vector(last, repeated(true), (at, masks) => {
      (left, right) = (load(words, at), load(words, at + height))
      store_masked(
        edit words,
        at,
        vector_of(lane => straddle(left[lane], right[lane], padding)),
        masks,
      )
    })
  }

  for edit word in words[last..last + height] { word >>= padding }
}

// Swaps two strips, which may be the same one, and reverses the bits of each of their words.
inline fn Grid.swap_reversed(edit self, left: Size, right: Size) {
  require left <= right < @strips, @height > 0

  (height, gap) = (@height, (right - left) * @height)
  edit words = @words_from(left, 0, gap + height)
  each_vector(height, repeated(true), (y, masks) => {
    (from_left, from_right) = (load(words, y), load(words, gap + y))
    store_masked(edit words, y, vector_of(lane => from_right[lane].reverse_bits()), masks)
    store_masked(edit words, gap + y, vector_of(lane => from_left[lane].reverse_bits()), masks)
  })
}

// Swaps top and bottom.
pub simd fn Grid.flip_vertical(edit self) {
  if @height < 2 { return }
  for strip in 0..@strips { @strip(strip).reverse() }
}
