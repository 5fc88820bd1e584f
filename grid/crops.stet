// Cutting a smaller grid out of a larger one.

part of bitgrid

// Returns a grid of the rectangle's size with the bits that it covers. Any part of it that's
// outside this grid comes out clear, so this can also add a margin.
pub fn Grid.cropped(self, area: Rect) -> Grid {
  if @encloses(area) { return @piece(area) }
  var piece = Grid.new(area.width, area.height)
  piece.copy_rect(self, area, Point { x: 0, y: 0 })
  piece
}

simd fn Grid.piece(self, area: Rect) -> Grid {
  require @encloses(area)

  start = area.x % word_bits
  Grid.by_strips(area.width, area.height, (strip, edit words) => {
    x = area.x + strip * word_bits
    last_bit = min(area.x + area.width - x, word_bits) - 1
    left_rows = @words_from(x / word_bits, area.y, area.height)
    right_rows = @words_from((x + last_bit) / word_bits, area.y, area.height)
    mask = mask_through(last_bit)
    for y in 0..area.height by lanes {
      right_rows.prefetch(y + prefetch_distance)
      (left, right) = (load(left_rows, y), load(right_rows, y))
      append(edit words, vector_of(lane => straddle(left[lane], right[lane], start) & mask))
    }
  })
}

// Crops to the set bits. If there are none, the result is 0 by 0.
pub fn Grid.trimmed(self) -> Grid { @cropped(@bounding_box() else return Grid.new(0, 0)) }

// Returns the smallest rectangle that holds every set bit, or none if no bit is set.
pub simd fn Grid.bounding_box(self) -> Rect? {
  first = (try first_set_word(@words, @strips * @height)) / @height
  last = (try last_set_word(@words, @strips * @height)) / @height

  // Each strip is only searched above and below the rows that are in the box so far.
  var top = @height, end = 0
  for strip in first..=last {
    if first_set_word(@words_from(strip, 0, top), top) is some(y) { top = y }
    below = @height - end
    if last_set_word(@words_from(strip, end, below), below) is some(y) { end += y + 1 }
    if end - top == @height { break }
  }

  left = first_column(first, shadow_of(@strip(first)))
  right = last_column(last, shadow_of(@strip(last)))
  Rect { x: left, y: top, width: right - left + 1, height: end - top }
}

// Returns all the words, laid over each other.
inline fn shadow_of(words: [u64]) -> u64 {
  var union = u64(0)
  for word in words { union |= word }
  union
}
