// Cutting a smaller grid out of a larger one.

part of bitgrid

// Returns a grid of the rectangle's size with the bits that it covers. Any part of it that's
// outside this grid comes out clear, so this can also add a margin.
pub fn Grid.cropped(self, area: Rect) -> Grid {
  var piece = Grid.new(area.width, area.height)
  piece.copy_rect(self, area, Point { x: 0, y: 0 })
  piece
}

// Crops to the set bits. If there are none, the result is 0 by 0.
pub fn Grid.trimmed(self) -> Grid { @cropped(@bounding_box() else return Grid.new(0, 0)) }

// Returns the smallest rectangle that holds every set bit, or none if no bit is set.
pub simd fn Grid.bounding_box(self) -> Rect? {
  (first_word, last_word) = try occupied_ends(@words)
  (first, last) = (first_word / @height, last_word / @height)
  var top = @height, bottom = 0
  for strip in first..=last {
    (highest, lowest) = occupied_ends(@strip(strip)) else continue
    (top, bottom) = (min(top, highest), max(bottom, lowest))
  }

  left = first_column(first, shadow_of(@strip(first)))
  right = last_column(last, shadow_of(@strip(last)))
  Rect { x: left, y: top, width: right - left + 1, height: bottom - top + 1 }
}

// Returns the indexes of the first and last words that have a set bit.
inline fn occupied_ends(words: [u64]) -> (Int, Int)? {
  (try words.find_where(word => word != 0), try words.find_last_where(word => word != 0))
}

inline fn shadow_of(words: [u64]) -> u64 {
  var union = u64(0)
  for word in words { union |= word }
  union
}
