// Cutting a smaller grid out of a larger one.

part of bitgrid

// Returns a grid of the rectangle's size with the bits that it covers. Any part of it that's
// outside this grid comes out clear, so this can also add a margin.
pub fn Grid.cropped(self, area: Rect) -> Grid {
  var piece = Grid.new(area.width, area.height)
  piece.copy_rect(self, area, Point { x: 0, y: 0 })
  piece
}

// Crops to the set bits. If there are none, the result is 0 by 0.
pub fn Grid.trimmed(self) -> Grid { @cropped(@bounding_box() else return Grid.new(0, 0)) }

// Returns the smallest rectangle that holds every set bit, or none if no bit is set.
pub simd fn Grid.bounding_box(self) -> Rect? {
  (first_word, last_word) = try occupied_ends(@words)
  top = first_word / @stride
  bottom = last_word / @stride

  // All the rows, laid over each other.
  var shadow = copy @row(top)
  for y in top + 1..=bottom {
    row = @row(y)
    for i, edit word in shadow { word |= row[i] }
  }

  (first, last) = occupied_ends(shadow) else panic("the top row has a set bit")
  left = first_column(first, shadow[first])
  right = last_column(last, shadow[last])
  Rect { x: left, y: top, width: right - left + 1, height: bottom - top + 1 }
}

// Returns the indexes of the first and last words that have a set bit.
inline fn occupied_ends(row: [u64]) -> (Int, Int)? {
  (try row.find_where(word => word != 0), try row.find_last_where(word => word != 0))
}
