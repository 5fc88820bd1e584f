// Overlap tests. In each, the other grid is laid over this one with its top left corner on `at`.

part of bitgrid

// Whether a set bit of one grid lies on a set bit of the other. Being side by side isn't enough.
pub fn Grid.touches(self, other: Grid, at: Point) -> Bool { @first_contact(other, at) is not none }

// Returns the leftmost position in the top row where the two touch, in this grid's coordinates.
pub simd fn Grid.first_contact(self, other: Grid, at: Point) -> Point? {
  columns = try clip_transfer(0, at.x, other.width, other.width, @width)
  rows = try clip_transfer(0, at.y, other.height, other.height, @height)
  alignment = Alignment.of(columns)
  for i in 0..rows.to.size() {
    y = rows.to.start + i
    if alignment.first_common(other.row(rows.from + i), @row(y)) is some(x) {
      return Point { x, y }
    }
  }

  none
}
