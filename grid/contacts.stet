// Overlap tests. In each, the other grid is laid over this one with its top left corner on `at`.

part of bitgrid

// Whether a set bit of one grid lies on a set bit of the other. Being side by side isn't enough.
pub fn Grid.touches(self, other: Grid, at: Point) -> Bool { @first_contact(other, at) is not none }

// Returns the leftmost position in the top row where the two touch, in this grid's coordinates.
pub simd fn Grid.first_contact(self, other: Grid, at: Point) -> Point? {
  columns = try clip_transfer(0, at.x, other.width, other.width, @width)
  rows = try clip_transfer(0, at.y, other.height, other.height, @height)
  alignment = Alignment.of(columns)
  var first: Point? = none, height = rows.to.size()
  for strip in alignment.span.first..=alignment.span.last {
    (left, right) = alignment.sources(strip)
    for i, word in @strip(strip)[rows.to.start..rows.to.start + height] {
      y = rows.from + i
      bits = straddle(other.strip(left)[y], other.strip(right)[y], alignment.shift)
      common = bits & word & alignment.span.mask(strip)
      if common == 0 { continue }

      // A contact that's further right only comes first if it's higher.
      first = Point { x: first_column(strip, common), y: rows.to.start + i }
      height = i
      break
    }
  }

  first
}
