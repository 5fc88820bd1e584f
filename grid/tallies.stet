// Adding up a region's pieces, in whatever order a flood finds them.

part of bitgrid

// The box's top row is that of the first point. Its other edges are inside it too.
type Tally { first: Point, count: Int, left: Int, right: Int, bottom: Int }

// `start` is any point of the region. It's counted once its piece is added.
inline fn Tally.new(start: Point) -> Tally {
  Tally { first: start, count: 0, left: start.x, right: start.x, bottom: start.y }
}

inline fn Tally.add(edit self, piece: Piece) {
  Piece { strip, y, bits } = piece
  x = first_column(strip, bits)
  if y < @first.y or (y == @first.y and x < @first.x) { @first = Point { x, y } }
  @count += bits.count_ones()
  @left = min(@left, x)
  @right = max(@right, last_column(strip, bits))
  @bottom = max(@bottom, y)
}

inline fn Tally.region(self) -> Region {
  box = Rect { x: @left, y: @first.y, width: @right - @left + 1, height: @bottom - @first.y + 1 }
  Region { first: @first, count: @count, box }
}
