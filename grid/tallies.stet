// Adding up a region's pieces, in whatever order a flood finds them.

part of bitgrid

// The box's top row is that of the first point. Its other edges are inside it too.
type Tally { first: Point, count: Size, left: Int, right: Int, bottom: Int }
  claim 0 <= @left <= @right < max_side and 0 <= @first.y <= @bottom < max_side

// Whether a position is in the box, and not before the first point.
spec fn Tally.covers(self, x: Int, y: Int) -> Bool {
  @left <= x <= @right and y <= @bottom and not @first.is_after(x, y)
}

// Whether the region of `start` has the first point, and a bit on each edge of the box.
spec fn Tally.is_tight(self, terrain: Terrain, start: Point) -> Bool {
  terrain.joins(start, @first.x, @first.y)
    and terrain.reaches_column(start, @left)
    and terrain.reaches_column(start, @right)
    and terrain.reaches_row(start, @bottom)
}

spec fn Tally.describes(self, terrain: Terrain, start: Point) -> Bool {
  @region().describes(terrain, start)
}

// Whether this is the other tally, with a piece added.
spec fn Tally.adds(self, other: Tally, piece: Piece) -> Bool {
  @count == other.count + ones_below(piece.bits, word_bits)
    and (every x: Int, y: Int {
      if other.covers(x, y) or piece.has(x, y) { @covers(x, y) }
    })
    and (@first == other.first or piece.has(@first.x, @first.y))
    and (@left == other.left or piece.has(@left, piece.y))
    and (@right == other.right or piece.has(@right, piece.y))
    and (@bottom == other.bottom or @bottom == piece.y)
}

// `start` is any point of the region. It's counted once its piece is added.
inline fn Tally.new(start: Point) -> Tally {
  proved require everywhere.has(start.x, start.y)

  Tally { first: start, count: 0, left: start.x, right: start.x, bottom: start.y }
}

inline fn Tally.add(edit self, piece: Piece) {
  proved require piece.is_real(), @count <= max_bits
  claim never panics
  claim @adds(old self, piece)

  proof leading_zeros_are_clear(piece.bits)
  Piece { strip, y, bits } = piece
  x = first_column(strip, bits)
  if y < @first.y or (y == @first.y and x < @first.x) { @first = Point { x, y } }
  @count += ones(bits, repeated(true))
  @left = min(@left, x)
  @right = max(@right, last_column(strip, bits))
  @bottom = max(@bottom, y)
}

inline fn Tally.region(self) -> Region {
  box = Rect { x: @left, y: @first.y, width: @right - @left + 1, height: @bottom - @first.y + 1 }
  Region { first: @first, count: @count, box }
}
