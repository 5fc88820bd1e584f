// Pieces of a region, each of which lies in one word.

part of bitgrid

// Some bits of the word for row y of a strip. It may be just outside the grid.
data Piece { strip: Int, y: Int, bits: u64 }

// Returns the piece that has just this position.
inline fn Piece.at(x: Size, y: Int) -> Piece {
  claim every column: Int, row: Int { result.has(column, row) == (column == x and row == y) }

  Piece { strip: x / word_bits, y, bits: with_bit(0, x % word_bits, true) }
}

spec fn Piece.has(self, x: Int, y: Int) -> Bool {
  @spans(x, y) and bit_at(@bits, x - @strip * word_bits)
}

// Whether a position is in the piece's word.
spec fn Piece.spans(self, x: Int, y: Int) -> Bool {
  y == @y and 0 <= x - @strip * word_bits < word_bits
}

// Whether a position is one of the piece's, or a neighbor of one.
spec fn Piece.is_near(self, neighbors: Neighbors, x: Int, y: Int) -> Bool {
  (neighbors.allow(0, y - @y) and @has(x, @y))
    or (neighbors.allow(1, y - @y) and (@has(x - 1, @y) or @has(x + 1, @y)))
}

// Whether the piece has a bit, and is where a grid could be.
spec fn Piece.is_real(self) -> Bool {
  @bits != 0 and 0 <= @strip < max_strips and 0 <= @y < max_side
}

inline fn Piece.first(self) -> Point {
  proved require @is_real()
  claim @has(result.x, result.y)
  claim every x: Int, y: Int {
    if @has(x, y) { x >= result.x }
  }

  Point { x: first_column(@strip, @bits), y: @y }
}

inline fn Piece.without_first(self) -> Piece {
  proved require @is_real()
  claim every x: Int, y: Int { result.has(x, y) == (@has(x, y) and x != @first().x) }

  Piece { ..self, bits: without_first_bit(@bits) }
}
