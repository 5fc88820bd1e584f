// Copies of rectangles. Each is clipped to the positions that are in both the source and the
// destination, and leaves every other bit alone.

part of bitgrid

// Copies the rectangle `from` of another grid, so that its top left corner lands on `to`.
pub inline fn Grid.copy_rect(edit self, source: Grid, from: Rect, to: Point, op: Op = :replace) {
  claim never panics
  claim every x: Int, y: Int {
    is_copied_to(x, y, source, from, to) or @is_set(x, y) == (old self).is_set(x, y)
  }

  claim every x: Int, y: Int {
    if @contains(x, y) and is_copied_to(x, y, source, from, to) {
      bit = source.is_set(from.x + x - to.x, from.y + y - to.y)
      @is_set(x, y) == op.apply(bit, (old self).is_set(x, y))
    }
  }

  is_small = 0 < from.width <= word_bits and 0 < from.height <= 4 * lanes
  if is_small and source.encloses(from) and @encloses(Rect { ..from, x: to.x, y: to.y }) {
    match from.height.ceil_div(lanes) {
      1 => @copy_small<1>(source, from, to, op)
      2 => @copy_small<2>(source, from, to, op)
      3 => @copy_small<3>(source, from, to, op)
      else => @copy_small<4>(source, from, to, op)
    }
  } else {
    @copy_clipped(source, from, to, op)
  }
}

// Copies a rectangle of n vectors, whose rows each fit in a word.
simd fn Grid.copy_small<n>(edit self, source: Grid, from: Rect, to: Point, op: Op) {
  require 0 < from.width <= word_bits, (n - 1) * lanes < from.height <= n * lanes
  require source.encloses(from), @encloses(Rect { ..from, x: to.x, y: to.y })
  claim never panics
  claim @is_copy_of(old self, source, from, to, op)

  bits = source.small_rows<n>(from, to.x)
  combine_rows(
    edit @words,
    @height,
    @index(to.x, to.y),
    Rect { ..from, x: to.x, y: to.y },
    bits,
    op,
  )
}

// Returns a small rectangle's rows, with each bit where it will be in its word once the rectangle
// starts at column `to`.
inline fn Grid.small_rows<n>(self, from: Rect, to: Size) -> [Vector; n] {
  proved require 0 < from.width <= word_bits,
    (n - 1) * lanes < from.height <= n * lanes,
    @encloses(from)
  claim every x in to..to + from.width, y in 0..from.height {
    bit_at(row_of(result, y), x % word_bits) == @is_set(from.x + x - to, from.y + y)
  }

  left = @index(from.x, from.y)
  right = @index(from.x + from.width - 1, from.y)
  in_left = mask_from(from.x % word_bits)
  rows = rotated_rows<n>(@words, left, right, in_left, to - from.x)
  prove every x in to..to + from.width, y in 0..from.height {
    bit_at(row_of(rows, y), x % word_bits) == @is_set(from.x + x - to, from.y + y)
  } by {
    column = from.x + x - to
    rotated_row_has_bit(
      @words[left + y],
      @words[right + y],
      from.x % word_bits,
      to - from.x,
      column % word_bits,
      x % word_bits,
    )
  }

  rows
}

simd fn Grid.copy_clipped(edit self, source: Grid, from: Rect, to: Point, op: Op) {
  claim never panics
  claim @is_copy_of(old self, source, from, to, op)

  columns = clip_transfer(from.x, to.x, from.width, source.width, @width) else return
  rows = clip_transfer(from.y, to.y, from.height, source.height, @height) else return
  Plan.new(columns, rows, source.height, @height).combine(source.words, edit @words, op)
  proof padding_stays_clear(old @words, @words, @width, @height)
}

// Copies all of another grid, so that its top left corner lands on `at`.
pub fn Grid.draw(edit self, source: Grid, at: Point, op: Op = :union) {
  claim never panics
  claim @is_copy_of(old self, source, source.bounds(), at, op)

  @copy_rect(source, source.bounds(), at, op)
}

// Like `copy_rect`, with this grid as the source. The two rectangles may overlap, and the result is
// what copying from a snapshot would give.
pub simd fn Grid.copy_within(edit self, from: Rect, to: Point, op: Op = :replace) {
  claim never panics
  claim every x: Int, y: Int {
    is_copied_to(x, y, old self, from, to) or @is_set(x, y) == (old self).is_set(x, y)
  }

  claim every x: Int, y: Int {
    if @contains(x, y) and is_copied_to(x, y, old self, from, to) {
      bit = (old self).is_set(from.x + x - to.x, from.y + y - to.y)
      @is_set(x, y) == op.apply(bit, (old self).is_set(x, y))
    }
  }

  columns = clip_transfer(from.x, to.x, from.width, @width, @width) else return
  rows = clip_transfer(from.y, to.y, from.height, @height, @height) else return
  Plan.new(columns, rows, @height, @height).combine_within(edit @words, op)
  proof padding_stays_clear(old @words, @words, @width, @height)
}

// Moves every bit right by dx and down by dy. Those that leave the grid are lost, and the positions
// that are left behind get `vacated`.
pub fn Grid.shift(edit self, dx: Int, dy: Int, vacated: Bool = false) {
  claim never panics
  claim every x in 0..@width, y in 0..@height {
    came_from_inside = @bounds().has(x - dx, y - dy)
    @is_set(x, y) == if came_from_inside { (old self).is_set(x - dx, y - dy) } else { vacated }
  }

  @copy_within(@bounds(), Point { x: dx, y: dy })
  @fill_outside(Rect { ..@bounds(), x: dx, y: dy }, vacated)
}

// Whether a position gets its bit from one that's in both the rectangle and the source.
spec fn is_copied_to(x: Int, y: Int, source: Grid, from: Rect, to: Point) -> Bool {
  0 <= x - to.x < from.width
    and 0 <= from.x + x - to.x < source.width
    and 0 <= y - to.y < from.height
    and 0 <= from.y + y - to.y < source.height
}

// Whether this grid is what a copy should make of `before`.
spec fn Grid.is_copy_of(self, before: Grid, source: Grid, from: Rect, to: Point, op: Op) -> Bool {
  every x in 0..@width, y in 0..@height {
    @is_set(x, y)
      == if is_copied_to(x, y, source, from, to) {
        op.apply(source.is_set(from.x + x - to.x, from.y + y - to.y), before.is_set(x, y))
      } else {
        before.is_set(x, y)
      }
  }
}
