// Copies of rectangles. Each is clipped to the positions that are in both the source and the
// destination, and leaves every other bit alone.

part of bitgrid

// Copies the rectangle `from` of another grid, so that its top left corner lands on `to`.
pub simd fn Grid.copy_rect(edit self, source: Grid, from: Rect, to: Point, op: Op = :replace) {
  tested claim @bounds() == (old self).bounds()
  tested claim every x: Int, y: Int {
    is_copied_to(x, y, source, from, to) or @is_set(x, y) == (old self).is_set(x, y)
  }

  columns = clip_transfer(from.x, to.x, from.width, source.width, @width) else return
  rows = clip_transfer(from.y, to.y, from.height, source.height, @height) else return
  alignment = Alignment.of(columns)
  word_op = WordOp.of(op)
  for strip in alignment.span.first..=alignment.span.last {
    (left, right) = alignment.sources(strip)
    for i, edit word in @strip(strip)[rows.to.start..rows.to.end] {
      y = rows.from + i
      bits = straddle(source.strip(left)[y], source.strip(right)[y], alignment.shift)
      word = blend(word, word_op.apply(bits, word), alignment.span.mask(strip))
    }
  }
}

// Copies all of another grid, so that its top left corner lands on `at`.
pub fn Grid.draw(edit self, source: Grid, at: Point, op: Op = :union) {
  @copy_rect(source, source.bounds(), at, op)
}

// Like `copy_rect`, with this grid as the source. The two rectangles may overlap, and the result is
// what copying from a snapshot would give.
pub simd fn Grid.copy_within(edit self, from: Rect, to: Point, op: Op = :replace) {
  tested claim @bounds() == (old self).bounds()
  tested claim every x: Int, y: Int {
    is_copied_to(x, y, old self, from, to) or @is_set(x, y) == (old self).is_set(x, y)
  }

  columns = clip_transfer(from.x, to.x, from.width, @width, @width) else return
  rows = clip_transfer(from.y, to.y, from.height, @height, @height) else return
  alignment = Alignment.of(columns)
  word_op = WordOp.of(op)

  // A copy starts at the side that it moves toward, so that each word is read before it's written.
  is_rightward = columns.to.start > columns.from
  is_downward = rows.to.start > rows.from
  span = alignment.span
  for across in 0..=span.last - span.first {
    strip = if is_rightward { span.last - across } else { span.first + across }
    (left, right) = alignment.sources(strip)
    for step in 0..rows.to.size() {
      i = if is_downward { rows.to.size() - 1 - step } else { step }
      bits = straddle(@strip(left)[rows.from + i], @strip(right)[rows.from + i], alignment.shift)
      edit word = @strip(strip)[rows.to.start + i]
      word = blend(word, word_op.apply(bits, word), span.mask(strip))
    }
  }
}

// Moves every bit right by dx and down by dy. Those that leave the grid are lost, and the positions
// that are left behind get `vacated`.
pub fn Grid.shift(edit self, dx: Int, dy: Int, vacated: Bool = false) {
  @copy_within(@bounds(), Point { x: dx, y: dy })
  @fill_outside(Rect { ..@bounds(), x: dx, y: dy }, vacated)
}

// Whether a position gets its bit from one that's in both the rectangle and the source.
spec fn is_copied_to(x: Int, y: Int, source: Grid, from: Rect, to: Point) -> Bool {
  0 <= x - to.x < from.width
    and 0 <= from.x + x - to.x < source.width
    and 0 <= y - to.y < from.height
    and 0 <= from.y + y - to.y < source.height
}
