// Copies of rectangles. Each is clipped to the positions that are in both the source and the
// destination, and leaves every other bit alone.

part of bitgrid

// Copies the rectangle `from` of another grid, so that its top left corner lands on `to`.
pub simd fn Grid.copy_rect(edit self, source: Grid, from: Rect, to: Point, op: Op = :replace) {
  columns = clip_transfer(from.x, to.x, from.width, source.width, @width) else return
  rows = clip_transfer(from.y, to.y, from.height, source.height, @height) else return
  alignment = Alignment.of(columns)
  word_op = WordOp.of(op)
  for i in 0..rows.to.size() {
    alignment.combine(source.row(rows.from + i), edit @row(rows.to.start + i), word_op)
  }
}

// Copies all of another grid, so that its top left corner lands on `at`.
pub fn Grid.draw(edit self, source: Grid, at: Point, op: Op = :union) {
  @copy_rect(source, source.bounds(), at, op)
}
