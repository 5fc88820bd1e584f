// Counting, filling and inverting a rectangle. Each ignores the part that's outside the grid.

part of bitgrid

// Counts the set bits.
pub simd fn Grid.count(self) -> Int {
  var total = 0
  for word in @words { total += word.count_ones() }
  total
}

// Counts the set bits in a rectangle.
pub simd fn Grid.count_in(self, area: Rect) -> Int {
  span = Span.of(clip(area.x, area.width, @width) else return 0)
  rows = clip(area.y, area.height, @height) else return 0
  var total = 0
  for strip in span.first..=span.last {
    mask = span.mask(strip)
    for word in @strip(strip)[rows.start..rows.end] { total += (word & mask).count_ones() }
  }

  total
}

// Sets every bit in a rectangle, or clears them if `value` is false.
pub simd fn Grid.fill(edit self, area: Rect, value: Bool = true) {
  word = repeated(value)
  @update(area, _ => word)
}

// Gives `value` to every bit that isn't in the rectangle.
fn Grid.fill_outside(edit self, area: Rect, value: Bool) {
  columns = clip(area.x, area.width, @width) else return @fill(@bounds(), value)
  rows = clip(area.y, area.height, @height) else return @fill(@bounds(), value)
  @fill(Rect { ..@bounds(), height: rows.start }, value)
  @fill(Rect { ..@bounds(), y: rows.end }, value)
  @fill(Rect { x: 0, y: rows.start, width: columns.start, height: rows.size() }, value)
  @fill(Rect { x: columns.end, y: rows.start, width: @width, height: rows.size() }, value)
}

// Sets the clear bits in a rectangle, and clears the set ones.
pub simd fn Grid.invert(edit self, area: Rect) { @update(area, word => ~word) }

inline fn Grid.update(edit self, area: Rect, change: fn(u64) -> u64) {
  span = Span.of(clip(area.x, area.width, @width) else return)
  rows = clip(area.y, area.height, @height) else return
  count = span.group_count(rows.size() == @height)
  for i in 0..count {
    group = span.group(i, count)
    size = group.strips * rows.size()
    edit words = @words_from(group.first, rows.start, size)
    each_vector(size, group.mask, (at, masks) => {
      before = load(words, at)
      after = vector_of(lane => blend(before[lane], change(before[lane]), masks[lane]))
      store(edit words, at, after)
    })
  }
}
