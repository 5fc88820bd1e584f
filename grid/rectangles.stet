// Counting, filling and inverting a rectangle. Each ignores the part that's outside the grid.

part of bitgrid

// Counts the set bits.
pub fn Grid.count(self) -> Int { @count_in(@bounds()) }

// Counts the set bits in a rectangle.
pub simd fn Grid.count_in(self, area: Rect) -> Int {
  span = Span.of(clip(area.x, area.width, @width) else return 0)
  rows = clip(area.y, area.height, @height) else return 0
  match span.last - span.first {
    0 => @count_strips<1>(span, rows)
    1 => @count_strips<2>(span, rows)
    2 => @count_strips<3>(span, rows)
    3 => @count_strips<4>(span, rows)
    else => @count_groups(span, rows)
  }
}

// Counts in a span of n strips with one loop, since the end of each short loop is mispredicted.
inline fn Grid.count_strips<n>(self, span: Span, rows: Interval) -> Int {
  require span.first + n <= @strips, rows.end <= @height

  words = @words_from(span.first, 0, n * @height)
  var totals = [0; lanes]

  // Starting at a multiple of eight rows keeps the loads aligned, if the grid's height is one too.
  for block in rows.start / lanes..(rows.end + lanes - 1) / lanes {
    // This spares the sums their overflow guards.
    invariant every lane in 0..lanes { 0 <= totals[lane] <= n * word_bits * block }

    var counts = [0; lanes]
    for i in 0..n {
      mask = if i == 0 { span.first_mask } else { span.last_mask | repeated(i < n - 1) }
      bits = load(words, i * @height + block * lanes)
      for lane in 0..lanes { counts[lane] += (bits[lane] & mask).count_ones() }
    }

    // A row above the rectangle wraps to a huge number, so one comparison tests both edges.
    row = block * lanes - rows.start
    for lane in 0..lanes {
      totals[lane] += if u64.wrap(row + lane) < u64(rows.size()) { counts[lane] } else { 0 }
    }
  }

  var total = 0
  for lane in 0..lanes { total += totals[lane] }
  total
}

simd fn Grid.count_groups(self, span: Span, rows: Interval) -> Int {
  var totals = [0; lanes]
  count = span.group_count(rows.size() == @height)
  for i in 0..count {
    group = span.group(i, count)
    size = group.strips * rows.size()
    words = @words_from(group.first, rows.start, size)
    each_vector(size, group.mask, (at, masks) => {
      bits = load(words, at)
      for lane in 0..lanes { totals[lane] += (bits[lane] & masks[lane]).count_ones() }
    })
  }

  totals.sum()
}

// Sets every bit in a rectangle, or clears them if `value` is false.
pub simd fn Grid.fill(edit self, area: Rect, value: Bool = true) {
  claim never panics
  claim every x in 0..@width, y in 0..@height {
    @is_set(x, y) == if area.has(x, y) { value } else { (old self).is_set(x, y) }
  }

  word = repeated(value)
  @update(area, _ => word)
}

// Gives `value` to every bit that isn't in the rectangle.
fn Grid.fill_outside(edit self, area: Rect, value: Bool) {
  claim never panics
  claim every x in 0..@width, y in 0..@height {
    @is_set(x, y) == if area.has(x, y) { (old self).is_set(x, y) } else { value }
  }

  columns = clip(area.x, area.width, @width) else return @fill(@bounds(), value)
  rows = clip(area.y, area.height, @height) else return @fill(@bounds(), value)
  @fill(Rect { ..@bounds(), height: rows.start }, value)
  @fill(Rect { ..@bounds(), y: rows.end }, value)
  @fill(Rect { x: 0, y: rows.start, width: columns.start, height: rows.size() }, value)
  @fill(Rect { x: columns.end, y: rows.start, width: @width, height: rows.size() }, value)
}

// Sets the clear bits in a rectangle, and clears the set ones.
pub simd fn Grid.invert(edit self, area: Rect) {
  claim never panics
  claim every x in 0..@width, y in 0..@height {
    (@is_set(x, y) != (old self).is_set(x, y)) == area.has(x, y)
  }

  @update(area, word => ~word)
}

inline fn Grid.update(edit self, area: Rect, change: pure fn(u64) -> u64) {
  claim never panics
  claim every x in 0..@width, y in 0..@height {
    before = stored_word(old @words, @height, x / word_bits, y)
    @is_set(x, y)
      == if area.has(x, y) {
        bit_at(change(before), x % word_bits)
      } else {
        (old self).is_set(x, y)
      }
  }

  columns = clip(area.x, area.width, @width) else return
  rows = clip(area.y, area.height, @height) else return
  update_rectangle(edit @words, @height, columns, rows, change)
  proof padding_stays_clear(old @words, @words, @width, @height)
}
