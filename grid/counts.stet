// Counting set bits.

part of bitgrid

// Counts the set bits.
pub fn Grid.count(self) -> Int {
  claim never panics
  claim result == range_list(0, @height).sum(y => range_list(0, @width).count(x => @is_set(x, y)))

  @count_in(@bounds())
}

// Counts the set bits in a rectangle, ignoring the part that's outside the grid.
pub simd fn Grid.count_in(self, area: Rect) -> Int {
  claim never panics
  claim result == @plain_count(area)

  Window { columns, rows } = @window(area) else return 0
  span = Span.of(columns)
  proof words_count_the_rows(self, area, columns, rows, span, @height)
  match span.last - span.first {
    0 => @count_strips<1>(span, rows)
    1 => @count_strips<2>(span, rows)
    2 => @count_strips<3>(span, rows)
    3 => @count_strips<4>(span, rows)
    else => @count_groups(span, rows)
  }
}

spec fn Grid.plain_count(self, area: Rect) -> Int {
  range_list(0, @height)
    .sum(y => range_list(0, @width).count(x => area.has(x, y) and @is_set(x, y)))
}

// Counts in a span of n strips with one loop, since the end of each short loop is mispredicted.
inline fn Grid.count_strips<n>(self, span: Span, rows: Interval) -> Int {
  require span.first + n <= @strips, rows.end <= @height
  proved require span.last == span.first + n - 1, n > 1 or span.first_mask == span.last_mask
  claim never panics
  claim result == @ones_in_rows(span, span.first + n, rows.start, rows.end)

  words = @words_from(span.first, 0, n * @height)
  var totals = [0; lanes]

  // Starting at a multiple of eight rows keeps the loads aligned, if the grid's height is one too.
  for block in rows.start / lanes..(rows.end + lanes - 1) / lanes {
    // This spares the sums their overflow guards.
    invariant every lane in 0..lanes { 0 <= totals[lane] <= n * word_bits * block }
    invariant totals.sum()
      == @ones_in_rows(span, span.first + n, rows.start, min(block * lanes, rows.end))

    counts = @count_rows<n>(words, span, block * lanes)

    // A row above the rectangle wraps to a huge number, so one comparison tests both edges.
    row = block * lanes - rows.start
    for lane in 0..lanes {
      spec y = block * lanes + lane

      invariant totals.sum() == @ones_in_rows(span, span.first + n, rows.start, min(y, rows.end))

      is_inside = u64.wrap(row + lane) < u64(rows.size())
      prove is_inside == rows.has(y)
      proof row_adds_its_words(self, span, span.first + n, rows, y)
      totals[lane] += if is_inside { counts[lane] } else { 0 }
    }
  }

  var total = 0
  for lane in 0..lanes { total += totals[lane] }
  total
}

// Counts in each of the eight rows from `top` on, given the words of the span's n strips.
inline fn Grid.count_rows<n>(self, words: [u64], span: Span, top: Size) -> [Int; lanes] {
  spec start = span.first * @height
  proved require span.last == span.first + n - 1, n > 1 or span.first_mask == span.last_mask
  proved require every i, word in words { @words.get(start + i) == word }
  claim every lane in 0..lanes { 0 <= result[lane] <= n * word_bits }
  claim every lane in 0..lanes {
    result[lane] == @ones_in_row(span, span.first + n, top + lane)
  }

  var counts = [0; lanes]
  for i in 0..n {
    invariant every lane in 0..lanes { 0 <= counts[lane] <= i * word_bits }
    invariant every lane in 0..lanes {
      counts[lane] == @ones_in_row(span, span.first + i, top + lane)
    }

    mask = if i == 0 { span.first_mask } else { span.last_mask | repeated(i < n - 1) }
    prove mask == span.mask(span.first + i)
    bits = load(words, i * @height + top)
    proof strip_adds_its_vector(self, span, span.first + i, top, bits, mask)
    add_ones(edit counts, bits, [mask; lanes])
  }

  counts
}

inline fn add_ones(edit counts: [Int; lanes], bits: Vector, masks: Vector) {
  claim every lane in 0..lanes {
    counts[lane] == (old counts)[lane] + ones(bits[lane], masks[lane])
  }

  for lane in 0..lanes { counts[lane] += ones(bits[lane], masks[lane]) }
}

simd fn Grid.count_groups(self, span: Span, rows: Interval) -> Int {
  proved require span.last < @strips, rows.end <= @height
  claim never panics
  claim result == @ones_in_rows(span, span.last + 1, rows.start, rows.end)

  var totals = [0; lanes]
  count = span.group_count(rows.size() == @height)
  for i in 0..count {
    invariant every total in totals {
      0 <= total <= span.group_start(i, count) * @height * word_bits
    }

    invariant totals.sum() == @ones_in_rows(span, span.group_start(i, count), rows.start, rows.end)

    group = span.group(i, count)
    size = group.strips * rows.size()
    prove group.first * @height + rows.start + size <= span.group_start(i + 1, count) * @height
    count_run(edit totals, @words, group.first * @height + rows.start, size, group.mask)
    proof group_adds_its_words(self, span, rows, group.first, group.strips, group.mask)
  }

  totals.sum()
}

// Adds the set bits under the mask in `size` words to the totals, each word to that of its lane.
inline fn count_run(edit totals: [Int; lanes], words: [u64], start: Size, size: Size, mask: u64) {
  proved require size > 0, start + size + spare_words <= words.size
  proved require every total in totals { 0 <= total <= start * word_bits }
  claim never panics
  claim every total in totals { 0 <= total <= (start + size) * word_bits }
  claim totals.sum() == (old totals).sum() + ones_in_run(words, start, start + size, mask)

  run = words[start..start + size + spare_words]
  each_vector(size, mask, (at, masks) => {
    invariant at % lanes == 0
    invariant every total in totals { 0 <= total <= (start + at / lanes) * word_bits }
    invariant totals.sum()
      == (old totals).sum() + ones_in_run(words, start, start + min(at, size), mask)

    bits = load(run, at)
    for lane in 0..lanes {
      invariant totals.sum()
        == (old totals).sum() + ones_in_run(words, start, start + min(at + lane, size), mask)

      totals[lane] += ones(bits[lane], masks[lane])
    }
  })
}
