// Why adding up whole words, row by row or strip by strip, counts each bit of a rectangle once.

part of bitgrid

spec fn Grid.ones_in_word(self, span: Span, strip: Int, y: Int) -> Int {
  opaque
  if span.first <= strip <= span.last {
    ones(stored_word(@words, @height, strip, y), span.mask(strip))
  } else {
    0
  }
}

// Counts in one row of the span's strips that are before `end_strip`.
spec fn Grid.ones_in_row(self, span: Span, end_strip: Int, y: Int) -> Int {
  decreases max(end_strip - span.first, 0)

  if end_strip <= span.first { return 0 }
  @ones_in_row(span, end_strip - 1, y) + @ones_in_word(span, end_strip - 1, y)
}

// The same, for the rows in top..end.
spec fn Grid.ones_in_rows(self, span: Span, end_strip: Int, top: Int, end: Int) -> Int {
  decreases max(end - top, 0)
  claim if end_strip == span.first { result == 0 }

  if end <= top { return 0 }
  @ones_in_rows(span, end_strip, top, end - 1) + @ones_in_row(span, end_strip, end - 1)
}

spec fn ones_in_run(words: [u64], start: Int, end: Int, mask: u64) -> Int {
  decreases max(end - start, 0)

  if end <= start { return 0 }
  ones_in_run(words, start, end - 1, mask) + ones(words.get(end - 1) else 0, mask)
}

proof fn strip_adds_its_vector(
  grid: Grid,
  span: Span,
  strip: Int,
  top: Int,
  bits: Vector,
  mask: u64,
) {
  require span.first <= strip <= span.last, mask == span.mask(strip)
  require every lane in 0..lanes {
    bits[lane] == stored_word(grid.words, grid.height, strip, top + lane)
  }

  claim every lane in 0..lanes {
    grid.ones_in_row(span, strip + 1, top + lane)
      == grid.ones_in_row(span, strip, top + lane) + ones(bits[lane], mask)
  }
}

proof fn row_adds_its_words(grid: Grid, span: Span, end_strip: Int, rows: Interval, y: Int) {
  spec added = if rows.has(y) { grid.ones_in_row(span, end_strip, y) } else { 0 }
  claim grid.ones_in_rows(span, end_strip, rows.start, min(y + 1, rows.end))
    == grid.ones_in_rows(span, end_strip, rows.start, min(y, rows.end)) + added
}

proof fn runs_join(words: [u64], start: Int, middle: Int, end: Int, mask: u64) {
  require start <= middle <= end
  claim ones_in_run(words, start, end, mask)
    == ones_in_run(words, start, middle, mask) + ones_in_run(words, middle, end, mask)
}

proof fn strip_adds_its_words(grid: Grid, span: Span, strip: Int, top: Int, end: Int) {
  spec start = strip * grid.height

  require span.first <= strip <= span.last
  decreases max(end - top, 0)

  claim grid.ones_in_rows(span, strip + 1, top, end) - grid.ones_in_rows(span, strip, top, end)
    == ones_in_run(grid.words, start + top, start + end, span.mask(strip))

  if end > top { strip_adds_its_words(grid, span, strip, top, end - 1) }
}

proof fn group_adds_its_words(
  grid: Grid,
  span: Span,
  rows: Interval,
  first: Int,
  strips: Int,
  mask: u64,
) {
  spec start = first * grid.height + rows.start

  require span.first <= first < first + strips <= span.last + 1
  require strips == 1 or rows.size() == grid.height
  require every strip in first..first + strips { span.mask(strip) == mask }

  claim grid.ones_in_rows(span, first + strips, rows.start, rows.end)
      - grid.ones_in_rows(span, first, rows.start, rows.end)
    == ones_in_run(grid.words, start, start + strips * rows.size(), mask)

  last = first + strips - 1
  strip_adds_its_words(grid, span, last, rows.start, rows.end)
  if strips > 1 {
    group_adds_its_words(grid, span, rows, first, strips - 1, mask)
    runs_join(
      grid.words,
      start,
      last * grid.height + rows.start,
      last * grid.height + rows.end,
      mask,
    )
  }
}

// Counts a row's set bits that are in these columns, and before column `end`.
spec fn Grid.count_before(self, columns: Interval, end: Int, y: Int) -> Int {
  claim if end <= columns.start { result == 0 }

  if end <= 0 { return 0 }
  @count_before(columns, end - 1, y)
    + Int(columns.has(end - 1) and stored_bit(@words, @height, end - 1, y))
}

proof fn word_counts_its_columns(
  grid: Grid,
  columns: Interval,
  span: Span,
  strip: Int,
  y: Int,
  bits: Int,
) {
  spec word = masked(stored_word(grid.words, grid.height, strip, y), span.mask(strip))
  spec left = strip * word_bits

  require span.is_for(columns), span.first <= strip <= span.last, 0 <= bits <= word_bits

  claim ones_below(word, bits)
    == grid.count_before(columns, left + bits, y) - grid.count_before(columns, left, y)

  if bits > 0 {
    word_counts_its_columns(grid, columns, span, strip, y, bits - 1)
  }
}

proof fn words_count_the_row(grid: Grid, columns: Interval, span: Span, end_strip: Int, y: Int) {
  require span.is_for(columns), span.first <= end_strip <= span.last + 1
  claim grid.ones_in_row(span, end_strip, y) == grid.count_before(columns, end_strip * word_bits, y)

  if end_strip > span.first {
    words_count_the_row(grid, columns, span, end_strip - 1, y)
    word_counts_its_columns(grid, columns, span, end_strip - 1, y, word_bits)
  }
}

proof fn later_columns_add_nothing(grid: Grid, columns: Interval, end: Int, y: Int) {
  require end >= columns.end
  claim grid.count_before(columns, end, y) == grid.count_before(columns, columns.end, y)
}

proof fn row_has_its_plain_count(grid: Grid, area: Rect, columns: Interval, end: Size, y: Size) {
  require clip(area.x, area.width, grid.width) == columns, end <= grid.width, y < grid.height
  require 0 <= y - area.y < area.height
  claim grid.count_before(columns, end, y)
    == range_list(0, end).count(x => area.has(x, y) and grid.is_set(x, y))

  if end > 0 { row_has_its_plain_count(grid, area, columns, end - 1, y) }
}

proof fn words_count_the_rows(
  grid: Grid,
  area: Rect,
  columns: Interval,
  rows: Interval,
  span: Span,
  end: Size,
) {
  require clip(area.x, area.width, grid.width) == columns, span.is_for(columns)
  require clip(area.y, area.height, grid.height) == rows, end <= grid.height
  claim grid.ones_in_rows(span, span.last + 1, rows.start, min(end, rows.end))
    == range_list(0, end)
      .sum(y => range_list(0, grid.width).count(x => area.has(x, y) and grid.is_set(x, y)))

  if end > 0 {
    words_count_the_rows(grid, area, columns, rows, span, end - 1)
  }

  if rows.has(end - 1) {
    words_count_the_row(grid, columns, span, span.last + 1, end - 1)
    later_columns_add_nothing(grid, columns, (span.last + 1) * word_bits, end - 1)
    later_columns_add_nothing(grid, columns, grid.width, end - 1)
    row_has_its_plain_count(grid, area, columns, grid.width, end - 1)
  }
}
