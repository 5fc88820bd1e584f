// Finding where a grid's set bits are.

part of bitgrid

// Returns the smallest rectangle that holds every set bit, or none if no bit is set.
pub simd fn Grid.bounding_box(self) -> Rect? {
  claim never panics
  claim every x: Int, y: Int {
    if @is_set(x, y) { result is some(box) and box.has(x, y) }
  }

  claim if result is some(box) {
    @uses_column(box.x)
      and @uses_column(box.x + box.width - 1)
      and @uses_row(box.y)
      and @uses_row(box.y + box.height - 1)
  }

  strips = try @used_strips()
  rows = @used_rows(strips)
  left = @first_used_column(strips.start)
  right = @last_used_column(strips.end - 1)
  Rect { x: left, y: rows.start, width: right - left + 1, height: rows.size() }
}

spec fn Grid.uses_column(self, x: Int) -> Bool {
  0 <= x < @width and any y in 0..@height { @is_set(x, y) }
}

spec fn Grid.uses_row(self, y: Int) -> Bool {
  0 <= y < @height and any x in 0..@width { @is_set(x, y) }
}

spec fn Grid.uses_strip(self, strip: Int) -> Bool {
  any x in 0..@width, y in 0..@height { x / word_bits == strip and @is_set(x, y) }
}

// Returns the strips from the first that has a set bit to the last.
inline fn Grid.used_strips(self) -> Interval? {
  claim never panics
  claim if result is some(used) { @uses_strip(used.start) and @uses_strip(used.end - 1) }
  claim every x: Int, y: Int {
    if @is_set(x, y) { result is some(used) and used.has(x / word_bits) }
  }

  first = try first_set_word(@words, @strips * @height)
  last = try last_set_word(@words, @strips * @height)
  proof {
    set_word_has_a_bit(self, first / @height, first % @height)
    set_word_has_a_bit(self, last / @height, last % @height)
    prove every x: Int, y: Int {
      if @is_set(x, y) { first / @height <= x / word_bits <= last / @height }
    }
  }

  Interval { start: first / @height, end: last / @height + 1 }
}

// Returns the rows from the first that has a set bit in these strips to the last.
inline fn Grid.used_rows(self, strips: Interval) -> Interval {
  proved require strips.end <= @strips, @uses_strip(strips.start)
  claim never panics
  claim @uses_row(result.start) and @uses_row(result.end - 1)
  claim every x: Int, y: Int {
    if @is_set(x, y) and strips.has(x / word_bits) { result.has(y) }
  }

  // Each strip is only searched above and below the rows that are in the box so far.
  var top = @height, end = 0
  for strip in strips.start..strips.end {
    invariant (top == @height or @uses_row(top)) and (end == 0 or @uses_row(end - 1))
    invariant every x: Int, y: Int {
      if @is_set(x, y) and strips.start <= x / word_bits < strip { top <= y < end }
    }

    top = @raised_top(strip, top)
    end = @lowered_end(strip, end)
    if end - top == @height { break }
  }

  Interval { start: top, end }
}

// Returns the strip's first row with a set bit, or `top` if that's higher.
inline fn Grid.raised_top(self, strip: Size, top: Size) -> Size {
  proved require strip < @strips, top <= @height
  claim never panics
  claim result == top or (result < top and @uses_row(result))
  claim every x: Int, y: Int {
    if @is_set(x, y) and x / word_bits == strip { y >= result }
  }

  found = first_set_word(@words_from(strip, 0, top), top) else return top
  proof set_word_has_a_bit(self, strip, found)
  found
}

// Returns the row after the strip's last with a set bit, or `end` if that's lower.
inline fn Grid.lowered_end(self, strip: Size, end: Size) -> Size {
  proved require strip < @strips, end <= @height
  claim never panics
  claim result == end or (result > end and @uses_row(result - 1))
  claim every x: Int, y: Int {
    if @is_set(x, y) and x / word_bits == strip { y < result }
  }

  below = @height - end
  found = last_set_word(@words_from(strip, end, below), below) else return end
  proof set_word_has_a_bit(self, strip, end + found)
  end + found + 1
}

inline fn Grid.first_used_column(self, strip: Size) -> Int {
  proved require @uses_strip(strip)
  claim @uses_column(result) and result / word_bits == strip
  claim every x: Int, y: Int {
    if @is_set(x, y) and x / word_bits == strip { x >= result }
  }

  first_column(strip, @shadow(strip))
}

inline fn Grid.last_used_column(self, strip: Size) -> Int {
  proved require @uses_strip(strip)
  claim @uses_column(result) and result / word_bits == strip
  claim every x: Int, y: Int {
    if @is_set(x, y) and x / word_bits == strip { x <= result }
  }

  shadow = @shadow(strip)
  proof leading_zeros_are_clear(shadow)
  last_column(strip, shadow)
}

// Returns all of a strip's words, laid over each other.
inline fn Grid.shadow(self, strip: Size) -> u64 {
  proved require strip < @strips
  claim every bit in 0..word_bits {
    if bit_at(result, bit) { @uses_column(strip * word_bits + bit) }
  }

  claim every x: Int, y: Int {
    if @is_set(x, y) and x / word_bits == strip { bit_at(result, x % word_bits) }
  }

  var union = u64(0)
  for row, word in @strip(strip) {
    invariant every x: Int, y: Int {
      if @is_set(x, y) and x / word_bits == strip and y < row { bit_at(union, x % word_bits) }
    }

    proof word_has_its_columns(self, strip, row)
    union |= word
  }

  union
}
