// Cutting a smaller grid out of a larger one.

part of bitgrid

// Returns a grid of the rectangle's size with the bits that it covers. Any part of it that's
// outside this grid comes out clear, so this can also add a margin.
pub fn Grid.cropped(self, area: Rect) -> Grid {
  claim never panics
  claim result.width == area.width and result.height == area.height
  claim every x in 0..area.width, y in 0..area.height {
    is_inside = @bounds().has(area.x + x, area.y + y)
    result.is_set(x, y) == (is_inside and @is_set(area.x + x, area.y + y))
  }

  if @encloses(area) { return @cropped_inside(area) }
  var cropped = Grid.new(area.width, area.height)
  cropped.copy_rect(self, area, Point { x: 0, y: 0 })
  cropped
}

// Crops to a rectangle that's all inside the grid, without clearing the result first.
simd fn Grid.cropped_inside(self, area: Rect) -> Grid {
  require @encloses(area)
  claim never panics
  claim result.width == area.width and result.height == area.height
  claim every x in 0..area.width, y in 0..area.height {
    result.is_set(x, y) == @is_set(area.x + x, area.y + y)
  }

  var draft = Draft.new(area.width, area.height)
  for strip in 0..draft.strips() {
    invariant draft.words.size == strip * area.height
    invariant every x in 0..strip * word_bits, y in 0..area.height {
      draft.is_set(x, y) == (x < area.width and @is_set(area.x + x, area.y + y))
    }

    x = strip * word_bits
    @append_rows(
      Rect { ..area, x: area.x + x, width: min(area.width - x, word_bits) },
      edit draft.words,
    )
    draft.end_strip(strip)
  }

  draft.finish()
}

// Appends a word for each row of a narrow rectangle, in whole vectors.
inline fn Grid.append_rows(self, area: Rect, edit words: List<u64>) {
  require @encloses(area), 0 < area.width <= word_bits
  claim (old words).is_prefix_of(words) and words.size >= old words.size + area.height
  claim every bit in 0..word_bits, y in 0..area.height {
    bit_at(words[old words.size + y], bit)
      == (bit < area.width and @is_set(area.x + bit, area.y + y))
  } by {
    strips_are_apart((area.x + bit) / word_bits, area.x / word_bits, @height)
    strips_are_apart((area.x + bit) / word_bits, (area.x + area.width - 1) / word_bits, @height)
  }

  left_rows = @words_from(area.x / word_bits, area.y, area.height)
  right_rows = @words_from((area.x + area.width - 1) / word_bits, area.y, area.height)
  (start, mask) = (area.x % word_bits, mask_through(area.width - 1))
  for y in 0..area.height by lanes {
    invariant (old words).is_prefix_of(words) and words.size == old words.size + y
    invariant every row in 0..min(y, area.height) {
      words[old words.size + row] == masked(straddle(left_rows[row], right_rows[row], start), mask)
    }

    right_rows.prefetch(y + prefetch_distance)
    (left, right) = (load(left_rows, y), load(right_rows, y))
    append(edit words, vector_of(lane => masked(straddle(left[lane], right[lane], start), mask)))
  }
}

// Crops to the set bits. If there are none, the result is 0 by 0.
pub fn Grid.trimmed(self) -> Grid {
  claim never panics
  claim result == if @bounding_box() is some(box) { @cropped(box) } else { Grid.new(0, 0) }

  // No set bit is lost.
  claim every x: Int, y: Int {
    if @is_set(x, y) {
      @bounding_box() is some(box) and result.is_set(x - box.x, y - box.y)
    }
  }

  @cropped(@bounding_box() else return Grid.new(0, 0))
}
