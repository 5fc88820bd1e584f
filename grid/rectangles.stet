// Filling and inverting a rectangle. Each ignores the part that's outside the grid.

part of bitgrid

// Sets every bit in a rectangle, or clears them if `value` is false.
pub simd fn Grid.fill(edit self, area: Rect, value: Bool = true) {
  claim never panics
  claim every x in 0..@width, y in 0..@height {
    @is_set(x, y) == if area.has(x, y) { value } else { (old self).is_set(x, y) }
  }

  word = repeated(value)
  @update(area, _ => word)
}

// Gives `value` to every bit that isn't in the rectangle.
fn Grid.fill_outside(edit self, area: Rect, value: Bool) {
  claim never panics
  claim every x in 0..@width, y in 0..@height {
    @is_set(x, y) == if area.has(x, y) { (old self).is_set(x, y) } else { value }
  }

  Window { columns, rows } = @window(area) else return @fill(@bounds(), value)
  @fill(Rect { ..@bounds(), height: rows.start }, value)
  @fill(Rect { ..@bounds(), y: rows.end }, value)
  @fill(Rect { x: 0, y: rows.start, width: columns.start, height: rows.size() }, value)
  @fill(Rect { x: columns.end, y: rows.start, width: @width, height: rows.size() }, value)
}

// Sets the clear bits in a rectangle, and clears the set ones.
pub simd fn Grid.invert(edit self, area: Rect) {
  claim never panics
  claim every x in 0..@width, y in 0..@height {
    (@is_set(x, y) != (old self).is_set(x, y)) == area.has(x, y)
  }

  @update(area, word => ~word)
}

inline fn Grid.update(edit self, area: Rect, change: pure fn(u64) -> u64) {
  claim never panics
  claim every x in 0..@width, y in 0..@height {
    before = stored_word(old @words, @height, x / word_bits, y)
    @is_set(x, y)
      == if area.has(x, y) {
        bit_at(change(before), x % word_bits)
      } else {
        (old self).is_set(x, y)
      }
  }

  Window { columns, rows } = @window(area) else return
  update_rectangle(edit @words, @height, columns, rows, change)
  proof padding_stays_clear(old @words, @words, @width, @height)
}
