// Overlap tests. In each, the other grid is laid over this one with its top left corner on `at`.

part of bitgrid

// Whether a set bit of one grid lies on a set bit of the other. Being side by side isn't enough.
pub inline fn Grid.touches(self, other: Grid, at: Point) -> Bool {
  claim never panics
  claim result == any x: Int, y: Int { @is_contact(other, at, x, y) }

  @meets(other, at) and Layers.of(self, other, at).touch()
}

// Returns the leftmost position in the top row where the two touch, in this grid's coordinates.
pub inline fn Grid.first_contact(self, other: Grid, at: Point) -> Point? {
  claim never panics
  claim if result is some(first) { @is_contact(other, at, first.x, first.y) }
  claim every x: Int, y: Int {
    if @is_contact(other, at, x, y) { result is some(first) and not first.is_after(x, y) }
  }

  if not @meets(other, at) { return none }
  found = try Layers.of(self, other, at).first_contact()
  Point { x: found.x + max(at.x, 0), y: found.y + max(at.y, 0) }
}

// Whether a set bit of the other grid lies on this one's at (x, y).
spec fn Grid.is_contact(self, other: Grid, at: Point, x: Int, y: Int) -> Bool {
  other.bounds().has(x - at.x, y - at.y)
    and @bounds().has(x, y)
    and @is_set(x, y)
    and other.is_set(x - at.x, y - at.y)
}

inline fn Grid.meets(self, other: Grid, at: Point) -> Bool {
  -other.width < at.x < @width and -other.height < at.y < @height
}

// Two grids, of which the one that starts further right is on top. The columns that they share then
// begin at the edge of one of its strips. Contacts are counted from the corner of the shared part.
data Layers { under: read Grid, over: read Grid, at: Point }
  where at.x >= 0 and under.meets(over, at)

inline fn Layers.of(grid: Grid, other: Grid, at: Point) -> Layers {
  spec left = max(at.x, 0)
  spec top = max(at.y, 0)
  require grid.meets(other, at)
  claim every x: Int, y: Int {
    grid.is_contact(other, at, x, y) == result.is_contact(x - left, y - top)
  }

  claim every x: Int, y: Int {
    result.is_contact(x, y) == grid.is_contact(other, at, x + left, y + top)
  }

  // Choosing each field by itself avoids a branch that can't be predicted.
  Layers {
    under: if at.x >= 0 { grid } else { other },
    over: if at.x >= 0 { other } else { grid },
    at: Point { x: at.x.abs(), y: if at.x >= 0 { at.y } else { -at.y } },
  }
}

inline fn Layers.width(self) -> Size { min(@over.width, @under.width - @at.x) }

inline fn Layers.height(self) -> Size { min(@under.height, @at.y + @over.height) - max(@at.y, 0) }

spec fn Layers.is_contact(self, x: Int, y: Int) -> Bool {
  opaque

  claim if result { 0 <= x < @width() and 0 <= y < @height() }

  0 <= x < @width()
    and 0 <= y < @height()
    and @over.is_set(x, y + max(-@at.y, 0))
    and @under.is_set(x + @at.x, y + max(@at.y, 0))
}

// Whether there's no contact in the columns before `right` of the rows above `end`.
spec fn Layers.is_clear(self, right: Int, end: Int) -> Bool {
  every x: Int, y: Int { x >= right or y >= end or not @is_contact(x, y) }
}

// Whether this is a right answer to a search of those columns and rows.
spec fn Layers.is_answer(self, found: Point?, right: Int, end: Int, any_will_do: Bool) -> Bool {
  first = found else return @is_clear(right, end)
  is_first = @is_clear(right, first.y) and @is_clear(first.x, first.y + 1)
  @is_contact(first.x, first.y) and (any_will_do or is_first)
}

simd fn Layers.touch(self) -> Bool {
  claim never panics
  claim result == any x: Int, y: Int { @is_contact(x, y) }

  if @width() == 0 or @height() == 0 { return false }

  // Solid shapes that touch at all usually do so in the middle row.
  @overlap(0).first_bit(@height() / 2) < word_bits or @search(any_will_do: true) is not none
}

simd fn Layers.first_contact(self) -> Point? {
  claim never panics
  claim @is_answer(result, @width(), @height(), false)

  if @width() == 0 or @height() == 0 { none } else { @search(any_will_do: false) }
}

// A sprite usually has one strip or two, which are searched in a single loop.
inline fn Layers.search(self, any_will_do: Bool) -> Point? {
  proved require @width() > 0, @height() > 0
  claim never panics
  claim @is_answer(result, @width(), @height(), any_will_do)

  if @width() > 2 * word_bits { return @search_by_bands(any_will_do) }
  left = @overlap(0)
  if @width() <= word_bits {
    y = try left.first_row(0, @height())
    return Point { x: left.first_bit(y), y }
  }

  right = @overlap(word_bits)
  y = try left.first_row_with(right, @height())
  x = left.first_bit(y)
  Point { x: x + Int(x == word_bits) * right.first_bit(y), y }
}

// Each band is taller than all those above it, so a contact near the top is found early.
simd fn Layers.search_by_bands(self, any_will_do: Bool) -> Point? {
  claim never panics
  claim @is_answer(result, @width(), @height(), any_will_do)

  var top = 0
  while top < @height() {
    // Nothing touches above this band, so its first contact is the first of all.
    invariant @is_clear(@width(), top)

    end = min(4 * top + lanes, @height())
    if @search_band(Interval { start: top, end }, any_will_do) is some(found) { return found }
    top = end
  }

  none
}

inline fn Layers.search_band(self, band: Interval, any_will_do: Bool) -> Point? {
  require band.end <= @height()
  proved require @is_clear(@width(), band.start)
  claim never panics
  claim @is_answer(result, @width(), band.end, any_will_do)

  var first: Point? = none, rows = band.size()
  for x in 0..@width() by word_bits {
    invariant x % word_bits == 0 and 0 <= rows <= band.size()
    invariant band.start + rows == (first?.y else band.end)
    invariant @is_answer(first, x, band.end, false)

    overlap = @overlap(x)

    // A contact that's further right only comes first if it's higher.
    rows = overlap.first_row(band.start, rows) else continue
    y = band.start + rows
    first = Point { x: x + overlap.first_bit(y), y }
    if any_will_do or rows == 0 { break }
  }

  first
}

// Returns the shared part of the upper grid's strip that starts at column x.
inline fn Layers.overlap(self, x: Size) -> Overlap {
  require x < @width(), @height() > 0
  proved require x % word_bits == 0
  claim never panics
  claim result.has_rows(@height())
  claim every bit in 0..word_bits, y in 0..@height() {
    result.is_contact(y, bit) == @is_contact(x + bit, y)
  }

  claim every column in x..x + word_bits, y in 0..@height() {
    @is_contact(column, y) == result.is_contact(y, column - x)
  }

  size = @height() + spare_words
  start = @over.index(x, max(-@at.y, 0))
  left = @under.index(@at.x + x, max(@at.y, 0))
  right = @under.index(@at.x + min(x + word_bits, @width() - 1), max(@at.y, 0))
  overlap = Overlap {
    words: @over.words[start..start + size],
    left: @under.words[left..left + size],
    right: @under.words[right..right + size],
    shift: @at.x % word_bits,
    mask: mask_through(min(@width() - x, word_bits) - 1).rotate_left(@at.x),
  }

  prove every bit in 0..word_bits, y in 0..@height() {
    overlap.is_contact(y, bit) == @is_contact(x + bit, y)
  } by {
    under = @at.x + x + bit
    rotation_moves_bit(
      mask_through(min(@width() - x, word_bits) - 1),
      @at.x,
      bit,
      under % word_bits,
    )
  }

  overlap
}
