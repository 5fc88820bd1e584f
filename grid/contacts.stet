// Overlap tests. In each, the other grid is laid over this one with its top left corner on `at`.

part of bitgrid

// Whether a set bit of one grid lies on a set bit of the other. Being side by side isn't enough.
pub inline fn Grid.touches(self, other: Grid, at: Point) -> Bool {
  @meets(other, at) and Layers.of(self, other, at).touch()
}

// Returns the leftmost position in the top row where the two touch, in this grid's coordinates.
pub inline fn Grid.first_contact(self, other: Grid, at: Point) -> Point? {
  if not @meets(other, at) { return none }
  found = try Layers.of(self, other, at).first_contact()
  Point { x: found.x + max(at.x, 0), y: found.y + max(at.y, 0) }
}

inline fn Grid.meets(self, other: Grid, at: Point) -> Bool {
  -other.width < at.x < @width and -other.height < at.y < @height
}

// Two grids, of which the one that starts further right is on top. The columns that they share then
// begin at the edge of one of its strips. Contacts are counted from the corner of the shared part.
data Layers { under: read Grid, over: read Grid, at: Point }
  where at.x >= 0 and under.meets(over, at)

inline fn Layers.of(grid: Grid, other: Grid, at: Point) -> Layers {
  require grid.meets(other, at)

  // Choosing each field by itself avoids a branch that can't be predicted.
  Layers {
    under: if at.x >= 0 { grid } else { other },
    over: if at.x >= 0 { other } else { grid },
    at: Point { x: at.x.abs(), y: if at.x >= 0 { at.y } else { -at.y } },
  }
}

inline fn Layers.width(self) -> Size { min(@over.width, @under.width - @at.x) }

inline fn Layers.height(self) -> Size { min(@under.height, @at.y + @over.height) - max(@at.y, 0) }

simd fn Layers.touch(self) -> Bool {
  if @width() == 0 or @height() == 0 { return false }

  // Solid shapes that touch at all usually do so in the middle row.
  @overlap(0).contacts(@height() / 2) != 0 or @search(any_will_do: true) is not none
}

simd fn Layers.first_contact(self) -> Point? {
  if @width() == 0 or @height() == 0 { none } else { @search(any_will_do: false) }
}

// A sprite usually has one strip or two, which are searched in a single loop.
inline fn Layers.search(self, any_will_do: Bool) -> Point? {
  if @width() > 2 * word_bits { return @search_by_bands(any_will_do) }
  left = @overlap(0)
  if @width() <= word_bits {
    y = try find_set_word(@height(), row => left.contacts_from(row))
    return Point { x: left.contacts(y).trailing_zeros(), y }
  }

  right = @overlap(word_bits)
  y = try find_set_word(
    @height(),
    row => union_of(left.contacts_from(row), right.contacts_from(row)),
  )
  (in_left, in_right) = (left.contacts(y), right.contacts(y))
  Point { x: in_left.trailing_zeros() + Int(in_left == 0) * in_right.trailing_zeros(), y }
}

// Each band is taller than all those above it, so a contact near the top is found early.
simd fn Layers.search_by_bands(self, any_will_do: Bool) -> Point? {
  var top = 0
  while top < @height() {
    end = min(4 * top + lanes, @height())
    if @search_band(Interval { start: top, end }, any_will_do) is some(found) { return found }
    top = end
  }

  none
}

inline fn Layers.search_band(self, band: Interval, any_will_do: Bool) -> Point? {
  require band.end <= @height()

  var first: Point? = none, rows = band.size()
  for x in 0..@width() by word_bits {
    overlap = @overlap(x)

    // A contact that's further right only comes first if it's higher.
    rows = find_set_word(rows, row => overlap.contacts_from(band.start + row)) else continue
    y = band.start + rows
    first = Point { x: x + overlap.contacts(y).trailing_zeros(), y }
    if any_will_do or rows == 0 { break }
  }

  first
}

// Returns the shared part of the upper grid's strip that starts at column x.
inline fn Layers.overlap(self, x: Size) -> Overlap {
  require x < @width(), @height() > 0

  size = @height() + spare_words
  start = @over.index(x, max(-@at.y, 0))
  left = @under.index(@at.x + x, max(@at.y, 0))
  right = @under.index(@at.x + min(x + word_bits, @width() - 1), max(@at.y, 0))
  Overlap {
    words: @over.words[start..start + size],
    left: @under.words[left..left + size],
    right: @under.words[right..right + size],
    shift: @at.x % word_bits,
    mask: mask_through(min(@width() - x, word_bits) - 1).rotate_left(@at.x),
  }
}
