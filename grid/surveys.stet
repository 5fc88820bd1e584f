// Finding regions without changing their grid, by flooding a copy of part of it.

part of bitgrid

// The excerpt starts at the edge of a strip, so that its words line up with the grid's.
type Survey { flood: Flood, excerpt: Grid }

fn Survey.new(grid: Grid, window: Window, value: Bool, neighbors: Neighbors) -> Survey {
  Window { columns, rows } = window
  first_strip = columns.start / word_bits
  x = first_strip * word_bits
  Survey {
    flood: Flood { ..Flood.new(window, value, neighbors), first_strip, top: rows.start },
    excerpt: grid.cropped(Rect { x, y: rows.start, width: columns.end - x, height: rows.size() }),
  }
}

// Returns the region of an open bit, none of whose bits is open afterward.
simd fn Survey.take_region(edit self, start: Point) -> Region {
  @flood.flip_region(edit @excerpt, start).region()
}

// Takes each region that has a bit under a set bit of the mask, which is the size of the excerpt.
fn Survey.take_regions_under(edit self, mask: Grid) {
  (span, rows) = (@flood.span, @flood.window.rows)
  for strip in span.first..span.last + 1 {
    for y in rows.start..rows.end {
      @take_regions_with(Piece { strip, y, bits: @flood.word(mask, strip, y) })
    }
  }
}

// Takes each region that has one of the seeds in it.
inline fn Survey.take_regions_with(edit self, seeds: Piece) {
  loop {
    open = masked(@flood.open_bits(@excerpt, seeds.strip, seeds.y), seeds.bits)
    if open == 0 { return }
    _ = @take_region(Point { x: first_column(seeds.strip, open), y: seeds.y })
  }
}

// Returns the first open bit in reading order, given that there's none before `from`.
fn Survey.first_open(self, from: Point) -> Point? {
  span = @flood.span
  for y in from.y..@flood.window.rows.end {
    start = if y == from.y { from.x / word_bits } else { span.first }
    for strip in start..span.last + 1 {
      open = @flood.open_bits(@excerpt, strip, y)
      if open != 0 { return Point { x: first_column(strip, open), y } }
    }
  }

  none
}

// Returns a rectangle of the surveyed grid, with just the bits of the regions that were taken set.
fn Survey.taken(self, grid: Grid, area: Rect) -> Grid {
  from = @area()
  to = Point { x: from.x - area.x, y: from.y - area.y }
  var mask = Grid.new(area.width, area.height)
  mask.copy_rect(grid, from, to)
  mask.draw(@excerpt, to, :xor)
  mask
}

// Returns where the excerpt is in the whole grid.
fn Survey.area(self) -> Rect {
  Rect { ..@excerpt.bounds(), x: @flood.first_strip * word_bits, y: @flood.top }
}
