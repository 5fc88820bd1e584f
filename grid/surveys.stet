// Finding regions without changing their grid, by flooding a copy of part of it.

part of bitgrid

// Regions are taken out of the terrain one at a time, and the rest of its bits are open.
type Survey {
  terrain: ProofOnly<Terrain>,
  flood: Flood,
  // This starts at the edge of a strip, so that its words line up with the grid's.
  excerpt: Grid,
  // No bit before this one in reading order is open.
  cursor: Point,
  pending: Pending = Pending {},
}
  claim @flood.fits(@excerpt)
    and @pending.is_empty()
    and @flood.window.contains(@cursor.x, @cursor.y)
  claim @flood.terrain(@excerpt).is_rest_of(@terrain)
  claim every x: Int, y: Int {
    not (@flood.terrain(@excerpt).has(x, y) and @cursor.is_after(x, y))
  }

spec fn Survey.rest(self) -> Terrain { @flood.terrain(@excerpt) }

// Whether this is the same survey at a later time.
spec fn Survey.follows(self, earlier: Survey) -> Bool {
  @terrain == earlier.terrain and @flood == earlier.flood and every x: Int, y: Int {
    if @rest().has(x, y) { earlier.rest().has(x, y) }
  }
}

// Returns none if the rectangle has none of the grid's bits.
fn Survey.of(grid: Grid, value: Bool, neighbors: Neighbors, within: Rect) -> Survey? {
  spec terrain = grid.terrain(value, neighbors, within)

  claim never panics
  claim if result is some(survey) { survey.terrain == terrain }
  claim every x: Int, y: Int {
    terrain.has(x, y) == (result is some(survey) and survey.rest().has(x, y))
  }

  window = try grid.window(within)
  first_strip = window.columns.start / word_bits
  left = first_strip * word_bits
  flood = Flood { ..Flood.new(window, value, neighbors), first_strip, top: window.rows.start }
  excerpt = grid.cropped(Rect { ..window.rect(), x: left, width: window.columns.end - left })
  proof survey_starts(flood.terrain(excerpt), terrain)
  Survey { terrain: proof_only(terrain), flood, excerpt, cursor: window.corner() }
}

// Takes the region of an open bit.
simd fn Survey.take_region(edit self, start: Point) -> Region {
  proved require @rest().has(start.x, start.y)
  claim never panics
  claim result.describes(@terrain, start)
  claim @follows(old self) and @rest().count() < (old self).rest().count()
  claim every x: Int, y: Int {
    @rest().has(x, y) == ((old self).rest().has(x, y) and not @terrain.joins(start, x, y))
  }

  region = @flood.flip_region(edit @excerpt, start, edit @pending).region()
  proof region_is_taken((old self).rest(), @flood.terrain(@excerpt), @terrain, start, region)
  region
}

// Takes the region of the first open bit in reading order.
fn Survey.next_region(edit self) -> Region? {
  spec before = (old self).rest()

  claim never panics
  claim @follows(old self)
  claim if result is some(region) {
    region.describes(@terrain, region.first)
      and before.has(region.first.x, region.first.y)
      and @rest().count() < before.count()
  }

  claim every x: Int, y: Int {
    if before.has(x, y) {
      result is some(region)
        and not region.first.is_after(x, y)
        and @rest().has(x, y) != @terrain.joins(region.first, x, y)
    }
  }

  first = try @first_open()
  @cursor = first
  proof region_has_its_start(@terrain, first)
  region = @take_region(first)
  prove region.first == first
  region
}

fn Survey.first_open(self) -> Point? {
  claim never panics
  claim if result is some(first) { @rest().has(first.x, first.y) }
  claim every x: Int, y: Int {
    if @rest().has(x, y) { result is some(first) and not first.is_after(x, y) }
  }

  span = @flood.span
  for y in @cursor.y..@flood.window.rows.end {
    invariant every x: Int, row: Int {
      if @rest().has(x, row) { row >= y }
    }

    start = if y == @cursor.y { @cursor.x / word_bits } else { span.first }
    for strip in start..span.last + 1 {
      invariant every x: Int {
        if @rest().has(x, y) { x >= strip * word_bits }
      }

      open = @flood.open_bits(@excerpt, strip, y)
      if open != 0 { return Piece { strip, y, bits: open }.first() }
    }
  }

  none
}

// Takes each region that has a bit under a set bit of the mask.
fn Survey.take_regions_under(edit self, mask: Grid, at: Point) {
  proved require @terrain.grid.meets(mask, at), @has_only_taken_under(mask, at)
  claim never panics
  claim @terrain == (old self).terrain and @has_only_taken_under(mask, at)
  claim every x: Int, y: Int { not (@rest().has(x, y) and mask.lies_on(at, x, y)) }

  area = @area()
  aligned = mask.cropped(Rect { ..area, x: area.x - at.x, y: area.y - at.y })
  prove every x: Int, y: Int {
    if area.has(x, y) {
      @flood.terrain(aligned).is_set(x, y) == mask.lies_on(at, x, y)
    }
  }

  (span, rows) = (@flood.span, @flood.window.rows)
  for strip in span.first..span.last + 1 {
    invariant @follows(old self) and @has_only_taken_under(mask, at)
    invariant every x: Int, y: Int {
      if @rest().has(x, y) and mask.lies_on(at, x, y) { x >= strip * word_bits }
    }

    for row in rows.start..rows.end {
      invariant @follows(old self) and @has_only_taken_under(mask, at)
      invariant every x: Int, y: Int {
        if @rest().has(x, y) and mask.lies_on(at, x, y) { x >= (strip + Int(y < row)) * word_bits }
      }

      seeds = Piece { strip, y: row, bits: @flood.word(aligned, strip, row) }
      prove every x: Int, y: Int {
        if @rest().has(x, y) {
          seeds.has(x, y) == (seeds.spans(x, y) and mask.lies_on(at, x, y))
        }
      }

      @take_regions_with(seeds)
    }
  }
}

spec fn Survey.has_only_taken_under(self, mask: Grid, at: Point) -> Bool {
  every x: Int, y: Int {
    if @terrain.has(x, y) and not @rest().has(x, y) { @terrain.is_reached(mask, at, x, y) }
  }
}

// Takes each region that has one of the seeds in it.
inline fn Survey.take_regions_with(edit self, seeds: Piece) {
  spec before = (old self).rest()

  claim never panics
  claim @follows(old self) and @has_only_taken_with(before, seeds)
  claim every x: Int, y: Int { not (@rest().has(x, y) and seeds.has(x, y)) }

  var open = @flood.open_part(@excerpt, seeds)
  while open.bits != 0 {
    invariant @follows(old self) and @has_only_taken_with(before, seeds)
    invariant open.bits == 0 or open.is_real()
    invariant every x: Int, y: Int { open.has(x, y) == (seeds.has(x, y) and @rest().has(x, y)) }
    decreases open.bits

    proof region_has_its_start(@terrain, open.first())
    _ = @take_region(open.first())
    open = @flood.open_part(@excerpt, open.without_first())
  }
}

spec fn Survey.has_only_taken_with(self, before: Terrain, seeds: Piece) -> Bool {
  every x: Int, y: Int {
    if before.has(x, y) and not @rest().has(x, y) {
      any seed: Point {
        seeds.has(seed.x, seed.y) and before.has(seed.x, seed.y) and @terrain.joins(seed, x, y)
      }
    }
  }
}

// Returns a rectangle of the surveyed grid, with just the bits of the regions that were taken set.
fn Survey.taken(self, grid: Grid, area: Rect) -> Grid {
  proved require grid == @terrain.grid, grid.encloses(area)
  claim never panics
  claim result.width == area.width and result.height == area.height
  claim every x: Int, y: Int {
    if area.has(x, y) {
      result.is_set(x - area.x, y - area.y) == (@terrain.has(x, y) and not @rest().has(x, y))
    }
  }

  from = @area()
  to = Point { x: from.x - area.x, y: from.y - area.y }
  var mask = Grid.new(area.width, area.height)
  mask.copy_rect(grid, from, to)
  mask.draw(@excerpt, to, :xor)
  mask
}

// Returns where the excerpt is in the whole grid.
fn Survey.area(self) -> Rect {
  Rect { ..@excerpt.bounds(), x: @flood.first_strip * word_bits, y: @flood.top }
}
