// Flooding, by which every call on regions finds them. A flood flips each bit that it reaches, so
// it needs no other record of where it has been, and costs only as much as its region does.

part of bitgrid

// Flips regions of the bits in a window that have `value`. Those that it has yet to flip are open.
type Flood {
  window: Window,
  span: Span,
  value: Bool,
  neighbors: Neighbors,
  // The grid that it edits may be an excerpt, which starts here. Positions are the whole grid's.
  first_strip: Size = 0,
  top: Size = 0,
} where first_strip <= span.first and top <= window.rows.start
  claim @span.is_for(@window.columns)

fn Flood.new(window: Window, value: Bool, neighbors: Neighbors) -> Flood {
  Flood { window, span: Span.of(window.columns), value, neighbors }
}

// Whether a grid has all of the window.
spec fn Flood.fits(self, grid: Grid) -> Bool {
  @window.columns.end <= @first_strip * word_bits + grid.width
    and @window.rows.end <= @top + grid.height
}

spec fn Flood.terrain(self, grid: Grid) -> Terrain {
  Terrain {
    ..grid.terrain(@value, @neighbors, @window.rect()),
    left: @first_strip * word_bits,
    top: @top,
  }
}

// Flips the region of an open bit, and adds it up. Inlining spares a caller the sums that it
// doesn't read. `pending` is scratch space.
inline fn Flood.flip_region(self, edit grid: Grid, start: Point, edit pending: Pending) -> Tally {
  spec before = @terrain(old grid)

  proved require @fits(grid), before.has(start.x, start.y), pending.is_empty()
  claim never panics
  claim pending.is_empty() and grid.width == old grid.width and grid.height == old grid.height
  claim every x: Int, y: Int {
    (@terrain(grid).is_set(x, y) != before.is_set(x, y)) == before.joins(start, x, y)
  }

  claim result.describes(before, start) and @terrain(grid).count() < before.count()

  var sweep = Sweep { seeds: Piece.at(start.x, start.y), dy: 1 }
  var tally = Tally.new(start)
  proof flood_starts(before, start, pending, sweep.seeds, tally)
  loop {
    invariant is_flooding(before, @terrain(grid), start, pending, sweep.seeds)

    // The tally is that of the bits which have been flipped so far.
    invariant tally.is_partway(before, @terrain(grid), start)

    // Each pass flips a bit, or else leaves less pending.
    decreases (
      Int.max_value() - tally.count,
      pending.reversals.size,
      pending.crossings.size,
      pending.rows_in_oldest_crossing(),
    )

    spec (now, waiting, seeds, counted) = (@terrain(grid), pending, sweep.seeds, tally)
    if @runs_at(grid, sweep.seeds) is some(piece) {
      proof runs_are_in_the_region(
        before,
        now,
        start,
        pending,
        seeds,
        Piece { ..seeds, bits: @open_bits(grid, seeds.strip, seeds.y) },
        piece,
      )
      @flip(edit grid, piece)
      proof flip_lowers_the_count(now, @terrain(grid), piece)
      tally.add(piece)
      sweep.seeds = @branch(grid, piece, sweep.dy, edit pending)
      proof {
        flip_keeps_flooding(
          before,
          now,
          @terrain(grid),
          start,
          waiting,
          seeds,
          piece,
          pending,
          sweep.seeds,
        )
        tally_keeps_up(before, now, @terrain(grid), start, counted, piece, tally)
      }
    } else {
      proof if pending.is_empty() { flood_ends(before, now, start, pending, seeds, tally) }
      sweep = @next_sweep(grid, edit pending) else return tally
    }
  }
}

// Returns the runs of a word's open bits that have one of the seeds in them.
inline fn Flood.runs_at(self, grid: Grid, seeds: Piece) -> Piece? {
  spec terrain = @terrain(grid)

  proved require @fits(grid)
  claim every x: Int, y: Int {
    if seeds.has(x, y) and terrain.has(x, y) { result is some(piece) and piece.has(x, y) }
  }

  claim if result is some(piece) {
    open = @open_bits(grid, seeds.strip, seeds.y)
    piece == Piece { ..seeds, bits: runs_with(open, seeds.bits) } and piece.is_real()
  }

  claim every x: Int, y: Int {
    if result is some(piece) and piece.spans(x, y) {
      piece.has(x, y) == (terrain.has(x, y) and piece.is_near(@neighbors, x, y))
    }
  }

  open = @open_bits(grid, seeds.strip, seeds.y)
  if masked(open, seeds.bits) == 0 { return none }
  Piece { ..seeds, bits: runs_with(open, seeds.bits) }
}

inline fn Flood.flip(self, edit grid: Grid, piece: Piece) {
  proved require @fits(grid), piece.is_real(), @terrain(grid).has_piece(piece)
  claim @terrain(old grid).flips_to(@terrain(grid), piece)

  Piece { strip, y, bits } = piece
  prove piece.has(first_column(strip, bits), y)
  grid.set_word(strip - @first_strip, y - @top, @word(grid, strip, y) ^ bits)
}

// Leaves sweeps pending for a piece's open neighbors in other words, except for those that are
// ahead of it, which it returns.
inline fn Flood.branch(
  self,
  grid: Grid,
  piece: Piece,
  dy: Direction,
  edit pending: Pending,
) -> Piece {
  proved require @fits(grid), piece.is_real()
  claim every x: Int, y: Int { pending.has_seed(x, y) or not (old pending).has_seed(x, y) }
  claim every x: Int, y: Int {
    if pending.has_seed(x, y) or result.has(x, y) {
      (old pending).has_seed(x, y) or piece.is_near(@neighbors, x, y)
    } else {
      piece.spans(x, y) or not (piece.is_near(@neighbors, x, y) and @terrain(grid).has(x, y))
    }
  }

  Piece { strip, y, bits } = piece
  if bit_at(bits, 0) {
    @cross(grid, Piece { strip: strip - 1, y, bits: mask_from(word_bits - 1) }, dy, edit pending)
  }

  if bit_at(bits, word_bits - 1) {
    @cross(grid, Piece { strip: strip + 1, y, bits: mask_through(0) }, dy, edit pending)
  }

  near = if @neighbors == :sides { bits } else { thickened(bits) }
  behind = @open_part(grid, Piece { strip, y: y - dy, bits: near })
  if behind.bits != 0 { pending.add_reversal(Sweep { seeds: behind, dy: -dy }) }
  Piece { strip, y: y + dy, bits: near }
}

// Crosses into a strip, by a bit in its first or last column. Seeds that aren't open may be added
// too.
inline fn Flood.cross(self, grid: Grid, edge: Piece, dy: Direction, edit pending: Pending) {
  proved require @fits(grid), 0 <= edge.y < max_side
  proved require edge.bits == mask_through(0) or edge.bits == mask_from(word_bits - 1)
  claim every x: Int, y: Int { pending.has_seed(x, y) or not (old pending).has_seed(x, y) }
  claim every x: Int, y: Int {
    is_near = edge.has(x, edge.y) and @neighbors.allow(1, y - edge.y)
    if pending.has_seed(x, y) {
      (old pending).has_seed(x, y) or is_near
    } else {
      not (is_near and @terrain(grid).has(x, y))
    }
  }

  Piece { strip, y, bits } = edge
  var open = @open_bits(grid, strip, y), top = y, bottom = y
  if @neighbors == :sides_and_corners {
    (top, bottom) = (y - 1, y + 1)
    open |= @open_bits(grid, strip, top) | @open_bits(grid, strip, bottom)
  }

  if masked(open, bits) != 0 {
    pending.add_crossing(Crossing { x: first_column(strip, bits), top, bottom, dy })
  }
}

inline fn Flood.open_part(self, grid: Grid, piece: Piece) -> Piece {
  proved require @fits(grid)
  claim every x: Int, y: Int {
    result.has(x, y) == (piece.has(x, y) and @terrain(grid).has(x, y))
  }

  Piece { ..piece, bits: masked(@open_bits(grid, piece.strip, piece.y), piece.bits) }
}

inline fn Flood.open_bits(self, grid: Grid, strip: Int, y: Int) -> u64 {
  proved require @fits(grid)
  claim never panics
  claim result == 0 or Piece { strip, y, bits: result }.is_real()
  claim every x: Int {
    if 0 <= x - strip * word_bits < word_bits {
      bit_at(result, x - strip * word_bits) == @terrain(grid).has(x, y)
    }
  }

  if not (@span.first <= strip <= @span.last and @window.rows.start <= y < @window.rows.end) {
    return 0
  }

  masked(@word(grid, strip, y) ^ repeated(not @value), @span.mask(strip))
}

inline fn Flood.word(self, grid: Grid, strip: Size, y: Size) -> u64 {
  proved require @fits(grid), @span.first <= strip <= @span.last, @window.rows.has(y)
  claim never panics
  claim every bit in 0..word_bits {
    bit_at(result, bit) == @terrain(grid).is_set(strip * word_bits + bit, y)
  }

  proof word_has_its_columns(grid, strip - @first_strip, y - @top)
  grid.words[(strip - @first_strip) * grid.height + y - @top]
}
