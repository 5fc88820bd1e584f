// Why a flood flips the whole of one region, and nothing else. In each lemma, `before` is the
// terrain that it began with, and `now` is what's still open.

part of bitgrid

spec fn Terrain.count(self) -> Int {
  opaque

  claim 0 <= result <= @grid.width * @grid.height <= max_bits by {
    count_is_within_area(@bounds(), (x, y) => @has(x, y))
  }

  count_where(@bounds(), (x, y) => @has(x, y))
}

// Whether two terrains differ only in their grids' bits.
spec fn Terrain.is_like(self, other: Terrain) -> Bool {
  @value == other.value
    and @neighbors == other.neighbors
    and @within == other.within
    and @bounds() == other.bounds()
}

spec fn Terrain.has_piece(self, piece: Piece) -> Bool {
  every x: Int, y: Int {
    if piece.has(x, y) { @has(x, y) }
  }
}

spec fn Terrain.flips_to(self, next: Terrain, piece: Piece) -> Bool {
  @is_like(next)
    and piece.is_real()
    and @has_piece(piece)
    and every x: Int, y: Int { (next.is_set(x, y) != @is_set(x, y)) == piece.has(x, y) }
}

// Whether only bits of the region have been flipped or are open seeds, and the seeds cut the
// flipped bits off from the other open ones.
spec fn is_flooding(
  before: Terrain,
  now: Terrain,
  start: Point,
  pending: Pending,
  seeds: Piece,
) -> Bool {
  before.is_like(now)
    and before.has(start.x, start.y)
    and (every x: Int, y: Int {
      if now.is_set(x, y) != before.is_set(x, y) { before.joins(start, x, y) }
    })
    and (every x: Int, y: Int {
      if (seeds.has(x, y) or pending.has_seed(x, y)) and before.has(x, y) {
        before.joins(start, x, y)
      }
    })
    and (not now.has(start.x, start.y) or seeds.has(start.x, start.y))
    and every a: Point, b: Point {
      if before.has(a.x, a.y)
          and not now.has(a.x, a.y)
          and now.has(b.x, b.y)
          and now.neighbors.allow(b.x - a.x, b.y - a.y) {
        seeds.has(b.x, b.y) or pending.has_seed(b.x, b.y)
      }
    }
}

// Whether the tally is that of the bits which have been flipped.
spec fn Tally.is_partway(self, before: Terrain, now: Terrain, start: Point) -> Bool {
  @count == before.count() - now.count() >= Int(not now.has(start.x, start.y))
    and @is_tight(before, start)
    and every x: Int, y: Int {
      if before.has(x, y) and not now.has(x, y) { @covers(x, y) }
    }
}

proof fn flood_starts(before: Terrain, start: Point, pending: Pending, seeds: Piece, tally: Tally) {
  require before.has(start.x, start.y),
    everywhere.has(start.x, start.y),
    pending.is_empty(),
    tally == Tally.new(start)
  require every x: Int, y: Int { seeds.has(x, y) == (x == start.x and y == start.y) }
  claim is_flooding(before, before, start, pending, seeds)
    and tally.is_partway(before, before, start)

  region_has_its_start(before, start)
}

proof fn runs_are_in_the_region(
  before: Terrain,
  now: Terrain,
  start: Point,
  pending: Pending,
  seeds: Piece,
  open: Piece,
  piece: Piece,
) {
  require is_flooding(before, now, start, pending, seeds), now.has_piece(open), piece.is_real()
  require open.strip == seeds.strip, open.y == seeds.y
  require piece == Piece { ..seeds, bits: runs_with(open.bits, seeds.bits) }
  claim every x: Int, y: Int {
    if piece.has(x, y) { before.joins(start, x, y) }
  }

  (left, y) = (piece.strip * word_bits, piece.y)
  prove every bit in 0..64 {
    if bit_at(open.bits, bit)
        and (bit_at(seeds.bits, bit)
          or before.joins(start, left + bit - 1, y)
          or before.joins(start, left + bit + 1, y)) {
      before.joins(start, left + bit, y)
    }
  } by {
    x = left + bit
    prove open.has(x, y) and now.has(x, y) and before.has(x, y)
    if before.joins(start, x - 1, y) {
      region_has_a_neighbor(before, start, x - 1, y, Point { x, y })
    }

    if before.joins(start, x + 1, y) {
      region_has_a_neighbor(before, start, x + 1, y, Point { x, y })
    }
  }

  spreads_through_runs(open.bits, seeds.bits, bit => before.joins(start, left + bit, y))
}

proof fn flip_lowers_the_count(now: Terrain, next: Terrain, piece: Piece) {
  require now.flips_to(next, piece), now.left % word_bits == 0
  claim next.count() == now.count() - ones_below(piece.bits, word_bits) < now.count()

  counts_add(
    now.bounds(),
    (x, y) => now.has(x, y),
    (x, y) => next.has(x, y),
    (x, y) => piece.has(x, y),
  )
  piece_counts_its_bits(now.bounds(), piece)
}

proof fn flip_keeps_flooding(
  before: Terrain,
  now: Terrain,
  next: Terrain,
  start: Point,
  pending: Pending,
  seeds: Piece,
  piece: Piece,
  next_pending: Pending,
  next_seeds: Piece,
) {
  require is_flooding(before, now, start, pending, seeds), now.flips_to(next, piece)
  require every x: Int, y: Int {
    if piece.has(x, y) { before.joins(start, x, y) }
  }

  require every x: Int, y: Int {
    if seeds.has(x, y) and now.has(x, y) { piece.has(x, y) }
  }

  require every x: Int, y: Int { next_pending.has_seed(x, y) or not pending.has_seed(x, y) }
  require every x: Int, y: Int {
    if next_pending.has_seed(x, y) or next_seeds.has(x, y) {
      pending.has_seed(x, y) or piece.is_near(now.neighbors, x, y)
    } else {
      not (piece.is_near(now.neighbors, x, y) and next.has(x, y))
    }
  }

  claim is_flooding(before, next, start, next_pending, next_seeds)

  prove every x: Int, y: Int {
    if piece.is_near(now.neighbors, x, y) and before.has(x, y) { before.joins(start, x, y) }
  } by {
    column = if piece.has(x, piece.y) {
      x
    } else if piece.has(x - 1, piece.y) {
      x - 1
    } else {
      x + 1
    }

    region_has_a_neighbor(before, start, column, piece.y, Point { x, y })
  }
}

proof fn tally_keeps_up(
  before: Terrain,
  now: Terrain,
  next: Terrain,
  start: Point,
  tally: Tally,
  piece: Piece,
  next_tally: Tally,
) {
  require tally.is_partway(before, now, start),
    now.flips_to(next, piece),
    next_tally.adds(tally, piece),
    now.left % word_bits == 0
  require every x: Int, y: Int {
    if piece.has(x, y) { before.joins(start, x, y) }
  }

  claim next_tally.is_partway(before, next, start)

  flip_lowers_the_count(now, next, piece)
  prove piece.has(first_column(piece.strip, piece.bits), piece.y)
}

proof fn flood_ends(
  before: Terrain,
  now: Terrain,
  start: Point,
  pending: Pending,
  seeds: Piece,
  tally: Tally,
) {
  require is_flooding(before, now, start, pending, seeds), tally.is_partway(before, now, start)
  require pending.is_empty(), every x: Int, y: Int { not (seeds.has(x, y) and now.has(x, y)) }
  claim every x: Int, y: Int {
    (now.is_set(x, y) != before.is_set(x, y)) == before.joins(start, x, y)
  }

  claim tally.describes(before, start)

  spreads_through_region(before, start, (x, y) => before.has(x, y) and not now.has(x, y))
  counts_add(
    before.bounds(),
    (x, y) => before.has(x, y),
    (x, y) => now.has(x, y),
    (x, y) => before.joins(start, x, y),
  )
  prove before.count() == now.count() + before.count_at(start)
}
