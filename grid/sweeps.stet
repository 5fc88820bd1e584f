// The work that a flood has yet to do.

part of bitgrid

// A flood goes up or down a strip for as long as it can. Keeping to one direction lets it widen to
// whole words, and takes it through memory in order. The seeds are the bits that it tries next.
data Sweep { seeds: Piece, dy: Direction }

// Up or down, as the amount that's added to y.
type Direction = Int where it == -1 or it == 1

// One of a grid's rows, or the one just above or below them.
type Row = Int where -1 <= it <= max_side

// Where a sweep passed an opening into the next strip. Its seeds are in that strip's first or last
// column, from row `top` to row `bottom`. A sweep for each of them would take more memory than a
// narrow grid does.
data Crossing { x: Size, top: Row, bottom: Row, dy: Direction } where top <= bottom

spec fn Crossing.has(self, x: Int, y: Int) -> Bool { x == @x and @top <= y <= @bottom }

// Takes in the other's rows if they meet or overlap its own, and returns whether it did.
inline fn Crossing.absorb(edit self, other: Crossing) -> Bool {
  claim every x: Int, y: Int {
    @has(x, y) == ((old self).has(x, y) or (result and other.has(x, y)))
  }

  if other.x != @x or other.top > @bottom + 1 or other.bottom < @top - 1 { return false }
  @top = min(@top, other.top)
  @bottom = max(@bottom, other.bottom)
  true
}

// The openings that a flood has passed, and has yet to go into. A reversal is a sweep that goes
// back along the current strip, from open bits that another sweep found behind it as it widened.
type Pending { reversals: List<Sweep> = [], crossings: Deque<Crossing> = Deque() }

spec fn Pending.is_empty(self) -> Bool { @reversals.size == 0 and @crossings.size == 0 }

spec fn Pending.has_seed(self, x: Int, y: Int) -> Bool {
  opaque
  (any reversal in @reversals { reversal.seeds.has(x, y) })
    or any crossing in @crossings.items() { crossing.has(x, y) }
}

inline fn Pending.add_reversal(edit self, reversal: Sweep) {
  claim every x: Int, y: Int {
    @has_seed(x, y) == ((old self).has_seed(x, y) or reversal.seeds.has(x, y))
  }

  @reversals.push(reversal)
}

// A strip is left by its two edges in turn, so a crossing may carry on either of the last two.
inline fn Pending.add_crossing(edit self, crossing: Crossing) {
  claim every x: Int, y: Int {
    @has_seed(x, y) == ((old self).has_seed(x, y) or crossing.has(x, y))
  }

  size = @crossings.size
  if size >= 1 and @crossings[size - 1].absorb(crossing) { return }
  if size >= 2 and @crossings[size - 2].absorb(crossing) { return }
  @crossings.push_back(crossing)
}

inline fn Pending.take_latest_reversal(edit self) -> Sweep? { @reversals.pop() }

inline fn Pending.oldest_crossing(self) -> Crossing? { @crossings.first() }

// Drops the oldest crossing's seeds in row y and above it, and the crossing too if that's them all.
inline fn Pending.drop_seeds_through(edit self, y: Row) {
  if y < @crossings[0].bottom { @crossings[0].top = y + 1 } else { @crossings.pop_front() }
}

fn Pending.rows_in_oldest_crossing(self) -> Int {
  oldest = @oldest_crossing() else return 0
  oldest.bottom - oldest.top + 1
}

// Takes a reversal, or else one seed of a crossing. That finishes one strip before it starts the
// next, so open space leaves only a few pending.
inline fn Flood.next_sweep(self, grid: Grid, edit pending: Pending) -> Sweep? {
  proved require @fits(grid)
  claim (result is none) == (old pending).is_empty() and (result is not none or pending.is_empty())
  claim every x: Int, y: Int {
    if pending.has_seed(x, y) or (result is some(sweep) and sweep.seeds.has(x, y)) {
      (old pending).has_seed(x, y)
    } else {
      not ((old pending).has_seed(x, y) and @terrain(grid).has(x, y))
    }
  }

  if pending.take_latest_reversal() is some(reversal) { return reversal }
  Crossing { x, top, bottom, dy } = try pending.oldest_crossing()

  // The sweep from a crossing's first seed has usually flipped the rest.
  var y = top
  while y < bottom and @open_part(grid, Piece.at(x, y)).bits == 0 {
    invariant top <= y <= bottom and every row in top..y { not @terrain(grid).has(x, row) }

    y += 1
  }

  pending.drop_seeds_through(y)
  Sweep { seeds: Piece.at(x, y), dy }
}
