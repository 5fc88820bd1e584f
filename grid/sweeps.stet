// The work that a flood has yet to do.

part of bitgrid

// A flood goes up or down a strip for as long as it can. Keeping to one direction lets it widen to
// whole words, and takes it through memory in order.
data Sweep { seeds: Piece, dy: Step }

type Step = Int where it == -1 or it == 1

// Seeds in a strip's first or last column, from row `top` to row `bottom`. A sweep for each of them
// would take more memory than a narrow grid does.
data Crossing { x: Size, top: Offset, bottom: Offset, dy: Step } where top <= bottom

spec fn Crossing.has(self, x: Int, y: Int) -> Bool { x == @x and @top <= y <= @bottom }

// Takes in the other's rows if they meet or overlap its own, and returns whether it did.
inline fn Crossing.absorb(edit self, other: Crossing) -> Bool {
  claim every x: Int, y: Int {
    @has(x, y) == ((old self).has(x, y) or (result and other.has(x, y)))
  }

  if other.x != @x or other.top > @bottom + 1 or other.bottom < @top - 1 { return false }
  @top = min(@top, other.top)
  @bottom = max(@bottom, other.bottom)
  true
}

// A flood takes its turns in the current strip first, and then its oldest crossing into another.
// That finishes one strip before it starts the next, so open space leaves only a few pending.
type Pending { turns: List<Sweep> = [], crossings: Deque<Crossing> = Deque() }

spec fn Pending.is_empty(self) -> Bool { @turns.size == 0 and @crossings.size == 0 }

spec fn has_seed(pending: Pending, x: Int, y: Int) -> Bool {
  opaque
  (any turn in pending.turns { turn.seeds.has(x, y) })
    or any crossing in pending.crossings.items() { crossing.has(x, y) }
}

inline fn Pending.add_turn(edit self, turn: Sweep) {
  claim every x: Int, y: Int {
    has_seed(self, x, y) == (has_seed(old self, x, y) or turn.seeds.has(x, y))
  }

  @turns.push(turn)
}

// A strip is left by its two edges in turn, so a crossing may carry on either of the last two.
inline fn Pending.add_crossing(edit self, crossing: Crossing) {
  claim every x: Int, y: Int {
    has_seed(self, x, y) == (has_seed(old self, x, y) or crossing.has(x, y))
  }

  size = @crossings.size
  if size >= 1 and @crossings[size - 1].absorb(crossing) { return }
  if size >= 2 and @crossings[size - 2].absorb(crossing) { return }
  @crossings.push_back(crossing)
}

// Takes a turn, or else one seed of a crossing.
inline fn Flood.next_sweep(self, grid: Grid, edit pending: Pending) -> Sweep? {
  proved require @fits(grid)
  claim (result is none) == (old pending).is_empty() and (result is not none or pending.is_empty())
  claim every x: Int, y: Int {
    if has_seed(pending, x, y) or (result is some(sweep) and sweep.seeds.has(x, y)) {
      has_seed(old pending, x, y)
    } else {
      not (has_seed(old pending, x, y) and @terrain(grid).has(x, y))
    }
  }

  if pending.turns.pop() is some(turn) { return turn }
  Crossing { x, top, bottom, dy } = try pending.crossings.first()

  // The sweep from a crossing's first seed has usually flipped the rest.
  var y = top
  while y < bottom and @open_part(grid, Piece.at(x, y)).bits == 0 {
    invariant top <= y <= bottom and every row in top..y { not @terrain(grid).has(x, row) }

    y += 1
  }

  if y < bottom { pending.crossings[0].top = y + 1 } else { pending.crossings.pop_front() }
  Sweep { seeds: Piece.at(x, y), dy }
}

fn Pending.rows_in_first_crossing(self) -> Int {
  first = @crossings.first() else return 0
  first.bottom - first.top + 1
}
