// The work that a flood has yet to do.

part of bitgrid

// A flood goes up or down a strip for as long as it can. Keeping to one direction lets it widen to
// whole words, and takes it through memory in order.
data Sweep { seeds: Piece, dy: Step }

type Step = Int where it == -1 or it == 1

// Seeds at the edge of a strip, which are the same bits of each row from `top` to `bottom`. A sweep
// for each row would take more memory than a narrow grid does.
data Crossing { strip: Int, bits: u64, top: Offset, bottom: Offset, dy: Step } where top <= bottom

spec fn Crossing.has(self, x: Int, y: Int) -> Bool {
  @top <= y <= @bottom and Piece { strip: @strip, y: @top, bits: @bits }.has(x, @top)
}

// Takes in the other's rows if they meet or overlap its own, and returns whether it did.
inline fn Crossing.absorb(edit self, other: Crossing) -> Bool {
  claim every x: Int, y: Int {
    @has(x, y) == ((old self).has(x, y) or (result and other.has(x, y)))
  }

  if @strip != other.strip or @bits != other.bits { return false }
  if other.top > @bottom + 1 or other.bottom < @top - 1 { return false }
  @top = min(@top, other.top)
  @bottom = max(@bottom, other.bottom)
  true
}

// A flood takes its turns in the current strip first, and then its oldest crossing into another.
// That finishes one strip before it starts the next, so open space leaves only a few pending.
type Pending { turns: List<Sweep> = [], crossings: Deque<Crossing> = Deque() }

spec fn Pending.is_empty(self) -> Bool { @turns.size == 0 and @crossings.size == 0 }

spec fn has_seed(pending: Pending, x: Int, y: Int) -> Bool {
  opaque
  (any turn in pending.turns { turn.seeds.has(x, y) })
    or any crossing in pending.crossings.items() { crossing.has(x, y) }
}

inline fn Pending.add_turn(edit self, turn: Sweep) {
  claim every x: Int, y: Int {
    has_seed(self, x, y) == (has_seed(old self, x, y) or turn.seeds.has(x, y))
  }

  @turns.push(turn)
}

// A strip is left by its two edges in turn, so a crossing may carry on either of the last two.
inline fn Pending.add_crossing(edit self, crossing: Crossing) {
  claim every x: Int, y: Int {
    has_seed(self, x, y) == (has_seed(old self, x, y) or crossing.has(x, y))
  }

  size = @crossings.size
  if size >= 1 and @crossings[size - 1].absorb(crossing) { return }
  if size >= 2 and @crossings[size - 2].absorb(crossing) { return }
  @crossings.push_back(crossing)
}

// Takes a turn, or else one row of a crossing.
inline fn Pending.next_sweep(edit self) -> Sweep? {
  claim (result is none) == (old self).is_empty() and (result is not none or @is_empty())
  claim every x: Int, y: Int {
    has_seed(old self, x, y)
      == (has_seed(self, x, y) or (result is some(sweep) and sweep.seeds.has(x, y)))
  }

  if @turns.pop() is some(turn) { return turn }
  Crossing { strip, bits, top, bottom, dy } = try @crossings.first()
  if top < bottom { @crossings[0].top = top + 1 } else { @crossings.pop_front() }
  Sweep { seeds: Piece { strip, y: top, bits }, dy }
}

fn Pending.rows_in_first_crossing(self) -> Int {
  first = @crossings.first() else return 0
  first.bottom - first.top + 1
}
