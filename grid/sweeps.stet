// The work that a flood has yet to do.

part of bitgrid

// A flood goes up or down a strip for as long as it can. Keeping to one direction lets it widen to
// whole words, and takes it through memory in order.
data Sweep { seeds: Piece, dy: Step }

type Step = Int where it == -1 or it == 1

spec fn has_seed(sweeps: Deque<Sweep>, x: Int, y: Int) -> Bool {
  opaque
  any sweep in sweeps.items() { sweep.seeds.has(x, y) }
}

inline fn enqueue(edit pending: Deque<Sweep>, sweep: Sweep, is_next: Bool) {
  claim every x: Int, y: Int {
    has_seed(pending, x, y) == (has_seed(old pending, x, y) or sweep.seeds.has(x, y))
  }

  if is_next { pending.push_front(sweep) } else { pending.push_back(sweep) }
}

inline fn next_sweep(edit pending: Deque<Sweep>) -> Sweep? {
  claim (result is none) == (old pending.size == 0) and pending.size == max(old pending.size - 1, 0)
  claim every x: Int, y: Int {
    has_seed(old pending, x, y)
      == (has_seed(pending, x, y) or (result is some(sweep) and sweep.seeds.has(x, y)))
  }

  pending.pop_front()
}
