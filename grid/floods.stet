// Flooding, by which every call on regions finds them. A flood flips each bit that it reaches, so
// it needs no other record of where it has been, and costs only as much as its region does.

part of bitgrid

// Some bits of the word for row y of a strip.
data Piece { strip: Int, y: Int, bits: u64 }

// A flood goes up or down a strip for as long as it can. Keeping to one direction lets it widen to
// whole words, and takes it through memory in order.
data Sweep { seeds: Piece, dy: Step }

type Step = Int where it == -1 or it == 1

// Flips regions of the bits in a window that have `value`. Those that it has yet to flip are open.
type Flood {
  window: Window,
  span: Span,
  value: Bool,
  neighbors: Neighbors,
  // The grid that it edits may be an excerpt, which starts here. Positions are the whole grid's.
  first_strip: Size = 0,
  top: Size = 0,
  // Sweeps of the current strip go at the front, and the others at the back. With a stack, open
  // space would leave one for every word.
  pending: Deque<Sweep> = Deque(),
}

fn Flood.new(window: Window, value: Bool, neighbors: Neighbors) -> Flood {
  Flood { window, span: Span.of(window.columns), value, neighbors }
}

// Flips the region of an open bit, and adds it up. Inlining spares a caller the sums that it
// doesn't read.
inline fn Flood.flip_region(edit self, edit grid: Grid, start: Point) -> Tally {
  var tally = Tally.new(start)
  @add_sweep(
    grid,
    Piece { strip: start.x / word_bits, y: start.y, bits: with_bit(0, start.x % word_bits, true) },
    1,
  )
  while @pending.pop_front() is some(Sweep { seeds: first, dy }) {
    var seeds = first
    while @flip_runs(edit grid, seeds) is some(piece) {
      tally.add(piece)
      seeds = @branch(grid, piece, dy)
    }
  }

  tally
}

// Flips each run of a word's open bits that has one of the seeds in it, and returns those runs.
inline fn Flood.flip_runs(self, edit grid: Grid, seeds: Piece) -> Piece? {
  Piece { strip, y, .. } = seeds
  open = @open_bits(grid, strip, y)
  if open & seeds.bits == 0 { return none }
  bits = runs_with(open, open & seeds.bits)
  grid.set_word(strip - @first_strip, y - @top, @word(grid, strip, y) ^ bits)
  Piece { strip, y, bits }
}

// Leaves sweeps pending for a piece's open neighbors, except for those that are ahead of it, which
// it returns.
inline fn Flood.branch(edit self, grid: Grid, piece: Piece, dy: Step) -> Piece {
  Piece { strip, y, bits } = piece
  if bit_at(bits, 0) {
    @cross(grid, Piece { strip: strip - 1, y, bits: 1 << (word_bits - 1) }, dy)
  }

  if bit_at(bits, word_bits - 1) { @cross(grid, Piece { strip: strip + 1, y, bits: 1 }, dy) }
  near = if @neighbors == :sides { bits } else { bits | beside(bits) }
  @add_sweep(grid, Piece { strip, y: y - dy, bits: near }, -dy, is_next: true)
  Piece { strip, y: y + dy, bits: near }
}

// Crosses into a strip, by a bit in its first or last column.
inline fn Flood.cross(edit self, grid: Grid, edge: Piece, dy: Step) {
  @add_sweep(grid, edge, dy)
  if @neighbors == :sides_and_corners {
    @add_sweep(grid, Piece { ..edge, y: edge.y - 1 }, dy)
    @add_sweep(grid, Piece { ..edge, y: edge.y + 1 }, dy)
  }
}

inline fn Flood.add_sweep(edit self, grid: Grid, seeds: Piece, dy: Step, is_next: Bool = false) {
  if @open_bits(grid, seeds.strip, seeds.y) & seeds.bits == 0 { return }
  sweep = Sweep { seeds, dy }
  if is_next { @pending.push_front(sweep) } else { @pending.push_back(sweep) }
}

inline fn Flood.open_bits(self, grid: Grid, strip: Int, y: Int) -> u64 {
  if not (@span.first <= strip <= @span.last and @window.rows.start <= y < @window.rows.end) {
    return 0
  }

  masked(@word(grid, strip, y) ^ repeated(not @value), @span.mask(strip))
}

inline fn Flood.word(self, grid: Grid, strip: Size, y: Size) -> u64 {
  grid.words[(strip - @first_strip) * grid.height + y - @top]
}
