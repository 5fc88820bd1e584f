// Flooding, by which every call on regions finds them. A flood flips each bit that it reaches, so
// it needs no other record of where it has been, and costs only as much as its region does.

part of bitgrid

// Which bits are next to each other.
pub type Neighbors = sides | sides_and_corners

// The calls on regions look within this rectangle unless they're given another. It covers any grid.
const everywhere = Rect { x: 0, y: 0, width: 1 << 56, height: 1 << 56 }

// Gives `value` to the whole region at a point, and returns how many bits changed.
pub fn Grid.flood(
  edit self,
  from: Point,
  value: Bool = true,
  neighbors: Neighbors = :sides,
  within: Rect = everywhere,
) -> Int {
  window = @window(within) else return 0
  if not window.contains(from.x, from.y) or @is_set(from.x, from.y) == value { return 0 }
  var flood = Flood.new(window, not value, neighbors)
  flood.flip_region(edit self, from)
}

// Returns the part of a rectangle that's in the grid.
fn Grid.window(self, area: Rect) -> Window? {
  columns = try clip(area.x, area.width, @width)
  rows = try clip(area.y, area.height, @height)
  Window { columns, rows }
}

// Some bits of the word for row y of a strip.
data Piece { strip: Int, y: Int, bits: u64 }

// A flood goes up or down a strip for as long as it can. Keeping to one direction lets it widen to
// whole words, and takes it through memory in order.
data Sweep { seeds: Piece, dy: Step }

type Step = Int where it == -1 or it == 1

// Flips regions of the bits in a window that have `value`. Those that it has yet to flip are open.
type Flood {
  window: Window,
  span: Span,
  value: Bool,
  neighbors: Neighbors,
  // Sweeps of the current strip go at the front, and the others at the back. With a stack, open
  // space would leave one for every word.
  pending: Deque<Sweep> = Deque(),
}

fn Flood.new(window: Window, value: Bool, neighbors: Neighbors) -> Flood {
  Flood { window, span: Span.of(window.columns), value, neighbors }
}

// Flips the region of an open bit, and returns how many bits it has.
simd fn Flood.flip_region(edit self, edit grid: Grid, start: Point) -> Int {
  var count = 0
  @add_sweep(
    grid,
    Piece { strip: start.x / word_bits, y: start.y, bits: with_bit(0, start.x % word_bits, true) },
    1,
  )
  while @pending.pop_front() is some(Sweep { seeds: first, dy }) {
    var seeds = first
    while @flip_runs(edit grid, seeds) is some(piece) {
      count += piece.bits.count_ones()
      seeds = @branch(grid, piece, dy)
    }
  }

  count
}

// Flips each run of a word's open bits that has one of the seeds in it, and returns those runs.
inline fn Flood.flip_runs(self, edit grid: Grid, seeds: Piece) -> Piece? {
  Piece { strip, y, .. } = seeds
  open = @open_bits(grid, strip, y)
  if open & seeds.bits == 0 { return none }
  bits = runs_with(open, open & seeds.bits)
  grid.set_word(strip, y, grid.words[strip * grid.height + y] ^ bits)
  Piece { strip, y, bits }
}

// Leaves sweeps pending for a piece's open neighbors, except for those that are ahead of it, which
// it returns.
inline fn Flood.branch(edit self, grid: Grid, piece: Piece, dy: Step) -> Piece {
  Piece { strip, y, bits } = piece
  if bit_at(bits, 0) {
    @cross(grid, Piece { strip: strip - 1, y, bits: 1 << (word_bits - 1) }, dy)
  }

  if bit_at(bits, word_bits - 1) { @cross(grid, Piece { strip: strip + 1, y, bits: 1 }, dy) }
  near = if @neighbors == :sides { bits } else { bits | beside(bits) }
  @add_sweep(grid, Piece { strip, y: y - dy, bits: near }, -dy, is_next: true)
  Piece { strip, y: y + dy, bits: near }
}

// Crosses into a strip, by a bit in its first or last column.
inline fn Flood.cross(edit self, grid: Grid, edge: Piece, dy: Step) {
  @add_sweep(grid, edge, dy)
  if @neighbors == :sides_and_corners {
    @add_sweep(grid, Piece { ..edge, y: edge.y - 1 }, dy)
    @add_sweep(grid, Piece { ..edge, y: edge.y + 1 }, dy)
  }
}

inline fn Flood.add_sweep(edit self, grid: Grid, seeds: Piece, dy: Step, is_next: Bool = false) {
  if @open_bits(grid, seeds.strip, seeds.y) & seeds.bits == 0 { return }
  sweep = Sweep { seeds, dy }
  if is_next { @pending.push_front(sweep) } else { @pending.push_back(sweep) }
}

inline fn Flood.open_bits(self, grid: Grid, strip: Int, y: Int) -> u64 {
  if not (@span.first <= strip <= @span.last and @window.rows.start <= y < @window.rows.end) {
    return 0
  }

  masked(grid.words[strip * grid.height + y] ^ repeated(not @value), @span.mask(strip))
}
