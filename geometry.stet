// Positions and rectangles, and how they're clipped to a grid. They may lie anywhere that an Int
// can.

pub data Point { x: Int, y: Int }

// Whether the point comes after (x, y) in reading order.
pub spec fn Point.is_after(self, x: Int, y: Int) -> Bool { @y > y or (@y == y and @x > x) }

// (x, y) is the top left corner.
pub data Rect { x: Int, y: Int, width: Size, height: Size }

pub spec fn Rect.has(self, x: Int, y: Int) -> Bool {
  0 <= x - @x < @width and 0 <= y - @y < @height
}

// The columns or rows in start..end. There's at least one.
pub data Interval { start: Size, end: Size } where start < end

pub fn Interval.size(self) -> Size { @end - @start }

pub spec fn Interval.has(self, at: Int) -> Bool { @start <= at < @end }

// Returns the part of start..start + length that's in 0..limit.
pub fn clip(start: Int, length: Size, limit: Size) -> Interval? {
  claim never panics
  claim every at: Int {
    (result is some(kept) and kept.start <= at < kept.end)
      == (start <= at < start + length and 0 <= at < limit)
  }

  if start >= limit { return none }
  first = max(start, 0)
  end = min(start + length, limit)
  if first < end { Interval { start: first, end } } else { none }
}

// A rectangle that has been clipped, and has at least one position.
pub data Window { columns: Interval, rows: Interval }

pub fn Window.contains(self, x: Int, y: Int) -> Bool {
  @columns.start <= x < @columns.end and @rows.start <= y < @rows.end
}

pub fn Window.rect(self) -> Rect {
  Rect { x: @columns.start, y: @rows.start, width: @columns.size(), height: @rows.size() }
}

pub fn Window.corner(self) -> Point { Point { x: @columns.start, y: @rows.start } }

pub spec fn Window.is_in(self, other: Window) -> Bool {
  other.contains(@columns.start, @rows.start) and other.contains(@columns.end - 1, @rows.end - 1)
}

// Returns its width plus its height, which grows each time that it widens.
pub fn Window.girth(self) -> Int { @columns.size() + @rows.size() }

// Returns the window that has just this point.
pub fn Window.of(point: Point) -> Window {
  Point { x, y } = point
  Window { columns: Interval { start: x, end: x + 1 }, rows: Interval { start: y, end: y + 1 } }
}

// Moves out each edge that a box inside the window reaches, though not past the limit.
pub fn Window.widened(self, box: Rect, limit: Window) -> Window {
  Window {
    columns: @columns.widened(box.x, box.width, limit.columns),
    rows: @rows.widened(box.y, box.height, limit.rows),
  }
}

// An edge moves by the box's length plus this, so that a region of a sprite's size fits in the
// first window. README.md's figures for a pick depend on this and the next.
const extra_step = 12

// A box that fills its interval may well go on to the limit. If that's at most this many steps
// long, going straight there saves the last two tries, which cost the most.
const shortcut_steps = 5

// The step grows with the box, so a search that starts again after each one costs only a few times
// as much as its last try. One that grew with the interval would count the earlier steps again.
fn Interval.widened(self, start: Int, length: Size, limit: Interval) -> Interval {
  require limit.start <= @start, @end <= limit.end
  claim limit.start <= result.start <= @start and @end <= result.end <= limit.end
  claim (result.start == @start) == (start > @start or @start == limit.start)
  claim (result.end == @end) == (start + length < @end or @end == limit.end)

  step = length + extra_step
  is_filled = start <= @start and start >= @end - length
  if is_filled and limit.size() <= shortcut_steps * step { return limit }
  Interval {
    start: if start > @start { @start } else { max(@start - step, limit.start) },
    end: if start < @end - length { @end } else { min(@end + step, limit.end) },
  }
}

// Along one axis, where a copy reads from and what it writes.
pub data Transfer { from: Size, to: Interval }

// Returns the position that's copied to this one.
pub spec fn Transfer.source_of(self, at: Int) -> Int { @from + at - @to.start }

// Clips a copy of `length` positions to those that are in both the source and the destination.
pub fn clip_transfer(
  from: Int,
  to: Int,
  length: Size,
  source_limit: Size,
  limit: Size,
) -> Transfer? {
  claim never panics
  claim every at: Int {
    (result is some(kept) and kept.to.start <= at < kept.to.end)
      == (to <= at < to + length and 0 <= at < limit and 0 <= from + at - to < source_limit)
  }

  claim if result is some(kept) { kept.from - kept.to.start == from - to }

  // Once these are ruled out, no sum below can overflow.
  if not (-length < from < source_limit and -length < to < limit) { return none }
  start = max(0, max(-from, -to))
  end = min(length, min(source_limit - from, limit - to))
  if start >= end { return none }
  Transfer { from: from + start, to: Interval { start: to + start, end: to + end } }
}
