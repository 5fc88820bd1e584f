// Positions and rectangles, and how they're clipped to a grid. They may lie anywhere that an Int
// can.

pub data Point { x: Int, y: Int }

// (x, y) is the top left corner.
pub data Rect { x: Int, y: Int, width: Size, height: Size }

// The columns or rows in start..end. There's at least one.
pub data Interval { start: Size, end: Size } where start < end

// Returns the part of start..start + length that's in 0..limit.
pub fn clip(start: Int, length: Size, limit: Size) -> Interval? {
  claim never panics
  claim every at: Int {
    (result is some(kept) and kept.start <= at < kept.end)
      == (start <= at < start + length and 0 <= at < limit)
  }

  if start >= limit { return none }
  first = max(start, 0)
  end = min(start + length, limit)
  if first < end { Interval { start: first, end } } else { none }
}
