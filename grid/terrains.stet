// What a region is, in the terms that claims use.

part of bitgrid

// The bits among which a call finds regions, and how they join. If the grid is an excerpt of
// another, its corner is at (left, top).
spec data Terrain {
  grid: Grid,
  value: Bool,
  neighbors: Neighbors,
  within: Rect,
  left: Size = 0,
  top: Size = 0,
}

spec fn Grid.terrain(self, value: Bool, neighbors: Neighbors, within: Rect) -> Terrain {
  Terrain { grid: self, value, neighbors, within }
}

spec fn Terrain.bounds(self) -> Rect {
  Rect { x: @left, y: @top, width: @grid.width, height: @grid.height }
}

spec fn Terrain.is_set(self, x: Int, y: Int) -> Bool {
  opaque
  @bounds().has(x, y) and @grid.is_set(x - @left, y - @top)
}

spec fn Terrain.has(self, x: Int, y: Int) -> Bool {
  @within.has(x, y) and @bounds().has(x, y) and @is_set(x, y) == @value
}

// Whether a step this far right and down stays in place or goes to a neighbor.
spec fn Neighbors.allow(self, dx: Int, dy: Int) -> Bool {
  -1 <= dx <= 1 and -1 <= dy <= 1 and (self == :sides_and_corners or dx == 0 or dy == 0)
}

// Unlike a List of code's, this can have any length.
spec data Chain { points: List<Point> }

// Whether a chain of neighbors in the terrain leads from `start` to (x, y). The positions for which
// it does are the region of `start`.
spec fn Terrain.joins(self, start: Point, x: Int, y: Int) -> Bool {
  opaque
  any chain: Chain { @leads(chain.points, start, x, y) }
}

spec fn Terrain.leads(self, points: [Point], start: Point, x: Int, y: Int) -> Bool {
  points.size > 0
    and points[0] == start
    and points[points.size - 1].x == x
    and points[points.size - 1].y == y
    and (every point in points { @has(point.x, point.y) })
    and every i in 1..points.size {
      @neighbors.allow(points[i].x - points[i - 1].x, points[i].y - points[i - 1].y)
    }
}

spec fn count_where(area: Rect, holds: fn(Int, Int) -> Bool) -> Int {
  range_list(area.y, area.y + area.height)
    .sum(y => range_list(area.x, area.x + area.width).count(x => holds(x, y)))
}

// Counts the bits in the region of `start`.
spec fn Terrain.count_at(self, start: Point) -> Int {
  opaque
  count_where(@bounds(), (x, y) => @joins(start, x, y))
}

// Whether these are the first point, the count and the bounding box of the region of `start`.
spec fn Region.describes(self, terrain: Terrain, start: Point) -> Bool {
  terrain.joins(start, @first.x, @first.y)
    and @count == terrain.count_at(start)
    and (every x: Int, y: Int {
      if terrain.joins(start, x, y) { @box.has(x, y) and not @first.is_after(x, y) }
    })
    and terrain.reaches_column(start, @box.x)
    and terrain.reaches_column(start, @box.x + @box.width - 1)
    and @box.y == @first.y
    and terrain.reaches_row(start, @box.y + @box.height - 1)
}

spec fn Terrain.reaches_column(self, start: Point, x: Int) -> Bool {
  any y: Int { @joins(start, x, y) }
}

spec fn Terrain.reaches_row(self, start: Point, y: Int) -> Bool {
  any x: Int { @joins(start, x, y) }
}

// Whether a set bit of this grid is on (x, y), when its top left corner is on `at`.
spec fn Grid.lies_on(self, at: Point, x: Int, y: Int) -> Bool {
  opaque
  @bounds().has(x - at.x, y - at.y) and @is_set(x - at.x, y - at.y)
}

// Whether (x, y) is in a region that has a bit under a set bit of the mask.
spec fn Terrain.is_reached(self, mask: Grid, at: Point, x: Int, y: Int) -> Bool {
  any seed: Point { mask.lies_on(at, seed.x, seed.y) and @joins(seed, x, y) }
}
