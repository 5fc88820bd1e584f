// Why chains of neighbors divide a terrain into regions.

part of bitgrid

proof fn chain_joins(terrain: Terrain, chain: Chain, start: Point, x: Int, y: Int) {
  require terrain.leads(chain.points, start, x, y)
  claim terrain.joins(start, x, y)
}

proof fn region_has_its_start(terrain: Terrain, start: Point) {
  require terrain.has(start.x, start.y)
  claim terrain.joins(start, start.x, start.y)

  chain_joins(terrain, Chain { points: [start] }, start, start.x, start.y)
}

proof fn regions_are_in_their_terrain(terrain: Terrain) {
  claim every start: Point, x: Int, y: Int {
    if terrain.joins(start, x, y) { terrain.has(start.x, start.y) and terrain.has(x, y) }
  }

  claim every start: Point {
    terrain.has(start.x, start.y) or terrain.count_at(start) == 0
  }
}

proof fn region_has_a_neighbor(terrain: Terrain, start: Point, x: Int, y: Int, next: Point) {
  require terrain.joins(start, x, y), terrain.has(next.x, next.y)
  require terrain.neighbors.allow(next.x - x, next.y - y)
  claim terrain.joins(start, next.x, next.y)

  prove every chain: Chain {
    if terrain.leads(chain.points, start, x, y) { terrain.joins(start, next.x, next.y) }
  } by {
    chain_joins(terrain, Chain { points: chain.points + [next] }, start, next.x, next.y)
  }
}

// What's true of a region's start, and passes from each of its bits to the next, is true of them
// all.
proof fn spreads_through_region(terrain: Terrain, start: Point, holds: fn(Int, Int) -> Bool) {
  require holds(start.x, start.y)
  require every a: Point, b: Point {
    if holds(a.x, a.y) and terrain.has(b.x, b.y) and terrain.neighbors.allow(b.x - a.x, b.y - a.y) {
      holds(b.x, b.y)
    }
  }

  claim every x: Int, y: Int {
    if terrain.joins(start, x, y) { holds(x, y) }
  } by {
    prove every chain: Chain {
      if terrain.leads(chain.points, start, x, y) { holds(x, y) }
    } by {
      prove every i in 0..chain.points.size { holds(chain.points[i].x, chain.points[i].y) }
    }
  }
}

proof fn chains_go_both_ways(terrain: Terrain, a: Point, b: Point) {
  require terrain.joins(a, b.x, b.y)
  claim terrain.joins(b, a.x, a.y)

  prove every chain: Chain {
    if terrain.leads(chain.points, a, b.x, b.y) { terrain.joins(b, a.x, a.y) }
  } by {
    chain_joins(terrain, Chain { points: chain.points.reversed() }, b, a.x, a.y)
  }
}

proof fn region_has_its_neighbors(terrain: Terrain, start: Point) {
  claim every a: Point, b: Point {
    if terrain.joins(start, a.x, a.y)
        and terrain.has(b.x, b.y)
        and terrain.neighbors.allow(b.x - a.x, b.y - a.y) {
      terrain.joins(start, b.x, b.y)
    }
  } by {
    region_has_a_neighbor(terrain, start, a.x, a.y, b)
  }
}

// A region is the same from any of its bits, so two bits share one exactly if a chain joins them.
pub proof fn joined_bits_share_a_region(terrain: Terrain, a: Point, b: Point) {
  require terrain.joins(a, b.x, b.y)
  claim every x: Int, y: Int { terrain.joins(a, x, y) == terrain.joins(b, x, y) }

  chains_go_both_ways(terrain, a, b)

  // Each region has the other's start, and so all of it.
  region_has_its_neighbors(terrain, b)
  region_has_its_neighbors(terrain, a)
  spreads_through_region(terrain, a, (x, y) => terrain.joins(b, x, y))
  spreads_through_region(terrain, b, (x, y) => terrain.joins(a, x, y))
}

// A region of part of a terrain is one of the whole, if it has no neighbor in the rest.
proof fn part_has_the_region(part: Terrain, whole: Terrain, start: Point) {
  require part.is_part_of(whole), part.has(start.x, start.y)
  require every a: Point, b: Point {
    if part.joins(start, a.x, a.y)
        and whole.joins(start, b.x, b.y)
        and whole.neighbors.allow(b.x - a.x, b.y - a.y) {
      part.has(b.x, b.y)
    }
  }

  claim every x: Int, y: Int { part.joins(start, x, y) == whole.joins(start, x, y) }
  claim part.count_at(start) == whole.count_at(start)

  // A chain in the part is one in the whole, so it's only the other way round that needs a reason.
  region_has_its_start(part, start)
  region_has_its_neighbors(whole, start)
  spreads_through_region(whole, start, (x, y) => part.joins(start, x, y))
  counts_agree(
    part.bounds(),
    (x, y) => part.joins(start, x, y),
    whole.bounds(),
    (x, y) => whole.joins(start, x, y),
  )
}

// So is any region of the whole that the part has all of.
proof fn region_is_intact(part: Terrain, whole: Terrain, start: Point) {
  require part.is_part_of(whole), whole.joins(start, start.x, start.y)
  require every x: Int, y: Int {
    if whole.joins(start, x, y) { part.has(x, y) }
  }

  claim every x: Int, y: Int { part.joins(start, x, y) == whole.joins(start, x, y) }

  part_has_the_region(part, whole, start)
}

spec fn Terrain.is_part_of(self, whole: Terrain) -> Bool {
  @neighbors == whole.neighbors
    and @value == whole.value
    and whole.left == 0
    and whole.top == 0
    and whole.grid.encloses(@bounds())
    and every x: Int, y: Int {
      if @has(x, y) { whole.has(x, y) }
    }
}
