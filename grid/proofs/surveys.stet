// Why taking one region out of a terrain leaves the others as they were.

part of bitgrid

// Whether this is an excerpt of the whole terrain, in which some whole regions have been flipped.
spec fn Terrain.is_rest_of(self, whole: Terrain) -> Bool {
  @is_part_of(whole)
    and (every x: Int, y: Int {
      (whole.has(x, y) and not @has(x, y))
        == (@bounds().has(x, y) and @is_set(x, y) != whole.is_set(x, y))
    })
    and every a: Point, x: Int, y: Int {
      if whole.joins(a, x, y) { @has(a.x, a.y) == @has(x, y) }
    }
}

proof fn survey_starts(rest: Terrain, whole: Terrain) {
  require rest.is_part_of(whole), every x: Int, y: Int { rest.has(x, y) == whole.has(x, y) }
  require every x: Int, y: Int {
    if rest.bounds().has(x, y) { rest.is_set(x, y) == whole.is_set(x, y) }
  }

  claim rest.is_rest_of(whole)
}

proof fn region_is_taken(
  rest: Terrain,
  next: Terrain,
  whole: Terrain,
  start: Point,
  region: Region,
) {
  require rest.is_rest_of(whole),
    rest.is_like(next),
    rest.has(start.x, start.y),
    region.describes(rest, start)
  require every x: Int, y: Int {
    (next.is_set(x, y) != rest.is_set(x, y)) == rest.joins(start, x, y)
  }

  claim every x: Int, y: Int {
    next.has(x, y) == (rest.has(x, y) and not whole.joins(start, x, y))
  }

  claim next.is_rest_of(whole) and region.describes(whole, start)

  part_has_the_region(rest, whole, start)
  regions_are_in_their_terrain(rest)
  prove every a: Point, x: Int, y: Int {
    if whole.joins(a, x, y) { whole.joins(start, a.x, a.y) == whole.joins(start, x, y) }
  } by {
    region_has_both_or_neither(whole, start, a, Point { x, y })
  }
}

proof fn region_has_both_or_neither(terrain: Terrain, start: Point, a: Point, b: Point) {
  require terrain.joins(a, b.x, b.y)
  claim terrain.joins(start, a.x, a.y) == terrain.joins(start, b.x, b.y)

  chains_go_both_ways(terrain, a, b)
  if terrain.joins(start, a.x, a.y) { joined_bits_share_a_region(terrain, start, a) }
  if terrain.joins(start, b.x, b.y) { joined_bits_share_a_region(terrain, start, b) }
}

proof fn region_has_one_count(terrain: Terrain, start: Point) {
  claim every x: Int, y: Int {
    if terrain.joins(start, x, y) { terrain.count_at(Point { x, y }) == terrain.count_at(start) }
  } by {
    joined_bits_have_one_count(terrain, start, Point { x, y })
  }
}

proof fn joined_bits_have_one_count(terrain: Terrain, a: Point, b: Point) {
  require terrain.joins(a, b.x, b.y)
  claim terrain.count_at(a) == terrain.count_at(b)

  joined_bits_share_a_region(terrain, a, b)
}

// A window doesn't cut a region short, if it has each position of the terrain that's in or around
// the region's box.
proof fn window_has_the_region(whole: Terrain, window: Window, start: Point, region: Region) {
  spec part = Terrain { ..whole, within: window.rect() }
  spec box = region.box

  require part.is_part_of(whole), region.describes(part, start)
  require every x: Int, y: Int {
    if whole.has(x, y) and -1 <= x - box.x <= box.width and -1 <= y - box.y <= box.height {
      window.contains(x, y)
    }
  }

  claim region.describes(whole, start) and whole.grid.encloses(box)
  claim every x: Int, y: Int {
    part.joins(start, x, y) == whole.joins(start, x, y)
      and (part.has(x, y) or not part.joins(start, x, y))
  }

  regions_are_in_their_terrain(part)
  regions_are_in_their_terrain(whole)
  part_has_the_region(part, whole, start)
}
