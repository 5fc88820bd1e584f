// Connected regions. A region is a largest group of bits of one value that are joined through
// neighbors. Bits outside a call's rectangle, `within`, count as outside the grid.

part of bitgrid

// Which bits are next to each other.
pub type Neighbors = sides | sides_and_corners

fn Neighbors.opposite(self) -> Neighbors {
  claim result != self

  match self {
    :sides => :sides_and_corners
    :sides_and_corners => :sides
  }
}

// A region's first point in reading order, its number of bits and its bounding box.
pub data Region { first: Point, count: Int, box: Rect }

// The mask is the size of the region's box, and has just the region's bits set.
pub data PickedRegion { region: Region, mask: Grid }

// The calls on regions look within this rectangle unless they're given another. It covers any grid.
const everywhere = Rect { x: 0, y: 0, width: max_side, height: max_side }

// Lists the regions of the bits that have `value`, in reading order of their first points.
pub fn Grid.regions(
  self,
  value: Bool = true,
  neighbors: Neighbors = :sides,
  within: Rect = everywhere,
) -> List<Region> {
  spec terrain = @terrain(value, neighbors, within)

  claim never panics
  claim every region in result { region.describes(terrain, region.first) }
  claim every j in 0..result.size, i in 0..j {
    result[j].first.is_after(result[i].first.x, result[i].first.y)
  }

  // Each bit of the terrain is in a region, and none is in two.
  claim every x: Int, y: Int {
    terrain.has(x, y) == any region in result { terrain.joins(region.first, x, y) }
  }

  claim every j in 0..result.size, i in 0..j, x: Int, y: Int {
    not (terrain.joins(result[i].first, x, y) and terrain.joins(result[j].first, x, y))
  } by {
    joined_bits_share_a_region(terrain, result[i].first, Point { x, y })
    joined_bits_share_a_region(terrain, result[j].first, Point { x, y })
  }

  var survey = Survey.of(self, value, neighbors, within) else return []
  var regions = List<Region>()
  while survey.next_region() is some(next) {
    invariant every region in regions, x: Int, y: Int {
      if survey.rest().has(x, y) { Point { x, y }.is_after(region.first.x, region.first.y) }
    }

    invariant every x: Int, y: Int {
      if terrain.has(x, y) and not survey.rest().has(x, y) {
        any region in regions { terrain.joins(region.first, x, y) }
      }
    }

    decreases Int.max_value() - regions.size

    regions.push(next)
  }

  regions
}

// Returns the region at a point, whichever value its bit has.
pub fn Grid.region_at(
  self,
  at: Point,
  neighbors: Neighbors = :sides,
  within: Rect = everywhere,
) -> PickedRegion? {
  spec terrain = @terrain(@is_set(at.x, at.y), neighbors, within)

  claim never panics
  claim (result is not none) == (@contains(at.x, at.y) and within.has(at.x, at.y))
  claim if result is some(PickedRegion { region, mask }) {
    box = region.box
    region.describes(terrain, at)
      and mask.width == box.width
      and mask.height == box.height
      and every x: Int, y: Int {
        if box.has(x, y) { mask.is_set(x - box.x, y - box.y) == terrain.joins(at, x, y) }
      }
  }

  limit = try @window(within)
  if not limit.contains(at.x, at.y) { return none }

  // Copying the whole grid would make a small region slow. So this starts with a small window, and
  // widens it until it no longer cuts the region short.
  var window = Window.of(at).widened(Rect { x: at.x, y: at.y, width: 1, height: 1 }, limit)
  loop {
    invariant window.is_in(limit) and window.contains(at.x, at.y)
    decreases Int.max_value() - window.girth()

    var survey = try Survey.of(self, @is_set(at.x, at.y), neighbors, window.rect())
    region = survey.take_region(at)
    wider = window.widened(region.box, limit)
    if wider == window {
      proof window_has_the_region(terrain, window, at, region)
      return PickedRegion { region, mask: survey.taken(self, region.box) }
    }

    window = wider
  }
}

// Gives `value` to the whole region at a point, and returns how many bits changed.
pub simd fn Grid.flood(
  edit self,
  from: Point,
  value: Bool = true,
  neighbors: Neighbors = :sides,
  within: Rect = everywhere,
) -> ignorable Int {
  // A bit that already has the value isn't in this terrain, and so joins nothing.
  spec terrain = (old self).terrain(not value, neighbors, within)

  claim never panics
  claim result == terrain.count_at(from)
  claim every x: Int, y: Int {
    @is_set(x, y) == if terrain.joins(from, x, y) { value } else { (old self).is_set(x, y) }
  }

  // Whatever joins what, a flood stays in its rectangle, and never gives a bit the other value.
  claim every x: Int, y: Int {
    @is_set(x, y) == (old self).is_set(x, y) or (within.has(x, y) and @is_set(x, y) == value)
  }

  proof regions_are_in_their_terrain(terrain)
  window = @window(within) else return 0
  if not window.contains(from.x, from.y) or @is_set(from.x, from.y) == value { return 0 }
  flood = Flood.new(window, not value, neighbors)
  proof {
    regions_are_in_their_terrain(flood.terrain(self))
    part_has_the_region(flood.terrain(self), terrain, from)
  }

  var pending = Pending {}
  flood.flip_region(edit self, from, edit pending).count
}

// Lays a mask with its top left corner on `at`. Returns a grid of this one's size, in which just
// those regions of `value` are set that have a bit under a set bit of the mask.
pub fn Grid.reached_by(
  self,
  mask: Grid,
  at: Point,
  value: Bool = true,
  neighbors: Neighbors = :sides,
  within: Rect = everywhere,
) -> Grid {
  spec terrain = @terrain(value, neighbors, within)

  claim never panics
  claim result.width == @width and result.height == @height
  claim every x: Int, y: Int { result.is_set(x, y) == terrain.is_reached(mask, at, x, y) }

  if not @meets(mask, at) { return Grid.new(@width, @height) }
  var survey = Survey.of(self, value, neighbors, within) else return Grid.new(@width, @height)
  survey.take_regions_under(mask, at)
  survey.taken(self, @bounds())
}

// Returns the grid without its regions of set bits that have fewer than `min_count` bits.
pub fn Grid.without_specks(self, min_count: Int, neighbors: Neighbors = :sides) -> Grid {
  spec terrain = @terrain(true, neighbors, everywhere)

  claim never panics
  claim result.width == @width and result.height == @height
  claim every x: Int, y: Int {
    result.is_set(x, y) == (@is_set(x, y) and terrain.count_at(Point { x, y }) >= min_count)
  }

  var cleaned = copy self

  // A list of the regions could take hundreds of times the grid's memory.
  var survey = Survey.of(self, true, neighbors, everywhere) else return cleaned

  // There are no more regions than bits, so this always ends at the `break`.
  for taken in 0..@width * @height + 1 {
    invariant survey.terrain == terrain and cleaned.width == @width and cleaned.height == @height
    invariant every x: Int, y: Int {
      cleaned.is_set(x, y)
        == (@is_set(x, y)
          and (survey.rest().has(x, y) or terrain.count_at(Point { x, y }) >= min_count))
    }

    invariant survey.rest().count() <= @width * @height - taken

    region = survey.next_region() else break
    proof {
      region_has_one_count(terrain, region.first)
      region_is_intact(cleaned.terrain(true, neighbors, everywhere), terrain, region.first)
    }

    if region.count < min_count { cleaned.flood(region.first, false, neighbors) }
  }

  cleaned
}

// Returns the grid with each clear region set, unless it has a bit in the first or last row or
// column. `neighbors` is for the set bits, and clear bits join the other way.
pub fn Grid.with_holes_filled(self, neighbors: Neighbors = :sides) -> Grid {
  spec gaps = @terrain(false, neighbors.opposite(), everywhere)

  claim never panics
  claim result.width == @width and result.height == @height
  claim every x in 0..@width, y in 0..@height {
    result.is_set(x, y)
      != any edge: Point { @is_on_edge(edge.x, edge.y) and gaps.joins(edge, x, y) }
  }

  // No set bit is lost.
  claim every x: Int, y: Int { result.is_set(x, y) or not @is_set(x, y) }

  proof regions_are_in_their_terrain(gaps)
  var border = Grid.new(@width, @height)
  border.fill_outside(
    Rect { x: 1, y: 1, width: max(@width - 2, 0), height: max(@height - 2, 0) },
    true,
  )
  corner = Point { x: 0, y: 0 }
  prove every x in 0..@width, y in 0..@height { border.lies_on(corner, x, y) == @is_on_edge(x, y) }
  var filled = @reached_by(border, corner, false, neighbors.opposite())
  filled.invert(@bounds())
  filled
}

spec fn Grid.is_on_edge(self, x: Int, y: Int) -> Bool {
  x == 0 or y == 0 or x == @width - 1 or y == @height - 1
}
