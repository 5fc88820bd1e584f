// Connected regions. A region is a largest group of bits of one value that are joined through
// neighbors. Bits outside a call's rectangle, `within`, count as outside the grid.

part of bitgrid

// Which bits are next to each other.
pub type Neighbors = sides | sides_and_corners

fn Neighbors.opposite(self) -> Neighbors {
  match self {
    :sides => :sides_and_corners
    :sides_and_corners => :sides
  }
}

// A region's first point in reading order, its number of bits and its bounding box.
pub data Region { first: Point, count: Int, box: Rect }

// The mask is the size of the region's box, and has just the region's bits set.
pub data PickedRegion { region: Region, mask: Grid }

// The calls on regions look within this rectangle unless they're given another. It covers any grid.
const everywhere = Rect { x: 0, y: 0, width: 1 << 56, height: 1 << 56 }

// Lists the regions of the bits that have `value`, in reading order of their first points.
pub fn Grid.regions(
  self,
  value: Bool = true,
  neighbors: Neighbors = :sides,
  within: Rect = everywhere,
) -> List<Region> {
  window = @window(within) else return []
  var survey = Survey.new(self, window, value, neighbors)
  var regions = List<Region>(), from = window.corner()
  while survey.first_open(from) is some(first) {
    regions.push(survey.take_region(first))
    from = first
  }

  regions
}

// Returns the region at a point, whichever value its bit has.
pub fn Grid.region_at(
  self,
  at: Point,
  neighbors: Neighbors = :sides,
  within: Rect = everywhere,
) -> PickedRegion? {
  limit = try @window(within)
  if not limit.contains(at.x, at.y) { return none }

  // Copying the whole grid would make a small region slow. So this starts with a small window, and
  // widens it until it no longer cuts the region short.
  var window = Window.of(at).widened(Rect { x: at.x, y: at.y, width: 1, height: 1 }, limit)
  loop {
    var survey = Survey.new(self, window, @is_set(at.x, at.y), neighbors)
    region = survey.take_region(at)
    wider = window.widened(region.box, limit)
    if wider == window {
      return PickedRegion { region, mask: survey.taken(self, region.box) }
    }

    window = wider
  }
}

// Gives `value` to the whole region at a point, and returns how many bits changed.
pub simd fn Grid.flood(
  edit self,
  from: Point,
  value: Bool = true,
  neighbors: Neighbors = :sides,
  within: Rect = everywhere,
) -> ignorable Int {
  window = @window(within) else return 0
  if not window.contains(from.x, from.y) or @is_set(from.x, from.y) == value { return 0 }
  var flood = Flood.new(window, not value, neighbors)
  flood.flip_region(edit self, from).count
}

// Lays a mask with its top left corner on `at`. Returns a grid of this one's size, in which just
// those regions of `value` are set that have a bit under a set bit of the mask.
pub fn Grid.reached_by(
  self,
  mask: Grid,
  at: Point,
  value: Bool = true,
  neighbors: Neighbors = :sides,
  within: Rect = everywhere,
) -> Grid {
  window = @window(within) else return Grid.new(@width, @height)
  if not @meets(mask, at) { return Grid.new(@width, @height) }
  var survey = Survey.new(self, window, value, neighbors)
  area = survey.area()
  survey.take_regions_under(mask.cropped(Rect { ..area, x: area.x - at.x, y: area.y - at.y }))
  survey.taken(self, @bounds())
}

// Returns the grid without its regions of set bits that have fewer than `min_count` bits.
pub fn Grid.without_specks(self, min_count: Int, neighbors: Neighbors = :sides) -> Grid {
  var cleaned = copy self
  window = @window(everywhere) else return cleaned

  // A list of the regions could take hundreds of times the grid's memory.
  var survey = Survey.new(self, window, true, neighbors), from = window.corner()
  while survey.first_open(from) is some(first) {
    if survey.take_region(first).count < min_count { cleaned.flood(first, false, neighbors) }
    from = first
  }

  cleaned
}

// Returns the grid with each clear region set, unless it has a bit in the first or last row or
// column. `neighbors` is for the set bits, and clear bits join the other way.
pub fn Grid.with_holes_filled(self, neighbors: Neighbors = :sides) -> Grid {
  var border = Grid.new(@width, @height)
  border.fill_outside(
    Rect { x: 1, y: 1, width: max(@width - 2, 0), height: max(@height - 2, 0) },
    true,
  )
  var filled = @reached_by(border, Point { x: 0, y: 0 }, false, neighbors.opposite())
  filled.invert(@bounds())
  filled
}

// Returns the part of a rectangle that's in the grid.
fn Grid.window(self, area: Rect) -> Window? {
  columns = try clip(area.x, area.width, @width)
  rows = try clip(area.y, area.height, @height)
  Window { columns, rows }
}
