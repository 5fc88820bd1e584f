// Moves a mask over the grid until something stops it.

part of bitgrid

// How many steps a mask took, and the offset where it ended. If it was blocked, `contact` is the
// first that its next step would have made, in the grid's coordinates.
pub data Slide { steps: Int, end: Point, contact: Point? }

// Moves a mask from the offset `from`, and stops short of the first step that would leave it
// touching the grid. Only the offsets that steps land on are tested, and the edge isn't a wall.
// It also stops, with no contact, short of an offset that wouldn't fit in an Int.
pub fn Grid.slide(self, mask: Grid, from: Point, step: Point, max_steps: Int) -> Slide {
  var steps = 0, end = from
  while steps < max_steps {
    x = end.x.checked_add(step.x) else break
    y = end.y.checked_add(step.y) else break
    next = Point { x, y }
    if @first_contact(mask, next) is some(contact) { return Slide { steps, end, contact } }
    steps += 1
    end = next
  }

  Slide { steps, end, contact: none }
}
