// Moves a mask over the grid until something stops it.

part of bitgrid

// How many steps a mask took, and the offset where it ended. If it was blocked, `contact` is the
// first that its next step would have made, in the grid's coordinates.
pub data Slide { steps: Int, end: Point, contact: Point? }

// Moves a mask from the offset `from`, and stops short of the first step that would leave it
// touching the grid. Only the offsets that steps land on are tested, and the edge isn't a wall.
// It also stops, with no contact, short of an offset that wouldn't fit in an Int.
pub fn Grid.slide(self, mask: Grid, from: Point, step: Point, max_steps: Int) -> Slide {
  course = Course {
    x: Motion { start: from.x, step: step.x },
    y: Motion { start: from.y, step: step.y },
  }

  limit = course.steps_that_fit(max(max_steps, 0))
  @first_block(mask, course, limit)
    else Slide { steps: limit, end: course.offset(limit), contact: none }
}

// Returns the slide up to the first blocked step, if there's one within the limit. Its time depends
// on the sizes of the grid and the mask, and not on the limit or how far away the mask starts.
fn Grid.first_block(self, mask: Grid, course: Course, limit: Steps) -> Slide? {
  if @has_no_bits() or mask.has_no_bits() { return none }

  // The mask has yet to reach the grid after this many steps.
  approach = max(
    course.x.steps_up_to(floor: @width, ceiling: -mask.width, limit: limit),
    course.y.steps_up_to(floor: @height, ceiling: -mask.height, limit: limit),
  )

  for steps in approach..limit {
    next = course.offset(steps + 1)
    if @first_contact(mask, next) is some(contact) {
      return Slide { steps, end: course.offset(steps), contact }
    }

    // A mask that's outside the grid by now has left it or missed it, and won't come back.
    if not @meets(mask, next) or course.is_still() { break }
  }

  none
}
