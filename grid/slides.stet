// Moves a mask over the grid until something stops it.

part of bitgrid

// How many steps a mask took, and the offset where it ended. If it was blocked, `contact` is the
// first that its next step would have made, in the grid's coordinates.
pub data Slide { steps: Int, end: Point, contact: Point? }

// Moves a mask from the offset `from`, and stops short of the first step that would leave it
// touching the grid. Only the offsets that steps land on are tested, and the edge isn't a wall.
// It also stops, with no contact, short of an offset that wouldn't fit in an Int.
pub fn Grid.slide(self, mask: Grid, from: Point, step: Point, max_steps: Int) -> Slide {
  claim never panics
  claim 0 <= result.steps <= max(max_steps, 0)
  claim result.end.x == from.x + step.x * result.steps
  claim result.end.y == from.y + step.y * result.steps

  // No step leaves the mask touching the grid, so a mask that starts free never ends in a wall.
  claim every taken in 1..=result.steps { @is_free(mask, Course.of(from, step), taken) }
  claim if result.steps > 0 { not @touches(mask, result.end) } by {
    prove @is_free(mask, Course.of(from, step), result.steps)
  }

  // It stops early only if the next step is blocked, or its offset doesn't fit in an Int.
  claim if result.contact is some(contact) {
    result.steps < max_steps
      and can_step(result.end, step)
      and @first_contact(mask, Point { x: result.end.x + step.x, y: result.end.y + step.y })
        == contact
  } else {
    result.steps >= max_steps or not can_step(result.end, step)
  }

  course = Course.of(from, step)
  limit = course.steps_that_fit(max(max_steps, 0))
  @first_block(mask, course, limit)
    else Slide { steps: limit, end: course.offset(limit), contact: none }
}

spec fn can_step(from: Point, step: Point) -> Bool {
  fits_in_int(from.x + step.x) and fits_in_int(from.y + step.y)
}

// Whether the mask is clear of the grid after that many steps.
spec fn Grid.is_free(self, mask: Grid, course: Course, steps: Int) -> Bool {
  every at: Point {
    if course.is_at(at, steps) { not @touches(mask, at) }
  }
}

// Returns the slide up to the first blocked step, if there's one within the limit. Its time depends
// on the sizes of the grid and the mask, and not on the limit or how far away the mask starts.
fn Grid.first_block(self, mask: Grid, course: Course, limit: Steps) -> Slide? {
  proved require course.fits(limit)
  claim never panics
  claim every taken in 1..=(result?.steps else limit) { @is_free(mask, course, taken) }
  claim if result is some(slide) {
    0 <= slide.steps < limit
      and course.is_at(slide.end, slide.steps)
      and course.fits(slide.steps + 1)
      and slide.contact is not none
      and slide.contact == @first_contact(mask, course.offset(slide.steps + 1))
  }

  if @has_no_bits() or mask.has_no_bits() { return none }

  // The mask has yet to reach the grid after this many steps.
  approach = max(
    course.x.steps_up_to(floor: @width, ceiling: -mask.width, limit: limit),
    course.y.steps_up_to(floor: @height, ceiling: -mask.height, limit: limit),
  )

  for steps in approach..limit {
    invariant every taken in 1..=steps { @is_free(mask, course, taken) }

    next = course.offset(steps + 1)
    if @first_contact(mask, next) is some(contact) {
      return Slide { steps, end: course.offset(steps), contact }
    }

    // A mask that's outside the grid by now has left it or missed it, and won't come back.
    if not @meets(mask, next) or course.is_still() {
      prove every taken in steps + 1..=limit { @is_free(mask, course, taken) } by {
        never_turns_back(course.x, steps + 1, taken)
        never_turns_back(course.y, steps + 1, taken)
      }

      break
    }
  }

  none
}
