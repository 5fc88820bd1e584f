// Where equal steps lead from a start. Both may be any Int, so distances are worked out in i128.

import ./geometry { Point }

pub type Steps = Int where it >= 0

// A course along one axis.
pub data Motion { start: Int, step: Int }

pub spec fn Motion.after(self, steps: Int) -> Int { @start + @step * steps }

pub inline fn Motion.position(self, steps: Steps) -> i128 { @start + i128(@step) * steps }

// Returns how many steps it can take, up to a limit, without passing the bound that it's heading
// for. That's the ceiling if its step is positive, and otherwise the floor.
pub inline fn Motion.steps_up_to(self, floor: Int, ceiling: Int, limit: Steps) -> Steps {
  claim never panics
  claim result <= limit
  claim every steps in 1..=limit {
    (steps <= result) == if @step > 0 { @after(steps) <= ceiling } else { @after(steps) >= floor }
  }

  room = if @step > 0 { i128(ceiling) - @start } else { i128(@start) - floor }
  stride = if @step > 0 { i128(@step) } else { -i128(@step) }
  if room < 0 { 0 } else if stride * limit <= room { limit } else { Int(room / stride) }
}

pub proof fn never_turns_back(motion: Motion, earlier: Int, later: Int) {
  require earlier <= later
  claim if motion.step >= 0 { motion.after(later) >= motion.after(earlier) }
  claim if motion.step <= 0 { motion.after(later) <= motion.after(earlier) }
}

pub data Course { x: Motion, y: Motion }

pub fn Course.of(from: Point, step: Point) -> Course {
  claim result.x.start == from.x and result.x.step == step.x
  claim result.y.start == from.y and result.y.step == step.y

  Course { x: Motion { start: from.x, step: step.x }, y: Motion { start: from.y, step: step.y } }
}

pub spec fn Course.is_at(self, at: Point, steps: Int) -> Bool {
  at.x == @x.after(steps) and at.y == @y.after(steps)
}

pub spec fn Course.fits(self, steps: Int) -> Bool {
  fits_in_int(@x.after(steps)) and fits_in_int(@y.after(steps))
}

pub spec fn fits_in_int(n: Int) -> Bool { Int.min_value() <= n <= Int.max_value() }

pub fn Course.is_still(self) -> Bool { @x.step == 0 and @y.step == 0 }

// Returns how many steps it can take, up to a limit, with every offset fitting in an Int.
pub inline fn Course.steps_that_fit(self, limit: Steps) -> Steps {
  claim never panics
  claim result <= limit and @fits(result)
  claim result == limit or not @fits(result + 1)

  min(
    @x.steps_up_to(Int.min_value(), Int.max_value(), limit),
    @y.steps_up_to(Int.min_value(), Int.max_value(), limit),
  )
}

pub inline fn Course.offset(self, steps: Steps) -> Point {
  Point { x: Int(@x.position(steps)), y: Int(@y.position(steps)) }
}
