// Where equal steps lead from a start. Both may be any Int, so distances are worked out in i128.

import ./geometry { Point }

pub type Steps = Int where it >= 0

// A course along one axis.
pub data Motion { start: Int, step: Int }

pub inline fn Motion.position(self, steps: Steps) -> i128 { @start + i128(@step) * steps }

// Returns how many steps it can take, up to a limit, without passing the bound that it's heading
// for. That's the ceiling if its step is positive, and otherwise the floor.
pub inline fn Motion.steps_up_to(self, floor: Int, ceiling: Int, limit: Steps) -> Steps {
  room = if @step > 0 { i128(ceiling) - @start } else { i128(@start) - floor }
  stride = if @step > 0 { i128(@step) } else { -i128(@step) }
  if room < 0 { 0 } else if stride * limit <= room { limit } else { Int(room / stride) }
}

pub data Course { x: Motion, y: Motion }

pub fn Course.is_still(self) -> Bool { @x.step == 0 and @y.step == 0 }

// Returns how many steps it can take, up to a limit, with every offset fitting in an Int.
pub inline fn Course.steps_that_fit(self, limit: Steps) -> Steps {
  min(
    @x.steps_up_to(Int.min_value(), Int.max_value(), limit),
    @y.steps_up_to(Int.min_value(), Int.max_value(), limit),
  )
}

pub inline fn Course.offset(self, steps: Steps) -> Point {
  Point { x: Int(@x.position(steps)), y: Int(@y.position(steps)) }
}
