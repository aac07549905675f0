// Checks what a stroke asks for against the machine, and puts it in exact units.

import ./length { Point, Position }
import ./setup { Setup }
import ./stroke { Problem }

pub fn place(setup: Setup, point: Point) -> Position fails Problem {
  setup.grid.place(point) else fail :outside_area(point)
}

pub fn checked_speed(setup: Setup, speed: Int) -> Int fails Problem {
  if not 1 <= speed <= setup.max_speed { fail :bad_speed(speed) }
  speed
}
