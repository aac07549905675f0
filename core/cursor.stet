// Where a stroke has got to.

import ./length { Point, Position }

// An arc_around's end is worked out in floats. This is a thousandth of a nanometer, in millimeters.
const float_error = 1e-9

// `at` is the caller's own point, and never a rounded one, or each arc would start from the last
// one's error.
pub data Cursor {
  stroke_start: Point,
  at: Point,
  speed: Int,
  is_worked_out: Bool = false,  // `at` is the end of an arc_around, and wasn't given.
}

pub fn Cursor.new(start: Point, speed: Int) -> Cursor {
  Cursor { stroke_start: start, at: start, speed }
}

// The point whose grid point the tool is on. A loop that comes back to within a nanometer of its
// start could round the other way, so it's drawn to the start. That mustn't change `at`, or the
// gaps would add up.
pub fn Cursor.drawn_at(self) -> Point {
  // Both the code and its claims call this, so a slip here would change them alike.
  spec x = (@at.x - @stroke_start.x).abs()
  spec y = (@at.y - @stroke_start.y).abs()

  claim if @is_worked_out and x <= 1e-6 and y <= 1e-6 { identical(result, @stroke_start) }
  claim identical(result, @at) or (@is_worked_out and x <= 1.01e-6 and y <= 1.01e-6)
  claim identical(result, @at) or identical(result, @stroke_start)

  is_back = @is_worked_out and are_within(1e-6 + float_error, @at, @stroke_start)
  if is_back { @stroke_start } else { @at }
}

// Says whether `point` is where the cursor is, once both are read to the nanometer. A place that
// was worked out could be read the other way on a tie, or may have been drawn at the stroke's
// start.
pub fn Cursor.is_at(self, point: Point) -> Bool {
  spec reads_the_same =
    Position.from_point(point) is some(place) and Position.from_point(@at) == place

  claim if reads_the_same { result }
  claim if not @is_worked_out { result == reads_the_same }
  claim if result and not reads_the_same {
    Position.from_point(@drawn_at()) == Position.from_point(point)
      or ((@at.x - point.x).abs() <= 1e-9 and (@at.y - point.y).abs() <= 1e-9)
  }

  wanted = Position.from_point(point) else return false
  Position.from_point(@at) == wanted
    or Position.from_point(@drawn_at()) == wanted
    or (@is_worked_out and are_within(float_error, @at, point))
}

fn are_within(gap: F64, a: Point, b: Point) -> Bool {
  (a.x - b.x).abs() <= gap and (a.y - b.y).abs() <= gap
}
