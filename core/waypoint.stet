// The points that a stroke's segments start and end at, and the legs of an arc between them.
//
// A waypoint has two points. Its true point is where the caller's geometry puts it, and the next
// segment is always worked out from that, so that no error adds up. Its drawn point is the one
// that's rounded to the grid for the tool to go to. They differ in just one case. An arc_around
// that comes back to within a nanometer of its stroke's start could round to another grid point
// than the start did, and leave the loop open, so its drawn point is that start.

import ./arc { Arc }
import ./length { Point, Position }

// An arc_around's end is worked out in floats. This is a thousandth of a nanometer, in millimeters.
const float_error = 1e-9

pub type Waypoint {
  pub readonly true_point: Point,
  pub readonly drawn_point: Point,
  pub readonly ends_arc_around: Bool,
}
  claim @ends_arc_around or identical(@drawn_point, @true_point)

// Both the code and its claims call these three functions, so a slip in one would change them
// alike. That's why each has claims of its own.
pub fn Waypoint.new(point: Point) -> Waypoint {
  claim identical(result.true_point, point) and not result.ends_arc_around

  Waypoint { true_point: point, drawn_point: point, ends_arc_around: false }
}

pub fn Waypoint.after_arc_around(end: Point, stroke_start: Point) -> Waypoint {
  spec x = (end.x - stroke_start.x).abs()
  spec y = (end.y - stroke_start.y).abs()

  claim identical(result.true_point, end) and result.ends_arc_around
  claim if x <= 1e-6 and y <= 1e-6 { identical(result.drawn_point, stroke_start) }
  claim identical(result.drawn_point, end) or (x <= 1.01e-6 and y <= 1.01e-6)
  claim identical(result.drawn_point, end) or identical(result.drawn_point, stroke_start)

  is_back = are_within(1e-6 + float_error, end, stroke_start)
  drawn_point = if is_back { stroke_start } else { end }
  Waypoint { true_point: end, drawn_point, ends_arc_around: true }
}

// Says whether a caller's point is this same place, to the nanometer.
pub fn Waypoint.is_at(self, point: Point) -> Bool {
  spec reads_the_same =
    Position.from_point(point) is some(place) and Position.from_point(@true_point) == place

  claim if reads_the_same { result }
  claim if not @ends_arc_around { result == reads_the_same }
  claim if result and not reads_the_same {
    Position.from_point(@drawn_point) == Position.from_point(point)
      or ((@true_point.x - point.x).abs() <= 1e-9 and (@true_point.y - point.y).abs() <= 1e-9)
  }

  wanted = Position.from_point(point) else return false
  if Position.from_point(@true_point) == wanted { return true }
  if not @ends_arc_around { return false }

  // A caller who has just closed a loop takes the tool to be at the stroke's start.
  if Position.from_point(@drawn_point) == wanted { return true }

  // On a tie, float error may have taken the true point to the next nanometer.
  are_within(float_error, @true_point, point)
}

fn are_within(gap: F64, a: Point, b: Point) -> Bool {
  (a.x - b.x).abs() <= gap and (a.y - b.y).abs() <= gap
}

// The way from one waypoint to the next, along at most half a turn. The angle is in radians.
pub data Leg { from: Waypoint, to: Waypoint, angle: F64 }

pub fn Leg.arc(self) -> Arc {
  Arc { start: @from.true_point, end: @to.true_point, angle: @angle }
}

// Returns a leg for each of the arcs, which lead from one waypoint to the other.
pub fn legs_along(arcs: [Arc], from: Waypoint, to: Waypoint) -> List<Leg> {
  // Closing a loop never changes the shape of an arc.
  claim result.size == arcs.size
  claim if arcs.size > 0
      and identical(from.true_point, arcs[0].start)
      and identical(to.true_point, arcs[arcs.size - 1].end) {
    every i, leg in result { identical(leg.arc(), arcs[i]) }
  }

  List.filled_by(arcs.size, i => Leg {
    from: if i == 0 { from } else { Waypoint(arcs[i].start) },
    to: if i == arcs.size - 1 { to } else { Waypoint(arcs[i].end) },
    angle: arcs[i].angle,
  })
}
