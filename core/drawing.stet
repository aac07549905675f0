// What it means for a program to draw the caller's strokes.

part proofs/drawing

import ./arc { Arc, arcs_around, arcs_between, end_around }
import ./bulge { GridArc }
import ./cut { Cut, has_pass_problem, wanted_cut, wanted_depth }
import ./length { Point, Position, from_mm }
import ./cursor { Cursor }
import ./setup { Setup }
import ./stroke { Problem, Segment, Stroke, StrokeError }
import ./touch { Touch, leads, straight }
import ./waypoint { Leg, Waypoint, legs_along }

// Says that the touches are those of each stroke in turn, and that there are no others.
pub spec fn draws_all(setup: Setup, strokes: [Stroke], touches: [Touch]) -> Bool {
  last = strokes.last() else return touches.is_empty()
  earlier = strokes[..strokes.size - 1]
  any split in 0..=touches.size {
    draws_all(setup, earlier, touches[..split])
      and draws_stroke(setup, last, joint_after(setup, earlier, last), touches[split..])
  }
}

// If a stroke is joined to the last of those before it, this is that one's depth.
pub spec fn joint_after(setup: Setup, earlier: [Stroke], stroke: Stroke) -> Int? {
  previous = try earlier.last()
  is_joined = setup.joins_strokes
    and previous.tool == stroke.tool
    and end_of(setup, previous) == setup.grid.place(stroke.start)
  if is_joined { wanted_depth(setup, previous) } else { none }
}

pub spec fn end_of(setup: Setup, stroke: Stroke) -> Position? {
  setup.grid.place(cursor_after(stroke, stroke.segments).waypoint.drawn_point)
}

// The touches end with the stroke's path, and each of its passes follows that same path.
pub spec fn draws_stroke(setup: Setup, stroke: Stroke, joint: Int?, touches: [Touch]) -> Bool {
  cut = wanted_cut(setup, stroke, joint) else return false
  any split in 0..=touches.size {
    draws_path(setup, stroke, stroke.segments, touches[split..])
      and touches == cut.passes(touches[split..], cut.pass_count())
  }
}

// The tool stays down for all of the segments.
pub spec fn draws_path(
  setup: Setup,
  stroke: Stroke,
  segments: [Segment],
  touches: [Touch],
) -> Bool {
  last = segments.last() else return touches.is_empty()
  earlier = segments[..segments.size - 1]
  any split in 0..=touches.size {
    draws_path(setup, stroke, earlier, touches[..split])
      and draws_segment(setup, cursor_after(stroke, earlier), last, touches[split..])
  }
}

pub spec fn cursor_after(stroke: Stroke, segments: [Segment]) -> Cursor {
  claim identical(result.stroke_start, stroke.start)

  last = segments.last() else return Cursor(stroke.start, stroke.speed)
  moved(cursor_after(stroke, segments[..segments.size - 1]), last)
}

pub spec fn moved(cursor: Cursor, segment: Segment) -> Cursor {
  match segment {
    :line_to(end) | :arc_to(end, _) => Cursor { ..cursor, waypoint: Waypoint(end) }
    :arc_around(center, degrees) => {
      end = end_around(cursor.waypoint.true_point, center, degrees)
      Cursor { ..cursor, waypoint: Waypoint.after_arc_around(end, cursor.stroke_start) }
    }
    :change_speed(speed) => Cursor { ..cursor, speed }
  }
}

// Each end is rounded by itself, so no error is carried from one segment to the next.
pub spec fn draws_segment(
  setup: Setup,
  cursor: Cursor,
  segment: Segment,
  touches: [Touch],
) -> Bool {
  start = setup.grid.place(cursor.waypoint.drawn_point) else return false
  end = setup.grid.place(moved(cursor, segment).waypoint.drawn_point) else return false
  match segment {
    :line_to(_) => touches == straight(start, end, cursor.speed)
    :arc_to(_, _) | :arc_around(_, _) => leads(start, end, cursor.speed, touches)
      and draws_legs(setup, legs_of(cursor, segment), cursor.speed, touches)
    :change_speed(_) => touches.is_empty()
  }
}

// An arc_around that comes back to within a nanometer of its stroke's start leaves no gap there.
pub proof fn a_loop_is_closed(
  setup: Setup,
  stroke: Stroke,
  earlier: [Segment],
  center: Point,
  degrees: F64,
  touches: [Touch],
) {
  spec cursor = cursor_after(stroke, earlier)
  spec end = end_around(cursor.waypoint.true_point, center, degrees)

  require draws_segment(setup, cursor, :arc_around(center, degrees), touches)
  require (end.x - stroke.start.x).abs() <= 1e-6, (end.y - stroke.start.y).abs() <= 1e-6

  claim setup.grid.place(cursor.waypoint.drawn_point) is some(from)
    and setup.grid.place(stroke.start) is some(start)
    and leads(from, start, cursor.speed, touches)
}

// The proofs stop at arc.stet. They say that the points and the count of lines which it works out
// are the ones that are drawn, and not that its trigonometry is right.
spec fn legs_of(cursor: Cursor, segment: Segment) -> [Leg] {
  (from, to) = (cursor.waypoint, moved(cursor, segment).waypoint)
  match segment {
    :arc_to(end, degrees) => legs_along(arcs_between(from.true_point, end, degrees), from, to)
    :arc_around(center, degrees) =>
      legs_along(arcs_around(from.true_point, center, degrees), from, to)
    :line_to(_) | :change_speed(_) => []
  }
}

pub spec fn draws_legs(setup: Setup, legs: [Leg], speed: Int, touches: [Touch]) -> Bool {
  last = legs.last() else return touches.is_empty()
  any split in 0..=touches.size {
    draws_legs(setup, legs[..legs.size - 1], speed, touches[..split])
      and draws_leg(setup, last, speed, touches[split..])
  }
}

// A leg that fits is drawn as one G2 or G3 where it can be, and otherwise as the lines that the
// machine's tolerance calls for. There's no choice in that, so every pass draws it the same way.
pub spec fn draws_leg(setup: Setup, leg: Leg, speed: Int, touches: [Touch]) -> Bool {
  opaque
  arc = leg.arc()
  start = setup.grid.place(leg.from.drawn_point) else return false
  end = setup.grid.place(leg.to.drawn_point) else return false
  count = arc.line_count(setup.arc_tolerance) else return false
  if any extreme in arc.extremes() { setup.grid.place(extreme) is none } { return false }
  if count > 1 and as_one_move(setup, arc, start, end) is some(native) {
    touches == [:arc(native, speed)]
  } else {
    first_lines(setup, leg, count, count, speed) == touches
  }
}

pub spec fn as_one_move(setup: Setup, arc: Arc, start: Position, end: Position) -> GridArc? {
  opaque
  native = try arc.fitted(start, end, setup.max_arc_radius)
  is_inside = setup.grid.area().contains(native.bounds())
  if setup.supports_arcs and start != end and is_inside { native } else { none }
}

pub spec fn first_lines(setup: Setup, leg: Leg, done: Int, count: Size, speed: Int) -> [Touch]? {
  if done <= 0 { return [] }
  earlier = try first_lines(setup, leg, done - 1, count, speed)
  start = try setup.grid.place(corner(leg, done - 1, count))
  end = try setup.grid.place(corner(leg, done, count))
  earlier + straight(start, end, speed)
}

pub spec fn corner(leg: Leg, i: Int, count: Size) -> Point {
  if i <= 0 {
    leg.from.drawn_point
  } else if i >= count {
    leg.to.drawn_point
  } else {
    leg.arc().point_at(F64(i) / F64(count))
  }
}

// To the nearest nanometer, the radius that its circle was given is below 0. One of just half a
// nanometer is a tie, which goes the way that any length does.
pub spec fn has_negative_radius(stroke: Stroke) -> Bool {
  radius = stroke.circle_radius else return false
  radius * 1e6 < -0.5 or from_mm(radius) == -1
}

// A major arc is one of more than half a turn. An arc_to of that kind is refused if it ends at its
// own start, since nothing then says how large it is.
pub spec fn has_major_arc_to_own_start(stroke: Stroke) -> Bool {
  any i, segment in stroke.segments {
    is_major_arc_to_own_start(cursor_after(stroke, stroke.segments[..i]), segment)
  }
}

pub spec fn is_major_arc_to_own_start(cursor: Cursor, segment: Segment) -> Bool {
  segment is :arc_to(end, degrees)
    and (degrees > 180.0 or degrees < -180.0)
    and Position.from_point(end) is some(place)
    and Position.from_point(cursor.waypoint.true_point) == place
}

// Says that a refusal is true: the stroke does ask for that, and the machine can't do it.
pub spec fn is_justified(setup: Setup, strokes: [Stroke], error: StrokeError) -> Bool {
  strokes.get(error.index) is some(stroke) and has_problem(setup, stroke, error.problem)
}

pub spec fn has_problem(setup: Setup, stroke: Stroke, problem: Problem) -> Bool {
  is_bad_speed(setup, stroke.speed, problem)
    or (problem is :unknown_tool(tool) and tool == stroke.tool and not setup.tools.has(tool))
    or (problem is :negative_radius(radius)
      and identical(stroke.circle_radius, radius)
      and has_negative_radius(stroke))
    or has_pass_problem(setup, stroke, problem)
    or is_outside(setup, stroke.start, problem)
    or any i, segment in stroke.segments {
      segment_has_problem(setup, cursor_after(stroke, stroke.segments[..i]), segment, problem)
    }
}

pub spec fn segment_has_problem(
  setup: Setup,
  cursor: Cursor,
  segment: Segment,
  problem: Problem,
) -> Bool {
  if any leg in legs_of(cursor, segment) { leg_is_outside(setup, leg, problem) } { return true }
  match segment {
    :line_to(end) => is_outside(setup, end, problem)
    :arc_to(end, degrees) => identical(problem, :bad_angle(degrees))
      and (not -360.0 < degrees < 360.0
        or (not -180.0 <= degrees <= 180.0 and cursor.waypoint.is_at(end)))
    :arc_around(_, degrees) =>
      identical(problem, :bad_angle(degrees)) and not -360.0 <= degrees <= 360.0
    :change_speed(speed) => is_bad_speed(setup, speed, problem)
  }
}

spec fn is_bad_speed(setup: Setup, speed: Int, problem: Problem) -> Bool {
  problem == :bad_speed(speed) and (speed < 1 or speed > setup.max_speed)
}

spec fn is_outside(setup: Setup, point: Point, problem: Problem) -> Bool {
  identical(problem, :outside_area(point)) and setup.grid.place(point) is none
}

pub spec fn leg_is_outside(setup: Setup, leg: Leg, problem: Problem) -> Bool {
  opaque
  count = leg.arc().line_count(setup.arc_tolerance) else 1
  is_outside(setup, leg.to.drawn_point, problem)
    or any extreme in leg.arc().extremes() { is_outside(setup, extreme, problem) }
    or any i in 1..count { is_outside(setup, corner(leg, i, count), problem) }
}
