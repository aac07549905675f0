// Turns strokes into a toolpath, and refuses those that the machine can't draw.

import ./arc { Arc, arcs_around, arcs_between }
import ./bulge { GridArc }
import ./length { Point, Position }
import ./safety { is_sound }
import ./setup { Setup }
import ./stroke { Problem, Segment, Stroke, StrokeError }
import ./toolpath { Toolpath }

pub fn plan(setup: Setup, strokes: [Stroke]) -> Toolpath fails StrokeError {
  claim if succeeds {
    identical(result.setup, setup) and is_sound(setup, result.blocks)
  }

  var toolpath = Toolpath(setup)
  for index, stroke in strokes {
    draw_stroke(edit toolpath, stroke) catch problem { fail StrokeError { index, problem } }
  }

  toolpath.finish()
  toolpath
}

spec fn stated_end(segments: [Segment]) -> Point? {
  last = try segments.last()
  match last {
    :line_to(end) | :arc_to(end, _) => end
    :arc_around(_, _) | :change_speed(_) => none
  }
}

fn draw_stroke(edit toolpath: Toolpath, stroke: Stroke) fails Problem {
  proved require toolpath.knows_its_tool()
  claim identical(toolpath.setup, old toolpath.setup) and toolpath.knows_its_tool()

  // Rounding doesn't add up: where a stroke ends depends on nothing but its last point.
  claim if succeeds and stated_end(stroke.segments) is some(end) {
    toolpath.setup.grid.place(end) is some(nearest) and toolpath.is_at(nearest)
  }

  var speed = checked_speed(toolpath.setup, stroke.speed)
  tool = toolpath.setup.tools.get(stroke.tool) else fail :unknown_tool(stroke.tool)
  toolpath.use_tool(tool)
  toolpath.travel_to(place(toolpath.setup, stroke.start))
  toolpath.lower()

  // This is the caller's own point, and never a rounded one, or each arc would start from the last
  // one's error.
  var here = stroke.start
  for done, segment in stroke.segments {
    invariant toolpath.setup.grid.place(here) == toolpath.odometer.position
    invariant if stated_end(stroke.segments[..done]) is some(end) { identical(here, end) }

    match segment {
      :line_to(end) => {
        toolpath.line_to(place(toolpath.setup, end), speed)
        here = end
      }
      :arc_to(end, degrees) => {
        if not degrees.abs() < 360.0 { fail :bad_angle(degrees) }
        draw_arcs(edit toolpath, arcs_between(here, end, degrees), speed)
        here = end
      }
      :arc_around(center, degrees) => {
        if not degrees.abs() <= 360.0 { fail :bad_angle(degrees) }
        arcs = arcs_around(here, center, degrees)
        draw_arcs(edit toolpath, arcs, speed)
        here = arcs[arcs.size - 1].end
      }
      :change_speed(wanted) => speed = checked_speed(toolpath.setup, wanted)
    }
  }
}

fn draw_arcs(edit toolpath: Toolpath, arcs: [Arc], speed: Int) fails Problem {
  proved require toolpath.is_drawing(), 1 <= speed <= toolpath.setup.max_speed
  claim identical(toolpath.setup, old toolpath.setup) and toolpath.is_drawing()
  claim if succeeds and arcs.last() is some(last) {
    toolpath.setup.grid.place(last.end) == toolpath.odometer.position
  }

  for arc in arcs { draw_arc(edit toolpath, arc, speed) }
}

fn draw_arc(edit toolpath: Toolpath, arc: Arc, speed: Int) fails Problem {
  proved require toolpath.is_drawing(), 1 <= speed <= toolpath.setup.max_speed
  claim identical(toolpath.setup, old toolpath.setup) and toolpath.is_drawing()
  claim if succeeds {
    toolpath.setup.grid.place(arc.end) == toolpath.odometer.position
  }

  end = place(toolpath.setup, arc.end)

  // Lines could cut across a bulge that's outside, but whether a stroke fits shouldn't depend on
  // how the machine draws arcs.
  for extreme in arc.extremes() { _ = place(toolpath.setup, extreme) }

  count = arc.line_count(toolpath.setup.arc_tolerance)
  if count > 1
      and native_arc(toolpath.setup, arc, toolpath.odometer.position, end) is some(native) {
    toolpath.add_arc(native, speed)
    return
  }

  for i in 1..count {
    toolpath.line_to(place(toolpath.setup, arc.point_at(F64(i) / F64(count))), speed)
  }

  toolpath.line_to(end, speed)
}

// Returns the arc as one G2 or G3, or none if lines have to stand in for it. Rounding its ends can
// push an arc that touched an edge over it, where each end of a line is rounded to a point inside.
fn native_arc(setup: Setup, arc: Arc, start: Position, end: Position) -> GridArc? {
  claim if result is some(native) {
    setup.supports_arcs
      and native.start == start
      and native.end == end
      and start != end
      and native.stays_in(setup.grid.area())
  }

  if not setup.supports_arcs or start == end { return none }
  fitted = try arc.fitted(start, end, setup.max_arc_radius)
  if setup.grid.area().contains(fitted.bounds()) { fitted } else { none }
}

fn place(setup: Setup, point: Point) -> Position fails Problem {
  setup.grid.place(point) else fail :outside_area(point)
}

fn checked_speed(setup: Setup, speed: Int) -> Int fails Problem {
  if not 1 <= speed <= setup.max_speed { fail :bad_speed(speed) }
  speed
}
