// Turns strokes into a toolpath, and refuses those that the machine can't draw.

import ./arc { Arc }
import ./bulge { GridArc }
import ./cut { Cut, wanted_cut, wanted_depth }
import ./drawing {
  leg_is_outside, corner, draws_all, draws_leg, draws_legs, first_lines, draws_path, draws_segment,
  draws_stroke, end_of, has_negative_radius, has_problem, has_major_arc_to_own_start, is_justified,
  is_major_arc_to_own_start, joint_after, moved, cursor_after, segment_has_problem,
}
import ./length { Length, Point, Position, from_mm, is_negative }
import ./cursor { Cursor }
import ./safety { is_sound }
import ./setup { CheckedTool, Setup }
import ./stroke { Problem, Segment, Stroke, StrokeError, max_passes }
import ./toolpath { Toolpath }
import ./touch { Touch, leads }
import ./waypoint { Leg }

// How a stroke leaves the tool, which is still down.
data Ending { tool: Int, place: Position, depth: Length }

spec fn Ending.is_that_of(self, setup: Setup, stroke: Stroke) -> Bool {
  @tool == stroke.tool and end_of(setup, stroke) == @place and wanted_depth(setup, stroke) == @depth
}

spec fn Ending.describes(self, toolpath: Toolpath) -> Bool {
  toolpath.is_drawing()
    and toolpath.setup.tools.get(@tool) is some(tool)
    and toolpath.tool == tool
    and toolpath.is_at(@place)
    and toolpath.depth() == @depth
}

pub fn plan(setup: Setup, strokes: [Stroke]) -> Toolpath fails StrokeError {
  claim if succeeds {
    identical(result.setup, setup) and is_sound(setup, result.blocks)
  }

  claim if succeeds {
    draws_all(setup, strokes, result.touches()) and result.is_measured()
  }

  claim if succeeds {
    every stroke in strokes {
      not has_negative_radius(stroke) and not has_major_arc_to_own_start(stroke)
    }
  }

  claim if fails StrokeError(error) { is_justified(setup, strokes, error) }

  var toolpath = Toolpath(setup), ending: Ending? = none
  for index, stroke in strokes {
    // The touches so far are those of the strokes that are done, each with all of its passes.
    invariant draws_all(setup, strokes[..index], toolpath.touches()) and toolpath.is_measured()
    invariant if ending is some(last) {
      index > 0 and last.is_that_of(setup, strokes[index - 1]) and last.describes(toolpath)
    } else {
      index == 0
    }

    ending = draw_stroke(edit toolpath, stroke, ending) catch problem {
      fail StrokeError { index, problem }
    }
  }

  toolpath.finish()
  toolpath
}

fn draw_stroke(edit toolpath: Toolpath, stroke: Stroke, previous: Ending?) -> Ending fails Problem {
  proved require toolpath.knows_its_tool(), toolpath.is_measured()
  proved require if previous is some(ending) { ending.describes(toolpath) }
  claim toolpath.continues(old toolpath) and toolpath.knows_its_tool()
  claim if succeeds {
    toolpath.setup.grid.place(stroke.start) is some(place)
      and draws_stroke(
        toolpath.setup,
        stroke,
        depth_if_joined(toolpath.setup, previous, stroke.tool, place),
        toolpath.touches_since(old toolpath),
      )
  }

  claim if succeeds {
    result.is_that_of(toolpath.setup, stroke) and result.describes(toolpath)
  }

  claim if has_negative_radius(stroke) or has_major_arc_to_own_start(stroke) { fails }
  claim if fails Problem(problem) { has_problem(toolpath.setup, stroke, problem) }

  // This comes first, since a negative radius may also be what puts the start outside.
  if stroke.circle_radius is some(radius) and is_negative(radius) { fail :negative_radius(radius) }

  _ = checked_speed(toolpath.setup, stroke.speed)
  tool = toolpath.setup.tools.get(stroke.tool) else fail :unknown_tool(stroke.tool)
  depth = checked_depth(toolpath.setup, stroke)
  count = checked_pass_count(stroke, tool, depth)
  start = place(toolpath.setup, stroke.start)
  toolpath.use_tool(tool)

  // The depth at which the tool stays down for the next pass. It's none if it has to be raised.
  var stays_at = depth_if_joined(toolpath.setup, previous, stroke.tool, start)

  spec cut = Cut { start, tool, depth, extra_passes: stroke.extra_passes, joint: stays_at }
  prove wanted_cut(toolpath.setup, stroke, cut.joint) == cut and count == cut.pass_count()
  spec var path: [Touch] = []
  for pass in 1..count + 1 {
    invariant toolpath.continues(old toolpath)
      and toolpath.knows_its_tool()
      and toolpath.tool == tool
    invariant toolpath.touches_since(old toolpath) == cut.passes(path, pass - 1)
    invariant pass == 1 or draws_path(toolpath.setup, stroke, stroke.segments, path)
    invariant pass == 1 or (toolpath.is_drawing() and toolpath.depth() == cut.depth_of(pass - 1))
    invariant pass == 1 or end_of(toolpath.setup, stroke) == toolpath.odometer.position
    invariant pass == 1 or not has_major_arc_to_own_start(stroke)
    invariant stays_at == cut.depth_before(path, pass)
    invariant if stays_at is some(held) {
      toolpath.is_drawing() and toolpath.is_at(start) and toolpath.depth() == held
    }

    spec before = toolpath
    level = pass_depth(tool, depth, pass)
    prove level == cut.depth_of(pass)

    // A joined stroke's passes count from the surface too, so the tool may have to go less deep.
    if stays_at is none { toolpath.travel_to(start) }
    if stays_at != level { toolpath.lower(level) }

    spec lowered = toolpath
    prove lowered.touches() == before.touches() + cut.descent(path, pass)
    touch_count = toolpath.odometer.touch_count
    draw_path(edit toolpath, stroke)
    spec added = toolpath.touches_since(lowered)
    proof drawing.one_more_pass(toolpath.setup, stroke, cut, pass, path, added)
    spec path = added

    // A closed stroke stays down. Any other is raised, and goes back to its start.
    has_moved = toolpath.odometer.touch_count > touch_count
    stays_at = if has_moved and toolpath.odometer.position == start { level } else { none }
  }

  proof drawing.after_the_last_pass(toolpath.setup, stroke, cut, path)
  Ending { tool: stroke.tool, place: toolpath.odometer.position, depth }
}

// Returns the depth that the tool is at, if a stroke is joined to the one before it.
fn depth_if_joined(setup: Setup, previous: Ending?, tool: Int, start: Position) -> Length? {
  ending = try previous
  if setup.joins_strokes and ending.tool == tool and ending.place == start {
    ending.depth
  } else {
    none
  }
}

fn draw_path(edit toolpath: Toolpath, stroke: Stroke) fails Problem {
  proved require is_at_cursor(toolpath, Cursor(stroke.start, stroke.speed))
  claim toolpath.stays_down(old toolpath)
  claim if succeeds {
    draws_path(toolpath.setup, stroke, stroke.segments, toolpath.touches_since(old toolpath))
  }

  claim if succeeds { end_of(toolpath.setup, stroke) == toolpath.odometer.position }
  claim if succeeds and toolpath.touches_since(old toolpath).last() is some(last) {
    last.new_depth() is none and last.end() == toolpath.odometer.position
  }

  claim if has_major_arc_to_own_start(stroke) { fails }
  claim if fails Problem(problem) { has_problem(toolpath.setup, stroke, problem) }

  var cursor = Cursor(stroke.start, stroke.speed)
  for done, segment in stroke.segments {
    invariant toolpath.stays_down(old toolpath) and is_at_cursor(toolpath, cursor)
    invariant if toolpath.touches_since(old toolpath).last() is some(last) {
      last.new_depth() is none and last.end() == toolpath.odometer.position
    }

    invariant every i in 0..done {
      not is_major_arc_to_own_start(cursor_after(stroke, stroke.segments[..i]), stroke.segments[i])
    }

    invariant identical(cursor, cursor_after(stroke, stroke.segments[..done]))
    invariant draws_path(
      toolpath.setup,
      stroke,
      stroke.segments[..done],
      toolpath.touches_since(old toolpath),
    )

    spec before = toolpath
    draw_segment(edit toolpath, edit cursor, segment)
    spec earlier = before.touches_since(old toolpath)
    spec added = toolpath.touches_since(before)
    proof drawing.one_more_segment(toolpath.setup, stroke, done, earlier, added)
  }
}

spec fn is_at_cursor(toolpath: Toolpath, cursor: Cursor) -> Bool {
  toolpath.is_drawing()
    and toolpath.setup.grid.place(cursor.waypoint.drawn_point) == toolpath.odometer.position
    and 1 <= cursor.speed <= toolpath.setup.max_speed
}

fn draw_segment(edit toolpath: Toolpath, edit cursor: Cursor, segment: Segment) fails Problem {
  proved require is_at_cursor(toolpath, cursor)
  claim toolpath.stays_down(old toolpath)
  claim if succeeds {
    identical(cursor, moved(old cursor, segment)) and is_at_cursor(toolpath, cursor)
  }

  claim if succeeds {
    draws_segment(toolpath.setup, old cursor, segment, toolpath.touches_since(old toolpath))
  }

  claim if is_major_arc_to_own_start(old cursor, segment) { fails }
  claim if fails Problem(problem) {
    segment_has_problem(toolpath.setup, old cursor, segment, problem)
  }

  match segment {
    :line_to(end) => {
      toolpath.line_to(place(toolpath.setup, end), cursor.speed)
      cursor.line_to(end)
    }
    :arc_to(end, degrees) => {
      if not degrees.abs() < 360.0 { fail :bad_angle(degrees) }

      // Its ends don't say how large its circle is, so that would be lost.
      if degrees.abs() > 180.0 and cursor.waypoint.is_at(end) { fail :bad_angle(degrees) }
      legs = cursor.arc_to(end, degrees)
      draw_legs(edit toolpath, legs, cursor.speed)
    }
    :arc_around(center, degrees) => {
      if not degrees.abs() <= 360.0 { fail :bad_angle(degrees) }
      legs = cursor.arc_around(center, degrees)
      draw_legs(edit toolpath, legs, cursor.speed)
    }
    :change_speed(speed) => cursor.change_speed(checked_speed(toolpath.setup, speed))
  }
}

// Says that the tool has only gone on drawing since `earlier`, and at that speed.
spec fn has_drawn_on(toolpath: Toolpath, earlier: Toolpath, speed: Int) -> Bool {
  toolpath.stays_down(earlier)
    and leads(
      earlier.odometer.position,
      toolpath.odometer.position,
      speed,
      toolpath.touches_since(earlier),
    )
}

fn draw_legs(edit toolpath: Toolpath, legs: [Leg], speed: Int) fails Problem {
  proved require toolpath.is_drawing(), 1 <= speed <= toolpath.setup.max_speed
  proved require every i, leg in legs {
    if i == 0 {
      toolpath.setup.grid.place(leg.from.drawn_point) == toolpath.odometer.position
    } else {
      identical(leg.from, legs[i - 1].to)
    }
  }

  claim has_drawn_on(toolpath, old toolpath, speed)
  claim if succeeds {
    draws_legs(toolpath.setup, legs, speed, toolpath.touches_since(old toolpath))
  }

  claim if succeeds and legs.last() is some(last) {
    toolpath.setup.grid.place(last.to.drawn_point) == toolpath.odometer.position
  }

  claim if fails Problem(problem) {
    any leg in legs { leg_is_outside(toolpath.setup, leg, problem) }
  }

  for done, leg in legs {
    invariant has_drawn_on(toolpath, old toolpath, speed)
    invariant done == 0
      or toolpath.setup.grid.place(legs[done - 1].to.drawn_point) == toolpath.odometer.position

    // The touches so far are those of the legs that are done.
    invariant draws_legs(toolpath.setup, legs[..done], speed, toolpath.touches_since(old toolpath))

    spec before = toolpath
    draw_leg(edit toolpath, leg, speed)
    spec earlier = before.touches_since(old toolpath)
    spec added = toolpath.touches_since(before)
    proof drawing.one_more_leg(toolpath.setup, legs, speed, done, earlier, added)
  }
}

fn draw_leg(edit toolpath: Toolpath, leg: Leg, speed: Int) fails Problem {
  proved require toolpath.is_drawing(), 1 <= speed <= toolpath.setup.max_speed
  proved require toolpath.setup.grid.place(leg.from.drawn_point) == toolpath.odometer.position
  claim has_drawn_on(toolpath, old toolpath, speed)
  claim if succeeds {
    toolpath.setup.grid.place(leg.to.drawn_point) == toolpath.odometer.position
      and draws_leg(toolpath.setup, leg, speed, toolpath.touches_since(old toolpath))
  }

  claim if fails Problem(problem) { leg_is_outside(toolpath.setup, leg, problem) }

  arc = leg.arc()
  end = place(toolpath.setup, leg.to.drawn_point)

  // Lines could cut across a bulge that's outside, but whether a stroke fits shouldn't depend on
  // how the machine draws arcs.
  for extreme in arc.extremes() { _ = place(toolpath.setup, extreme) }
  prove every extreme in arc.extremes() { toolpath.setup.grid.place(extreme) is not none }

  count = arc.line_count(toolpath.setup.arc_tolerance)
    else panic("an arc in the work area has a finite size")
  if count > 1
      and native_arc(toolpath.setup, arc, toolpath.odometer.position, end) is some(native) {
    toolpath.add_arc(native, speed)
    return
  }

  for i in 1..count {
    invariant has_drawn_on(toolpath, old toolpath, speed)
    invariant toolpath.setup.grid.place(corner(leg, i - 1, count)) == toolpath.odometer.position
    invariant first_lines(toolpath.setup, leg, i - 1, count, speed)
      == toolpath.touches_since(old toolpath)

    toolpath.line_to(place(toolpath.setup, arc.point_at(F64(i) / F64(count))), speed)
  }

  toolpath.line_to(end, speed)
}

// Returns the arc as one G2 or G3, or none if lines have to stand in for it. Rounding its ends can
// push an arc that touched an edge over it, where each end of a line is rounded to a point inside.
fn native_arc(setup: Setup, arc: Arc, start: Position, end: Position) -> GridArc? {
  claim result == drawing.as_one_move(setup, arc, start, end)
  claim if result is some(native) {
    setup.supports_arcs
      and arc.fitted(start, end, setup.max_arc_radius) == native
      and native.start == start
      and native.end == end
      and start != end
      and native.stays_in(setup.grid.area())
  }

  if not setup.supports_arcs or start == end { return none }
  fitted = try arc.fitted(start, end, setup.max_arc_radius)
  if setup.grid.area().contains(fitted.bounds()) { fitted } else { none }
}

fn place(setup: Setup, point: Point) -> Position fails Problem {
  setup.grid.place(point) else fail :outside_area(point)
}

fn checked_speed(setup: Setup, speed: Int) -> Int fails Problem {
  if not 1 <= speed <= setup.max_speed { fail :bad_speed(speed) }
  speed
}

fn checked_depth(setup: Setup, stroke: Stroke) -> Length fails Problem {
  given = stroke.depth else return setup.depth_of_down()
  work = setup.work() else fail :bad_depth(given)
  depth = from_mm(given) else fail :bad_depth(given)
  if not 0 <= depth <= work.max_depth { fail :bad_depth(given) }
  depth
}

fn checked_pass_count(stroke: Stroke, tool: CheckedTool, depth: Length) -> Int fails Problem {
  if stroke.extra_passes < 0 { fail :negative_extra_passes(stroke.extra_passes) }
  steps = if tool.step_down is some(step) { max(depth.ceil_div(step), 1) } else { 1 }
  count = i128(stroke.extra_passes) + steps
  if count > max_passes { fail :too_many_passes(count) }
  Int(count)
}

// Passes are counted from 1.
fn pass_depth(tool: CheckedTool, depth: Length, pass: Int) -> Length {
  proved require 1 <= pass <= max_passes

  if tool.step_down is some(step) { min(pass * step, depth) } else { depth }
}
