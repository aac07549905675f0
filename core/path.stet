// Draws a stroke's path once, a segment at a time, with a tool that's already down at its start.

import ./checks { checked_speed, place }
import ./cursor { Cursor }
import ./drawing {
  cursor_after, draws_path, draws_segment, end_of, has_major_arc_to_own_start, has_problem,
  is_major_arc_to_own_start, moved, segment_has_problem,
}
import ./legs { draw_legs }
import ./stroke { Problem, Segment, Stroke }
import ./toolpath { Toolpath }

// Returns whether the path is closed, which means that it moved the tool, and brought it back.
pub fn draw_path(edit toolpath: Toolpath, stroke: Stroke) -> Bool fails Problem {
  proved require is_at_cursor(toolpath, Cursor(stroke.start, stroke.speed))
  claim toolpath.stays_down(old toolpath)
  claim if succeeds {
    draws_path(toolpath.setup, stroke, stroke.segments, toolpath.touches_since(old toolpath))
  }

  claim if succeeds { end_of(toolpath.setup, stroke) == toolpath.odometer.position }
  claim if succeeds and toolpath.touches_since(old toolpath).last() is some(last) {
    last.new_depth() is none and last.end() == toolpath.odometer.position
  }

  claim if succeeds {
    result
      == (toolpath.touches_since(old toolpath).size > 0
        and toolpath.odometer.position == old toolpath.odometer.position)
  }

  claim if has_major_arc_to_own_start(stroke) { fails }
  claim if fails Problem(problem) { has_problem(toolpath.setup, stroke, problem) }

  start = toolpath.odometer.position
  blocks_before = toolpath.blocks.size
  var cursor = Cursor(stroke.start, stroke.speed)
  for done, segment in stroke.segments {
    invariant toolpath.stays_down(old toolpath) and is_at_cursor(toolpath, cursor)
    invariant if toolpath.touches_since(old toolpath).last() is some(last) {
      last.new_depth() is none and last.end() == toolpath.odometer.position
    }

    invariant every i in 0..done {
      not is_major_arc_to_own_start(cursor_after(stroke, stroke.segments[..i]), stroke.segments[i])
    }

    invariant identical(cursor, cursor_after(stroke, stroke.segments[..done]))
    invariant draws_path(
      toolpath.setup,
      stroke,
      stroke.segments[..done],
      toolpath.touches_since(old toolpath),
    )

    spec before = toolpath
    draw_segment(edit toolpath, edit cursor, segment)
    spec earlier = before.touches_since(old toolpath)
    spec added = toolpath.touches_since(before)
    proof drawing.one_more_segment(toolpath.setup, stroke, done, earlier, added)
  }

  // A move that rounds to nothing isn't written, so a path that adds no block is a dot.
  has_moved = toolpath.blocks.size > blocks_before
  has_moved and toolpath.odometer.position == start
}

spec fn is_at_cursor(toolpath: Toolpath, cursor: Cursor) -> Bool {
  toolpath.is_drawing()
    and toolpath.setup.grid.place(cursor.waypoint.drawn_point) == toolpath.odometer.position
    and 1 <= cursor.speed <= toolpath.setup.max_speed
}

fn draw_segment(edit toolpath: Toolpath, edit cursor: Cursor, segment: Segment) fails Problem {
  proved require is_at_cursor(toolpath, cursor)
  claim toolpath.stays_down(old toolpath)
  claim if succeeds {
    identical(cursor, moved(old cursor, segment)) and is_at_cursor(toolpath, cursor)
  }

  claim if succeeds {
    draws_segment(toolpath.setup, old cursor, segment, toolpath.touches_since(old toolpath))
  }

  claim if is_major_arc_to_own_start(old cursor, segment) { fails }
  claim if fails Problem(problem) {
    segment_has_problem(toolpath.setup, old cursor, segment, problem)
  }

  match segment {
    :line_to(end) => {
      toolpath.line_to(place(toolpath.setup, end), cursor.speed)
      cursor.line_to(end)
    }
    :arc_to(end, degrees) => {
      if not degrees.abs() < 360.0 { fail :bad_angle(degrees) }

      // Its ends don't say how large its circle is, so that would be lost.
      if degrees.abs() > 180.0 and cursor.waypoint.is_at(end) { fail :bad_angle(degrees) }
      legs = cursor.arc_to(end, degrees)
      draw_legs(edit toolpath, legs, cursor.speed)
    }
    :arc_around(center, degrees) => {
      if not degrees.abs() <= 360.0 { fail :bad_angle(degrees) }
      legs = cursor.arc_around(center, degrees)
      draw_legs(edit toolpath, legs, cursor.speed)
    }
    :change_speed(speed) => cursor.change_speed(checked_speed(toolpath.setup, speed))
  }
}
