// Draws the legs of an arc, each as one G2 or G3 or else as lines.

import ./arc { Arc }
import ./bulge { GridArc }
import ./checks { place }
import ./drawing { corner, draws_leg, draws_legs, first_lines, leg_is_outside }
import ./length { Position }
import ./setup { Setup }
import ./stroke { Problem }
import ./toolpath { Toolpath }
import ./touch { leads }
import ./waypoint { Leg }

// Says that the tool has only gone on drawing since `earlier`, and at that speed.
spec fn has_drawn_on(toolpath: Toolpath, earlier: Toolpath, speed: Int) -> Bool {
  toolpath.stays_down(earlier)
    and leads(
      earlier.odometer.position,
      toolpath.odometer.position,
      speed,
      toolpath.touches_since(earlier),
    )
}

pub fn draw_legs(edit toolpath: Toolpath, legs: [Leg], speed: Int) fails Problem {
  proved require toolpath.is_drawing(), 1 <= speed <= toolpath.setup.max_speed
  proved require every i, leg in legs {
    if i == 0 {
      toolpath.setup.grid.place(leg.from.drawn_point) == toolpath.odometer.position
    } else {
      identical(leg.from, legs[i - 1].to)
    }
  }

  claim has_drawn_on(toolpath, old toolpath, speed)
  claim if succeeds {
    draws_legs(toolpath.setup, legs, speed, toolpath.touches_since(old toolpath))
  }

  claim if succeeds and legs.last() is some(last) {
    toolpath.setup.grid.place(last.to.drawn_point) == toolpath.odometer.position
  }

  claim if fails Problem(problem) {
    any leg in legs { leg_is_outside(toolpath.setup, leg, problem) }
  }

  for done, leg in legs {
    invariant has_drawn_on(toolpath, old toolpath, speed)
    invariant done == 0
      or toolpath.setup.grid.place(legs[done - 1].to.drawn_point) == toolpath.odometer.position

    // The touches so far are those of the legs that are done.
    invariant draws_legs(toolpath.setup, legs[..done], speed, toolpath.touches_since(old toolpath))

    spec before = toolpath
    draw_leg(edit toolpath, leg, speed)
    spec earlier = before.touches_since(old toolpath)
    spec added = toolpath.touches_since(before)
    proof drawing.one_more_leg(toolpath.setup, legs, speed, done, earlier, added)
  }
}

fn draw_leg(edit toolpath: Toolpath, leg: Leg, speed: Int) fails Problem {
  proved require toolpath.is_drawing(), 1 <= speed <= toolpath.setup.max_speed
  proved require toolpath.setup.grid.place(leg.from.drawn_point) == toolpath.odometer.position
  claim has_drawn_on(toolpath, old toolpath, speed)
  claim if succeeds {
    toolpath.setup.grid.place(leg.to.drawn_point) == toolpath.odometer.position
      and draws_leg(toolpath.setup, leg, speed, toolpath.touches_since(old toolpath))
  }

  claim if fails Problem(problem) { leg_is_outside(toolpath.setup, leg, problem) }

  arc = leg.arc()
  end = place(toolpath.setup, leg.to.drawn_point)

  // Lines could cut across a bulge that's outside, but whether a stroke fits shouldn't depend on
  // how the machine draws arcs.
  for extreme in arc.extremes() { _ = place(toolpath.setup, extreme) }
  prove every extreme in arc.extremes() { toolpath.setup.grid.place(extreme) is not none }

  count = arc.line_count(toolpath.setup.arc_tolerance)
    else panic("an arc in the work area has a finite size")
  if count > 1
      and native_arc(toolpath.setup, arc, toolpath.odometer.position, end) is some(native) {
    toolpath.add_arc(native, speed)
    return
  }

  for i in 1..count {
    invariant has_drawn_on(toolpath, old toolpath, speed)
    invariant toolpath.setup.grid.place(corner(leg, i - 1, count)) == toolpath.odometer.position
    invariant first_lines(toolpath.setup, leg, i - 1, count, speed)
      == toolpath.touches_since(old toolpath)

    toolpath.line_to(place(toolpath.setup, arc.point_at(F64(i) / F64(count))), speed)
  }

  toolpath.line_to(end, speed)
}

// Returns the arc as one G2 or G3, or none if lines have to stand in for it. Rounding its ends can
// push an arc that touched an edge over it, where each end of a line is rounded to a point inside.
fn native_arc(setup: Setup, arc: Arc, start: Position, end: Position) -> GridArc? {
  claim result == drawing.as_one_move(setup, arc, start, end)
  claim if result is some(native) {
    setup.supports_arcs
      and arc.fitted(start, end, setup.max_arc_radius) == native
      and native.start == start
      and native.end == end
      and start != end
      and native.stays_in(setup.grid.area())
  }

  if not setup.supports_arcs or start == end { return none }
  fitted = try arc.fitted(start, end, setup.max_arc_radius)
  if setup.grid.area().contains(fitted.bounds()) { fitted } else { none }
}
