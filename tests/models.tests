// Plain models of what a job should give, for random_jobs.tests. Don't merge them with the
// package's code, or one slip would change both.

import gcode { Machine, Point, Program, Segment, Stroke }
import ./controller { Controller, Mark, run }
import ./pieces { Piece, distance, distance_outside }

fn nanometers(mm: F64) -> Int { (mm * 1e6).round().to_int() else panic("it's a length") }

pub fn is_major_arc_to_own_start(start: Point, segment: Segment) -> Bool {
  segment is :arc_to(end, degrees)
    and degrees.abs() > 180.0
    and nanometers(end.x) == nanometers(start.x)
    and nanometers(end.y) == nanometers(start.y)
}

// Either neighbor on the grid must be farther from what was wanted, or else outside.
pub fn expect_nearest(machine: Machine, got: Point, wanted: Point) {
  for step in [-machine.grid, machine.grid] {
    for other in [Point(got.x + step, got.y), Point(got.x, got.y + step)] {
      if distance_outside(machine.area, other) <= 1e-9 {
        expect distance(got, wanted) <= distance(other, wanted) + 2e-6
      }
    }
  }
}

pub fn expect_follows(machine: Machine, from: Point, drawn: [Piece], wanted: Piece) {
  expect drawn.all(piece => piece.speed == wanted.speed)
  expect_nearest(machine, drawn.last()?.end else from, wanted.end)

  // Rounding moves a point by half a step on each axis. Near an edge it may move by a step and a
  // half.
  is_near_edge =
    wanted.samples().any(point => distance_outside(machine.area, point) > -machine.grid)
  allowed = machine.arc_tolerance + 1e-5 + machine.grid * if is_near_edge { 3.0 } else { 1.0 }
  for piece in drawn {
    for point in piece.samples() { expect wanted.distance_to(point) <= allowed }
  }

  for point in wanted.samples() {
    expect distance(from, point) <= allowed
      or drawn.any(piece => piece.distance_to(point) <= allowed)
  }
}

pub fn expect_measured(program: Program, ran: Controller) {
  var points = List<Point>(), length = 0.0
  for mark in ran.marks {
    points.push(mark.start)
    for piece in mark.pieces {
      points.extend(piece.samples())
      length += piece.length()
    }
  }

  expect program.travel.drawing.is_near(length, 1e-6)
  expect program.travel.rapid.is_near(ran.rapid_travel, 1e-6)
  extent = program.extent else panic("something was drawn")
  expect points.all(point => distance_outside(extent, point) <= 1e-9)
  expect points.any(point => point.x - extent.min.x <= 1e-5)
    and points.any(point => point.y - extent.min.y <= 1e-5)
    and points.any(point => extent.max.x - point.x <= 1e-5)
    and points.any(point => extent.max.y - point.y <= 1e-5)
}

// The depth of each pass in turn, by adding one step after another. Each is none with no work.
pub fn wanted_depths(machine: Machine, stroke: Stroke) -> List<F64?> {
  if machine.lift is :z_axis(axis) and axis.work is some(work) {
    depth = nanometers(stroke.depth else (axis.down - work.surface).abs())
    var depths = List<F64?>()
    if machine.tools.first_where(tool => tool.number == stroke.tool)?.step_down is some(step) {
      var reached = nanometers(step)
      while reached < depth {
        depths.push(F64(reached) / 1e6)
        reached += nanometers(step)
      }
    }

    return depths + List.filled(1 + stroke.extra_passes, some(F64(depth) / 1e6))
  }

  List<F64?>.filled(1 + stroke.extra_passes, none)
}

// `once` is the stroke as it's drawn in a single pass.
pub fn wanted_marks(once: Mark, depths: [F64?]) -> List<Mark> {
  is_closed = once.pieces.last()?.end == once.start
  var marks = List<Mark>()
  for pass, depth in depths {
    if pass > 0 and is_closed and depth == depths[pass - 1] {
      marks[marks.size - 1].pieces.extend(once.pieces)
    } else {
      marks.push(Mark { ..once, depth, follows_lift: pass == 0 or not is_closed })
    }
  }

  marks
}

// The marks that each stroke makes when it's alone, less the lift between any two that touch.
pub fn joined_marks(machine: Machine, strokes: [Stroke]) -> List<Mark> {
  var marks = List<Mark>()
  for stroke in strokes {
    text = gcode.write(machine, [stroke]).text
    var alone = run(machine, text).marks
    if edit marks.last() is some(last)
        and last.tool == alone[0].tool
        and (last.pieces.last()?.end else last.start) == alone[0].start {
      alone[0].follows_lift = false
      if last.depth == alone[0].depth { last.pieces.append(alone.remove(0).pieces) }
    }

    marks.append(alone)
  }

  marks
}
