// Makes random machines and strokes, for random_jobs.tests.

import gcode { Lift, Machine, Point, Rectangle, Segment, Servo, Spindle, Stroke, Tool, Work, ZAxis }
import random { Rng }
import ./models { is_major_arc_to_own_start }
import ./pieces { Piece, distance_outside, rotated }

pub fn pick<T: Plain>(edit rng: Rng, choices: [T]) -> T { choices[rng.below(choices.size)] }

fn random_pause(edit rng: Rng) -> Duration { pick(edit rng, [0s, 1us, 200ms, 2s, 7500ms, 2m]) }

pub fn random_speed(edit rng: Rng, max_speed: Int) -> Int {
  pick(edit rng, [1, 600, max_speed, 1 + rng.below(max_speed)])
}

fn random_lift(edit rng: Rng, max_speed: Int) -> Lift {
  if rng.below(3) == 0 {
    (up, down) = pick(edit rng, [(20, 80), (0, 1000), (255, 0)])
    return :servo(Servo { up, down, pause: random_pause(edit rng) })
  }

  (up, down) = pick(edit rng, [(5.0, -0.2), (0.0, 3.5), (120.0, 60.000_001)])
  :z_axis(ZAxis { up, down, speed: random_speed(edit rng, max_speed), points_down: up < down })
}

fn random_tool(edit rng: Rng, number: Int, lift: Lift) -> Tool {
  if lift is :servo(_) or rng.chance(0.4) { return Tool { number } }
  rpm = pick(edit rng, [1, 8000, 60_000])
  Tool { number, spindle: Spindle { rpm, spin_up: random_pause(edit rng) } }
}

// No field is left at its default, or code that ignored it would pass. `with_random_work` sets
// those for depths, and the tests of joined strokes set `joins_strokes`.
pub fn random_machine(edit rng: Rng) -> Machine {
  max_speed = pick(edit rng, [600, 3000, 250_000])
  lift = random_lift(edit rng, max_speed)
  tool_change = pick(edit rng, gcode.ToolChange.all)
  var tools: List<Tool> = [random_tool(edit rng, pick(edit rng, [1, 12]), lift)]
  if tool_change is not :fixed {
    third = if tool_change is :automatic { 2 } else { 0 }  // A changer can't have a tool 0.
    for number in [7, third] { tools.push(random_tool(edit rng, number, lift)) }
  }

  // Each home is on its grid, as the controller needs.
  (grid, home) = pick(edit rng, [
    (0.001, Point(-7.777, 15.999)),
    (0.0125, Point(0.0, 0.0)),
    (0.0254, Point(2.54, 5.08)),
    (0.1, Point(0.0, 0.0)),
    (1.0, Point(10.0, 3.0)),
    (1.0 / F64(1 + rng.below(3200)), Point(-7.0, 15.0)),
    (5.0 / F64(5 + rng.below(500)), Point(10.0, 5.0)),
  ])

  Machine {
    area: Rectangle {
      min: Point(pick(edit rng, [-10.0, -7.777]), pick(edit rng, [0.0, -3.001])),
      max: Point(pick(edit rng, [10.0, 12.345, 2440.0]), pick(edit rng, [20.0, 15.999, 1220.0])),
    },
    grid,
    max_speed,
    lift,
    supports_arcs: rng.chance(0.7),
    max_arc_radius: pick(edit rng, [8.0, 10_000.0]),
    arc_tolerance: pick(edit rng, [0.005, 0.05, 0.5]),
    home,
    tools,
    tool_change,
  }
}

pub fn with_random_work(edit rng: Rng, machine: Machine) -> Machine {
  :z_axis(axis) = machine.lift else return machine
  if rng.chance(0.2) { return machine }
  usual = pick(edit rng, [0.0, 0.000_001, 0.3, 2.1])
  work = Work {
    surface: axis.down + usual * (axis.up - axis.down).sign(),
    max_depth: usual + pick(edit rng, [0.0, 0.9, 1.234_567]),
  }

  var tools = copy machine.tools
  for edit tool in tools {
    if rng.chance(0.8) {
      tool.step_down = pick(edit rng, [0.3, 0.7, 0.411_522, 1.0, 50.0])
    }
  }

  Machine { ..machine, lift: :z_axis(ZAxis { ..axis, work }), tools }
}

// Edges and round numbers come often, so that points repeat and arcs touch the edges.
fn random_coordinate(edit rng: Rng, low: F64, high: F64) -> F64 {
  anywhere = low + rng.float() * (high - low)
  pick(edit rng, [anywhere, anywhere, anywhere, (anywhere / 5.0).trunc() * 5.0, low, high])
}

pub fn random_point(edit rng: Rng, area: Rectangle) -> Point {
  x = random_coordinate(edit rng, area.min.x, area.max.x)
  Point(x, random_coordinate(edit rng, area.min.y, area.max.y))
}

// Returns a segment that starts at `start`, and the piece that it stands for.
pub fn random_segment(
  edit rng: Rng,
  machine: Machine,
  start: Point,
  speed: Int,
) -> (Segment, Piece) {
  reach = 3.0 * machine.grid
  near = Point(start.x + (rng.float() - 0.5) * reach, start.y + (rng.float() - 0.5) * reach)
  far = random_point(edit rng, machine.area)
  point = if rng.chance(0.02) { start } else { pick(edit rng, [near, far, far]) }
  any_angle = 0.5 + rng.float() * 359.0
  degrees = pick(edit rng, [any_angle, any_angle / 10.0, 90.0, 180.0]) * pick(edit rng, [1.0, -1.0])
  match rng.below(4) {
    0 => (:line_to(point), Piece { start, end: point, speed })
    1 => {
      angle = degrees.to_radians()
      lean = 0.5 / (angle / 2.0).tan()
      center = Point(
        (start.x + point.x) / 2.0 - lean * (point.y - start.y),
        (start.y + point.y) / 2.0 + lean * (point.x - start.x),
      )

      (:arc_to(point, degrees), Piece { start, end: point, speed, center, angle })
    }
    else => {
      turn = pick(edit rng, [degrees, degrees, 360.0 * degrees.sign()])
      angle = turn.to_radians()
      end = rotated(start, point, angle)
      (:arc_around(point, turn), Piece { start, end, speed, center: point, angle })
    }
  }
}

// Returns a stroke that's inside the area, and the pieces that it stands for.
fn fitting_stroke_from(
  edit rng: Rng,
  machine: Machine,
  start: Point,
  size: Int,
) -> (Stroke, List<Piece>) {
  var here = start, speed = random_speed(edit rng, machine.max_speed)
  var stroke = Stroke(here, speed, pick(edit rng, machine.tools).number), pieces = List<Piece>()
  while pieces.size < size {
    (segment, wanted) = random_segment(edit rng, machine, here, speed)
    if wanted.samples().any(point => distance_outside(machine.area, point) > 1e-9) { continue }
    if is_major_arc_to_own_start(here, segment) { continue }
    speed = random_speed(edit rng, machine.max_speed)
    stroke.segments.extend([segment, :change_speed(speed)])
    pieces.push(wanted)
    here = wanted.end
  }

  (stroke, pieces)
}

pub fn fitting_stroke(edit rng: Rng, machine: Machine, size: Int) -> (Stroke, List<Piece>) {
  fitting_stroke_from(edit rng, machine, random_point(edit rng, machine.area), size)
}

pub fn with_random_passes(edit rng: Rng, machine: Machine, plain: Stroke) -> Stroke {
  var stroke = Stroke { ..plain, extra_passes: pick(edit rng, [0, 0, 1, 3]) }
  if machine.lift is :z_axis(axis) and axis.work is some(work) and rng.chance(0.8) {
    stroke.depth = work.max_depth * pick(edit rng, [0.0, 1.0, rng.float()])
  }

  stroke
}

// Most of these start at the last one's end, or about a grid step or less from it, and keep its
// tool.
pub fn touching_strokes(edit rng: Rng, machine: Machine) -> List<Stroke> {
  area = machine.area
  var strokes = List<Stroke>(), here = machine.home else area.min
  for _ in 0..30 {
    near = Point(
      (here.x + pick(edit rng, [0.0, 0.3, -1.0]) * machine.grid).clamp(area.min.x, area.max.x),
      (here.y + pick(edit rng, [0.0, -0.3, 1.0]) * machine.grid).clamp(area.min.y, area.max.y),
    )

    start = pick(edit rng, [here, here, near, near, random_point(edit rng, area)])
    (drawn, pieces) = fitting_stroke_from(edit rng, machine, start, rng.below(3))
    var stroke = with_random_passes(edit rng, machine, drawn)
    if strokes.last() is some(last) and rng.chance(0.8) { stroke.tool = last.tool }
    here = pieces.last()?.end else start
    if rng.chance(0.3) {
      stroke.line_to(start)
      here = start
    }

    strokes.push(stroke)
  }

  strokes
}
