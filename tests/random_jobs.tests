// Writes random jobs for random machines, runs each on the test controller, and compares what it
// drew with what was asked for.

import gcode {
  Lift, Machine, Point, Program, Rectangle, Segment, Servo, Spindle, Stroke, StrokeError, Tool,
  ZAxis,
}
import random { Rng }
import ./controller { Controller, run }
import ./pieces { Piece, distance, rotated }

fn pick<T: Plain>(edit rng: Rng, choices: [T]) -> T { choices[rng.below(choices.size)] }

fn random_pause(edit rng: Rng) -> Duration { pick(edit rng, [0s, 1us, 200ms, 2s, 7500ms, 2m]) }

fn random_speed(edit rng: Rng, max_speed: Int) -> Int {
  pick(edit rng, [1, 600, max_speed, 1 + rng.below(max_speed)])
}

fn random_lift(edit rng: Rng, max_speed: Int) -> Lift {
  if rng.below(3) == 0 {
    (up, down) = pick(edit rng, [(20, 80), (0, 1000), (255, 0)])
    return :servo(Servo { up, down, pause: random_pause(edit rng) })
  }

  (up, down) = pick(edit rng, [(5.0, -0.2), (0.0, 3.5), (120.0, 60.000_001)])
  :z_axis(ZAxis { up, down, speed: random_speed(edit rng, max_speed) })
}

fn random_tool(edit rng: Rng, number: Int, lift: Lift) -> Tool {
  if lift is :servo(_) or rng.chance(0.4) { return Tool { number } }
  rpm = pick(edit rng, [1, 8000, 60_000])
  Tool { number, spindle: Spindle { rpm, spin_up: random_pause(edit rng) } }
}

// No field is left at its default, or code that ignored it would pass.
fn random_machine(edit rng: Rng) -> Machine {
  max_speed = pick(edit rng, [600, 3000, 250_000])
  lift = random_lift(edit rng, max_speed)
  tool_change = pick(edit rng, gcode.ToolChange.all)
  var tools: List<Tool> = [random_tool(edit rng, pick(edit rng, [1, 12]), lift)]
  if tool_change is not :fixed {
    for number in [7, 0] { tools.push(random_tool(edit rng, number, lift)) }
  }

  // Each home is on its grid, so that the controller can be told where that is.
  (grid, home) = pick(edit rng, [
    (0.001, Point(-7.777, 15.999)),
    (0.0125, Point(0.0, 0.0)),
    (0.0254, Point(2.54, 5.08)),
    (0.1, Point(0.0, 0.0)),
    (1.0, Point(10.0, 3.0)),
    (1.0 / F64(1 + rng.below(3200)), Point(-7.0, 15.0)),
    (5.0 / F64(5 + rng.below(500)), Point(10.0, 5.0)),
  ])

  Machine {
    area: Rectangle {
      min: Point(pick(edit rng, [-10.0, -7.777]), pick(edit rng, [0.0, -3.001])),
      max: Point(pick(edit rng, [10.0, 12.345, 2440.0]), pick(edit rng, [20.0, 15.999, 1220.0])),
    },
    grid,
    max_speed,
    lift,
    supports_arcs: rng.chance(0.7),
    max_arc_radius: pick(edit rng, [8.0, 10_000.0]),
    arc_tolerance: pick(edit rng, [0.005, 0.05, 0.5]),
    home,
    tools,
    tool_change,
  }
}

// Edges and round numbers come often, so that points repeat and arcs touch the edges.
fn random_coordinate(edit rng: Rng, low: F64, high: F64) -> F64 {
  anywhere = low + rng.float() * (high - low)
  pick(edit rng, [anywhere, anywhere, anywhere, (anywhere / 5.0).trunc() * 5.0, low, high])
}

fn random_point(edit rng: Rng, area: Rectangle) -> Point {
  x = random_coordinate(edit rng, area.min.x, area.max.x)
  Point(x, random_coordinate(edit rng, area.min.y, area.max.y))
}

// Returns a segment that starts at `start`, and the piece that it stands for.
fn random_segment(edit rng: Rng, machine: Machine, start: Point, speed: Int) -> (Segment, Piece) {
  reach = 3.0 * machine.grid
  near = Point(start.x + (rng.float() - 0.5) * reach, start.y + (rng.float() - 0.5) * reach)
  far = random_point(edit rng, machine.area)
  point = pick(edit rng, [near, far, far])
  any_angle = 0.5 + rng.float() * 359.0
  degrees = pick(edit rng, [any_angle, any_angle / 10.0, 90.0, 180.0]) * pick(edit rng, [1.0, -1.0])
  match rng.below(4) {
    0 => (:line_to(point), Piece { start, end: point, speed })
    1 => {
      angle = degrees.to_radians()
      lean = 0.5 / (angle / 2.0).tan()
      center = Point(
        (start.x + point.x) / 2.0 - lean * (point.y - start.y),
        (start.y + point.y) / 2.0 + lean * (point.x - start.x),
      )

      (:arc_to(point, degrees), Piece { start, end: point, speed, center, angle })
    }
    else => {
      turn = pick(edit rng, [degrees, degrees, 360.0 * degrees.sign()])
      angle = turn.to_radians()
      end = rotated(start, point, angle)
      (:arc_around(point, turn), Piece { start, end, speed, center: point, angle })
    }
  }
}

fn distance_outside(area: Rectangle, point: Point) -> F64 {
  max(
    max(area.min.x - point.x, point.x - area.max.x),
    max(area.min.y - point.y, point.y - area.max.y),
  )
}

// Either neighbor on the grid must be farther from what was wanted, or else outside.
fn expect_nearest(machine: Machine, got: Point, wanted: Point) {
  for step in [-machine.grid, machine.grid] {
    for other in [Point(got.x + step, got.y), Point(got.x, got.y + step)] {
      if distance_outside(machine.area, other) <= 1e-9 {
        expect distance(got, wanted) <= distance(other, wanted) + 2e-6
      }
    }
  }
}

fn expect_follows(machine: Machine, from: Point, drawn: [Piece], wanted: Piece) {
  expect drawn.all(piece => piece.speed == wanted.speed)
  expect_nearest(machine, drawn.last()?.end else from, wanted.end)

  // Rounding moves a point by half a step on each axis. Near an edge it may move by a step and a
  // half.
  is_near_edge =
    wanted.samples().any(point => distance_outside(machine.area, point) > -machine.grid)
  allowed = machine.arc_tolerance + 1e-5 + machine.grid * if is_near_edge { 3.0 } else { 1.0 }
  for piece in drawn {
    for point in piece.samples() { expect wanted.distance_to(point) <= allowed }
  }

  for point in wanted.samples() {
    expect distance(from, point) <= allowed
      or drawn.any(piece => piece.distance_to(point) <= allowed)
  }
}

fn expect_measured(program: Program, ran: Controller) {
  var points = List<Point>(), length = 0.0
  for mark in ran.marks {
    points.push(mark.start)
    for piece in mark.pieces {
      points.extend(piece.samples())
      length += piece.length()
    }
  }

  expect program.travel.drawing.is_near(length, 1e-6)
  expect program.travel.rapid.is_near(ran.rapid_travel, 1e-6)
  extent = program.extent else panic("something was drawn")
  expect points.all(point => distance_outside(extent, point) <= 1e-9)
  expect points.any(point => point.x - extent.min.x <= 1e-5)
    and points.any(point => point.y - extent.min.y <= 1e-5)
    and points.any(point => extent.max.x - point.x <= 1e-5)
    and points.any(point => extent.max.y - point.y <= 1e-5)
}

fn write_and_run(machine: Machine, strokes: [Stroke]) -> Controller {
  program = gcode.write(machine, strokes)
  ran = run(machine, machine.home else machine.area.min, program.text)
  expect_measured(program, ran)
  expect ran.marks.map(mark => mark.tool) == strokes.map(stroke => stroke.tool)
  for i, mark in ran.marks { expect_nearest(machine, mark.start, strokes[i].start) }
  ran
}

// The job grows by a segment at a time, so the pieces that each program adds are that segment's.
test "a random job is drawn as it was asked for, or refused because it doesn't fit" (seed: u32) {
  var rng = random.new(seed), strokes = List<Stroke>()
  machine = random_machine(edit rng)
  for last in 0..3 {
    var here = random_point(edit rng, machine.area)
    var speed = random_speed(edit rng, machine.max_speed)
    strokes.push(Stroke(here, speed, pick(edit rng, machine.tools).number))
    var mark = write_and_run(machine, strokes).marks[last]
    for _ in 0..4 {
      if rng.below(3) == 0 {
        speed = random_speed(edit rng, machine.max_speed)
        strokes[last].change_speed(speed)
      }

      (segment, wanted) = random_segment(edit rng, machine, here, speed)
      strokes[last].segments.push(segment)
      excess = wanted.samples().map(point => distance_outside(machine.area, point)).max() else 0.0

      // A point is read to the nearest nanometer.
      if excess.round_to(6) > machine.grid / 2.0 + 1e-12 {
        expect gcode.write(machine, strokes) fails StrokeError { problem: :outside_area(_), .. }
        _ = strokes[last].segments.pop()
        continue
      }

      longer = write_and_run(machine, strokes).marks[last]
      expect longer.pieces[..mark.pieces.size] == mark.pieces
      from = mark.pieces.last()?.end else mark.start
      expect_follows(machine, from, longer.pieces[mark.pieces.size..], wanted)
      mark = longer
      here = wanted.end
    }
  }
}

// Returns a stroke that's inside the area, and the pieces that it stands for.
fn fitting_stroke(edit rng: Rng, machine: Machine, size: Int) -> (Stroke, List<Piece>) {
  var here = random_point(edit rng, machine.area), speed = random_speed(edit rng, machine.max_speed)
  var stroke = Stroke(here, speed, pick(edit rng, machine.tools).number), pieces = List<Piece>()
  while pieces.size < size {
    (segment, wanted) = random_segment(edit rng, machine, here, speed)
    if wanted.samples().any(point => distance_outside(machine.area, point) > 1e-9) { continue }
    speed = random_speed(edit rng, machine.max_speed)
    stroke.segments.extend([segment, :change_speed(speed)])
    pieces.push(wanted)
    here = wanted.end
  }

  (stroke, pieces)
}

test "each stroke of a long job is drawn just as it would be alone" (seed: u32) {
  var rng = random.new(seed)
  machine = random_machine(edit rng)
  var strokes = List<Stroke>()
  for i in 0..300 { strokes.push(fitting_stroke(edit rng, machine, i % 3).0) }
  for i, mark in write_and_run(machine, strokes).marks {
    expect [mark] == write_and_run(machine, [strokes[i]]).marks
  }
}

test "each segment of a long stroke is drawn in its turn, and at its speed" (seed: u32) {
  var rng = random.new(seed)
  machine = random_machine(edit rng)
  (stroke, wanted) = fitting_stroke(edit rng, machine, 300)
  drawn = write_and_run(machine, [stroke]).marks[0].pieces
  var done = 0
  for i, piece in wanted {
    alone = Stroke {
      ..stroke,
      start: piece.start,
      speed: piece.speed,
      segments: [stroke.segments[2 * i]],
    }

    mark = write_and_run(machine, [alone]).marks[0]
    expect_follows(machine, mark.start, mark.pieces, piece)
    expect drawn[done..done + mark.pieces.size] == mark.pieces
    done += mark.pieces.size
  }

  expect done == drawn.size
}
