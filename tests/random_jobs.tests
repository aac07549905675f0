// Writes random jobs for random machines, runs each on the test controller, and compares what it
// drew with what was asked for.

import gcode {
  Lift, Machine, Point, Program, Rectangle, Segment, Servo, Spindle, Stroke, StrokeError, Tool,
  Work, ZAxis,
}
import random { Rng }
import ./controller { Controller, Mark, run }
import ./pieces { Piece, distance, rotated }
import ./samples { refusal }

fn pick<T: Plain>(edit rng: Rng, choices: [T]) -> T { choices[rng.below(choices.size)] }

fn random_pause(edit rng: Rng) -> Duration { pick(edit rng, [0s, 1us, 200ms, 2s, 7500ms, 2m]) }

fn random_speed(edit rng: Rng, max_speed: Int) -> Int {
  pick(edit rng, [1, 600, max_speed, 1 + rng.below(max_speed)])
}

fn random_lift(edit rng: Rng, max_speed: Int) -> Lift {
  if rng.below(3) == 0 {
    (up, down) = pick(edit rng, [(20, 80), (0, 1000), (255, 0)])
    return :servo(Servo { up, down, pause: random_pause(edit rng) })
  }

  (up, down) = pick(edit rng, [(5.0, -0.2), (0.0, 3.5), (120.0, 60.000_001)])
  :z_axis(ZAxis { up, down, speed: random_speed(edit rng, max_speed), points_down: up < down })
}

fn random_tool(edit rng: Rng, number: Int, lift: Lift) -> Tool {
  if lift is :servo(_) or rng.chance(0.4) { return Tool { number } }
  rpm = pick(edit rng, [1, 8000, 60_000])
  Tool { number, spindle: Spindle { rpm, spin_up: random_pause(edit rng) } }
}

// No field is left at its default, or code that ignored it would pass. `with_random_work` sets
// those for depths, and the tests of joined strokes set `joins_strokes`.
fn random_machine(edit rng: Rng) -> Machine {
  max_speed = pick(edit rng, [600, 3000, 250_000])
  lift = random_lift(edit rng, max_speed)
  tool_change = pick(edit rng, gcode.ToolChange.all)
  var tools: List<Tool> = [random_tool(edit rng, pick(edit rng, [1, 12]), lift)]
  if tool_change is not :fixed {
    third = if tool_change is :automatic { 2 } else { 0 }  // A changer can't have a tool 0.
    for number in [7, third] { tools.push(random_tool(edit rng, number, lift)) }
  }

  // Each home is on its grid, as the controller needs.
  (grid, home) = pick(edit rng, [
    (0.001, Point(-7.777, 15.999)),
    (0.0125, Point(0.0, 0.0)),
    (0.0254, Point(2.54, 5.08)),
    (0.1, Point(0.0, 0.0)),
    (1.0, Point(10.0, 3.0)),
    (1.0 / F64(1 + rng.below(3200)), Point(-7.0, 15.0)),
    (5.0 / F64(5 + rng.below(500)), Point(10.0, 5.0)),
  ])

  Machine {
    area: Rectangle {
      min: Point(pick(edit rng, [-10.0, -7.777]), pick(edit rng, [0.0, -3.001])),
      max: Point(pick(edit rng, [10.0, 12.345, 2440.0]), pick(edit rng, [20.0, 15.999, 1220.0])),
    },
    grid,
    max_speed,
    lift,
    supports_arcs: rng.chance(0.7),
    max_arc_radius: pick(edit rng, [8.0, 10_000.0]),
    arc_tolerance: pick(edit rng, [0.005, 0.05, 0.5]),
    home,
    tools,
    tool_change,
  }
}

// Edges and round numbers come often, so that points repeat and arcs touch the edges.
fn random_coordinate(edit rng: Rng, low: F64, high: F64) -> F64 {
  anywhere = low + rng.float() * (high - low)
  pick(edit rng, [anywhere, anywhere, anywhere, (anywhere / 5.0).trunc() * 5.0, low, high])
}

fn random_point(edit rng: Rng, area: Rectangle) -> Point {
  x = random_coordinate(edit rng, area.min.x, area.max.x)
  Point(x, random_coordinate(edit rng, area.min.y, area.max.y))
}

// Returns a segment that starts at `start`, and the piece that it stands for.
fn random_segment(edit rng: Rng, machine: Machine, start: Point, speed: Int) -> (Segment, Piece) {
  reach = 3.0 * machine.grid
  near = Point(start.x + (rng.float() - 0.5) * reach, start.y + (rng.float() - 0.5) * reach)
  far = random_point(edit rng, machine.area)
  point = if rng.chance(0.02) { start } else { pick(edit rng, [near, far, far]) }
  any_angle = 0.5 + rng.float() * 359.0
  degrees = pick(edit rng, [any_angle, any_angle / 10.0, 90.0, 180.0]) * pick(edit rng, [1.0, -1.0])
  match rng.below(4) {
    0 => (:line_to(point), Piece { start, end: point, speed })
    1 => {
      angle = degrees.to_radians()
      lean = 0.5 / (angle / 2.0).tan()
      center = Point(
        (start.x + point.x) / 2.0 - lean * (point.y - start.y),
        (start.y + point.y) / 2.0 + lean * (point.x - start.x),
      )

      (:arc_to(point, degrees), Piece { start, end: point, speed, center, angle })
    }
    else => {
      turn = pick(edit rng, [degrees, degrees, 360.0 * degrees.sign()])
      angle = turn.to_radians()
      end = rotated(start, point, angle)
      (:arc_around(point, turn), Piece { start, end, speed, center: point, angle })
    }
  }
}

fn is_circle_of_no_size(start: Point, segment: Segment) -> Bool {
  segment is :arc_to(end, degrees)
    and degrees.abs() > 180.0
    and nanometers(end.x) == nanometers(start.x)
    and nanometers(end.y) == nanometers(start.y)
}

fn distance_outside(area: Rectangle, point: Point) -> F64 {
  max(
    max(area.min.x - point.x, point.x - area.max.x),
    max(area.min.y - point.y, point.y - area.max.y),
  )
}

// Either neighbor on the grid must be farther from what was wanted, or else outside.
fn expect_nearest(machine: Machine, got: Point, wanted: Point) {
  for step in [-machine.grid, machine.grid] {
    for other in [Point(got.x + step, got.y), Point(got.x, got.y + step)] {
      if distance_outside(machine.area, other) <= 1e-9 {
        expect distance(got, wanted) <= distance(other, wanted) + 2e-6
      }
    }
  }
}

fn expect_follows(machine: Machine, from: Point, drawn: [Piece], wanted: Piece) {
  expect drawn.all(piece => piece.speed == wanted.speed)
  expect_nearest(machine, drawn.last()?.end else from, wanted.end)

  // Rounding moves a point by half a step on each axis. Near an edge it may move by a step and a
  // half.
  is_near_edge =
    wanted.samples().any(point => distance_outside(machine.area, point) > -machine.grid)
  allowed = machine.arc_tolerance + 1e-5 + machine.grid * if is_near_edge { 3.0 } else { 1.0 }
  for piece in drawn {
    for point in piece.samples() { expect wanted.distance_to(point) <= allowed }
  }

  for point in wanted.samples() {
    expect distance(from, point) <= allowed
      or drawn.any(piece => piece.distance_to(point) <= allowed)
  }
}

fn expect_measured(program: Program, ran: Controller) {
  var points = List<Point>(), length = 0.0
  for mark in ran.marks {
    points.push(mark.start)
    for piece in mark.pieces {
      points.extend(piece.samples())
      length += piece.length()
    }
  }

  expect program.travel.drawing.is_near(length, 1e-6)
  expect program.travel.rapid.is_near(ran.rapid_travel, 1e-6)
  extent = program.extent else panic("something was drawn")
  expect points.all(point => distance_outside(extent, point) <= 1e-9)
  expect points.any(point => point.x - extent.min.x <= 1e-5)
    and points.any(point => point.y - extent.min.y <= 1e-5)
    and points.any(point => extent.max.x - point.x <= 1e-5)
    and points.any(point => extent.max.y - point.y <= 1e-5)
}

fn write_and_run(machine: Machine, strokes: [Stroke]) -> Controller {
  program = gcode.write(machine, strokes)
  ran = run(machine, program.text)
  expect_measured(program, ran)
  expect ran.marks.map(mark => mark.tool) == strokes.map(stroke => stroke.tool)
  for i, mark in ran.marks { expect_nearest(machine, mark.start, strokes[i].start) }
  ran
}

// The job grows by a segment at a time, so the pieces that each program adds are that segment's.
test "a random job is drawn as it was asked for, or refused because it can't be" (seed: u32) {
  var rng = random.new(seed), strokes = List<Stroke>()
  machine = random_machine(edit rng)
  for last in 0..3 {
    var here = random_point(edit rng, machine.area)
    var speed = random_speed(edit rng, machine.max_speed)
    strokes.push(Stroke(here, speed, pick(edit rng, machine.tools).number))
    var mark = write_and_run(machine, strokes).marks[last]
    for _ in 0..4 {
      if rng.below(3) == 0 {
        speed = random_speed(edit rng, machine.max_speed)
        strokes[last].change_speed(speed)
      }

      (segment, wanted) = random_segment(edit rng, machine, here, speed)
      strokes[last].segments.push(segment)
      if is_circle_of_no_size(here, segment) {
        expect gcode.write(machine, strokes) fails StrokeError { problem: :bad_angle(_), .. }
        _ = strokes[last].segments.pop()
        continue
      }

      excess = wanted.samples().map(point => distance_outside(machine.area, point)).max() else 0.0

      // A point is read to the nearest nanometer.
      if excess.round_to(6) > machine.grid / 2.0 + 1e-12 {
        expect gcode.write(machine, strokes) fails StrokeError { problem: :outside_area(_), .. }
        _ = strokes[last].segments.pop()
        continue
      }

      longer = write_and_run(machine, strokes).marks[last]
      expect longer.pieces[..mark.pieces.size] == mark.pieces
      from = mark.pieces.last()?.end else mark.start
      expect_follows(machine, from, longer.pieces[mark.pieces.size..], wanted)
      mark = longer
      here = wanted.end
    }
  }
}

// Returns a stroke that's inside the area, and the pieces that it stands for.
fn fitting_stroke(edit rng: Rng, machine: Machine, size: Int) -> (Stroke, List<Piece>) {
  fitting_stroke_from(edit rng, machine, random_point(edit rng, machine.area), size)
}

fn fitting_stroke_from(
  edit rng: Rng,
  machine: Machine,
  start: Point,
  size: Int,
) -> (Stroke, List<Piece>) {
  var here = start, speed = random_speed(edit rng, machine.max_speed)
  var stroke = Stroke(here, speed, pick(edit rng, machine.tools).number), pieces = List<Piece>()
  while pieces.size < size {
    (segment, wanted) = random_segment(edit rng, machine, here, speed)
    if wanted.samples().any(point => distance_outside(machine.area, point) > 1e-9) { continue }
    if is_circle_of_no_size(here, segment) { continue }
    speed = random_speed(edit rng, machine.max_speed)
    stroke.segments.extend([segment, :change_speed(speed)])
    pieces.push(wanted)
    here = wanted.end
  }

  (stroke, pieces)
}

test "each stroke of a long job is drawn just as it would be alone" (seed: u32) {
  var rng = random.new(seed)
  machine = random_machine(edit rng)
  var strokes = List<Stroke>()
  for i in 0..300 { strokes.push(fitting_stroke(edit rng, machine, i % 3).0) }
  for i, mark in write_and_run(machine, strokes).marks {
    expect [mark] == write_and_run(machine, [strokes[i]]).marks
  }
}

test "each segment of a long stroke is drawn in its turn, and at its speed" (seed: u32) {
  var rng = random.new(seed)
  machine = random_machine(edit rng)
  (stroke, wanted) = fitting_stroke(edit rng, machine, 300)
  drawn = write_and_run(machine, [stroke]).marks[0].pieces
  var done = 0
  for i, piece in wanted {
    alone = Stroke {
      ..stroke,
      start: piece.start,
      speed: piece.speed,
      segments: [stroke.segments[2 * i]],
    }

    mark = write_and_run(machine, [alone]).marks[0]
    expect_follows(machine, mark.start, mark.pieces, piece)
    expect drawn[done..done + mark.pieces.size] == mark.pieces
    done += mark.pieces.size
  }

  expect done == drawn.size
}

fn nanometers(mm: F64) -> Int { (mm * 1e6).round().to_int() else panic("it's a length") }

fn with_random_work(edit rng: Rng, machine: Machine) -> Machine {
  :z_axis(axis) = machine.lift else return machine
  if rng.chance(0.2) { return machine }
  usual = pick(edit rng, [0.0, 0.000_001, 0.3, 2.1])
  work = Work {
    surface: axis.down + usual * (axis.up - axis.down).sign(),
    max_depth: usual + pick(edit rng, [0.0, 0.9, 1.234_567]),
  }

  var tools = copy machine.tools
  for edit tool in tools {
    if rng.chance(0.8) {
      tool.step_down = pick(edit rng, [0.3, 0.7, 0.411_522, 1.0, 50.0])
    }
  }

  Machine { ..machine, lift: :z_axis(ZAxis { ..axis, work }), tools }
}

fn with_random_passes(edit rng: Rng, machine: Machine, plain: Stroke) -> Stroke {
  var stroke = Stroke { ..plain, extra_passes: pick(edit rng, [0, 0, 1, 3]) }
  if machine.lift is :z_axis(axis) and axis.work is some(work) and rng.chance(0.8) {
    stroke.depth = work.max_depth * pick(edit rng, [0.0, 1.0, rng.float()])
  }

  stroke
}

// The depth of each pass in turn, by adding one step after another. Each is none with no work.
fn wanted_depths(machine: Machine, stroke: Stroke) -> List<F64?> {
  if machine.lift is :z_axis(axis) and axis.work is some(work) {
    depth = nanometers(stroke.depth else (axis.down - work.surface).abs())
    var depths = List<F64?>()
    if machine.tools.first_where(tool => tool.number == stroke.tool)?.step_down is some(step) {
      var reached = nanometers(step)
      while reached < depth {
        depths.push(F64(reached) / 1e6)
        reached += nanometers(step)
      }
    }

    return depths + List.filled(1 + stroke.extra_passes, some(F64(depth) / 1e6))
  }

  List<F64?>.filled(1 + stroke.extra_passes, none)
}

// `once` is the stroke as it's drawn in a single pass.
fn wanted_marks(once: Mark, depths: [F64?]) -> List<Mark> {
  is_closed = once.pieces.last()?.end == once.start
  var marks = List<Mark>()
  for pass, depth in depths {
    if pass > 0 and is_closed and depth == depths[pass - 1] {
      marks[marks.size - 1].pieces.extend(once.pieces)
    } else {
      marks.push(Mark { ..once, depth, follows_lift: pass == 0 or not is_closed })
    }
  }

  marks
}

// The lines that start, stop or change a tool, which passes mustn't add to.
fn tool_lines(program: Program) -> List<Text> {
  program.text.lines().filter(line => line.contains("M")).map(line => "{line}")
}

test "each pass of a random job is at its depth, and follows the path that one pass would" (
  seed: u32,
) {
  var rng = random.new(seed), plain_strokes = List<Stroke>(), strokes = List<Stroke>()
  plain = random_machine(edit rng)
  machine = with_random_work(edit rng, plain)
  for i in 0..12 {
    var stroke = fitting_stroke(edit rng, plain, i % 4).0
    if rng.chance(0.5) { stroke.line_to(stroke.start) }
    plain_strokes.push(stroke)
    strokes.push(with_random_passes(edit rng, machine, stroke))
  }

  var wanted = List<Mark>()
  for i, once in write_and_run(plain, plain_strokes).marks {
    wanted.append(wanted_marks(once, wanted_depths(machine, strokes[i])))
  }

  program = gcode.write(machine, strokes)
  ran = run(machine, program.text)
  expect ran.marks == wanted
  expect_measured(program, ran)
  expect program.depth == wanted.filter_map(mark => mark.depth).max()

  in_one_pass = gcode.write(plain, plain_strokes)
  expect program.extent == in_one_pass.extent and tool_lines(program) == tool_lines(in_one_pass)
}

// Most of these start at the last one's end, or about a grid step or less from it, and keep its
// tool.
fn touching_strokes(edit rng: Rng, machine: Machine) -> List<Stroke> {
  area = machine.area
  var strokes = List<Stroke>(), here = machine.home else area.min
  for _ in 0..30 {
    near = Point(
      (here.x + pick(edit rng, [0.0, 0.3, -1.0]) * machine.grid).clamp(area.min.x, area.max.x),
      (here.y + pick(edit rng, [0.0, -0.3, 1.0]) * machine.grid).clamp(area.min.y, area.max.y),
    )

    start = pick(edit rng, [here, here, near, near, random_point(edit rng, area)])
    (drawn, pieces) = fitting_stroke_from(edit rng, machine, start, rng.below(3))
    var stroke = with_random_passes(edit rng, machine, drawn)
    if strokes.last() is some(last) and rng.chance(0.8) { stroke.tool = last.tool }
    here = pieces.last()?.end else start
    if rng.chance(0.3) {
      stroke.line_to(start)
      here = start
    }

    strokes.push(stroke)
  }

  strokes
}

// The marks that each stroke makes when it's alone, less the lift between any two that touch.
fn joined_marks(machine: Machine, strokes: [Stroke]) -> List<Mark> {
  var marks = List<Mark>()
  for stroke in strokes {
    text = gcode.write(machine, [stroke]).text
    var alone = run(machine, text).marks
    if edit marks.last() is some(last)
        and last.tool == alone[0].tool
        and (last.pieces.last()?.end else last.start) == alone[0].start {
      alone[0].follows_lift = false
      if last.depth == alone[0].depth { last.pieces.append(alone.remove(0).pieces) }
    }

    marks.append(alone)
  }

  marks
}

test "joining a random job's strokes leaves out the lifts at its joints, and nothing else" (
  seed: u32,
) {
  var rng = random.new(seed)
  lifting = with_random_work(edit rng, random_machine(edit rng))
  joining = Machine { ..lifting, joins_strokes: true }
  strokes = touching_strokes(edit rng, lifting)
  joined = gcode.write(joining, strokes)
  ran = run(joining, joined.text)
  expect ran.marks == joined_marks(lifting, strokes)
  expect_measured(joined, ran)

  lifted = gcode.write(lifting, strokes)
  expect joined.extent == lifted.extent and joined.travel == lifted.travel
  expect joined.depth == lifted.depth and tool_lines(joined) == tool_lines(lifted)
}

test "a random job is refused for the same stroke and reason, joined or not" (seed: u32) {
  var rng = random.new(seed)
  lifting = with_random_work(edit rng, random_machine(edit rng))
  var strokes = touching_strokes(edit rng, lifting)
  index = rng.below(strokes.size)
  edit bad = strokes[index]
  match rng.below(7) {
    0 => bad.speed = 0
    1 => bad.tool = 99
    2 => bad.depth = 99.0
    3 => bad.extra_passes = pick(edit rng, [-1, 1000])
    4 => bad.circle_radius = -1.0
    5 => bad.arc_around(bad.start, 361.0)
    else => bad.line_to(Point(-99.0, 0.0))
  }

  error = refusal(Machine { ..lifting, joins_strokes: true }, strokes)
  expect error?.index == index and error == refusal(lifting, strokes)
}
