import gcode { Machine, Point, Stroke, StrokeError, Tool }
import random { Rng }
import ./controller { Mark, modes, run }
import ./pieces { distance, rotated }
import ./samples { dot, knife, line, listing, router }

const fine = Machine { ..knife, grid: 1.0 / 64.0 }

// Both are halfway between two of that machine's grid points, and between two nanometers.
const tie_center = Point(10.007_812_5, 10.007_812_5)
const tie_start = Point(20.007_812_5, 10.007_812_5)

test "a loop of arcs that starts on a tie is closed, and stays down between its passes" {
  (count, degrees) = each((4, 90.0), (4, -90.0), (2, 180.0), (3, 120.0), (12, 30.0))
  var stroke = Stroke(tie_start, 600, extra_passes: 1)
  for _ in 0..count { stroke.arc_around(tie_center, degrees) }
  text = gcode.write(fine, [stroke]).text
  marks = run(fine, text).marks
  expect marks.size == 1
  pieces = marks[0].pieces
  pass = pieces[..pieces.size / 2]
  expect pieces == pass + pass
  expect pass[0].start == Point(20.015_625, 10.015_625) and pass.last()?.end == pass[0].start

  expect text.count("Z0") == 1 and text.count("Z5") == 2 and text.count("G0") == 2
}

test "a loop that starts on a tie is joined to a stroke from the same start" {
  tools: List<Tool> = [Tool { number: 1, step_down: 1.0 }]
  machine = Machine { ..router, grid: fine.grid, tools, joins_strokes: true }
  tie = 20.007_812_5
  var ring = dot(tie, tie, depth: 2.0)
  for _ in 0..2 { ring.arc_around(Point(15.007_812_5, tie), 180.0) }
  lap = "G3 X10.015625 I-5 J0 F600 / X20.015625 I5 J0"
  expect listing(machine, [ring, Stroke { ..line(tie, tie, 30.0, tie), depth: 1.0 }])
    == "{modes} / G1 Z5 F300 / G0 X20.015625 Y20.015625 / G1 Z-1 / {lap} / G1 Z-2 F300 / {lap} / "
      + "G1 Z-1 F300 / X30 F600 / Z5 F300 / G0 X0 Y0 / M2"
}

fn marks_of(machine: Machine, strokes: [Stroke]) -> List<Mark> {
  run(machine, gcode.write(machine, strokes).text).marks
}

fn end_of(machine: Machine, stroke: Stroke) -> Point {
  mark = marks_of(machine, [stroke])[0]
  mark.pieces.last()?.end else mark.start
}

// A place near 100 mm that's within a nanometer or so of halfway between two grid points.
fn near_a_tie(edit rng: Rng, grid: F64) -> F64 {
  ((100.0 / grid).round() + F64(rng.below(10)) + 0.5) * grid + F64(rng.below(5) - 2) * 0.5e-6
}

fn near(edit rng: Rng, point: Point, reach: F64) -> Point {
  x = point.x + (2.0 * rng.float() - 1.0) * reach
  Point(x, point.y + (2.0 * rng.float() - 1.0) * reach)
}

// Adds a line, and then arcs around one center that lead from there to `end`.
fn add_way_to(edit rng: Rng, edit stroke: Stroke, end: Point) {
  pivot = near(edit rng, end, 20.0)
  degrees = [360.0, 180.0, 1.0 + 358.0 * rng.float()][rng.below(3)] * [1.0, -1.0][rng.below(2)]
  stroke.line_to(rotated(end, pivot, -degrees.to_radians()))
  count = 1 + rng.below(12)
  for _ in 0..count { stroke.arc_around(pivot, degrees / F64(count)) }
}

test "any arc that comes back to within a nanometer of the start ends on its grid point" (
  seed: u32,
) {
  var rng = random.new(seed)
  grid = [1.0 / 64.0, 1.0 / 96.0, 0.01, 0.0254, 1.0][rng.below(5)]
  machine = Machine { ..knife, grid, supports_arcs: rng.chance(0.5), joins_strokes: true }
  first = Point(near_a_tie(edit rng, grid), near_a_tie(edit rng, grid))
  at_first = dot(first.x, first.y)
  var stroke = Stroke { ..at_first, extra_passes: 1 }

  // Each lap goes on from where the last one came back.
  for _ in 0..3 {
    add_way_to(edit rng, edit stroke, near(edit rng, first, [0.0, 1e-6][rng.below(2)]))
    if rng.chance(0.3) { stroke.change_speed(900) }
    expect end_of(machine, stroke) == end_of(machine, at_first)

    // So it isn't raised before a stroke that has the same start. Nor is it between its passes,
    // unless it's so small that it rounds to a dot, which is pecked.
    marks = marks_of(machine, [stroke, at_first])
    expect marks.size == if marks[0].pieces.is_empty() { 2 } else { 1 }
  }
}

// The start is rounded up, and each of these ends is below the tie in X or in Y.
test "a nanometer is the limit on each axis, and only for an arc_around" {
  (x, y, is_back) = each(
    (1.0, 0.0, true),
    (0.0, 1.0, true),
    (1.0, 1.0, true),
    (1.1, 0.0, false),
    (0.0, 1.1, false),
    (0.5, 3.0, false),
  )

  end = Point(tie_start.x - x * 1e-6, tie_start.y - y * 1e-6)
  var around = Stroke(tie_start, 600)
  around.line_to(Point(end.x - 10.0, end.y))
  var given = copy around
  around.arc_around(Point(end.x - 5.0, end.y), 180.0)
  given.segments.push(each(:line_to(end), :arc_to(end, 180.0)))
  expect end_of(fine, given) == end_of(fine, Stroke(end, 600))
  expect (end_of(fine, around) == Point(20.015_625, 10.015_625)) == is_back
}

// Each arc ends half a nanometer past its own start, so starting each again from the stroke's start
// would never get anywhere.
test "coming back to the start doesn't make rounding add up" {
  machine = Machine { ..knife, grid: 0.0001 }
  extra = (0.5e-6 / 10.0).to_degrees()
  degrees = each(extra, 360.0 - extra)
  var stroke = Stroke(tie_start, 600)
  for _ in 0..2000 { stroke.arc_around(tie_center, degrees) }
  wanted = rotated(tie_start, tie_center, 2000.0 * degrees.to_radians())
  expect distance(end_of(machine, stroke), wanted) <= machine.grid
}

// The claim can't cover all of these, since it doesn't know where an arc_around should end.
test "an arc_to of most of a turn to its own start is refused, however the stroke got there" (
  seed: u32,
) {
  var rng = random.new(seed)
  first = Point(near_a_tie(edit rng, fine.grid), near_a_tie(edit rng, fine.grid))
  var stroke = Stroke(first, 600)
  var here = Point(near_a_tie(edit rng, fine.grid), near_a_tie(edit rng, fine.grid))
  match each(0..5) {
    0 => here = first
    1 => stroke.line_to(here)
    2 => stroke.arc_to(here, 90.0)
    3 => add_way_to(edit rng, edit stroke, here)
    else => {
      add_way_to(edit rng, edit stroke, near(edit rng, first, 1e-6))
      here = first
    }
  }

  if rng.chance(0.3) { stroke.change_speed(900) }
  degrees = (180.001 + 179.998 * rng.float()) * [1.0, -1.0][rng.below(2)]
  stroke.arc_to(here, degrees)
  stroke.line_to(Point(-99.0, 0.0))  // A later problem has to wait its turn.
  expect gcode.write(fine, [stroke]) fails StrokeError(error)
    and error.problem == :bad_angle(degrees)
}
