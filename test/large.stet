// Writes very large jobs with the built package, and checks that each is still right to the end.

import gcode { Machine, Point, Rectangle, Stroke, Tool, Work, ZAxis }

const count = 1_000_000

const plotter = Machine {
  area: Rectangle.sized(1000.0, 1000.0),
  grid: 0.0125,
  max_speed: 3000,
  lift: :z_axis(ZAxis { up: 5.0, down: 0.0, speed: 600 }),
}

// Says which check failed. It ends the script, as does any refusal of a job.
type Mismatch { what: Text }

Mismatch is Shown {
  fn text(self) -> Text { @what }
}

fn main() {
  check_long_stroke(degrees: 0.0, supports_arcs: false)
  check_long_stroke(degrees: 90.0, supports_arcs: true)
  check_long_stroke(degrees: 90.0, supports_arcs: false)
  check_many_dots()
  check_many_joints()
  check_most_passes()
  check_long_loop()
}

// Crosses the area in rows of a thousand steps, none of which is a whole number of grid steps.
fn zigzag(degrees: F64) -> Stroke {
  var stroke = Stroke(Point(1.0, 1.0), 3000)
  for i in 1..=count {
    column = if i / 1000 % 2 == 0 { i % 1000 } else { 1000 - i % 1000 }
    end = Point(1.0 + F64(column) * 0.997, 1.0 + F64(i) * 0.000_997)
    if degrees == 0.0 { stroke.line_to(end) } else { stroke.arc_to(end, degrees) }
  }

  stroke
}

// A stroke of a million lines or arcs still ends exactly where it should.
fn check_long_stroke(degrees: F64, supports_arcs: Bool) {
  program = gcode.write(Machine { ..copy plotter, supports_arcs }, [zigzag(degrees)])
  moves = program.text.count("\n")
  Console.print("{moves} blocks, {program.text.size} bytes")
  last_words = program.text.lines().last_items(4)[0].words().list()
  rapid = (2.0).sqrt() + (998.0).hypot(1.0)  // Out to (1, 1), and back from (1, 998).
  if moves < count or not last_words.has("X1") or not program.travel.rapid.is_near(rapid, 1e-9) {
    fail Mismatch { what: "the stroke didn't end at (1, 998)" }
  }
}

// A million dots are all drawn, in order. Each is at a new X, so each has a rapid move that names
// it.
fn check_many_dots() {
  dots = List.filled_by(count, i => Stroke(Point(F64(i % 1000), F64(i / 1000)), 3000))
  program = gcode.write(plotter, dots)
  var seen = 0
  for block in program.text.split('\n') {
    if seen < count and block.words().has("X{seen % 1000}") { seen += 1 }
  }

  if seen != count or program.text.count("G1 Z0\n") != count {
    fail Mismatch { what: "a dot is missing, or out of order" }
  }
}

// A million strokes of one line each, end to end, give the same program as one stroke of them all.
fn check_many_joints() {
  whole = zigzag(0.0)
  var strokes = List<Stroke>(), here = whole.start
  for segment in whole.segments {
    strokes.push(Stroke { start: here, speed: whole.speed, segments: [segment] })
    if segment is :line_to(end) { here = end }
  }

  joined = gcode.write(Machine { ..copy plotter, joins_strokes: true }, strokes)
  if joined != gcode.write(plotter, [whole]) {
    fail Mismatch { what: "strokes that touch weren't drawn as one" }
  }
}

// A row of a thousand lines is cut in the most passes that are allowed, each a micron below the
// last.
fn check_most_passes() {
  work = Work { surface: 0.0, max_depth: 1.0 }
  router = Machine {
    ..copy plotter,
    lift: :z_axis(ZAxis { up: 5.0, down: 0.0, speed: 600, work }),
    tools: [Tool { number: 1, step_down: 0.001 }],
  }

  var row = Stroke(Point(0.0, 0.0), 3000, depth: 1.0)
  for x in 1..=1000 { row.line_to(Point(F64(x), 0.0)) }
  program = gcode.write(router, [row])
  var passes = 0
  for block in program.text.split('\n') {
    depth = block.strip_prefix("G1 Z-") else continue
    passes += 1
    if depth.to_float() != F64(passes) / 1000.0 {
      fail Mismatch { what: "pass {passes} is at the wrong depth" }
    }
  }

  if passes != 1000 or program.travel.drawing != 1e6 or program.depth != 1.0 {
    fail Mismatch { what: "a pass is missing, or wasn't measured" }
  }
}

// A loop of a million arcs that starts on a tie is closed, so the tool comes down only once for its
// two passes.
fn check_long_loop() {
  machine = Machine { ..copy plotter, grid: 1.0 / 64.0, supports_arcs: true }
  var stroke = Stroke(Point(20.007_812_5, 10.007_812_5), 3000, extra_passes: 1)
  for _ in 0..count { stroke.arc_around(Point(10.007_812_5, 10.007_812_5), 90.0) }

  text = gcode.write(machine, [stroke]).text
  if text.count("Z0") != 1 or text.count("X20.015625 Y10.015625") != 1 + count / 2 {
    fail Mismatch { what: "a lap didn't end where the loop began" }
  }
}
