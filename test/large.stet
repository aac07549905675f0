// Writes a stroke of a million lines and one of a million arcs, with and without G2 and G3, and
// checks that each still ends exactly where it should. Then it writes a million strokes, and checks
// that each is there, and joins a million that touch. Last, it cuts a stroke of a thousand lines in
// the most passes that are allowed, and closes a loop of a million arcs that starts on a tie.

import gcode { Machine, Point, Rectangle, Stroke, Tool, Work, ZAxis }

const count = 1_000_000

const plotter = Machine {
  area: Rectangle.sized(1000.0, 1000.0),
  grid: 0.0125,
  max_speed: 3000,
  lift: :z_axis(ZAxis { up: 5.0, down: 0.0, speed: 600 }),
}

// Crosses the area in rows of a thousand steps, none of which is a whole number of grid steps.
fn zigzag(degrees: F64) -> Stroke {
  var stroke = Stroke(Point(1.0, 1.0), 3000)
  for i in 1..=count {
    column = if i / 1000 % 2 == 0 { i % 1000 } else { 1000 - i % 1000 }
    end = Point(1.0 + F64(column) * 0.997, 1.0 + F64(i) * 0.000_997)
    if degrees == 0.0 { stroke.line_to(end) } else { stroke.arc_to(end, degrees) }
  }

  stroke
}

// Each dot is at a new X, so each has a rapid move that names it.
fn draws_every_dot() -> Bool {
  dots = List.filled_by(count, i => Stroke(Point(F64(i % 1000), F64(i / 1000)), 3000))
  program = gcode.write(plotter, dots) catch _ { return false }
  var seen = 0
  for block in program.text.split('\n') {
    if seen < count and block.words().has("X{seen % 1000}") { seen += 1 }
  }

  seen == count and program.text.count("G1 Z0\n") == count
}

// Strokes of one line each, end to end, give the same program as one stroke of all those lines.
fn joins_every_stroke() -> Bool {
  whole = zigzag(0.0)
  var strokes = List<Stroke>(), here = whole.start
  for segment in whole.segments {
    strokes.push(Stroke { start: here, speed: whole.speed, segments: [segment] })
    if segment is :line_to(end) { here = end }
  }

  joined = gcode.write(Machine { ..copy plotter, joins_strokes: true }, strokes) catch _ {
    return false
  }

  joined == (gcode.write(plotter, [whole]) catch _ { return false })
}

// Each pass is a row of a thousand lines, a micron below the last.
fn cuts_every_pass() -> Bool {
  work = Work { surface: 0.0, max_depth: 1.0 }
  router = Machine {
    ..copy plotter,
    lift: :z_axis(ZAxis { up: 5.0, down: 0.0, speed: 600, work }),
    tools: [Tool { number: 1, step_down: 0.001 }],
  }

  var row = Stroke(Point(0.0, 0.0), 3000, depth: 1.0)
  for x in 1..=1000 { row.line_to(Point(F64(x), 0.0)) }
  program = gcode.write(router, [row]) catch _ { return false }
  var passes = 0
  for block in program.text.split('\n') {
    depth = block.strip_prefix("G1 Z-") else continue
    passes += 1
    if depth.to_float() != F64(passes) / 1000.0 { return false }
  }

  passes == 1000 and program.travel.drawing == 1e6 and program.depth == 1.0
}

// It's closed, so the tool comes down only once for its two passes.
fn closes_a_long_loop() -> Bool {
  machine = Machine { ..copy plotter, grid: 1.0 / 64.0, supports_arcs: true }
  var stroke = Stroke(Point(20.007_812_5, 10.007_812_5), 3000, extra_passes: 1)
  for _ in 0..count { stroke.arc_around(Point(10.007_812_5, 10.007_812_5), 90.0) }

  program = gcode.write(machine, [stroke]) catch _ { return false }
  program.text.count("Z0") == 1 and program.text.count("X20.015625 Y10.015625") == 1 + count / 2
}

fn main() -> u8 {
  for (degrees, supports_arcs) in [(0.0, false), (90.0, true), (90.0, false)] {
    program = gcode.write(Machine { ..copy plotter, supports_arcs }, [zigzag(degrees)])
    moves = program.text.count("\n")
    Console.print("{moves} blocks, {program.text.size} bytes")
    last_words = program.text.lines().last_items(4)[0].words().list()
    rapid = (2.0).sqrt() + (998.0).hypot(1.0)  // Out to (1, 1), and back from (1, 998).
    if moves < count or not last_words.has("X1") or not program.travel.rapid.is_near(rapid, 1e-9) {
      Log.line("the stroke didn't end at (1, 998)")
      return 1
    }
  }

  if not draws_every_dot() {
    Log.line("a dot is missing, or out of order")
    return 1
  }

  if not joins_every_stroke() {
    Log.line("strokes that touch weren't drawn as one")
    return 1
  }

  if not cuts_every_pass() {
    Log.line("a pass is missing, or at the wrong depth")
    return 1
  }

  if not closes_a_long_loop() {
    Log.line("a lap didn't end where the loop began")
    return 1
  }

  0
}
