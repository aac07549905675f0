// Writes random jobs for random machines, runs each on the test controller, and compares what it
// drew with what was asked for.

import gcode { Machine, Point, Program, Stroke, StrokeError }
import random
import ./controller { Controller, Mark, run }
import ./generators {
  fitting_stroke, pick, random_machine, random_point, random_segment, random_speed,
  touching_strokes, with_random_passes, with_random_work,
}
import ./models {
  expect_follows, expect_measured, expect_nearest, is_major_arc_to_own_start, joined_marks,
  wanted_depths, wanted_marks,
}
import ./pieces { distance_outside }
import ./samples { refusal }

fn write_and_run(machine: Machine, strokes: [Stroke]) -> Controller {
  program = gcode.write(machine, strokes)
  ran = run(machine, program.text)
  expect_measured(program, ran)
  expect ran.marks.map(mark => mark.tool) == strokes.map(stroke => stroke.tool)
  for i, mark in ran.marks { expect_nearest(machine, mark.start, strokes[i].start) }
  ran
}

// The lines that start, stop or change a tool, which passes mustn't add to.
fn tool_lines(program: Program) -> List<Text> {
  program.text.lines().filter(line => line.contains("M")).map(line => "{line}")
}

// The job grows by a segment at a time, so the pieces that each program adds are that segment's.
test "a random job is drawn as it was asked for, or refused because it can't be" (seed: u32) {
  var rng = random.new(seed), strokes = List<Stroke>()
  machine = random_machine(edit rng)
  for last in 0..3 {
    var here = random_point(edit rng, machine.area)
    var speed = random_speed(edit rng, machine.max_speed)
    strokes.push(Stroke(here, speed, pick(edit rng, machine.tools).number))
    var mark = write_and_run(machine, strokes).marks[last]
    for _ in 0..4 {
      if rng.below(3) == 0 {
        speed = random_speed(edit rng, machine.max_speed)
        strokes[last].change_speed(speed)
      }

      (segment, wanted) = random_segment(edit rng, machine, here, speed)
      strokes[last].segments.push(segment)
      if is_major_arc_to_own_start(here, segment) {
        expect gcode.write(machine, strokes) fails StrokeError { problem: :bad_angle(_), .. }
        _ = strokes[last].segments.pop()
        continue
      }

      excess = wanted.samples().map(point => distance_outside(machine.area, point)).max() else 0.0

      // A point is read to the nearest nanometer.
      if excess.round_to(6) > machine.grid / 2.0 + 1e-12 {
        expect gcode.write(machine, strokes) fails StrokeError { problem: :outside_area(_), .. }
        _ = strokes[last].segments.pop()
        continue
      }

      longer = write_and_run(machine, strokes).marks[last]
      expect longer.pieces[..mark.pieces.size] == mark.pieces
      from = mark.pieces.last()?.end else mark.start
      expect_follows(machine, from, longer.pieces[mark.pieces.size..], wanted)
      mark = longer
      here = wanted.end
    }
  }
}

test "each stroke of a long job is drawn just as it would be alone" (seed: u32) {
  var rng = random.new(seed)
  machine = random_machine(edit rng)
  var strokes = List<Stroke>()
  for i in 0..300 { strokes.push(fitting_stroke(edit rng, machine, i % 3).0) }
  for i, mark in write_and_run(machine, strokes).marks {
    expect [mark] == write_and_run(machine, [strokes[i]]).marks
  }
}

test "each segment of a long stroke is drawn in its turn, and at its speed" (seed: u32) {
  var rng = random.new(seed)
  machine = random_machine(edit rng)
  (stroke, wanted) = fitting_stroke(edit rng, machine, 300)
  drawn = write_and_run(machine, [stroke]).marks[0].pieces
  var done = 0
  for i, piece in wanted {
    alone = Stroke {
      ..stroke,
      start: piece.start,
      speed: piece.speed,
      segments: [stroke.segments[2 * i]],
    }

    mark = write_and_run(machine, [alone]).marks[0]
    expect_follows(machine, mark.start, mark.pieces, piece)
    expect drawn[done..done + mark.pieces.size] == mark.pieces
    done += mark.pieces.size
  }

  expect done == drawn.size
}

test "each pass of a random job is at its depth, and follows the path that one pass would" (
  seed: u32,
) {
  var rng = random.new(seed), plain_strokes = List<Stroke>(), strokes = List<Stroke>()
  plain = random_machine(edit rng)
  machine = with_random_work(edit rng, plain)
  for i in 0..12 {
    var stroke = fitting_stroke(edit rng, plain, i % 4).0
    if rng.chance(0.5) { stroke.line_to(stroke.start) }
    plain_strokes.push(stroke)
    strokes.push(with_random_passes(edit rng, machine, stroke))
  }

  var wanted = List<Mark>()
  for i, once in write_and_run(plain, plain_strokes).marks {
    wanted.append(wanted_marks(once, wanted_depths(machine, strokes[i])))
  }

  program = gcode.write(machine, strokes)
  ran = run(machine, program.text)
  expect ran.marks == wanted
  expect_measured(program, ran)
  expect program.depth == wanted.filter_map(mark => mark.depth).max()

  in_one_pass = gcode.write(plain, plain_strokes)
  expect program.extent == in_one_pass.extent and tool_lines(program) == tool_lines(in_one_pass)
}

test "joining a random job's strokes leaves out the lifts at its joints, and nothing else" (
  seed: u32,
) {
  var rng = random.new(seed)
  lifting = with_random_work(edit rng, random_machine(edit rng))
  joining = Machine { ..lifting, joins_strokes: true }
  strokes = touching_strokes(edit rng, lifting)
  joined = gcode.write(joining, strokes)
  ran = run(joining, joined.text)
  expect ran.marks == joined_marks(lifting, strokes)
  expect_measured(joined, ran)

  lifted = gcode.write(lifting, strokes)
  expect joined.extent == lifted.extent and joined.travel == lifted.travel
  expect joined.depth == lifted.depth and tool_lines(joined) == tool_lines(lifted)
}

test "a random job is refused for the same stroke and reason, joined or not" (seed: u32) {
  var rng = random.new(seed)
  lifting = with_random_work(edit rng, random_machine(edit rng))
  var strokes = touching_strokes(edit rng, lifting)
  index = rng.below(strokes.size)
  edit bad = strokes[index]
  match rng.below(7) {
    0 => bad.speed = 0
    1 => bad.tool = 99
    2 => bad.depth = 99.0
    3 => bad.extra_passes = pick(edit rng, [-1, 1000])
    4 => bad.circle_radius = -1.0
    5 => bad.arc_around(bad.start, 361.0)
    else => bad.line_to(Point(-99.0, 0.0))
  }

  error = refusal(Machine { ..lifting, joins_strokes: true }, strokes)
  expect error?.index == index and error == refusal(lifting, strokes)
}
