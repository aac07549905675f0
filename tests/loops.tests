import gcode { Machine, Point, Stroke }
import ./controller { run }
import ./samples { knife }

const fine = Machine { ..knife, grid: 1.0 / 64.0 }

// Both are halfway between two of that machine's grid points, and between two nanometers.
const center = Point(10.007_812_5, 10.007_812_5)
const start = Point(20.007_812_5, 10.007_812_5)

test "a loop of arcs that starts on a tie is closed, and stays down between its passes" {
  (count, degrees) = each((4, 90.0), (4, -90.0), (2, 180.0), (3, 120.0), (12, 30.0))
  var stroke = Stroke(start, 600, extra_passes: 1)
  for _ in 0..count { stroke.arc_around(center, degrees) }
  text = gcode.write(fine, [stroke]).text
  marks = run(fine, Point(0.0, 0.0), text).marks
  expect marks.size == 1 and marks[0].pieces.size == 2 * count
  for pass in marks[0].pieces.chunks(count) {
    expect pass[0].start == Point(20.015_625, 10.015_625) and pass[count - 1].end == pass[0].start
  }

  expect text.count("Z0") == 1 and text.count("Z5") == 2 and text.count("G0") == 2
}
