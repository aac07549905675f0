import gcode { Point, Stroke, StrokeError }
import ./samples { dot, engraver, listing, refusal }

const center = Point(50.0, 50.0)

fn circle(radius: F64) -> Stroke { Stroke.circle(center, radius, 600) }

test "a circle with a negative radius is refused, whatever is added to it" {
  var hole = circle(-0.5)
  if each(false, true) { hole.line_to(Point(60.0, 50.0)) }
  expect refusal(engraver, [dot(10.0, 10.0), hole]) is some(error)
    and error.index == 1
    and "{error}".contains("-0.5")
}

test "a radius that's a nanometer below 0 is refused" {
  expect refusal(engraver, [dot(10.0, 10.0), circle(-0.000_001)])?.index == 1
}

test "a negative radius is named as the problem, however large it is and wherever its circle is" {
  radius = each(-0.000_000_5, -0.000_000_51, -0.5, -60.0, -1e12, -F64.max_value())
  stroke = Stroke.circle(each(center, Point(0.2, 50.0), Point(400.0, 50.0)), radius, 600)
  expect refusal(engraver, [stroke, dot(400.0, 10.0)])
    == StrokeError { index: 0, problem: :negative_radius(radius) }
}

test "a circle whose radius reads as 0 is a dot" {
  radius = each(0.0, -0.0, 0.3 - 0.1 - 0.2, -0.000_000_49, 0.000_000_49)
  expect gcode.write(engraver, [circle(radius)]) == gcode.write(engraver, [dot(50.0, 50.0)])
}

// Each center is within a nanometer of halfway between two grid points.
test "a radius that reads as 0 gives the dot at its center, even on a tie" {
  place = Point(50.004_999 + F64(each(0..=20)) * 1e-7, 50.0)
  radius = each(-0.000_000_4, 0.000_000_4)
  expect listing(engraver, [Stroke.circle(place, radius, 600)])
    == listing(engraver, [Stroke(place, 600)])
}

test "a radius that isn't a finite number is refused" {
  expect refusal(engraver, [circle(each(F64.nan(), F64.infinity(), -F64.infinity()))])?.index == 0
}

test "a stroke that's outside is refused ahead of a later circle with a negative radius" {
  expect gcode.write(engraver, [dot(400.0, 10.0), circle(-0.5)]) fails StrokeError {
    index: 0,
    problem: :outside_area(_),
  }
}

test "a whole turn may start to the left of its center" {
  var stroke = dot(49.5, 50.0)
  stroke.arc_around(center, 360.0)
  expect listing(engraver, [stroke]).contains(" / G3 X50.5 I0.5 J0 / X49.5 I-0.5 J0 / ")
}

// The floats here are of every size, and include infinities and NaN.
test "a circle that's cut is as wide as twice the radius that it was given" (number: F64) {
  radius = number * each(1.0, 1e-6)
  program = gcode.write(engraver, [circle(radius)]) catch StrokeError(_) {
    expect not 0.0 <= radius <= 50.0
    return
  }

  extent = program.extent else panic("something was drawn")
  expect radius > -0.000_000_5
  expect (extent.max.x - extent.min.x).is_near(2.0 * radius, engraver.grid + 1e-5)
}
